import ./scripts { rows, times }

const misled = "api key, >Key concepts, <, api token, >Tokens"

test "a title is listed with the searches that led to it and the page that was wanted" {
  expect rows(:titles, times(3, misled) + times(2, "concepts, >Key concepts"))
    == ["3 of 5 | Key concepts | /key-concepts | api key (3) | /tokens (3)"]
}

test "a title that suits half of its readers isn't" {
  expect rows(:titles, times(3, misled) + times(3, "concepts, >Key concepts")) == []
}

test "nor is a page that the reader went back to and stayed on" {
  expect rows(:titles, times(3, "tax, >Tax, <, >Tax")) == []
}

test "or may have stayed on, since an event was lost" {
  expect rows(:titles, times(3, "tax, >Tax, <, {each("?", ">Tax, ?")}, vat")) == []
}

test "one reader's returns count once" {
  expect rows(:titles, times(2, "tax, >Tax, <, >Tax, <, vat, >Tax, <")) == []
}

test "rare and half-typed searches count against a title, but aren't shown" {
  visits = times(3, "ta, >Tags, <, tax") + times(1, "tag for ann, >Tags, <")
  expect rows(:titles, visits) == ["4 of 4 | Tags | /tags"]
}
