import ./scripts { page }

fn read(script: Str) -> List<Search> { searches_in(scripts.visit(script)) }

test "the last page that the reader stayed on is the answer" {
  search = read("tax, >A, <, >B, >C, >D, <")[0]
  expect search.answer() == page("C")
  expect search.returned_from == [page("A"), page("D")]
}

test "a click with no search, or a return with no click, is ignored" {
  expect read(">A, <, tax, <") == [Search { phrase: Phrase("tax") }]
  expect read("tax, >A, >B, <, <")[0].answer() == page("A")
}

test "clicks on either side of a lost event aren't taken for answers" {
  script = each("tax, ?, >A", "tax, >A, ?, vat", "tax, ?, >A, <")
  expect read(script)[0] == Search { phrase: Phrase("tax"), is_cut_off: true }
}

test "the searches after a lost event still count" {
  expect read("?, tax, ?, vat, >A")[1].answer() == page("A")
}

test "a long silence is noted" {
  expect read("tax, vat, ..., vat id").map(search => search.follows_pause) == [false, false, true]
}

test "only a page that satisfied completes a half-typed word" {
  expect read("invo, >Invoices")[0].phrase.text == "invoices"
  expect read("invo, >Invoices, <")[0].phrase.text == "invo"
}
