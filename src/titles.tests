import ./scripts {
  all_rows_at_five, five, reported_at_five, rows_at_five, rows_at_three, starts, times, types,
}

const misled = "api key, >Key concepts, <, api token, >Tokens"

test "a title is listed with the searches that led to it and the page that was wanted" {
  expect rows_at_three(:titles, times(3, misled) + times(2, "concepts, >Key concepts"))
    == ["3 of 5 | Key concepts | /key-concepts | api key (3) | /tokens (3)"]
}

test "a title that suits half of its readers isn't listed" {
  expect rows_at_three(:titles, times(3, misled) + times(3, "concepts, >Key concepts")) == []
}

test "a page that the reader went back to and stayed on isn't listed" {
  expect rows_at_three(:titles, times(3, "tax, >Tax, <, >Tax")) == []
}

test "a page isn't listed if a gap hides whether the reader went back and stayed" {
  expect rows_at_three(:titles, times(3, "tax, >Tax, <, {each("?", ">Tax, ?")}, vat")) == []
}

test "one reader's returns count once" {
  expect rows_at_three(:titles, times(2, "tax, >Tax, <, >Tax, <, vat, >Tax, <")) == []
}

test "rare and half-typed searches count against a title, but aren't shown" {
  visits = times(3, "ta, >Tags, <, tax") + times(1, "tag for ann, >Tags, <")
  expect rows_at_three(:titles, visits) == ["4 of 4 | Tags | /tags"]
}

test "two titles at one path are counted apart" {
  came_back = five("api key, >Key concepts at /concepts, <")
  expect rows_at_five(:titles, came_back + times(10, "overview, >Core ideas at /concepts"))
    == ["5 of 5 | Key concepts | /concepts | api key (5)"]
  expect rows_at_five(:titles, came_back + times(10, "overview, >Key concepts at /concepts")) == []
}

// ## Clicking before the search is finished

// Nine visits show that the phrase goes on. Five come back from a click at its start, and move on.
fn early_clicks(whole: Str, start: Str, title: Str, next: Str, page: Str) -> List<Text> {
  times(9, "{types(whole)}, >{whole}") + five("{types(start)}, >{title}, <, {types(next)}, >{page}")
}

test "a title isn't said to have hidden the answer to the reader's next subject" {
  expect reported_at_five(early_clicks("webhooks", "webh", "Web basics", "pricing", "Pricing")) == [
    "127 searches in 19 quests, from 14 visits",
    "14 answered, 113 half-typed, 0 unknown, 0 repeated, 0 misspelled, 0 failed",
    "titles: 5 of 5 | Web basics | /web-basics",
  ]
}

test "a title's readers wanted the next page if they reworded what they had begun" {
  visits = early_clicks("webhooks", "webh", "Web basics", "create webhook", "Webhooks")
  expect reported_at_five(visits) == [
    "162 searches in 14 quests, from 14 visits",
    "14 answered, 148 half-typed, 0 unknown, 0 repeated, 0 misspelled, 0 failed",
    "titles: 5 of 5 | Web basics | /web-basics | /webhooks (5)",
  ]
  expect all_rows_at_five(early_clicks("api key", "api k", "Key concepts", "api token", "Tokens"))
    == ["titles: 5 of 5 | Key concepts | /key-concepts | /tokens (5)"]
}

// ## Generated early clicks

// No word of one subject begins as a word of another does, and a subject's first word is in each of
// its phrases.
table Need  | text: Str         | subject: Str {
  webhooks  | "webhooks"        | "webhooks"
  retries   | "webhook retries" | "webhooks"
  api_key   | "api key"         | "api"
  api_token | "api token"       | "api"
  pricing   | "pricing"         | "pricing"
  cafe      | "éclair menu"     | "éclair"
}

type Keys = Int where 1 <= it <= 15

test "wherever a reader clicks and comes back, they wanted the next page just if it's on that subject" (
  first: Need,
  keys: Keys,
  second: Need,
) {
  // The search after the silence shows that the first one was half-typed.
  begun = starts(first.text).first_items(keys).join(", ")
  script = "{begun}, >Lure, <, {types(second.text)}, >Goal, ..., {first.text}x"
  wanted = if first.subject == second.subject { " | /goal (3)" } else { "" }
  expect rows_at_three(:titles, times(3, script)) == ["3 of 3 | Lure | /lure{wanted}"]
}
