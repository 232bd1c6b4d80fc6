import ./scripts {
  five, looked_up, lookup_totals, nothing_yet, page, rows_at_three, summary_at_five, times,
}

fn read(script: Str) -> List<Search> { searches_in(scripts.visit(script)) }

test "the last page that the reader stayed on is the answer" {
  search = read("tax, >A, <, >B, >C, >D, <")[0]
  expect search.answer() == page("C")
  expect search.returned_from == [page("A"), page("D")]
}

test "a click with no search, or a return with no click, is ignored" {
  expect read(">A, <, tax, <") == [Search { phrase: Phrase("tax") }]
  expect read("tax, >A, >B, <, <")[0].answer() == page("A")
}

test "a return undoes only the last of two clicks that aren't in a row on one result" {
  between = each("...", ">B", "tax")
  expect read("tax, >A, {between}, >A, <")[0].stayed_on.first() == page("A")
}

test "neither a return nor a gap reaches back past a silence, another search or a return" {
  between = each("..., tax", "tax, ..., tax", "vat, tax", ">B, <, tax", ">B, tax, <, tax")
  expect read("tax, >A, {between}, {each("<", "?, vat")}")[0].answer() == page("A")
}

test "a silence before the click doesn't matter" {
  expect read("tax, ..., >A, >A, tax, <")[0].returned_from == [page("A")]
}

test "clicks on either side of a lost event aren't taken for answers" {
  script = each(
    "tax, ?, >A",
    "tax, >A, ?, vat",
    "tax, ?, >A, <",
    "tax, ?, >A, tax, <",
    "tax, >A, ?, tax, <",
  )
  expect read(script)[0] == Search { phrase: Phrase("tax"), is_cut_off: true }
}

test "the searches after a lost event still count" {
  expect read("?, tax, ?, vat, >A")[1].answer() == page("A")
}

test "a long silence is noted" {
  silence = each("...", "..., >A, <", ">A, ..., <", ">A, <, ...")
  expect read("tax, vat, {silence}, vat id").map(search => search.has_pause) == [false, true, false]
}

test "a long silence is one of over five minutes" {
  var events = scripts.visit("tax, vat")
  silence_ms = each(300_000, 300_001)
  events[1].ms = events[0].ms + silence_ms
  expect searches_in(events)[0].has_pause == (silence_ms == 300_001)
}

table Act      | step: Str {
  search       | "tax"
  click_a      | ">A"
  click_b      | ">B"
  quick_return | "<"
  pause        | "..."
}

test "a search is just as it was, unless an event was lost before its outcome was known" (
  acts: List<Act>,
  lost: Set<u8>,
) {
  whole = scripts.visit(acts.first_items(30).map(act => act.step).join(", ") + ", vat")
  last = whole[whole.size - 1]
  arrived = whole.filter(event => event == last or not lost.has(u8(event.sequence)))
  (truth, found) = (searches_in(whole), searches_in(arrived))

  starts = whole.filter(event => event.action is :search(_))
  arrived_starts = starts.filter(event => arrived.has(event))
  for at, search in found {
    start = arrived_starts[at]
    var end = arrived_starts.get(at + 1) else start

    // Each search but the last is a repeat, so a click's return may come after it.
    if end != start and whole[end.sequence - 2].action is :click(_) {
      while arrived_starts.has(end)
          and end != last
          and end.ms - whole[end.sequence - 2].ms < 300_000 {
        end = whole[end.sequence]
      }
    }

    original = truth[starts.find(start) else panic("it was sent")]
    if whole[start.sequence..end.sequence].all(event => arrived.has(event)) {
      expect search == original
    } else {
      expect search.is_cut_off and search.answer() is none
      expect original.stayed_on.starts_with(search.stayed_on)
      expect original.returned_from.starts_with(search.returned_from)
    }
  }
}

// ## Whose return it is, in the reports

test "a return counts after a double click, or after the site repeats the search" {
  between = each(">Key concepts", "api key", ">Key concepts, api key, API key ")
  visits = five("api key, >Key concepts, {between}, <")
  expect rows_at_three(:titles, visits) == ["5 of 5 | Key concepts | /key-concepts | api key (5)"]
  expect rows_at_three(:unanswered, visits) == ["5 | api | api key (5)"]
  expect looked_up("api key", visits) == ["5 visits: 0 answered, 5 failed"]
}

test "clicks on two titles at one path are no double click" {
  visits = five("api key, >Key concepts at /concepts, >Core ideas at /concepts, <")
  expect rows_at_three(:titles, visits)
    == ["5 of 5 | Core ideas | /concepts | api key (5) | /concepts (5)"]
  expect lookup_totals("api key", visits) == "5 visits: 5 answered, 0 failed"
}

test "a gap after a repeat of a click's search may hide the return" {
  visits = five("api key, >Key concepts, api key, {each("?", "?, ...")}, pricing")
  expect summary_at_five(visits).roles
    == "0 answered, 0 half-typed, 10 unknown, 0 repeated, 0 misspelled, 5 failed"
  expect looked_up("api key", visits) == nothing_yet
}

test "a return after a different search doesn't undo the click before it" {
  expect lookup_totals("api key", five("api key, >Key concepts, pricing, <"))
    == "5 visits: 5 answered, 0 failed"
}

// ## What a reader did, and how the site may send it

// A click, and what the site sends before anything else happens.
data Reading { is_page_b: Bool, clicks: Int, repeats: Int, then: Then }
  where 1 <= clicks <= 3 and 0 <= repeats <= 3

type Then = stays | comes_back | lost_event | silence_and_return
type Readings = List<Reading> where it.size <= 6

// Each reading follows a search of its own, which may have the phrase of the one before.
test "however often a click or its search is sent, the reader did the same" (
  readings: Readings,
  phrases: [Bool; 6],
) {
  var steps = List<Text>(), expected = List<Search>()
  for at, Reading { is_page_b, clicks, repeats, then } in readings {
    (phrase, title) = (if phrases[at] { "tax" } else { "vat" }, if is_page_b { "B" } else { "A" })
    steps += times(1, phrase) + times(clicks, ">{title}") + times(repeats, phrase)
    var own = List.filled(1 + repeats, Search { phrase: Phrase(phrase) })
    match then {
      :stays => own[0].stayed_on.push(page(title))
      :comes_back => {
        steps.push("<")
        own[0].returned_from.push(page(title))
      }
      :lost_event => {
        steps.push("?")
        own[0].is_cut_off = true
        own[repeats].is_cut_off = true
      }
      :silence_and_return => {
        steps.push("..., <")
        own[repeats].has_pause = true
        edit pages = if repeats == 0 { own[0].returned_from } else { own[0].stayed_on }
        pages.push(page(title))
      }
    }

    expected += own
  }

  steps.push("faq")
  expect read(steps.join(", ")) == expected + [Search { phrase: Phrase("faq") }]
}
