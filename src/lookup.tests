import ./scripts { five, times }
import ./study

// The reply's lines after its heading.
fn looked_up(typed: Str, visits: [Text], min_visits: Size = 5) -> List<Text> {
  text =
    study.look_up(Phrase(typed), visits.size, min_visits, number => scripts.visit(visits[number]))
  text.lines()[1..].map(line => Text(line.trim()))
}

const nothing: List<Text> = ["Nothing yet."]

// ## The totals

test "a visit counts once, however often it repeats the phrase" {
  visits = five("bill, pricing, bill, ..., bill") + times(2, "bill, vat, bill, >Help, bill, >Tax")
  expect looked_up("bill", visits)[0] == "7 visits: 2 answered, 5 failed"
}

test "a phrase is shown from just the minimum of visits on, whether answered or failed" {
  visits = times(2, "bill, bill, bill") + times(2, "bill, >Help") + five("bill, ?, pricing")
  expect looked_up("bill", visits) == nothing
  expect looked_up("bill", visits + ["bill"]) == ["5 visits: 2 answered, 3 failed"]
  expect looked_up("bill", ["bill"], min_visits: 1) == ["1 visit: 0 answered, 1 failed"]
  expect looked_up("bill", [], min_visits: 1) == nothing
}

test "a search that's half-typed, misspelled or followed by a gap doesn't count" {
  (phrase, script) = each(
    ("invo", "invo, invoice"),
    ("invo", "faq, >Invoices, invo"),
    ("del user", "del user, delete user"),
    ("invoce", "invoce, invoice"),
    ("invoice", "invoice, >Help, ?, pricing"),
    ("invoice", "invoice, pricing, invoice, ?, vat"),
  )
  expect looked_up(phrase, five(script)) == nothing
}

test "nor does one that only other visits show to be half-typed" {
  expect looked_up("invo", five("invo")) == ["5 visits: 0 answered, 5 failed"]
  expect looked_up("invo", five("invo") + five("invoice")) == nothing
}

test "a half-typed search that was answered counts, in the form that a title completed" {
  visits = five("add mem, >Members") + times(6, "add mem, >Help, add memo")
  expect looked_up("add members", visits)[0] == "5 visits: 5 answered, 0 failed"
  expect looked_up("add mem", visits)[0] == "6 visits: 6 answered, 0 failed"
}
