import ./scripts { five, times, types }
import ./study

// The reply's lines after its heading.
fn looked_up(typed: Str, visits: [Text], min_visits: Size = 5) -> List<Text> {
  text =
    study.look_up(Phrase(typed), visits.size, min_visits, number => scripts.visit(visits[number]))
  text.lines()[1..].map(line => Text(line.trim()))
}

const nothing: List<Text> = ["Nothing yet."]

// ## The totals

test "a visit counts once, however often it repeats the phrase" {
  visits = five("bill, pricing, bill, ..., bill") + times(2, "bill, vat, bill, >Help, bill, >Tax")
  expect looked_up("bill", visits)[0] == "7 visits: 2 answered, 5 failed"
}

test "a phrase is shown from just the minimum of visits on, whether answered or failed" {
  visits = times(2, "bill, bill, bill") + times(2, "bill, >Help") + five("bill, ?, pricing")
  expect looked_up("bill", visits) == nothing
  expect looked_up("bill", visits + ["bill"]) == ["5 visits: 2 answered, 3 failed"]
  expect looked_up("bill", ["bill"], min_visits: 1) == ["1 visit: 0 answered, 1 failed"]
  expect looked_up("bill", [], min_visits: 1) == nothing
}

test "a search that's half-typed, misspelled or followed by a gap doesn't count" {
  (phrase, script) = each(
    ("invo", "invo, invoice"),
    ("invo", "faq, >Invoices, invo"),
    ("del user", "del user, delete user"),
    ("invoce", "invoce, invoice"),
    ("invoice", "invoice, >Help, ?, pricing"),
    ("invoice", "invoice, pricing, invoice, ?, vat"),
  )
  expect looked_up(phrase, five(script)) == nothing
}

test "nor does one that only other visits show to be half-typed" {
  expect looked_up("invo", five("invo")) == ["5 visits: 0 answered, 5 failed"]
  expect looked_up("invo", five("invo") + five("invoice")) == nothing
}

test "a half-typed search that was answered counts, in the form that a title completed" {
  visits = five("add mem, >Members") + times(6, "add mem, >Help, add memo")
  expect looked_up("add members", visits)[0] == "5 visits: 5 answered, 0 failed"
  expect looked_up("add mem", visits)[0] == "6 visits: 6 answered, 0 failed"
}

// ## The rows

const column_names = "visits  what they did"
const click = ">Your invoices at /invoices"

fn rows_for(typed: Str, visits: [Text]) -> List<Text> {
  looked_up(typed, visits)[1..].filter(line => line != column_names)
}

test "typing, typos and repeats don't hide what was searched next" {
  visits = five("{types("receipt")}, {types("invoice")}, {click}")
    + five("receipt, invoce, invoice, {click}")
    + five("receipt, receipt, invoice, {click}")
  expect looked_up("receipt", visits)
    == ["15 visits: 0 answered, 15 failed", column_names, "15  searched invoice"]
  expect looked_up("invoce", visits) == nothing
}

test "each failure gives a row, unless a gap or a long silence follows it" {
  visits = five("bill, ..., invoice, {click}")
    + five("bill, ?, invoice, {click}")
    + five("bill, >Key concepts at /concepts, <, statement, bill, invoice, {click}")
  expect looked_up("bill", visits) == [
    "10 visits: 0 answered, 10 failed",
    column_names,
    "5  searched invoice",
    "5  searched statement",
  ]
}

test "nor is there one if either comes after a search that's skipped" {
  between = each("inv, ?", "inv, ...", "bill, ...", "inv, >Help, <, ...", "inv, >Help, ...")
  expect looked_up("bill", five("bill, {between}, inventory, {click}"))
    == ["5 visits: 0 answered, 5 failed"]
}

test "a search that a gap may have left unfinished is neither quoted nor skipped" {
  script = each("invo, ?, pricing", "invo, invo, ?, pricing", "invo, pricing, invo, ?, vat")
  expect looked_up("bill", five("bill, {script}")) == ["5 visits: 0 answered, 5 failed"]
}

test "a silence after the next search takes nothing away" {
  expect rows_for("bill", five("bill, invoice, ..., pricing")) == ["5  searched invoice"]
}

test "the next search is quoted as a title completed it, and skipped if it stays half-typed" {
  expect rows_for("bill", five("bill, invo, {click}")) == ["5  searched invoices"]
  expect rows_for("bill", five("bill, del user, >Users, delete user"))
    == ["5  searched delete user"]
  expect rows_for("bill", five("bill, how do i, >Help")) == []
}

test "it may be one that's answered later in the visit" {
  expect rows_for("bill", five("bill, invoice, pricing, invoice, {click}"))
    == ["5  searched invoice"]
}

test "an answered search gives the last page that was stayed on, and its repeats give nothing" {
  visits = five("bill, pricing, bill, >Help, >Tax, >Fees, <, bill, >Plans, bill, vat")
  expect rows_for("bill", visits) == ["5  stayed on /plans", "5  stayed on /tax"]
}

test "a row needs the minimum of visits, however often each repeats it" {
  rare = times(4, "bill, secret, bill, secret") + times(4, "bill, >Secret, bill, >Secret")
  expect looked_up("bill", rare + five("secret")) == ["8 visits: 4 answered, 4 failed"]
  expect rows_for("bill", rare + ["bill, secret", "bill, >Secret"])
    == ["5  searched secret", "5  stayed on /secret"]
}

test "the ten commonest rows are shown, and ties go alphabetically" {
  tied = "apple banana cherry damson elder fig grape honeydew jujube lemon".words().list()
  visits = tied.reversed().flat_map(word => five("fruit, {word}")) + times(6, "fruit, kiwi")
  expect looked_up("fruit", visits)
    == ["56 visits: 0 answered, 56 failed", column_names, "6  searched kiwi"]
      + tied[..9].map(word => "5  searched {word}")
}

test "a page's name can't add a line to a lookup, or steer a terminal" {
  expect rows_for("bill", five("bill, >a\nb\u{1b}c")) == ["5  stayed on /a b c"]
}
