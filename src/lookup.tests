import ./scripts {
  Minimum, five, looked_up, lookup_columns, lookup_rows, lookup_totals, nothing_yet, times, types,
}
import ./traffic { Habits }

// ## The totals

test "a visit counts once, however often it repeats the phrase" {
  visits = five("bill, pricing, bill, ..., bill") + times(2, "bill, vat, bill, >Help, bill, >Tax")
  expect lookup_totals("bill", visits) == "7 visits: 2 answered, 5 failed"
}

test "a phrase is shown from just the minimum of visits on, whether answered or failed" {
  visits = times(2, "bill, bill, bill") + times(2, "bill, >Help") + five("bill, ?, pricing")
  expect looked_up("bill", visits) == nothing_yet
  expect looked_up("bill", visits + ["bill"]) == ["5 visits: 2 answered, 3 failed"]
  expect looked_up("bill", ["bill"], min_visits: 1) == ["1 visit: 0 answered, 1 failed"]
  expect looked_up("bill", [], min_visits: 1) == nothing_yet
}

test "a search that's half-typed, misspelled or followed by a gap doesn't count" {
  (phrase, script) = each(
    ("invo", "invo, invoice"),
    ("invo", "faq, >Invoices, invo"),
    ("del user", "del user, delete user"),
    ("invoce", "invoce, invoice"),
    ("invoice", "invoice, >Help, ?, pricing"),
    ("invoice", "invoice, pricing, invoice, ?, vat"),
  )
  expect looked_up(phrase, five(script)) == nothing_yet
}

test "a search that only other visits show to be half-typed doesn't count in a lookup" {
  expect looked_up("invo", five("invo")) == ["5 visits: 0 answered, 5 failed"]
  expect looked_up("invo", five("invo") + five("invoice")) == nothing_yet
}

test "a half-typed search that was answered counts, in the form that a title completed" {
  visits =
    times(4, "add mem, >Members") + ["add members, >Members"] + times(6, "add mem, >Help, add memo")
  expect lookup_totals("add members", visits) == "5 visits: 5 answered, 0 failed"
  expect lookup_totals("add mem", visits) == "6 visits: 6 answered, 0 failed"
}

// ## The rows

const click = ">Your invoices at /invoices"

test "typing, typos and repeats don't hide what was searched next" {
  visits = five("{types("receipt")}, {types("invoice")}, {click}")
    + five("receipt, invoce, invoice, {click}")
    + five("receipt, receipt, invoice, {click}")
  expect looked_up("receipt", visits)
    == ["15 visits: 0 answered, 15 failed", lookup_columns, "15  searched invoice"]
  expect looked_up("invoce", visits) == nothing_yet
}

test "each failure gives a row, unless a gap or a long silence follows it" {
  visits = five("bill, ..., invoice, {click}")
    + five("bill, ?, invoice, {click}")
    + five("bill, >Key concepts at /concepts, <, statement, bill, invoice, {click}")
  expect looked_up("bill", visits) == [
    "10 visits: 0 answered, 10 failed",
    lookup_columns,
    "5  searched invoice",
    "5  searched statement",
  ]
}

test "a failure gives no row if a gap or a long silence follows a search that's skipped" {
  between = each("inv, ?", "inv, ...", "bill, ...", "inv, >Help, <, ...", "inv, >Help, ...")
  expect looked_up("bill", five("bill, {between}, inventory, {click}"))
    == ["5 visits: 0 answered, 5 failed"]
}

test "a search that a gap may have left unfinished is neither quoted nor skipped" {
  script = each("invo, ?, pricing", "invo, invo, ?, pricing", "invo, pricing, invo, ?, vat")
  expect looked_up("bill", five("bill, {script}")) == ["5 visits: 0 answered, 5 failed"]
}

test "a silence after the next search takes nothing away" {
  expect lookup_rows("bill", five("bill, invoice, ..., pricing")) == ["5  searched invoice"]
}

test "a gap in a later search takes no row away, though it may hide that the next was a typo" {
  expect lookup_rows("bill", five("bill, invoce, i, ?, invoice")) == ["5  searched invoce"]
}

test "the next search is quoted as a title completed it, and skipped if it stays half-typed" {
  expect lookup_rows("bill", five("bill, invo, {click}") + five("invoices"))
    == ["5  searched invoices"]
  expect lookup_rows("bill", five("bill, invo, {click}")) == []
  expect lookup_rows("bill", five("bill, del user, >Users, delete user"))
    == ["5  searched delete user"]
  expect lookup_rows("bill", five("bill, how do i, >Help")) == []
}

test "the next search may be one that's answered later in the visit" {
  expect lookup_rows("bill", five("bill, invoice, pricing, invoice, {click}"))
    == ["5  searched invoice"]
}

test "an answered search gives the last page that was stayed on, and its repeats give nothing" {
  visits = five("bill, pricing, bill, >Help, >Tax, >Fees, <, bill, >Plans, bill, vat")
  expect lookup_rows("bill", visits) == ["5  stayed on /plans", "5  stayed on /tax"]
}

test "a row needs the minimum of visits, however often each repeats it" {
  rare = times(4, "bill, secret, bill, secret") + times(4, "bill, >Secret, bill, >Secret")
  expect looked_up("bill", rare + five("secret")) == ["8 visits: 4 answered, 4 failed"]
  expect lookup_rows("bill", rare + ["bill, secret", "bill, >Secret"])
    == ["5  searched secret", "5  stayed on /secret"]
}

test "the ten commonest rows are shown, and ties go alphabetically" {
  tied = "apple banana cherry damson elder fig grape honeydew jujube lemon".words().list()
  visits = tied.reversed().flat_map(word => five("fruit, {word}")) + times(6, "fruit, kiwi")
  expect looked_up("fruit", visits)
    == ["56 visits: 0 answered, 56 failed", lookup_columns, "6  searched kiwi"]
      + tied[..9].map(word => "5  searched {word}")
}

test "tied rows go in the order of Unicode" {
  visits = ["éclair", "zebra", "apple"].flat_map(word => five("fruit, {word}"))
  expect lookup_rows("fruit", visits)
    == ["5  searched apple", "5  searched zebra", "5  searched éclair"]
}

test "a page's name can't add a line to a lookup, or steer a terminal" {
  expect lookup_rows("bill", five("bill, >a\nb\u{1b}c")) == ["5  stayed on /a b c"]
}

// ## Generated visits

// The searches' roles are plain from the script: only those that begin with "how" are half-typed.
table Move | steps: Str                | phrase: Str? | path: Str? {
  bill     | "bill"                    | "bill"       | none
  bill_tax | "bill, >Tax"              | "bill"       | "/tax"
  bill_vat | "bill, >Vat"              | "bill"       | "/vat"
  returns  | "bill, >Tax, <"           | "bill"       | none
  refund   | "refund"                  | "refund"     | none
  typo     | "pricnig, pricing, >Fees" | "pricing"    | "/fees"
  trails   | "how do i"                | none         | none
  pause    | "how, ..."                | none         | none
  gap      | "how, ?, how"             | none         | none
}

data Crowd { readers: Int, moves: List<Move> } where 1 <= readers <= 3 and 1 <= moves.size <= 8
type Crowds = List<Crowd> where it.size <= 8

// The rows that one visit counts in, by the rules in README.md and NOTES.md.
fn model_rows(phrase: Str, moves: [Move]) -> Set<Text> {
  paths = moves.filter_map(move => if move.phrase == phrase { move.path } else { none })
  if not paths.is_empty() { return Set.of(paths.map(path => "stayed on {path}")) }

  var rows = Set<Text>(), has_failed = false
  for move in moves {
    if move is :pause | :gap { has_failed = false }
    searched = move.phrase else continue
    if has_failed and searched != phrase { rows.add("searched {searched}") }
    has_failed = searched == phrase
  }

  rows
}

test "a lookup agrees with a plain model" (crowds: Crowds, minimum: Minimum) {
  visits = crowds.flat_map(crowd => List.filled(crowd.readers, crowd.moves))
  written = visits.map(moves => moves.map(move => move.steps).join(", "))
  for phrase in ["bill", "refund", "pricing", "pricnig", "how do i"] {
    users = visits.filter(moves => moves.any(move => move.phrase == phrase))
    answered =
      users.count(moves => moves.any(move => move.phrase == phrase and move.path is not none))
    var counts = Map<Text, Int>()
    for moves in users {
      for row in model_rows(phrase, moves) { counts.increment(row) }
    }

    rows = counts.entry_list()
      .filter(row => row.value >= minimum)
      .sorted_by(row => (-row.value, row.key[..]))
      .map(row => "{row.value}  {row.key}")
    totals = "{users.size.with_noun("visit")}: {answered} answered, {users.size - answered} failed"
    var expected: List<Text> = if users.size < minimum { nothing_yet } else { [totals] }
    if not rows.is_empty() { expected += [Text(lookup_columns)] + rows }
    expect looked_up(phrase, written, minimum) == expected
  }
}

test "in busier traffic, no row is rare, half-typed or counted past the total" (
  habits: Habits,
  minimum: Minimum,
) {
  visits = traffic.visits(habits)
  expect looked_up("ref", visits, minimum) == nothing_yet
  for phrase in ["remove user", "api key", "dark mode", "dark theme", "export invoices"] {
    users = visits.filter(script => script.split_text(", ").has(phrase))
    lines = looked_up(phrase, visits, minimum)
    if lines == nothing_yet { continue }

    total = lines[0].cut(' ').0.to_int() else panic("the totals begin with a count")
    expect minimum <= total <= users.size
    for row in lookup_rows(phrase, visits, minimum) {
      expect row.cut(' ').0.to_int() is some(count) and minimum <= count <= total
      if row.cut_text("  searched ").1 is some(next) {
        expect not traffic.half_typed_phrases.has(next)
      }
    }
  }
}
