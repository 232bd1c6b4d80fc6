// The rules in NOTES.md, tried on generated visits from the events through to the printed reports.
import ./reports
import ./scripts { Minimum, all_reports_at_three, cells_at_three, times }
import ./traffic { Habits }

// No word is shared between two subjects, and no word of a phrase is in a title or a heading.
table Move     | step: Str                  | subject: Str {
  remove_user  | "remove user"              | "users"
  delete_user  | "delete user"              | "users"
  typo         | "delte user"               | "users"
  edit_card    | "edit card"                | "cards"
  update_card  | "update card"              | "cards"
  dark_mode    | "dark mode"                | "looks"
  keystrokes   | "z, zeb, zebr, zebra, zeb" | "zebras"
  click_one    | ">One"                     | ""
  click_two    | ">Two"                     | ""
  quick_return | "<"                        | ""
  lost         | "?"                        | ""
  pause        | "..."                      | ""
}

type Moves = List<Move> where 1 <= it.size <= 40
type Visits = List<Moves> where it.size <= 12

fn script(moves: Moves) -> Text { moves.map(move => move.step).join(", ") }

fn thrice(visits: Visits) -> List<Text> { visits.flat_map(moves => times(3, script(moves))) }

test "no report has a phrase that fewer than three visits used" (
  visits: Visits,
  crowd: Visits,
  rare: Move,
) {
  if rare.subject == "" { return }
  others =
    crowd.map(moves => moves.filter(move => move != rare)).filter_map(moves => Moves.of(moves))
  users = visits.first_items(2).map(moves => "{rare.step}, {script(moves)}, {rare.step}")
  phrase = if rare is :keystrokes { "zebra" } else { rare.step }
  expect not all_reports_at_three(thrice(others) + users).contains(phrase)
}

// Each cell of the printed reports, and each example in one, without its count.
fn printed(study: Study) -> List<Text> {
  rows = scripts.tables().flat_map(report => scripts.cells_of(study, report))
  rows
    .flat_map(cells => cells)
    .flat_map(cell => cell.split_text(", ").map(example => Text(example.cut_text(" (").0)))
}

test "in busier traffic and at any minimum, no report has a rare or half-typed phrase" (
  habits: Habits,
  minimum: Minimum,
) {
  visits = traffic.visits(habits)
  shown = printed(scripts.study_at(minimum, visits))
  for phrase in traffic.Move.all.flat_map(move => move.steps.split_text(", ").list()) {
    users = visits.count(script => script.split_text(", ").has(phrase))

    // A lone word may be a cluster's topic, or a side of a synonym.
    if users < minimum and phrase.contains(" ") { expect not shown.has(phrase) }
  }

  for partial in traffic.half_typed_phrases { expect not shown.has(partial) }
}

test "every report shows a finding from just the minimum of visits on" (minimum: Minimum) {
  script = "remove usre, remove user, >Roles, <, delete user, >Users, dark mode, pricing, >Pricing"
  too_few = Study(minimum - 1, minimum, _ => scripts.visit(script))
  expect scripts.tables()
    .all(report => reports.render(too_few, report).ends_with("\nNothing yet.\n"))

  enough = Study(minimum, minimum, _ => scripts.visit(script))
  n = minimum
  expect scripts.tables().flat_map(report => scripts.rows_of(enough, report)) == [
    "{n} | remove | delete | remove user | /users",
    "{n} | dark mode | pricing | /pricing",
    "{n} of {n} | Roles | /roles | remove user ({n}) | /users ({n})",
    "{n} | dark | dark mode ({n}) | /pricing ({n})",
    "{n} | remove user | /users | delete user ({n})",
    "{n} | remove usre | remove user",
  ]
}

test "no report has a half-typed prefix" (visits: Visits) {
  expect not all_reports_at_three(thrice(visits)).replace("zebra", "").contains("z")
}

test "every synonym is within one subject, and isn't a spelling fix" (visits: Visits) {
  for cells in cells_at_three(:synonyms, thrice(visits)) {
    expect (cells[1], cells[2]) is ("remove", "delete")
      | ("delete", "remove")
      | ("edit", "update")
      | ("update", "edit")
  }
}

test "the summary counts each search once" (visits: Visits) {
  sent =
    visits.sum(moves => scripts.visit(script(moves)).count(event => event.action is :search(_)))
  summary = scripts.summary_of(scripts.study_at(3, visits.map(moves => script(moves))))
  expect summary.totals.starts_with("{sent.with_noun("search", "searches")} in ")
}
