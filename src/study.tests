// The rules in NOTES.md, tried on generated visits from the events through to the printed reports.
import ./scripts

// No word is shared between two subjects, and no word of a phrase is in a title or a heading.
table Move     | step: Str                  | subject: Str {
  remove_user  | "remove user"              | "users"
  delete_user  | "delete user"              | "users"
  typo         | "delte user"               | "users"
  edit_card    | "edit card"                | "cards"
  update_card  | "update card"              | "cards"
  dark_mode    | "dark mode"                | "looks"
  keystrokes   | "z, zeb, zebr, zebra, zeb" | "zebras"
  click_one    | ">One"                     | ""
  click_two    | ">Two"                     | ""
  quick_return | "<"                        | ""
  lost         | "?"                        | ""
  pause        | "..."                      | ""
}

type Moves = List<Move> where 1 <= it.size <= 40
type Visits = List<Moves> where it.size <= 12

fn script(moves: Moves) -> Text { moves.map(move => move.step).join(", ") }

fn thrice(visits: Visits) -> List<Text> {
  visits.flat_map(moves => scripts.times(3, script(moves)))
}

fn all_reports(visits: [Text]) -> Text {
  findings = scripts.study_of(visits)
  Report.all.map(report => findings.render(report)).join("\n")
}

test "no report has a phrase that fewer than three visits used" (
  visits: Visits,
  crowd: Visits,
  rare: Move,
) {
  if rare.subject == "" { return }
  others =
    crowd.map(moves => moves.filter(move => move != rare)).filter_map(moves => Moves.of(moves))
  users = visits.first_items(2).map(moves => "{rare.step}, {script(moves)}, {rare.step}")
  phrase = if rare is :keystrokes { "zebra" } else { rare.step }
  expect not all_reports(thrice(others) + users).contains(phrase)
}

test "no report has a half-typed prefix" (visits: Visits) {
  expect not all_reports(thrice(visits)).replace("zebra", "").contains("z")
}

test "every synonym is within one subject, and isn't a spelling fix" (visits: Visits) {
  for row in scripts.rows(:synonyms, thrice(visits)) {
    cells = row.split_text(" | ").list()
    expect (cells[1], cells[2]) is ("remove", "delete")
      | ("delete", "remove")
      | ("edit", "update")
      | ("update", "edit")
  }
}

test "the summary counts each search once" (visits: Visits) {
  sent =
    visits.sum(moves => scripts.visit(script(moves)).count(event => event.action is :search(_)))
  summary = scripts.study_of(visits.map(moves => script(moves))).render(:summary)
  expect summary.starts_with("# Searches\n{sent.with_noun("search", "searches")} in ")
}

test "a prefix isn't quoted even if it found an answer" {
  visit = each(
    "z, zeb, zebr, zebra, zeb, >Two, >One, <",
    "feed horse, feed zeb, >One, horse care, zeb, >Two, feed zebra",
    "feed zbe, feed zeb, >One, feed zebra",
  )
  expect not all_reports(scripts.times(3, visit)).replace("zebra", "").contains("z")
}
