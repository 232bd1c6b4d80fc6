// The rules in NOTES.md, tried on generated visits from the events through to the printed reports.
import ./reports
import ./scripts {
  Minimum, all_reports_at_three, cells_at_three, five, lookup_rows, reported_at_five, rows_at_three,
  starts, summary_at_five,
}
import ./traffic { Habits }

// No word is shared between two subjects, and no word of a phrase is in a title or a heading.
table Move     | step: Str                  | subject: Str {
  remove_user  | "remove user"              | "users"
  delete_user  | "delete user"              | "users"
  typo         | "delte user"               | "users"
  edit_card    | "edit card"                | "cards"
  update_card  | "update card"              | "cards"
  dark_mode    | "dark mode"                | "looks"
  keystrokes   | "z, zeb, zebr, zebra, zeb" | "zebras"
  click_one    | ">One"                     | ""
  click_two    | ">Two"                     | ""
  quick_return | "<"                        | ""
  lost         | "?"                        | ""
  pause        | "..."                      | ""
}

type Moves = List<Move> where 1 <= it.size <= 40
type Visits = List<Moves> where it.size <= 12

fn script(moves: Moves) -> Text { moves.map(move => move.step).join(", ") }

fn thrice(visits: Visits) -> List<Text> {
  visits.flat_map(moves => scripts.times(3, script(moves)))
}

test "no report has a phrase that fewer than three visits used" (
  visits: Visits,
  crowd: Visits,
  rare: Move,
) {
  if rare.subject == "" { return }
  others =
    crowd.map(moves => moves.filter(move => move != rare)).filter_map(moves => Moves.of(moves))
  users = visits.first_items(2).map(moves => "{rare.step}, {script(moves)}, {rare.step}")
  phrase = if rare is :keystrokes { "zebra" } else { rare.step }
  expect not all_reports_at_three(thrice(others) + users).contains(phrase)
}

// Each cell of the printed reports, and each example in one, without its count.
fn printed(study: Study) -> List<Text> {
  rows = scripts.tables().flat_map(report => scripts.cells_of(study, report))
  rows
    .flat_map(cells => cells)
    .flat_map(cell => cell.split_text(", ").map(example => Text(example.cut_text(" (").0)))
}

test "nor, in busier traffic and at any minimum, one that's rare or half-typed" (
  habits: Habits,
  minimum: Minimum,
) {
  visits = traffic.visits(habits)
  shown = printed(scripts.study_at(minimum, visits))
  for phrase in traffic.Move.all.flat_map(move => move.steps.split_text(", ").list()) {
    users = visits.count(script => script.split_text(", ").has(phrase))

    // A lone word may be a cluster's topic, or a side of a synonym.
    if users < minimum and phrase.contains(" ") { expect not shown.has(phrase) }
  }

  for partial in traffic.half_typed_phrases { expect not shown.has(partial) }
}

test "every report shows a finding from just the minimum of visits on" (minimum: Minimum) {
  script = "remove usre, remove user, >Roles, <, delete user, >Users, dark mode, pricing, >Pricing"
  too_few = Study(minimum - 1, minimum, _ => scripts.visit(script))
  expect scripts.tables()
    .all(report => reports.render(too_few, report).ends_with("\nNothing yet.\n"))

  enough = Study(minimum, minimum, _ => scripts.visit(script))
  n = minimum
  expect scripts.tables().flat_map(report => scripts.rows_of(enough, report)) == [
    "{n} | remove | delete | remove user | /users",
    "{n} | dark mode | pricing | /pricing",
    "{n} of {n} | Roles | /roles | remove user ({n}) | /users ({n})",
    "{n} | dark | dark mode ({n}) | /pricing ({n})",
    "{n} | remove user | /users | delete user ({n})",
    "{n} | remove usre | remove user",
  ]
}

test "no report has a half-typed prefix" (visits: Visits) {
  expect not all_reports_at_three(thrice(visits)).replace("zebra", "").contains("z")
}

test "every synonym is within one subject, and isn't a spelling fix" (visits: Visits) {
  for cells in cells_at_three(:synonyms, thrice(visits)) {
    expect (cells[1], cells[2]) is ("remove", "delete")
      | ("delete", "remove")
      | ("edit", "update")
      | ("update", "edit")
  }
}

test "the summary counts each search once" (visits: Visits) {
  sent =
    visits.sum(moves => scripts.visit(script(moves)).count(event => event.action is :search(_)))
  summary = scripts.summary_of(scripts.study_at(3, visits.map(moves => script(moves))))
  expect summary.totals.starts_with("{sent.with_noun("search", "searches")} in ")
}

// ## Lost events

table Act      | step: Str      | is_search: Bool {
  remove_user  | "remove user"  | true
  delete_user  | "delete user"  | true
  typo         | "delte user"   | true
  delete_token | "delete token" | true
  revoke_token | "revoke token" | true
  dark_mode    | "dark mode"    | true
  click_one    | ">One"         | false
  click_two    | ">Two"         | false
  quick_return | "<"            | false
  comes_back   | ">One, <"      | false
}

data Attempt { act: Act, is_lost: Bool }
type Attempts = List<Attempt> where it.size <= 12

// The visit as it happened, and as it arrived. Its last event arrives, since nothing else would
// show a gap there. It makes each search once, so that none is answered elsewhere.
fn whole_and_lossy(attempts: Attempts) -> (Text, Text) {
  var whole = List<Text>(), lossy = List<Text>()
  for Attempt { act, is_lost } in attempts {
    if act.is_search and whole.has(act.step) { continue }
    whole.push(act.step)
    lossy.push(if is_lost { "?" } else { act.step })
  }

  ((whole + ["pricing"]).join(", "), (lossy + ["pricing"]).join(", "))
}

// Each row of each report, and each start of one, since a gap may leave a row's last cells empty.
// A phrase in `suggested` is left out of the doubtful pairs.
fn findings_of(script: Str, suggested: [Text] = []) -> List<Text> {
  study = scripts.study_at(3, scripts.times(3, script))
  var found = List<Text>()
  for report in scripts.tables() {
    for row in scripts.cells_of(study, report) {
      var cells = copy row
      if report is :doubtful and suggested.has(cells[1]) { continue }
      if report is :titles { cells.truncate(3) }  // The examples come from the whole quest.
      if report is :unanswered and cells[0] == "3" { cells.remove_range(0, 2) }  // So do clusters.
      for size in 1..=cells.size { found.push("{report.name}: {cells[..size].join(" | ")}") }
    }
  }

  found + lookup_rows_of(script)
}

fn lookup_rows_of(script: Str) -> List<Text> {
  Act.all
    .filter(act => act.is_search)
    .flat_map(
      act => lookup_rows(act.step, [script], min_visits: 1).map(row => "lookup {act.step}: {row}")
    )
}

test "whatever was lost, the reports say nothing that the whole visit wouldn't" (
  attempts: Attempts,
) {
  (whole, lossy) = whole_and_lossy(attempts)
  true_findings = findings_of(whole)
  for finding in findings_of(lossy) { expect true_findings.has(finding) }
}

type KeyCount = Int where 0 <= it <= 12

test "nor if the site searches at each key, and any run of a search's keys is lost" (
  attempts: Attempts,
  first_lost: KeyCount,
  lost_count: KeyCount,
) {
  var whole = List<Text>(), lossy = List<Text>()
  for Attempt { act, is_lost } in attempts {
    if act.is_search and whole.has(act.step) { continue }
    steps = if act.is_search { starts(act.step) } else { [Text(act.step)] }
    from = first_lost % steps.size
    for at, step in steps {
      whole.push(step)
      lossy.push(if is_lost and from <= at <= from + lost_count { "?" } else { step })
    }
  }

  (happened, arrived) = ((whole + ["pricing"]).join(", "), (lossy + ["pricing"]).join(", "))
  true_findings = findings_of(happened)
  hides_fix = has_typo(happened) and not has_typo(arrived)
  for finding in findings_of(arrived) {
    // The reader did search that next, and nothing that arrived shows it to be a typo.
    if hides_fix and finding.cut_text("  searched ").1 is some("delte user" | "delete user") {
      continue
    }

    expect true_findings.has(finding)
  }
}

fn has_typo(script: Str) -> Bool {
  not summary_at_five([script]).roles.contains(" 0 misspelled")
}

test "a gap takes nothing from the quests that follow it" (attempts: Attempts, later: Attempts) {
  (_, lossy) = whole_and_lossy(attempts)
  (after, _) = whole_and_lossy(later)
  before = lossy
    .replace("user", "group")
    .replace("token", "key")
    .replace("dark", "light")
    .replace("pricing", "plans")
  both = "{before}, ?, {after}"
  findings = findings_of(both)

  // What came before may bear a swap out, which makes a doubtful pair a synonym.
  suggested = cells_at_three(:synonyms, scripts.times(3, both)).map(cells => cells[3])
  for finding in findings_of(after, suggested) { expect findings.has(finding) }
}

test "a gap earlier in the visit doesn't join two subjects" {
  expect reported_at_five(five("tax id, ?, dark mode, tax id, tax rate, >Tax")) == [
    "20 searches in 15 quests, from 5 visits",
    "5 answered, 0 half-typed, 10 unknown, 0 repeated, 0 misspelled, 5 failed",
    "doubtful: 5 | dark mode | tax rate | /tax",
    "unanswered: 5 | dark | dark mode (5) | /tax (5)",
  ]
}

// ## Weighing a phrase's failures against its answers

type Readers = Int where 0 <= it <= 8

// Any title may satisfy, including one that goes on from the last word, or that completes it.
fn satisfied(count: Readers, phrase: Str) -> List<Text> {
  title = each("Help", "Teams", "Teammates", "Remove teamwork")
  longer = scripts.times(each(0, 4), "{phrase}mates, >Teammates")
  scripts.times(count, "{phrase}, >{title}") + longer + ["faq, >{phrase} now"]
}

test "a question has no answer just if more visits gave up than found one, whatever its title" (
  gave_up: Readers,
  found_one: Readers,
) {
  phrase = each("team", "remove team")
  visits = scripts.times(gave_up, phrase) + satisfied(found_one, phrase)
  expect rows_at_three(:unanswered, visits).size
    == if gave_up >= 3 and gave_up > found_one { 1 } else { 0 }
}

test "and a swap is suggested just if a third of all the phrase's users made it" (
  swapped: Readers,
  found_one: Readers,
) {
  visits =
    scripts.times(swapped, "remove team, delete team, >Help") + satisfied(found_one, "remove team")
  expect rows_at_three(:synonyms, visits).size
    == if swapped >= 3 and 3 * swapped >= swapped + found_one { 1 } else { 0 }
}
