// A gap in a visit is never filled by a guess. These tests lose events from generated visits, and
// compare the reports with those of the whole visit.
import ./scripts { cells_at_three, lookup_rows, starts, summary_at_five, times }

table Act      | step: Str      | is_search: Bool {
  remove_user  | "remove user"  | true
  delete_user  | "delete user"  | true
  typo         | "delte user"   | true
  delete_token | "delete token" | true
  revoke_token | "revoke token" | true
  dark_mode    | "dark mode"    | true
  click_one    | ">One"         | false
  click_two    | ">Two"         | false
  quick_return | "<"            | false
  comes_back   | ">One, <"      | false
}

data Attempt { act: Act, is_lost: Bool }
type Attempts = List<Attempt> where it.size <= 12

// The visit as it happened, and as it arrived. Its last event arrives, since nothing else would
// show a gap there. It makes each search once, so that none is answered elsewhere.
fn whole_and_lossy(attempts: Attempts) -> (Text, Text) {
  var whole = List<Text>(), lossy = List<Text>()
  for Attempt { act, is_lost } in attempts {
    if act.is_search and whole.has(act.step) { continue }
    whole.push(act.step)
    lossy.push(if is_lost { "?" } else { act.step })
  }

  ((whole + ["pricing"]).join(", "), (lossy + ["pricing"]).join(", "))
}

// Each row of each report, and each start of one, since a gap may leave a row's last cells empty.
// A phrase in `suggested` is left out of the doubtful pairs.
fn findings_of(script: Str, suggested: [Text] = []) -> List<Text> {
  study = scripts.study_at(3, times(3, script))
  var found = List<Text>()
  for report in scripts.tables() {
    for row in scripts.cells_of(study, report) {
      var cells = copy row
      if report is :doubtful and suggested.has(cells[1]) { continue }
      if report is :titles { cells.truncate(3) }  // The examples come from the whole quest.
      if report is :unanswered and cells[0] == "3" { cells.remove_range(0, 2) }  // So do clusters.
      for size in 1..=cells.size { found.push("{report.name}: {cells[..size].join(" | ")}") }
    }
  }

  found + lookup_rows_of(script)
}

fn lookup_rows_of(script: Str) -> List<Text> {
  Act.all
    .filter(act => act.is_search)
    .flat_map(
      act => lookup_rows(act.step, [script], min_visits: 1).map(row => "lookup {act.step}: {row}")
    )
}

test "whatever was lost, the reports say nothing that the whole visit wouldn't" (
  attempts: Attempts,
) {
  (whole, lossy) = whole_and_lossy(attempts)
  true_findings = findings_of(whole)
  for finding in findings_of(lossy) { expect true_findings.has(finding) }
}

type KeyCount = Int where 0 <= it <= 12

test "losing any run of a search's keys adds nothing to the reports" (
  attempts: Attempts,
  first_lost: KeyCount,
  lost_count: KeyCount,
) {
  var whole = List<Text>(), lossy = List<Text>()
  for Attempt { act, is_lost } in attempts {
    if act.is_search and whole.has(act.step) { continue }
    steps = if act.is_search { starts(act.step) } else { [Text(act.step)] }
    from = first_lost % steps.size
    for at, step in steps {
      whole.push(step)
      lossy.push(if is_lost and from <= at <= from + lost_count { "?" } else { step })
    }
  }

  (happened, arrived) = ((whole + ["pricing"]).join(", "), (lossy + ["pricing"]).join(", "))
  true_findings = findings_of(happened)
  hides_fix = has_typo(happened) and not has_typo(arrived)
  for finding in findings_of(arrived) {
    // The reader did search that next, and nothing that arrived shows it to be a typo.
    if hides_fix and finding.cut_text("  searched ").1 is some("delte user" | "delete user") {
      continue
    }

    expect true_findings.has(finding)
  }
}

fn has_typo(script: Str) -> Bool {
  not summary_at_five([script]).roles.contains(" 0 misspelled")
}

test "a gap takes nothing from the quests that follow it" (attempts: Attempts, later: Attempts) {
  (_, lossy) = whole_and_lossy(attempts)
  (after, _) = whole_and_lossy(later)
  before = lossy
    .replace("user", "group")
    .replace("token", "key")
    .replace("dark", "light")
    .replace("pricing", "plans")
  both = "{before}, ?, {after}"
  findings = findings_of(both)

  // What came before may bear a swap out, which makes a doubtful pair a synonym.
  suggested = cells_at_three(:synonyms, times(3, both)).map(cells => cells[3])
  for finding in findings_of(after, suggested) { expect findings.has(finding) }
}
