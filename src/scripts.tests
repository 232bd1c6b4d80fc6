// A short way for tests to write down a visit, and to read what the reports say of it.
import ./completions { Completions }
import ./events { Action, Event, Page, Typed }
import ./phrases { Phrase }
import ./reports { Report }
import ./roles
import ./searches
import ./study { Study }
import ./verdicts { Verdict }

// A page's path comes from its title, unless it's given, as in "Your invoices at /invoices".
pub fn page(title: Str) -> Page {
  if title.cut_text(" at /") is (name, some(path)) { return Page { path: "/{path}", title: name } }
  Page { path: "/{title.lower_ascii().replace(" ", "-")}", title }
}

// A script is steps with commas between them, a second apart. ">Title" is a click, "<" is a quick
// return, "?" is an event that was lost, "..." is ten minutes' silence, and the rest are searches.
pub fn visit(script: Str) -> List<Event> {
  var found = List<Event>(), sequence = 0, ms = 0
  for step in script.split_text(", ") {
    ms += if step == "..." { 600_000 } else { 1_000 }
    if step == "..." { continue }
    sequence += 1
    if step != "?" {
      found.push(Event { visit: "v", sequence, ms, action: action(step) })
    }
  }

  found
}

fn action(step: Str) -> Action {
  if step == "<" { return :quick_return }
  if step.strip_prefix(">") is some(title) {
    :click(page(title))
  } else {
    :search(Typed { text: step })
  }
}

pub fn times(count: Size, script: Str) -> List<Text> { List.filled(count, Text(script)) }

pub fn five(script: Str) -> List<Text> { times(5, script) }

pub fn types(text: Str) -> Text { starts(text).join(", ") }

// What's in the box after each key, as `text` is typed.
pub fn starts(text: Str) -> List<Text> {
  var typed = "", found = List<Text>()
  for c in text.chars {
    typed.push_char(c)
    found.push(typed)
  }

  found
}

// The verdicts that these lines give.
pub fn given(lines: [Text]) -> List<Verdict> {
  lines.map(line => {
    some(:give(verdict)) = verdicts.parse(line) else panic("that line gives no verdict")
    verdict
  })
}

// The role of each of a visit's searches. Another reader stopped at `elsewhere`, so a title may
// complete a search into that.
pub fn roles_in(script: Str, elsewhere: Str = "") -> Text {
  var known = Completions(), found = searches.searches_in(visit(script))
  known.add(searches.searches_in(visit(elsewhere)))
  known.complete(edit found)
  roles.assign(found, Set()).map(step => step.role.name).join(" ")
}

// ## Reports
//
// Each script is one visit. A name ends with the minimum of visits that it uses. Five is the
// server's default, and three keeps generated tests small.

pub type Minimum = Int where 1 <= it <= 6

pub fn study_at(min_visits: Size, scripts: [Text], verdict_lines: [Text] = []) -> Study {
  Study(scripts.size, min_visits, number => visit(scripts[number]), given(verdict_lines))
}

// The reply to `all`.
pub fn all_reports_at_three(scripts: [Text]) -> Text {
  findings = study_at(3, scripts)
  Report.all.map(report => reports.render(findings, report)).join("\n")
}

// The two lines under the summary's heading.
pub data Summary { totals: Text, roles: Text }

pub fn summary_of(findings: Study) -> Summary {
  ["# Searches", totals, roles] =
    reports.render(findings, :summary).lines() else panic("no summary")
  Summary { totals, roles }
}

pub fn summary_at_five(scripts: [Text], verdict_lines: [Text] = []) -> Summary {
  summary_of(study_at(5, scripts, verdict_lines))
}

// The reports that have rows.
pub fn tables() -> List<Report> { Report.all.filter(report => report is not :summary) }

// The cells that aren't empty, in each row under a report's heading and the names of its columns.
pub fn cells_of(findings: Study, report: Report) -> List<List<Text>> {
  text = reports.render(findings, report)
  rows = text.lines()[2..]
  rows.map(row => row.split_text("  ").map(cell => Text(cell.trim())).filter(cell => cell != ""))
}

pub fn cells_at_three(report: Report, scripts: [Text]) -> List<List<Text>> {
  cells_of(study_at(3, scripts), report)
}

// The same with a bar between the cells, which is easier to write in a test.
pub fn rows_of(findings: Study, report: Report) -> List<Text> {
  cells_of(findings, report).map(cells => cells.join(" | "))
}

pub fn rows_at_three(report: Report, scripts: [Text]) -> List<Text> {
  rows_of(study_at(3, scripts), report)
}

pub fn rows_at_five(report: Report, scripts: [Text], verdict_lines: [Text] = []) -> List<Text> {
  rows_of(study_at(5, scripts, verdict_lines), report)
}

// Every report's rows, each after its report's name.
fn all_rows_of(findings: Study) -> List<Text> {
  tables().flat_map(report => rows_of(findings, report).map(row => "{report.name}: {row}"))
}

pub fn all_rows_at_five(scripts: [Text], verdict_lines: [Text] = []) -> List<Text> {
  all_rows_of(study_at(5, scripts, verdict_lines))
}

// The summary's lines, and then all the rows.
pub fn reported_at_five(scripts: [Text], verdict_lines: [Text] = []) -> List<Text> {
  findings = study_at(5, scripts, verdict_lines)
  Summary { totals, roles } = summary_of(findings)
  [totals, roles] + all_rows_of(findings)
}

// ## Lookups

pub const nothing_yet: List<Text> = ["Nothing yet."]
pub const lookup_columns = "visits  what they did"

// A lookup's lines after its heading.
pub fn looked_up(typed: Str, visits: [Text], min_visits: Size = 5) -> List<Text> {
  found = study.look_up(Phrase(typed), visits.size, min_visits, number => visit(visits[number]))
  reports.render_lookup(found).lines()[1..].map(line => Text(line.trim()))
}

pub fn lookup_totals(typed: Str, visits: [Text], min_visits: Size = 5) -> Text {
  looked_up(typed, visits, min_visits)[0]
}

pub fn lookup_rows(typed: Str, visits: [Text], min_visits: Size = 5) -> List<Text> {
  looked_up(typed, visits, min_visits)[1..].filter(line => line != lookup_columns)
}
