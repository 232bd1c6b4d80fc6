// A short way for tests to write down a visit.
import ./events { Action, Event, Page, Typed }
import ./phrases { Phrase }
import ./reports { Report }
import ./study { Study }
import ./verdicts { Verdict }

// A page's path comes from its title, unless it's given, as in "Your invoices at /invoices".
pub fn page(title: Str) -> Page {
  if title.cut_text(" at /") is (name, some(path)) { return Page { path: "/{path}", title: name } }
  Page { path: "/{title.lower_ascii().replace(" ", "-")}", title }
}

// A script is steps with commas between them, a second apart. ">Title" is a click, "<" is a quick
// return, "?" is an event that was lost, "..." is ten minutes' silence, and the rest are searches.
pub fn visit(script: Str) -> List<Event> {
  var found = List<Event>(), sequence = 0, ms = 0
  for step in script.split_text(", ") {
    ms += if step == "..." { 600_000 } else { 1_000 }
    if step == "..." { continue }
    sequence += 1
    if step != "?" {
      found.push(Event { visit: "v", sequence, ms, action: action(step) })
    }
  }

  found
}

fn action(step: Str) -> Action {
  if step == "<" { return :quick_return }
  if step.strip_prefix(">") is some(title) {
    :click(page(title))
  } else {
    :search(Typed { text: step })
  }
}

pub fn times(count: Size, script: Str) -> List<Text> { List.filled(count, Text(script)) }

pub fn five(script: Str) -> List<Text> { times(5, script) }

pub fn types(text: Str) -> Text { starts(text).join(", ") }

// What's in the box after each key, as `text` is typed.
pub fn starts(text: Str) -> List<Text> {
  var typed = "", found = List<Text>()
  for c in text.chars {
    typed.push_char(c)
    found.push(typed)
  }

  found
}

// Studies one visit for each script. Three visits are enough for a phrase to be shown.
pub fn study_of(scripts: [Text]) -> Study {
  Study(scripts.size, 3, number => visit(scripts[number]))
}

pub fn all_reports(scripts: [Text]) -> Text {
  findings = study_of(scripts)
  Report.all.map(report => reports.render(findings, report)).join("\n")
}

// The verdicts that these lines give.
pub fn given(lines: [Text]) -> List<Verdict> {
  lines.map(line => {
    some(:give(verdict)) = verdicts.parse(line) else panic("that line gives no verdict")
    verdict
  })
}

// The summary, and then every report's rows, at the default minimum of five visits.
pub fn reported(scripts: [Text], verdict_lines: [Text] = []) -> List<Text> {
  findings = Study(scripts.size, 5, number => visit(scripts[number]), given(verdict_lines))
  Report.all.flat_map(report => if report is :summary {
    reports.render(findings, report).lines()[1..].map(line => Text(line))
  } else {
    rows_of(findings, report).map(row => "{report.name}: {row}")
  })
}

pub fn rows(report: Report, scripts: [Text]) -> List<Text> { rows_of(study_of(scripts), report) }

// A report's rows, with a bar between the cells that aren't empty.
pub fn rows_of(findings: Study, report: Report) -> List<Text> {
  text = reports.render(findings, report)
  text.lines()[2..].map(
    line => line.split_text("  ").map(cell => cell.trim()).filter(cell => cell != "").join(" | ")
  )
}

// A lookup's lines after its heading.
pub fn looked_up(typed: Str, visits: [Text], min_visits: Size = 5) -> List<Text> {
  found = study.look_up(Phrase(typed), visits.size, min_visits, number => visit(visits[number]))
  reports.render_lookup(found).lines()[1..].map(line => Text(line.trim()))
}
