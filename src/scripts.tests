// A short way for tests to write down a visit.
import ./events { Action, Event, Page, Typed }
import ./study { Report, Study }

// A page's path comes from its title.
pub fn page(title: Str) -> Page {
  Page { path: "/{title.lower_ascii().replace(" ", "-")}", title }
}

// A script is steps with commas between them, a second apart. ">Title" is a click, "<" is a quick
// return, "?" is an event that was lost, "..." is ten minutes' silence, and the rest are searches.
pub fn visit(script: Str) -> List<Event> {
  var found = List<Event>(), sequence = 0, ms = 0
  for step in script.split_text(", ") {
    ms += if step == "..." { 600_000 } else { 1_000 }
    if step == "..." { continue }
    sequence += 1
    if step != "?" {
      found.push(Event { visit: "v", sequence, ms, action: action(step) })
    }
  }

  found
}

fn action(step: Str) -> Action {
  if step == "<" { return :quick_return }
  if step.strip_prefix(">") is some(title) {
    :click(page(title))
  } else {
    :search(Typed { text: step })
  }
}

pub fn times(count: Size, script: Str) -> List<Text> { List.filled(count, Text(script)) }

// Studies one visit for each script. Three visits are enough for a phrase to be shown.
pub fn study_of(scripts: [Text]) -> Study {
  Study(scripts.size, 3, number => visit(scripts[number]))
}

pub fn all_reports(scripts: [Text]) -> Text {
  findings = study_of(scripts)
  Report.all.map(report => findings.render(report)).join("\n")
}

pub fn rows(report: Report, scripts: [Text]) -> List<Text> { rows_of(study_of(scripts), report) }

// A report's rows, with a bar between the cells that aren't empty.
pub fn rows_of(findings: Study, report: Report) -> List<Text> {
  text = findings.render(report)
  text.lines()[2..].map(
    line => line.split_text("  ").map(cell => cell.trim()).filter(cell => cell != "").join(" | ")
  )
}
