// Lays out the reports as text.
import unicode
import ./detours
import ./doubtful
import ./lookup { Lookup }
import ./roles { Role }
import ./spellings
import ./study { Study }
import ./synonyms
import ./titles
import ./unanswered

const nothing_yet = "Nothing yet.\n"

pub table Report | heading: Str {
  summary        | "Searches"
  synonyms       | "Suggested synonyms"
  doubtful       | "Pairs for you to judge"
  titles         | "Titles that attract the wrong readers"
  unanswered     | "Questions with no answer"
  detours        | "Failed phrases, and the pages that answered them"
  spellings      | "Spelling fixes"
}

pub fn render(findings: Study, report: Report) -> Text {
  rulings = findings.rulings
  body = match report {
    :summary => summary(findings)
    :synonyms => lay_out(synonyms.columns, findings.synonyms.rows(rulings).map(row => row.cells()))
    :doubtful => {
      rows = findings.doubtful.rows(findings.synonyms, rulings)
      lay_out(doubtful.columns, rows.map(row => row.cells()))
    }
    :titles => lay_out(titles.columns, findings.titles.rows().map(row => row.cells()))
    :unanswered => lay_out(unanswered.columns, findings.unanswered.rows().map(row => row.cells()))
    :detours => lay_out(detours.columns, findings.detours.rows().map(row => row.cells()))
    :spellings => lay_out(spellings.columns, findings.spellings.rows().map(row => row.cells()))
  }

  "# {report.heading}\n{body}"
}

fn summary(findings: Study) -> Text {
  counts = findings.searches_by_role
  total = counts.values().sum().with_noun("search", "searches")
  quest_total = findings.quest_count.with_noun("quest", "quests")
  visit_total = findings.visit_count.with_noun("visit", "visits")
  parts = Role.all.map(role => "{counts.get(role) else 0} {role.name.replace("_", "-")}")
  "{total} in {quest_total}, from {visit_total}\n{parts.join(", ")}\n"
}

pub fn render_lookup(found: Lookup?) -> Text {
  "# What readers did with this phrase\n{lay_out_lookup(found)}"
}

fn lay_out_lookup(found: Lookup?) -> Text {
  shown = found else return nothing_yet
  if shown.rows.is_empty() { return shown.totals() }
  shown.totals() + lay_out(lookup.columns, shown.cells())
}

fn lay_out(columns: List<Text>, take rows: List<List<Text>>) -> Text {
  if rows.is_empty() { return nothing_yet }
  rows.insert(0, columns)
  unicode.format_table(rows.map(row => row.map(cell => printable(cell))), [:right])
}

// Titles and paths are kept as the site sent them, and the writer reads them in a terminal.
fn printable(text: Str) -> Text {
  unicode.split_where(text, c => c.is_space() or c.is_unsafe_to_print()).join(" ")
}
