// Takes visits through the whole analysis, and lays out the reports.
import unicode
import ./detours { Detours }
import ./events { Event }
import ./fragments { Lexicon }
import ./quests { Quest }
import ./roles { Role }
import ./searches
import ./spellings { Spellings }
import ./synonyms { Synonyms }
import ./tally { VisitNumber }
import ./titles { Titles }
import ./unanswered { Unanswered }

pub table Report | heading: Str {
  summary        | "Searches"
  synonyms       | "Suggested synonyms"
  titles         | "Titles that attract the wrong readers"
  unanswered     | "Questions with no answer"
  detours        | "Failed phrases, and the pages that answered them"
  spellings      | "Spelling fixes"
}

pub type Study {
  visit_count: Size,
  quest_count: Int = 0,
  searches_by_role: Map<Role, Int> = Map(),
  detours: Detours,
  synonyms: Synonyms,
  titles: Titles,
  unanswered: Unanswered,
  spellings: Spellings,
}

// `events_of` returns a visit's events, in order. Only one visit's are held at a time.
pub fn Study.new(
  visit_count: Size,
  min_visits: Size,
  events_of: fn(VisitNumber) -> List<Event>,
) -> Study {
  var lexicon = Lexicon()
  for visit in 0..visit_count { lexicon.add(searches.searches_in(events_of(visit))) }
  half_typed = lexicon.fragments()

  var study = Study {
    visit_count,
    detours: Detours(min_visits),
    synonyms: Synonyms(min_visits),
    titles: Titles(min_visits),
    unanswered: Unanswered(min_visits),
    spellings: Spellings(min_visits),
  }

  for visit in 0..visit_count {
    steps = roles.assign(searches.searches_in(events_of(visit)), half_typed)
    found = quests.divide(steps)
    for at, quest in found { study.add(quest, found.get(at + 1), visit) }
  }

  study
}

fn Study.add(edit self, quest: Quest, next: Quest?, visit: VisitNumber) {
  @quest_count += 1
  for step in quest.steps { @searches_by_role.increment(step.role) }
  @detours.add(quest, visit)
  @synonyms.add(quest, visit)
  @titles.add(quest, visit)
  @unanswered.add(quest, next, visit)
  @spellings.add(quest, visit)
}

pub fn Study.render(self, report: Report) -> Text {
  body = match report {
    :summary => @summary()
    :detours => lay_out(detours.columns, @detours.rows())
    :synonyms => lay_out(synonyms.columns, @synonyms.rows())
    :titles => lay_out(titles.columns, @titles.rows())
    :unanswered => lay_out(unanswered.columns, @unanswered.rows())
    :spellings => lay_out(spellings.columns, @spellings.rows())
  }

  "# {report.heading}\n{body}"
}

fn Study.summary(self) -> Text {
  total = @searches_by_role.values().sum().with_noun("search", "searches")
  quest_total = @quest_count.with_noun("quest", "quests")
  visit_total = @visit_count.with_noun("visit", "visits")
  parts = Role.all.map(role => "{@searches_by_role.get(role) else 0} {role.name.replace("_", "-")}")
  "{total} in {quest_total}, from {visit_total}\n{parts.join(", ")}\n"
}

fn lay_out(columns: List<Text>, take rows: List<List<Text>>) -> Text {
  if rows.is_empty() { return "Nothing yet.\n" }
  rows.insert(0, columns)
  unicode.format_table(rows.map(row => row.map(cell => printable(cell))), [:right])
}

// Titles and paths are kept as the site sent them, and the writer reads them in a terminal.
fn printable(text: Str) -> Text {
  unicode.split_where(text, c => c.is_space() or c.is_unsafe_to_print()).join(" ")
}
