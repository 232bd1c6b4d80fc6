// Finds the titles that attract the wrong readers, and says what those readers wanted.
import ./events { Page }
import ./phrases { Phrase }
import ./quests { Quest }
import ./tally { Tally, VisitNumber }

data Lure { page: Page, phrase: Phrase }
data Destination { page: Page, wanted_path: Text }

// A Page includes its title, so one that's been retitled starts afresh.
pub type Titles {
  clicks: Tally<Page>,
  returns: Tally<Page>,
  lures: Tally<Lure>,
  destinations: Tally<Destination>,
}

pub fn Titles.new(min_visits: Size) -> Titles {
  Titles {
    clicks: Tally(min_visits),
    returns: Tally(min_visits),
    lures: Tally(min_visits),
    destinations: Tally(min_visits),
  }
}

pub fn Titles.add(edit self, quest: Quest, visit: VisitNumber) {
  stayed_on = quest.steps.flat_map(step => step.search.stayed_on)
  for page in stayed_on { @clicks.add(page, visit) }

  // After a gap, nobody knows whether the reader settled on a page that they had come back from.
  if quest.last_search().is_cut_off { return }

  for step in quest.steps {
    for page in step.search.returned_from {
      if stayed_on.has(page) { continue }  // It was the right page after all.
      @clicks.add(page, visit)
      @returns.add(page, visit)
      if not step.is_partial { @lures.add(Lure { page, phrase: step.search.phrase }, visit) }

      if quest.answer() is some(wanted) {
        @destinations.add(Destination { page, wanted_path: wanted.path }, visit)
      }
    }
  }
}

pub const columns: List<Text> = ["came back", "title", "page", "searched for", "wanted"]

// A title misleads if more than half of the visits that clicked it came straight back.
pub fn Titles.rows(self) -> List<List<Text>> {
  searched_for = @lures.examples(lure => lure.page)
  wanted = @destinations.examples(destination => destination.page)
  misleading =
    @returns.common().filter(finding => 2 * finding.visits.size > @clicks.count(finding.key))
  misleading.map(finding => [
    "{finding.visits.size} of {@clicks.count(finding.key)}",
    finding.key.title,
    finding.key.path,
    tally.describe(searched_for.get(finding.key) else [], lure => lure.phrase.text),
    tally.describe(wanted.get(finding.key) else [], destination => destination.wanted_path),
  ])
}
