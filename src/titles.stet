// Finds the titles that attract the wrong readers, and says what those readers wanted.
import ./events { Page }
import ./evidence { Evidence }
import ./phrases { Phrase }
import ./quests { Quest }
import ./tally { Finding, Tally, VisitNumber }

data Lure { page: Page, phrase: Phrase }
data Destination { page: Page, wanted_path: Text }

// The reader came back from the page, and is known not to have settled on it.
spec fn misled(page: Page, quest: Quest) -> Bool {
  not quest.last_search().is_cut_off
    and (any step in quest.steps { step.search.returned_from.has(page) })
    and every step in quest.steps { not step.search.stayed_on.has(page) }
}

spec fn Lure.is_shown_by(self, quest: Quest) -> Bool {
  any step in quest.steps {
    step.search.phrase == @phrase and step.is_quotable and step.search.returned_from.has(@page)
  }
}

spec fn Destination.is_shown_by(self, quest: Quest) -> Bool {
  misled(@page, quest) and quest.answer()?.path == @wanted_path
}

// A Page includes its title, so one that's been retitled starts afresh.
pub type Titles {
  clicks: Tally<Page>,
  returns: Tally<Page>,
  lures: Tally<Lure>,
  destinations: Tally<Destination>,
}

pub spec fn Titles.rests_on(self, evidence: Evidence) -> Bool {
  evidence.backs(@returns, misled)
    and evidence.backs(@lures, Lure.is_shown_by)
    and evidence.backs(@destinations, Destination.is_shown_by)
}

pub fn Titles.new(min_visits: Size) -> Titles {
  Titles {
    clicks: Tally(min_visits),
    returns: Tally(min_visits),
    lures: Tally(min_visits),
    destinations: Tally(min_visits),
  }
}

pub fn Titles.add(edit self, quest: Quest, visit: VisitNumber) {
  claim every evidence: Evidence {
    if (old self).rests_on(evidence) and evidence.has(quest, visit) { @rests_on(evidence) }
  }

  stayed_on = quest.steps.flat_map(step => step.search.stayed_on)
  for page in stayed_on { @clicks.add(page, visit) }

  // After a gap, nobody knows whether the reader settled on a page that they had come back from.
  if quest.last_search().is_cut_off { return }

  for step in quest.steps {
    invariant every evidence: Evidence {
      if (old self).rests_on(evidence) and evidence.has(quest, visit) { @rests_on(evidence) }
    }

    for page in step.search.returned_from {
      if stayed_on.has(page) { continue }  // It was the right page after all.
      @clicks.add(page, visit)
      prove misled(page, quest)
      @returns.add(page, visit)
      if step.is_quotable { @lures.add(Lure { page, phrase: step.search.phrase }, visit) }

      if quest.answer() is some(wanted) {
        @destinations.add(Destination { page, wanted_path: wanted.path }, visit)
      }
    }
  }
}

pub type Row {
  returns: Finding<Page>,
  clicks: Size,
  lures: List<Finding<Lure>>,
  destinations: List<Finding<Destination>>,
}

pub spec fn Row.is_borne_out(self, evidence: Evidence) -> Bool {
  evidence.bears_out(@returns, misled)
    and (every lure in @lures {
      lure.key.page == @returns.key and evidence.bears_out(lure, Lure.is_shown_by)
    })
    and every destination in @destinations {
      destination.key.page == @returns.key
        and evidence.bears_out(destination, Destination.is_shown_by)
    }
}

// A title misleads if more than half of the visits that clicked it came straight back.
pub fn Titles.rows(self) -> List<Row> {
  claim every evidence: Evidence {
    if @rests_on(evidence) {
      every row in result { row.is_borne_out(evidence) }
    }
  }

  lures = @lures.examples(lure => lure.page)
  destinations = @destinations.examples(destination => destination.page)
  misleading =
    @returns.common().filter(finding => 2 * finding.visits.size > @clicks.count(finding.key))
  misleading.map(returns => Row {
    returns,
    clicks: @clicks.count(returns.key),
    lures: lures.get(returns.key) else [],
    destinations: destinations.get(returns.key) else [],
  })
}

pub const columns: List<Text> = ["came back", "title", "page", "searched for", "wanted"]

pub fn Row.cells(self) -> List<Text> {
  [
    "{@returns.visits.size} of {@clicks}",
    @returns.key.title,
    @returns.key.path,
    tally.describe(@lures, lure => lure.phrase.text),
    tally.describe(@destinations, destination => destination.wanted_path),
  ]
}
