// Lists the pairs of phrases that may mean the same, but that only the writer can tell from a
// change of subject, as with "bill" and then "invoice".
import ./evidence { Evidence }
import ./phrases { Phrase }
import ./quests { Quest }
import ./relations
import ./rulings { Rulings }
import ./synonyms { Synonyms }
import ./tally { Finding, Tally, VisitNumber }
import ./typos

data Route { failed: Phrase, path: Text }
data Pairing { route: Route, worked: Phrase }

// The phrase failed in this quest, and the page answered either this one or the next.
spec fn Route.is_shown_by(self, quest: Quest, next: Quest?) -> Bool {
  quest.failed_with(@failed) and ending(quest, next)?.answer()?.path == @path
}

spec fn Pairing.is_shown_by(self, quest: Quest, next: Quest?) -> Bool {
  @route.is_shown_by(quest, next)
    and ending(quest, next) is some(last)
    and last.last_search().phrase == @worked
    and last.may_quote(@worked)
}

spec fn ending(quest: Quest, next: Quest?) -> Quest? {
  if quest.answer() is not none { return quest }
  if quest.last_search().is_cut_off or quest.last_search().has_pause { none } else { next }
}

pub type Doubtful {
  common_phrases: Set<Text>,  // No other can get a row, and tallying them all can take gigabytes.
  routes: Tally<Route>,
  pairings: Tally<Pairing>,
}

pub spec fn Doubtful.rests_on(self, evidence: Evidence) -> Bool {
  evidence.backs_with_next(@routes, Route.is_shown_by)
    and evidence.backs_with_next(@pairings, Pairing.is_shown_by)
}

pub fn Doubtful.new(min_visits: Size, take common_phrases: Set<Text>) -> Doubtful {
  Doubtful { common_phrases, routes: Tally(min_visits), pairings: Tally(min_visits) }
}

pub fn Doubtful.add(edit self, quest: Quest, next: Quest?, visit: VisitNumber) {
  claim every evidence: Evidence {
    if (old self).rests_on(evidence) and evidence.has_with_next(quest, next, visit) {
      @rests_on(evidence)
    }
  }

  goes_on = quest.answer() is none and not quest.last_search().is_interrupted()
  last = if goes_on { next else return } else { quest }
  page = last.answer() else return
  for failed in quest.failed_phrases() {
    if not @common_phrases.has(failed.text) { continue }
    route = Route { failed, path: page.path }
    @routes.add(route, visit)
    if last.winning_phrase() is some(worked) { @pairings.add(Pairing { route, worked }, visit) }
  }
}

pub type Row { route: Finding<Route>, pairing: Finding<Pairing> }

spec fn Row.counts_enough(self, evidence: Evidence) -> Bool {
  evidence.bears_out_with_next(@route, Route.is_shown_by)
    and evidence.bears_out_with_next(@pairing, Pairing.is_shown_by)
    and @pairing.key.route == @route.key
}

pub spec fn Row.is_borne_out(self, evidence: Evidence) -> Bool {
  @counts_enough(evidence) and not typos.is_spelling_fix(@route.key.failed, @pairing.key.worked)
}

pub fn Doubtful.rows(self, synonyms: Synonyms, rulings: Rulings) -> List<Row> {
  claim every evidence: Evidence {
    if @rests_on(evidence) {
      every row in result { row.is_borne_out(evidence) }
    }
  }

  suggested = synonyms.failed_phrases()
  rows = @candidates().filter(row => {
    (failed, worked) = (row.route.key.failed, row.pairing.key.worked)
    synonyms.users_agree(failed, row.route.visits.size)
      and not suggested.has(failed)
      and relations.may_be_synonyms(failed, worked)
      and not rulings.hide(failed, worked)
  })

  rows.sorted_by(row => (-row.route.visits.size, row.cells()))
}

// Each common route, with the phrase that found its page most often, if that's common too.
fn Doubtful.candidates(self) -> List<Row> {
  claim every evidence: Evidence {
    if @rests_on(evidence) {
      every row in result { row.counts_enough(evidence) }
    }
  }

  pairings = @pairings.common().sorted_by(it => (-it.visits.size, it.key.worked.text[..]))
  var best = Map<Route, Finding<Pairing>>()
  for pairing in pairings {
    invariant every route, found in best { found.key.route == route and pairings.has(found) }

    if not best.has(pairing.key.route) { best[pairing.key.route] = pairing }
  }

  @routes.common().filter_map(route => Row { route, pairing: try best.get(route.key) })
}

pub const columns: List<Text> = ["visits", "readers say", "what works", "answered by"]

pub fn Row.cells(self) -> List<Text> {
  ["{@route.visits.size}", @route.key.failed.text, @pairing.key.worked.text, @route.key.path]
}
