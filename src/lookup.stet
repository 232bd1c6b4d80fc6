// How one phrase fared. This reads a visit's searches, and not its quests, which verdicts change.
import ./phrases { Phrase }
import ./roles { Role, Step }
import ./tally { Finding, Tally, VisitNumber }

const max_rows = 10

// What came of a search for the phrase.
pub type Outcome = searched(Phrase) | stayed_on(path: Text)

pub data Lookup { answered: Size, failed: Size, rows: List<Finding<Outcome>> }

// Returns none if too few visits count, since even a total would show what a reader had typed.
pub fn of(
  phrase: Phrase,
  visit_count: Size,
  min_visits: Size,
  steps_of: fn(VisitNumber) -> List<Step>,
) -> Lookup? {
  var answered: Size = 0, failed: Size = 0, outcomes = Tally<Outcome>(min_visits)
  for visit in 0..visit_count {
    steps = steps_of(visit)
    if has_role(phrase, steps, :answered) {
      answered += 1
    } else if has_role(phrase, steps, :failed) {
      failed += 1
    }

    for at, step in steps {
      if step.search.phrase == phrase and outcome_of(steps, at) is some(outcome) {
        outcomes.add(outcome, visit)
      }
    }
  }

  if answered + failed < min_visits { return none }
  rows = outcomes.common().sorted_by(row => (-row.visits.size, row.key.text()))
  Lookup { answered, failed, rows: rows.first_items(max_rows) }
}

fn has_role(phrase: Phrase, steps: [Step], role: Role) -> Bool {
  steps.any(step => step.role == role and step.search.phrase == phrase)
}

fn outcome_of(steps: [Step], at: Size) -> Outcome? {
  if steps[at].search.answer() is some(page) { return :stayed_on(path: page.path) }
  if steps[at].role is not :failed { return none }
  :searched(try next_finished(steps, at))
}

// The next finished search with another phrase, skipping typos.
fn next_finished(steps: [Step], at: Size) -> Phrase? {
  for later in at + 1..steps.size {
    step = steps[later]
    if steps[later - 1].search.is_interrupted() { return none }
    if step.role is :unknown { return none }  // A lost event may have finished it, or fixed it.
    if step.is_partial or step.role is :misspelled { continue }
    if step.search.phrase != steps[at].search.phrase { return step.search.phrase }
  }

  none
}

fn Outcome.text(self) -> Text {
  match self {
    :searched(phrase) => "searched {phrase.text}"
    :stayed_on(path) => "stayed on {path}"
  }
}

pub fn Lookup.totals(self) -> Text {
  "{(@answered + @failed).with_noun("visit", "visits")}: {@answered} answered, {@failed} failed\n"
}

pub const columns: List<Text> = ["visits", "what they did"]

pub fn Lookup.cells(self) -> List<List<Text>> {
  @rows.map(row => ["{row.visits.size}", row.key.text()])
}
