// How one phrase fared. This reads a visit's searches, and not its quests, which verdicts change.
import ./phrases { Phrase }
import ./roles { Role, Step }
import ./searches { Search }
import ./tally { Finding, Tally, VisitNumber }

const max_rows = 10

// What came of a search for the phrase.
pub type Outcome = searched(Phrase) | stayed_on(path: Text)

pub data Lookup { answered: Size, failed: Size, rows: List<Finding<Outcome>> }

// Returns none if too few visits count, since even a total would show what a reader had typed.
pub fn of(
  phrase: Phrase,
  visit_count: Size,
  min_visits: Size,
  steps_of: fn(VisitNumber) -> List<Step>,
) -> Lookup? {
  // A visit counts once in the totals.
  spec visits = range_list(0, visit_count)
  spec total = visits.count(visit => counts(phrase, steps_of(visit)))
  claim (result is none) == (total < min_visits)
  claim if result is some(found) {
    found.answered + found.failed == total
      and found.answered == visits.count(visit => was(phrase, steps_of(visit), :answered))
  }

  // A row has exactly the visits that did that, each of them once, and there are enough of them.
  claim if result is some(found) {
    found.rows.size <= 10 and every row in found.rows {
      row.visits.size >= min_visits
        and tally.are_separate(row.visits)
        and every visit: VisitNumber {
          row.visits.has(visit) == (visit < visit_count and shows(phrase, steps_of(visit), row.key))
        }
    }
  }

  var answered: Size = 0, failed: Size = 0, outcomes = Tally<Outcome>(min_visits)
  for visit in 0..visit_count {
    invariant answered + failed == range_list(0, visit).count(it => counts(phrase, steps_of(it)))
    invariant answered == range_list(0, visit).count(it => was(phrase, steps_of(it), :answered))
    invariant outcomes.min_visits == min_visits
    invariant every outcome: Outcome {
      every earlier: VisitNumber {
        outcomes.has(outcome, earlier)
          == (earlier < visit and shows(phrase, steps_of(earlier), outcome))
      }
    }

    steps = steps_of(visit)
    if has_role(phrase, steps, :answered) {
      answered += 1
    } else if has_role(phrase, steps, :failed) {
      failed += 1
    }

    add_outcomes(edit outcomes, phrase, steps, visit)
  }

  if answered + failed < min_visits { return none }
  rows = outcomes.common().sorted_by(row => (-row.visits.size, row.key.text()))
  Lookup { answered, failed, rows: rows.first_items(max_rows) }
}

// No visit that counts as answered has failed too.
pub proof fn is_never_both(phrase: Phrase, visit: [Search], fragments: Set<Text>) {
  claim not (was(phrase, roles.assign(visit, fragments), :answered)
    and was(phrase, roles.assign(visit, fragments), :failed))
}

fn has_role(phrase: Phrase, steps: [Step], role: Role) -> Bool {
  steps.any(step => step.role == role and step.search.phrase == phrase)
}

fn add_outcomes(edit outcomes: Tally<Outcome>, phrase: Phrase, steps: [Step], visit: VisitNumber) {
  claim outcomes.min_visits == old outcomes.min_visits
  claim every outcome: Outcome {
    every other: VisitNumber {
      outcomes.has(outcome, other)
        == ((old outcomes).has(outcome, other)
          or (other == visit and shows(phrase, steps, outcome)))
    }
  }

  for at, step in steps {
    invariant every outcome: Outcome {
      every other: VisitNumber {
        outcomes.has(outcome, other)
          == ((old outcomes).has(outcome, other)
            or (other == visit and any done in 0..at {
              steps[done].search.phrase == phrase and leads_to(steps, done, outcome)
            }))
      }
    }

    if step.search.phrase == phrase and outcome_of(steps, at) is some(outcome) {
      outcomes.add(outcome, visit)
    }
  }
}

fn outcome_of(steps: [Step], at: Size) -> Outcome? {
  require at < steps.size
  claim every outcome: Outcome { (result == outcome) == leads_to(steps, at, outcome) }

  if steps[at].search.answer() is some(page) { return :stayed_on(path: page.path) }
  if steps[at].role is not :failed { return none }
  :searched(try next_finished(steps, at))
}

// The next finished search with another phrase, skipping typos.
fn next_finished(steps: [Step], at: Size) -> Phrase? {
  require at < steps.size
  claim every phrase: Phrase {
    (result == phrase) == any later in at + 1..steps.size { comes_next(steps, at, later, phrase) }
  }

  for later in at + 1..steps.size {
    step = steps[later]
    if steps[later - 1].search.is_interrupted() { return none }
    if step.role is :unknown { return none }  // A lost event may have finished it, or fixed it.
    if not step.is_quotable or step.role is :misspelled { continue }
    if step.search.phrase != steps[at].search.phrase { return step.search.phrase }
  }

  none
}

fn Outcome.text(self) -> Text {
  match self {
    :searched(phrase) => "searched {phrase.text}"
    :stayed_on(path) => "stayed on {path}"
  }
}

pub fn Lookup.totals(self) -> Text {
  "{(@answered + @failed).with_noun("visit", "visits")}: {@answered} answered, {@failed} failed\n"
}

pub const columns: List<Text> = ["visits", "what they did"]

pub fn Lookup.cells(self) -> List<List<Text>> {
  @rows.map(row => ["{row.visits.size}", row.key.text()])
}

// ## The terms of the claims, from NOTES.md

spec fn was(phrase: Phrase, steps: [Step], role: Role) -> Bool {
  any step in steps { step.search.phrase == phrase and step.role == role }
}

spec fn counts(phrase: Phrase, steps: [Step]) -> Bool {
  was(phrase, steps, :answered) or was(phrase, steps, :failed)
}

spec fn shows(phrase: Phrase, steps: [Step], outcome: Outcome) -> Bool {
  any at in 0..steps.size {
    steps[at].search.phrase == phrase and leads_to(steps, at, outcome)
  }
}

spec fn leads_to(steps: [Step], at: Size, outcome: Outcome) -> Bool {
  require at < steps.size

  match outcome {
    :stayed_on(path) => steps[at].search.answer() is some(page) and page.path == path
    :searched(next) => steps[at].role is :failed
      and steps[at].search.answer() is none
      and any later in at + 1..steps.size { comes_next(steps, at, later, next) }
  }
}

// `next` was finished at `later`. Before it there's no gap or long silence, and nothing but
// half-typed searches, typos and repeats.
spec fn comes_next(steps: [Step], at: Size, later: Size, next: Phrase) -> Bool {
  require at < later < steps.size

  phrase = steps[at].search.phrase
  steps[later].search.phrase == next
    and next != phrase
    and steps[later].is_quotable
    and steps[later].role is :answered | :repeated | :failed
    and (every i in at..later {
      not steps[i].search.is_cut_off and not steps[i].search.has_pause
    })
    and every i in at + 1..later {
      steps[i].role is not :unknown
        and (not steps[i].is_quotable
          or steps[i].role is :misspelled
          or steps[i].search.phrase == phrase)
    }
}
