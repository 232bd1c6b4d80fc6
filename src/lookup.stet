// How one phrase fared. This reads a visit's searches and not its quests, which verdicts can
// change.
import ./phrases { Phrase }
import ./roles { Role, Step }
import ./tally { VisitNumber }

pub data Lookup { answered: Size, failed: Size }

// Returns none if too few visits count, since even a total would show what a reader had typed.
pub fn of(
  phrase: Phrase,
  visit_count: Size,
  min_visits: Size,
  steps_of: fn(VisitNumber) -> List<Step>,
) -> Lookup? {
  var answered: Size = 0, failed: Size = 0
  for visit in 0..visit_count {
    steps = steps_of(visit)
    if has_role(phrase, steps, :answered) {
      answered += 1
    } else if has_role(phrase, steps, :failed) {
      failed += 1
    }
  }

  if answered + failed < min_visits { return none }
  Lookup { answered, failed }
}

fn has_role(phrase: Phrase, steps: [Step], role: Role) -> Bool {
  steps.any(step => step.role == role and step.search.phrase == phrase)
}

pub fn Lookup.totals(self) -> Text {
  "{(@answered + @failed).with_noun("visit", "visits")}: {@answered} answered, {@failed} failed\n"
}
