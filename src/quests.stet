// Divides a visit into quests. A quest is a run of searches for one need.
import ./events { Page }
import ./phrases { Phrase }
import ./roles { Step }
import ./searches { Search }

pub data Quest { steps: List<Step> } where steps.size > 0

pub fn Quest.last_search(self) -> read Search { @steps[@steps.size - 1].search }

pub fn Quest.answer(self) -> Page? { @last_search().answer() }

// The phrase that found the answer, unless the reader clicked before they had finished it.
pub fn Quest.winning_phrase(self) -> Phrase? {
  last = @steps[@steps.size - 1]
  if last.role is :answered and not last.is_partial { last.search.phrase } else { none }
}

pub fn Quest.failed_phrases(self) -> List<Phrase> {
  @steps.filter_map(step => if step.role is :failed { step.search.phrase } else { none })
}

pub fn divide(steps: [Step]) -> List<Quest> {
  // Each search belongs to exactly one quest: laid end to end, the quests are the visit.
  claim result.flat_map(quest => quest.steps) == steps

  var quests = List<Quest>(), start = 0
  for end in 1..steps.size + 1 {
    invariant quests.flat_map(quest => quest.steps) == steps[..start]

    if end == steps.size or not continues(steps[start..end], steps[end]) {
      quests.push(Quest { steps: steps[start..end] })
      start = end
    }
  }

  quests
}

fn continues(quest: [Step], next: Step) -> Bool {
  latest = quest[quest.size - 1].search
  if latest.answer() is not none or latest.is_interrupted() { return false }

  // The subject is the latest phrase that the reader finished. Erasing it doesn't change it.
  finished = quest.last_where(step => step.role is not :half_typed) else return true
  subject = finished.aim else return true
  if next.role is :half_typed and is_remnant(next.search.phrase, subject) { return true }

  aim = next.aim else return true
  phrases.relation(subject, aim) is not :new_subject
}

// Whether erasing some of `whole` can leave this.
fn is_remnant(phrase: Phrase, whole: Phrase) -> Bool {
  phrase.is_prefix_of(whole) or phrase.omission_from(whole) is not none
}
