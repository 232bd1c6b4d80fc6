// Divides a visit into quests. A quest is a run of searches for one need.
import ./events { Page }
import ./keystrokes
import ./phrases { Phrase }
import ./relations
import ./roles { Step }
import ./rulings { Rulings }
import ./searches { Search }

pub type Quest { pub readonly steps: List<Step> } where steps.size > 0
  // A quest never goes on past an answer, a gap or a long silence.
  claim every at in 0..@steps.size - 1 { may_go_on(@steps[at].search) }

// Nor past a change of subject, from one finished search to the next, unless a gap ends the quest
// before any search is known to be finished. That depends on the verdicts, so `divide` claims it.
spec fn Quest.has_one_subject(self, rulings: Rulings) -> Bool {
  every at in 0..@steps.size {
    keeps_subject(@steps[..at], @steps[at], rulings)
      or (@steps[@steps.size - 1].search.is_cut_off and may_be_unfinished(@steps[at..]))
  }
}

spec fn may_go_on(search: Search) -> Bool {
  search.stayed_on.is_empty() and not search.is_cut_off and not search.has_pause
}

spec fn keeps_subject(earlier: [Step], next: Step, rulings: Rulings) -> Bool {
  latest = earlier.last_where(step => step.role is not :half_typed) else return true
  if next.role is :half_typed { return true }
  if latest.aim is some(subject) and next.aim is some(aim) {
    not rulings.changes_subject(subject, aim)
  } else {
    true
  }
}

spec fn may_be_unfinished(steps: [Step]) -> Bool {
  every step in steps { step.role is :half_typed | :unknown }
}

// The quest that takes in the first of these goes on to a gap, with no search known to be finished.
spec fn reaches_gap(steps: [Step]) -> Bool {
  first = steps.first() else return false
  first.role is :half_typed | :unknown
    and (first.search.is_cut_off or (may_go_on(first.search) and reaches_gap(steps[1..])))
}

pub fn Quest.last_search(self) -> read Search { @steps[@steps.size - 1].search }

pub fn Quest.answer(self) -> Page? { @last_search().answer() }

// The phrase that found the answer, unless the reader clicked before they had finished it.
pub fn Quest.winning_phrase(self) -> Phrase? {
  claim if result is some(phrase) { @last_search().phrase == phrase and @may_quote(phrase) }

  last = @steps[@steps.size - 1]
  if last.role is :answered and last.is_quotable { last.search.phrase } else { none }
}

pub fn Quest.failed_phrases(self) -> List<Phrase> {
  claim every phrase: Phrase { result.has(phrase) == @failed_with(phrase) }

  @steps.filter_map(step => if step.role is :failed { step.search.phrase } else { none })
}

// Whether the reader made this search, and had finished typing it.
pub spec fn Quest.may_quote(self, phrase: Phrase) -> Bool {
  any step in @steps { step.search.phrase == phrase and step.is_quotable }
}

pub spec fn Quest.failed_with(self, phrase: Phrase) -> Bool {
  claim if result { @may_quote(phrase) }

  any step in @steps { step.search.phrase == phrase and step.role is :failed }
}

pub fn divide(steps: [Step], rulings: Rulings) -> List<Quest> {
  // Each search belongs to exactly one quest: laid end to end, the quests are the visit.
  claim result.flat_map(quest => quest.steps) == steps
  claim every quest in result { quest.has_one_subject(rulings) }

  var quests = List<Quest>(), start = 0
  for end in 1..steps.size + 1 {
    invariant quests.flat_map(quest => quest.steps) == steps[..start]
    invariant every quest in quests { quest.has_one_subject(rulings) }
    invariant every at in start..min(end, steps.size) {
      keeps_subject(steps[start..at], steps[at], rulings)
        or (reaches_gap(steps[end - 1..]) and may_be_unfinished(steps[at..end]))
    }

    if end == steps.size or not continues(steps[start..end], steps[end..], steps, rulings) {
      quests.push(Quest { steps: steps[start..end] })
      start = end
    }
  }

  quests
}

fn continues(quest: [Step], rest: [Step], visit: [Step], rulings: Rulings) -> Bool {
  (latest, next) = (quest[quest.size - 1], rest[0])
  if latest.search.answer() is not none or latest.search.is_interrupted() { return false }

  // A click shows that a search had a subject, even if it was half-typed.
  if latest.role is :half_typed and not latest.search.returned_from.is_empty() {
    if not leads_on(latest, rest, visit) and not runs_into_gap(rest) { return false }
  }

  // The subject is the latest phrase that the reader finished. Erasing it doesn't change it.
  finished = quest.last_where(step => step.role is not :half_typed) else return true
  subject = finished.aim else return true
  if next.role is :half_typed and is_remnant(next.search.phrase, subject) { return true }

  aim = next.aim else return true
  rulings.relation(subject, aim) is not :new_subject or runs_into_gap(rest)
}

// Whether a half-typed search leads to the next finished one, or to what that's a typo of.
fn leads_on(step: Step, rest: [Step], visit: [Step]) -> Bool {
  aim = step.aim else return false
  finished = rest.first_where(later => later.role is not :half_typed) else return false
  phrase = step.search.phrase
  cursor = end_of_unfinished_word(phrase, visit)
  relations.may_lead_to(phrase, aim, cursor)
    or finished.search.any_form(
      typed => typed != aim and relations.may_lead_to(phrase, typed, cursor)
    )
}

// That's the last word, unless another search shows one to be cut short, as in "del user".
fn end_of_unfinished_word(phrase: Phrase, visit: [Step]) -> Size {
  whole = visit.first_where(
    other => keystrokes.omission(phrase, other.search.phrase) == :part_of_word
  ) else return phrase.text.size
  phrase.text.common_prefix(whole.search.phrase.text).size
}

// The keys that were lost may have made a rewording of what looks like a new subject.
fn runs_into_gap(steps: [Step]) -> Bool {
  claim result == reaches_gap(steps)

  for step in steps {
    if step.role is not :half_typed | :unknown { return false }
    if step.search.is_cut_off { return true }
    if step.search.answer() is not none or step.search.has_pause { return false }
  }

  false
}

// Whether erasing some of `whole` can leave this.
fn is_remnant(phrase: Phrase, whole: Phrase) -> Bool {
  phrase.is_prefix_of(whole) or keystrokes.omission(phrase, whole) is not none
}
