// Decides what part each of a visit's searches played. Only a `failed` one counts against the
// manual.
import ./edits
import ./phrases { Phrase }
import ./searches { Search }

pub type Role =
  | answered
  | half_typed
  | unknown   // An event after it was lost.
  | repeated  // The same phrase was answered elsewhere in the visit.
  | misspelled
  | failed

// `aim` is the phrase that the reader was heading for. That's the search's own, unless it's
// half-typed or misspelled, and none if they never got there. `is_partial` marks a half-typed
// phrase even if it was answered, so that no report quotes it.
pub data Step { search: Search, role: Role, aim: Phrase?, is_partial: Bool = false }

// `fragments` has the phrases that other visits show to be half-typed.
pub fn assign(visit: [Search], fragments: Set<Text>) -> List<Step> {
  claim result.map(step => step.search) == visit

  // A search that's the start of any other in its visit never counts as failed, and nor does a
  // fragment.
  claim every step in result {
    if step.role is :failed {
      not is_prefix_within(step.search.phrase, visit) and not fragments.has(step.search.phrase.text)
    }
  }

  // Nor does one that the reader was in the middle of editing.
  claim every at, step in result {
    if step.role is :failed { not edits.is_mid_edit(visit, at) }
  }

  // A role depends on what came next, so this works from the end.
  var steps = visit.map(search => Step { search, role: :unknown, aim: none })
  for at, search in reverse visit {
    phrase = search.phrase
    next = if search.is_interrupted() { none } else { steps.get(at + 1) }
    is_partial = is_prefix_within(phrase, visit)
      or fragments.has(phrase.text)
      or phrase.trails_off()
      or edits.is_mid_edit(visit, at)
    role = role_of(search, visit, is_partial, next)
    aim = if role is :half_typed | :misspelled { next?.aim } else { phrase }
    steps[at] = Step { search, role, aim, is_partial: is_partial or role is :half_typed }
  }

  steps
}

fn role_of(search: Search, visit: [Search], is_partial: Bool, next: Step?) -> Role {
  phrase = search.phrase
  if search.answer() is not none { return :answered }
  if is_partial { return :half_typed }
  if search.is_cut_off { return :unknown }
  if visit.any(other => other.phrase == phrase and other.answer() is not none) { return :repeated }

  following = next else return :failed
  if following.aim is some(aim) and aim != phrase {
    if phrases.relation(phrase, aim) is :respelling { return :misspelled }
    if phrase.is_mistyped_prefix_of(aim) { return :half_typed }
  }

  // The reader may never have finished that one either, as with "pasw" and then "passwo".
  if following.role is :half_typed | :misspelled
      and is_false_start(phrase, following.search.phrase) {
    return :half_typed
  }

  :failed
}

// "user roles" isn't a mistyped start of "duser roles", which is the first key of an edit.
fn is_false_start(phrase: Phrase, next: Phrase) -> Bool {
  phrase.is_mistyped_prefix_of(next) and phrases.relation(phrase, next) is not :respelling
}

// Earlier searches count too, since a reader who erases a phrase passes through its prefixes.
pub fn is_prefix_within(phrase: Phrase, visit: [Search]) -> Bool {
  visit.any(other => phrase.is_prefix_of(other.phrase))
}
