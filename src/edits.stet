// Recognizes the searches that a reader passes through as they edit a phrase, or mend a slip.
import ./keystrokes
import ./phrases { Phrase }
import ./searches { Search }

// Whether a visit's other searches show the one at `at` to be a step in an edit.
pub fn is_mid_edit(visit: [Search], at: Size) -> Bool {
  search = visit[at]
  if visit.any(other => abridges(search.phrase, other)) or is_erased_slip(visit, at) { return true }
  if awaits_space(visit, at) { return true }

  (before, after) = neighbors(visit, at) else return false
  is_between_words(before, search.phrase, after)
    or begins_erasing(before, search.phrase, after)
    or before.any_form(from => after.any_form(to => is_between_keys(from, search.phrase, to)))
}

// The words of a search that another one goes on with, as "delete user" does with the "del" of "del
// user".
pub fn words_being_edited(search: Search, visit: [Search]) -> List<Text> {
  var cut = Set<Text>()
  for phrase in search.forms() {
    for other in visit {
      if keystrokes.word_cut_short(phrase, other.phrase) is some(word) { cut.add(word) }
      if other.as_typed is some(typed) and keystrokes.word_cut_short(phrase, typed) is some(word) {
        cut.add(word)
      }
    }
  }

  cut.keys()
}

fn abridges(phrase: Phrase, other: Search) -> Bool {
  other.any_form(whole => keystrokes.omission(phrase, whole) is not none)
}

// As "dw" is before "d" and "delete".
fn is_erased_slip(visit: [Search], at: Size) -> Bool {
  (phrase, erased_to) = (visit[at].phrase, end_of_erasing(visit, at).phrase)
  erased_to != phrase
    and visit.any(
      other => other.any_form(whole => keystrokes.is_slip_toward(phrase, whole, erased_to))
    )
}

// Where the reader stopped erasing the search at `at`, key by key. That's itself if they never
// began.
fn end_of_erasing(visit: [Search], at: Size) -> read Search {
  var end = at
  while visit.get(end + 1) is some(next) and not visit[end].is_interrupted() {
    latest = visit[end].phrase
    if next.phrase != latest and not keystrokes.lacks_key(next.phrase, latest) { break }
    end += 1
  }

  visit[end]
}

// As "deleteuser" does after "deletuser". Its word was typed in front, so the space comes last.
fn awaits_space(visit: [Search], at: Size) -> Bool {
  phrase = visit[at].phrase
  before = visit[previous(visit, at) else return false]
  visit[at..].any(
    later => later.any_form(
      whole => before.any_form(step => keystrokes.is_step_toward_space(step, phrase, whole))
    )
  )
}

// As "user" is between "r user" and "d user".
fn is_between_words(before: Search, phrase: Phrase, after: Search) -> Bool {
  before.any_form(whole => phrase.is_suffix_of(whole))
    and after.any_form(whole => phrase.is_suffix_of(whole))
}

// As "removeuser" does between "remove user" and "removuser". A missing space is otherwise a
// spelling fix, but this reader took it out on their way to the word before it.
fn begins_erasing(before: Search, phrase: Phrase, after: Search) -> Bool {
  after.phrase.text.size < phrase.text.size
    and abridges(after.phrase, before)
    and before.any_form(whole => keystrokes.lacks_space(phrase, whole))
}

// One key led to the phrase and the next led on from it, both in the same place. If the first typed
// and the second erased, the reader may have finished it and thought again.
fn is_between_keys(before: Phrase, phrase: Phrase, after: Phrase) -> Bool {
  if keystrokes.lacks_space(phrase, after) { return false }  // That's a spelling fix.

  both_keys = keystrokes.edit_between(before, after)
  if keystrokes.lacks_key(phrase, before) {
    (keystrokes.lacks_key(after, phrase) and both_keys.typed == "")
      or (keystrokes.lacks_key(phrase, after) and both_keys.is_within_a_key())
  } else {
    keystrokes.lacks_key(before, phrase)
      and keystrokes.lacks_key(phrase, after)
      and both_keys.erased == ""
  }
}

// The nearest different searches on either side, unless a lost event or a long silence comes
// between.
fn neighbors(visit: [Search], at: Size) -> (read Search, read Search)? {
  phrase = visit[at].phrase
  first = try previous(visit, at)
  last = at + (try visit[at..].find_where(other => other.phrase != phrase))
  if visit[at..last].any(other => other.is_interrupted()) { return none }
  (visit[first], visit[last])
}

// Where the first of those is.
fn previous(visit: [Search], at: Size) -> Size? {
  first = try visit[..at].find_last_where(other => other.phrase != visit[at].phrase)
  if visit[first..at].any(other => other.is_interrupted()) { none } else { first }
}
