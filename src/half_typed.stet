// Says when a search is half-typed. That's in one of two ways:
// - `is_evident`: it's plainly unfinished, by its own words or beside a longer text.
// - `is_mistyped_start`: it looks finished, but for a typo it's the start of what came next.
import ./edits
import ./events { Page }
import ./keystrokes
import ./phrases { Phrase }
import ./searches { Search }
import ./stops
import ./typos

// `fragments` has the phrases that titles and other visits show to stop inside a word.
pub fn is_evident(visit: [Search], at: Size, fragments: Set<Text>) -> Bool {
  require at < visit.size
  claim result == is_unfinished(visit, at, fragments)

  search = visit[at]
  phrase = search.phrase

  // One that was answered may well have been meant, as "add user" is after "add new user". So a
  // longer text has to cut one of its words short.
  if search.answer() is some(page) {
    is_last_word_cut = fragments.has(phrase.text)
      or visit.any(other => keystrokes.stops_inside_word(phrase, other.phrase))
    return (is_last_word_cut and title_lacks_any(page, [phrase.last_word()]))
      or keystrokes.trails_off(phrase)
      or title_lacks_any(page, edits.words_being_edited(search, visit))
  }

  fragments.has(phrase.text)
    or not stops.is_stop(phrase, visit)
    or keystrokes.trails_off(phrase)
    or edits.is_mid_edit(visit, at)
}

// The part of `is_evident` that's about edits. It needs no fragments, so it can help to find them.
pub fn is_shown_by_edit(visit: [Search], at: Size) -> Bool {
  page = visit[at].answer() else return edits.is_mid_edit(visit, at)
  title_lacks_any(page, edits.words_being_edited(visit[at], visit))
}

// A word that the answer's title has is whole, as "delete" is beside "deletee user".
fn title_lacks_any(answer: Page, cut_words: [Text]) -> Bool {
  if cut_words.is_empty() { return false }
  title = Phrase(answer.title)
  cut_words.any(word => not title.has_form_of(word))
}

// As "pasw" is of "password". `next` is the very next search, which the reader may never have
// finished either. `draft` and `aim` are where that was heading, before and after any small slip in
// it was fixed.
pub fn is_mistyped_start(phrase: Phrase, next: Phrase, draft: Phrase?, aim: Phrase?) -> Bool {
  is_only_start(phrase, next)
    or (draft is some(whole) and is_only_start(phrase, whole))
    or (aim is some(fixed)
      and is_only_start(phrase, fixed)
      and not typos.is_any_typo(phrase, fixed))
}

// A typo of the whole isn't a start of it. So "user roles" is no start of "duser roles", which is
// the first key of an edit.
fn is_only_start(phrase: Phrase, whole: Phrase) -> Bool {
  keystrokes.resembles_start(phrase, whole) and not typos.is_plain_typo(phrase.text, whole.text)
}

// ## The terms of the claims

pub spec fn is_unfinished(visit: [Search], at: Size, fragments: Set<Text>) -> Bool {
  opaque

  require at < visit.size

  phrase = visit[at].phrase
  if keystrokes.trails_off(phrase) { return true }

  // With an answer, it takes a word that's cut short, and that the title doesn't have.
  text = phrase.text
  answer = visit[at].answer()
  if answer is some(page) {
    title = Phrase(page.title)
    if any word in edits.words_being_edited(visit[at], visit) { not title.has_form_of(word) } {
      return true
    }

    if title.has_form_of(phrase.last_word()) { return false }
  } else if edits.is_mid_edit(visit, at) {
    return true
  }

  fragments.has(text)
    or visit.any(
      other => other.phrase.text != text
        and text.bytes.is_prefix_of(other.phrase.text.bytes)
        and (answer is none or other.phrase.text.bytes.get(text.size) != ' ')
    )
}
