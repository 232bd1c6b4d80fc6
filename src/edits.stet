// Recognizes the searches that a reader passes through as they edit a phrase before its last word.
import ./phrases { Phrase }
import ./searches { Search }

// Whether a visit shows that its reader hadn't finished the search at `at`. One that was answered
// may well have been meant, as "add user" is after "add new user", unless a word is cut short.
pub fn is_mid_edit(visit: [Search], at: Size) -> Bool {
  search = visit[at]
  if search.answer() is not none { return visit.any(other => cuts_word_short(search, other)) }

  visit.any(other => abridges(search.phrase, other))
    or is_between_words(visit, at)
    or begins_erasing(visit, at)
}

fn abridges(phrase: Phrase, other: Search) -> Bool {
  other.any_form(whole => phrase.omission_from(whole) is not none)
}

fn cuts_word_short(search: Search, other: Search) -> Bool {
  search.any_form(phrase => other.any_form(whole => phrase.omission_from(whole) == :part_of_word))
}

// As "user" is between "r user" and "d user".
fn is_between_words(visit: [Search], at: Size) -> Bool {
  (before, after) = neighbors(visit, at) else return false
  phrase = visit[at].phrase
  before.any_form(whole => phrase.is_suffix_of(whole))
    and after.any_form(whole => phrase.is_suffix_of(whole))
}

// As "removeuser" does between "remove user" and "removuser". A missing space is otherwise a
// spelling fix, but this reader took it out on their way to the word before it.
fn begins_erasing(visit: [Search], at: Size) -> Bool {
  (before, after) = neighbors(visit, at) else return false
  phrase = visit[at].phrase
  after.phrase.text.size < phrase.text.size
    and abridges(after.phrase, before)
    and before.any_form(whole => phrase.lacks_space_of(whole))
}

// The searches on either side, unless a lost event or a long silence comes between.
fn neighbors(visit: [Search], at: Size) -> (read Search, read Search)? {
  before = try visit.get(at - 1)
  after = try visit.get(at + 1)
  if before.is_interrupted() or visit[at].is_interrupted() { none } else { (before, after) }
}
