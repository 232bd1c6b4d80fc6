// The shapes that a phrase passes through as it's typed, erased or edited. These look at the texts
// alone, and not at the visit around them.
import ./phrases { Phrase }
import ./typos
import ./words

const min_mistyped_start = 4

// ## Typing from left to right

// Whether a phrase plainly stops short of a question, as "h", "how do i" and "export to" do.
pub fn trails_off(phrase: Phrase) -> Bool {
  last = phrase.text.words().last() else return true
  phrase.text.size == 1
    or words.is_dangling(last)
    or phrase.text.words().all(word => words.is_filler(word))
}

// As "invo" does in "invoice pdf", and "invoice" doesn't.
pub fn stops_inside_word(phrase: Phrase, whole: Phrase) -> Bool {
  phrase.is_prefix_of(whole) and whole.text[phrase.text.size] != ' '
}

// As "pasw" does that of "password reset". So does "pass", since the start may have no typo.
pub fn resembles_start(phrase: Phrase, whole: Phrase) -> Bool {
  if phrase.text.char_count() < min_mistyped_start { return false }
  for size in phrase.text.size..min(phrase.text.size + 2, whole.text.size) {
    if typos.is_plain_typo(phrase.text, whole.text.first_bytes(size)) { return true }
  }

  false
}

// ## Editing in one place

// What was erased and what was typed, if one phrase came of editing another in one place.
pub data Edit { erased: Str, typed: Str }

pub fn edit_between(before: Phrase, after: Phrase) -> Edit {
  start = before.text.common_prefix(after.text).size
  (a, b) = (before.text[start..], after.text[start..])
  end = a.common_suffix(b).size
  Edit { erased: a[..a.size - end], typed: b[..b.size - end] }
}

// Whether at most one key was erased, and at most one typed. A space doesn't count, since one may
// be tidied away along with the letter beside it.
pub fn Edit.is_within_a_key(self) -> Bool {
  @erased.trim().char_count() <= 1 and @typed.trim().char_count() <= 1
}

// As "emove user" lacks one key of "remove user".
pub fn lacks_key(phrase: Phrase, whole: Phrase) -> Bool {
  change = edit_between(phrase, whole)
  change.erased == "" and change.typed != "" and change.is_within_a_key()
}

// As "deleteuser" lacks the one in "delete user", and nothing else.
pub fn lacks_space(phrase: Phrase, whole: Phrase) -> Bool {
  common = phrase.text.common_prefix(whole.text).size
  whole.text[common..].strip_prefix(" ") == phrase.text[common..]
}

// Whether `joined` lacks only the space after a word of `whole`, and `step` has just a start of
// that word. So "deletuser" comes before "deleteuser" on the way to "delete user".
pub fn is_step_toward_space(step: Phrase, joined: Phrase, whole: Phrase) -> Bool {
  if not lacks_space(joined, whole) { return false }
  front = joined.text.common_prefix(whole.text)
  typed = (step.text.strip_suffix(joined.text[front.size..]) else return false).trim_end()
  rest = front.strip_prefix(typed) else return false
  typed != "" and rest != "" and not rest.has(' ')
}

pub type Omission = whole_words | part_of_word

// What a phrase leaves out, if it's the start of `whole` followed by its last word or words, and
// more than a space is missing. "del user" and "deluser" leave part of a word out of "delete user".
pub fn omission(phrase: Phrase, whole: Phrase) -> Omission? {
  short = phrase.text
  long = whole.text

  // Every pair of a visit's searches is compared, and this rules out most of them cheaply.
  if short.bytes.last() != long.bytes.last() or short.size >= long.size { return none }

  // Take the fewest last words that cover everything after the phrases' common start.
  differing = short[short.common_prefix(long).size..].trim_start()
  space = try (try long.strip_suffix(differing)).find_last(' ')
  start = (try short.strip_suffix(long[space + 1..])).trim_end()
  if not (0 < start.size < space) { return none }
  if long[start.size] == ' ' { :whole_words } else { :part_of_word }
}

// The word in which a phrase leaves out part of one, as "del" is in "del user".
pub fn word_cut_short(phrase: Phrase, whole: Phrase) -> Str? {
  if omission(phrase, whole) != :part_of_word { return none }
  front = phrase.text.common_prefix(whole.text).trim_end()
  start = front.find_last(' ').map(space => space + 1) else 0
  phrase.text[start..].cut(' ').0
}

// Whether the reader made a slip on their way to `whole`, and erased just back to it, which left
// `erased_to`. So "dw" and "d" come before "delete", and "delw user" and "del user" before "delete
// user". If all of a word went, it may have been meant, unless it was a single key.
pub fn is_slip_toward(phrase: Phrase, whole: Phrase, erased_to: Phrase) -> Bool {
  if phrase.text.size >= whole.text.size or edit_between(erased_to, whole).erased != "" {
    return false
  }

  right = phrase.text.common_prefix(whole.text)
  if not erased_to.text.starts_with(right.trim_end()) { return false }
  begins_word = right == "" or right.ends_with(" ")
  if begins_word and not lacks_key(erased_to, phrase) { return false }

  // In an edit in place, the last words were there already.
  (typed, meant) = (phrase.text[right.size..], whole.text[right.size..])
  ending = typed.common_suffix(meant)
  kept = ending.size - ending.bytes.find_or_end(' ')
  words.is_slipped_start(typed[..typed.size - kept], meant[..meant.size - kept])
    and not typos.is_plain_typo(phrase.text, whole.text)
}
