// Whether two texts differ only by a typo. There are three kinds:
//
//   plain       "web hook" for "webhook", or "delte usre" for "delete user"
//   short word  "api ket" for "api key"
//   respaced    "web hok" for "webhook"
//
// NOTES.md calls the last two small slips. They could as well be different words, so use
// `is_any_typo` between two whole searches, and `is_plain_typo` if either may be half-typed.
import ./phrases { Phrase }
import ./words

pub fn is_any_typo(first: Phrase, second: Phrase) -> Bool {
  claim result == is_spelling_fix(first, second)

  is_plain_typo(first.text, second.text)
    or is_short_word_typo(first.text, second.text)
    or is_respaced_typo(first.text, second.text)
}

// Only the spaces differ, or else each word is at most a typo of the other's. Equal texts count.
pub fn is_plain_typo(first: Str, second: Str) -> Bool {
  if are_same_without_spaces(first, second) { return true }
  a = first.words().list()
  b = second.words().list()
  if a.size != b.size { return false }
  for at, word in a {
    if word != b[at] and not words.differ_by_typo(word, b[at]) { return false }
  }

  true
}

// Most phrases differ early, so this stops there, and copies nothing.
fn are_same_without_spaces(first: [u8], second: [u8]) -> Bool {
  claim result == (without_spaces(first) == without_spaces(second))

  var a = first, b = second
  loop {
    invariant (without_spaces(a) == without_spaces(b))
      == (without_spaces(first) == without_spaces(second))

    if a.first() == ' ' {
      a = a[1..]
    } else if b.first() == ' ' {
      b = b[1..]
    } else if a.first() == b.first() and not a.is_empty() {
      (a, b) = (a[1..], b[1..])
    } else {
      return a.is_empty() and b.is_empty()
    }
  }
}

// One letter is wrong or missing in a word of three, and nothing else differs.
fn is_short_word_typo(first: Str, second: Str) -> Bool {
  (a, b) = (first.words().list(), second.words().list())
  if a.size != b.size { return false }
  for at, word in a {
    if word != b[at] {
      return words.differ_by_letter_in_three(word, b[at]) and a[at + 1..] == b[at + 1..]
    }
  }

  false
}

// The spaces may differ, along with one edit. That has to be a typo in the words around it, which
// rules out "delete a user" and "delete user", and "plan a" and "plan b".
pub fn is_respaced_typo(first: Str, second: Str) -> Bool {
  if not words.may_be_within_two_edits(first, second) { return false }
  (a, b) = without_common_words(words.letters(first), words.letters(second))
  (a_middle, b_middle) = without_common_words(a.reversed(), b.reversed())
  words.differ_by_one_typo(a_middle.filter(c => c != ' '), b_middle.filter(c => c != ' '))
}

// What's left of each after the whole words that both begin with, however those are spaced.
fn without_common_words(first: [Char], second: [Char]) -> (List<Char>, List<Char>) {
  var i = 0, j = 0, a_start = 0, b_start = 0
  loop {
    decreases first.size + second.size - i - j

    (a, b) = (first.get(i), second.get(j))
    if (a else ' ') == ' ' and (b else ' ') == ' ' { (a_start, b_start) = (i, j) }
    if a == ' ' {
      i += 1
    } else if b == ' ' {
      j += 1
    } else if a == b and a is not none {
      (i, j) = (i + 1, j + 1)
    } else {
      return (first[a_start..], second[b_start..])
    }
  }
}

// ## The terms of the claims, from NOTES.md

spec fn without_spaces(text: [u8]) -> [u8] { text.filter(byte => byte != ' ') }

pub spec fn is_spelling_fix(first: Phrase, second: Phrase) -> Bool {
  (a, b) = (first.text.words().list(), second.text.words().list())
  without_spaces(first.text.bytes) == without_spaces(second.text.bytes)
    or is_respaced_typo(first.text, second.text)
    or (a.size == b.size
      and every at in 0..a.size { a[at] == b[at] or words.differ_by_typo(a[at], b[at]) })
    or (a.size == b.size and any at in 0..a.size {
      words.differ_by_letter_in_three(a[at], b[at])
        and every other in 0..a.size { other == at or a[other] == b[other] }
    })
}
