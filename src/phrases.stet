// What a reader typed, and how it relates to what they typed next.
import unicode
import ./words { Keyword }

// In lower case, with one space between words and no punctuation.
pub type Phrase { pub readonly text: Text }

pub fn Phrase.new(typed: Str) -> Phrase {
  folded = unicode.name_key(typed.replace("'", "").replace("’", ""))
  parts = unicode.split_where(folded, c => is_separator(c)).filter(part => not part.is_empty())
  Phrase { text: parts.join(" ") }
}

// The signs in "c++" and "c#" are part of the word.
fn is_separator(c: Char) -> Bool {
  if c is '+' | '#' { return false }
  c == ' ' or unicode.is_punctuation_or_symbol(c) or not unicode.is_printable(c)
}

// The words have to come from a phrase, since they aren't tidied again.
pub fn Phrase.of_words(parts: [Str]) -> Phrase { Phrase { text: parts.join(" ") } }

pub fn Phrase.of_keywords(keywords: [Keyword]) -> Phrase {
  Phrase { text: keywords.map(word => word.text).join(" ") }
}

pub fn Phrase.keywords(self) -> List<Keyword> {
  var found = List<Keyword>()
  for word in @text.words() {
    if not words.is_filler(word) { found.push_unique(Keyword(word)) }
  }

  found
}

// It's empty if the phrase is.
pub fn Phrase.last_word(self) -> Str { @text.words().last() else "" }

// Whether this has the word, whatever its ending.
pub fn Phrase.has_form_of(self, word: Str) -> Bool {
  @text.words().any(own => words.is_form_of(word, own))
}

pub fn Phrase.is_prefix_of(self, other: Phrase) -> Bool {
  claim result == (@text.size < other.text.size and other.text.bytes[..@text.size] == @text.bytes)

  @text.size < other.text.size and other.text.starts_with(@text)
}

pub fn Phrase.is_suffix_of(self, other: Phrase) -> Bool {
  @text.size < other.text.size and other.text.ends_with(@text)
}

// As "add mem" becomes "add member". That takes a word that begins with the last one.
pub fn Phrase.completed_as(self, word: Str) -> Phrase? {
  Phrase { text: @text + (try word.strip_prefix(@last_word())) }
}

// ## Spelling fixes

// Whether only the spaces differ, or each word is at most a typo of the other's.
pub fn Phrase.is_plain_typo_of(self, other: Phrase) -> Bool { are_respellings(@text, other.text) }

// A small slip is a spelling fix only if it's all that tells two whole searches apart. So it has no
// say in which searches are half-typed, or in which words recur.
pub fn differ_by_small_slip(first: Phrase, second: Phrase) -> Bool {
  differ_in_short_word(first, second) or differ_by_spaces_and_typo(first, second)
}

// As "api ket" and "api key" do.
fn differ_in_short_word(first: Phrase, second: Phrase) -> Bool {
  (a, b) = (first.text.words().list(), second.text.words().list())
  if a.size != b.size { return false }
  for at, word in a {
    if word != b[at] {
      return words.differ_by_letter_in_three(word, b[at]) and a[at + 1..] == b[at + 1..]
    }
  }

  false
}

// As "web hok url" and "webhook url" do. The edit has to be a typo in the words around it, which
// rules out "delete a user" and "delete user", and "plan a" and "plan b".
pub fn differ_by_spaces_and_typo(first: Phrase, second: Phrase) -> Bool {
  if not words.may_be_within_two_edits(first.text, second.text) { return false }
  (a, b) = without_common_words(words.letters(first.text), words.letters(second.text))
  (a_middle, b_middle) = without_common_words(a.reversed(), b.reversed())
  words.differ_by_one_typo(a_middle.filter(c => c != ' '), b_middle.filter(c => c != ' '))
}

// What's left of each after the whole words that both begin with, however those are spaced.
fn without_common_words(first: [Char], second: [Char]) -> (List<Char>, List<Char>) {
  var i = 0, j = 0, a_start = 0, b_start = 0
  loop {
    decreases first.size + second.size - i - j

    (a, b) = (first.get(i), second.get(j))
    if (a else ' ') == ' ' and (b else ' ') == ' ' { (a_start, b_start) = (i, j) }
    if a == ' ' {
      i += 1
    } else if b == ' ' {
      j += 1
    } else if a == b and a is not none {
      (i, j) = (i + 1, j + 1)
    } else {
      return (first[a_start..], second[b_start..])
    }
  }
}

pub fn are_respellings(first: Str, second: Str) -> Bool {
  if are_same_without_spaces(first, second) { return true }
  a = first.words().list()
  b = second.words().list()
  if a.size != b.size { return false }
  for at, word in a {
    if word != b[at] and not words.differ_by_typo(word, b[at]) { return false }
  }

  true
}

// Most phrases differ early, so this stops there, and copies nothing.
fn are_same_without_spaces(first: [u8], second: [u8]) -> Bool {
  claim result == (without_spaces(first) == without_spaces(second))

  var a = first, b = second
  loop {
    invariant (without_spaces(a) == without_spaces(b))
      == (without_spaces(first) == without_spaces(second))

    if a.first() == ' ' {
      a = a[1..]
    } else if b.first() == ' ' {
      b = b[1..]
    } else if a.first() == b.first() and not a.is_empty() {
      (a, b) = (a[1..], b[1..])
    } else {
      return a.is_empty() and b.is_empty()
    }
  }
}

// ## The terms of the claims, from NOTES.md

spec fn without_spaces(text: [u8]) -> [u8] { text.filter(byte => byte != ' ') }

pub spec fn is_spelling_fix(first: Phrase, second: Phrase) -> Bool {
  (a, b) = (first.text.words().list(), second.text.words().list())
  without_spaces(first.text.bytes) == without_spaces(second.text.bytes)
    or differ_by_spaces_and_typo(first, second)
    or (a.size == b.size
      and every at in 0..a.size { a[at] == b[at] or words.differ_by_typo(a[at], b[at]) })
    or (a.size == b.size and any at in 0..a.size {
      words.differ_by_letter_in_three(a[at], b[at])
        and every other in 0..a.size { other == at or a[other] == b[other] }
    })
}
