// What a reader typed, tidied so that two searches can be compared.
import unicode
import ./words { Keyword }

// In lower case, with one space between words and no punctuation.
pub type Phrase { pub readonly text: Text }

pub fn Phrase.new(typed: Str) -> Phrase {
  folded = unicode.name_key(typed.replace("'", "").replace("’", ""))
  parts = unicode.split_where(folded, c => is_separator(c)).filter(part => not part.is_empty())
  Phrase { text: parts.join(" ") }
}

// The signs in "c++" and "c#" are part of the word.
fn is_separator(c: Char) -> Bool {
  if c is '+' | '#' { return false }
  c == ' ' or unicode.is_punctuation_or_symbol(c) or not unicode.is_printable(c)
}

// The words have to come from a phrase, since they aren't tidied again.
pub fn Phrase.of_words(parts: [Str]) -> Phrase { Phrase { text: parts.join(" ") } }

pub fn Phrase.of_keywords(keywords: [Keyword]) -> Phrase {
  Phrase { text: keywords.map(word => word.text).join(" ") }
}

pub fn Phrase.keywords(self) -> List<Keyword> {
  var found = List<Keyword>()
  for word in @text.words() {
    if not words.is_filler(word) { found.push_unique(Keyword(word)) }
  }

  found
}

// It's empty if the phrase is.
pub fn Phrase.last_word(self) -> Str { @text.words().last() else "" }

// Whether this has the word, whatever its ending.
pub fn Phrase.has_form_of(self, word: Str) -> Bool {
  @text.words().any(own => words.is_whole_form_of(word, own))
}

pub fn Phrase.is_prefix_of(self, other: Phrase) -> Bool {
  claim result == (@text.size < other.text.size and other.text.bytes[..@text.size] == @text.bytes)

  @text.size < other.text.size and other.text.starts_with(@text)
}

pub fn Phrase.is_suffix_of(self, other: Phrase) -> Bool {
  @text.size < other.text.size and other.text.ends_with(@text)
}

// As "add mem" becomes "add member". That takes a word that begins with the last one.
pub fn Phrase.completed_as(self, word: Str) -> Phrase? {
  Phrase { text: @text + (try word.strip_prefix(@last_word())) }
}
