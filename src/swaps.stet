// Finds the words that a rewording replaced, which are what a synonym is made of.
import ./phrases { Phrase }
import ./relations
import ./typos
import ./words { Keyword }

const max_swapped_words = 3

// The words that a rewording replaced, those that took their place, and those that it left alone.
// Only `between` makes one.
pub type Swap {
  pub readonly dropped: Phrase,
  pub readonly added: Phrase,
  pub readonly kept: Phrase,
}

pub fn between(first: Phrase, second: Phrase) -> Swap? {
  // Neither a spelling fix nor a change of subject yields words for a synonym.
  claim if result is not none {
    not typos.is_spelling_fix(first, second)
      and relations.has_same_subject(first.keywords(), second.keywords())
  }

  // Nor do phrases with no word in common, however alike their words look.
  claim if result is not none {
    any a in first.keywords() {
      any b in second.keywords() { a.has_stem_of(b) }
    }
  }

  // Each side is an unbroken run of words from its search. Fillers aside, it has just the words
  // that aren't in the other phrase, even with a typo or an ending, or joined or split.
  claim if result is some(swap) {
    (a, b, respaced) = (first.keywords(), second.keywords(), respaced_words(first, second))
    is_run_of(swap.dropped, first, a.filter(word => is_new(word, b, respaced)))
      and is_run_of(swap.added, second, b.filter(word => is_new(word, a, respaced)))
  }

  if relations.between(first, second) is not :rewording { return none }
  a = first.keywords()
  b = second.keywords()
  respaced = respaced_words(first, second)
  dropped = a.filter(word => not word.is_among(b) and not respaced.has(word.text))
  added = b.filter(word => not word.is_among(a) and not respaced.has(word.text))
  prove dropped == a.filter(word => is_new(word, b, respaced))
  prove added == b.filter(word => is_new(word, a, respaced))

  // Looking alike isn't enough here, or "drop role" and "edit rule" would have a word in common.
  kept = a.filter(word => word.shares_stem(b))
  if kept.is_empty() { return none }
  (from, to) = (try side_of(first, dropped), try side_of(second, added))
  if was_only_mistyped(from, to) { return none }
  if was_only_mistyped(Phrase.of_keywords(dropped), Phrase.of_keywords(added)) { return none }
  Swap { dropped: from, added: to, kept: Phrase.of_keywords(kept) }
}

// A typo in a short word doesn't count here, since the sides aren't whole searches.
fn was_only_mistyped(dropped: Phrase, added: Phrase) -> Bool {
  typos.is_plain_typo(dropped.text, added.text) or typos.is_respaced_typo(dropped.text, added.text)
}

// The run from the first changed word to the last, with the fillers that are part of its meaning.
// There's none if it has too many changed words, or any other word but a filler.
fn side_of(phrase: Phrase, changed: [Keyword]) -> Phrase? {
  claim if result is some(side) { is_run_of(side, phrase, changed) }

  parts = phrase.text.words().list()
  var start = try parts.find_where(word => is_one_of(word, changed))
  var end = 1 + (try parts.find_last_where(word => is_one_of(word, changed)))
  run = parts[start..end]
  if not run.all(word => is_one_of(word, changed) or words.is_filler(word)) { return none }
  if run.count(word => not words.is_filler(word)) > max_swapped_words { return none }

  if parts.get(start - 1) == "not" {
    start -= if parts.get(start - 2) == "do" { 2 } else { 1 }
  }

  if parts.get(end) is some("in" | "on") and words.takes_particle(parts[end - 1]) { end += 1 }
  Phrase.of_words(parts[start..end])
}

fn is_one_of(word: Str, keywords: [Keyword]) -> Bool { keywords.any(own => own.text == word) }

// The words of either phrase that were joined or split, wherever they stand: "log", "in" and
// "login" for "log in sso" and "sso login".
fn respaced_words(first: Phrase, second: Phrase) -> Set<Text> {
  (a, b) = (first.text.words().list(), second.text.words().list())
  var found = Set<Text>()
  for i, word in a {
    for j, other in b {
      if not one_begins_other(word, other) { continue }
      (a_count, b_count) = matching_runs(a[i..], b[j..]) else continue
      for part in a[i..i + a_count] + b[j..j + b_count] { found.add(part) }
    }
  }

  found
}

// How many first words of each list spell the same. Failing that, an ending or a typo may differ,
// as in "add on" and "addons".
fn matching_runs(first: [Str], second: [Str]) -> (Size, Size)? {
  claim if result is some((i, j)) { i <= first.size and j <= second.size }

  var a = Text(first[0]), b = Text(second[0]), i = 1, j = 1
  var nearest: (Size, Size)? = none
  while one_begins_other(a, b) {
    decreases first.size + second.size - i - j

    if a.size < b.size {
      a.add(first.get(i) else break)
      i += 1
    } else {
      b.add(second.get(j) else break)
      j += 1
    }

    if a == b { return (i, j) }
    if nearest is none and Keyword(a).is_among([Keyword(b)]) { nearest = (i, j) }
  }

  nearest
}

fn one_begins_other(first: Str, second: Str) -> Bool {
  first.size != second.size and (first.starts_with(second) or second.starts_with(first))
}

// ## The terms of the claims, from NOTES.md

// `side` is a run of `whole` that has every changed word, and nothing else but fillers.
spec fn is_run_of(side: Phrase, whole: Phrase, changed: [Keyword]) -> Bool {
  opaque

  parts = whole.text.words().list()
  any start in 0..parts.size {
    any end in start + 1..=parts.size {
      side == Phrase.of_words(parts[start..end]) and every at, word in parts {
        if is_one_of(word, changed) {
          start <= at < end
        } else {
          words.is_filler(word) or not (start <= at < end)
        }
      }
    }
  }
}

spec fn is_new(word: Keyword, others: [Keyword], respaced: Set<Text>) -> Bool {
  not word.is_among(others) and not respaced.has(word.text)
}
