// Finds the verdicts that cover two phrases, without going through them all.
import ./phrases { Phrase }
import ./relations { Relation }
import ./typos
import ./verdicts { Pair, Ruling, Verdict }
import ./words { Keyword }

// The family of each word of a text.
type Families = List<Text>

pub type Rulings {
  by_sides: Map<Families, Map<Families, List<Verdict>>> = Map(),  // left, and then right
  left_sizes: Set<Size> = Set(),  // A long phrase has many runs of words, and few need a lookup.
}

pub fn Rulings.new(verdicts: [Verdict]) -> Rulings {
  var rulings = Rulings {}
  for verdict in verdicts {
    (left, right) = (families(verdict.pair.left), families(verdict.pair.right))
    rulings.left_sizes.add(left.size)
    rulings.by_sides.get_or_insert(left, Map()).get_or_insert(right, []).push(verdict)
  }

  rulings
}

// Whether a report leaves out the row in which readers say `first`, and `second` works.
pub fn Rulings.hide(self, first: Phrase, second: Phrase) -> Bool {
  not @covering(first, second).is_empty()
}

pub fn Rulings.reject(self, first: Phrase, second: Phrase) -> Bool {
  @covering(first, second).has(:reject)
}

// How one finished search relates to the next, once the writer has had her say.
pub fn Rulings.relation(self, first: Phrase, second: Phrase) -> Relation {
  // No verdict undoes a spelling fix, or makes one.
  claim (result is :respelling) == typos.is_spelling_fix(first, second)
  claim (result is :new_subject) == @changes_subject(first, second)

  by_words = relations.between(first, second)
  if by_words is :respelling { return :respelling }
  found = @covering(first, second)
  if found.has(:reject) { :new_subject } else if found.has(:accept) { :rewording } else { by_words }
}

pub spec fn Rulings.changes_subject(self, first: Phrase, second: Phrase) -> Bool {
  is_alike = relations.has_same_subject(first.keywords(), second.keywords())
  not typos.is_spelling_fix(first, second)
    and (@covering(first, second).has(:reject)
      or not (is_alike or @covering(first, second).has(:accept)))
}

fn Rulings.covering(self, first: Phrase, second: Phrase) -> Set<Ruling> {
  var found = Set<Ruling>()
  if @by_sides.is_empty() { return found }

  // A verdict's sides take in all that differs, and maybe some of the words around it.
  (a, b) = (families(first.text), families(second.text))
  (front, back) = (a.common_prefix(b).size, a.common_suffix(b).size)
  for before in 0..=front {
    for after in 0..min(back + 1, min(a.size, b.size) - before) {
      if not @left_sizes.has(a.size - before - after) { continue }
      by_right = @by_sides.get(a[before..a.size - after]) else continue
      for verdict in by_right.get(b[before..b.size - after]) else continue {
        if covers(verdict.pair, first, second) { found.add(verdict.ruling) }
      }
    }
  }

  found
}

fn families(text: Str) -> Families { text.words().map(word => words.family(word)) }

// Whether replacing the left side by the right, in one place, turns `first` into `second`.
fn covers(pair: Pair, first: Phrase, second: Phrase) -> Bool {
  (left, right) = (words_in(pair.left), words_in(pair.right))
  (a, b) = (words_in(first.text), words_in(second.text))
  kept = a.size - left.size
  kept == b.size - right.size and any at in 0..=kept {
    are_alike(a[at..at + left.size], left)
      and are_alike(b[at..at + right.size], right)
      and are_alike(a[..at], b[..at])
      and are_alike(a[at + left.size..], b[at + right.size..])
  }
}

// Fillers count too.
fn words_in(text: Str) -> List<Keyword> { text.words().map(word => Keyword(word)) }

// Whether only the words' endings differ.
fn are_alike(first: [Keyword], second: [Keyword]) -> Bool {
  first.size == second.size and every at, word in first { word.is_same_but_for_ending(second[at]) }
}
