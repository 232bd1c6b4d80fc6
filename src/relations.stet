// How one search relates to the next: as a spelling fix, a rewording or a change of subject.
import ./keystrokes
import ./phrases { Phrase }
import ./typos
import ./words { Keyword, Task }

pub type Relation = respelling | rewording | new_subject

pub fn between(first: Phrase, second: Phrase) -> Relation {
  claim (result is :respelling) == typos.is_spelling_fix(first, second)
  claim (result is :rewording)
    == (not typos.is_spelling_fix(first, second)
      and has_same_subject(first.keywords(), second.keywords()))

  if typos.is_any_typo(first, second) { return :respelling }

  if share_subject(first.keywords(), second.keywords()) { :rewording } else { :new_subject }
}

// Whether nothing rules out that two phrases mean the same, though they may have no word in common.
pub fn may_be_synonyms(first: Phrase, second: Phrase) -> Bool {
  claim if result { not typos.is_spelling_fix(first, second) }

  (a, b) = (first.keywords(), second.keywords())
  between(first, second) is not :respelling and not tasks_differ(a, b) and not reverses_word(a, b)
}

// Whether a half-typed phrase is on the way to `next`, or `next` would be a spelling fix or a
// rewording of it. Its unfinished word ends at `cursor`, and matches any word that it begins.
pub fn may_lead_to(phrase: Phrase, next: Phrase, cursor: Size) -> Bool {
  is_on_the_way = next.text.replace(" ", "").starts_with(phrase.text.replace(" ", ""))
    or keystrokes.resembles_start(phrase, next)
    or keystrokes.omission(phrase, next) is not none
  if is_on_the_way or between(phrase, next) is not :new_subject { return true }

  (front, back) = (phrase.text[..cursor], phrase.text[cursor..])
  begun = front.words().last() else return false

  // Long phrases are slow to compare, and one new noun does as well as another. So this tries one
  // word of each kind, from the last, which is the one that a spelling fix would have.
  var kinds = Set<(Bool, Text?)>()
  for word in reverse next.text.words().list() {
    rest = word.strip_prefix(begun) else continue
    adds_nothing = words.is_filler(word) or phrase.text.words().has(word)
    if not kinds.add((adds_nothing, Keyword(word).verb)) { continue }
    if between(Phrase("{front}{rest} {back}"), next) is not :new_subject { return true }
  }

  false
}

// At least half of the shorter phrase has to recur, the verbs mustn't be at odds, and no word may
// turn into its opposite.
fn share_subject(first: [Keyword], second: [Keyword]) -> Bool {
  claim result == has_same_subject(first, second)

  recurring = first.count(word => word.is_among(second))
  recurring > 0
    and 2 * recurring >= min(first.size, second.size)
    and not tasks_differ(first, second)
    and not reverses_word(first, second)
}

fn reverses_word(first: [Keyword], second: [Keyword]) -> Bool {
  first.any(
    a => not second.has(a)
      and second.any(b => words.are_opposites(a.text, b.text) and not first.has(b))
  )
}

// A verb that's in both doesn't count, so "cancel import" is at odds with "cancel export".
fn tasks_differ(first: [Keyword], second: [Keyword]) -> Bool {
  claim result == are_at_odds(first, second)

  a = tasks_only_in(first, second)
  b = tasks_only_in(second, first)
  not a.is_empty()
    and not b.is_empty()
    and (has_unmatched_verb(first, second, b) or has_unmatched_verb(second, first, a))
}

// Each verb needs its own match, so "invite" doesn't make "revoke invite" agree with "add".
fn has_unmatched_verb(keywords: [Keyword], others: [Keyword], their_tasks: [Task]) -> Bool {
  keywords.any(word => {
    tasks = word.tasks()
    not tasks.is_empty() and not word.shares_stem(others) and not tasks.any(t => their_tasks.has(t))
  })
}

fn tasks_only_in(keywords: [Keyword], others: [Keyword]) -> List<Task> {
  claim every task: Task { result.has(task) == alone_asks(keywords, others, task) }

  keywords.flat_map(word => word.tasks().filter(_ => not word.shares_stem(others)))
}

// ## The terms of the claims, from NOTES.md

pub spec fn has_same_subject(first: [Keyword], second: [Keyword]) -> Bool {
  kept = first.count(word => word.is_among(second))
  kept > 0
    and 2 * kept >= min(first.size, second.size)
    and not are_at_odds(first, second)
    and every a in first {
      every b in second {
        second.has(a) or first.has(b) or not words.are_opposites(a.text, b.text)
      }
    }
}

// Each phrase has a verb of its own, and one of those can't mean any of the other's.
spec fn are_at_odds(first: [Keyword], second: [Keyword]) -> Bool {
  (any task: Task { alone_asks(first, second, task) })
    and (any task: Task { alone_asks(second, first, task) })
    and (asks_for_more(first, second) or asks_for_more(second, first))
}

spec fn asks_for_more(keywords: [Keyword], others: [Keyword]) -> Bool {
  any word in keywords {
    not word.tasks().is_empty()
      and (every other in others { not word.has_stem_of(other) })
      and every task in word.tasks() { not alone_asks(others, keywords, task) }
  }
}

spec fn alone_asks(keywords: [Keyword], others: [Keyword], task: Task) -> Bool {
  any word in keywords {
    word.tasks().has(task) and every other in others { not word.has_stem_of(other) }
  }
}
