// What the writer has decided about pairs of phrases, and the lines that say so.
import ./phrases { Phrase }

pub const max_verdicts = 10_000

// Each side is tidied as a search is. Readers say the left, and then the right.
pub data Pair { left: Text, right: Text }

pub Pair is Ordered

pub type Ruling =
  | accept  // Readers who say the left mean the right.
  | reject  // These are different subjects.
  | ignore  // Just stop showing it.

pub data Verdict { ruling: Ruling, pair: Pair }

pub type Request = give(Verdict) | forget(Pair)

pub table Refusal   | message: Text {
  not_a_pair        | "a pair has exactly one ="
  empty_side        | "each side needs a word"
  equal_sides       | "the sides are the same"
  nothing_to_forget | "that pair has no verdict"
  too_many          | "there can be at most {max_verdicts} verdicts"
}

// `line` is in lower case. Returns none if it begins with some other word.
pub fn parse(line: Str) -> Request? {
  word = try line.words().first()
  rest = line.trim_start().trim_prefix(word)
  if word == "forget" { return :forget(parse_pair(rest)) }
  ruling = try Ruling.from_name(word)
  :give(Verdict { ruling, pair: parse_pair(rest) })
}

fn parse_pair(text: Str) -> Pair {
  [left, right] = text.split('=').map(side => Phrase(side).text) else fail Refusal.not_a_pair
  if left.is_empty() or right.is_empty() { fail Refusal.empty_side }
  if left == right { fail Refusal.equal_sides }
  Pair { left, right }
}

// Each verdict as the line that would give it.
pub fn listing(verdicts: [Verdict]) -> Text {
  verdicts.map(it => "{it.ruling.name} {it.pair.left} = {it.pair.right}\n").join("")
}

// The accepted pairs as a search engine reads them, as in "bill => bill, invoice, statement".
// `verdicts` is sorted.
pub fn export(verdicts: [Verdict]) -> Text {
  var text = ""
  for left, rights in accepted(verdicts) {
    if left.starts_with("#") { text += `\` }  // Or the engine would take the line for a comment.
    text += "{left} => {left}, {rights.join(", ")}\n"
  }

  text
}

fn accepted(verdicts: [Verdict]) -> Map<Text, List<Text>> {
  claim every pair: Pair {
    (result.get(pair.left) is some(rights) and rights.has(pair.right))
      == verdicts.has(Verdict { ruling: :accept, pair })
  }

  claim every _, rights in result { not rights.is_empty() }

  var found = Map<Text, List<Text>>()
  for Verdict { ruling, pair } in verdicts {
    if ruling is :accept { found.get_or_insert(pair.left, []).push(pair.right) }
  }

  found
}
