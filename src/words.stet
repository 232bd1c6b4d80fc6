// What the analysis knows about single words. The lists and the endings are English.
import unicode

// These say nothing about what a reader wants.
const fillers: Set<Text> = word_set("""
  a about an and are at be by can cannot cant do does doesnt dont for from how i if in into is it me
  my not of on or our that the this to we what when where which why with wont you your
  """)

// A finished question doesn't end with one of these.
const dangling: Set<Text> = word_set("a an and from i into my of or our the to with your")

// With "in" or "on" after it, each of these means something else.
const phrasal_verbs: List<Text> = ["log", "opt", "sign", "switch", "turn"]

// These turn up in questions on any subject.
const general_stems: Set<Text> = Set.of(
  """
    custom docs documentation error example find get guide help integration issue list manage mode new
    option page problem see settings show support tutorial use view work
    """.words()
    .map(word => stem(word))
)

// Beyond the fillers, these are the forms of "use", and the common prepositions, particles,
// pronouns, auxiliary verbs and contractions. "I'd" and "she'll" are left out, as they're tidied
// into nouns.
const small_words: Set<Text> = word_set("""
  use used uses using
  above across after against along among around as before behind below beneath beside besides
  between beyond despite during except inside like near onto outside past per since than through
  throughout till toward towards under underneath unlike until upon versus via vs within without
  ahead apart aside away back down off out over together up
  all another any anybody anyone anything both each either everybody everyone everything he her hers
  herself him himself his its itself mine myself neither nobody none nothing one other others ours
  ourselves she some somebody someone something their theirs them themselves there these they those
  us whatever whichever who whoever whom whose yours yourself yourselves
  am been being could did doing had has have having may might must ought shall should was were will
  would
  aint arent couldnt couldve didnt hadnt hasnt havent hes hows ill im isnt itll ive mightnt mustnt
  neednt shant shes shouldnt shouldve thats theres theyd theyll theyre theyve wasnt werent weve
  whats wheres whos wouldnt wouldve youd youll youre youve
  """)

// What a reader may be trying to do. Two verbs in one row may mean the same, and two in different
// rows don't.
pub table Task | verbs: Str {
  start        | "activate add configure connect create enable generate install invite make set setup start"
  end          | "archive cancel clear close deactivate delete disable disconnect erase remove revoke stop uninstall"
  change       | "change configure edit modify rename replace reset rotate set switch update"
  bring_in     | "add import upload"
  take_out     | "download export save"
  bring_back   | "recover reset restore undo"
  upgrade      | "increase raise update upgrade"
  downgrade    | "decrease downgrade lower reduce"
}

const tasks_by_stem: Map<Text, List<Task>> = index_tasks()

// Any of these at its front turns a word into its opposite.
const negations: List<Text> = ["un", "de", "dis"]

fn word_set(text: Str) -> Set<Text> { Set.of(text.words().map(word => Text(word))) }

fn index_tasks() -> Map<Text, List<Task>> {
  var index = Map<Text, List<Task>>()
  for task in Task.all {
    for verb in task.verbs.words() { index.get_or_insert(stem(verb), []).push(task) }
  }

  index
}

// ## Kinds of word

pub fn is_filler(word: Str) -> Bool { fillers.has(word) }

pub fn is_dangling(word: Str) -> Bool { dangling.has(word) }

pub fn takes_particle(word: Str) -> Bool { phrasal_verbs.any(verb => is_whole_form_of(verb, word)) }

// A word that isn't a filler. `verb` is the stem of the known verb that it's a form of.
pub data Keyword { text: Text, stem: Text, verb: Text? }

pub fn Keyword.new(word: Str) -> Keyword {
  own = stem(word)
  verb: Text? = if tasks_by_stem.has(own) { own } else { verbs_by_doubled_form.get(word) }
  Keyword { text: word, stem: own, verb }
}

pub fn Keyword.tasks(self) -> List<Task> {
  verb = @verb else return []
  tasks_by_stem.get(verb) else []
}

// Whether this says what a question is about, as "invoice" does, and "delete" and "error" don't.
pub fn Keyword.is_topic(self) -> Bool { @verb is none and not general_stems.has(@stem) }

// Whether this is too slight to name a subject, as "up", "isnt" and the "e" of "e-mail" are.
pub fn Keyword.is_small(self) -> Bool {
  small_words.has(@text) or (letters(@text) is [only] and unicode.is_letter(only))
}

pub fn Keyword.shares_stem(self, others: [Keyword]) -> Bool {
  others.any(other => @has_stem_of(other))
}

// Whether this is one of `others`, apart from an ending or a typo. Typos cost far more to look for,
// so they come last.
pub fn Keyword.is_among(self, others: [Keyword]) -> Bool {
  claim result == any other in others { @has_stem_of(other) or differ_by_typo(@text, other.text) }

  @shares_stem(others) or others.any(other => differ_by_typo(@text, other.text))
}

// Whether these could be one word that was mistyped, split or cut short. This errs the other way
// from `is_among`, so "sso" resembles "ssl".
pub fn Keyword.resembles(self, other: Keyword) -> Bool {
  @stem.contains(other.stem)
    or other.stem.contains(@stem)
    or is_within_edits(letters(@text), letters(other.text), 1)
    or is_within_edits(letters(@stem), letters(other.stem), 1)
    or differ_by_typo(@text, other.text)
}

// ## Endings
//
// A word may double its last letter for an ending, as "tag" does for "tagging". Spelling can't tell
// that from "set" and "settings", so each job has a test that allows it as far as is safe there:
//
//   has_stem_of             Did a rewording keep this word? Only a known verb may double.
//   is_whole_form_of        Had the reader finished this word? Any may double, unless it could be
//                           stopping between the two letters.
//   is_same_but_for_ending  Does a verdict cover this word? Any may double for "ing" or "ed".
//   family                  A key for finding the words that the last two might accept.
//
// `are_opposites` has a loose test of its own, since a false match can only lose a synonym.

pub fn is_plural(word: Str) -> Bool {
  word.ends_with("s") and not word.ends_with("ss") and not word.ends_with("us")
}

// Drops a word's ending, so that "invoice", "invoices" and "invoicing" compare as equal.
pub fn stem(word: Str) -> Text {
  var rest = word
  if is_plural(rest) { rest = without(rest, "s") }
  rest = without(without(without(rest, "ing"), "ed"), "e")
  if rest.size > 3 and rest.strip_suffix("y") is some(start) { "{start}i" } else { rest }
}

fn without(word: Str, ending: Str) -> Str {
  if word.strip_suffix(ending) is some(start) and start.size >= 3 { start } else { word }
}

// "setting" has the stem of "settings", and as a verb, that of "set".
pub fn Keyword.has_stem_of(self, other: Keyword) -> Bool {
  @stem == other.stem or (@verb is not none and @verb == other.verb)
}

// The stem of "stop" for "stopping", and so on. These are whole words, as "settings" is no verb.
const verbs_by_doubled_form: Map<Text, Text> = index_doubled_verbs()

fn index_doubled_verbs() -> Map<Text, Text> {
  var index = Map<Text, Text>()
  for verb, _ in tasks_by_stem {
    for ending in ["ing", "ed"] { index["{verb}{verb.last_bytes(1)}{ending}"] = verb }
  }

  index
}

// Whether `typed` is all of `word`, with another ending or none. "tax" is a whole form of "taxes",
// and "tag" of "tagging". But "invoic" is only the stem of "invoices".
pub fn is_whole_form_of(typed: Str, word: Str) -> Bool {
  takes_es = ["ss", "us", "x", "sh", "ch"].any(ending => typed.ends_with(ending))
  rest = word.strip_prefix(typed)
  if rest == "e" or (rest == "es" and not takes_es) { return false }

  (own, other) = (Keyword(typed), Keyword(word))
  own.has_stem_of(other) or (not may_lack_double(own.stem) and own.is_same_but_for_ending(other))
}

// English words often end in "ff", "ll", "ss" or "zz" with no ending at all. So "bil" is more
// likely to be most of "bill" than the word that "billing" comes from. So it is with a stem of two
// letters, such as "ad" beside "adding".
fn may_lack_double(word_stem: Str) -> Bool {
  word_stem.size < 3 or word_stem.last_bytes(1) is "f" | "l" | "s" | "z"
}

pub fn Keyword.is_same_but_for_ending(self, other: Keyword) -> Bool {
  @has_stem_of(other) or @doubles_last_letter_of(other) or other.doubles_last_letter_of(self)
}

// As "tagging" does that of "tags". "rolling" doubles no letter of "role", though its stem is
// "rol".
fn Keyword.doubles_last_letter_of(self, other: Keyword) -> Bool {
  (@text.ends_with("ing") or @text.ends_with("ed"))
    and other.text.strip_prefix(other.stem) is some("" | "s")
    and @stem.strip_prefix(other.stem) is some(extra)
    and extra.size == 1
    and extra[0].is_letter()
    and other.stem.ends_with(extra)
}

// The same for any two words that differ only by an ending. Others share one too, such as "set" and
// "settings", so check each word that it finds.
pub fn family(word: Str) -> Text {
  var found = stem(word)
  while found.bytes is [.., a, b] and a == b and b.is_letter() { _ = found.pop() }

  found
}

// ## Opposites

// Whether one is the other with "un", "de" or "dis" in front, whatever their endings.
pub fn are_opposites(first: Str, second: Str) -> Bool {
  negates(first, second) or negates(second, first)
}

fn negates(word: Str, other: Str) -> Bool {
  negations.any(
    front => word.strip_prefix(front) is some(rest)
      and undoubled_stem(rest) == undoubled_stem(other)
  )
}

// "pinned" has that of "pin", so it's the opposite of "unpin". Unlike `family`, this drops one
// character at most, and that may be a digit or have an accent.
fn undoubled_stem(word: Str) -> List<Char> {
  var found = letters(stem(word))
  if found.size > 1 and found[found.size - 2] == found[found.size - 1] { _ = found.pop() }
  found
}

// ## Typos in one word

// Whether two texts are equal but for a slip of the fingers. One letter is all that tells "sso"
// from "ssl", and a long word's first letters are all that tell "encrypt" from "decrypt".
pub fn differ_by_typo(first: Str, second: Str) -> Bool {
  may_be_within_two_edits(first, second)
    and is_typo_within(letters(first), letters(second), 2)
    and not are_opposites(first, second)
}

// Every word of a phrase is compared with every word of the next, and this rules out most pairs
// cheaply. An edit brings in at most one letter, and takes out at most one.
pub fn may_be_within_two_edits(first: Str, second: Str) -> Bool {
  (letter_bits(first) ^ letter_bits(second)).count_ones() <= 4
}

// A bit for each of the letters from a to z that the word has.
fn letter_bits(word: Str) -> u32 {
  var bits: u32 = 0
  for byte in word.bytes {
    if byte is 'a'..='z' { bits |= u32(1) << (byte - 'a') }
  }

  bits
}

// The same, but with only one edit, however long the texts are.
pub fn differ_by_one_typo(first: [Char], second: [Char]) -> Bool {
  is_typo_within(first, second, 1)
}

fn is_typo_within(a: [Char], b: [Char], most_edits: Int) -> Bool {
  longest = max(a.size, b.size)
  allowed = if longest >= 8 and a.first() == b.first() { 2 } else if longest >= 4 { 1 } else { 0 }
  is_jumbled = longest == 3 and a.sorted() == b.sorted()
  is_within_edits(a, b, if is_jumbled { 1 } else { min(allowed, most_edits) })
    and have_same_digits(a, b)
}

// Whether one letter is wrong or missing in a word of three, as in "ket" or "ky". It takes the rest
// of the phrase to say that this is a slip.
pub fn differ_by_letter_in_three(first: Str, second: Str) -> Bool {
  (a, b) = (letters(first), letters(second))
  max(a.size, b.size) == 3 and is_within_edits(a, b, 1) and have_same_digits(a, b)
}

fn have_same_digits(first: [Char], second: [Char]) -> Bool {
  first.filter(c => c.is_digit()) == second.filter(c => c.is_digit())
}

// Whether `typed` is a start of `whole` but for one slip, however short it is.
pub fn is_slipped_start(typed: Str, whole: Str) -> Bool {
  (a, b) = (letters(typed), letters(whole))
  any size in max(a.size - 1, 0)..=a.size + 1 { is_within_edits(a, b.first_items(size), 1) }
}

// `char_list` grows its list as it goes, which took a fifth of a report's time on long phrases.
pub fn letters(word: Str) -> List<Char> {
  var found = List<Char>()
  found.reserve(word.size)
  for c in word.chars { found.push(c) }
  found
}

// An edit adds, drops or changes a character, or swaps two neighbors.
fn is_within_edits(first: [Char], second: [Char], edits: Int) -> Bool {
  require edits <= 2  // Each edit multiplies the work.

  if (first.size - second.size).abs() > edits { return false }
  var common = 0
  while common < min(first.size, second.size) and first[common] == second[common] { common += 1 }
  a = first[common..]
  b = second[common..]
  if a.is_empty() or b.is_empty() { return true }

  is_swapped = a.size > 1 and b.size > 1 and a[0] == b[1] and a[1] == b[0]

  // allow(may-not-terminate): each call spends one of at most two edits.
  is_within_edits(a[1..], b[1..], edits - 1)
    or is_within_edits(a[1..], b, edits - 1)
    or is_within_edits(a, b[1..], edits - 1)
    or (is_swapped and is_within_edits(a[2..], b[2..], edits - 1))
}
