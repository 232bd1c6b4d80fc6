import ./keystrokes
import ./scripts { rows_at_three, times }

test "a typo that enough readers fixed is listed" {
  script = "pasword, password, >Passwords"
  expect rows_at_three(:spellings, times(2, script)) == []
  expect rows_at_three(:spellings, times(3, script)) == ["3 | pasword | password"]
}

test "a fix that led nowhere isn't listed" {
  expect rows_at_three(:spellings, times(3, "colour, color")) == []
}

// ## Generated spelling fixes

// From three letters to twelve, with verbs, a filler, a digit and letters of several bytes.
table Word     | text: Str {
  add          | "add"
  key          | "key"
  from         | "from"
  user         | "user"
  delete       | "delete"
  oauth2       | "oauth2"
  resume       | "résumé"
  password     | "password"
  subscription | "subscription"
}

type Place = Int where 0 <= it <= 12
type Letter = u8 where 'a' <= it <= 'z'
type Slip = extra(Place, Letter) | wrong(Place, Letter) | missing(Place) | swapped(Place)
type Slips = List<Slip> where it.size <= 2
type Attempts = List<(Word, Slips)> where 1 <= it.size <= 3

// Makes as many of the slips as NOTES.md lets one spelling fix mend.
fn misspell(word: Str, slips: Slips) -> Text {
  letters = word.char_list()
  if slips is [first, second] and letters.size >= 8 {
    middle = letters.size / 2
    return "{letters[0]}" + first.made_in(letters[1..middle]) + second.made_in(letters[middle..])
  }

  slip = slips.first() else return word
  if letters.size == 3 and slip is :wrong(_, _) | :missing(_) { return word }
  digits = letters.count(letter => letter.is_digit())
  slip.made_in(letters[..letters.size - digits]) + word.last_bytes(digits)
}

fn Slip.made_in(self, letters: [Char]) -> Text {
  var typed = copy letters
  match self {
    :extra(at, letter) => typed.insert(at % (letters.size + 1), Char(letter))
    :wrong(at, letter) => typed[at % letters.size] = Char(letter)
    :missing(at) => _ = typed.remove(at % letters.size)
    :swapped(at) => typed.swap(at % (letters.size - 1), at % (letters.size - 1) + 1)
  }

  typed.map(letter => "{letter}").join("")
}

// Three readers make the fix and one makes it among other words, which is enough for a synonym.
fn expect_spelling_fix(typed: Str, meant: Str) {
  if typed == meant { return }
  study = scripts.study_at(
    3,
    times(3, "{typed} quota, {meant} quota, >Help") + ["{typed} billing, {meant} billing, >Help"],
  )
  expect scripts.rows_of(study, :synonyms) == []
  expect scripts.rows_of(study, :detours) == []
  expect scripts.rows_of(study, :unanswered) == []

  // If either phrase only lacks the last letters of a word, it's half-typed, and isn't quoted.
  (first, second) = (Phrase("{typed} quota"), Phrase("{meant} quota"))
  is_cut_short =
    keystrokes.omission(first, second) is not none or keystrokes.omission(second, first) is not none
  fix = "3 | {typed} quota | {meant} quota"
  expect scripts.rows_of(study, :spellings) == if is_cut_short { List<Text>() } else { [fix] }
}

test "fixing slips in any of a phrase's words is no rewording" (attempts: Attempts) {
  expect_spelling_fix(
    attempts.map(((word, slips)) => misspell(word.text, slips)).join(" "),
    attempts.map(((word, _)) => word.text).join(" "),
  )
}

test "fixing any one slip is no rewording" {
  word = each(Word.all).text
  for at in 0..word.size {
    for slip in [Slip.extra(at, 'e'), :wrong(at, 'x'), :missing(at), :swapped(at)] {
      expect_spelling_fix(misspell(word, [slip]), word)
    }
  }
}

test "fixing one letter in a three-letter word is no rewording, if nothing else differs" (
  at: Place,
  letter: Letter,
) {
  (front, word) = (each("", "team "), each("key", "add", "sso", "clé"))
  typed = each(Slip.wrong(at, letter), :missing(at)).made_in(word.char_list())
  expect_spelling_fix("{front}{typed}", "{front}{word}")
  expect_spelling_fix("{front}{word}", "{front}{typed}")
}

test "the search before a slip in a three-letter word is followed to the answer" (
  at: Place,
  letter: Letter,
) {
  typed = Slip.wrong(at, letter).made_in("key".char_list())
  expect rows_at_three(:synonyms, times(3, "remove key, delete {typed}, delete key, >Help"))
    == ["3 | remove | delete | remove key | /help"]
}

test "adding, dropping or moving spaces is no rewording" {
  meant = each("add user", "webhook", "api key id")
  letters = meant.replace(" ", "")
  for first in 1..=letters.size {
    for second in first..=letters.size {
      parts = [letters[..first], letters[first..second], letters[second..]]
      expect_spelling_fix(parts.filter(part => part != "").join(" "), meant)
    }
  }
}

test "moving a space is a spelling fix, even if both phrases have as many words" {
  expect_spelling_fix("ad duser", "add user")
}

// The same letters, with spaces at up to two places.
fn respace(text: Str, cuts: [Place; 2]) -> Text {
  letters = text.replace(" ", "").char_list()
  var typed = ""
  for at, letter in letters {
    if cuts.has(at) { typed.push(' ') }
    typed.push_char(letter)
  }

  typed.trim()
}

test "changing the spaces and fixing any one slip together is no rewording" (
  slip: Slip,
  cuts: [Place; 2],
) {
  (front, word, back) = each(("", "webhook", ""), ("team ", "member", ""), ("", "résumé", " list"))
  meant = "{front}{word}{back}"
  typed = respace(front + slip.made_in(word.char_list()) + back, cuts)

  // A letter that stands alone is a word that was dropped, as in "delete a user".
  if slip is :extra(_, letter) and typed.words().has("{Char(letter)}") { return }
  expect_spelling_fix(typed, meant)
}

test "words that are joined or split are no part of a synonym, wherever they stand" (
  cuts: [Place; 2],
) {
  meant = each("log in", "add on", "out of the box", "web hook", "at will")
  typed = respace(meant, cuts)
  subject = "team storage quota limits"
  for (first, second) in [(typed[..], meant), (meant, typed[..])] {
    moved = [
      "{first} {subject}, {subject} {second}",
      "{first} tax rate plan, tax rate plan {second}",
    ]
    expect rows_at_three(:synonyms, moved.flat_map(script => times(3, "{script}, >Help"))) == []
    if meant == "add on" { continue }  // "add" is at odds with "remove", which changes the subject.
    expect rows_at_three(
      :synonyms,
      times(3, "remove {first} {subject}, erase {subject} {second}, >Help"),
    ) == ["3 | remove | erase | remove {first} {subject} | /help"]
  }
}

test "a slip that's fixed in the course of a rewording is no part of its synonym" (
  word: Word,
  slips: Slips,
) {
  if word is :add | :delete | :from { return }  // These would change what the phrase asks.
  typed = "remove {misspell(word.text, slips)} quota"
  expect rows_at_three(:synonyms, times(3, "{typed}, erase {word.text} quota, >Help"))
    == ["3 | remove | erase | {typed} | /help"]
}

// Readers go from one subject to another beside the same word, and one of them mistypes that word.
fn expect_no_second_phrase(typed: Str, meant: Str) {
  common = times(3, "slack {meant}, github {meant}, >Help")
  for rare in ["slack {typed}, github {typed}", "slack {typed} quota, github {meant} quota"] {
    expect rows_at_three(:synonyms, common + ["{rare}, >Help"]) == []
  }

  expect rows_at_three(:synonyms, common + ["slack quota, github quota, >Help"]).size == 1
}

test "no slips make a word pass for a different one that bears a synonym out" (
  word: Word,
  slips: Slips,
) {
  if word is not :from {
    expect_no_second_phrase(misspell(word.text, slips), word.text)
  }
}

test "a word with one slip, a stray space or its end missing doesn't bear a synonym out" {
  word = each("key", "mode", "alerts", "webhook")
  for at in 1..word.size {
    for slip in [Slip.extra(at, 'e'), :extra(0, 'e'), :wrong(at, 'x'), :missing(at), :swapped(at)] {
      expect_no_second_phrase(slip.made_in(word.char_list()), word)
    }

    expect_no_second_phrase("{word[..at]} {word[at..]}", word)
    expect_no_second_phrase(word[..at], word)
  }
}
