test "the forms of a word share a stem" {
  (a, b) = each(
    ("invoice", "invoices"),
    ("invoice", "invoicing"),
    ("delete", "deleted"),
    ("policy", "policies"),
    ("key", "keys"),
    ("address", "addresses"),
    ("status", "statuses"),
  )
  expect stem(a) == stem(b)
}

// The tests of endings that take two words for one.
fn accepted_by(first: Str, second: Str) -> Text {
  (a, b) = (Keyword(first), Keyword(second))
  answers = [
    ("stem", a.has_stem_of(b)),
    ("whole", is_whole_form_of(first, second)),
    ("ending", a.is_same_but_for_ending(b)),
    ("family", family(first) == family(second)),
    ("opposite", are_opposites("un{first}", second)),
  ]
  answers.filter(((_, accepts)) => accepts).map(((name, _)) => name).join(" ")
}

test accepted_by {
  "stop", "stopping"    => "stem whole ending family opposite"
  "cancel", "cancelled" => "stem whole ending family opposite"
  "invoic", "invoices"  => "stem ending family opposite"
  "tag", "tagging"      => "whole ending family opposite"
  "staf", "staffing"    => "ending family opposite"
  "bil", "billing"      => "ending family opposite"
  "pas", "passed"       => "ending family opposite"
  "buz", "buzzing"      => "ending family opposite"
  "ad", "adding"        => "ending family opposite"
  "set", "settings"     => "family opposite"
  "role", "rolling"     => "family opposite"
  "buzz", "buzzzing"    => "ending family"
  "v1", "v11"           => "opposite"
}

test "a slip of the fingers is a typo" {
  (a, b) = each(
    ("pasword", "password"),
    ("tokne", "token"),
    ("kye", "key"),
    ("subscirpton", "subscription"),
    ("cafe", "café"),
  )
  expect differ_by_typo(a, b) and differ_by_typo(b, a)
}

test "a different word that looks similar isn't a typo" {
  (a, b) = each(
    ("sso", "ssl"),
    ("import", "export"),
    ("install", "uninstall"),
    ("encryption", "decryption"),
    ("profile", "provide"),
    ("oauth1", "oauth2"),
    ("", "a"),
  )
  expect not differ_by_typo(a, b) and not differ_by_typo(b, a)
}

// The textbook table for the distance between two texts.
fn distance(a: [Char], b: [Char]) -> Int {
  var rows = List.filled_by(a.size + 1, i => List.filled_by(b.size + 1, j => i + j))
  for i in 1..=a.size {
    for j in 1..=b.size {
      changed = rows[i - 1][j - 1] + (if a[i - 1] == b[j - 1] { 0 } else { 1 })
      rows[i][j] = min(changed, min(rows[i - 1][j], rows[i][j - 1]) + 1)
      if i > 1 and j > 1 and a[i - 1] == b[j - 2] and a[i - 2] == b[j - 1] {
        rows[i][j] = min(rows[i][j], rows[i - 2][j - 2] + 1)
      }
    }
  }

  rows[a.size][b.size]
}

type Letter = u8 where 'a' <= it <= 'c'

test "the search for edits agrees with the textbook table" (
  first: List<Letter>,
  second: List<Letter>,
) {
  a = first.map(letter => Char(letter))
  b = second.map(letter => Char(letter))
  for edits in 0..=2 {
    expect is_within_edits(a, b, edits) == (distance(a, b) <= edits)
  }
}

test "the cheap check lets any two edits through" (word: Text, edits: [(Size, Bool, Text); 2]) {
  var edited = word.char_list()
  for (place, drops, added) in edits {
    at = place % (edited.size + 1)
    if drops and at < edited.size { _ = edited.remove(at) }
    if added.chars.first() is some(c) { edited.insert(at, c) }
  }

  expect may_be_within_two_edits(word, edited.map(c => "{c}").join(""))
}

test "two edits are a typo even if each brings in a new letter for one that's gone" {
  expect differ_by_typo("keyboard", "kxybozrd")
}
