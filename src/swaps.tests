fn swapped(first: Str, second: Str) -> Text? {
  found = try between(Phrase(first), Phrase(second))
  "{found.dropped.text} = {found.added.text}"
}

test "a swap has just the words that were replaced" {
  expect swapped("remove a user", "delete users") == "remove = delete"
  expect swapped("enable 2fa", "enable two-factor") == "2fa = two factor"
  expect swapped("okta sso", "sso") is none
  expect swapped("web hook retries", "webhook retry") is none
  expect swapped("drop role", "edit rule") is none
}

test "each side of a swap has up to three words" {
  expect swapped("enable mfa", "enable two factor auth") == "mfa = two factor auth"
  expect swapped("enable two factor auth", "enable mfa") == "two factor auth = mfa"
  expect swapped("enable mfa", "enable two factor auth codes") is none
  expect swapped("enable two factor auth codes", "enable mfa") is none
}

test "a word that comes twice is in the side twice, or breaks it" {
  expect swapped("setup tutorial", "setup step by step") == "tutorial = step by step"
  expect swapped("remove user", "delete user delete") is none
}

test "joined words make no swap, even with an ending or a typo" {
  expect swapped("add on pricing", "pricing for addons") is none
  expect swapped(each("web hok url", "wbe hook url"), "url webhook") is none
}

test "a word that merely begins another makes a swap" {
  expect swapped("delete repo", "delete repository") == "repo = repository"
  expect swapped("team roles", "teammate roles") == "team = teammate"
}

test "a side's small word doesn't hide that it's a typo of the other" {
  expect swapped("sign in sso", "sso singin") is none
}

test "a verb that doubles a letter is a kept word, and so is \"setting\" beside \"settings\"" {
  expect swapped("cancelled team bill", "cancel team invoice") == "bill = invoice"
  expect swapped("remove setting", "delete settings") == "remove = delete"
}

// ## Generated sides of a swap

table Piece | text: Str  | takes_particle: Bool {
  single    | "single"   | false
  point     | "point"    | false
  login     | "login"    | false
  sign      | "sign"     | true
  logging   | "logging"  | true
  turned    | "turned"   | true
  switches  | "switches" | true
  opt       | "opt"      | true
}

// What stands before a side's changed words, and what the side takes in of that.
table Lead | text: Str    | taken: Str {
  nothing  | ""           | ""
  how      | "how do i"   | ""
  only_do  | "do"         | ""
  only_not | "not"        | "not"
  do_not   | "why do not" | "do not"
  does_not | "does not"   | "not"
  not_the  | "not the"    | ""
}

table Link | text: Str {
  nothing  | ""
  only_of  | "of"
  in_the   | "in the"
  on_to    | "on to"
  the_on   | "the on"
  kept     | "quota"
}

type Pieces = List<(Piece, Link)> where 1 <= it.size <= 4

test "a side has its changed words, the fillers between, and only the small words that belong" (
  lead: Lead,
  pieces: Pieces,
) {
  (last, tail) = pieces[pieces.size - 1]
  front = pieces[..pieces.size - 1]
  changed = front.map(((piece, link)) => "{piece.text} {link.text} ").join("") + last.text
  particle = if last.takes_particle and tail is :in_the | :on_to { tail.text[..2] } else { "" }
  side = Phrase("{lead.taken} {changed} {particle}").text
  is_swap = pieces.size <= 3 and not front.any(((_, link)) => link is :kept)

  (long, short) = ("team {lead.text} {changed} {tail.text} quota", "team frob quota")
  expect swapped(long, short) == if is_swap { "{side} = frob" } else { none }
  expect swapped(short, long) == if is_swap { "frob = {side}" } else { none }
}
