import ./scripts { all_rows_at_five, five, reported_at_five, roles_in, starts, times, types }

// ## Which searches are steps in an edit

test "a phrase is half-typed beside one that fills in its middle, anywhere in the visit" {
  expect roles_in("del user, ..., tax, ?, delete user") == "half_typed unknown failed"
  expect roles_in("delete user, >Help, del user") == "answered half_typed"
}

test "what's left between erasing a first word and typing another is half-typed" {
  expect roles_in("kick user, user, ban user") == "failed half_typed failed"
  expect roles_in("kick user, user, >Roles, <, ban user") == "failed half_typed failed"
  expect roles_in("kick user, user, >Help, ban user") == "failed answered failed"
  expect roles_in("kick user, user, ban member") == "failed failed failed"
}

test "a search isn't between two words of an edit if a silence or a gap is on either side" {
  silence = each("...", "..., >Roles, <")
  expect roles_in("kick user, {silence}, user, ban user") == "failed failed failed"
  expect roles_in("kick user, user, {silence}, ban user") == "failed failed failed"
  expect roles_in("kick user, ?, user, ban user") == "unknown failed failed"
  expect roles_in("kick user, user, ?, ban user") == "failed unknown failed"
}

test "a space that's erased on the way to the word before it is no spelling fix" {
  expect roles_in("kick user, kickuser, kicuser, ban user") == "failed half_typed half_typed failed"
  expect roles_in("web hook, webhook, hook") == "misspelled failed failed"
  expect roles_in("web hook, webhook, >Help, we hook") == "misspelled answered half_typed"
}

test "a missing space is half-typed only straight after a step in typing the word before it" {
  expect roles_in("deluser, deleteuser, deleteuser, ..., delete user")
    == "half_typed half_typed half_typed failed"
  step = each("user", "delete user", "deletuser, ...", "deletuser, ?")
  expect roles_in("{step}, deleteuser, delete user").ends_with(" misspelled failed")
  expect roles_in("bu delete user, bulk deleteuser, bulk delete user")
    .ends_with(" misspelled failed")
}

test "a search between two keys is half-typed only if both were in the same place" {
  expect roles_in("import csv, mport csv, port csv") == "failed half_typed failed"
  expect roles_in("paswor, pasword, password") == "half_typed misspelled failed"
  expect roles_in("ddelte user, delte user, delete user") == "failed misspelled failed"
  expect roles_in("passwird, passwrd, {each("...", "?")}, password").count("half_typed") == 0
}

test "a search that's erased by keys was a slip only if the reader kept what was right" {
  expect roles_in("log, lo, long queries").starts_with("half_typed ")
  expect roles_in("log, lo, l, long queries").starts_with("failed ")
  expect roles_in("log, ..., lo, long queries").starts_with("failed ")
  expect roles_in("ban user, ba user, b user, user, cancel user").starts_with("failed ")
  expect roles_in("remove id, remov id, remo id, rem id, re id, resolve id").starts_with("failed ")
}

test "a typo in a finished phrase is still one if it's mended by keys" {
  expect roles_in("invoie, invoi, invoic, invoice") == "misspelled half_typed half_typed failed"
}

test "a title that completes the last word doesn't hide an edit before it" {
  others = each("", "delete administrators, ban administrators")
  expect roles_in("del admin, delete admin, >Administrators", others) == "half_typed answered"
  expect roles_in("kick admin, admin, ban admin, >Administrators", others)
    == "failed half_typed answered"
}

// ## What the reports say of an edit

const click = ">Managing members"

const remove_to_delete: Text =
  "remove user, remov user, remo user, rem user, re user, r user, user, "
    + "d user, de user, del user, dele user, delet user, delete user, {click}"

test "backspacing over a word and typing another is one rewording" {
  expect reported_at_five(five(remove_to_delete)) == [
    "65 searches in 5 quests, from 5 visits",
    "5 answered, 55 half-typed, 0 unknown, 0 repeated, 0 misspelled, 5 failed",
    "synonyms: 5 | remove | delete | remove user | /managing-members",
    "detours: 5 | remove user | /managing-members | delete user (5)",
  ]
}

test "erasing a word from its front, or the space after it too, is part of one rewording" {
  erasing = each(
    "emove user, move user, ove user, ve user, e user, user",
    "remov user, remo user, rem user, re user, r user,  user, user",
  )
  script = "remove user, {erasing}, d user, de user, del user, dele user, delet user, delete user"
  expect all_rows_at_five(five("{script}, {click}")) == [
    "synonyms: 5 | remove | delete | remove user | /managing-members",
    "detours: 5 | remove user | /managing-members | delete user (5)",
  ]
}

test "what's left between erasing a wrong letter and typing the right one is no typo" {
  expect all_rows_at_five(five("passwird, passwrd, password, {click}"))
    == ["spellings: 5 | passwird | password"]
}

test "a wrong key that's erased before its word is finished is no failure" {
  typing =
    each("d, dw, d, de", "delete, delete u, delete uw, delete u", "del user, delw user, del user")
  expect all_rows_at_five(five("remove user, {typing}, delete user, {click}")) == [
    "synonyms: 5 | remove | delete | remove user | /managing-members",
    "detours: 5 | remove user | /managing-members | delete user (5)",
  ]
}

test "a word that's being edited isn't known to end there" {
  expect reported_at_five(five(remove_to_delete) + five("remov")) == [
    "70 searches in 10 quests, from 10 visits",
    "5 answered, 60 half-typed, 0 unknown, 0 repeated, 0 misspelled, 5 failed",
    "synonyms: 5 | remove | delete | remove user | /managing-members",
    "detours: 5 | remove user | /managing-members | delete user (5)",
  ]
}

test "a word that's typed in front, with no space yet, is half-typed" {
  expect reported_at_five(
    five("user, duser, deuser, deluser, deleuser, deletuser, delete user, {click}")
  )
    == [
      "35 searches in 5 quests, from 5 visits",
      "5 answered, 25 half-typed, 0 unknown, 0 repeated, 0 misspelled, 5 failed",
      "doubtful: 5 | user | delete user | /managing-members",
      "detours: 5 | user | /managing-members | delete user (5)",
    ]
}

test "a word typed in front is half-typed until its space, but not if typed left to right" {
  in_front = "duser, deuser, deluser, deleuser, deletuser, deleteuser"
  expect reported_at_five(five("{types("user")}, {in_front}, delete user, >Members")) == [
    "55 searches in 5 quests, from 5 visits",
    "5 answered, 45 half-typed, 0 unknown, 0 repeated, 0 misspelled, 5 failed",
    "doubtful: 5 | user | delete user | /members",
    "detours: 5 | user | /members | delete user (5)",
  ]
  expect all_rows_at_five(five("{types("deleteuser")}, delete user, >Members"))
    == ["spellings: 5 | deleteuser | delete user"]
}

test "a middle word that's being replaced is half-typed" {
  script = "export invoices csv, export inv csv, export csv, export con csv, export contacts csv"
  expect reported_at_five(five(script)) == [
    "25 searches in 5 quests, from 5 visits",
    "0 answered, 15 half-typed, 0 unknown, 0 repeated, 0 misspelled, 10 failed",
    "unanswered: 5 | csv | export invoices csv (5)",
    "unanswered: export contacts csv (5)",
  ]
}

test "an answer counts, but isn't quoted, if a word was cut short" {
  expect reported_at_five(five("delete user, del user, {click}")) == [
    "10 searches in 5 quests, from 5 visits",
    "5 answered, 0 half-typed, 0 unknown, 0 repeated, 0 misspelled, 5 failed",
    "detours: 5 | delete user | /managing-members",
  ]
}

test "a search with a word cut short isn't quoted, even if a title completes its last word" {
  script = each("delete mem, del mem", "delete members, del mem")
  visits = five("{script}, {click}") + times(2, "del members")
  expect not reported_at_five(visits).any(row => row.contains("del members"))
}

test "an answered search is quoted if a whole word was dropped" {
  expect reported_at_five(five("add new user, add user, {click}")) == [
    "10 searches in 5 quests, from 5 visits",
    "5 answered, 0 half-typed, 0 unknown, 0 repeated, 0 misspelled, 5 failed",
    "doubtful: 5 | add new user | add user | /managing-members",
    "detours: 5 | add new user | /managing-members | add user (5)",
  ]
}

test "a typo inside a word, or a missing space alone, is a spelling fix" {
  typed = each("delte user", "deleteuser")
  expect reported_at_five(five("{typed}, delete user, {click}")) == [
    "10 searches in 5 quests, from 5 visits",
    "5 answered, 0 half-typed, 0 unknown, 0 repeated, 5 misspelled, 0 failed",
    "spellings: 5 | {typed} | delete user",
  ]
}

test "dropping the first word makes a new search" {
  expect reported_at_five(five("slack alerts, alerts")) == [
    "10 searches in 5 quests, from 5 visits",
    "0 answered, 0 half-typed, 0 unknown, 0 repeated, 0 misspelled, 10 failed",
    "unanswered: 5 | alerts | slack alerts (5)",
    "unanswered: alerts (5)",
  ]
}

// ## Generated edits

// Some begin alike, and some have letters of several bytes. None is the start of another.
table Word | text: Str {
  remove   | "remove"
  revoke   | "revoke"
  delete   | "delete"
  user     | "user"
  admin    | "admin"
  invoices | "invoices"
  resume   | "résumé"
}

type Words = List<Word> where it.size <= 2

// A reader searches for a phrase, and replaces one of its words, wherever it is.
data Revision {
  before: Words,
  dropped: Word,
  added: Word,
  after: Words,
  erases_space: Bool,    // The cursor is at the start of the next word.
  erases_at_once: Bool,  // The word goes in one keystroke.
  ending: Ending,
}

type Ending = gives_up | stays | comes_back | stays_on_longer_word

fn Revision.phrase(self, middle: Str) -> Text {
  front = @before.map(word => "{word.text} ").join("")
  "{front}{middle}{@after.map(word => word.text).join(" ")}"
}

fn Revision.first(self) -> Text { @phrase("{@dropped.text} ") }

fn Revision.second(self) -> Text { @phrase("{@added.text} ") }

fn Revision.in_place(self) -> List<Text> {
  erasing = if @erases_at_once { List<Text>() } else { starts(@dropped.text).reversed() }
  space = if @erases_space { "" } else { " " }
  middles = erasing + [""] + starts(@added.text)
  var boxes = [@first()] + middles.map(middle => @phrase(middle + space)) + [@second()]
  boxes.dedup()
  boxes
}

fn Revision.afresh(self) -> List<Text> { [@first(), ""] + starts(@second().trim()) }

fn Revision.clicks(self) -> Text {
  match @ending {
    :gives_up => ""
    :stays => ", >Help"
    :comes_back => ", >Help, <"
    :stays_on_longer_word => ", >{(@after.last() else @added).text}ship"
  }
}

fn Revision.findings(self, searches: [Text]) -> List<Text> {
  script = searches.map(text => text.trim()).join(", ") + @clicks()

  // Other readers give up in the middle of the word, and one bears the swap out.
  abandoned = @before.map(word => "{word.text} ").join("") + starts(@dropped.text)[2]
  elsewhere = "{@dropped.text} quota, {@added.text} quota, >Help"

  // Enough type the longer word for a title to complete it.
  longer = times(2, "{@second().trim()}ship, >Help")
  others = five(abandoned)
    + [elsewhere]
    + if @ending is :stays_on_longer_word { longer } else { [] }
  all_rows_at_five(five(script) + others)
}

test "the keystrokes of an edit change no finding, wherever in the phrase it's made" (
  revision: Revision,
) {
  if revision.dropped == revision.added { return }

  in_place = revision.findings(revision.in_place())
  expect in_place == revision.findings([revision.first(), revision.second()])
  expect in_place.filter(row => row.starts_with("synonyms"))
    == revision.findings(revision.afresh()).filter(row => row.starts_with("synonyms"))
}

type Stride = Int where 1 <= it <= 3

// What a site sends if it searches at every few keys, and at the last.
fn sampled(boxes: [Text], stride: Stride) -> Text {
  boxes.reversed().chunks(stride).map(chunk => chunk[0]).reversed().join(", ")
}

test "a missing space is a typo just if the phrase was typed from left to right" (
  before: Words,
  added: Word,
  after: Word,
  stride: Stride,
) {
  front = before.map(word => "{word.text} ").join("")
  (joined, meant) = ("{front}{added.text}{after.text}", "{front}{added.text} {after.text}")
  in_front = starts(added.text).map(start => "{front}{start}{after.text}")
  expect all_rows_at_five(five("{sampled(in_front, stride)}, {meant}, >Help")) == []
  expect all_rows_at_five(five("{sampled(starts(joined), stride)}, {meant}, >Help"))
    == ["spellings: 5 | {joined} | {meant}"]
}

// A reader who changes only the letters that differ, so that an edit may be inside a word.
table Change  | front: Str | dropped: Str | added: Str | back: Str {
  first_word  | ""         | "remove"     | "delete"   | " user"
  middle_word | "export "  | "invoices"   | "résumé"   | " csv"
  last_word   | "delete "  | "bill"       | "invoice"  | ""
  two_words   | ""         | "turn off"   | "disable"  | " alerts"
  word_start  | ""         | "im"         | "ex"       | "port contacts"
  word_middle | "de"       | "le"         | "activa"   | "te user"
  only_erases | ""         | "un"         | ""         | "install app"
  only_types  | ""         | ""           | "dis"      | "connect app"
  typo        | "passw"    | "i"          | "o"        | "rd reset"
  two_typos   | "subs"     | "kl"         | "cr"       | "iption"
}

// `is_backspace` has a choice for each key, and the other is Delete. So the cursor may start
// anywhere in what's erased.
fn Change.keystrokes(self, is_backspace: [Bool]) -> List<Text> {
  var left = @dropped.char_list(), middles: List<Text> = [@dropped]
  keys = is_backspace[..left.size]
  var cursor = keys.count(key => key)
  for key in keys {
    if key { cursor -= 1 }
    _ = left.remove(cursor)
    middles.push(left.map(letter => "{letter}").join(""))
  }

  (middles + starts(@added)).map(middle => "{@front}{middle}{@back}")
}

test "an edit changes no finding with either key for erasing, inside a word, or sent twice" (
  is_backspace: [Bool; 8],
) {
  change = each(Change.all)
  copies = each(1, 2)
  boxes = change.keystrokes(is_backspace)
  (first, second) = (boxes[0], boxes[boxes.size - 1])
  keyed = boxes.flat_map(text => List.filled(copies, text)).join(", ")
  expect all_rows_at_five(five("{keyed}, >Help"))
    == all_rows_at_five(five("{first}, {second}, >Help"))
}

// What's in the box as `text` is typed with a wrong key at `at`. The reader sees it `late` keys on,
// and erases back to it.
fn fumbled(text: Str, at: Size, late: Size) -> List<Text> {
  right = starts(text)
  wrong = starts("{text[..at]}q{text[at + 1..]}")[at..=at + late]
  right[..at] + wrong + wrong[..late].reversed() + [Text(text[..at])] + right[at..]
}

test "a wrong key that's erased again changes no finding, wherever it falls before the last" {
  (first, front, text, back) = each(
    ("remove user", "", "delete user", ""),
    ("remove api key", "", "erase api key", ""),
    ("remove user", "", "delete", " user"),
    ("bulk remove user", "bulk ", "revoke", " user"),
  )
  expected = all_rows_at_five(five("{first}, {front}{text}{back}, >Help"))
  for at in 0..text.size - 1 {
    // If all of a word is erased, what was there may have been meant.
    latest = if at == 0 or text[at - 1] == ' ' { 0 } else { min(3, text.size - 2 - at) }
    for late in 0..=latest {
      keyed = fumbled(text, at, late).map(middle => "{front}{middle}{back}").join(", ")
      expect all_rows_at_five(five("{first}, {front}{back}, {keyed}, >Help")) == expected
    }
  }
}
