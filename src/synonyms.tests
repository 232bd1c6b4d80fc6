import ./scripts {
  all_rows_at_five, cells_at_three, five, reported_at_five, rows_at_five, rows_at_three, times,
}
import ./traffic { Readers }

const removal = "remove user, delete user, >Users"
const teammate = "add teammate, add member, >Members"

test "another verb for the same thing is a synonym" {
  expect rows_at_three(:synonyms, times(2, removal)) == []
  expect rows_at_three(
    :synonyms,
    times(2, removal) + times(1, "remove user, delete a user, >Users"),
  ) == ["3 | remove | delete | remove user | /users"]
}

test "another name for a thing has to turn up in a second phrase, which isn't shown" {
  expect rows_at_three(:synonyms, times(3, teammate)) == []
  expect rows_at_three(
    :synonyms,
    times(3, teammate) + times(1, "add new teammate, add new member, >Members"),
  ) == []
  expect rows_at_three(
    :synonyms,
    times(3, teammate) + times(1, "teammates roles, member roles, >Roles"),
  ) == ["3 | teammate | member | add teammate | /members"]
}

test "the same phrase with a slip in it doesn't bear a synonym out" {
  slipped = each(
    "dark mdoe, offline mdoe",
    "dark mo de, offline mo de",
    "dark mdoe setup, offline mode setup",
  )
  expect rows_at_three(
    :synonyms,
    times(20, "dark mode, offline mode, >Help") + ["{slipped}, >Help"],
  ) == []
}

test "a change of subject makes no synonym, however many readers make it" {
  script = each(
    "dark mode, pricing, >Pricing",
    "dark mode, offline mode, >Offline",
    "delete account, delete webhook, >Webhooks",
    "import contacts, export contacts, >Exports",
    "cancel csv import, cancel csv export, >Exports",
    "api rate limit, api key, >Keys",
    "user roles, delete user, >Users",
    "remove user, user webhook, delete webhook, >Webhooks",
    "remove user, ..., delete user, >Users",
    "remove user, >Leaving, delete user, >Users",
    "remove user, delete user, ?, >Pricing",
  )
  expect rows_at_three(:synonyms, times(20, script)) == []
}

test "undoing what the first phrase asked for, in other words, makes no synonym" {
  script = each("add user, revoke user invite", "upload csv, cancel csv import")
  expect rows_at_three(:synonyms, times(20, "{script}, >Help")) == []
}

test "a word that's the subject of another page gets no synonym" {
  visits = times(3, "reset password, reset token, >Tokens")
    + times(1, "password expiry, token expiry, >Tokens")
  expect rows_at_three(:synonyms, visits + times(1, "sign in, >Passwords")) == []
}

test "a page's subject gets no synonym, even if its reader went on to read another" {
  visits = times(3, "reset password, reset token, >Tokens")
    + times(1, "password expiry, token expiry, >Tokens")
  expect rows_at_three(:synonyms, visits + times(1, "sign in, >Passwords, >Help")) == []
}

test "a word in the answer's title gets a synonym, unless another page's title has it too" {
  visits = times(3, "reset password, reset token, >Password tokens")
    + times(1, "password expiry, token expiry, >Password tokens")
  expect rows_at_three(:synonyms, visits + times(1, "sign in, >Passwords")) == []
  expect rows_at_three(:synonyms, visits)
    == ["3 | password | token | reset password | /password-tokens"]
}

test "a verb isn't the subject of a page" {
  expect rows_at_three(:synonyms, times(3, removal) + times(1, "hooks, >Remove a webhook")).size
    == 1
}

test "a change of verbs that keeps no subject has to turn up in a second phrase" {
  expect rows_at_three(:synonyms, times(20, "remove settings, delete settings, >Help")) == []
}

test "no synonym comes from a swap that few of a phrase's users make" {
  expect rows_at_three(:synonyms, times(3, removal) + times(6, "remove user")).size == 1
  expect rows_at_three(
    :synonyms,
    times(3, removal) + times(7, each("remove user", "remove user, >Leaving")),
  ) == []
}

test "a swap is suggested just if a third of all the phrase's users made it" (
  swapped: Readers,
  found_one: Readers,
) {
  visits =
    times(swapped, "remove team, delete team, >Help") + traffic.satisfied(found_one, "remove team")
  expect rows_at_three(:synonyms, visits).size
    == if swapped >= 3 and 3 * swapped >= swapped + found_one { 1 } else { 0 }
}

test "no synonym comes from a spelling fix, a prefix or a rewording that didn't help" {
  script = each(
    "delte user, delete user, >Users",
    "user del, user delete, >Users",
    "remove user, delete user, >Users, <",
  )
  expect rows_at_three(:synonyms, times(20, script)) == []
}

test "words that were only joined make no synonym, though they moved" {
  visits = five("log in sso, sso login, >SSO") + ["log in error, error login, >SSO"]
  expect all_rows_at_five(visits) == [
    "doubtful: 5 | log in sso | sso login | /sso",
    "detours: 5 | log in sso | /sso | sso login (5)",
  ]
}

// ## Small words

fn with_schedule(dropped: Str, added: Str) -> List<Text> {
  five("{dropped} schedule, {added} schedule, >Quiet hours")
    + ["{dropped} status, {added} status, >Quiet hours"]
}

test "a synonym keeps its small words, so the right verdict hides it" {
  (dropped, added) = each(
    ("dnd", "do not disturb"),
    ("sso", "single sign on"),
    ("turn on", "enable"),
    ("pos", "point of sale"),
  )
  visits = with_schedule(dropped, added)
  expect rows_at_five(:synonyms, visits)
    == ["5 | {dropped} | {added} | {dropped} schedule | /quiet-hours"]
  expect rows_at_five(:synonyms, visits, ["accept {dropped} = {added}"]) == []
}

test "a synonym leaves out the fillers around it" {
  visits = times(3, "how do I remove a user, delete user, >Delete a user")
    + times(2, "how do I remove a user, delete a user, >Delete a user")
  expect rows_at_five(:synonyms, visits)
    == ["5 | remove | delete | how do i remove a user | /delete-a-user"]
}

test "changes on both sides of a kept word are left for the writer to judge" {
  visits = five("remove user, delete user account, >Delete a user")
    + ["remove admin, delete admin account, >Delete a user"]
  expect rows_at_five(:synonyms, visits) == []
  expect reported_at_five(visits)
    .has("doubtful: 5 | remove user | delete user account | /delete-a-user")
}

// ## Generated changes of subject

// Words with the same meaning are true synonyms. Any two subjects may share some of their words.
table Word | text: Str  | meaning: Str {
  remove   | "remove"   | "removing"
  delete   | "delete"   | "removing"
  create   | "create"   | "creating"
  bring_in | "import"   | "importing"
  take_out | "export"   | "exporting"
  download | "download" | "exporting"
  member   | "member"   | "people"
  teammate | "teammate" | "people"
  invoice  | "invoice"  | "invoices"
  bill     | "bill"     | "invoices"
  token    | "token"    | "tokens"
  history  | "history"  | "history"
}

const verbs: List<Word> = [:remove, :delete, :create, :bring_in, :take_out, :download]

// Each step replaces one word of the phrase before it, so a reader drifts from subject to subject.
type Place = Int where 0 <= it <= 2
data Change { at: Place, word: Word }

data Drift { start: List<Word>, changes: List<Change> }
  where 2 <= start.size <= 3 and 1 <= changes.size <= 4

type Drifts = List<Drift> where it.size <= 8

fn Drift.phrases(self) -> List<List<Word>> {
  var found: List<List<Word>> = [@start], phrase = copy @start
  for change in @changes {
    phrase[change.at % phrase.size] = change.word
    found.push(phrase)
  }

  found
}

fn text_of(phrase: [Word]) -> Text { phrase.map(word => word.text).join(" ") }

fn Drift.script(self) -> Text {
  @phrases().map(phrase => text_of(phrase)).join(", ") + ", >Help"
}

fn words_in(cell: Str) -> List<Word> {
  cell.words()
    .map(text => Word.all.first_where(word => word.text == text) else panic("no such word"))
}

// What readers say, and what works.
fn suggestions(visits: [Text]) -> List<(List<Word>, List<Word>)> {
  cells_at_three(:synonyms, visits).map(cells => (words_in(cells[1]), words_in(cells[2])))
}

fn thrice(drifts: Drifts) -> List<Text> { drifts.flat_map(drift => times(3, drift.script())) }

fn mean_the_same(first: [Word], second: [Word]) -> Bool {
  Set.of(first.map(word => word.meaning)) == Set.of(second.map(word => word.meaning))
}

test "if each subject has a page, no drift among subjects makes a synonym of one" (drifts: Drifts) {
  pages = Word.all.filter(word => not verbs.has(word)).map(word => "faq, >{word.text}")
  for (dropped, added) in suggestions(thrice(drifts) + pages) {
    expect dropped.all(word => verbs.has(word))
    if added.all(word => verbs.has(word)) { expect mean_the_same(dropped, added) }
  }
}

table Click    | step: Str {
  passwords    | ">Passwords"
  help         | ">Help"
  quick_return | "<"
  search       | "faq"
}

test "a title's subject is protected just if some click on it had no return" (clicks: List<Click>) {
  steps = clicks.first_items(12).map(click => click.step).join(", ")
  reader = "faq, {steps}, {each("faq", ">Help, ?, faq")}"

  // Double clicks count as one, and repeats of the search don't part a click from its return.
  var done = clicks.first_items(12).map(click => click.step)
  done.dedup()
  plain = done.join(", ").replace("faq, <", "<")
  has_satisfied = plain.count(">Passwords") > plain.count(">Passwords, <")

  visits = times(3, "reset password, reset token, >Tokens")
    + ["password expiry, token expiry, >Tokens", reader]
  expect rows_at_three(:synonyms, visits).is_empty() == has_satisfied
}

// README.md gives the exception: readers who make the same change among wholly different words.
test "no drift among subjects makes a synonym of one, if every phrase has a word in common" (
  drifts: Drifts,
) {
  visits = thrice(drifts).map(script => script.replace(", ", " quota, "))
  for (dropped, added) in suggestions(visits) {
    expect (dropped + added).all(word => verbs.has(word)) and mean_the_same(dropped, added)
  }
}

type Verbs = List<Word> where 1 <= it.size <= 3

test "however many verbs change, they make a synonym just if they mean the same" (
  first: Verbs,
  second: Verbs,
) {
  dropped = first.filter(word => verbs.has(word))
  added = second.filter(word => verbs.has(word) and not dropped.has(word))
  if dropped.is_empty() or added.is_empty() { return }

  subject = "team storage quota"
  found = suggestions(times(3, "{text_of(dropped)} {subject}, {text_of(added)} {subject}, >Help"))
  expect found.size == if mean_the_same(dropped, added) { 1 } else { 0 }
}

test "amid readers who drift among subjects, a true synonym is still suggested" (drifts: Drifts) {
  (dropped, added) = each((Word.remove, Word.delete), (:download, :take_out), (:bill, :invoice))
  visits = times(3, "{dropped.text} quota, {added.text} quota, >Help")
    + ["{dropped.text} policy, {added.text} policy, >Help"]
  expect suggestions(thrice(drifts) + visits).has(([dropped], [added]))
}

test "a swap never reaches across the end of a quest" (drift: Drift) {
  ending = each("...", "?", ">Leaving", "dark mode", "..., >Roles, <", ">Roles, ..., <")
  script = drift.phrases().map(phrase => text_of(phrase)).join(", {ending}, ")
  expect rows_at_three(:synonyms, times(3, "{script}, >Help")) == []
}

// ## Generated opposites

// Three readers make the change and one makes it among other words, which is enough for a synonym.
fn changing(dropped: Str, added: Str) -> List<Text> {
  times(3, "{dropped} team quota, {added} team quota, >Help")
    + ["policy {dropped}, policy {added}, >Help"]
}

fn expect_change_of_subject(first: Str, second: Str) {
  for visits in [changing(first, second), changing(second, first)] {
    study = scripts.study_at(3, visits)
    expect scripts.summary_of(study).totals.starts_with("8 searches in 8 quests")
    expect scripts.rows_of(study, :synonyms) == []
  }
}

type Letter = u8 where 'a' <= it <= 'z'
type Letters = List<Letter> where it.size <= 8

test "no word is on the subject of itself with un, de or dis in front" (middle: Letters) {
  // A long word that begins as its prefix does is within two edits of its opposite.
  word = each("b", "d", "u") + middle.map(letter => "{Char(letter)}").join("") + "ock"
  expect_change_of_subject(word, each("un", "de", "dis") + word)
}

test "a word and its opposite are different subjects, whatever ending either has" {
  forms = each(
    ["lock", "locks", "locked", "locking"],
    ["like", "likes", "liked", "liking"],
    ["pin", "pins", "pinned", "pinning"],
    ["install", "installs", "installed", "installing"],
  )
  front = each("un", "de", "dis")
  for plain in forms {
    for other in forms { expect_change_of_subject(plain, front + other) }
  }
}

// The known verbs that can double their last letter, and some that mean something else.
table Verb | plain: Str | doubled: Str {
  stop     | "stop"     | "stopp"
  cancel   | "cancel"   | "cancell"
  set      | "set"      | "sett"
  reset    | "reset"    | "resett"
  edit     | "edit"     | "editt"
  start    | "start"    | "start"
  upload   | "upload"   | "upload"
  lower    | "lower"    | "lower"
}

test "two verbs make a synonym with an ending just if they do without one" {
  (first, second) = (each(Verb.all), each(Verb.all))
  ending = each("ing", "ed")
  expected =
    rows_at_three(:synonyms, times(3, "{first.plain} quota, quota {second.plain}, >Help")).size
  for added in ["{second.doubled}{ending}", Text(second.plain)] {
    script = "{first.doubled}{ending} quota, quota {added}, >Help"
    expect rows_at_three(:synonyms, times(3, script)).size == expected
  }
}
