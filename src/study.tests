// The rules in NOTES.md, tried on generated visits from the events through to the printed reports.
import ./reports
import ./scripts {
  Minimum, all_reports_at_three, all_rows_at_five, cells_at_three, five, lookup_rows,
  reported_at_five, rows_at_three, starts, summary_at_five, types,
}
import ./traffic { Habits }

// No word is shared between two subjects, and no word of a phrase is in a title or a heading.
table Move     | step: Str                  | subject: Str {
  remove_user  | "remove user"              | "users"
  delete_user  | "delete user"              | "users"
  typo         | "delte user"               | "users"
  edit_card    | "edit card"                | "cards"
  update_card  | "update card"              | "cards"
  dark_mode    | "dark mode"                | "looks"
  keystrokes   | "z, zeb, zebr, zebra, zeb" | "zebras"
  click_one    | ">One"                     | ""
  click_two    | ">Two"                     | ""
  quick_return | "<"                        | ""
  lost         | "?"                        | ""
  pause        | "..."                      | ""
}

type Moves = List<Move> where 1 <= it.size <= 40
type Visits = List<Moves> where it.size <= 12

fn script(moves: Moves) -> Text { moves.map(move => move.step).join(", ") }

fn thrice(visits: Visits) -> List<Text> {
  visits.flat_map(moves => scripts.times(3, script(moves)))
}

test "no report has a phrase that fewer than three visits used" (
  visits: Visits,
  crowd: Visits,
  rare: Move,
) {
  if rare.subject == "" { return }
  others =
    crowd.map(moves => moves.filter(move => move != rare)).filter_map(moves => Moves.of(moves))
  users = visits.first_items(2).map(moves => "{rare.step}, {script(moves)}, {rare.step}")
  phrase = if rare is :keystrokes { "zebra" } else { rare.step }
  expect not all_reports_at_three(thrice(others) + users).contains(phrase)
}

// Each cell of the printed reports, and each example in one, without its count.
fn printed(study: Study) -> List<Text> {
  rows = scripts.tables().flat_map(report => scripts.cells_of(study, report))
  rows
    .flat_map(cells => cells)
    .flat_map(cell => cell.split_text(", ").map(example => Text(example.cut_text(" (").0)))
}

test "nor, in busier traffic and at any minimum, one that's rare or half-typed" (
  habits: Habits,
  minimum: Minimum,
) {
  visits = traffic.visits(habits)
  shown = printed(scripts.study_at(minimum, visits))
  for phrase in traffic.Move.all.flat_map(move => move.steps.split_text(", ").list()) {
    users = visits.count(script => script.split_text(", ").has(phrase))

    // A lone word may be a cluster's topic, or a side of a synonym.
    if users < minimum and phrase.contains(" ") { expect not shown.has(phrase) }
  }

  for partial in traffic.half_typed_phrases { expect not shown.has(partial) }
}

test "every report shows a finding from just the minimum of visits on" (minimum: Minimum) {
  script = "remove usre, remove user, >Roles, <, delete user, >Users, dark mode, pricing, >Pricing"
  too_few = Study(minimum - 1, minimum, _ => scripts.visit(script))
  expect scripts.tables()
    .all(report => reports.render(too_few, report).ends_with("\nNothing yet.\n"))

  enough = Study(minimum, minimum, _ => scripts.visit(script))
  n = minimum
  expect scripts.tables().flat_map(report => scripts.rows_of(enough, report)) == [
    "{n} | remove | delete | remove user | /users",
    "{n} | dark mode | pricing | /pricing",
    "{n} of {n} | Roles | /roles | remove user ({n}) | /users ({n})",
    "{n} | dark | dark mode ({n}) | /pricing ({n})",
    "{n} | remove user | /users | delete user ({n})",
    "{n} | remove usre | remove user",
  ]
}

test "no report has a half-typed prefix" (visits: Visits) {
  expect not all_reports_at_three(thrice(visits)).replace("zebra", "").contains("z")
}

test "every synonym is within one subject, and isn't a spelling fix" (visits: Visits) {
  for cells in cells_at_three(:synonyms, thrice(visits)) {
    expect (cells[1], cells[2]) is ("remove", "delete")
      | ("delete", "remove")
      | ("edit", "update")
      | ("update", "edit")
  }
}

test "the summary counts each search once" (visits: Visits) {
  sent =
    visits.sum(moves => scripts.visit(script(moves)).count(event => event.action is :search(_)))
  summary = scripts.summary_of(scripts.study_at(3, visits.map(moves => script(moves))))
  expect summary.totals.starts_with("{sent.with_noun("search", "searches")} in ")
}

test "a prefix isn't quoted even if it found an answer" {
  visit = each(
    "z, zeb, zebr, zebra, zeb, >Two, >One, <",
    "feed horse, feed zeb, >One, horse care, zeb, >Two, zebra, feed zebra",
    "feed zbe, feed zeb, >One, feed zebra",
  )
  expect not all_reports_at_three(scripts.times(3, visit)).replace("zebra", "").contains("z")
}

// "zeb" is the start of no search and no title, so it looks finished.
test "one that can't be recognized is quoted only for the writer to judge" {
  rows = reported_at_five(five("feed horse, feed zeb, >One, horse care, zeb, >Two, feed zebra"))
  expect rows.filter(row => row.replace("zebra", "").contains("z"))
    == ["doubtful: 5 | horse care | zeb | /two"]
}

// ## Lost events

table Act      | step: Str      | is_search: Bool {
  remove_user  | "remove user"  | true
  delete_user  | "delete user"  | true
  typo         | "delte user"   | true
  delete_token | "delete token" | true
  revoke_token | "revoke token" | true
  dark_mode    | "dark mode"    | true
  click_one    | ">One"         | false
  click_two    | ">Two"         | false
  quick_return | "<"            | false
  comes_back   | ">One, <"      | false
}

data Attempt { act: Act, is_lost: Bool }
type Attempts = List<Attempt> where it.size <= 12

// The visit as it happened, and as it arrived. Its last event arrives, since nothing else would
// show a gap there. It makes each search once, so that none is answered elsewhere.
fn whole_and_lossy(attempts: Attempts) -> (Text, Text) {
  var whole = List<Text>(), lossy = List<Text>()
  for Attempt { act, is_lost } in attempts {
    if act.is_search and whole.has(act.step) { continue }
    whole.push(act.step)
    lossy.push(if is_lost { "?" } else { act.step })
  }

  ((whole + ["pricing"]).join(", "), (lossy + ["pricing"]).join(", "))
}

// Each row of each report, and each start of one, since a gap may leave a row's last cells empty.
// A phrase in `suggested` is left out of the doubtful pairs.
fn findings_of(script: Str, suggested: [Text] = []) -> List<Text> {
  study = scripts.study_at(3, scripts.times(3, script))
  var found = List<Text>()
  for report in scripts.tables() {
    for row in scripts.cells_of(study, report) {
      var cells = copy row
      if report is :doubtful and suggested.has(cells[1]) { continue }
      if report is :titles { cells.truncate(3) }  // The examples come from the whole quest.
      if report is :unanswered and cells[0] == "3" { cells.remove_range(0, 2) }  // So do clusters.
      for size in 1..=cells.size { found.push("{report.name}: {cells[..size].join(" | ")}") }
    }
  }

  found + lookup_rows_of(script)
}

fn lookup_rows_of(script: Str) -> List<Text> {
  Act.all
    .filter(act => act.is_search)
    .flat_map(
      act => lookup_rows(act.step, [script], min_visits: 1).map(row => "lookup {act.step}: {row}")
    )
}

test "whatever was lost, the reports say nothing that the whole visit wouldn't" (
  attempts: Attempts,
) {
  (whole, lossy) = whole_and_lossy(attempts)
  true_findings = findings_of(whole)
  for finding in findings_of(lossy) { expect true_findings.has(finding) }
}

type KeyCount = Int where 0 <= it <= 12

test "nor if the site searches at each key, and any run of a search's keys is lost" (
  attempts: Attempts,
  first_lost: KeyCount,
  lost_count: KeyCount,
) {
  var whole = List<Text>(), lossy = List<Text>()
  for Attempt { act, is_lost } in attempts {
    if act.is_search and whole.has(act.step) { continue }
    steps = if act.is_search { starts(act.step) } else { [Text(act.step)] }
    from = first_lost % steps.size
    for at, step in steps {
      whole.push(step)
      lossy.push(if is_lost and from <= at <= from + lost_count { "?" } else { step })
    }
  }

  (happened, arrived) = ((whole + ["pricing"]).join(", "), (lossy + ["pricing"]).join(", "))
  true_findings = findings_of(happened)
  hides_fix = has_typo(happened) and not has_typo(arrived)
  for finding in findings_of(arrived) {
    // The reader did search that next, and nothing that arrived shows it to be a typo.
    if hides_fix and finding.cut_text("  searched ").1 is some("delte user" | "delete user") {
      continue
    }

    expect true_findings.has(finding)
  }
}

fn has_typo(script: Str) -> Bool {
  not summary_at_five([script]).roles.contains(" 0 misspelled")
}

test "a gap takes nothing from the quests that follow it" (attempts: Attempts, later: Attempts) {
  (_, lossy) = whole_and_lossy(attempts)
  (after, _) = whole_and_lossy(later)
  before = lossy
    .replace("user", "group")
    .replace("token", "key")
    .replace("dark", "light")
    .replace("pricing", "plans")
  both = "{before}, ?, {after}"
  findings = findings_of(both)

  // What came before may bear a swap out, which makes a doubtful pair a synonym.
  suggested = cells_at_three(:synonyms, scripts.times(3, both)).map(cells => cells[3])
  for finding in findings_of(after, suggested) { expect findings.has(finding) }
}

test "a gap earlier in the visit doesn't join two subjects" {
  expect reported_at_five(five("tax id, ?, dark mode, tax id, tax rate, >Tax")) == [
    "20 searches in 15 quests, from 5 visits",
    "5 answered, 0 half-typed, 10 unknown, 0 repeated, 0 misspelled, 5 failed",
    "doubtful: 5 | dark mode | tax rate | /tax",
    "unanswered: 5 | dark | dark mode (5) | /tax (5)",
  ]
}

// ## Editing a word in place

const click = ">Managing members"

const remove_to_delete: Text =
  "remove user, remov user, remo user, rem user, re user, r user, user, "
    + "d user, de user, del user, dele user, delet user, delete user, {click}"

test "backspacing over a word and typing another is one rewording" {
  expect reported_at_five(five(remove_to_delete)) == [
    "65 searches in 5 quests, from 5 visits",
    "5 answered, 55 half-typed, 0 unknown, 0 repeated, 0 misspelled, 5 failed",
    "synonyms: 5 | remove | delete | remove user | /managing-members",
    "detours: 5 | remove user | /managing-members | delete user (5)",
  ]
}

test "so is erasing it from its front, or erasing the space after it too" {
  erasing = each(
    "emove user, move user, ove user, ve user, e user, user",
    "remov user, remo user, rem user, re user, r user,  user, user",
  )
  script = "remove user, {erasing}, d user, de user, del user, dele user, delet user, delete user"
  expect all_rows_at_five(five("{script}, {click}")) == [
    "synonyms: 5 | remove | delete | remove user | /managing-members",
    "detours: 5 | remove user | /managing-members | delete user (5)",
  ]
}

test "what's left between erasing a wrong letter and typing the right one is no typo" {
  expect all_rows_at_five(five("passwird, passwrd, password, {click}"))
    == ["spellings: 5 | passwird | password"]
}

test "a wrong key that's erased before its word is finished is no failure" {
  typing =
    each("d, dw, d, de", "delete, delete u, delete uw, delete u", "del user, delw user, del user")
  expect all_rows_at_five(five("remove user, {typing}, delete user, {click}")) == [
    "synonyms: 5 | remove | delete | remove user | /managing-members",
    "detours: 5 | remove user | /managing-members | delete user (5)",
  ]
}

test "a word that's being edited isn't known to end there" {
  expect reported_at_five(five(remove_to_delete) + five("remov")) == [
    "70 searches in 10 quests, from 10 visits",
    "5 answered, 60 half-typed, 0 unknown, 0 repeated, 0 misspelled, 5 failed",
    "synonyms: 5 | remove | delete | remove user | /managing-members",
    "detours: 5 | remove user | /managing-members | delete user (5)",
  ]
}

test "a word that's typed in front, with no space yet, is half-typed" {
  expect reported_at_five(
    five("user, duser, deuser, deluser, deleuser, deletuser, delete user, {click}")
  )
    == [
      "35 searches in 5 quests, from 5 visits",
      "5 answered, 25 half-typed, 0 unknown, 0 repeated, 0 misspelled, 5 failed",
      "doubtful: 5 | user | delete user | /managing-members",
      "detours: 5 | user | /managing-members | delete user (5)",
    ]
}

test "even if only the space is missing, unless it was left out on the way from left to right" {
  in_front = "duser, deuser, deluser, deleuser, deletuser, deleteuser"
  expect reported_at_five(five("{types("user")}, {in_front}, delete user, >Members")) == [
    "55 searches in 5 quests, from 5 visits",
    "5 answered, 45 half-typed, 0 unknown, 0 repeated, 0 misspelled, 5 failed",
    "doubtful: 5 | user | delete user | /members",
    "detours: 5 | user | /members | delete user (5)",
  ]
  expect all_rows_at_five(five("{types("deleteuser")}, delete user, >Members"))
    == ["spellings: 5 | deleteuser | delete user"]
}

test "so is a middle word that's being replaced" {
  script = "export invoices csv, export inv csv, export csv, export con csv, export contacts csv"
  expect reported_at_five(five(script)) == [
    "25 searches in 5 quests, from 5 visits",
    "0 answered, 15 half-typed, 0 unknown, 0 repeated, 0 misspelled, 10 failed",
    "unanswered: 5 | csv | export invoices csv (5)",
    "unanswered: export contacts csv (5)",
  ]
}

test "an answer counts, but isn't quoted, if a word was cut short" {
  expect reported_at_five(five("delete user, del user, {click}")) == [
    "10 searches in 5 quests, from 5 visits",
    "5 answered, 0 half-typed, 0 unknown, 0 repeated, 0 misspelled, 5 failed",
    "detours: 5 | delete user | /managing-members",
  ]
}

test "even if the title completes its last word" {
  script = each("delete mem, del mem", "delete members, del mem")
  visits = five("{script}, {click}") + scripts.times(2, "del members")
  expect not reported_at_five(visits).any(row => row.contains("del members"))
}

test "it's quoted if a whole word was dropped" {
  expect reported_at_five(five("add new user, add user, {click}")) == [
    "10 searches in 5 quests, from 5 visits",
    "5 answered, 0 half-typed, 0 unknown, 0 repeated, 0 misspelled, 5 failed",
    "doubtful: 5 | add new user | add user | /managing-members",
    "detours: 5 | add new user | /managing-members | add user (5)",
  ]
}

test "a typo inside a word, or a missing space alone, is a spelling fix" {
  typed = each("delte user", "deleteuser")
  expect reported_at_five(five("{typed}, delete user, {click}")) == [
    "10 searches in 5 quests, from 5 visits",
    "5 answered, 0 half-typed, 0 unknown, 0 repeated, 5 misspelled, 0 failed",
    "spellings: 5 | {typed} | delete user",
  ]
}

test "dropping the first word makes a new search" {
  expect reported_at_five(five("slack alerts, alerts")) == [
    "10 searches in 5 quests, from 5 visits",
    "0 answered, 0 half-typed, 0 unknown, 0 repeated, 0 misspelled, 10 failed",
    "unanswered: 5 | alerts | slack alerts (5)",
    "unanswered: alerts (5)",
  ]
}

// Some begin alike, and some have letters of several bytes. None is the start of another.
table Word | text: Str {
  remove   | "remove"
  revoke   | "revoke"
  delete   | "delete"
  user     | "user"
  admin    | "admin"
  invoices | "invoices"
  resume   | "résumé"
}

type Words = List<Word> where it.size <= 2

// A reader searches for a phrase, and replaces one of its words, wherever it is.
data Revision {
  before: Words,
  dropped: Word,
  added: Word,
  after: Words,
  erases_space: Bool,    // The cursor is at the start of the next word.
  erases_at_once: Bool,  // The word goes in one keystroke.
  ending: Ending,
}

type Ending = gives_up | stays | comes_back | stays_on_longer_word

fn Revision.phrase(self, middle: Str) -> Text {
  front = @before.map(word => "{word.text} ").join("")
  "{front}{middle}{@after.map(word => word.text).join(" ")}"
}

fn Revision.first(self) -> Text { @phrase("{@dropped.text} ") }

fn Revision.second(self) -> Text { @phrase("{@added.text} ") }

fn Revision.in_place(self) -> List<Text> {
  erasing = if @erases_at_once { List<Text>() } else { starts(@dropped.text).reversed() }
  space = if @erases_space { "" } else { " " }
  middles = erasing + [""] + starts(@added.text)
  var boxes = [@first()] + middles.map(middle => @phrase(middle + space)) + [@second()]
  boxes.dedup()
  boxes
}

fn Revision.afresh(self) -> List<Text> { [@first(), ""] + starts(@second().trim()) }

fn Revision.clicks(self) -> Text {
  match @ending {
    :gives_up => ""
    :stays => ", >Help"
    :comes_back => ", >Help, <"
    :stays_on_longer_word => ", >{(@after.last() else @added).text}ship"
  }
}

fn Revision.findings(self, searches: [Text]) -> List<Text> {
  script = searches.map(text => text.trim()).join(", ") + @clicks()

  // Other readers give up in the middle of the word, and one bears the swap out.
  abandoned = @before.map(word => "{word.text} ").join("") + starts(@dropped.text)[2]
  elsewhere = "{@dropped.text} quota, {@added.text} quota, >Help"

  // Enough type the longer word for a title to complete it.
  longer = scripts.times(2, "{@second().trim()}ship, >Help")
  others = five(abandoned)
    + [elsewhere]
    + if @ending is :stays_on_longer_word { longer } else { [] }
  all_rows_at_five(five(script) + others)
}

test "the keystrokes of an edit change no finding, wherever in the phrase it's made" (
  revision: Revision,
) {
  if revision.dropped == revision.added { return }

  in_place = revision.findings(revision.in_place())
  expect in_place == revision.findings([revision.first(), revision.second()])
  expect in_place.filter(row => row.starts_with("synonyms"))
    == revision.findings(revision.afresh()).filter(row => row.starts_with("synonyms"))
}

type Stride = Int where 1 <= it <= 3

// What a site sends if it searches at every few keys, and at the last.
fn sampled(boxes: [Text], stride: Stride) -> Text {
  boxes.reversed().chunks(stride).map(chunk => chunk[0]).reversed().join(", ")
}

test "a missing space is a typo just if the phrase was typed from left to right" (
  before: Words,
  added: Word,
  after: Word,
  stride: Stride,
) {
  front = before.map(word => "{word.text} ").join("")
  (joined, meant) = ("{front}{added.text}{after.text}", "{front}{added.text} {after.text}")
  in_front = starts(added.text).map(start => "{front}{start}{after.text}")
  expect all_rows_at_five(five("{sampled(in_front, stride)}, {meant}, >Help")) == []
  expect all_rows_at_five(five("{sampled(starts(joined), stride)}, {meant}, >Help"))
    == ["spellings: 5 | {joined} | {meant}"]
}

// A reader who changes only the letters that differ, so that an edit may be inside a word.
table Change  | front: Str | dropped: Str | added: Str | back: Str {
  first_word  | ""         | "remove"     | "delete"   | " user"
  middle_word | "export "  | "invoices"   | "résumé"   | " csv"
  last_word   | "delete "  | "bill"       | "invoice"  | ""
  two_words   | ""         | "turn off"   | "disable"  | " alerts"
  word_start  | ""         | "im"         | "ex"       | "port contacts"
  word_middle | "de"       | "le"         | "activa"   | "te user"
  only_erases | ""         | "un"         | ""         | "install app"
  only_types  | ""         | ""           | "dis"      | "connect app"
  typo        | "passw"    | "i"          | "o"        | "rd reset"
  two_typos   | "subs"     | "kl"         | "cr"       | "iption"
}

// `is_backspace` has a choice for each key, and the other is Delete. So the cursor may start
// anywhere in what's erased.
fn Change.keystrokes(self, is_backspace: [Bool]) -> List<Text> {
  var left = @dropped.char_list(), middles: List<Text> = [@dropped]
  keys = is_backspace[..left.size]
  var cursor = keys.count(key => key)
  for key in keys {
    if key { cursor -= 1 }
    _ = left.remove(cursor)
    middles.push(left.map(letter => "{letter}").join(""))
  }

  (middles + starts(@added)).map(middle => "{@front}{middle}{@back}")
}

test "nor with either key for erasing, inside a word, or if every search is sent twice" (
  is_backspace: [Bool; 8],
) {
  change = each(Change.all)
  copies = each(1, 2)
  boxes = change.keystrokes(is_backspace)
  (first, second) = (boxes[0], boxes[boxes.size - 1])
  keyed = boxes.flat_map(text => List.filled(copies, text)).join(", ")
  expect all_rows_at_five(five("{keyed}, >Help"))
    == all_rows_at_five(five("{first}, {second}, >Help"))
}

// What's in the box as `text` is typed with a wrong key at `at`. The reader sees it `late` keys on,
// and erases back to it.
fn fumbled(text: Str, at: Size, late: Size) -> List<Text> {
  right = starts(text)
  wrong = starts("{text[..at]}q{text[at + 1..]}")[at..=at + late]
  right[..at] + wrong + wrong[..late].reversed() + [Text(text[..at])] + right[at..]
}

test "nor does a wrong key that's erased again, wherever it falls before the last" {
  (first, front, text, back) = each(
    ("remove user", "", "delete user", ""),
    ("remove api key", "", "erase api key", ""),
    ("remove user", "", "delete", " user"),
    ("bulk remove user", "bulk ", "revoke", " user"),
  )
  expected = all_rows_at_five(five("{first}, {front}{text}{back}, >Help"))
  for at in 0..text.size - 1 {
    // If all of a word is erased, what was there may have been meant.
    latest = if at == 0 or text[at - 1] == ' ' { 0 } else { min(3, text.size - 2 - at) }
    for late in 0..=latest {
      keyed = fumbled(text, at, late).map(middle => "{front}{middle}{back}").join(", ")
      expect all_rows_at_five(five("{first}, {front}{back}, {keyed}, >Help")) == expected
    }
  }
}

// ## Searches that were answered

test "an answered search isn't half-typed because a longer one has more words" {
  visits = five("bill, invoice, >Payment history, dark mode, invoice pdf")
  expect lookup_rows("bill", visits) == ["5  searched invoice"]
  expect rows_at_three(:doubtful, visits) == ["5 | bill | invoice | /payment-history"]
}

test "it is if a longer one shows that its word was cut short" {
  visits = five("bill, invo, >Payment history, dark mode, invoice pdf")
  expect lookup_rows("bill", visits) == ["5  searched dark mode"]
  expect rows_at_three(:doubtful, visits) == []
}

test "but not if its answer's title has that word with another ending" {
  visits = five("download, export, >Exporting your data, dark mode")
  expect lookup_rows("download", visits) == ["5  searched export"]
  expect rows_at_three(:doubtful, visits) == ["5 | download | export | /exporting-your-data"]
}

test "so a synonym outlasts a longer search, or an extra letter on the way" {
  visits = five(
    each(
      "remove user, delete user, >Delete a user, ..., delete user group",
      "remove user, deletee user, delete user, >Delete a user",
      "remove user, delete userr, delete user, >Delete a user",
    )
  )
  expect rows_at_three(:synonyms, visits) == ["5 | remove | delete | remove user | /delete-a-user"]
  expect lookup_rows("remove user", visits) == ["5  searched delete user"]
}

test "and that extra letter is a spelling fix" {
  expect rows_at_three(:spellings, five("remove user, deletee user, delete user, >Delete a user"))
    == ["5 | deletee user | delete user"]
}

// Longer texts than "tag export", and the word of it that each would cut short.
table Longer  | text: Str            | cuts: Str? | in_own_visit: Bool {
  next_word   | "tag export csv"     | none       | true
  middle_word | "tag bulk export"    | none       | true
  last        | "tag exporter"       | "export"   | true
  last_ending | "tag exporting csv"  | "export"   | true
  first       | "tagged export"      | "tag"      | true
  both        | "tagline csv export" | "tag"      | true
  by_others   | "tag exportable"     | "export"   | false
}

table Answer | title: Str             | has_tag: Bool | has_export: Bool {
  neither    | "Help"                 | false         | false
  longer     | "Taglines exportation" | false         | false
  tag        | "Tagging"              | true          | false
  export     | "Exported"             | false         | true
  both       | "Exports by tag"       | true          | true
}

type LongerTexts = List<Longer> where it.size <= 3

test "an answered search is quoted just if its title has each word that a longer text cuts short" (
  texts: LongerTexts,
  answer: Answer,
) {
  own = texts.filter(it => it.in_own_visit).map(it => ", ..., {it.text}").join("")
  others = texts.filter(it => not it.in_own_visit).flat_map(it => five(it.text))
  visits = five("bill, tag export, >{answer.title}, dark mode{own}") + others

  // Other readers show that a word goes on only if no search shows that it ends.
  is_known_to_end = texts.has(:next_word)
  cut = texts.filter(it => it.in_own_visit or not is_known_to_end).filter_map(it => it.cuts)
  is_finished = cut.all(word => if word == "tag" { answer.has_tag } else { answer.has_export })
  expect lookup_rows("bill", visits)
    == ["5  searched {if is_finished { "tag export" } else { "dark mode" }}"]
}

// ## Weighing a phrase's failures against its answers

type Readers = Int where 0 <= it <= 8

// Any title may satisfy, including one that goes on from the last word, or that completes it.
fn satisfied(count: Readers, phrase: Str) -> List<Text> {
  title = each("Help", "Teams", "Teammates", "Remove teamwork")
  longer = scripts.times(each(0, 4), "{phrase}mates, >Teammates")
  scripts.times(count, "{phrase}, >{title}") + longer + ["faq, >{phrase} now"]
}

test "a question has no answer just if more visits gave up than found one, whatever its title" (
  gave_up: Readers,
  found_one: Readers,
) {
  phrase = each("team", "remove team")
  visits = scripts.times(gave_up, phrase) + satisfied(found_one, phrase)
  expect rows_at_three(:unanswered, visits).size
    == if gave_up >= 3 and gave_up > found_one { 1 } else { 0 }
}

test "and a swap is suggested just if a third of all the phrase's users made it" (
  swapped: Readers,
  found_one: Readers,
) {
  visits =
    scripts.times(swapped, "remove team, delete team, >Help") + satisfied(found_one, "remove team")
  expect rows_at_three(:synonyms, visits).size
    == if swapped >= 3 and 3 * swapped >= swapped + found_one { 1 } else { 0 }
}

// ## Opposites

test "going on to the opposite is a change of subject" {
  (first, second, thing, other) = each(
    ("subscribe", "unsubscribe", "newsletter", "alerts"),
    ("unlock", "lock", "account", "project"),
    ("stopping", "starting", "sync", "trial"),
  )
  visits = five("{first} {thing}, {second} {thing}, >Email")
    + ["{first} {other}, {second} {other}, >Email"]
  expect reported_at_five(visits) == [
    "12 searches in 12 quests, from 6 visits",
    "6 answered, 0 half-typed, 0 unknown, 0 repeated, 0 misspelled, 6 failed",
    "unanswered: 5 | {thing} | {first} {thing} (5) | /email (5)",
  ]
}

test "a word that merely begins like an opposite can still be a synonym" {
  expect reported_at_five(five("remove user, deactivate user, >Members"))
    .has("synonyms: 5 | remove | deactivate | remove user | /members")
}

// ## Small slips

test "a wrong letter in a three-letter word is a spelling fix" {
  visits = five("{types("api ket")}, api ke, api key, >Keys") + ["rotate ket, rotate key, >Keys"]
  expect reported_at_five(visits) == [
    "47 searches in 6 quests, from 6 visits",
    "6 answered, 35 half-typed, 0 unknown, 0 repeated, 6 misspelled, 0 failed",
    "spellings: 5 | api ket | api key",
  ]
}

test "so is a missing letter" {
  expect all_rows_at_five(five("api ky, api key, >Keys")) == ["spellings: 5 | api ky | api key"]
}

test "but such words aren't the same in phrases that differ in more, nor if a digit changed" {
  expect summary_at_five(five("sso error, ssl setup, >SSL")).totals
    == "10 searches in 10 quests, from 5 visits"
  expect summary_at_five(five("ec2 setup, ec3 setup, >Cloud")).roles
    .ends_with(" 0 misspelled, 5 failed")
}

test "a stray space and a typo are a spelling fix" {
  visits = five("web hok url, webhook url, >Webhooks") + ["test web hok, test webhook, >Webhooks"]
  expect reported_at_five(visits) == [
    "12 searches in 6 quests, from 6 visits",
    "6 answered, 0 half-typed, 0 unknown, 0 repeated, 6 misspelled, 0 failed",
    "spellings: 5 | web hok url | webhook url",
  ]
}

test "words that were only joined make no synonym, though they moved" {
  visits = five("log in sso, sso login, >SSO") + ["log in error, error login, >SSO"]
  expect all_rows_at_five(visits) == [
    "doubtful: 5 | log in sso | sso login | /sso",
    "detours: 5 | log in sso | /sso | sso login (5)",
  ]
}

// ## Clicking before the search is finished

// Nine visits show that the phrase goes on. Five come back from a click at its start, and move on.
fn early_clicks(whole: Str, start: Str, title: Str, next: Str, page: Str) -> List<Text> {
  scripts.times(9, "{types(whole)}, >{whole}")
    + five("{types(start)}, >{title}, <, {types(next)}, >{page}")
}

test "a title isn't said to have hidden the answer to the reader's next subject" {
  expect reported_at_five(early_clicks("webhooks", "webh", "Web basics", "pricing", "Pricing")) == [
    "127 searches in 19 quests, from 14 visits",
    "14 answered, 113 half-typed, 0 unknown, 0 repeated, 0 misspelled, 0 failed",
    "titles: 5 of 5 | Web basics | /web-basics",
  ]
}

test "it is if they went on to a rewording of what they had begun" {
  expect reported_at_five(
    early_clicks("webhooks", "webh", "Web basics", "create webhook", "Webhooks")
  )
    == [
      "162 searches in 14 quests, from 14 visits",
      "14 answered, 148 half-typed, 0 unknown, 0 repeated, 0 misspelled, 0 failed",
      "titles: 5 of 5 | Web basics | /web-basics | /webhooks (5)",
    ]
  expect all_rows_at_five(early_clicks("api key", "api k", "Key concepts", "api token", "Tokens"))
    == ["titles: 5 of 5 | Key concepts | /key-concepts | /tokens (5)"]
}
