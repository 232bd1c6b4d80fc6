import ./scripts {
  five, looked_up, lookup_totals, nothing_yet, reported_at_five, rows_at_three, times,
}
import ./searches

test "a title doesn't turn a rewording into a change of subject" {
  expect reported_at_five(five("remove app, delete app, >Deleting applications")) == [
    "10 searches in 5 quests, from 5 visits",
    "5 answered, 0 half-typed, 0 unknown, 0 repeated, 0 misspelled, 5 failed",
    "synonyms: 5 | remove | delete | remove app | /deleting-applications",
    "detours: 5 | remove app | /deleting-applications | delete app (5)",
  ]
}

test "a title makes no synonym of a word that was only moved" {
  visits = five("app permissions, permissions for app, >Approving access")
    + ["app limits, limits for app, >Approving access"]
  expect rows_at_three(:synonyms, visits) == []
}

test "a title doesn't hide the readers who gave up on a phrase" {
  visits = times(10, "audit log, >Login history") + five("audit log")
  expect lookup_totals("audit log", visits) == "15 visits: 10 answered, 5 failed"
  expect looked_up("audit login", visits) == nothing_yet
}

fn adding_members(unfinished: Size) -> List<Text> {
  times(unfinished, "add mem, >Adding members") + times(2, "add member, >Adding members")
}

test "a word is completed as other readers typed it" {
  expect lookup_totals("add member", adding_members(8)) == "10 visits: 10 answered, 0 failed"
  expect looked_up(each("add mem", "add members"), adding_members(8)) == nothing_yet
}

test "a word isn't completed into a phrase that's under a quarter as common" {
  expect lookup_totals("add mem", adding_members(9)) == "9 visits: 9 answered, 0 failed"
  expect looked_up(each("add member", "add members"), adding_members(9)) == nothing_yet
}

// ## Which word

// The first search of `script`, beside these other visits.
fn completed(script: Str, others: [Text]) -> Text {
  var known = Completions(), visit = searches.searches_in(scripts.visit(script))
  known.add(visit)
  for other in others { known.add(searches.searches_in(scripts.visit(other))) }
  known.complete(edit visit)
  visit[0].phrase.text
}

test "a half-typed word is completed from the title that was chosen" {
  others: List<Text> = ["add members", "add memo", "add peoples"]
  expect completed("add mem, >Adding members in bulk", others) == "add members"
  expect completed("add member, >Adding members in bulk", others) == "add member"
  expect completed("add people, >Adding members in bulk", others) == "add people"
}

test "only a page that satisfied completes a half-typed word" {
  expect completed("invo, >Invoices", ["invoices"]) == "invoices"
  expect completed("invo, >Invoices, {each("<", "?, tax")}", ["invoices"]) == "invo"
}

test "wherever the reader stopped in the title's word, a whole word comes of it" {
  word = each("invoice", "delete", "template", "license", "member", "key", "webhook")
  title = each(word, "{word}s")
  for size in 3..=title.size {
    expect completed("team {title[..size]}, >About {title}", ["team {title}"])
      == "team {if size == word.size { word } else { title }}"
  }
}

test "a word that stops between the letters of a double is completed" {
  (typed, word) = each(("bil", "billing"), ("ad", "adding"), ("instal", "installed"))
  expect completed("{typed}, >{word}", [word]) == word
}

test "a word that's whole is left as it is" {
  (word, title) = each(
    ("tax", "Taxes"),
    ("address", "Addresses"),
    ("batch", "Batches"),
    ("status", "Statuses"),
    ("policy", "Policies"),
    ("import", "Importing"),
    ("tag", "Tagging"),
    ("cancel", "Cancelling"),
    ("users", "User"),
    ("in", "Invoices"),
  )
  expect completed("{word}, >{title}", five(title)) == word
}

test "the commonest completion wins, and then the alphabetically first" {
  script = "add mem, >Memos and members"
  expect completed(script, ["add memos", "add member", "add memos"]) == "add memos"
  expect completed(script, ["add memos", "add members", "add member"]) == "add member"
}

test "a visit counts once toward a completion, and only for a phrase that it stopped at" {
  expect completed("add mem, >Members", five("add member, add member role")) == "add mem"
  expect completed("add mem, >Members", five("add mem") + ["add member, add member"]) == "add mem"
  expect completed("add mem, >Members", five("add mem, add memo") + ["add member"]) == "add member"
}

test "readers who were completed show that the word goes on, so it doesn't fail" {
  expect looked_up("add memb", adding_members(8) + times(9, "add memb")) == nothing_yet
}

// ## Generated readers

// `whole` is the word that this is a form of, if it's a word at all.
table Word | text: Str  | whole: Str? {
  mem      | "mem"      | none
  memb     | "memb"     | none
  member   | "member"   | "member"
  members  | "members"  | "member"
  memo     | "memo"     | "memo"
  memos    | "memos"    | "memo"
  invoic   | "invoic"   | none
  invo     | "invo"     | none
  invoice  | "invoice"  | "invoice"
  invoices | "invoices" | "invoice"
  log      | "log"      | "log"
  logs     | "logs"     | "log"
  logging  | "logging"  | "log"
  login    | "login"    | "login"
}

table Title | words: List<Word> {
  members   | [:members]
  both      | [:memo, :member]
  invoices  | [:invoices]
  login     | [:login]
  logging   | [:login, :logging]
}

type Ending = gives_up | stays(Title) | stays_and_goes_on(Title)

data Crowd { readers: Int, word: Word, ending: Ending } where 1 <= readers <= 9
type Crowds = List<Crowd> where it.size <= 16

fn Crowd.title(self) -> Title? {
  match @ending {
    :gives_up => none
    :stays(title) | :stays_and_goes_on(title) => title
  }
}

fn Crowd.script(self) -> Text {
  searches = "show team, team {@word.text}"
  title = @title() else return searches
  clicked = "{searches}, >About {title.words.map(word => word.text).join(" and ")}"
  if @ending is :stays(_) { clicked } else { "{clicked}, team {@word.text} list" }
}

fn stops_at(word: Word, crowds: Crowds) -> Int {
  stopped = crowds.filter(crowd => crowd.word == word and crowd.ending is not :stays_and_goes_on(_))
  stopped.sum(crowd => crowd.readers)
}

// The word that a crowd's answer counts for, by the rule in NOTES.md.
fn counted_as(crowd: Crowd, crowds: Crowds) -> Word? {
  (typed, title) = (crowd.word, try crowd.title())
  if title.words.any(word => word.whole == typed.whole) { return typed }
  begun = title.words.filter(word => word.text.starts_with(typed.text))
  choices = Word.all.filter(
    word => word.text.starts_with(typed.text)
      and begun.any(other => other.whole == word.whole)
      and 4 * stops_at(word, crowds) >= max(stops_at(typed, crowds), 1)
  )
  choices.min_by(word => (-stops_at(word, crowds), word.text)) else typed
}

fn visits_of(crowds: Crowds) -> List<Text> {
  crowds.flat_map(crowd => times(crowd.readers, crowd.script()))
}

test "an answer counts for the phrase that a plain model gives" (crowds: Crowds) {
  for word in Word.all {
    answered = crowds.filter(it => counted_as(it, crowds) == word).sum(crowd => crowd.readers)
    totals = lookup_totals("team {word.text}", visits_of(crowds), min_visits: 1)
    expect totals.contains(": {answered} answered") or (answered == 0 and [totals] == nothing_yet)
  }
}

test "no report or lookup has a word that nobody typed" (crowds: Crowds) {
  visits = visits_of(crowds)
  lines = reported_at_five(visits) + looked_up("show team", visits)
  shown = Set.of(lines.flat_map(line => line.words().map(word => Text(word))))
  for word in Word.all {
    if shown.has(word.text) { expect crowds.any(crowd => crowd.word == word) }
  }
}
