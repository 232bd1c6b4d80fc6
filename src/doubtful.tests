import ./fragments
import ./quests
import ./roles
import ./scripts {
  cells_at_three, five, reported_at_five, rows_at_five, rows_at_three, times, types,
}
import ./searches
import ./traffic { Habits }

const to_invoice = "bill, invoice, >Invoices"
const to_statement = "bill, statement, >Invoices"
const bill_row = "5 | bill | invoice | /invoices"

test "a phrase leads to its own quest's answer, or else to the next one's" {
  expect reported_at_five(traffic.trial_month()) == [
    "42 searches in 32 quests, from 21 visits",
    "21 answered, 0 half-typed, 0 unknown, 0 repeated, 0 misspelled, 21 failed",
    "synonyms: 5 | remove | deactivate | remove user | /members",
    "doubtful: 6 | bill | invoice | /invoices",
    "doubtful: 5 | api key | api token | /tokens",
    "unanswered: 6 | bill | bill (6) | /invoices (6)",
    "unanswered: 5 | newsletter | subscribe newsletter (5) | /email (5)",
    "detours: 5 | api key | /tokens | api token (5)",
    "detours: 5 | remove user | /members | deactivate user (5)",
  ]
}

test "a phrase leads to no answer beyond the next quest, a gap or a long silence" {
  script = each(
    "bill, ..., invoice",
    "bill, ?, invoice",
    "bill, >Tax, <, ..., invoice",
    "bill, bill due, ?, invoice",
    "bill, i, in, ..., invoice",
  )
  expect rows_at_five(:doubtful, five("{script}, >Invoices")) == []
  expect rows_at_five(:doubtful, five("bill, tax, invoice, >Invoices"))
    == ["5 | tax | invoice | /invoices"]
  expect rows_at_five(:doubtful, five("api key, api token, >Tokens, tax, >Tax"))
    == ["5 | api key | api token | /tokens"]
}

test "keystrokes and typos on the way change no doubtful pair" {
  expect rows_at_five(:doubtful, five("{types("bill")}, {types("invoce")}, invoice, >Invoices"))
    == [bill_row]
}

test "a doubtful pair needs a third of the phrase's users" {
  other = each("bill", "bill, >Payments")
  expect rows_at_five(:doubtful, five(to_invoice) + times(10, other)) == [bill_row]
  expect rows_at_five(:doubtful, five(to_invoice) + times(11, other)) == []
}

test "what works is the commonest finished phrase, and needs the minimum too" {
  expect rows_at_five(:doubtful, times(3, to_invoice) + times(2, to_statement)) == []
  expect rows_at_five(:doubtful, five(to_statement) + five(to_invoice))
    == ["10 | bill | invoice | /invoices"]
  expect rows_at_five(:doubtful, five(to_invoice) + times(6, to_statement))
    == ["11 | bill | statement | /invoices"]

  unfinished = "bill, stat, >Invoices, statement"
  expect rows_at_five(:doubtful, five(to_invoice) + times(6, unfinished))
    == ["11 | bill | invoice | /invoices"]
}

test "a visit counts once toward a doubtful pair, however often it repeats it" {
  expect rows_at_five(:doubtful, times(4, "{to_invoice}, {to_invoice}")) == []
}

test "spelling fixes, opposites and verbs at odds are left out" {
  script = each(
    "subscribe, unsubscribe",
    "locked account, unlock profile",
    "import contacts, export people",
  )
  expect rows_at_five(:doubtful, five("{script}, >Help")) == []
  expect rows_at_five(:doubtful, five("pasword reset, password help, password reset, >Help"))
    == ["5 | password help | password reset | /help"]
}

test "the next best phrase doesn't stand in for one that's left out" {
  expect rows_at_five(:doubtful, times(6, "lock, unlock, >Help") + five("lock, freeze, >Help"))
    == []
}

test "a phrase with a suggested synonym is left out, wherever else it leads" {
  elsewhere = five("remove user, offboarding, >Leaving")
  expect rows_at_five(:doubtful, elsewhere) == ["5 | remove user | offboarding | /leaving"]
  expect rows_at_five(:doubtful, elsewhere + five("remove user, delete user, >Users")) == []
}

test "a pair becomes a synonym once another phrase bears it out, even across a gap" {
  script = "add teammate, add member, >Members"
  expect rows_at_five(:doubtful, five(script)) == ["5 | add teammate | add member | /members"]
  expect rows_at_five(:doubtful, five("teammate roles, member roles, >Roles, tax, ?, {script}"))
    == []
}

test "rows go by most visits, and then alphabetically" {
  visits = five("tax, vat, >A")
    + five("bill, statement, >B")
    + five("bill, invoice, >C")
    + times(10, "sso, okta, >D")
  expect rows_at_five(:doubtful, visits) == [
    "10 | sso | okta | /d",
    "5 | bill | invoice | /c",
    "5 | bill | statement | /b",
    "5 | tax | vat | /a",
  ]
}

// Each failed phrase of a visit, the page that it led to, and the finished phrase that found that.
fn ways(found: [Quest]) -> List<(Phrase, Text, Phrase?)> {
  var all = List<(Phrase, Text, Phrase?)>()
  for at, quest in found {
    is_broken = quest.last_search().is_cut_off or quest.last_search().has_pause
    reach = found[at..].first_items(if is_broken { 1 } else { 2 })
    last = reach.first_where(later => later.answer() is not none) else continue
    page = last.answer() else panic("it was answered")
    for failed in quest.failed_phrases() { all.push((failed, page.path, last.winning_phrase())) }
  }

  all
}

// The rules in NOTES.md, counted afresh for each row.
fn model(visits: [Text]) -> List<Text> {
  var lexicon = fragments.Lexicon()
  searched = visits.map(script => searches.searches_in(scripts.visit(script)))
  for visit in searched { lexicon.add(visit) }
  steps = searched.map(visit => roles.assign(visit, lexicon.fragments()))
  went = steps.map(visit => ways(quests.divide(visit, Rulings([]))))
  suggested = cells_at_three(:synonyms, visits).map(cells => cells[3])

  var rows = List<(Int, Text)>()
  for (failed, path, finder) in Set.of(went.flat_map(visit => visit)) {
    worked = finder else continue
    alike = went.map(visit => visit.filter(way => way.0 == failed and way.1 == path))
    count = alike.count(visit => not visit.is_empty())
    votes = alike.flat_map(visit => Set.of(visit.filter_map(way => way.2)).keys())
    best = votes.min_by(vote => (-votes.count(other => other == vote), vote.text[..]))
    users = steps.count(
      visit => visit.any(
        step => step.role is :failed | :answered and step.search.forms().has(failed)
      )
    )
    if best != worked or votes.count(vote => vote == worked) < 3 or 3 * count < users { continue }
    if suggested.has(failed.text) or not relations.may_be_synonyms(failed, worked) { continue }
    rows.push((-count, "{count} | {failed.text} | {worked.text} | {path}"))
  }

  rows.sorted().map(row => row.1)
}

test "the report matches a plain model" (habits: Habits) {
  visits = traffic.visits(habits)
  expect rows_at_three(:doubtful, visits) == model(visits)
}
