import ./scripts {
  all_rows_at_five, five, reported_at_five, rows_at_five, summary_at_five, times, types,
}
import ./traffic { Habits }

fn is_covered(pair: Str, first: Str, second: Str) -> Bool {
  Rulings(scripts.given(["ignore {pair}"])).hide(Phrase(first), Phrase(second))
}

test is_covered {
  "key = token", "key", "token"                             => true
  "key = token", "api keys", "api token"                    => true
  "keys = token", "rotating key now", "rotate tokens now"   => true
  "api key = api token", "new api key", "new api token"     => true
  "turn off = disable", "turn off alerts", "disable alerts" => true
  "user = a user", "add a user", "add a a user"             => true
  "key = token", "key key", "key token"                     => true
  "stop = pause", "stopping sync", "pause sync"             => true
  "tags = label", "tagging issues", "label issue"           => true
  "pinned = star", "pin message", "starring message"        => true
  "role = rank", "rolling", "rank"                          => false
  "key = token", "token", "key"                             => false
  "key = token", "monkey", "montoken"                       => false
  "key = token", "key key", "token token"                   => false
  "key = token", "api key", "token api"                     => false
  "key = token", "api key", "the api token"                 => false
  "key = token", "api key", "api tokne"                     => false
  "api key = api token", "key", "token"                     => false
  "set = choose", "settings page", "choose page"            => false
}

test "verdicts don't chain, or apply in two places at once" {
  rulings = Rulings(scripts.given(["accept bill = invoice", "accept invoice = receipt"]))
  expect not rulings.hide(Phrase("bill"), Phrase("receipt"))
  expect not rulings.hide(Phrase("bill invoice"), Phrase("invoice receipt"))
}

// "setting" is a form of both "set" and "settings", which aren't forms of each other.
type Word = tag | tagged | set | setting | settings | the
type Words = List<Word> where it.size <= 2
type Side = List<Word> where 1 <= it.size <= 2

fn spelled(list: [Word]) -> Text { list.map(word => word.name).join(" ") }

test "the index finds just what trying every verdict would" (
  given: List<(Ruling, Side, Side)>,
  before: Words,
  dropped: Words,
  added: Words,
  after: Words,
) {
  all = given.map(((ruling, left, right)) => Verdict {
    ruling,
    pair: Pair { left: spelled(left), right: spelled(right) },
  })

  first = Phrase(spelled(before + dropped + after))
  second = Phrase(spelled(before + added + after))
  expect Rulings(all).covering(first, second)
    == Set.of(all.filter(it => covers(it.pair, first, second)).map(it => it.ruling))
}

// ## Hiding rows

test "any verdict hides the rows that it covers, and a hidden synonym makes no doubtful pair" {
  ruling = each(Ruling.all).name
  lines = ["{ruling} key = token", "{ruling} remove = deactivate"]
  expect reported_at_five(traffic.trial_month(), lines)
      .filter(row => row.starts_with("synonyms") or row.starts_with("doubtful"))
    == ["doubtful: 6 | bill | invoice | /invoices"]
}

test "ignoring a pair changes nothing else" {
  visits = traffic.trial_month()
  expect reported_at_five(visits, ["ignore bill = invoice"])
    == reported_at_five(visits).filter(row => not row.starts_with("doubtful: 6 | bill"))
}

test "a synonym is hidden by its own words, and not by the phrase that it's in" {
  visits = traffic.trial_month()
  expect reported_at_five(visits, ["ignore remove user = deactivate user"])
    == reported_at_five(visits)
}

test "the next best phrase doesn't stand in for a hidden one" {
  visits = times(6, "bill, invoice, >Invoices") + five("bill, statement, >Invoices")
  expect rows_at_five(:doubtful, visits, ["ignore bill = invoice"]) == []
}

// ## Following the new quests

test "a rejected pair is no synonym or detour, but a question with no answer" {
  visits = five("slack integration, teams integration, >Microsoft Teams at /teams")
    + ["slack alerts, teams alerts, >Microsoft Teams at /teams"]
  roles = "6 answered, 0 half-typed, 0 unknown, 0 repeated, 0 misspelled, 6 failed"
  expect reported_at_five(visits) == [
    "12 searches in 6 quests, from 6 visits",
    roles,
    "synonyms: 5 | slack | teams | slack integration | /teams",
    "detours: 5 | slack integration | /teams | teams integration (5)",
  ]

  lines: List<Text> = ["reject slack = teams", "accept slack integration = teams integration"]
  expect reported_at_five(visits, lines[..each(1, 2)]) == [
    "12 searches in 12 quests, from 6 visits",
    roles,
    "unanswered: 5 | slack | slack integration (5) | /teams (5)",
  ]
}

test "a rejected pair is no synonym even if the quest drifts from one to the other" {
  visits = five("slack app, chat app, teams app, >Teams") + ["slack alerts, teams alerts, >Teams"]
  expect reported_at_five(visits).has("synonyms: 5 | slack | teams | slack app | /teams")

  lines: List<Text> = ["reject slack app = teams app"]
  expect summary_at_five(visits, lines).totals == "17 searches in 6 quests, from 6 visits"
  expect rows_at_five(:synonyms, visits, lines) == []
}

test "a typo leaves the spelling fixes if a reject takes its quest's answer away" {
  visits = five("slakc app, slack app, teams app, >Teams")
  expect reported_at_five(visits).has("spellings: 5 | slakc app | slack app")

  lines: List<Text> = ["reject slack = teams"]
  expect summary_at_five(visits, lines).roles.ends_with(" 5 misspelled, 5 failed")
  expect rows_at_five(:spellings, visits, lines) == []
}

test "an accepted pair shows what a title's readers wanted, and a typo stays a typo" {
  visits = five("{types("2fa")}, >Text messages at /sms, <, {types("two factor")}, >MFA")
    + five("2fa, ..., two factor, >MFA")
    + five("invoce, invoice, >Invoices")
  roles = "15 answered, 55 half-typed, 0 unknown, 0 repeated, 5 misspelled, 10 failed"
  expect reported_at_five(visits) == [
    "85 searches in 25 quests, from 15 visits",
    roles,
    "doubtful: 5 | 2fa | two factor | /mfa",
    "titles: 5 of 5 | Text messages | /sms | 2fa (5)",
    "unanswered: 10 | 2fa | 2fa (10) | /mfa (10)",
    "spellings: 5 | invoce | invoice",
  ]
  expect reported_at_five(visits, ["accept 2fa = two factor", "reject invoce = invoice"]) == [
    "85 searches in 20 quests, from 15 visits",
    roles,
    "titles: 5 of 5 | Text messages | /sms | 2fa (5) | /mfa (5)",
    "detours: 5 | 2fa | /mfa | two factor (5)",
    "spellings: 5 | invoce | invoice",
  ]
}

test "no verdict changes a search's role, or shows a phrase that's rare or half-typed" (
  habits: Habits,
  choices: [Ruling; 16],
) {
  visits = traffic.visits(habits)
  sides = ["remove user", "delete user", "delte user", "dark mode"]
  var lines = List<Text>()
  for at, ruling in choices {
    if at / 4 != at % 4 {
      lines.push("{ruling.name} {sides[at / 4]} = {sides[at % 4]}")
    }
  }

  expect summary_at_five(visits, lines).roles == summary_at_five(visits).roles

  rows = all_rows_at_five(visits, lines)
  for phrase in sides {
    users = visits.count(script => script.contains(phrase))
    if users < 5 { expect not rows.any(row => row.contains(phrase)) }
  }

  expect not rows.any(row => row.contains("how do i") or row.contains("exp invoices"))
}
