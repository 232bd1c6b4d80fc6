import ./scripts { five, reported_at_five }

fn quests(script: Str, verdict_lines: [Text] = []) -> Text {
  steps = roles.assign(searches.searches_in(scripts.visit(script)), Set())
  found = divide(steps, Rulings(scripts.given(verdict_lines)))
  found.map(quest => quest.steps.map(step => step.search.phrase.text).join(", ")).join(" | ")
}

test "spelling fixes and rewordings stay in one quest" {
  expect quests("remov usre, remove user, >Roles, <, delete user, >Users")
    == "remov usre, remove user, delete user"
}

test "a change of subject begins a quest" {
  expect quests("dark mode, dark theme, pricing") == "dark mode, dark theme | pricing"
}

test "an answer, a long pause or a lost event ends a quest" {
  expect quests("tax rate, {each(">Tax", "...", "?", "..., >Tax, <", ">Tax, ..., <")}, tax id")
    == "tax rate | tax id"
}

test "a search that a gap cut off isn't known to change the subject" {
  expect quests("dark mode, p, pri, ?, tax") == "dark mode, p, pri | tax"
  expect quests("dark mode, pricing, tax, ?, vat") == "dark mode | pricing, tax | vat"
  expect quests("tax id, ?, dark mode, tax id, tax rate") == "tax id | dark mode | tax id, tax rate"
}

test "a gap after a long silence doesn't carry a quest past a change of subject" {
  expect quests("dark mode, tax, ..., tax, ?, vat") == "dark mode | tax | tax | vat"
}

test "a gap earlier in the visit doesn't join two subjects" {
  expect reported_at_five(five("tax id, ?, dark mode, tax id, tax rate, >Tax")) == [
    "20 searches in 15 quests, from 5 visits",
    "5 answered, 0 half-typed, 10 unknown, 0 repeated, 0 misspelled, 5 failed",
    "doubtful: 5 | dark mode | tax rate | /tax",
    "unanswered: 5 | dark | dark mode (5) | /tax (5)",
  ]
}

test "keystrokes go with the phrase that they type or erase" {
  expect quests("bi, bill, bil, b, v, va, vat") == "bi, bill, bil, b | v, va, vat"
  expect quests("remove user, , d, del, delete user") == "remove user, , d, del, delete user"
}

test "keystrokes in the middle of a phrase go with the phrase that they type or erase" {
  expect quests("import csv, imp csv, i csv, csv, e csv, export csv")
    == "import csv, imp csv, i csv | csv, e csv, export csv"
}

// The search after the silence makes the first one half-typed.
fn goes_on(clicked: Str, next: Str, whole: Str) -> Bool {
  not quests("{clicked}, >Lure, <, {next}, ..., {whole}").starts_with("{clicked} | ")
}

test goes_on {
  "webh", "webho, webhooks", "webhooks"              => true
  "web ho", "webhooks", "web hooks"                  => true
  "pasw", "password reset", "password"               => true
  "wbe", "wbehooks, webhooks", "webhooks"            => true
  "pasword res", "password reset", "pasword rest"    => true
  "how do i", "how do i pay", "faq"                  => true
  "deluser", "delete user", "faq"                    => true
  "exp csv", "export pdf", "export csv"              => true
  "expcsv", "export pdf", "export csv"               => true
  "how do i", "pricing", "faq"                       => false
  "webh", "webho, w, p, pricing", "webhooks"         => false
  "webh", "webho", "webhooks"                        => false
  "car ren", "carrier rates", "car rental"           => false
  "del admin", "administration", "delete admin"      => false
  "import con", "export contacts", "import contacts" => false
}

test "a click on a half-typed search ends no quest if what came next was lost" {
  expect quests("webh, >Lure, <, p, ?, webhooks") == "webh, p | webhooks"
}

test "the quest before a click on a half-typed search ends where it would have anyway" {
  expect quests("dark mode, dark th, >Lure, <, tax, ..., dark theme")
    == "dark mode | dark th | tax | dark theme"
  expect quests("dark mode, dark mo, >Lure, <, tax") == "dark mode, dark mo | tax"
}

test "a visit with no searches has no quests" { expect quests(">Tax, <") == "" }

// ## Verdicts

test "an accepted pair is a rewording, in its own direction and between neighbors" {
  lines: List<Text> = ["accept bill = invoice"]
  expect quests("bill, bil, i, inv, invoce, invoices", lines)
    == "bill, bil, i, inv, invoce, invoices"
  expect quests("invoice, bill", lines) == "invoice | bill"
  expect quests("bill, tax, invoice", lines) == "bill | tax | invoice"
}

test "an accepted pair carries no quest past an answer, a long pause or a lost event" {
  expect quests("bill, {each(">Bill", "...", "?")}, invoice", ["accept bill = invoice"])
    == "bill | invoice"
}

test "a rejected pair is a change of subject, even if it's accepted too" {
  lines: List<Text> = ["reject slack = teams", "accept slack app = teams app"]
  expect quests("slack app, sl, te, teams app", lines) == "slack app, sl | te, teams app"
  expect quests("teams app, slack app", lines) == "teams app, slack app"
  expect quests("slack app, teams app, ?, tax", lines) == "slack app, teams app | tax"
}

test "no verdict parts a typo from its fix, or a search from its repeat" {
  lines: List<Text> = ["reject invoce = invoice", "reject invoice = invoices"]
  expect quests("invoce, invoice, invoice", lines) == "invoce, invoice, invoice"
}
