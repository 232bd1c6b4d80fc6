import ./scripts { cells_at_three, five, rows_at_three, times }
import ./traffic { Readers }

test "questions on one topic make a cluster, in which a visit counts once" {
  visits = times(3, "export pdf")
    + times(3, "dark mode, dark theme")
    + times(1, "dark mode")
    + times(3, "offline mode")
  expect rows_at_three(:unanswered, visits) == [
    "4 | dark | dark mode (4)",
    "dark theme (3)",
    "3 | pdf | export pdf (3)",
    "3 | offline | offline mode (3)",
  ]
}

test "a rare question isn't shown or counted, even in a common cluster" {
  expect rows_at_three(:unanswered, times(3, "dark mode") + times(2, "dark mode for ann"))
    == ["3 | dark | dark mode (3)"]
}

test "a quick return is no answer" {
  expect rows_at_three(:unanswered, times(3, "refund, >Pricing, <")) == ["3 | refund | refund (3)"]
}

test "a question that's answered as often as not needs no new page" {
  answered = each("tax rate, >Tax", "tax rate, vat rate, >Vat")
  expect rows_at_three(:unanswered, times(3, "tax rate") + times(3, answered)) == []
}

test "an answer counts for a question even if its title goes on from the last word" {
  visits = times(3, "pay")
    + times(9, "pay, >Payments")
    + ["cards, >Pay by card"]
    + times(each(0, 3), "payments, >Payments")
  expect rows_at_three(:unanswered, visits) == []
}

test "a quest whose answer may have been lost doesn't count" {
  expect rows_at_three(:unanswered, times(3, "tax rate, vat rate, ?, api, >Api")) == []
}

test "a quest doesn't count if its rewording may have been lost as it was being typed" {
  expect rows_at_three(:unanswered, times(3, "remove user, d, del, delete, ?, >Users")) == []
}

test "only the finished phrase is a question" {
  expect rows_at_three(:unanswered, times(3, "r, ref, refund, refu") + times(3, "refu"))
    == ["3 | refund | refund (3)"]
}

test "the page that readers went on to is given as a lead" {
  expect rows_at_three(:unanswered, times(3, "bill, invoice, >Invoices"))
    == ["3 | bill | bill (3) | /invoices (3)"]
}

test "a question has no answer just if more visits gave up than found one, whatever its title" (
  gave_up: Readers,
  found_one: Readers,
) {
  phrase = each("team", "remove team")
  visits = times(gave_up, phrase) + traffic.satisfied(found_one, phrase)
  expect rows_at_three(:unanswered, visits).size
    == if gave_up >= 3 and gave_up > found_one { 1 } else { 0 }
}

// ## Words that are no topic

// The visits and the topic of each cluster, if five visits give up on each question.
fn clusters(questions: [Text], others: [Text] = []) -> List<Text> {
  visits = questions.flat_map(question => five(question)) + others
  first_rows = cells_at_three(:unanswered, visits).filter(cells => cells.size > 1)
  first_rows.map(cells => "{cells[0]} {cells[1]}")
}

test "questions aren't clustered under a particle" {
  questions: List<Text> = ["set up okta", "set up webhooks", "sign up form", "back up database"]
  expect clusters(questions, times(6, "okta groups"))
    == ["11 okta", "5 webhooks", "5 form", "5 database"]
}

test "questions aren't clustered under a single letter, a form of \"use\" or a contraction" {
  questions: List<Text> = [
    "using okta",
    "using webhooks",
    "e-mail alias",
    "e-signature",
    "invoice isn't loading",
    "sync isn't working",
  ]
  expect clusters(questions)
    == ["5 okta", "5 webhooks", "5 alias", "5 signature", "5 invoice", "5 sync"]
}

test "a question with no other topic word goes under a small word" {
  expect clusters(["set up", "delete them"]) == ["5 up", "5 them"]
}

table Small   | text: Str {
  letter      | "x"
  accented    | "é"
  used        | "used"
  using       | "using"
  preposition | "without"
  via         | "via"
  particle    | "back"
  off         | "off"
  them        | "them"
  pronoun     | "someone"
  auxiliary   | "should"
  has         | "has"
  contraction | "didnt"
  joined      | "theyre"
}

// Some have the stem of a small word, or begin with one.
table Subject | text: Str {
  okta        | "okta"
  theme       | "theme"
  backing     | "backing"
  user        | "user"
  id          | "id"
  c_sharp     | "c#"
}

data Question { small: List<Small>, subject: Subject? } where 1 <= small.size <= 3
type Questions = List<Question> where it.size <= 8

fn Question.text(self) -> Text {
  "delete {@small.map(word => word.text).join(" ")} {@subject?.text else "settings"}"
}

test "whatever small words questions share, each is under its own subject" (questions: Questions) {
  var topic = ""
  visits = questions.flat_map(question => times(3, question.text()))
  for cells in cells_at_three(:unanswered, visits) {
    if cells.size > 1 { topic = cells[1] }
    last = cells[cells.size - 1].cut_text(" (").0.words().last()
    if last == "settings" {
      expect Small.all.any(word => word.text == topic)
    } else {
      expect topic == last
    }
  }
}
