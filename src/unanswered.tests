import ./scripts { rows, times }

test "questions on one topic make a cluster, in which a visit counts once" {
  visits = times(3, "export pdf")
    + times(3, "dark mode, dark theme")
    + times(1, "dark mode")
    + times(3, "offline mode")
  expect rows(:unanswered, visits) == [
    "4 | dark | dark mode (4)",
    "dark theme (3)",
    "3 | pdf | export pdf (3)",
    "3 | offline | offline mode (3)",
  ]
}

test "a rare question isn't shown or counted, even in a common cluster" {
  expect rows(:unanswered, times(3, "dark mode") + times(2, "dark mode for ann"))
    == ["3 | dark | dark mode (3)"]
}

test "a quick return is no answer" {
  expect rows(:unanswered, times(3, "refund, >Pricing, <")) == ["3 | refund | refund (3)"]
}

test "a question that's answered as often as not needs no new page" {
  answered = each("tax rate, >Tax", "tax rate, vat rate, >Vat")
  expect rows(:unanswered, times(3, "tax rate") + times(3, answered)) == []
}

test "even if the answer's title goes on from its last word" {
  visits = times(3, "pay")
    + times(9, "pay, >Payments")
    + ["cards, >Pay by card"]
    + times(each(0, 3), "payments, >Payments")
  expect rows(:unanswered, visits) == []
}

test "a quest whose answer may have been lost doesn't count" {
  expect rows(:unanswered, times(3, "tax rate, vat rate, ?, api, >Api")) == []
}

test "nor does one whose rewording may have been lost as it was being typed" {
  expect rows(:unanswered, times(3, "remove user, d, del, delete, ?, >Users")) == []
}

test "only the finished phrase is a question" {
  expect rows(:unanswered, times(3, "r, ref, refund, refu") + times(3, "refu"))
    == ["3 | refund | refund (3)"]
}

test "the page that readers went on to is given as a lead" {
  expect rows(:unanswered, times(3, "bill, invoice, >Invoices"))
    == ["3 | bill | bill (3) | /invoices (3)"]
}
