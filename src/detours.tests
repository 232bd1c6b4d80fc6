import ./scripts { rows_at_three, times }

test "each failed phrase of a quest leads to its answer, and typing and typos don't" {
  script = "rem, remove usre, remove user, >Roles, <, kick user, delete us, >Users"
  expect rows_at_three(:detours, times(3, script) + ["delete users"])
    == ["3 | remove user | /users | delete users (3)", "3 | kick user | /users | delete users (3)"]
}

test "a phrase isn't linked to the answer to another question" {
  expect rows_at_three(:detours, times(3, "dark mode, pricing, >Pricing")) == []
}

test "the phrase that worked is shown only if enough visits used it too" {
  visits =
    times(2, "kick user, delete user, >Users") + times(1, "kick user, delete user ann, >Users")
  expect rows_at_three(:detours, visits) == ["3 | kick user | /users"]
}

test "a word that lacks only its last e is completed too" {
  visits = times(3, "download bill, download invoic, >Invoices") + ["download invoices"]
  expect rows_at_three(:detours, visits)
    == ["3 | download bill | /invoices | download invoices (3)"]
}

test "a page's name can't add a line to a report, or steer a terminal" {
  expect rows_at_three(:detours, times(3, "kick user, delete user, >a\nb\u{1b}c"))
    == ["3 | kick user | /a b c | delete user (3)"]
}
