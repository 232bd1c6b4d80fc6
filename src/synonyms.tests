import ./scripts { rows, times }

const removal = "remove user, delete user, >Users"
const teammate = "add teammate, add member, >Members"

test "another verb for the same thing is a synonym" {
  expect rows(:synonyms, times(2, removal)) == []
  expect rows(:synonyms, times(2, removal) + times(1, "remove user, delete a user, >Users"))
    == ["3 | remove | delete | remove user | /users"]
}

test "another name for a thing has to turn up in a second phrase, which isn't shown" {
  expect rows(:synonyms, times(3, teammate)) == []
  expect rows(
    :synonyms,
    times(3, teammate) + times(1, "add new teammate, add new member, >Members"),
  ) == []
  expect rows(:synonyms, times(3, teammate) + times(1, "teammates roles, member roles, >Roles"))
    == ["3 | teammate | member | add teammate | /members"]
}

test "a change of subject makes no synonym, however many readers make it" {
  script = each(
    "dark mode, pricing, >Pricing",
    "dark mode, offline mode, >Offline",
    "delete account, delete webhook, >Webhooks",
    "import contacts, export contacts, >Exports",
    "api rate limit, api key, >Keys",
    "user roles, delete user, >Users",
    "remove user, user webhook, delete webhook, >Webhooks",
    "remove user, ..., delete user, >Users",
    "remove user, >Leaving, delete user, >Users",
    "remove user, delete user, ?, >Pricing",
  )
  expect rows(:synonyms, times(20, script)) == []
}

test "nor does a word that's the subject of another page" {
  visits = times(3, "reset password, reset token, >Tokens")
    + times(1, "password expiry, token expiry, >Tokens")
  expect rows(:synonyms, visits + times(1, "sign in, >Passwords")) == []
}

test "nor a swap that few of a phrase's users make" {
  expect rows(:synonyms, times(3, removal) + times(6, "remove user")).size == 1
  expect rows(:synonyms, times(3, removal) + times(7, each("remove user", "remove user, >Leaving")))
    == []
}

test "nor a spelling fix, a prefix or a rewording that didn't help" {
  script = each(
    "delte user, delete user, >Users",
    "user del, user delete, >Users",
    "remove user, delete user, >Users, <",
  )
  expect rows(:synonyms, times(20, script)) == []
}
