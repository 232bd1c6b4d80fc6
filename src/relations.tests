import ./scripts { five, reported_at_five }

fn relate(first: Str, second: Str) -> Relation { between(Phrase(first), Phrase(second)) }

test "a typo, a stray space or a slip in a short word is a spelling fix" {
  expect relate("pasword reset", "password reset") == :respelling
  expect relate("web hook", "webhook") == :respelling
  expect relate("sso", "ssl") == :respelling
}

test "a phrase that keeps enough of the words before is a rewording" {
  expect relate("remove user", "how do I delete users") == :rewording
  expect relate("pasword", "reset password") == :rewording
  expect relate("download bill", "download invoice") == :rewording
  expect relate(each("apo ket team setup", "api ket team setpu"), "api key team setup")
    == :rewording
}

test "too few words in common, or verbs at odds, make a change of subject" {
  expect relate("dark mode", "pricing") == :new_subject
  expect relate("how do I pay", "how do I deploy") == :new_subject
  expect relate("import contacts", "export contacts") == :new_subject
  expect relate("billing data in csv", "data retention policy") == :new_subject
  expect relate("sso error", "ssl setup") == :new_subject
  expect relate("ec2", "ec3") == :new_subject
  expect relate("ui", "ux") == :new_subject
}

test "a word's opposite changes the subject only if it takes that word's place" {
  expect relate("duplicate contacts", "deduplicate contacts") == :new_subject
  expect relate("unblock blocked user", "block user") == :new_subject
  expect relate("locked account", "unlock locked account") == :rewording
  expect relate("un subscribe", "unsubscribe") == :respelling
}

test "a verb that doubles a letter is the same word, and \"settings\" is no verb" {
  expect relate("setting alerts", "clearing alerts") == :new_subject
  expect relate("alert settings", "clear alerts") == :rewording
}

test "with spaces, only what's a typo in its own words is a spelling fix" {
  (first, second) = each(
    ("delete a user", "delete user"),
    ("plan a set up", "plan b setup"),
    ("sso set up", "ssl setup"),
    ("set up gui", "setup ui"),
    ("oauth 1 flow", "oauth2 flow"),
    ("web hook import", "webhook export"),
    ("time zone", "timeline"),
    ("web hok urll", "webhook url"),
  )
  expect relate(first, second) != :respelling and relate(second, first) != :respelling
}

table Term | text: Str {
  account  | "account"
  alerts   | "alerts"
  add      | "add"
  archive  | "archive"
  about    | "about"
  delete   | "delete"
  team     | "team"
  quota    | "quota"
}

type Terms = List<Term> where 1 <= it.size <= 5

test "an unfinished word leads to a rewording if any word that it begins would" (
  first: Terms,
  second: Terms,
) {
  front = first.map(term => term.text).join(" ")
  (typed, next) = (Phrase("{front} a"), Phrase(second.map(term => term.text).join(" ")))
  for term in second {
    if term.text.starts_with("a") and relate("{front} {term.text}", next.text) is not :new_subject {
      expect may_lead_to(typed, next, typed.text.size)
    }
  }
}

// ## Opposites in the reports

test "going on to the opposite is a change of subject" {
  (first, second, thing, other) = each(
    ("subscribe", "unsubscribe", "newsletter", "alerts"),
    ("unlock", "lock", "account", "project"),
    ("stopping", "starting", "sync", "trial"),
  )
  visits = five("{first} {thing}, {second} {thing}, >Email")
    + ["{first} {other}, {second} {other}, >Email"]
  expect reported_at_five(visits) == [
    "12 searches in 12 quests, from 6 visits",
    "6 answered, 0 half-typed, 0 unknown, 0 repeated, 0 misspelled, 6 failed",
    "unanswered: 5 | {thing} | {first} {thing} (5) | /email (5)",
  ]
}

test "a word that merely begins like an opposite can still be a synonym" {
  expect reported_at_five(five("remove user, deactivate user, >Members"))
    .has("synonyms: 5 | remove | deactivate | remove user | /members")
}
