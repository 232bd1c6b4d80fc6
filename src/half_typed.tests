import ./scripts {
  all_reports_at_three, five, lookup_rows, reported_at_five, roles_in, rows_at_three, times,
}

// ## Searches with no answer

test "typing and erasing aren't failures" {
  expect roles_in("ta, tax, >Tax") == "half_typed answered"
  expect roles_in("bi, bill, bil, , va, vat")
    == "half_typed failed half_typed half_typed half_typed failed"
  expect roles_in("how do i") == "half_typed"
}

test "a prefix with a quick return, a pause or a typo isn't a failure" {
  expect roles_in("inv, >Invites, <, invoice") == "half_typed failed"
  expect roles_in("inv, ..., invoice") == "half_typed failed"
  expect roles_in("pasw, pas, password, >Passwords") == "half_typed half_typed answered"
}

test "a mistyped start of a search that's half-typed or misspelled itself isn't a failure" {
  expect roles_in("pasw, passwo, ..., password") == "half_typed half_typed failed"
  expect roles_in("pasw, password, tax, password reset") == "half_typed half_typed failed failed"
  expect roles_in("dlte, delte user, delete user") == "half_typed misspelled failed"
  expect roles_in("pasw, {each("...", "tax")}, passwo, ..., password").starts_with("failed ")
}

test "the first key of an edit doesn't make the phrase before it a mistyped start" {
  expect roles_in("user roles, duser roles, delete user roles") == "failed half_typed failed"
}

// ## Searches that were answered

test "a prefix isn't quoted even if it found an answer" {
  visit = each(
    "z, zeb, zebr, zebra, zeb, >Two, >One, <",
    "feed horse, feed zeb, >One, horse care, zeb, >Two, zebra, feed zebra",
    "feed zbe, feed zeb, >One, feed zebra",
  )
  expect not all_reports_at_three(times(3, visit)).replace("zebra", "").contains("z")
}

// "zeb" is the start of no search and no title, so it looks finished.
test "a prefix that can't be recognized is quoted only for the writer to judge" {
  rows = reported_at_five(five("feed horse, feed zeb, >One, horse care, zeb, >Two, feed zebra"))
  expect rows.filter(row => row.replace("zebra", "").contains("z"))
    == ["doubtful: 5 | horse care | zeb | /two"]
}

test "an answered search isn't half-typed because a longer one has more words" {
  visits = five("bill, invoice, >Payment history, dark mode, invoice pdf")
  expect lookup_rows("bill", visits) == ["5  searched invoice"]
  expect rows_at_three(:doubtful, visits) == ["5 | bill | invoice | /payment-history"]
}

test "an answered search is half-typed if a longer one shows that its word was cut short" {
  visits = five("bill, invo, >Payment history, dark mode, invoice pdf")
  expect lookup_rows("bill", visits) == ["5  searched dark mode"]
  expect rows_at_three(:doubtful, visits) == []
}

test "an answered search is finished if its answer's title has the word with another ending" {
  visits = five("download, export, >Exporting your data, dark mode")
  expect lookup_rows("download", visits) == ["5  searched export"]
  expect rows_at_three(:doubtful, visits) == ["5 | download | export | /exporting-your-data"]
}

test "a synonym outlasts a longer search, or an extra letter on the way" {
  visits = five(
    each(
      "remove user, delete user, >Delete a user, ..., delete user group",
      "remove user, deletee user, delete user, >Delete a user",
      "remove user, delete userr, delete user, >Delete a user",
    )
  )
  expect rows_at_three(:synonyms, visits) == ["5 | remove | delete | remove user | /delete-a-user"]
  expect lookup_rows("remove user", visits) == ["5  searched delete user"]
}

test "an extra letter at the end of a word is a spelling fix, if the title has the word" {
  expect rows_at_three(:spellings, five("remove user, deletee user, delete user, >Delete a user"))
    == ["5 | deletee user | delete user"]
}

// Longer texts than "tag export", and the word of it that each would cut short.
table Longer  | text: Str            | cuts: Str? | in_own_visit: Bool {
  next_word   | "tag export csv"     | none       | true
  middle_word | "tag bulk export"    | none       | true
  last        | "tag exporter"       | "export"   | true
  last_ending | "tag exporting csv"  | "export"   | true
  first       | "tagged export"      | "tag"      | true
  both        | "tagline csv export" | "tag"      | true
  by_others   | "tag exportable"     | "export"   | false
}

table Answer | title: Str             | has_tag: Bool | has_export: Bool {
  neither    | "Help"                 | false         | false
  longer     | "Taglines exportation" | false         | false
  tag        | "Tagging"              | true          | false
  export     | "Exported"             | false         | true
  both       | "Exports by tag"       | true          | true
}

type LongerTexts = List<Longer> where it.size <= 3

test "an answered search is quoted just if its title has each word that a longer text cuts short" (
  texts: LongerTexts,
  answer: Answer,
) {
  own = texts.filter(it => it.in_own_visit).map(it => ", ..., {it.text}").join("")
  others = texts.filter(it => not it.in_own_visit).flat_map(it => five(it.text))
  visits = five("bill, tag export, >{answer.title}, dark mode{own}") + others

  // Other readers show that a word goes on only if no search shows that it ends.
  is_known_to_end = texts.has(:next_word)
  cut = texts.filter(it => it.in_own_visit or not is_known_to_end).filter_map(it => it.cuts)
  is_finished = cut.all(word => if word == "tag" { answer.has_tag } else { answer.has_export })
  expect lookup_rows("bill", visits)
    == ["5  searched {if is_finished { "tag export" } else { "dark mode" }}"]
}
