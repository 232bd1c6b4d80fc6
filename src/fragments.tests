import ./scripts { times }

fn fragments_of(visits: [Text]) -> List<Text> {
  var lexicon = Lexicon()
  for script in visits { lexicon.add(searches.searches_in(scripts.visit(script))) }
  lexicon.fragments().keys()
}

test "a title or another reader's search gives away a fragment" {
  expect fragments_of(times(9, "invo") + times(1, "tax, >Your invoices")) == ["invo"]
  expect fragments_of(times(9, "invo") + times(1, "tax, >Your invoices, <")) == ["invo"]
  expect fragments_of(times(4, "reset passw") + times(1, "reset password")) == ["reset passw"]
  expect fragments_of(["acces", "access"]) == ["acces"]
  expect fragments_of(["sub", "subs", "subscription"]) == ["subs", "sub"]
}

test "a word that's known to stand alone isn't a fragment of a longer one" {
  expect fragments_of(["java", "javascript", "sdk, >Java client"]) == []
  expect fragments_of(["log", "login", "logs"]) == []
  expect fragments_of(["dark mode", "schema, >Data model"]) == []
}

test "one reader's slip doesn't hide a common question" {
  expect fragments_of(times(5, "dark mode") + times(1, "dark modee")) == []
}

test "a start that its own reader went on with isn't taken for a search of its own" {
  expect fragments_of(times(9, "invo, invoice")) == []
  expect fragments_of(times(9, "invo, invoke") + ["invo", "tax, >Invoices"]) == ["invo"]
}

test "a search in the middle of an edit doesn't show that a word ends" {
  editor = each("remove user, remov user", "remove user, remov user, >Help")
  expect fragments_of([editor, "remov"]) == ["remov"]
  expect fragments_of(times(9, "kick user, user, ban user") + ["user", "username"]) == ["user"]
}

test "a search in the middle of an edit still shows that a word goes on" {
  expect fragments_of(["export invoices csv, export csv", "export cs"]) == ["export cs"]
}

test "an abandoned fragment isn't counted as failed" {
  visits = times(3, "in, invo") + times(1, "tax, >Invoices")
  counts = scripts.summary_of(scripts.study_at(3, visits)).roles
  expect counts.contains("6 half-typed") and counts.contains(" 0 failed")
}
