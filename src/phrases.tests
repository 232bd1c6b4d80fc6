import ./swaps

fn relate(first: Str, second: Str) -> Relation { relation(Phrase(first), Phrase(second)) }

test "case, spacing, punctuation and control characters don't make a new phrase" {
  expect Phrase("  Can’t   LOG-IN?\n").text == "cant log in"
  expect Phrase("C++ / C#\u{1b}\u{a0}SDK").text == "c++ c# sdk"
  expect Phrase("Cafe\u{301}") == Phrase("CAFÉ")
  expect Phrase("?!").text == ""
}

test "spelling fixes" {
  expect relate("pasword reset", "password reset") == :respelling
  expect relate("web hook", "webhook") == :respelling
  expect relate("sso", "ssl") == :respelling
}

test "rewordings" {
  expect relate("remove user", "how do I delete users") == :rewording
  expect relate("pasword", "reset password") == :rewording
  expect relate("download bill", "download invoice") == :rewording
  expect relate(each("apo ket team setup", "api ket team setpu"), "api key team setup")
    == :rewording
}

test "changes of subject" {
  expect relate("dark mode", "pricing") == :new_subject
  expect relate("how do I pay", "how do I deploy") == :new_subject
  expect relate("import contacts", "export contacts") == :new_subject
  expect relate("billing data in csv", "data retention policy") == :new_subject
  expect relate("sso error", "ssl setup") == :new_subject
  expect relate("ec2", "ec3") == :new_subject
  expect relate("ui", "ux") == :new_subject
}

test "a word's opposite changes the subject only if it takes that word's place" {
  expect relate("duplicate contacts", "deduplicate contacts") == :new_subject
  expect relate("unblock blocked user", "block user") == :new_subject
  expect relate("locked account", "unlock locked account") == :rewording
  expect relate("un subscribe", "unsubscribe") == :respelling
}

test "a verb that doubles a letter is the same word, and \"settings\" is no verb" {
  expect relate("setting alerts", "clearing alerts") == :new_subject
  expect relate("alert settings", "clear alerts") == :rewording
}

test "with spaces, only what's a typo in its own words is a spelling fix" {
  (first, second) = each(
    ("delete a user", "delete user"),
    ("plan a set up", "plan b setup"),
    ("sso set up", "ssl setup"),
    ("set up gui", "setup ui"),
    ("oauth 1 flow", "oauth2 flow"),
    ("web hook import", "webhook export"),
    ("time zone", "timeline"),
    ("web hok urll", "webhook url"),
  )
  expect relate(first, second) != :respelling and relate(second, first) != :respelling
}

// ## Typing

test "phrases that are still being typed" {
  expect Phrase("reset pa").is_prefix_of(Phrase("Reset password"))
  expect Phrase("pasw").is_mistyped_prefix_of(Phrase("password reset"))
  expect not Phrase("bill").is_mistyped_prefix_of(Phrase("build logs"))
  expect not Phrase("log").is_mistyped_prefix_of(Phrase("long queries"))
  expect Phrase(each("", "h", "how do I", "what is", "export to")).trails_off()
  expect not Phrase("single sign on").trails_off()
}

fn omission(typed: Str, whole: Str) -> Omission? { Phrase(typed).omission_from(Phrase(whole)) }

test omission {
  "del user", "delete user"           => :part_of_word
  "deluser", "delete user"            => :part_of_word
  "rés café", "résumé café"           => :part_of_word
  "export csv", "export contacts csv" => :whole_words
  "adduser", "add new user"           => :whole_words
  "deleteuser", "delete user"         => none
  "delte user", "delete user"         => none
  "del ser", "delete user"            => none
  "user", "delete user"               => none
}

fn cut_short(typed: Str, whole: Str) -> Text? {
  Text(try Phrase(typed).word_cut_short_by(Phrase(whole)))
}

test cut_short {
  "del user", "delete user"                  => "del"
  "bulk del user", "bulk delete user"        => "del"
  "bulk deluser now", "bulk delete user now" => "deluser"
  "rés café", "résumé café"                  => "rés"
  "export csv", "export contacts csv"        => none
}

// Tries every start of `whole` with every run of its last words.
fn is_start_and_last_words(typed: Str, whole: Str) -> Bool {
  for space, byte in whole.bytes {
    if byte != ' ' { continue }
    for size in 1..space {
      (start, last_words) = (whole[..size], whole[space + 1..])
      if typed == "{start}{last_words}" or typed == "{start} {last_words}" { return true }
    }
  }

  false
}

test "an omission is found in just the phrases that have one, among all the short ones" {
  var texts: List<Text> = [""]
  for _ in 0..6 {
    texts = texts.flat_map(text => [text + "a", text + "b", text + " "][..])
  }

  all = Set.of(texts.map(text => Phrase(text))).keys()
  for whole in all {
    for typed in all {
      expect (typed.omission_from(whole) is not none)
        == is_start_and_last_words(typed.text, whole.text)
    }
  }
}

table Term | text: Str {
  account  | "account"
  alerts   | "alerts"
  add      | "add"
  archive  | "archive"
  about    | "about"
  delete   | "delete"
  team     | "team"
  quota    | "quota"
}

type Terms = List<Term> where 1 <= it.size <= 5

test "an unfinished word leads to a rewording if any word that it begins would" (
  first: Terms,
  second: Terms,
) {
  front = first.map(term => term.text).join(" ")
  (typed, next) = (Phrase("{front} a"), Phrase(second.map(term => term.text).join(" ")))
  for term in second {
    if term.text.starts_with("a") and relate("{front} {term.text}", next.text) is not :new_subject {
      expect typed.may_lead_to(next, typed.text.size)
    }
  }
}

test "any two texts can be compared, and are safe to print" (first: Text, second: Text) {
  a = Phrase(first)
  b = Phrase(second)
  _ = (swaps.between(a, b), a.is_mistyped_prefix_of(b), a.omission_from(b), a.trails_off())
  _ = (a.lacks_key_of(b), a.is_slip_toward(b, Phrase(first.common_prefix(second))))
  _ = a.is_step_toward_space(Phrase(second.replace(" ", "")), b)
  _ = (a.may_lead_to(b, a.text.size), a.may_lead_to(b, a.text.common_prefix(b.text).size))
  if a.completed_as(b.last_word()) is some(whole) { expect whole.text.starts_with(a.text) }
  _ = (a.has_form_of(b.last_word()), a.word_cut_short_by(b), a.stops_inside_word_of(b))
  expect not a.text.char_list().any(c => c.is_unsafe_to_print())
}
