test "prefixes, mistyped starts and phrases that trail off are recognized" {
  expect Phrase("reset pa").is_prefix_of(Phrase("Reset password"))
  expect resembles_start(Phrase("pasw"), Phrase("password reset"))
  expect not resembles_start(Phrase("bill"), Phrase("build logs"))
  expect not resembles_start(Phrase("log"), Phrase("long queries"))
  expect trails_off(Phrase(each("", "h", "how do I", "what is", "export to")))
  expect not trails_off(Phrase("single sign on"))
}

fn omitted(typed: Str, whole: Str) -> Omission? { omission(Phrase(typed), Phrase(whole)) }

test omitted {
  "del user", "delete user"           => :part_of_word
  "deluser", "delete user"            => :part_of_word
  "rés café", "résumé café"           => :part_of_word
  "export csv", "export contacts csv" => :whole_words
  "adduser", "add new user"           => :whole_words
  "deleteuser", "delete user"         => none
  "delte user", "delete user"         => none
  "del ser", "delete user"            => none
  "user", "delete user"               => none
}

fn cut_short(typed: Str, whole: Str) -> Text? {
  Text(try word_cut_short(Phrase(typed), Phrase(whole)))
}

test cut_short {
  "del user", "delete user"                  => "del"
  "bulk del user", "bulk delete user"        => "del"
  "bulk deluser now", "bulk delete user now" => "deluser"
  "rés café", "résumé café"                  => "rés"
  "export csv", "export contacts csv"        => none
}

// Tries every start of `whole` with every run of its last words.
fn is_start_and_last_words(typed: Str, whole: Str) -> Bool {
  for space, byte in whole.bytes {
    if byte != ' ' { continue }
    for size in 1..space {
      (start, last_words) = (whole[..size], whole[space + 1..])
      if typed == "{start}{last_words}" or typed == "{start} {last_words}" { return true }
    }
  }

  false
}

test "an omission is found in just the phrases that have one, among all the short ones" {
  var texts: List<Text> = [""]
  for _ in 0..6 {
    texts = texts.flat_map(text => [text + "a", text + "b", text + " "][..])
  }

  all = Set.of(texts.map(text => Phrase(text))).keys()
  for whole in all {
    for typed in all {
      expect (omission(typed, whole) is not none) == is_start_and_last_words(typed.text, whole.text)
    }
  }
}
