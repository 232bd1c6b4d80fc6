import ./relations
import ./swaps

test "case, spacing, punctuation and control characters don't make a new phrase" {
  expect Phrase("  Can’t   LOG-IN?\n").text == "cant log in"
  expect Phrase("C++ / C#\u{1b}\u{a0}SDK").text == "c++ c# sdk"
  expect Phrase("Cafe\u{301}") == Phrase("CAFÉ")
  expect Phrase("?!").text == ""
}

// ## Typing

test "phrases that are still being typed" {
  expect Phrase("reset pa").is_prefix_of(Phrase("Reset password"))
  expect Phrase("pasw").is_mistyped_prefix_of(Phrase("password reset"))
  expect not Phrase("bill").is_mistyped_prefix_of(Phrase("build logs"))
  expect not Phrase("log").is_mistyped_prefix_of(Phrase("long queries"))
  expect Phrase(each("", "h", "how do I", "what is", "export to")).trails_off()
  expect not Phrase("single sign on").trails_off()
}

fn omission(typed: Str, whole: Str) -> Omission? { Phrase(typed).omission_from(Phrase(whole)) }

test omission {
  "del user", "delete user"           => :part_of_word
  "deluser", "delete user"            => :part_of_word
  "rés café", "résumé café"           => :part_of_word
  "export csv", "export contacts csv" => :whole_words
  "adduser", "add new user"           => :whole_words
  "deleteuser", "delete user"         => none
  "delte user", "delete user"         => none
  "del ser", "delete user"            => none
  "user", "delete user"               => none
}

fn cut_short(typed: Str, whole: Str) -> Text? {
  Text(try Phrase(typed).word_cut_short_by(Phrase(whole)))
}

test cut_short {
  "del user", "delete user"                  => "del"
  "bulk del user", "bulk delete user"        => "del"
  "bulk deluser now", "bulk delete user now" => "deluser"
  "rés café", "résumé café"                  => "rés"
  "export csv", "export contacts csv"        => none
}

// Tries every start of `whole` with every run of its last words.
fn is_start_and_last_words(typed: Str, whole: Str) -> Bool {
  for space, byte in whole.bytes {
    if byte != ' ' { continue }
    for size in 1..space {
      (start, last_words) = (whole[..size], whole[space + 1..])
      if typed == "{start}{last_words}" or typed == "{start} {last_words}" { return true }
    }
  }

  false
}

test "an omission is found in just the phrases that have one, among all the short ones" {
  var texts: List<Text> = [""]
  for _ in 0..6 {
    texts = texts.flat_map(text => [text + "a", text + "b", text + " "][..])
  }

  all = Set.of(texts.map(text => Phrase(text))).keys()
  for whole in all {
    for typed in all {
      expect (typed.omission_from(whole) is not none)
        == is_start_and_last_words(typed.text, whole.text)
    }
  }
}

test "any two texts can be compared, and are safe to print" (first: Text, second: Text) {
  a = Phrase(first)
  b = Phrase(second)
  _ = (swaps.between(a, b), a.is_mistyped_prefix_of(b), a.omission_from(b), a.trails_off())
  _ = (a.lacks_key_of(b), a.is_slip_toward(b, Phrase(first.common_prefix(second))))
  _ = a.is_step_toward_space(Phrase(second.replace(" ", "")), b)
  _ = (
    relations.may_lead_to(a, b, a.text.size),
    relations.may_lead_to(a, b, a.text.common_prefix(b.text).size),
  )
  if a.completed_as(b.last_word()) is some(whole) { expect whole.text.starts_with(a.text) }
  _ = (a.has_form_of(b.last_word()), a.word_cut_short_by(b), a.stops_inside_word_of(b))
  expect not a.text.char_list().any(c => c.is_unsafe_to_print())
}
