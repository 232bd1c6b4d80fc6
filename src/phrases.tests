import ./keystrokes
import ./relations
import ./swaps

test "case, spacing, punctuation and control characters don't make a new phrase" {
  expect Phrase("  Can’t   LOG-IN?\n").text == "cant log in"
  expect Phrase("C++ / C#\u{1b}\u{a0}SDK").text == "c++ c# sdk"
  expect Phrase("Cafe\u{301}") == Phrase("CAFÉ")
  expect Phrase("?!").text == ""
}

test "any two texts can be compared, and are safe to print" (first: Text, second: Text) {
  a = Phrase(first)
  b = Phrase(second)
  _ = (swaps.between(a, b), a.has_form_of(b.last_word()))
  _ = (keystrokes.trails_off(a), keystrokes.resembles_start(a, b), keystrokes.lacks_key(a, b))
  _ = (keystrokes.omission(a, b), keystrokes.word_cut_short(a, b))
  _ = keystrokes.stops_inside_word(a, b)
  _ = keystrokes.is_slip_toward(a, b, Phrase(first.common_prefix(second)))
  _ = keystrokes.is_step_toward_space(a, Phrase(second.replace(" ", "")), b)
  _ = relations.may_lead_to(a, b, a.text.size)
  _ = relations.may_lead_to(a, b, a.text.common_prefix(b.text).size)
  if a.completed_as(b.last_word()) is some(whole) { expect whole.text.starts_with(a.text) }
  expect not a.text.char_list().any(c => c.is_unsafe_to_print())
}
