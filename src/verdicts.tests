fn verdict(ruling: Ruling, left: Str, right: Str) -> Verdict {
  Verdict { ruling, pair: Pair { left, right } }
}

test "each side is tidied as a search is" {
  expect parse("accept  Bills = Invoice!") == :give(verdict(:accept, "bills", "invoice"))
  expect parse("reject\tÉTÉ=Two-Factor") == :give(verdict(:reject, "été", "two factor"))
  expect parse("ignore #c++ = user's") == :give(verdict(:ignore, "#c++", "users"))
  expect parse("forget accept = reject") == :forget(Pair { left: "accept", right: "reject" })
}

test "a pair needs one =, and two different sides" {
  word = each("accept", "reject", "ignore", "forget")
  expect parse("{word}{each("", " bill", " a = b = c", " a == b")}") fails :not_a_pair
  expect parse("{word} {each("?! = invoice", "bill =", "=")}") fails :empty_side
  expect parse("{word} Bill = bill!") fails :equal_sides
}

test "other lines aren't verdicts" {
  expect parse(each("", "all", "accepted a = b", "accept=b", "a = b")) is none
}

test "a listed verdict is the line that would give it" (ruling: Ruling, left: Text, right: Text) {
  request = parse("{ruling.name} {left} = {right}") catch _ { return }
  some(:give(given)) = request else panic("it begins with a ruling")
  [line] = listing([given]).lines() else panic("one line")
  expect parse(line) == :give(given)
}

test "an apostrophe between a letter and its accent is tidied out of a verdict" {
  expect parse("accept cafe{each("'", "’")}\u{301} = bar") == :give(verdict(:accept, "café", "bar"))
}
