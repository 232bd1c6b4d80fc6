test "a key is shown from its third visit on, however often one visit repeats it" {
  var tally = Tally<Text>.new(3)
  for visit in [0, 0, 0, 1, 1] { tally.add("tax", visit) }
  expect tally.common().is_empty() and tally.count("tax") == 2

  tally.add("tax", 2)
  expect tally.common() == [Finding<Text> { key: "tax", visits: [0, 1, 2] }]
}

test "the commonest key comes first" {
  var tally = Tally<Text>.new(1)
  for visit, key in ["tax", "vat", "vat"] { tally.add(key, visit) }
  expect tally.common().map(finding => finding.key) == ["vat", "tax"]
}

test "each group's examples are its three commonest keys" {
  var tally = Tally<Text>.new(1)
  for visit, key in ["tax", "tip", "toll", "tab", "tab", "vat"] { tally.add(key, visit) }
  examples = tally.examples(key => key.bytes[0])
  expect describe(examples['t'], key => key) == "tab (2), tax (1), tip (1)"
  expect describe(examples['v'], key => key) == "vat (1)"
}
