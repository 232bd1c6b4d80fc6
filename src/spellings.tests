import ./scripts { rows, times }

test "a typo that enough readers fixed is listed" {
  script = "pasword, password, >Passwords"
  expect rows(:spellings, times(2, script)) == []
  expect rows(:spellings, times(3, script)) == ["3 | pasword | password"]
}

test "a fix that led nowhere isn't" { expect rows(:spellings, times(3, "colour, color")) == [] }
