import ./scripts { roles_in }

test "a typo that the reader fixed isn't a failure, and a phrase that they reworded is" {
  expect roles_in("pasword, pasword, password") == "misspelled misspelled failed"
  expect roles_in("remove user, delete user, >Users") == "failed answered"
  expect roles_in("role, ..., rule") == "failed failed"
}

test "a phrase that was answered doesn't also fail when the results are shown again" {
  expect roles_in("tax, tax, >Tax, tax") == "repeated answered repeated"
  expect roles_in("tax, tax") == "failed failed"
}

test "a search whose click may have been lost isn't a failure" {
  expect roles_in("tax, ?, vat") == "unknown failed"
}

test "a phrase whose click may have been lost doesn't fail when it's sent again" {
  expect roles_in("tax, tax , ?, vat") == "unknown unknown failed"
  expect roles_in("tax, ?, tax") == "unknown unknown"
}

test "a small slip makes nothing misspelled that's half-typed" {
  expect roles_in("api ky, api k, api ke, api key") == "half_typed half_typed half_typed failed"
  expect roles_in("api ke, api key") == "half_typed failed"
  expect roles_in("webhoo, web hook") == "half_typed failed"
  expect roles_in("sso set, ssl setup") == "failed failed"
}

test "what led up to a small slip is still a typo or a mistyped start of it" {
  expect roles_in("rotete ket, rotate ket, rotate key") == "misspelled misspelled failed"
  expect roles_in("ket rotai, ket rot, ket rotation, key rotation")
    == "half_typed half_typed misspelled failed"
}
