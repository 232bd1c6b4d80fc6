import ./completions { Completions }
import ./scripts
import ./searches

// Another reader stopped at `elsewhere`, so a title may complete a search into that.
fn roles(script: Str, elsewhere: Str = "") -> Text {
  var known = Completions(), visit = searches.searches_in(scripts.visit(script))
  known.add(searches.searches_in(scripts.visit(elsewhere)))
  known.complete(edit visit)
  assign(visit, Set()).map(step => step.role.name).join(" ")
}

test "typing and erasing aren't failures" {
  expect roles("ta, tax, >Tax") == "half_typed answered"
  expect roles("bi, bill, bil, , va, vat")
    == "half_typed failed half_typed half_typed half_typed failed"
  expect roles("how do i") == "half_typed"
}

test "nor is a prefix with a quick return, a pause or a typo" {
  expect roles("inv, >Invites, <, invoice") == "half_typed failed"
  expect roles("inv, ..., invoice") == "half_typed failed"
  expect roles("pasw, pas, password, >Passwords") == "half_typed half_typed answered"
}

test "nor is a mistyped start of a search that's half-typed or misspelled itself" {
  expect roles("pasw, passwo, ..., password") == "half_typed half_typed failed"
  expect roles("pasw, password, tax, password reset") == "half_typed half_typed failed failed"
  expect roles("dlte, delte user, delete user") == "half_typed misspelled failed"
  expect roles("pasw, {each("...", "tax")}, passwo, ..., password").starts_with("failed ")
}

test "the first key of an edit doesn't make the phrase before it a mistyped start" {
  expect roles("user roles, duser roles, delete user roles") == "failed half_typed failed"
}

test "a typo that the reader fixed isn't a failure, and a phrase that they reworded is" {
  expect roles("pasword, pasword, password") == "misspelled misspelled failed"
  expect roles("remove user, delete user, >Users") == "failed answered"
  expect roles("role, ..., rule") == "failed failed"
}

test "a phrase that was answered doesn't also fail when the results are shown again" {
  expect roles("tax, tax, >Tax, tax") == "repeated answered repeated"
  expect roles("tax, tax") == "failed failed"
}

test "a search whose click may have been lost isn't a failure" {
  expect roles("tax, ?, vat") == "unknown failed"
}

test "nor is the same phrase when it's sent again, after a space or on the way back" {
  expect roles("tax, tax , ?, vat") == "unknown unknown failed"
  expect roles("tax, ?, tax") == "unknown unknown"
}

test "a phrase is half-typed beside one that fills in its middle, anywhere in the visit" {
  expect roles("del user, ..., tax, ?, delete user") == "half_typed unknown failed"
  expect roles("delete user, >Help, del user") == "answered half_typed"
}

test "what's left between erasing a first word and typing another is half-typed" {
  expect roles("kick user, user, ban user") == "failed half_typed failed"
  expect roles("kick user, user, >Roles, <, ban user") == "failed half_typed failed"
  expect roles("kick user, user, >Help, ban user") == "failed answered failed"
  expect roles("kick user, user, ban member") == "failed failed failed"
}

test "unless a silence or a lost event comes on either side" {
  silence = each("...", "..., >Roles, <")
  expect roles("kick user, {silence}, user, ban user") == "failed failed failed"
  expect roles("kick user, user, {silence}, ban user") == "failed failed failed"
  expect roles("kick user, ?, user, ban user") == "unknown failed failed"
  expect roles("kick user, user, ?, ban user") == "failed unknown failed"
}

test "a space that's erased on the way to the word before it is no spelling fix" {
  expect roles("kick user, kickuser, kicuser, ban user") == "failed half_typed half_typed failed"
  expect roles("web hook, webhook, hook") == "misspelled failed failed"
  expect roles("web hook, webhook, >Help, we hook") == "misspelled answered half_typed"
}

test "a missing space is half-typed only straight after a step in typing the word before it" {
  expect roles("deluser, deleteuser, deleteuser, ..., delete user")
    == "half_typed half_typed half_typed failed"
  step = each("user", "delete user", "deletuser, ...", "deletuser, ?")
  expect roles("{step}, deleteuser, delete user").ends_with(" misspelled failed")
  expect roles("bu delete user, bulk deleteuser, bulk delete user").ends_with(" misspelled failed")
}

test "a search between two keys is half-typed only if both were in the same place" {
  expect roles("import csv, mport csv, port csv") == "failed half_typed failed"
  expect roles("paswor, pasword, password") == "half_typed misspelled failed"
  expect roles("ddelte user, delte user, delete user") == "failed misspelled failed"
  expect roles("passwird, passwrd, {each("...", "?")}, password").count("half_typed") == 0
}

test "a search that's erased by keys was a slip only if the reader kept what was right" {
  expect roles("log, lo, long queries").starts_with("half_typed ")
  expect roles("log, lo, l, long queries").starts_with("failed ")
  expect roles("log, ..., lo, long queries").starts_with("failed ")
  expect roles("ban user, ba user, b user, user, cancel user").starts_with("failed ")
  expect roles("remove id, remov id, remo id, rem id, re id, resolve id").starts_with("failed ")
}

test "and a typo in a finished phrase is still one if it's mended by keys" {
  expect roles("invoie, invoi, invoic, invoice") == "misspelled half_typed half_typed failed"
}

test "a small slip makes nothing misspelled that's half-typed" {
  expect roles("api ky, api k, api ke, api key") == "half_typed half_typed half_typed failed"
  expect roles("api ke, api key") == "half_typed failed"
  expect roles("webhoo, web hook") == "half_typed failed"
  expect roles("sso set, ssl setup") == "failed failed"
}

test "and what led up to it is still a typo or a mistyped start of it" {
  expect roles("rotete ket, rotate ket, rotate key") == "misspelled misspelled failed"
  expect roles("ket rotai, ket rot, ket rotation, key rotation")
    == "half_typed half_typed misspelled failed"
}

test "a title that completes the last word doesn't hide an edit before it" {
  others = each("", "delete administrators, ban administrators")
  expect roles("del admin, delete admin, >Administrators", others) == "half_typed answered"
  expect roles("kick admin, admin, ban admin, >Administrators", others)
    == "failed half_typed answered"
}
