// src/spellings.tests tries these on generated typos.
import ./scripts { all_rows_at_five, five, reported_at_five, summary_at_five, types }

test "a wrong letter in a three-letter word is a spelling fix" {
  visits = five("{types("api ket")}, api ke, api key, >Keys") + ["rotate ket, rotate key, >Keys"]
  expect reported_at_five(visits) == [
    "47 searches in 6 quests, from 6 visits",
    "6 answered, 35 half-typed, 0 unknown, 0 repeated, 6 misspelled, 0 failed",
    "spellings: 5 | api ket | api key",
  ]
}

test "a missing letter in a three-letter word is a spelling fix" {
  expect all_rows_at_five(five("api ky, api key, >Keys")) == ["spellings: 5 | api ky | api key"]
}

test "three-letter words are different words if more of the phrase differs, or a digit does" {
  expect summary_at_five(five("sso error, ssl setup, >SSL")).totals
    == "10 searches in 10 quests, from 5 visits"
  expect summary_at_five(five("ec2 setup, ec3 setup, >Cloud")).roles
    .ends_with(" 0 misspelled, 5 failed")
}

test "a stray space and a typo are a spelling fix" {
  visits = five("web hok url, webhook url, >Webhooks") + ["test web hok, test webhook, >Webhooks"]
  expect reported_at_five(visits) == [
    "12 searches in 6 quests, from 6 visits",
    "6 answered, 0 half-typed, 0 unknown, 0 repeated, 6 misspelled, 0 failed",
    "spellings: 5 | web hok url | webhook url",
  ]
}
