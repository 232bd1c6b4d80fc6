import ./scripts { five, looked_up, reported, times }

const nothing: List<Text> = ["Nothing yet."]

test "a title doesn't turn a rewording into a change of subject" {
  expect reported(five("remove app, delete app, >Deleting applications")) == [
    "10 searches in 5 quests, from 5 visits",
    "5 answered, 0 half-typed, 0 unknown, 0 repeated, 0 misspelled, 5 failed",
    "synonyms: 5 | remove | delete | remove app | /deleting-applications",
    "detours: 5 | remove app | /deleting-applications | delete app (5)",
  ]
}

test "nor make a synonym of a word that was only moved" {
  visits = five("app permissions, permissions for app, >Approving access")
    + ["app limits, limits for app, >Approving access"]
  expect scripts.rows(:synonyms, visits) == []
}

test "nor hide the readers who gave up on a phrase" {
  visits = times(10, "audit log, >Login history") + five("audit log")
  expect looked_up("audit log", visits)[0] == "15 visits: 10 answered, 5 failed"
  expect looked_up("audit login", visits) == nothing
}

fn adding_members(unfinished: Size) -> List<Text> {
  times(unfinished, "add mem, >Adding members") + times(2, "add member, >Adding members")
}

test "a word is completed as other readers typed it" {
  expect looked_up("add member", adding_members(8))[0] == "10 visits: 10 answered, 0 failed"
  expect looked_up(each("add mem", "add members"), adding_members(8)) == nothing
}

test "unless fewer than a quarter as many did" {
  expect looked_up("add mem", adding_members(9))[0] == "9 visits: 9 answered, 0 failed"
  expect looked_up(each("add member", "add members"), adding_members(9)) == nothing
}
