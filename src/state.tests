fn event(visit: VisitId, sequence: Sequence) -> Event {
  Event { visit, sequence, ms: 0, action: :quick_return }
}

test "an event is saved once, and only if there's room" {
  var state = State {}
  now = Moment.epoch()
  expect state.record(event("a", 1), now, capacity: 2) == :saved
  expect state.record(event("b", 1), now, capacity: 2) == :saved
  expect state.record(event("a", 1), now, capacity: 2) == :duplicate
  expect state.record(event("a", 2), now, capacity: 2) == :no_room
  expect state.event_count() == 2
}

test "a visit's events come back in order, without another visit's" {
  var state = State()
  for each_event in [event("a", 10), event("ab", 1), event("a", 2), event("a", 9)] {
    _ = state.record(each_event, Moment.epoch())
  }

  expect state.events_of("a") == [event("a", 2), event("a", 9), event("a", 10)]
}

test "a visit is forgotten whole, by the time of its latest new event" {
  var state = State()
  start = Moment.epoch()
  for visit in ["a", "b", "c"] {
    for sequence in 1..=3 { _ = state.record(event(visit, sequence), start) }
  }

  _ = state.record(event("a", 4), start + 1h)
  _ = state.record(event("b", 3), start + 1h)
  expect state.visits_quiet_since(start) == ["b", "c"]

  expect not state.forget_quiet_since(start, 2)
  expect state.event_count() == 7
  expect state.forget_quiet_since(start, 10)
  expect state.visit_count() == 1 and state.event_count() == 4
}

fn State.obey(edit self, line: Str) { @judge(verdicts.parse(line) else panic("not a verdict")) }

test "verdicts are sorted by left side and then right, and a pair has a direction" {
  var state = State()
  lines = ["reject a = b", "accept a = b c", "ignore a = c", "accept a 1 = a", "accept b = a"]
  for line in lines.reversed() { state.obey(line) }
  expect verdicts.listing(state.verdicts()) == "{lines.join("\n")}\n"
}

test "with 10,000 verdicts, a new pair is refused, but an old one can be changed or forgotten" {
  var state = State()
  for number in 0..10_000 { state.obey("accept bill = invoice {number}") }
  expect state.obey("accept cat = dog") fails :too_many

  state.obey("reject bill = invoice 1")
  state.obey("forget bill = invoice 2")
  state.obey("accept cat = dog")
  expect state.verdicts().size == 10_000
}

// One is the start of another, and one sorts before the rest only without its backslash.
table Side | text: Str {
  hash     | "#room"
  digit    | "2fa"
  short    | "bill"
  long     | "bill 2"
}

type Word = accept | reject | ignore | forget

type Happening = line(Word, Side, Side) | search(Side) | expiry

test "the export has just the pairs that stand accepted, whatever readers send" (
  history: List<Happening>,
) {
  var state = State(), standing = Set<(Side, Side)>()
  for number, happening in history {
    match happening {
      :line(word, left, right) => {
        state.obey("{word.name} {left.text} = {right.text}") catch _ { continue }
        if word is :accept {
          standing.add((left, right))
        } else {
          standing.retain(pair => pair != (left, right))
        }
      }
      :search(side) => {
        action = events.Action.search(events.Typed { text: "accept {side.text} = cat" })
        _ = state.record(Event { ..event("{number}", 1), action }, Moment.epoch())
      }
      :expiry => _ = state.forget_quiet_since(Moment.epoch(), 100)
    }
  }

  var expected = ""
  for left in Side.all {
    rights = Side.all.filter(right => standing.has((left, right))).map(right => ", {right.text}")
    if rights.is_empty() { continue }
    expected += "{if left is :hash { `\` } else { "" }}{left.text} => {left.text}{rights.join("")}\n"
  }

  expect verdicts.export(state.verdicts()) == expected
}
