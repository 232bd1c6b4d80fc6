fn event(visit: VisitId, sequence: Sequence) -> Event {
  Event { visit, sequence, ms: 0, action: :quick_return }
}

test "an event is saved once, and only if there's room" {
  var state = State {}
  now = Moment.epoch()
  expect state.record(event("a", 1), now, capacity: 2) == :saved
  expect state.record(event("b", 1), now, capacity: 2) == :saved
  expect state.record(event("a", 1), now, capacity: 2) == :duplicate
  expect state.record(event("a", 2), now, capacity: 2) == :no_room
  expect state.event_count() == 2
}
