// The saved events and verdicts. Reports are worked out from these when they're asked for, so an
// event that comes late just takes its place in its visit, and a verdict applies to old visits too.
import server/saved_state
import server/store
import ./events { Action, Event, Milliseconds, Sequence, VisitId }
import ./verdicts { Pair, Refusal, Request, Ruling, Verdict, max_verdicts }

pub const max_events = 2_000_000

data Entry { ms: Milliseconds, action: Action }
data Visit { last_heard: Moment }
data Decision { ruling: Ruling }
data VisitIndexes { last_heard: store.Index<Moment> }

VisitIndexes is store.Indexes<VisitId, Visit> {
  fn add_keys(edit self, _id: VisitId, visit: Visit) { @last_heard.add(visit.last_heard) }
}

pub type State {
  visits: store.Table<VisitId, Visit, store.InMemory, VisitIndexes> = store.Table(),
  entries: store.Table<(VisitId, Sequence), Entry> = store.Table(),
  decisions: store.Table<Pair, Decision> = store.Table(),
}

pub State is store.Tables

pub const database = saved_state.Database<State>.new()

pub fn State.new() -> State { State {} }

pub State is saved_state.Stored {
  fn rules(before: State, after: State, edit tx: saved_state.Tx) {
    are_fixed =
      after.entries.all_changes(before.entries, (_, was, now) => was is none or now is none)
    tx.guard_rule("a saved event is never rewritten", are_fixed)
  }
}

pub fn State.event_count(self) -> Size { @entries.size() }

pub fn State.visit_count(self) -> Size { @visits.size() }

pub type Receipt = saved | duplicate | no_room

pub fn State.record(edit self, event: Event, now: Moment, capacity: Int = max_events) -> Receipt {
  // An event that comes twice changes nothing.
  claim (result is :duplicate) == (old @entries).has((event.visit, event.sequence))
  claim if result is not :saved { identical(self, old self) }

  // A new one takes its own place, whenever it comes, and leaves every other as it was.
  claim if result is :saved {
    @entries.get((event.visit, event.sequence)) == Entry { ms: event.ms, action: event.action }
  }

  claim every other: (VisitId, Sequence) {
    other == (event.visit, event.sequence) or @entries.get(other) == (old @entries).get(other)
  }

  claim if result is :no_room { @entries.size() >= capacity }

  // Nothing that readers send changes a verdict.
  claim identical(@decisions, old @decisions)

  if @entries.has((event.visit, event.sequence)) { return :duplicate }
  if @entries.size() >= capacity { return :no_room }
  @entries.insert((event.visit, event.sequence), Entry { ms: event.ms, action: event.action })
  @visits.put(event.visit, Visit { last_heard: now })
  :saved
}

// The visits that have sent nothing new after `moment`, each of them once.
pub fn State.visits_quiet_since(self, moment: Moment) -> List<VisitId> {
  @visits.all_by(it => it.last_heard).through(moment).keys()
}

// A visit's events in the order that they happened, whatever order they arrived in.
pub fn State.events_of(self, visit: VisitId) -> List<Event> {
  var found = List<Event>()
  for row in @entries.all().under(visit) {
    Entry { ms, action } = row.value()
    found.push(Event { visit, sequence: row.key().1, ms, action })
  }

  found
}

// Removes whole visits that have been quiet since `moment`, until at least `batch_size` events have
// gone. Returns true if none of those visits is left.
pub fn State.forget_quiet_since(edit self, moment: Moment, batch_size: Size) -> Bool {
  claim identical(@decisions, old @decisions)

  size_before = @entries.size()
  for visit in @visits.all_by(it => it.last_heard).through(moment).limit(batch_size).keys() {
    for key in @entries.all().under(visit).keys() { @entries.remove(key) }
    @visits.remove(visit)
    if size_before - @entries.size() >= batch_size { return false }
  }

  true
}

spec fn State.ruling_on(self, pair: Pair) -> Ruling? { @decisions.get(pair)?.ruling }

pub fn State.judge(edit self, request: Request) {
  // However many events there are, it's refused only for these reasons, and then changes nothing.
  claim fails == match request {
    :give(verdict) =>
      (old self).ruling_on(verdict.pair) is none and (old @decisions).size() >= 10_000
    :forget(pair) => (old self).ruling_on(pair) is none
  }

  claim if fails { identical(self, old self) }

  // It settles exactly its own pair, and touches no event.
  claim if succeeds {
    every pair: Pair {
      @ruling_on(pair) == match request {
        :give(verdict) if verdict.pair == pair => some(verdict.ruling)
        :forget(forgotten) if forgotten == pair => none
        else => (old self).ruling_on(pair)
      }
    }
  }

  claim identical(self, State { ..old self, decisions: @decisions })

  match request {
    :give(Verdict { ruling, pair }) => {
      if not @decisions.has(pair) and @decisions.size() >= max_verdicts { fail Refusal.too_many }
      @decisions.put(pair, Decision { ruling })
    }
    :forget(pair) => {
      if not @decisions.has(pair) { fail Refusal.nothing_to_forget }
      @decisions.remove(pair)
    }
  }
}

// Sorted by left side, and then by right.
pub fn State.verdicts(self) -> List<Verdict> {
  claim every verdict: Verdict {
    result.has(verdict) == (@ruling_on(verdict.pair) == verdict.ruling)
  }

  @decisions.all().to_list().map(((pair, decision)) => Verdict { ruling: decision.ruling, pair })
}
