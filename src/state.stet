// The saved events. Reports are worked out from these when they're asked for, so an event that
// comes late just takes its place in its visit.
import server/saved_state
import server/store
import ./events { Action, Event, Milliseconds, Sequence, VisitId }

pub const max_events = 2_000_000

data Entry { received: Moment, ms: Milliseconds, action: Action }

pub type State { entries: store.Table<(VisitId, Sequence), Entry> = store.Table() }
pub State is store.Tables

pub const database = saved_state.Database<State>.new()

pub State is saved_state.Stored {
  fn rules(before: State, after: State, edit tx: saved_state.Tx) {
    are_fixed =
      after.entries.all_changes(before.entries, (_, was, now) => was is none or now is none)
    tx.guard_rule("a saved event is never rewritten", are_fixed)
  }
}

pub fn State.event_count(self) -> Size { @entries.size() }

pub type Receipt = saved | duplicate | no_room

pub fn State.record(edit self, event: Event, now: Moment, capacity: Int = max_events) -> Receipt {
  if @entries.has((event.visit, event.sequence)) { return :duplicate }
  if @entries.size() >= capacity { return :no_room }
  @entries.insert((event.visit, event.sequence), Entry {
    received: now,
    ms: event.ms,
    action: event.action,
  })

  :saved
}
