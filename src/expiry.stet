// Forgets old visits, so that the store doesn't fill and a mended page drops out of the reports.
import tasks
import server/rules
import ./state { database }

const interval = 1h
const batch_size = 5_000  // New events wait while a batch is removed.

// Runs until it's canceled.
pub fn forget_old_visits(keep_for: Duration) {
  loop {
    sweep(keep_for) catch e {
      if not tasks.is_canceled() { Log.line("can't remove old visits: {e}") }
    }

    if tasks.sleep(interval) is not :woke { return }
  }
}

fn sweep(keep_for: Duration) {
  cutoff = Clock.now() - keep_for
  loop {
    is_done =
      database.change(rules.no_caller(), (state, _) => state.forget_quiet_since(cutoff, batch_size))
    if is_done { return }
  }
}
