// Takes events from the UDP socket to the store. It never replies, since a sender's address can be
// forged, so what goes wrong is counted for `status` to show.
import net
import queue
import tasks
import server/rules
import ./events { Event }
import ./state { database }

const max_datagram_size = 65_535
const max_waiting_events = 50_000
const max_batch_size = 5_000
const save_timeout = 30s

// The events that were dropped since the server started.
pub data Losses { malformed: Int = 0, unsaved: Int = 0, latest_reason: Text? = none }

pub shared port Dropped = Losses { add_malformed, add_unsaved, totals }

fn Losses.add_malformed(edit self, reason: Str) {
  @malformed += 1
  @latest_reason = reason
}

fn Losses.add_unsaved(edit self, count: Int, reason: Str) {
  @unsaved += count
  @latest_reason = reason
}

fn Losses.totals(self) -> Losses { self }

// Runs until it's canceled, and then saves what it has received. One task reads while the other
// saves, so that the socket's buffer doesn't overflow during a wait for the disk.
pub fn collect(socket: net.Socket) {
  queue.Queue<Event>.new(max_waiting_events).with_handle(waiting => {
    _ = tasks.all(
      () => {
        while receive(socket) is some(datagram) {
          for event in events_in(datagram) {
            if not queue.put(waiting, event) { return }
          }
        }
      },
      () => {
        while queue.pop_many(waiting, max_batch_size) is :ok(batch) { save(batch) }
      },
    )
    for batch in queue.drain(waiting).chunks(max_batch_size) { save(batch) }
  })
}

// Returns none once the server is stopping.
fn receive(socket: net.Socket) -> List<u8>? {
  var datagram = List<u8>()
  if Udp.receive(socket, edit datagram, max_datagram_size) is :ok(_, _) { return datagram }
  if not tasks.is_canceled() { panic("the socket for events failed") }
  none
}

fn events_in(datagram: [u8]) -> List<Event> {
  var found = List<Event>()
  for line in datagram.split('\n') {
    if line.trim().is_empty() { continue }
    event = events.parse(line) catch e {
      Dropped.add_malformed("{e}")
      continue
    }

    found.push(event)
  }

  found
}

fn save(batch: [Event]) {
  receipts = tasks.uncanceled(save_timeout, () => {
    database.change(
      rules.no_caller(),
      (state, tx) => batch.map(event => state.record(event, tx.now)),
    )
  }) catch e {
    Log.line("can't save {batch.size} events: {e}")
    return Dropped.add_unsaved(batch.size, "a save failed, and the log says why")
  }

  refused = receipts.count(receipt => receipt is :no_room)
  if refused > 0 { Dropped.add_unsaved(refused, "the store is full") }
}
