// searchwords --events HOST:PORT --reports PORT [OPTIONS]
//
// Collects a help site's searches over UDP, and tells its writer which words readers use. README.md
// describes the events and the reports.
import cli
import net
import system
import tasks
import server/listener
import server/saved_state
import ./expiry
import ./intake { Dropped, Losses }
import ./state { database }
import ./talk

// Only a line on the reports port gives or withdraws a verdict.
claim never uses state.State.judge except [talk.handle_connection]

type Days = Int where 1 <= it <= 36_500
type VisitCount = Int where 1 <= it <= state.max_events

data Options is cli.Cli {
  events: net.Address,         // where the help site sends events, over UDP
  reports: net.Port,           // the TCP port for reports, on this machine only
  data: cli.File?,             // the folder that holds the events and verdicts (data by default)
  keep_days: Days = 90,        // how long a visit is kept
  min_visits: VisitCount = 5,  // how many visits must use a phrase before a report shows it
  quiet: Duration = 30m,       // how long a visit must be silent before it counts
}

fn serve(options: Options) {
  settings = talk.Settings { min_visits: options.min_visits, quiet: options.quiet }
  socket = net.listen_udp(options.events.host, options.events.port)
  has_listened = listener.serve(
    "127.0.0.1",
    options.reports,
    talk.options,
    port => Console.line("reports on 127.0.0.1:{port}"),
    connection => talk.handle_connection(edit connection, settings),
    talk.send_goodbye,
    background: () => {
      _ = tasks.all(
        () => intake.collect(socket),
        () => expiry.forget_old_visits(24h * options.keep_days),
      )
    },
  )
  if not has_listened { tasks.quit(1) }
}

// The exit code is 2 for a bad option, 3 if the data is in use, 4 if it's damaged, and 1 for any
// other failure.
fn main() {
  system.private_file_modes()  // so that this machine's other users can't read the searches
  options = cli.read<Options>("searchwords")
  data: Path = options.data?.path() else "data"
  with saved_state.Store = database.open_in(data), Dropped = Losses {} {
    database.upkeep().run(() => serve(options))
  }
}
