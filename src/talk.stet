// The writer's side. As in whois, a client sends one line, and reads until the connection closes.
import cores
import error
import net
import server/listener
import server/rules
import server/saved_state
import ./events { VisitId }
import ./intake { Dropped }
import ./phrases { Phrase }
import ./reports { Report }
import ./state { State, database, max_events }
import ./study { Study }
import ./verdicts { Refusal, Request }

const max_line_size = 1_024

// Each report holds its own tallies in memory, so only a few may run at once.
pub const options: listener.Options = listener.Options { max_connections: 4, shutdown_timeout: 4s }

pub data Settings { min_visits: Size, quiet: Duration }

pub fn handle_connection(edit connection: listener.Connection, settings: Settings) {
  connection.mark_idle()  // A shutdown doesn't wait for a client that hasn't asked yet.
  line = connection.read_line(max_line_size).utf8_lossy()
  connection.send(respond(line.trim().lower_ascii(), settings))
}

fn respond(command: Str, settings: Settings) -> Text {
  if command == "status" { return status() }
  if command == "all" { return render(Report.all, settings) }
  if Report.from_name(command) is some(report) { return render([report], settings) }
  if command.words().first() == "lookup" {
    return look_up(Phrase(command.trim_prefix("lookup")), settings)
  }

  if command == "verdicts" { return verdicts.listing(database.state().verdicts()) }
  if command == "export" { return verdicts.export(database.state().verdicts()) }

  request = verdicts.parse(command) catch refusal { return refuse(refusal) }
  if request is some(change) { return judge(change) }

  names = Report.all.map(report => report.name).join(", ")
  others = "all, lookup, status, accept, reject, ignore, forget, verdicts and export"
  "error: the commands are {names}, {others}\n"
}

fn judge(request: Request) -> Text {
  // A change returns only once it's on the disk.
  claim if result == "ok\n" { saved_state.Database.change returned _ }

  database.change(rules.no_caller(), (state, tx) => {
    tx.allow_when_full()  // Verdicts are few, so readers' events mustn't crowd them out.
    state.judge(request)
  }) catch e {
    match e {
      Refusal(refusal) => return refuse(refusal)
      error.Error(cause) => {
        Log.line("can't save a verdict: {cause}")
        return "error: that may not have been saved, and the log says why\n"
      }
    }
  }

  "ok\n"
}

fn refuse(refusal: Refusal) -> Text { "error: {refusal.message}\n" }

fn render(wanted: [Report], settings: Settings) -> Text {
  report_on_visits(settings, (kept, visits) => {
    findings = Study(
      visits.size,
      settings.min_visits,
      number => kept.events_of(visits[number]),
      kept.verdicts(),
    )
    wanted.map(report => reports.render(findings, report)).join("\n")
  })
}

fn look_up(phrase: Phrase, settings: Settings) -> Text {
  // It saves nothing, and reads no verdict.
  claim never uses saved_state.Database.change
  claim never uses State.verdicts

  if phrase.text.is_empty() { return "error: lookup needs a word\n" }
  report_on_visits(settings, (kept, visits) => {
    found = study.look_up(
      phrase,
      visits.size,
      settings.min_visits,
      number => kept.events_of(visits[number]),
    )
    reports.render_lookup(found)
  })
}

// A visit that's still going on is left out, since its latest search may be half-typed or about to
// get a click.
fn report_on_visits(settings: Settings, report: pure fn(State, [VisitId]) -> Text) -> Text {
  kept = database.state()
  cutoff = Clock.now() - settings.quiet

  // Sorting keeps the order of arrival from deciding the order of tied rows.
  text = cores.compute(() => report(kept, kept.visits_quiet_since(cutoff).sorted()))
  text else "error: the server is busy\n"
}

fn status() -> Text {
  losses = Dropped.totals()
  kept = database.state()
  var text = "events kept: {kept.event_count()} of {max_events}\n"
  text += "visits kept: {kept.visit_count()}\n"
  text += "malformed since start: {losses.malformed}\n"
  text += "unsaved since start: {losses.unsaved}\n"
  if losses.latest_reason is some(reason) { text += "latest problem: {reason}\n" }
  text
}

pub fn send_goodbye(socket: net.Conn, reason: listener.EndReason) {
  match reason {
    :full => _ = Net.write(socket, "error: the server is busy\n")
    :too_long => _ = Net.write(socket, "error: that line is too long\n")
    :draining | :idle | :stopped(_) | :closed | :aborted => {}
  }
}
