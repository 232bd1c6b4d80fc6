// The writer's side. As in whois, a client sends one line, and reads until the connection closes.
import net
import server/listener
import ./intake { Dropped }
import ./state { database, max_events }

const max_line_size = 256

pub const options: listener.Options = listener.Options { shutdown_timeout: 4s }

pub fn handle_connection(edit connection: listener.Connection) {
  connection.mark_idle()  // A shutdown doesn't wait for a client that hasn't asked yet.
  line = connection.read_line(max_line_size).utf8_lossy()
  connection.send(respond(line.trim().lower_ascii()))
}

fn respond(command: Str) -> Text {
  if command == "status" { status() } else { "error: the only command is status\n" }
}

fn status() -> Text {
  losses = Dropped.totals()
  kept = database.state()
  var text = "events kept: {kept.event_count()} of {max_events}\n"
  text += "visits kept: {kept.visit_count()}\n"
  text += "malformed since start: {losses.malformed}\n"
  text += "unsaved since start: {losses.unsaved}\n"
  if losses.latest_reason is some(reason) { text += "latest problem: {reason}\n" }
  text
}

pub fn send_goodbye(socket: net.Conn, reason: listener.EndReason) {
  match reason {
    :full => _ = Net.write(socket, "error: the server is busy\n")
    :too_long => _ = Net.write(socket, "error: that line is too long\n")
    :draining | :idle | :stopped(_) | :closed | :aborted => {}
  }
}
