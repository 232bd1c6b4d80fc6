// These tests run the real main on a simulated network, disk and clock.
import server/scenarios {
  checkpoint, close, power_loss, send_sigterm, set_disk_fault, start, udp_connect_to, wait,
  write_bytes,
}

with scenarios

fn with_server(scenario: fn()) {
  scenarios.run(main, settings: ["--events", "127.0.0.1:8091", "--reports", "8090"], scenario)
}

// Sends one datagram, which never gets a reply.
fn send(datagram: Str, sender: Str = "site") {
  udp_connect_to(sender, 8091)
  expect write_bytes(sender, datagram, 100ms).bytes().is_empty()
}

fn ask(command: Str) -> Text {
  reply = write_bytes("writer", "{command}\n", 10s)
  close("writer")
  reply.bytes().utf8_lossy()
}

fn lone_event(visit: Str) -> Text { `{"visit":"` + visit + `","seq":1,"ms":0,"type":"return"}` }

test "a malformed line is counted, and the rest of its datagram is kept" {
  with_server(() => {
    send("{lone_event("a")}\n{lone_event("")}\r\n\n{lone_event("b")}\n{lone_event("a")}")
    expect ask("status") == """
      events kept: 2 of 2000000
      visits kept: 2
      malformed since start: 1
      unsaved since start: 0
      latest problem: "visit": must have 1 to 64 bytes

      """
  })
}

test "a line that isn't a command gets an error" {
  with_server(() => {
    expect ask("hello").starts_with("error: ")
    expect ask("x".repeat(300)) == "error: that line is too long\n"
  })
}

test "events survive a power failure" {
  with_server(() => {
    send(lone_event("a"))
    power_loss()
    start([])
    expect ask("status").starts_with("events kept: 1 ")
  })
}

test "a shutdown saves the events that are waiting for the disk" {
  with_server(() => {
    set_disk_fault(:slow(500ms))
    for visit in ["a", "b", "c"] { send(lone_event(visit)) }
    since = checkpoint()
    send_sigterm()
    expect since.exit_codes() == [0]

    set_disk_fault(:ok)
    start([])
    expect ask("status").starts_with("events kept: 3 ")
  })
}

test "events that a full disk loses are counted, and the server carries on" {
  with_server(() => {
    set_disk_fault(:full)
    send(lone_event("a"))
    expect ask("status").contains("unsaved since start: 1\n")

    set_disk_fault(:ok)
    send(lone_event("b"))
    expect ask("status").starts_with("events kept: 1 ")
  })
}

test "a visit is forgotten after 90 days" {
  with_server(() => {
    send(lone_event("old"))
    wait(24h * 89)
    send(lone_event("new"))
    expect ask("status").starts_with("events kept: 2 ")
    wait(26h)
    expect ask("status").starts_with("events kept: 1 ")
  })
}
