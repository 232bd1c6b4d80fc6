// These tests run the real main on a simulated network, disk and clock.
import json
import random
import tasks
import server/scenarios {
  checkpoint, close, kill, power_loss, send_sigterm, set_disk_fault, start, udp_connect_to, wait,
  write_bytes,
}
import ./scripts
import ./traffic { Habits }

with scenarios

const addresses: List<Text> = ["--events", "127.0.0.1:8091", "--reports", "8090"]

fn with_server(scenario: fn()) { scenarios.run(main, settings: addresses, scenario) }

// Sends one datagram, which never gets a reply.
fn send(datagram: Str, sender: Str = "site") {
  udp_connect_to(sender, 8091)
  expect write_bytes(sender, datagram, 100ms).bytes().is_empty()
}

fn ask(command: Str, client: Str = "writer") -> Text {
  reply = write_bytes(client, "{command}\n", 10s)
  close(client)
  reply.bytes().utf8_lossy()
}

fn lone_event(visit: Str) -> Text { `{"visit":"` + visit + `","seq":1,"ms":0,"type":"return"}` }

test "a malformed line is counted, and the rest of its datagram is kept" {
  with_server(() => {
    send("{lone_event("a")}\n{lone_event("")}\r\n\n{lone_event("b")}\n{lone_event("a")}")
    expect ask("status") == """
      events kept: 2 of 2000000
      visits kept: 2
      malformed since start: 1
      unsaved since start: 0
      latest problem: "visit": must have 1 to 64 bytes

      """
  })
}

test "a line that isn't a command gets an error" {
  with_server(() => {
    expect ask("hello").starts_with("error: ")
    expect ask("x".repeat(1_025)) == "error: that line is too long\n"
  })
}

test "events survive a power failure" {
  with_server(() => {
    send(lone_event("a"))
    power_loss()
    start([])
    expect ask("status").starts_with("events kept: 1 ")
  })
}

test "a shutdown saves the events that are waiting for the disk" {
  with_server(() => {
    set_disk_fault(:slow(500ms))
    for visit in ["a", "b", "c"] { send(lone_event(visit)) }
    since = checkpoint()
    send_sigterm()
    expect since.exit_codes() == [0]

    set_disk_fault(:ok)
    start([])
    expect ask("status").starts_with("events kept: 3 ")
  })
}

test "events that a full disk loses are counted, and the server carries on" {
  with_server(() => {
    set_disk_fault(:full)
    send(lone_event("a"))
    expect ask("status").contains("unsaved since start: 1\n")

    set_disk_fault(:ok)
    send(lone_event("b"))
    expect ask("status").starts_with("events kept: 1 ")
  })
}

test "a visit is forgotten after 90 days" {
  with_server(() => {
    send(lone_event("old"))
    wait(24h * 89)
    send(lone_event("new"))
    expect ask("status").starts_with("events kept: 2 ")
    wait(26h)
    expect ask("status").starts_with("events kept: 1 ")
  })
}

// ## Reports

// The lines that the site sends for a visit.
fn lines_of(visit: Str, script: Str) -> List<Text> {
  scripts.visit(script).map(event => {
    action = json.encode(event.action).trim_prefix(`{`)
    `{"visit":"` + "{visit}\",\"seq\":{event.sequence},\"ms\":{event.ms},{action}"
  })
}

fn send_visit(visit: Str, script: Str) { send(lines_of(visit, script).join("\n")) }

const typo = "pas, pasword, password, >Sign in, <, >Passwords"
const no_spellings = "# Spelling fixes\nNothing yet.\n"
const five_spellings = "# Spelling fixes\nvisits  typed    meant\n     5  pasword  password\n"

test "a phrase is reported once five visits have used it and gone quiet" {
  with_server(() => {
    for visit in ["a", "b", "c", "d", "d"] { send_visit(visit, "{typo}, {typo}") }
    wait(31m)
    expect ask("spellings") == no_spellings

    send_visit("e", typo)
    wait(29m)
    expect not ask("all").contains("pas")
    wait(2m)
    expect ask("spellings") == five_spellings
    expect ask("summary") == """
      # Searches
      27 searches in 9 quests, from 5 visits
      9 answered, 9 half-typed, 0 unknown, 0 repeated, 9 misspelled, 0 failed

      """
  })
}

test "an event that comes hours late takes its place in its visit" {
  with_server(() => {
    lines = lines_of("a", "tax, >Tax, vat")
    send("{lines[0]}\n{lines[2]}")
    wait(2h)
    expect ask("summary").contains("0 answered, 0 half-typed, 1 unknown")
    send(lines[1])
    wait(31m)
    expect ask("summary").contains("from 1 visit\n1 answered, 0 half-typed, 0 unknown")
  })
}

test "senders that race and repeat each other, while reports are read, count each visit once" {
  with_server(() => {
    lines = ["a", "b", "c", "d", "e"].flat_map(visit => lines_of(visit, typo))
    _ = simulate(
      only: [],
      () => tasks.all(
        () => {
          for part in lines.chunks(16) { send(part.join("\n"), "first") }
        },
        () => {
          for part in lines.reversed().chunks(11) { send(part.join("\n"), "second") }
        },
        () => { expect ask("spellings") == no_spellings },
      ),
    )
    scenarios.move_clock(31m)
    expect tasks
      .map(["ann", "bo"], client => ask("spellings", client))
      .all(text => text == five_spellings)
  })
}

test "whatever fails during a save, sending everything again counts each visit once" {
  with_server(() => {
    datagram = ["a", "b", "c", "d", "e"].flat_map(visit => lines_of(visit, typo)).join("\n")
    simulate(() => send(datagram))
    send(datagram, "again")
    wait(10s)  // Nothing acknowledges a datagram, and a slow disk may still be saving it.
    scenarios.move_clock(31m)
    expect ask("spellings") == five_spellings
  })
}

// Sends each line up to three times, in any order, in datagrams of any size.
fn send_jumbled(lines: [Text], edit rng: random.Rng) {
  var jumbled = List<Text>()
  for line in lines { jumbled.append(List.filled(rng.between(1, 3), line)) }
  rng.shuffle(edit jumbled)
  for part in jumbled.chunks(rng.between(5, 100)) { send(part.join("\n")) }
}

test "shuffled and repeated events give the reports of the same visits in order" (
  habits: Habits,
  seed: u64,
) {
  visits = traffic.visits(habits)
  var lines = List<Text>(), rng = random.new(seed)
  for number, script in visits { lines.append(lines_of(number.zero_pad(2), script)) }

  scenarios.run(main, settings: addresses + ["--min-visits", "3"], () => {
    send_jumbled(lines, edit rng)
    scenarios.move_clock(31m)
    expect ask("all") == scripts.all_reports_at_three(visits)

    // A late repeat doesn't start its visit up again.
    send_jumbled(lines, edit rng)
    expect ask("all") == scripts.all_reports_at_three(visits)
  })
}

test "if two events have the same visit and number, the first to arrive stands" {
  with_server(() => {
    for phrase in ["payroll", "gdpr"] {
      for visit in ["a", "b", "c", "d", "e"] { send_visit(visit, phrase) }
    }

    scenarios.move_clock(31m)
    expect ask("status").starts_with("events kept: 5 ")
    expect ask("status").contains("malformed since start: 0\n")
    expect ask("lookup payroll") == "{lookup_heading}5 visits: 0 answered, 5 failed\n"
    expect ask("lookup gdpr") == nothing_found
  })
}

test "a visit that starts up again leaves the reports until it's quiet again" {
  with_server(() => {
    for visit in ["a", "b", "c", "d", "e"] { send_visit(visit, "gdpr") }
    scenarios.move_clock(31m)
    expect ask("unanswered").contains("gdpr (5)")

    send(lines_of("a", "gdpr, pricing")[1])
    expect ask("unanswered") == "# Questions with no answer\nNothing yet.\n"
    expect ask("summary").contains("\n4 searches in 4 quests, from 4 visits\n")

    scenarios.move_clock(31m)
    expect ask("unanswered").contains("gdpr (5)")
    expect ask("summary").contains("\n6 searches in 6 quests, from 5 visits\n")
  })
}

// Four visits aren't enough, however often they repeat a phrase, and wherever it turns up.
test "no reply gives away what too few readers typed" {
  broken = each(
    "secret",
    `{"visit":"z","seq":1,"ms":0,"type":"search","text":"a "secret" b"}`,
    `{"visit":"z","seq":1,"ms":0,"type":"search","text":"a","secret":b"}`,
    `{"visit":"z","seq":1,"ms":0,"type":"search","text":"a","secret":1,"secret":2,"text":"b"}`,
    `{"visit":"z","seq":1,"ms":0,"type":"search","text":{"secret":"a"}}`,
    `{"visit":"z","seq":1,"ms":0,"type":"search","text":"` + "secret ".repeat(40) + `"}`,
  )
  common = "remove user, >Roles, <, delete user, >Users, dark mode"
  rare = "secret user, >Roles, <, remove user, delete secret user, >Users, dark secret, secret plan"
    + ", secret plna, ..., secert key, secret key, >Users, remove secret, delete secret, >Users"
  with_server(() => {
    for visit in ["a", "b", "c", "d", "e"] { send_visit(visit, common) }
    for visit in ["f", "g", "h", "i"] { send_visit(visit, "{rare}, {rare}") }
    send(broken)
    scenarios.move_clock(31m)

    expect ask("status").contains("malformed since start: 1\n")
    expect ask("all").contains("dark mode (5)")
    for command in ["status", "all", "nonsense"] { expect not ask(command).contains("sec") }

    send_visit("j", rare)
    scenarios.move_clock(31m)
    expect ask("all").contains("secret")
  })
}

// ## Verdicts

fn give(lines: [Str]) {
  for line in lines { expect ask(line) == "ok\n" }
}

fn give_samples() {
  give([
    "accept bill = statement",
    "accept bill = invoice",
    "accept bill = invoice",
    "accept #channel = room",
    "accept 2FA = Two-Factor",
    "accept slack = teams",
    "reject slack = teams",
    "ignore edit = update",
  ])
}

const sample_verdicts = """
  accept #channel = room
  accept 2fa = two factor
  accept bill = invoice
  accept bill = statement
  ignore edit = update
  reject slack = teams

  """

const sample_export = """
  \\#channel => #channel, room
  2fa => 2fa, two factor
  bill => bill, invoice, statement

  """

test "each pair's latest verdict is listed, and exported if it's accepted" {
  with_server(() => {
    expect ask("verdicts") == "" and ask("export") == ""
    give_samples()
    expect ask("export") == sample_export
    expect ask("verdicts") == sample_verdicts
  })
}

test "verdicts are listed and exported in the order of Unicode" {
  with_server(() => {
    give(["accept été = summer", "accept zip = archive"])
    expect ask("verdicts") == "accept zip = archive\naccept été = summer\n"
    expect ask("export") == "zip => zip, archive\nété => été, summer\n"
  })
}

test "only a connection's first line is read" {
  with_server(() => {
    expect ask("accept bill = invoice\naccept cat = dog") == "ok\n"
    expect ask("verdicts") == "accept bill = invoice\n"
  })
}

test "a line that's refused changes no verdict, and nor does one on the events port" {
  with_server(() => {
    give_samples()
    for line in [
      "accept bill",
      "accept a = b = c",
      "accept ?! = invoice",
      "reject Bill = bill!",
      "forget invoice = bill",
    ] {
      expect ask(line).starts_with("error: ")
    }

    send("accept cat = dog")
    expect ask("status").contains("malformed since start: 1\n")
    expect ask("verdicts") == sample_verdicts and ask("export") == sample_export
  })
}

test "verdicts apply at once to old visits, and forgetting them all leaves no trace" {
  with_server(() => {
    for number, script in traffic.trial_month() { send_visit(number.zero_pad(2), script) }
    scenarios.move_clock(31m)
    before = ask("all")
    expect before.contains("42 searches in 32 quests")

    give(["accept invoice = bill"])
    expect ask("all") == before

    give(["Accept  Bills = Invoice!"])
    expect ask("summary").contains(" 26 quests")
    expect not ask("doubtful").contains("bill") and not ask("unanswered").contains("bill")
    detours = ask("detours")
    expect detours.contains("6  bill           /invoices    invoice (6)\n")

    give(["accept key = token", "ignore remove = deactivate"])
    expect ask("synonyms") == "# Suggested synonyms\nNothing yet.\n"
    expect ask("doubtful") == "# Pairs for you to judge\nNothing yet.\n"
    expect ask("summary").contains(" 26 quests")
    expect ask("detours") == detours
      and detours.contains("api key")
      and detours.contains("remove user")

    expect ask("forget bill = invoice").starts_with("error: ")
    for pair in ["invoice = bill", "bills = invoice", "key = token", "remove = deactivate"] {
      give(["forget {pair}"])
    }

    expect ask("all") == before
  })
}

test "a line may have 1,024 bytes" {
  with_server(() => {
    longest = "ACCEPT A = ".pad_end(1_024, 'B')
    expect ask("{longest}B") == "error: that line is too long\n"
    expect ask("{longest}\r") == "ok\n"
    expect ask("verdicts") == "{longest.lower_ascii()}\n"
  })
}

test "verdicts outlast a kill, a power failure and every visit" {
  with_server(() => {
    send(lone_event("a"))
    give_samples()
    give(["forget bill = statement"])
    if each(true, false) { kill() } else { power_loss() }
    start([])
    remaining = sample_verdicts.replace("accept bill = statement\n", "")
    exported = sample_export.replace(", statement", "")
    expect ask("verdicts") == remaining and ask("export") == exported

    wait(24h * 91)
    expect ask("status").starts_with("events kept: 0 ")
    expect ask("verdicts") == remaining and ask("export") == exported
  })
}

test "a verdict that a full disk loses isn't answered ok" {
  with_server(() => {
    set_disk_fault(:full)
    expect ask("accept bill = invoice").starts_with("error: ")
    set_disk_fault(:ok)
    give(["reject slack = teams"])
    expect ask("verdicts") == "reject slack = teams\n"
  })
}

test "whatever fails, a verdict that's answered ok is never lost" {
  with_server(() => {
    give(["accept cat = dog"])
    lines = ["accept bill = invoice", "reject slack = teams", "forget cat = dog"]
    replies = simulate(() => tasks.map(lines, line => ask(line, client: line)))
    power_loss()
    start([])

    listed = ask("verdicts").lines().map(line => Text(line))
    if replies[0] == "ok\n" { expect listed.has(lines[0]) }
    if replies[1] == "ok\n" { expect listed.has(lines[1]) }
    if replies[2] == "ok\n" { expect not listed.has("accept cat = dog") }
  })
}

test "of writers who race to forget a verdict while events arrive, just one does" {
  with_server(() => {
    give(["accept bill = invoice", "accept cat = dog"])
    (replies, _) = simulate(
      only: [],
      () => tasks.all(
        () => tasks.map(["ann", "bo", "cy"], client => ask("forget cat = dog", client)),
        () => send_visit("a", typo),
      ),
    )
    expect replies.sorted()
      == ["error: that pair has no verdict\n", "error: that pair has no verdict\n", "ok\n"]
    expect ask("verdicts") == "accept bill = invoice\n"
  })
}

// ## Lookups

const lookup_heading = "# What readers did with this phrase\n"
const nothing_found = "# What readers did with this phrase\nNothing yet.\n"

fn send_billing_visits() {
  visits = scripts.times(7, "bill, invoice, >Your invoices at /invoices")
    + scripts.times(6, "bill")
    + scripts.five("bill, >Payment details at /billing")
    + scripts.five("bill, dark mode")
  for number, script in visits { send_visit(number.zero_pad(2), script) }
}

const bill_lookup = """
  # What readers did with this phrase
  23 visits: 5 answered, 18 failed
  visits  what they did
       7  searched invoice
       5  searched dark mode
       5  stayed on /billing

  """

test "a lookup matches a whole phrase, in the visits that have gone quiet" {
  with_server(() => {
    send_billing_visits()
    expect ask("lookup bill") == nothing_found

    scenarios.move_clock(31m)
    expect ask("lookup bill") == bill_lookup and ask("Lookup  BILL!") == bill_lookup
    expect ask("lookup invoice") == """
      # What readers did with this phrase
      7 visits: 7 answered, 0 failed
      visits  what they did
           7  stayed on /invoices

      """
    expect ask("lookup dark mode") == "{lookup_heading}5 visits: 0 answered, 5 failed\n"
    expect ask(" LOOKUP\tDark-Mode? ") == ask("lookup dark mode")
    for phrase in ["bills", "dark", "mode", "lookup bill", "all"] {
      expect ask("lookup {phrase}") == nothing_found
    }

    for line in ["lookup", "lookup ?!", "lookupbill"] { expect ask(line).starts_with("error: ") }
    expect not ask("all").contains(lookup_heading)
  })
}

test "a lookup changes no report and no verdict, and no verdict changes a lookup" {
  with_server(() => {
    send_billing_visits()
    scenarios.move_clock(31m)
    for line in ["accept bill = invoice", "ignore bill = dark mode", "reject bill = invoice"] {
      before = ["all", "verdicts", "export", "status"].map(command => ask(command))
      expect ask("lookup bill") == bill_lookup
      expect ask("lookup bill = invoice") == nothing_found
      expect ["all", "verdicts", "export", "status"].map(command => ask(command)) == before
      give([line])
    }

    expect ask("lookup bill") == bill_lookup
  })
}

test "lookups that race with a verdict and with new events give the same reply" {
  with_server(() => {
    send_billing_visits()
    scenarios.move_clock(31m)
    (replies, _, _) = simulate(
      only: [],
      () => tasks.all(
        () => tasks.map(["ann", "bo"], client => ask("lookup bill", client)),
        () => give(["accept bill = invoice"]),
        () => send_visit("new", "bill, invoice"),
      ),
    )
    expect replies.all(reply => reply == bill_lookup)
  })
}
