// The helpers that the tests in scenes/ share. Those run the real main on a simulated network, disk
// and clock.
import runtime
import tasks
import server/scenarios {
  checkpoint, close, count_files_containing, count_writes_containing, day, kill, power_loss,
  set_disk_fault, start, wait, write_bytes,
}
import ./offers { terms_text }
import ./samples { Sample }
import ./words { Side }

with scenarios

// ## The server

pub const office_token = "0123456789abcdef0123456789abcdef"

pub fn with_server(token: Str = office_token, scenario: fn()) {
  settings = ["--listen", "127.0.0.1:8090", "OFFICE_TOKEN={token}"]
  scenarios.run(main, settings: settings, scenario)
}

// ## Sending and receiving

// Sends a line on the named connection, which stays open, and returns the lines that arrive.
pub fn send(connection: Str, line: Str) -> Text {
  write_bytes(connection, "{line}\n", 10s).bytes().utf8_lossy().trim_end()
}

pub fn receive(connection: Str) -> Text {
  write_bytes(connection, "", 1s).bytes().utf8_lossy().trim_end()
}

// Sends a line without waiting for a reply. It reads only what has already arrived.
pub fn post(connection: Str, line: Str) { _ = write_bytes(connection, "{line}\n", 0s) }

// Returns whether the line gets just this reply, and the connection is then closed.
pub fn is_last_reply(connection: Str, line: Str, expected: Str) -> Bool {
  reply = write_bytes(connection, "{line}\n", 10s)
  reply.bytes().utf8_lossy() == "{expected}\n" and reply.is_closed()
}

// ## Signing in

pub fn sign_in_office(connection: Str) { expect send(connection, "OFFICE {office_token}") == "OK" }

// Returns the inventor's invitation and the company's.
pub fn open(name: Str) -> (Text, Text) {
  reply = send("office", "OPEN {name}")
  ["OK", "inventor", inventor, "company", company] =
    reply.words().list() else panic("the introduction wasn't opened")
  (inventor, company)
}

// Returns the key.
pub fn accept(connection: Str, invitation: Str) -> Text {
  reply = send(connection, "ACCEPT {invitation}")
  reply.strip_prefix("OK ") else panic("the invitation was refused")
}

// Opens an introduction, and joins it on these two connections, which have then read its first two
// events. Returns the inventor's key and the company's.
pub fn introduce(name: Str, inventor: Str, company: Str) -> (Text, Text) {
  invitations = open(name)
  keys = (accept(inventor, invitations.0), accept(company, invitations.1))
  expect send(inventor, "JOIN {keys.0}") == "OK inventor\nEVENT 1 JOINED inventor"
  expect send(company, "JOIN {keys.1} AFTER 1") == "OK company\nEVENT 2 JOINED company"
  expect receive(inventor) == "EVENT 2 JOINED company"
  keys
}

// Returns the pass.
pub fn appoint(name: Str, side: Side) -> Text {
  reply = send("office", "APPOINT {name} {side.name}")
  reply.strip_prefix("OK ") else panic("no referee was appointed")
}

// Appoints a referee, who signs in on this connection. Returns the pass.
pub fn engage(connection: Str, name: Str, side: Side) -> Text {
  pass = appoint(name, side)
  expect send(connection, "REFEREE {pass}") == "OK {name} {side.name}"
  pass
}

// ## The usual scene

pub data Secrets { ann_key: Text, acme_key: Text, lab_pass: Text, audit_pass: Text }

// Runs `scenario` in the introduction c, which has two events. Each party is signed in on a
// connection of its own: "office", the inventor "ann" and her referee "lab", and the company "acme"
// and its referee "audit".
pub fn with_introduction(scenario: fn(Secrets)) {
  with_server(() => {
    sign_in_office("office")
    (ann_key, acme_key) = introduce("c", "ann", "acme")
    (lab_pass, audit_pass) = (engage("lab", "c", :inventor), engage("audit", "c", :company))
    scenario(Secrets { ann_key, acme_key, lab_pass, audit_pass })
  })
}

pub fn caller_for(side: Side) -> Str {
  if side is :inventor { "ann" } else { "acme" }
}

pub fn referee_for(side: Side) -> Str {
  if side is :inventor { "lab" } else { "audit" }
}

// Returns the facts that have been revealed, as a new connection with this key is told them.
pub fn revealed(connection: Str, key: Str) -> List<Text> {
  transcript = send(connection, "JOIN {key}")
  expect transcript.starts_with("OK ")
  transcript.lines().filter_map(line => line.cut_text(" REVEALED ").1.map(fact => Text(fact)))
}

pub const both_names: List<Text> = ["company name = Acme", "inventor name = Ann Lee"]

// Event 5 reveals Acme's budget, and event 6 Ann's results. Both have been sent all six.
pub fn exchange(inventor: Str, company: Str) {
  _ = send(inventor, "OFFER results FOR budget = 91% yield")
  expect send(company, "OFFER budget FOR results = $250,000")
    .ends_with("EVENT 6 REVEALED inventor results = 91% yield")
  expect receive(inventor).contains("EVENT 5 REVEALED company budget = $250,000")
}

// The company's junk doesn't buy the results, and its vouched budget does, in events 7 and 8.
pub fn vouched_exchange() {
  _ = send("ann", "OFFER results FOR budget! = 91% yield")
  expect send("acme", "OFFER budget FREE = n/a") == """
    EVENT 3 OFFERED inventor results FOR budget!
    OK
    EVENT 4 OFFERED company budget FREE
    EVENT 5 REVEALED company budget = n/a
    """
  expect receive("ann").ends_with("EVENT 5 REVEALED company budget = n/a")
  expect send("ann", "WHY") == "OK 1\nMISSING inventor results NEEDS budget!"

  offer = "OFFER budget! FOR results = $250,000"
  expect send("acme", offer) == "ERR unvouched"
  expect send("audit", "VOUCH budget = $250,000") == "OK"
  events = """
    EVENT 6 OFFERED company budget! FOR results
    EVENT 7 REVEALED company budget! = $250,000
    EVENT 8 REVEALED inventor results = 91% yield
    """
  expect send("acme", offer) == "OK\n{events}"
  expect receive("ann") == events
}

pub fn offer_line(sample: Sample, value: Str) -> Text {
  "OFFER {sample.letter.text} {terms_text(sample.terms())} = {value}"
}

// Returns the line that a referee has to send before this fact can be offered, if there is one.
pub fn vouch_for(fact: Str, value: Str) -> Text? { "VOUCH {try fact.strip_suffix("!")} = {value}" }

pub fn vouch_for_budget() { expect send("audit", "VOUCH budget = $100") == "OK" }

pub const offer_budget = "OFFER budget! FREE = $100"

// Acme's budget of $100, which its referee has vouched for, waits for the results as event 3.
pub fn deposit_budget() {
  vouch_for_budget()
  expect send("acme", "OFFER budget! FOR results = $100").starts_with("OK")
  expect receive("ann") == "EVENT 3 OFFERED company budget! FOR results"
}

pub const budget_withdrawn = "EVENT 4 WITHDREW company budget!"

// ## Scenes that have no file yet

test "the office opens an introduction once, and it survives a power failure" {
  with_server(() => {
    sign_in_office("office")
    (inventor, company) = open("c")
    expect inventor.size == 32 and inventor != company
    expect send("office", "OPEN Case") == "ERR bad_name"
    expect send("office", "OPEN") == "ERR bad_syntax"

    power_loss()
    start([])
    sign_in_office("later")
    expect send("later", "OPEN c") == "ERR exists"
  })
}

test "of two clerks who open the same name at once, one succeeds" {
  with_server(() => {
    for clerk in ["a", "b"] { sign_in_office(clerk) }
    replies = simulate(only: [], () => tasks.map(["a", "b"], clerk => send(clerk, "OPEN c")))
    expect replies.count(reply => reply.starts_with("OK ")) == 1
    expect replies.has("ERR exists")
  })
}

test "on a full disk an offer reveals nothing, and a caller can still join and read" {
  with_introduction(given => {
    _ = send("ann", "OFFER name FOR name = Ann Lee")
    _ = receive("acme")
    set_disk_fault(:full)
    expect is_last_reply("acme", "OFFER name FOR name = Acme", "ERR down")
    expect receive("ann") == ""
    expect revealed("acme-later", given.acme_key) == []
    expect send("ann", "WHY") == "OK 1\nMISSING inventor name NEEDS name"

    // This fake disk refuses every write, so state.tests tries the store's reserve for removals.
    set_disk_fault(:ok)
    wait(1m)
    expect send("ann", "WITHDRAW name") == "OK\nEVENT 4 WITHDREW inventor name"
  })
}

test "a caller can confirm any event that has happened, and that adds no event" {
  with_introduction(_ => {
    exchange("ann", "acme")
    for number in [6, 2, 0] { expect send("ann", "GOT {number}") == "OK" }
    expect send("acme", "GOT 5") == "OK"
    for line in ["GOT 7", "GOT 99999999999999999999"] { expect send("acme", line) == "ERR missing" }
    for line in ["GOT", "GOT x", "GOT -1", "GOT +1", "GOT 1 2"] {
      expect send("acme", line) == "ERR bad_syntax"
    }

    expect receive("ann") == ""
  })
}

test "the highest number counts, from any connection and after a kill, and joining confirms nothing" {
  with_introduction(given => {
    exchange("ann", "acme")
    expect send("ann", "GOT 6\nGOT 2") == "OK\nOK"
    expect send("ann's phone", "JOIN {given.ann_key} AFTER 6\nGOT 1") == "OK inventor\nOK"
    expect send("acme", "GOT 5\nGOT 7") == "OK\nERR missing"

    kill()
    start([])
    expect send("acme-later", "JOIN {given.acme_key} AFTER 6") == "OK company"
    sign_in_office("later")
    expect send("later", "CLOSE c") == "ERR unread company"
  })
}

test "a caller can confirm on several connections at once" {
  with_introduction(given => {
    exchange("ann", "acme")
    _ = simulate(only: [], () => tasks.map([2, 5, 4], number => {
      send("connection {number}", "JOIN {given.ann_key} AFTER 6\nGOT {number}")
    }))

    expect send("office", "CLOSE c") == "ERR unread company"
  })
}

test "whatever fails, a GOT that was answered is kept, and confirms nothing for the other caller" {
  with_introduction(_ => {
    exchange("ann", "acme")
    reply = simulate(() => send("ann", "GOT 6"))

    sign_in_office("later")
    refusal = send("later", "CLOSE c")
    expect refusal == "ERR unread company"
      or (refusal == "ERR unread inventor company" and reply != "OK")
  })
}

test "closing waits for a caller who was away during the exchange" {
  with_introduction(given => {
    _ = send("ann", "OFFER results FOR budget = 91% yield")
    close("ann")
    _ = send("acme", "OFFER budget FOR results = $250,000")
    expect send("office", "CLOSE c") == "ERR unread inventor company"
    expect send("acme", "GOT 6") == "OK"
    expect send("office", "CLOSE c") == "ERR unread inventor"

    transcript = send("ann", "JOIN {given.ann_key}")
    expect transcript.count("EVENT") == 6 and transcript.contains("budget = $250,000")
    expect send("ann", "GOT 5") == "OK"
    expect send("office", "CLOSE c") == "OK"
  })
}

test "closing ends an introduction for both callers, and leaves the others alone" {
  with_introduction(given => {
    _ = introduce("c2", "bob", "bolt")
    expect send("office", "CLOSE c") == "OK"
    for caller in ["ann", "acme"] { expect receive(caller) == "BYE closed" }
    expect is_last_reply("ann-again", "JOIN {given.ann_key}", "ERR denied")
    expect send("office", "CLOSE c") == "ERR missing"
    expect send("bob", "SAY hello") == "OK\nEVENT 3 SAID inventor hello"
  })
}

test "closing waits for a free fact too, but not for a message or the caller's own fact" {
  with_introduction(_ => {
    exchange("ann", "acme")
    for caller in ["ann", "acme"] { expect send(caller, "GOT 6") == "OK" }
    expect send("acme", "OFFER name FREE = Acme").ends_with("EVENT 8 REVEALED company name = Acme")
    expect send("office", "CLOSE c") == "ERR unread inventor"
    expect send("ann", "GOT 8\nSAY thanks").ends_with("OK\nOK\nEVENT 9 SAID inventor thanks")
    expect send("office", "CLOSE c") == "OK"
  })
}

test "chat and hidden facts needn't be confirmed, whatever is unread in another introduction" {
  with_introduction(_ => {
    _ = introduce("c2", "bob", "bolt")
    exchange("bob", "bolt")
    _ = send("ann", "SAY hello\nOFFER name FOR name = Ann Lee")
    _ = send("acme", "SAY hello\nOFFER budget FOR results = $250,000")
    expect send("office", "CLOSE c") == "OK"
  })
}

test "an introduction that reuses a name starts with nothing confirmed" {
  with_introduction(_ => {
    exchange("ann", "acme")
    for caller in ["ann", "acme"] { expect send(caller, "GOT 6") == "OK" }
    expect send("office", "CLOSE c") == "OK"

    _ = introduce("c", "bob", "bolt")
    exchange("bob", "bolt")
    expect send("office", "CLOSE c") == "ERR unread inventor company"
  })
}

test "an exchange that races with a close either stops the close or never happens" {
  with_introduction(given => {
    _ = send("ann", "OFFER name FOR name = Ann Lee")
    close("ann")
    _ = receive("acme")
    set_disk_fault(each(:ok, :slow(2s)))
    (heard, reply) = simulate(
      only: [],
      () => tasks.all(
        () => send("acme", "OFFER name FOR name = Acme"),
        () => send("office", "CLOSE c"),
      ),
    )
    if reply == "OK" {
      expect heard + receive("acme") == "BYE closed" or heard == "ERR denied"
    } else {
      expect reply == "ERR unread inventor company" and revealed("ann", given.ann_key) == both_names
    }
  })
}

test "ANYWAY closes an introduction whatever is unconfirmed" {
  with_introduction(given => {
    exchange("ann", "acme")
    for line in ["CLOSE c NOW", "CLOSE c ANYWAY NOW"] {
      expect send("office", line) == "ERR bad_syntax"
    }

    expect send("office", "CLOSE d ANYWAY") == "ERR missing"
    expect send("office", "CLOSE c ANYWAY") == "OK"
    for caller in ["ann", "acme"] { expect receive(caller) == "BYE closed" }
    for key in [given.ann_key, given.acme_key] {
      expect is_last_reply(key, "JOIN {key}", "ERR denied")
    }
  })
}

test "an introduction that reuses a name has none of the old one's facts or callers" {
  with_introduction(given => {
    _ = send("ann", "OFFER name FOR name = Ann Lee")
    _ = send("office", "CLOSE c")
    _ = introduce("c", "bob", "bolt")
    expect send("bolt", "OFFER name FREE = Bolt")
      == "OK\nEVENT 3 OFFERED company name FREE\nEVENT 4 REVEALED company name = Bolt"
    expect receive("ann") == "BYE closed"
    expect is_last_reply("ann-again", "JOIN {given.ann_key}", "ERR denied")
  })
}

test "an offer that races with a close doesn't reach the next introduction of that name" {
  with_introduction(_ => {
    (_, reply) = simulate(
      only: [],
      () => tasks.all(
        () => send("ann", "OFFER name FREE = Ann Lee"),
        () => send("office", "CLOSE c ANYWAY\nOPEN c"),
      ),
    )
    key = accept("bolt", reply.words().last() else panic("the office got no reply"))
    expect send("bolt", "JOIN {key}") == "OK company\nEVENT 1 JOINED company"
  })
}

test "what's withdrawn or closed is gone from the files a day later" {
  with_introduction(_ => {
    _ = send("ann", "OFFER name FOR name = Ann Lee")
    expect count_files_containing("Ann Lee") > 0
    (connection, line) = each(("ann", "WITHDRAW name"), ("office", "CLOSE c"))
    expect send(connection, line).starts_with("OK")
    wait(day)
    expect count_files_containing("Ann Lee") == 0
  })
}

test "what was removed before the disk filled is erased once there's room, even after a restart" {
  with_introduction(_ => {
    _ = send("ann", "OFFER name FOR name = Ann Lee")
    (connection, line) = each(("ann", "WITHDRAW name"), ("office", "CLOSE c"))
    expect send(connection, line).starts_with("OK")
    set_disk_fault(:full)
    wait(day)
    if each(false, true) {
      kill()
      start([])
    }

    set_disk_fault(:ok)
    wait(10m)
    expect count_files_containing("Ann Lee") == 0
  })
}

test "while memory is full, removals that come at once are each made or refused as usual" {
  with_introduction(_ => {
    deposit_budget()
    _ = introduce("c2", "bob", "bolt")
    exchange("bob", "bolt")
    _ = send("ann", "OFFER name FOR name = Ann Lee")
    sign_in_office("clerk")
    runtime.simulate_memory_shortage(true)
    expect is_last_reply("bob", "SAY hello", "ERR down")

    requests = [
      ("audit", "RETRACT budget"),
      ("ann", "WITHDRAW name"),
      ("bolt", "WITHDRAW budget"),
      ("clerk", "CLOSE c2"),
    ]
    replies = simulate(only: [], () => tasks.map(requests, ((name, line)) => send(name, line)))
    expect replies[0] == "OK" and replies[1].lines().has("OK")
    expect replies[2..] == ["ERR revealed", "ERR unread inventor company"]
    expect send("ann", "WHY").ends_with("OK 0")
    expect send("office", "CLOSE c2 ANYWAY") == "OK"
  })
}

test "while memory is full, a caller can join alone, and no earlier withdrawal comes after that" {
  with_introduction(given => {
    _ = send("ann", "OFFER name FOR name = Ann Lee")
    _ = open("c2")
    runtime.simulate_memory_shortage(true)

    set_disk_fault(:slow(2s))
    post("office", "CLOSE c2")
    post("ann", "WITHDRAW name")
    at_once = send("alone", "JOIN {given.ann_key} ALONE")
    set_disk_fault(:ok)
    wait(1m)
    expect at_once.starts_with("OK inventor") and receive("alone") == ""
    expect receive("ann").starts_with("OK") == at_once.contains("WITHDREW")
  })
}

test "whatever fails while memory is full, a CLOSE that was answered is kept" {
  with_introduction(given => {
    runtime.simulate_memory_shortage(true)
    reply = simulate(() => send("office", "CLOSE c"))
    expect send("later", "JOIN {given.ann_key}") == "ERR denied" or reply != "OK"
  })
}

test "closing ends an introduction's passes, and no other's" {
  with_introduction(given => {
    _ = open("c2")
    kept = appoint("c2", :company)
    expect send("office", "CLOSE c") == "OK"
    _ = open("c")
    for pass in [given.lab_pass, given.audit_pass] {
      expect is_last_reply(pass, "REFEREE {pass}", "ERR denied")
    }

    expect send("bolt's audit", "REFEREE {kept}") == "OK c2 company"
  })
}

test "closing waits for a vouched fact too, and erases the passes and what was vouched for" {
  with_introduction(given => {
    vouched_exchange()
    expect send("ann", "GOT 5") == "OK" and send("acme", "GOT 8") == "OK"
    expect send("office", "CLOSE c") == "ERR unread inventor"
    expect send("ann", "GOT 7") == "OK"
    expect send("office", "CLOSE c") == "OK"

    _ = introduce("c", "bob", "bolt")
    for pass in [given.lab_pass, given.audit_pass] {
      expect is_last_reply(pass, "REFEREE {pass}", "ERR denied")
    }

    expect send("bolt", "OFFER budget! FREE = $250,000") == "ERR unvouched"
  })
}

test "a vouched value reaches the files only by an offer, and leaves them after a withdrawal" {
  with_introduction(_ => {
    began = checkpoint()
    _ = send("audit", "VOUCH budget = $250,000")
    expect count_writes_containing("$250,000") == 0
    _ = send("acme", "OFFER budget! FOR results = $250,000")
    expect count_files_containing("$250,000") > 0
    expect send("acme", "WITHDRAW budget!").starts_with("OK")
    wait(day)
    expect count_files_containing("$250,000") == 0 and not began.was_logged("$250,000")
  })
}

test "the names that were vouched for are gone from the files a day after they're dropped" {
  with_introduction(_ => {
    _ = send("audit", "VOUCH takeover-plan = x")
    expect count_files_containing("takeover-plan") > 0
    expect send("office", each("CLOSE c", "APPOINT c company")).starts_with("OK")
    wait(day)
    expect count_files_containing("takeover-plan") == 0
  })
}

test "a retracted value is gone from the files a day later" {
  with_introduction(_ => {
    _ = send("audit", "VOUCH budget = $2,500,000")
    _ = send("acme", "OFFER budget! FOR results = $2,500,000")
    expect count_files_containing("$2,500,000") > 0
    expect send("audit", "RETRACT budget") == "OK"
    wait(day)
    expect count_files_containing("$2,500,000") == 0
  })
}
