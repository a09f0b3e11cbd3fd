// The helpers that the tests in scenes/ share. Those run the real main on a simulated network, disk
// and clock.
import runtime
import tasks
import server/scenarios {
  checkpoint, close, count_files_containing, count_writes_containing, day, kill, power_loss,
  set_disk_fault, start, wait, write_bytes,
}
import ./offers { terms_text }
import ./samples { Sample }
import ./words { Side }

with scenarios

// ## The server

pub const office_token = "0123456789abcdef0123456789abcdef"

pub fn with_server(token: Str = office_token, scenario: fn()) {
  settings = ["--listen", "127.0.0.1:8090", "OFFICE_TOKEN={token}"]
  scenarios.run(main, settings: settings, scenario)
}

// ## Sending and receiving

// Sends a line on the named connection, which stays open, and returns the lines that arrive.
pub fn send(connection: Str, line: Str) -> Text {
  write_bytes(connection, "{line}\n", 10s).bytes().utf8_lossy().trim_end()
}

pub fn receive(connection: Str) -> Text {
  write_bytes(connection, "", 1s).bytes().utf8_lossy().trim_end()
}

// Sends a line without waiting for a reply. It reads only what has already arrived.
pub fn post(connection: Str, line: Str) { _ = write_bytes(connection, "{line}\n", 0s) }

// Returns whether the line gets just this reply, and the connection is then closed.
pub fn is_last_reply(connection: Str, line: Str, expected: Str) -> Bool {
  reply = write_bytes(connection, "{line}\n", 10s)
  reply.bytes().utf8_lossy() == "{expected}\n" and reply.is_closed()
}

// ## Signing in

pub fn sign_in_office(connection: Str) { expect send(connection, "OFFICE {office_token}") == "OK" }

// Returns the inventor's invitation and the company's.
pub fn open(name: Str) -> (Text, Text) {
  reply = send("office", "OPEN {name}")
  ["OK", "inventor", inventor, "company", company] =
    reply.words().list() else panic("the introduction wasn't opened")
  (inventor, company)
}

// Returns the key.
pub fn accept(connection: Str, invitation: Str) -> Text {
  reply = send(connection, "ACCEPT {invitation}")
  reply.strip_prefix("OK ") else panic("the invitation was refused")
}

// Opens an introduction, and joins it on these two connections, which have then read its first two
// events. Returns the inventor's key and the company's.
pub fn introduce(name: Str, inventor: Str, company: Str) -> (Text, Text) {
  invitations = open(name)
  keys = (accept(inventor, invitations.0), accept(company, invitations.1))
  expect send(inventor, "JOIN {keys.0}") == "OK inventor\nEVENT 1 JOINED inventor"
  expect send(company, "JOIN {keys.1} AFTER 1") == "OK company\nEVENT 2 JOINED company"
  expect receive(inventor) == "EVENT 2 JOINED company"
  keys
}

// Returns the pass.
pub fn appoint(name: Str, side: Side) -> Text {
  reply = send("office", "APPOINT {name} {side.name}")
  reply.strip_prefix("OK ") else panic("no referee was appointed")
}

// Appoints a referee, who signs in on this connection. Returns the pass.
pub fn engage(connection: Str, name: Str, side: Side) -> Text {
  pass = appoint(name, side)
  expect send(connection, "REFEREE {pass}") == "OK {name} {side.name}"
  pass
}

// ## The usual scene

pub data Secrets { ann_key: Text, acme_key: Text, lab_pass: Text, audit_pass: Text }

// Runs `scenario` in the introduction c, which has two events. Each party is signed in on a
// connection of its own: "office", the inventor "ann" and her referee "lab", and the company "acme"
// and its referee "audit".
pub fn with_introduction(scenario: fn(Secrets)) {
  with_server(() => {
    sign_in_office("office")
    (ann_key, acme_key) = introduce("c", "ann", "acme")
    (lab_pass, audit_pass) = (engage("lab", "c", :inventor), engage("audit", "c", :company))
    scenario(Secrets { ann_key, acme_key, lab_pass, audit_pass })
  })
}

pub fn caller_for(side: Side) -> Str {
  if side is :inventor { "ann" } else { "acme" }
}

pub fn referee_for(side: Side) -> Str {
  if side is :inventor { "lab" } else { "audit" }
}

// Returns the facts that have been revealed, as a new connection with this key is told them.
pub fn revealed(connection: Str, key: Str) -> List<Text> {
  transcript = send(connection, "JOIN {key}")
  expect transcript.starts_with("OK ")
  transcript.lines().filter_map(line => line.cut_text(" REVEALED ").1.map(fact => Text(fact)))
}

pub const both_names: List<Text> = ["company name = Acme", "inventor name = Ann Lee"]

// Event 5 reveals Acme's budget, and event 6 Ann's results. Both have been sent all six.
pub fn exchange(inventor: Str, company: Str) {
  _ = send(inventor, "OFFER results FOR budget = 91% yield")
  expect send(company, "OFFER budget FOR results = $250,000")
    .ends_with("EVENT 6 REVEALED inventor results = 91% yield")
  expect receive(inventor).contains("EVENT 5 REVEALED company budget = $250,000")
}

// The company's junk doesn't buy the results, and its vouched budget does, in events 7 and 8.
pub fn vouched_exchange() {
  _ = send("ann", "OFFER results FOR budget! = 91% yield")
  expect send("acme", "OFFER budget FREE = n/a") == """
    EVENT 3 OFFERED inventor results FOR budget!
    OK
    EVENT 4 OFFERED company budget FREE
    EVENT 5 REVEALED company budget = n/a
    """
  expect receive("ann").ends_with("EVENT 5 REVEALED company budget = n/a")
  expect send("ann", "WHY") == "OK 1\nMISSING inventor results NEEDS budget!"

  offer = "OFFER budget! FOR results = $250,000"
  expect send("acme", offer) == "ERR unvouched"
  expect send("audit", "VOUCH budget = $250,000") == "OK"
  events = """
    EVENT 6 OFFERED company budget! FOR results
    EVENT 7 REVEALED company budget! = $250,000
    EVENT 8 REVEALED inventor results = 91% yield
    """
  expect send("acme", offer) == "OK\n{events}"
  expect receive("ann") == events
}

pub fn offer_line(sample: Sample, value: Str) -> Text {
  "OFFER {sample.letter.text} {terms_text(sample.terms())} = {value}"
}

// Returns the line that a referee has to send before this fact can be offered, if there is one.
pub fn vouch_for(fact: Str, value: Str) -> Text? { "VOUCH {try fact.strip_suffix("!")} = {value}" }

pub fn vouch_for_budget() { expect send("audit", "VOUCH budget = $100") == "OK" }

pub const offer_budget = "OFFER budget! FREE = $100"

// Acme's budget of $100, which its referee has vouched for, waits for the results as event 3.
pub fn deposit_budget() {
  vouch_for_budget()
  expect send("acme", "OFFER budget! FOR results = $100").starts_with("OK")
  expect receive("ann") == "EVENT 3 OFFERED company budget! FOR results"
}

pub const budget_withdrawn = "EVENT 4 WITHDREW company budget!"

// ## Scenes that have no file yet

test "the office opens an introduction once, and it survives a power failure" {
  with_server(() => {
    sign_in_office("office")
    (inventor, company) = open("c")
    expect inventor.size == 32 and inventor != company
    expect send("office", "OPEN Case") == "ERR bad_name"
    expect send("office", "OPEN") == "ERR bad_syntax"

    power_loss()
    start([])
    sign_in_office("later")
    expect send("later", "OPEN c") == "ERR exists"
  })
}

test "of two clerks who open the same name at once, one succeeds" {
  with_server(() => {
    for clerk in ["a", "b"] { sign_in_office(clerk) }
    replies = simulate(only: [], () => tasks.map(["a", "b"], clerk => send(clerk, "OPEN c")))
    expect replies.count(reply => reply.starts_with("OK ")) == 1
    expect replies.has("ERR exists")
  })
}

test "on a full disk an offer reveals nothing, and a caller can still join and read" {
  with_introduction(given => {
    _ = send("ann", "OFFER name FOR name = Ann Lee")
    _ = receive("acme")
    set_disk_fault(:full)
    expect is_last_reply("acme", "OFFER name FOR name = Acme", "ERR down")
    expect receive("ann") == ""
    expect revealed("acme-later", given.acme_key) == []
    expect send("ann", "WHY") == "OK 1\nMISSING inventor name NEEDS name"

    // This fake disk refuses every write, so state.tests tries the store's reserve for removals.
    set_disk_fault(:ok)
    wait(1m)
    expect send("ann", "WITHDRAW name") == "OK\nEVENT 4 WITHDREW inventor name"
  })
}

test "a caller can confirm any event that has happened, and that adds no event" {
  with_introduction(_ => {
    exchange("ann", "acme")
    for number in [6, 2, 0] { expect send("ann", "GOT {number}") == "OK" }
    expect send("acme", "GOT 5") == "OK"
    for line in ["GOT 7", "GOT 99999999999999999999"] { expect send("acme", line) == "ERR missing" }
    for line in ["GOT", "GOT x", "GOT -1", "GOT +1", "GOT 1 2"] {
      expect send("acme", line) == "ERR bad_syntax"
    }

    expect receive("ann") == ""
  })
}

test "the highest number counts, from any connection and after a kill, and joining confirms nothing" {
  with_introduction(given => {
    exchange("ann", "acme")
    expect send("ann", "GOT 6\nGOT 2") == "OK\nOK"
    expect send("ann's phone", "JOIN {given.ann_key} AFTER 6\nGOT 1") == "OK inventor\nOK"
    expect send("acme", "GOT 5\nGOT 7") == "OK\nERR missing"

    kill()
    start([])
    expect send("acme-later", "JOIN {given.acme_key} AFTER 6") == "OK company"
    sign_in_office("later")
    expect send("later", "CLOSE c") == "ERR unread company"
  })
}

test "a caller can confirm on several connections at once" {
  with_introduction(given => {
    exchange("ann", "acme")
    _ = simulate(only: [], () => tasks.map([2, 5, 4], number => {
      send("connection {number}", "JOIN {given.ann_key} AFTER 6\nGOT {number}")
    }))

    expect send("office", "CLOSE c") == "ERR unread company"
  })
}

test "whatever fails, a GOT that was answered is kept, and confirms nothing for the other caller" {
  with_introduction(_ => {
    exchange("ann", "acme")
    reply = simulate(() => send("ann", "GOT 6"))

    sign_in_office("later")
    refusal = send("later", "CLOSE c")
    expect refusal == "ERR unread company"
      or (refusal == "ERR unread inventor company" and reply != "OK")
  })
}

test "closing waits for a caller who was away during the exchange" {
  with_introduction(given => {
    _ = send("ann", "OFFER results FOR budget = 91% yield")
    close("ann")
    _ = send("acme", "OFFER budget FOR results = $250,000")
    expect send("office", "CLOSE c") == "ERR unread inventor company"
    expect send("acme", "GOT 6") == "OK"
    expect send("office", "CLOSE c") == "ERR unread inventor"

    transcript = send("ann", "JOIN {given.ann_key}")
    expect transcript.count("EVENT") == 6 and transcript.contains("budget = $250,000")
    expect send("ann", "GOT 5") == "OK"
    expect send("office", "CLOSE c") == "OK"
  })
}

test "closing ends an introduction for both callers, and leaves the others alone" {
  with_introduction(given => {
    _ = introduce("c2", "bob", "bolt")
    expect send("office", "CLOSE c") == "OK"
    for caller in ["ann", "acme"] { expect receive(caller) == "BYE closed" }
    expect is_last_reply("ann-again", "JOIN {given.ann_key}", "ERR denied")
    expect send("office", "CLOSE c") == "ERR missing"
    expect send("bob", "SAY hello") == "OK\nEVENT 3 SAID inventor hello"
  })
}

test "closing waits for a free fact too, but not for a message or the caller's own fact" {
  with_introduction(_ => {
    exchange("ann", "acme")
    for caller in ["ann", "acme"] { expect send(caller, "GOT 6") == "OK" }
    expect send("acme", "OFFER name FREE = Acme").ends_with("EVENT 8 REVEALED company name = Acme")
    expect send("office", "CLOSE c") == "ERR unread inventor"
    expect send("ann", "GOT 8\nSAY thanks").ends_with("OK\nOK\nEVENT 9 SAID inventor thanks")
    expect send("office", "CLOSE c") == "OK"
  })
}

test "chat and hidden facts needn't be confirmed, whatever is unread in another introduction" {
  with_introduction(_ => {
    _ = introduce("c2", "bob", "bolt")
    exchange("bob", "bolt")
    _ = send("ann", "SAY hello\nOFFER name FOR name = Ann Lee")
    _ = send("acme", "SAY hello\nOFFER budget FOR results = $250,000")
    expect send("office", "CLOSE c") == "OK"
  })
}

test "an introduction that reuses a name starts with nothing confirmed" {
  with_introduction(_ => {
    exchange("ann", "acme")
    for caller in ["ann", "acme"] { expect send(caller, "GOT 6") == "OK" }
    expect send("office", "CLOSE c") == "OK"

    _ = introduce("c", "bob", "bolt")
    exchange("bob", "bolt")
    expect send("office", "CLOSE c") == "ERR unread inventor company"
  })
}

test "an exchange that races with a close either stops the close or never happens" {
  with_introduction(given => {
    _ = send("ann", "OFFER name FOR name = Ann Lee")
    close("ann")
    _ = receive("acme")
    set_disk_fault(each(:ok, :slow(2s)))
    (heard, reply) = simulate(
      only: [],
      () => tasks.all(
        () => send("acme", "OFFER name FOR name = Acme"),
        () => send("office", "CLOSE c"),
      ),
    )
    if reply == "OK" {
      expect heard + receive("acme") == "BYE closed" or heard == "ERR denied"
    } else {
      expect reply == "ERR unread inventor company" and revealed("ann", given.ann_key) == both_names
    }
  })
}

test "ANYWAY closes an introduction whatever is unconfirmed" {
  with_introduction(given => {
    exchange("ann", "acme")
    for line in ["CLOSE c NOW", "CLOSE c ANYWAY NOW"] {
      expect send("office", line) == "ERR bad_syntax"
    }

    expect send("office", "CLOSE d ANYWAY") == "ERR missing"
    expect send("office", "CLOSE c ANYWAY") == "OK"
    for caller in ["ann", "acme"] { expect receive(caller) == "BYE closed" }
    for key in [given.ann_key, given.acme_key] {
      expect is_last_reply(key, "JOIN {key}", "ERR denied")
    }
  })
}

test "an introduction that reuses a name has none of the old one's facts or callers" {
  with_introduction(given => {
    _ = send("ann", "OFFER name FOR name = Ann Lee")
    _ = send("office", "CLOSE c")
    _ = introduce("c", "bob", "bolt")
    expect send("bolt", "OFFER name FREE = Bolt")
      == "OK\nEVENT 3 OFFERED company name FREE\nEVENT 4 REVEALED company name = Bolt"
    expect receive("ann") == "BYE closed"
    expect is_last_reply("ann-again", "JOIN {given.ann_key}", "ERR denied")
  })
}

test "an offer that races with a close doesn't reach the next introduction of that name" {
  with_introduction(_ => {
    (_, reply) = simulate(
      only: [],
      () => tasks.all(
        () => send("ann", "OFFER name FREE = Ann Lee"),
        () => send("office", "CLOSE c ANYWAY\nOPEN c"),
      ),
    )
    key = accept("bolt", reply.words().last() else panic("the office got no reply"))
    expect send("bolt", "JOIN {key}") == "OK company\nEVENT 1 JOINED company"
  })
}

test "what's withdrawn or closed is gone from the files a day later" {
  with_introduction(_ => {
    _ = send("ann", "OFFER name FOR name = Ann Lee")
    expect count_files_containing("Ann Lee") > 0
    (connection, line) = each(("ann", "WITHDRAW name"), ("office", "CLOSE c"))
    expect send(connection, line).starts_with("OK")
    wait(day)
    expect count_files_containing("Ann Lee") == 0
  })
}

test "what was removed before the disk filled is erased once there's room, even after a restart" {
  with_introduction(_ => {
    _ = send("ann", "OFFER name FOR name = Ann Lee")
    (connection, line) = each(("ann", "WITHDRAW name"), ("office", "CLOSE c"))
    expect send(connection, line).starts_with("OK")
    set_disk_fault(:full)
    wait(day)
    if each(false, true) {
      kill()
      start([])
    }

    set_disk_fault(:ok)
    wait(10m)
    expect count_files_containing("Ann Lee") == 0
  })
}

test "while memory is full, removals that come at once are each made or refused as usual" {
  with_introduction(_ => {
    deposit_budget()
    _ = introduce("c2", "bob", "bolt")
    exchange("bob", "bolt")
    _ = send("ann", "OFFER name FOR name = Ann Lee")
    sign_in_office("clerk")
    runtime.simulate_memory_shortage(true)
    expect is_last_reply("bob", "SAY hello", "ERR down")

    requests = [
      ("audit", "RETRACT budget"),
      ("ann", "WITHDRAW name"),
      ("bolt", "WITHDRAW budget"),
      ("clerk", "CLOSE c2"),
    ]
    replies = simulate(only: [], () => tasks.map(requests, ((name, line)) => send(name, line)))
    expect replies[0] == "OK" and replies[1].lines().has("OK")
    expect replies[2..] == ["ERR revealed", "ERR unread inventor company"]
    expect send("ann", "WHY").ends_with("OK 0")
    expect send("office", "CLOSE c2 ANYWAY") == "OK"
  })
}

test "while memory is full, a caller can join alone, and no earlier withdrawal comes after that" {
  with_introduction(given => {
    _ = send("ann", "OFFER name FOR name = Ann Lee")
    _ = open("c2")
    runtime.simulate_memory_shortage(true)

    set_disk_fault(:slow(2s))
    post("office", "CLOSE c2")
    post("ann", "WITHDRAW name")
    at_once = send("alone", "JOIN {given.ann_key} ALONE")
    set_disk_fault(:ok)
    wait(1m)
    expect at_once.starts_with("OK inventor") and receive("alone") == ""
    expect receive("ann").starts_with("OK") == at_once.contains("WITHDREW")
  })
}

test "whatever fails while memory is full, a CLOSE that was answered is kept" {
  with_introduction(given => {
    runtime.simulate_memory_shortage(true)
    reply = simulate(() => send("office", "CLOSE c"))
    expect send("later", "JOIN {given.ann_key}") == "ERR denied" or reply != "OK"
  })
}

test "the office can appoint referees before anyone has joined, and that adds no event" {
  with_server(() => {
    sign_in_office("office")
    (invitation, _) = open("c")
    (lab, audit) = (engage("lab", "c", :inventor), engage("audit", "c", :company))
    expect lab.size == 32 and lab != audit
    expect send("office", "APPOINT d company") == "ERR missing"
    expect send("office", "APPOINT c! company") == "ERR bad_name"
    for line in ["APPOINT c judge", "APPOINT d judge", "APPOINT c", "APPOINT c company now"] {
      expect send("office", line) == "ERR bad_syntax"
    }

    expect send("ann", "JOIN {accept("ann", invitation)}") == "OK inventor\nEVENT 1 JOINED inventor"
    for referee in ["lab", "audit"] { expect receive(referee) == "" }
  })
}

test "of two clerks who appoint at once, just one is left with a pass that works" {
  with_introduction(_ => {
    for clerk in ["a", "b"] { sign_in_office(clerk) }
    replies = simulate(only: [], () => tasks.map(["a", "b"], it => send(it, "APPOINT c company")))
    greetings = replies.map(reply => send(reply, reply.replace("OK", "REFEREE")))
    expect greetings.sorted() == ["ERR denied", "OK c company"]
  })
}

test "closing ends an introduction's passes, and no other's" {
  with_introduction(given => {
    _ = open("c2")
    kept = appoint("c2", :company)
    expect send("office", "CLOSE c") == "OK"
    _ = open("c")
    for pass in [given.lab_pass, given.audit_pass] {
      expect is_last_reply(pass, "REFEREE {pass}", "ERR denied")
    }

    expect send("bolt's audit", "REFEREE {kept}") == "OK c2 company"
  })
}

test "a referee can vouch for 64 names, and then only change those, and nobody hears of it" {
  with_introduction(_ => {
    for n in 0..64 { expect send("audit", "VOUCH fact-{n} = x") == "OK" }
    expect send("audit", "VOUCH more = x") == "ERR too_many_facts"
    expect send("audit", "VOUCH fact-0 = y") == "OK"
    expect send("audit", "VOUCH budget=x\nVOUCH budget! = x") == "ERR bad_syntax\nERR bad_name"
    expect send("lab", "VOUCH more = x") == "OK"

    _ = engage("second audit", "c", :company)
    expect send("second audit", "VOUCH more = x") == "OK"
    for bystander in ["ann", "acme", "office"] { expect receive(bystander) == "" }
  })
}

test "a referee's connections share the 64 names, even when they vouch at once" {
  with_introduction(given => {
    for n in 0..63 { _ = send("audit", "VOUCH fact-{n} = x") }
    for name in ["a", "b"] { _ = send(name, "REFEREE {given.audit_pass}") }
    replies = simulate(only: [], () => tasks.map(["a", "b"], it => send(it, "VOUCH {it} = x")))
    expect replies.sorted() == ["ERR too_many_facts", "OK"]
  })
}

test "a pass that has ended is no use on a connection that's still open" {
  with_introduction(given => {
    expect send("office", each("APPOINT c company", "CLOSE c", "CLOSE c\nOPEN c")).starts_with("OK")
    expect receive("audit") == ""
    expect is_last_reply("audit", each("VOUCH budget = $1", "RETRACT budget"), "ERR denied")
    expect is_last_reply("audit again", "REFEREE {given.audit_pass}", "ERR denied")
  })
}

test "a demand for a vouched fact isn't met by junk, and the referees hear nothing" {
  with_introduction(_ => {
    vouched_exchange()
    for bystander in ["lab", "audit", "office"] { expect receive(bystander) == "" }
  })
}

test "a vouch is for one value, name, side and introduction, and survives a kill" {
  with_introduction(given => {
    _ = introduce("c2", "bob", "bolt")
    expect send("audit", "VOUCH budget = $250,000") == "OK"
    for (caller, line) in [
      ("acme", "OFFER budget! FREE = $250000"),
      ("acme", "OFFER funds! FREE = $250,000"),
      ("ann", "OFFER budget! FREE = $250,000"),
      ("bolt", "OFFER budget! FREE = $250,000"),
    ] {
      expect send(caller, line) == "ERR unvouched"
    }

    kill()
    start([])
    expect send("audit-later", "REFEREE {given.audit_pass}") == "OK c company"
    expect send("acme-later", "JOIN {given.acme_key} AFTER 2\nOFFER budget! FREE =  $250,000\t")
      == """
        OK company
        OK
        EVENT 3 OFFERED company budget! FREE
        EVENT 4 REVEALED company budget! = $250,000
        """
  })
}

test "a plain fact and a vouched one of the same name are revealed and withdrawn separately" {
  with_introduction(_ => {
    _ = send("audit", "VOUCH budget = $250,000")
    _ = send("acme", "OFFER budget FOR name = about $200,000\nOFFER budget! FOR results = $250,000")
    _ = receive("ann")
    events = """
      EVENT 5 OFFERED inventor name FOR budget
      EVENT 6 REVEALED company budget = about $200,000
      EVENT 7 REVEALED inventor name = Ada
      """
    expect send("ann", "OFFER name FOR budget = Ada") == "OK\n{events}"
    expect send("acme", "WITHDRAW budget") == "{events}\nERR revealed"
    expect send("acme", "WITHDRAW budget!") == "OK\nEVENT 8 WITHDREW company budget!"
    expect send("acme", "OFFER budget! FOR demo = $250,000")
      == "OK\nEVENT 9 OFFERED company budget! FOR demo"
  })
}

test "vouching again counts for later offers, and leaves a deposited fact as it is" {
  with_introduction(_ => {
    vouch_for_budget()
    _ = send("acme", "OFFER budget! FOR results = $100")
    expect send("audit", "VOUCH budget = $200") == "OK"
    expect send("acme", "OFFER budget! FREE = $300") == "ERR exists"
    if each(true, false) {
      expect send("acme", "WITHDRAW budget!") == "OK\nEVENT 4 WITHDREW company budget!"
      expect send("acme", "OFFER budget! FREE = $100") == "ERR unvouched"
      expect send("acme", "OFFER budget! FREE = $200")
        == "OK\nEVENT 5 OFFERED company budget! FREE\nEVENT 6 REVEALED company budget! = $200"
    } else {
      expect send("ann", "OFFER results FREE = x").contains("REVEALED company budget! = $100\n")
    }
  })
}

test "closing waits for a vouched fact too, and erases the passes and what was vouched for" {
  with_introduction(given => {
    vouched_exchange()
    expect send("ann", "GOT 5") == "OK" and send("acme", "GOT 8") == "OK"
    expect send("office", "CLOSE c") == "ERR unread inventor"
    expect send("ann", "GOT 7") == "OK"
    expect send("office", "CLOSE c") == "OK"

    _ = introduce("c", "bob", "bolt")
    for pass in [given.lab_pass, given.audit_pass] {
      expect is_last_reply(pass, "REFEREE {pass}", "ERR denied")
    }

    expect send("bolt", "OFFER budget! FREE = $250,000") == "ERR unvouched"
  })
}

test "a circle of plain and vouched facts is explained, and its last offer reveals it in any order" {
  var offers: List<(Text, Text)> = [
    ("ann", "OFFER results! FOR budget name = 91% yield"),
    ("acme", "OFFER budget! FOR results! = $250,000"),
    ("acme", "OFFER name FOR demo!|results = Acme"),
  ]
  last = each(0..3)
  (closer, closing_offer) = offers.remove(last)
  if each(false, true) { offers.reverse() }
  with_introduction(_ => {
    _ = send("lab", "VOUCH results = 91% yield")
    _ = send("audit", "VOUCH budget = $250,000")
    for (caller, line) in offers { _ = send(caller, line) }
    for caller in ["ann", "acme"] { _ = receive(caller) }
    if last == 2 {
      expect send("ann", "WHY") == """
        OK 3
        MISSING inventor results! NEEDS name
        WAITING company budget! NEEDS results!
        WAITING inventor results! NEEDS budget
        """
    }

    expect send(closer, closing_offer).lines()[2..].join("\n") == """
      EVENT 6 REVEALED company budget! = $250,000
      EVENT 7 REVEALED company name = Acme
      EVENT 8 REVEALED inventor results! = 91% yield
      """
  })
}

test "appointing again drops what was vouched for, but no deposit, and nothing of the other side's" {
  with_introduction(given => {
    expect send("audit", "VOUCH budget = $250,000\nVOUCH name = Acme") == "OK\nOK"
    _ = send("lab", "VOUCH results = 91% yield")
    _ = send("acme", "OFFER name! FOR name = Acme")
    expect appoint("c", :company) != given.audit_pass
    expect is_last_reply("audit", "VOUCH budget = $250,000", "ERR denied")
    expect is_last_reply("audit again", "REFEREE {given.audit_pass}", "ERR denied")
    expect send("acme", "OFFER budget! FREE = $250,000") == "ERR unvouched"
    expect send("ann", "OFFER name FOR name! = Ada") == """
      EVENT 3 OFFERED company name! FOR name
      OK
      EVENT 4 OFFERED inventor name FOR name!
      EVENT 5 REVEALED company name! = Acme
      EVENT 6 REVEALED inventor name = Ada
      """
    expect send("lab", "VOUCH demo = it works") == "OK"
    expect send("ann", "OFFER results! FREE = 91% yield").starts_with("OK")
  })
}

test "an offer that races with the end of its vouch is made whole or not at all" {
  with_introduction(_ => {
    vouch_for_budget()
    (rival, line) = each(("audit", "VOUCH budget = $200"), ("office", "APPOINT c company"))
    set_disk_fault(each(:ok, :slow(2s)))
    (reply, _) =
      simulate(only: [], () => tasks.all(() => send("acme", offer_budget), () => send(rival, line)))
    events = "EVENT 3 OFFERED company budget! FREE\nEVENT 4 REVEALED company budget! = $100"
    expect [("OK\n{events}", Text(events)), ("ERR unvouched", "")].has((reply, receive("ann")))
  })
}

test "a VOUCH that races with the end of its pass never counts afterwards" {
  with_introduction(_ => {
    request = each("APPOINT c company", "CLOSE c")
    set_disk_fault(each(:ok, :slow(2s)))
    _ = simulate(
      only: [],
      () => tasks.all(() => send("audit", "VOUCH budget = $100"), () => send("office", request)),
    )
    set_disk_fault(:ok)
    wait(1m)
    if request == "CLOSE c" { _ = introduce("c", "bob", "bolt") }
    expect send(if request == "CLOSE c" { "bolt" } else { "acme" }, offer_budget) == "ERR unvouched"
  })
}

test "whatever fails, just one value is vouched for, and it's the new one if that was answered" {
  with_introduction(given => {
    vouch_for_budget()
    reply = simulate(() => send("audit", "VOUCH budget = $200"))

    expect send("acme-later", "JOIN {given.acme_key} AFTER 2") == "OK company"
    accepted = ["$100", "$200"].filter(value => {
      send("acme-later", "OFFER budget! FOR x = {value}\nWITHDRAW budget!").starts_with("OK")
    })

    expect accepted == ["$200"] or (accepted == ["$100"] and reply != "OK")
  })
}

test "whatever fails, a referee's pass and vouches end together, and do if APPOINT was answered" {
  with_introduction(given => {
    vouch_for_budget()
    reply = simulate(() => send("office", "APPOINT c company"))

    expect send("acme-later", "JOIN {given.acme_key} AFTER 2") == "OK company"
    has_ended = send("audit-later", "REFEREE {given.audit_pass}") == "ERR denied"
    expect has_ended == (send("acme-later", offer_budget) == "ERR unvouched")
    if reply.strip_prefix("OK ") is some(new_pass) {
      expect has_ended and send("successor", "REFEREE {new_pass}") == "OK c company"
    }
  })
}

test "a vouched value reaches the files only by an offer, and leaves them after a withdrawal" {
  with_introduction(_ => {
    began = checkpoint()
    _ = send("audit", "VOUCH budget = $250,000")
    expect count_writes_containing("$250,000") == 0
    _ = send("acme", "OFFER budget! FOR results = $250,000")
    expect count_files_containing("$250,000") > 0
    expect send("acme", "WITHDRAW budget!").starts_with("OK")
    wait(day)
    expect count_files_containing("$250,000") == 0 and not began.was_logged("$250,000")
  })
}

test "the names that were vouched for are gone from the files a day after they're dropped" {
  with_introduction(_ => {
    _ = send("audit", "VOUCH takeover-plan = x")
    expect count_files_containing("takeover-plan") > 0
    expect send("office", each("CLOSE c", "APPOINT c company")).starts_with("OK")
    wait(day)
    expect count_files_containing("takeover-plan") == 0
  })
}

test "what's retracted can't be offered until it's vouched for again, and nobody hears of it" {
  with_introduction(_ => {
    vouch_for_budget()
    expect send("audit", "RETRACT budget") == "OK"
    expect send("audit", "RETRACT budget") == "ERR missing"
    for bystander in ["ann", "acme", "lab", "office"] { expect receive(bystander) == "" }
    expect send("acme", offer_budget) == "ERR unvouched"

    expect send("audit", "VOUCH budget = $100") == "OK"
    expect send("acme", offer_budget).starts_with("OK\nEVENT 3 OFFERED")
  })
}

test "a malformed RETRACT changes nothing, and a good one makes room for another name" {
  with_introduction(_ => {
    for n in 0..63 { _ = send("audit", "VOUCH fact-{n} = x") }
    expect send("audit", "VOUCH budget = $100") == "OK"
    for line in ["RETRACT", "RETRACT a b"] { expect send("audit", line) == "ERR bad_syntax" }
    expect send("audit", "RETRACT budget!") == "ERR bad_name"
    expect send("audit", "VOUCH more = x") == "ERR too_many_facts"

    expect send("audit", "RETRACT budget") == "OK"
    expect send("audit", "VOUCH more = x\nVOUCH budget = $100") == "OK\nERR too_many_facts"
  })
}

test "a retracted figure buys nothing, and the corrected one does" {
  with_introduction(_ => {
    first_offer = "OFFER budget! FOR results = $2,500,000"
    _ = send("audit", "VOUCH budget = $2,500,000")
    _ = send("acme", first_offer)
    _ = receive("ann")
    expect send("audit", "RETRACT budget") == "OK"
    for caller in ["ann", "acme"] { expect receive(caller) == budget_withdrawn }

    offered = "EVENT 5 OFFERED inventor results FOR budget!"
    expect send("ann", "OFFER results FOR budget! = 91% yield") == "OK\n{offered}"
    expect send("ann", "WHY") == "OK 1\nMISSING inventor results NEEDS budget!"
    expect send("acme", first_offer) == "{offered}\nERR unvouched"

    expect send("audit", "VOUCH budget = $250,000") == "OK"
    expect send("acme", "OFFER budget! FOR results = $250,000") == """
      OK
      EVENT 6 OFFERED company budget! FOR results
      EVENT 7 REVEALED company budget! = $250,000
      EVENT 8 REVEALED inventor results = 91% yield
      """
  })
}

test "a RETRACT leaves the plain fact, the other side's and another introduction's" {
  with_introduction(_ => {
    _ = introduce("c2", "bob", "bolt")
    _ = engage("bolt's audit", "c2", :company)
    for referee in ["audit", "bolt's audit"] { _ = send(referee, "VOUCH budget = $100") }
    _ = send("lab", "VOUCH budget = $50")
    _ = send("acme", "OFFER budget FOR name = about $100")
    for company in ["acme", "bolt"] { _ = send(company, "OFFER budget! FOR demo = $100") }
    _ = send("ann", "OFFER budget! FOR demo = $50")
    for caller in ["acme", "bob"] { _ = receive(caller) }

    expect send("audit", "RETRACT budget") == "OK"
    for caller in ["ann", "acme"] { expect receive(caller) == "EVENT 6 WITHDREW company budget!" }
    expect send("ann", "WHY")
      == "OK 2\nMISSING company budget NEEDS name\nMISSING inventor budget! NEEDS demo"
    expect send("bob", "WHY") == "OK 1\nMISSING company budget! NEEDS demo"
    for referee in ["lab", "bolt's audit"] { expect send(referee, "RETRACT budget") == "OK" }
  })
}

test "a new referee can retract an earlier one's fact, once they vouch for that name" {
  with_introduction(_ => {
    deposit_budget()
    _ = engage("successor", "c", :company)
    expect is_last_reply("audit", "RETRACT budget", "ERR denied")
    expect send("successor", "RETRACT budget") == "ERR missing"
    expect send("successor", "VOUCH budget = $200") == "OK"
    for caller in ["ann", "acme"] { expect receive(caller) == "" }

    expect send("successor", "RETRACT budget") == "OK"
    for caller in ["ann", "acme"] { expect receive(caller) == budget_withdrawn }
    expect send("acme", "WITHDRAW budget!") == "ERR missing"
  })
}

test "callers who were away learn of a RETRACT when they join, even after a kill" {
  with_introduction(given => {
    deposit_budget()
    for caller in ["ann", "acme"] { close(caller) }
    expect send("audit", "RETRACT budget") == "OK"

    kill()
    start([])
    expect send("ann-later", "JOIN {given.ann_key} AFTER 3") == "OK inventor\n{budget_withdrawn}"
    expect send("acme-later", "JOIN {given.acme_key} AFTER 3") == "OK company\n{budget_withdrawn}"
    expect send("acme-later", "OFFER budget! FOR results = $100") == "ERR unvouched"
  })
}

test "both callers are told once that a revealed figure was retracted, and it survives a kill" {
  with_introduction(given => {
    _ = send("audit", "VOUCH budget = $9M")
    _ = send("acme", "OFFER budget! FREE = $9M")
    expect receive("ann").ends_with("EVENT 4 REVEALED company budget! = $9M")

    notice = "EVENT 5 RETRACTED company budget!"
    expect send("audit", "RETRACT budget") == "OK"
    for caller in ["ann", "acme"] { expect receive(caller) == notice }

    kill()
    start([])
    expect send("ann-later", "JOIN {given.ann_key} AFTER 4") == "OK inventor\n{notice}"
    expect send("audit-later", "REFEREE {given.audit_pass}") == "OK c company"
    expect send("audit-later", "VOUCH budget = $1M\nRETRACT budget") == "OK\nOK"
    expect send("ann-later", "OFFER design FOR budget! = plans") == """
      OK
      EVENT 6 OFFERED inventor design FOR budget!
      EVENT 7 REVEALED inventor design = plans
      """
  })
}

test "only a revealed fact with a ! gets a RETRACTED, and closing doesn't wait for it" {
  with_introduction(_ => {
    _ = send("audit", "VOUCH x = 1\nVOUCH y = 2\nVOUCH z = 3")
    _ = send("acme", "OFFER x! FOR results = 1\nOFFER y FREE = 2\nOFFER z! FREE = 3")
    expect send("ann", "GOT 7").ends_with("EVENT 7 REVEALED company z! = 3\nOK")
    for (name, news) in [
      ("x", "EVENT 8 WITHDREW company x!"),
      ("y", ""),
      ("z", "EVENT 9 RETRACTED company z!"),
    ] {
      expect send("audit", "RETRACT {name}") == "OK"
      for caller in ["ann", "acme"] { expect receive(caller) == news }
    }

    expect send("office", "CLOSE c") == "OK"
  })
}

test "a revealed fact stays when it's retracted, and the referee can't tell that it was revealed" {
  with_introduction(_ => {
    vouched_exchange()
    expect send("audit", "RETRACT budget\nRETRACT budget") == "OK\nERR missing"
    for caller in ["ann", "acme"] {
      expect receive(caller) == "EVENT 9 RETRACTED company budget!"
    }

    expect send("acme", "WITHDRAW budget!") == "ERR revealed"
    expect send("ann", "OFFER demo FOR budget! = it works").ends_with("inventor demo = it works")
  })
}

test "a RETRACT that races with an exchange either stops all of it or is announced after it" {
  with_introduction(_ => {
    deposit_budget()
    set_disk_fault(each(:ok, :slow(2s)))
    (reply, _) = simulate(
      only: [],
      () => tasks.all(
        () => send("audit", "RETRACT budget"),
        () => send("ann", "OFFER results FOR budget! = 91% yield"),
      ),
    )

    wait(1m)
    stopped = "{budget_withdrawn}\nEVENT 5 OFFERED inventor results FOR budget!"
    exchanged = """
      EVENT 4 OFFERED inventor results FOR budget!
      EVENT 5 REVEALED company budget! = $100
      EVENT 6 REVEALED inventor results = 91% yield
      EVENT 7 RETRACTED company budget!
      """
    heard = receive("acme")
    expect reply == "OK" and (heard == stopped or heard == exchanged)
  })
}

test "an offer that races with a RETRACT is refused or withdrawn, and never left to be bought" {
  with_introduction(_ => {
    vouch_for_budget()
    set_disk_fault(each(:ok, :slow(2s)))
    (reply, offer_reply) = simulate(
      only: [],
      () => tasks.all(
        () => send("audit", "RETRACT budget"),
        () => send("acme", "OFFER budget! FOR results = $100"),
      ),
    )

    wait(1m)
    events = "EVENT 3 OFFERED company budget! FOR results\n{budget_withdrawn}"
    expect reply == "OK"
      and receive("ann") == if offer_reply == "ERR unvouched" { "" } else { events }
    expect send("ann", "WHY") == "OK 0"
  })
}

test "when two of a referee's connections and the owner take a fact back at once, it goes once" {
  with_introduction(given => {
    deposit_budget()
    _ = send("audit 2", "REFEREE {given.audit_pass}")
    requests = [
      ("audit", "RETRACT budget"),
      ("audit 2", "RETRACT budget"),
      ("acme", "WITHDRAW budget!"),
    ]
    replies = simulate(only: [], () => tasks.map(requests, ((name, line)) => send(name, line)))
    expect replies[..2].sorted() == ["ERR missing", "OK"] and receive("ann") == budget_withdrawn
  })
}

test "whatever fails, a vouch and its fact go together, and do if RETRACT was answered" {
  with_introduction(given => {
    vouch_for_budget()
    _ = send("acme", "OFFER budget! FOR results = $100")
    reply = simulate(() => send("audit", "RETRACT budget"))

    was_withdrawn = send("acme-later", "JOIN {given.acme_key}").ends_with(budget_withdrawn)
    expect was_withdrawn or reply != "OK"

    // Trying again is safe, and says whether the first was saved.
    expect send("audit-later", "REFEREE {given.audit_pass}") == "OK c company"
    expect send("audit-later", "RETRACT budget") == if was_withdrawn { "ERR missing" } else { "OK" }
    expect send("reader", "JOIN {given.acme_key} AFTER 3\n{offer_budget}")
      == "OK company\n{budget_withdrawn}\nERR unvouched"
  })
}

test "whatever fails, a revealed fact's vouch goes only with its RETRACTED, which comes once" {
  with_introduction(given => {
    vouch_for_budget()
    _ = send("acme", offer_budget)
    reply = simulate(() => send("audit", "RETRACT budget"))

    notice = "EVENT 5 RETRACTED company budget!"
    was_announced = send("acme-later", "JOIN {given.acme_key}").ends_with(notice)
    expect was_announced or reply != "OK"
    expect send("audit-later", "REFEREE {given.audit_pass}") == "OK c company"
    expect send("audit-later", "RETRACT budget") == if was_announced { "ERR missing" } else { "OK" }
    expect send("reader", "JOIN {given.acme_key} AFTER 4") == "OK company\n{notice}"
  })
}

test "a retracted value is gone from the files a day later" {
  with_introduction(_ => {
    _ = send("audit", "VOUCH budget = $2,500,000")
    _ = send("acme", "OFFER budget! FOR results = $2,500,000")
    expect count_files_containing("$2,500,000") > 0
    expect send("audit", "RETRACT budget") == "OK"
    wait(day)
    expect count_files_containing("$2,500,000") == 0
  })
}
