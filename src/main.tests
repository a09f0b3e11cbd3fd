// The helpers that the tests in scenes/ share. Those run the real main on a simulated network, disk
// and clock.
import server/scenarios { write_bytes }
import ./offers { terms_text }
import ./samples { Sample }
import ./words { Side }

// ## The server

pub const office_token = "0123456789abcdef0123456789abcdef"

pub fn with_server(token: Str = office_token, scenario: fn()) {
  settings = ["--listen", "127.0.0.1:8090", "OFFICE_TOKEN={token}"]
  scenarios.run(main, settings: settings, scenario)
}

// ## Sending and receiving

// Sends a line on the named connection, which stays open, and returns the lines that arrive.
pub fn send(connection: Str, line: Str) -> Text {
  write_bytes(connection, "{line}\n", 10s).bytes().utf8_lossy().trim_end()
}

pub fn receive(connection: Str) -> Text {
  write_bytes(connection, "", 1s).bytes().utf8_lossy().trim_end()
}

// Sends a line without waiting for a reply. It reads only what has already arrived.
pub fn post(connection: Str, line: Str) { _ = write_bytes(connection, "{line}\n", 0s) }

// Returns whether the line gets just this reply, and the connection is then closed.
pub fn is_last_reply(connection: Str, line: Str, expected: Str) -> Bool {
  reply = write_bytes(connection, "{line}\n", 10s)
  reply.bytes().utf8_lossy() == "{expected}\n" and reply.is_closed()
}

// ## Signing in

pub fn sign_in_office(connection: Str) { expect send(connection, "OFFICE {office_token}") == "OK" }

// Returns the inventor's invitation and the company's.
pub fn open(name: Str) -> (Text, Text) {
  reply = send("office", "OPEN {name}")
  ["OK", "inventor", inventor, "company", company] =
    reply.words().list() else panic("the introduction wasn't opened")
  (inventor, company)
}

// Returns the key.
pub fn accept(connection: Str, invitation: Str) -> Text {
  reply = send(connection, "ACCEPT {invitation}")
  reply.strip_prefix("OK ") else panic("the invitation was refused")
}

// Opens an introduction, and joins it on these two connections, which have then read its first two
// events. Returns the inventor's key and the company's.
pub fn introduce(name: Str, inventor: Str, company: Str) -> (Text, Text) {
  invitations = open(name)
  keys = (accept(inventor, invitations.0), accept(company, invitations.1))
  expect send(inventor, "JOIN {keys.0}") == "OK inventor\nEVENT 1 JOINED inventor"
  expect send(company, "JOIN {keys.1} AFTER 1") == "OK company\nEVENT 2 JOINED company"
  expect receive(inventor) == "EVENT 2 JOINED company"
  keys
}

// Returns the pass.
pub fn appoint(name: Str, side: Side) -> Text {
  reply = send("office", "APPOINT {name} {side.name}")
  reply.strip_prefix("OK ") else panic("no referee was appointed")
}

// Appoints a referee, who signs in on this connection. Returns the pass.
pub fn engage(connection: Str, name: Str, side: Side) -> Text {
  pass = appoint(name, side)
  expect send(connection, "REFEREE {pass}") == "OK {name} {side.name}"
  pass
}

// ## The usual scene

pub data Secrets { ann_key: Text, acme_key: Text, lab_pass: Text, audit_pass: Text }

// Runs `scenario` in the introduction c, which has two events. Each party is signed in on a
// connection of its own: "office", the inventor "ann" and her referee "lab", and the company "acme"
// and its referee "audit".
pub fn with_introduction(scenario: fn(Secrets)) {
  with_server(() => {
    sign_in_office("office")
    (ann_key, acme_key) = introduce("c", "ann", "acme")
    (lab_pass, audit_pass) = (engage("lab", "c", :inventor), engage("audit", "c", :company))
    scenario(Secrets { ann_key, acme_key, lab_pass, audit_pass })
  })
}

pub fn caller_for(side: Side) -> Str {
  if side is :inventor { "ann" } else { "acme" }
}

pub fn referee_for(side: Side) -> Str {
  if side is :inventor { "lab" } else { "audit" }
}

// Returns the facts that have been revealed, as a new connection with this key is told them.
pub fn revealed(connection: Str, key: Str) -> List<Text> {
  transcript = send(connection, "JOIN {key}")
  expect transcript.starts_with("OK ")
  transcript.lines().filter_map(line => line.cut_text(" REVEALED ").1.map(fact => Text(fact)))
}

pub const both_names: List<Text> = ["company name = Acme", "inventor name = Ann Lee"]

// Event 5 reveals Acme's budget, and event 6 Ann's results. Both have been sent all six.
pub fn exchange(inventor: Str, company: Str) {
  _ = send(inventor, "OFFER results FOR budget = 91% yield")
  expect send(company, "OFFER budget FOR results = $250,000")
    .ends_with("EVENT 6 REVEALED inventor results = 91% yield")
  expect receive(inventor).contains("EVENT 5 REVEALED company budget = $250,000")
}

// The company's junk doesn't buy the results, and its vouched budget does, in events 7 and 8.
pub fn vouched_exchange() {
  _ = send("ann", "OFFER results FOR budget! = 91% yield")
  expect send("acme", "OFFER budget FREE = n/a") == """
    EVENT 3 OFFERED inventor results FOR budget!
    OK
    EVENT 4 OFFERED company budget FREE
    EVENT 5 REVEALED company budget = n/a
    """
  expect receive("ann").ends_with("EVENT 5 REVEALED company budget = n/a")
  expect send("ann", "WHY") == "OK 1\nMISSING inventor results NEEDS budget!"

  offer = "OFFER budget! FOR results = $250,000"
  expect send("acme", offer) == "ERR unvouched"
  expect send("audit", "VOUCH budget = $250,000") == "OK"
  events = """
    EVENT 6 OFFERED company budget! FOR results
    EVENT 7 REVEALED company budget! = $250,000
    EVENT 8 REVEALED inventor results = 91% yield
    """
  expect send("acme", offer) == "OK\n{events}"
  expect receive("ann") == events
}

pub fn offer_line(sample: Sample, value: Str) -> Text {
  "OFFER {sample.letter.text} {terms_text(sample.terms())} = {value}"
}

// Returns the line that a referee has to send before this fact can be offered, if there is one.
pub fn vouch_for(fact: Str, value: Str) -> Text? { "VOUCH {try fact.strip_suffix("!")} = {value}" }

pub fn vouch_for_budget() { expect send("audit", "VOUCH budget = $100") == "OK" }

pub const offer_budget = "OFFER budget! FREE = $100"

// Acme's budget of $100, which its referee has vouched for, waits for the results as event 3.
pub fn deposit_budget() {
  vouch_for_budget()
  expect send("acme", "OFFER budget! FOR results = $100").starts_with("OK")
  expect receive("ann") == "EVENT 3 OFFERED company budget! FOR results"
}

pub const budget_withdrawn = "EVENT 4 WITHDREW company budget!"
