// These tests run the real main on a simulated network, disk and clock.
import tasks
import server/scenarios { power_loss, start, write_bytes }

with scenarios

const office_token = "0123456789abcdef0123456789abcdef"

fn with_server(scenario: fn()) {
  settings = ["--listen", "127.0.0.1:8090", "OFFICE_TOKEN={office_token}"]
  scenarios.run(main, settings: settings, scenario)
}

// Sends a line on the named connection, which stays open, and returns the lines that arrive.
fn send(connection: Str, line: Str) -> Text {
  write_bytes(connection, "{line}\n", 10s).bytes().utf8_lossy().trim_end()
}

// Returns whether the line gets just this reply, and the connection is then closed.
fn is_last_reply(connection: Str, line: Str, expected: Str) -> Bool {
  reply = write_bytes(connection, "{line}\n", 10s)
  reply.bytes().utf8_lossy() == "{expected}\n" and reply.is_closed()
}

fn sign_in_office(connection: Str) { expect send(connection, "OFFICE {office_token}") == "OK" }

// Returns the inventor's invitation and the company's.
fn open(name: Str) -> (Text, Text) {
  reply = send("office", "OPEN {name}")
  ["OK", "inventor", inventor, "company", company] =
    reply.words().list() else panic("the introduction wasn't opened")
  (inventor, company)
}

// ## The office

test "the office opens an introduction once, and it survives a power failure" {
  with_server(() => {
    sign_in_office("office")
    (inventor, company) = open("case-1")
    expect inventor.size == 32 and inventor != company
    expect send("office", "OPEN Case") == "ERR bad_name"
    expect send("office", "OPEN") == "ERR bad_syntax"

    power_loss()
    start([])
    sign_in_office("later")
    expect send("later", "OPEN case-1") == "ERR exists"
  })
}

test "only the office can open an introduction" {
  with_server(() => {
    expect is_last_reply("guesser", "OFFICE guess\nOPEN case-1", "ERR denied")
    expect is_last_reply("stranger", "OPEN case-1", "ERR unknown")
    sign_in_office("office")
    _ = open("case-1")
  })
}

test "of two clerks who open the same name at once, one succeeds" {
  with_server(() => {
    for clerk in ["a", "b"] { sign_in_office(clerk) }
    replies = simulate(only: [], () => tasks.map(["a", "b"], clerk => send(clerk, "OPEN case-1")))
    expect replies.count(reply => reply.starts_with("OK ")) == 1
    expect replies.has("ERR exists")
  })
}
