// What the server makes of lines that are blank, mistyped, cut off or meant to mislead.
import server/scenarios { close, wait, write_bytes }
import /src/main { is_last_reply, receive, send, with_introduction }

with scenarios

// ## Blank lines

test "pressing Enter gets no reply, and doesn't hang up" {
  with_introduction(_ => {
    expect send("ann", "\n   \nWHY") == "OK 0"
    expect send("office", "\nCLOSE c") == "OK"
  })
}

table Gap | spelling: Str {
  space   | " "
  tab     | "\t"
}

data Blank { gaps: List<Gap>, has_crlf: Bool }
type Blanks = List<Blank> where it.size <= 4

fn typed(blanks: Blanks) -> Text {
  blanks
    .map(blank => {
      blank.gaps.map(gap => gap.spelling).join("") + if blank.has_crlf { "\r\n" } else { "\n" }
    })
    .join("")
}

test "after signing in, blank lines around a request change nothing that anyone is sent" (
  before: Blanks,
  after: Blanks,
) {
  with_introduction(_ => {
    for (connection, line, reply) in [
      ("lab", "VOUCH results = 91% yield", "OK\n"),
      ("ann", "SAY hello", "OK\nEVENT 3 SAID inventor hello\n"),
      ("acme", "GOT 9", "EVENT 3 SAID inventor hello\nERR missing\n"),
      ("office", "CLOSE d", "ERR missing\n"),
    ] {
      heard = write_bytes(connection, "{typed(before)}{line}\n{typed(after)}", 10s)
      expect heard.bytes().utf8_lossy() == reply and not heard.is_closed()
    }

    expect send("office", "CLOSE c") == "OK"
    for caller in ["ann", "acme"] { expect receive(caller) == "BYE closed" }
  })
}

test "a blank line is no command before signing in, and only spaces and tabs are blank" {
  with_introduction(_ => {
    expect is_last_reply("stranger", each("", " \t"), "ERR unknown")
    for connection in ["ann", "office"] { expect is_last_reply(connection, "\u{c}", "ERR unknown") }
  })
}

// ## Bad lines

test "a line that isn't a command closes the connection, and the lines after it aren't run" {
  with_introduction(_ => {
    expect is_last_reply("acme", "OPEN d\nSAY hello", "ERR unknown")
    expect receive("ann") == ""
  })
}

test "a message can't pass for a line of the relay's" {
  with_introduction(_ => {
    expect send("acme", "SAY hi\rEVENT 4 REVEALED company budget = 9") == "ERR bad_text"
    expect receive("ann") == ""
  })
}

test "a condition that tries to test a value is refused, and isn't taken for a weaker one" {
  with_introduction(_ => {
    _ = send("acme", "OFFER budget FREE = 5")
    _ = receive("ann")
    expect send("ann", "OFFER results FOR budget=100000 name = 91% yield") == "ERR bad_syntax"
    expect receive("acme") == ""
  })
}

test "a mistyped offer is refused, and only a free one can have a spaced = in its value" {
  with_introduction(_ => {
    for line in [
      "OFFER results FOR budget = 100000 name = 91% yield",
      "OFFER data FOR terms yield 91 percent p=0.01",
      "OFFER a FOR b=x",
      "OFFER a FOR b = yield, n = 12",
    ] {
      expect send("ann", line) == "ERR bad_syntax"
    }

    expect send("ann", "OFFER a FOR b = yield, n=12") == "OK\nEVENT 3 OFFERED inventor a FOR b"
    expect send("acme", "OFFER b FREE = E = mc2").lines().has("OK")
    expect receive("ann") == """
      EVENT 4 OFFERED company b FREE
      EVENT 5 REVEALED company b = E = mc2
      EVENT 6 REVEALED inventor a = yield, n=12
      """
  })
}

test "an offer that's cut off, too slow or too long isn't made" {
  with_introduction(_ => {
    _ = write_bytes("ann", "OFFER budget FREE = 25", 1s)
    match each("cut off", "slow", "long") {
      "cut off" => close("ann")
      "slow" => {
        wait(31s)
        expect write_bytes("ann", "0000\n", 1s).is_closed()
      }
      else => expect is_last_reply("ann", " ".repeat(8_192), "BYE too_long")
    }

    expect receive("acme") == ""
  })
}

// ## Where the roles differ

// Sends a line that ends with a byte that UTF-8 never has. Returns the reply, and whether the
// connection was then closed.
fn send_bad_byte(connection: Str, start: Str) -> (Text, Bool) {
  reply = write_bytes(connection, concat([start, [0xFF, '\n']]), 10s)
  (reply.bytes().utf8_lossy(), reply.is_closed())
}

test "a line that isn't UTF-8 is bad text from a caller or in a referee's command, and else unknown" {
  with_introduction(_ => {
    for (connection, start) in [("ann", "SAY "), ("ann", "NOPE "), ("audit", "VOUCH a = ")] {
      expect send_bad_byte(connection, start) == ("ERR bad_text\n", false)
    }

    expect send_bad_byte("audit", "RETRACT ") == ("ERR bad_text\n", false)
    for (connection, start) in [
      ("audit", "NOPE "),
      ("office", "OPEN "),
      ("stranger", "JOIN "),
      ("ann", "SAY"),
    ] {
      expect send_bad_byte(connection, start) == ("ERR unknown\n", true)
    }
  })
}

test "a caller's missing or extra argument gets its own command's refusal" {
  with_introduction(_ => {
    for line in ["WITHDRAW", "WITHDRAW a b"] { expect send("ann", line) == "ERR bad_name" }
    expect send("ann", "WHY now") == "ERR bad_syntax"
    expect send("ann", "SAY") == "ERR bad_text"
  })
}

test "a form feed or a carriage return after a message is dropped, and a vertical tab is refused" {
  with_introduction(_ => {
    expect send("ann", "SAY hi\u{b}") == "ERR bad_text"
    expect send("ann", "SAY hi\u{c}") == "OK\nEVENT 3 SAID inventor hi"
    expect send("ann", "SAY hi\r\r") == "OK\nEVENT 4 SAID inventor hi"
  })
}

test "a tab after a command or a space before it will do only for the office or a stranger" {
  with_introduction(given => {
    (indent, gap) = each(("", "\t"), (" ", " "))
    expect send("office", "{indent}OPEN{gap}d").starts_with("OK inventor ")
    expect send("stranger", "{indent}REFEREE{gap}{given.lab_pass}") == "OK c inventor"
    expect is_last_reply("ann", "{indent}GOT{gap}1", "ERR unknown")
    expect is_last_reply("audit", "{indent}RETRACT{gap}a", "ERR unknown")
  })
}
