// Chat, and the events that a caller is sent as they happen or on coming back.
import server/scenarios { close, set_disk_fault, wait, write_bytes }
import /src/main { introduce, is_last_reply, receive, send, with_introduction }

with scenarios

test "a message reaches both callers, and nobody in another introduction" {
  with_introduction(_ => {
    _ = introduce("c2", "bob", "bolt")
    expect send("ann", "SAY héllo = there") == "OK\nEVENT 3 SAID inventor héllo = there"
    expect receive("acme") == "EVENT 3 SAID inventor héllo = there"
    for outsider in ["bob", "bolt", "office"] { expect receive(outsider) == "" }
  })
}

test "each of a caller's connections gets every event" {
  with_introduction(given => {
    expect send("ann's phone", "JOIN {given.ann_key} AFTER 2") == "OK inventor"
    expect send("ann's phone", "SAY hello") == "OK\nEVENT 3 SAID inventor hello"
    for listener in ["ann", "acme"] { expect receive(listener) == "EVENT 3 SAID inventor hello" }
  })
}

test "a caller who was away gets what they missed" {
  with_introduction(given => {
    close("ann")
    for n in 3..=22 { _ = send("acme", "SAY {n}") }
    missed = List.filled_by(19, i => "EVENT {i + 4} SAID company {i + 4}").join("\n")
    expect send("ann", "JOIN {given.ann_key} AFTER 3") == "OK inventor\n{missed}"
    expect send("up-to-date", "JOIN {given.ann_key} AFTER 22") == "OK inventor"
    expect is_last_reply("ahead", "JOIN {given.ann_key} AFTER 23", "ERR missing")
  })
}

// ## After a request got no OK

// Sends a line to a server whose disk is slow, and hangs up before there's a reply.
fn send_and_give_up(connection: Str, line: Str) {
  set_disk_fault(:slow(5s))
  expect write_bytes(connection, "{line}\n", 1s).bytes().is_empty()
  close(connection)
  set_disk_fault(:ok)
}

test "a caller who joins again sees the offer that a slow disk was still saving" {
  with_introduction(given => {
    send_and_give_up("ann", "OFFER name FOR name = Ann Lee")
    expect send("ann-later", "JOIN {given.ann_key} AFTER 2")
      == "OK inventor\nEVENT 3 OFFERED inventor name FOR name"
  })
}

test "whatever got no reply, the transcript that either caller then joins to is final" {
  with_introduction(given => {
    _ = send("acme", "OFFER name FOR name = Acme")
    _ = send("ann", "OFFER results FOR budget = 91% yield")
    send_and_give_up(
      "ann",
      each("SAY hello", "WITHDRAW results", "OFFER demo FOR budget = x", "OFFER name FREE = Ann"),
    )

    join = "JOIN {each(given.ann_key, given.acme_key)}"
    at_once = send("at once", join)
    wait(1m)
    expect at_once.contains("EVENT 5 ") and send("later", join) == at_once
  })
}

test "while the disk is failing, a caller isn't shown a transcript that may be wrong" {
  with_introduction(given => {
    set_disk_fault(:error)
    expect is_last_reply("ann", "OFFER name FOR name = Ann Lee", "ERR down")
    expect is_last_reply("ann-too-soon", "JOIN {given.ann_key}", "ERR down")

    set_disk_fault(:ok)
    wait(1m)
    expect send("ann-later", "JOIN {given.ann_key} AFTER 2") == "OK inventor"
  })
}
