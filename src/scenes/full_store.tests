// A full disk, and full memory. A scene's memory only seems to be full, so test/memory.py tries the
// real thing.
import runtime
import tasks
import server/scenarios { set_disk_fault, wait }
import /src/main {
  deposit_budget, exchange, introduce, is_last_reply, open, post, receive, revealed, send,
  sign_in_office, with_introduction,
}

with scenarios

test "on a full disk an offer reveals nothing, and a caller can still join and read" {
  with_introduction(given => {
    _ = send("ann", "OFFER name FOR name = Ann Lee")
    _ = receive("acme")
    set_disk_fault(:full)
    expect is_last_reply("acme", "OFFER name FOR name = Acme", "ERR down")
    expect receive("ann") == ""
    expect revealed("acme-later", given.acme_key) == []
    expect send("ann", "WHY") == "OK 1\nMISSING inventor name NEEDS name"

    // This fake disk refuses every write, so saving.tests tries the store's reserve for removals.
    set_disk_fault(:ok)
    wait(1m)
    expect send("ann", "WITHDRAW name") == "OK\nEVENT 4 WITHDREW inventor name"
  })
}

test "while memory is full, removals that come at once are each made or refused as usual" {
  with_introduction(_ => {
    deposit_budget()
    _ = introduce("c2", "bob", "bolt")
    exchange("bob", "bolt")
    _ = send("ann", "OFFER name FOR name = Ann Lee")
    sign_in_office("clerk")
    runtime.simulate_memory_shortage(true)
    expect is_last_reply("bob", "SAY hello", "ERR down")

    requests = [
      ("audit", "RETRACT budget"),
      ("ann", "WITHDRAW name"),
      ("bolt", "WITHDRAW budget"),
      ("clerk", "CLOSE c2"),
    ]
    replies = simulate(only: [], () => tasks.map(requests, ((name, line)) => send(name, line)))
    expect replies[0] == "OK" and replies[1].lines().has("OK")
    expect replies[2..] == ["ERR revealed", "ERR unread inventor company"]
    expect send("ann", "WHY").ends_with("OK 0")
    expect send("office", "CLOSE c2 ANYWAY") == "OK"
  })
}

test "while memory is full, a caller can join alone, and no earlier withdrawal comes after that" {
  with_introduction(given => {
    _ = send("ann", "OFFER name FOR name = Ann Lee")
    _ = open("c2")
    runtime.simulate_memory_shortage(true)

    set_disk_fault(:slow(2s))
    post("office", "CLOSE c2")
    post("ann", "WITHDRAW name")
    at_once = send("alone", "JOIN {given.ann_key} ALONE")
    set_disk_fault(:ok)
    wait(1m)
    expect at_once.starts_with("OK inventor") and receive("alone") == ""
    heard = receive("ann")
    expect heard.starts_with("OK") == at_once.contains("WITHDREW")
      and heard.ends_with("BYE replaced")
  })
}

test "whatever fails while memory is full, a CLOSE that was answered is kept" {
  with_introduction(given => {
    runtime.simulate_memory_shortage(true)
    reply = simulate(() => send("office", "CLOSE c"))
    expect send("later", "JOIN {given.ann_key}") == "ERR denied" or reply != "OK"
  })
}

test "whatever fails while memory is full, a WITHDRAW or a RETRACT that was answered is kept" {
  (connection, line) = each(("acme", "WITHDRAW budget!"), ("audit", "RETRACT budget"))
  with_introduction(given => {
    deposit_budget()
    runtime.simulate_memory_shortage(true)
    reply = simulate(() => send(connection, line))
    expect send("later", "JOIN {given.ann_key}").contains("WITHDREW") or not reply.contains("OK")
  })
}

test "while memory is full, a removal that main can't save gets ERR down" {
  (connection, line) =
    each(("acme", "WITHDRAW budget!"), ("audit", "RETRACT budget"), ("office", "CLOSE c"))
  with_introduction(_ => {
    deposit_budget()
    runtime.simulate_memory_shortage(true)
    set_disk_fault(:error)
    expect is_last_reply(connection, line, "ERR down")
  })
}
