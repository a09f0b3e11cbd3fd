// Opening and closing an introduction, and the confirmations that closing waits for.
import tasks
import server/scenarios { close, kill, power_loss, set_disk_fault, start }
import /src/main {
  accept, appoint, both_names, exchange, introduce, is_last_reply, open, receive, revealed, send,
  sign_in_office, vouched_exchange, with_introduction, with_server,
}

with scenarios

// ## Opening

test "the office opens an introduction once, and it survives a power failure" {
  with_server(() => {
    sign_in_office("office")
    (inventor, company) = open("c")
    expect inventor.size == 32 and inventor != company
    expect send("office", "OPEN Case") == "ERR bad_name"
    expect send("office", "OPEN") == "ERR bad_syntax"

    power_loss()
    start([])
    sign_in_office("later")
    expect send("later", "OPEN c") == "ERR exists"
  })
}

test "of two clerks who open the same name at once, one succeeds" {
  with_server(() => {
    for clerk in ["a", "b"] { sign_in_office(clerk) }
    replies = simulate(only: [], () => tasks.map(["a", "b"], clerk => send(clerk, "OPEN c")))
    expect replies.count(reply => reply.starts_with("OK ")) == 1
    expect replies.has("ERR exists")
  })
}

// ## Confirming

test "a caller can confirm any event that has happened, and that adds no event" {
  with_introduction(_ => {
    exchange("ann", "acme")
    for number in [6, 2, 0] { expect send("ann", "GOT {number}") == "OK" }
    expect send("acme", "GOT 5") == "OK"
    for line in ["GOT 7", "GOT 99999999999999999999"] { expect send("acme", line) == "ERR missing" }
    for line in ["GOT", "GOT x", "GOT -1", "GOT +1", "GOT 1 2"] {
      expect send("acme", line) == "ERR bad_syntax"
    }

    expect receive("ann") == ""
  })
}

test "the highest number counts, from any connection and after a kill, and joining confirms nothing" {
  with_introduction(given => {
    exchange("ann", "acme")
    expect send("ann", "GOT 6\nGOT 2") == "OK\nOK"
    expect send("ann's phone", "JOIN {given.ann_key} AFTER 6\nGOT 1") == "OK inventor\nOK"
    expect send("acme", "GOT 5\nGOT 7") == "OK\nERR missing"

    kill()
    start([])
    expect send("acme-later", "JOIN {given.acme_key} AFTER 6") == "OK company"
    sign_in_office("later")
    expect send("later", "CLOSE c") == "ERR unread company"
  })
}

test "a caller can confirm on several connections at once" {
  with_introduction(given => {
    exchange("ann", "acme")
    _ = simulate(only: [], () => tasks.map([2, 5, 4], number => {
      send("connection {number}", "JOIN {given.ann_key} AFTER 6\nGOT {number}")
    }))

    expect send("office", "CLOSE c") == "ERR unread company"
  })
}

test "whatever fails, a GOT that was answered is kept, and confirms nothing for the other caller" {
  with_introduction(_ => {
    exchange("ann", "acme")
    reply = simulate(() => send("ann", "GOT 6"))

    sign_in_office("later")
    refusal = send("later", "CLOSE c")
    expect refusal == "ERR unread company"
      or (refusal == "ERR unread inventor company" and reply != "OK")
  })
}

// ## Closing

test "closing ends an introduction for both callers, and leaves the others alone" {
  with_introduction(given => {
    _ = introduce("c2", "bob", "bolt")
    expect send("office", "CLOSE c") == "OK"
    for caller in ["ann", "acme"] { expect receive(caller) == "BYE closed" }
    expect is_last_reply("ann-again", "JOIN {given.ann_key}", "ERR denied")
    expect send("office", "CLOSE c") == "ERR missing"
    expect send("bob", "SAY hello") == "OK\nEVENT 3 SAID inventor hello"
  })
}

test "closing ends an introduction's passes, and no other's" {
  with_introduction(given => {
    _ = open("c2")
    kept = appoint("c2", :company)
    expect send("office", "CLOSE c") == "OK"
    _ = open("c")
    for pass in [given.lab_pass, given.audit_pass] {
      expect is_last_reply(pass, "REFEREE {pass}", "ERR denied")
    }

    expect send("bolt's audit", "REFEREE {kept}") == "OK c2 company"
  })
}

test "closing waits for a caller who was away during the exchange" {
  with_introduction(given => {
    _ = send("ann", "OFFER results FOR budget = 91% yield")
    close("ann")
    _ = send("acme", "OFFER budget FOR results = $250,000")
    expect send("office", "CLOSE c") == "ERR unread inventor company"
    expect send("acme", "GOT 6") == "OK"
    expect send("office", "CLOSE c") == "ERR unread inventor"

    transcript = send("ann", "JOIN {given.ann_key}")
    expect transcript.count("EVENT") == 6 and transcript.contains("budget = $250,000")
    expect send("ann", "GOT 5") == "OK"
    expect send("office", "CLOSE c") == "OK"
  })
}

test "closing waits for a free fact too, but not for a message or the caller's own fact" {
  with_introduction(_ => {
    exchange("ann", "acme")
    for caller in ["ann", "acme"] { expect send(caller, "GOT 6") == "OK" }
    expect send("acme", "OFFER name FREE = Acme").ends_with("EVENT 8 REVEALED company name = Acme")
    expect send("office", "CLOSE c") == "ERR unread inventor"
    expect send("ann", "GOT 8\nSAY thanks").ends_with("OK\nOK\nEVENT 9 SAID inventor thanks")
    expect send("office", "CLOSE c") == "OK"
  })
}

test "closing waits for a vouched fact too, and erases the passes and what was vouched for" {
  with_introduction(given => {
    vouched_exchange()
    expect send("ann", "GOT 5") == "OK" and send("acme", "GOT 8") == "OK"
    expect send("office", "CLOSE c") == "ERR unread inventor"
    expect send("ann", "GOT 7") == "OK"
    expect send("office", "CLOSE c") == "OK"

    _ = introduce("c", "bob", "bolt")
    for pass in [given.lab_pass, given.audit_pass] {
      expect is_last_reply(pass, "REFEREE {pass}", "ERR denied")
    }

    expect send("bolt", "OFFER budget! FREE = $250,000") == "ERR unvouched"
  })
}

test "chat and hidden facts needn't be confirmed, whatever is unread in another introduction" {
  with_introduction(_ => {
    _ = introduce("c2", "bob", "bolt")
    exchange("bob", "bolt")
    _ = send("ann", "SAY hello\nOFFER name FOR name = Ann Lee")
    _ = send("acme", "SAY hello\nOFFER budget FOR results = $250,000")
    expect send("office", "CLOSE c") == "OK"
  })
}

test "ANYWAY closes an introduction whatever is unconfirmed" {
  with_introduction(given => {
    exchange("ann", "acme")
    for line in ["CLOSE c NOW", "CLOSE c ANYWAY NOW"] {
      expect send("office", line) == "ERR bad_syntax"
    }

    expect send("office", "CLOSE d ANYWAY") == "ERR missing"
    expect send("office", "CLOSE c ANYWAY") == "OK"
    for caller in ["ann", "acme"] { expect receive(caller) == "BYE closed" }
    for key in [given.ann_key, given.acme_key] {
      expect is_last_reply(key, "JOIN {key}", "ERR denied")
    }
  })
}

test "an exchange that races with a close either stops the close or never happens" {
  with_introduction(given => {
    _ = send("ann", "OFFER name FOR name = Ann Lee")
    close("ann")
    _ = receive("acme")
    set_disk_fault(each(:ok, :slow(2s)))
    (heard, reply) = simulate(
      only: [],
      () => tasks.all(
        () => send("acme", "OFFER name FOR name = Acme"),
        () => send("office", "CLOSE c"),
      ),
    )
    if reply == "OK" {
      expect heard + receive("acme") == "BYE closed" or heard == "ERR denied"
    } else {
      expect reply == "ERR unread inventor company" and revealed("ann", given.ann_key) == both_names
    }
  })
}

// ## Using a name again

test "an introduction that reuses a name starts with nothing confirmed" {
  with_introduction(_ => {
    exchange("ann", "acme")
    for caller in ["ann", "acme"] { expect send(caller, "GOT 6") == "OK" }
    expect send("office", "CLOSE c") == "OK"

    _ = introduce("c", "bob", "bolt")
    exchange("bob", "bolt")
    expect send("office", "CLOSE c") == "ERR unread inventor company"
  })
}

test "an introduction that reuses a name has none of the old one's facts or callers" {
  with_introduction(given => {
    _ = send("ann", "OFFER name FOR name = Ann Lee")
    _ = send("office", "CLOSE c")
    _ = introduce("c", "bob", "bolt")
    expect send("bolt", "OFFER name FREE = Bolt")
      == "OK\nEVENT 3 OFFERED company name FREE\nEVENT 4 REVEALED company name = Bolt"
    expect receive("ann") == "BYE closed"
    expect is_last_reply("ann-again", "JOIN {given.ann_key}", "ERR denied")
  })
}

test "an offer that races with a close doesn't reach the next introduction of that name" {
  with_introduction(_ => {
    (_, reply) = simulate(
      only: [],
      () => tasks.all(
        () => send("ann", "OFFER name FREE = Ann Lee"),
        () => send("office", "CLOSE c ANYWAY\nOPEN c"),
      ),
    )
    key = accept("bolt", reply.words().last() else panic("the office got no reply"))
    expect send("bolt", "JOIN {key}") == "OK company\nEVENT 1 JOINED company"
  })
}
