// Appointing referees, their vouching, and the facts that they vouch for.
import tasks
import server/scenarios { kill, set_disk_fault, start, wait }
import /src/main {
  accept, appoint, engage, introduce, is_last_reply, offer_budget, open, receive, send,
  sign_in_office, vouch_for_budget, vouched_exchange, with_introduction, with_server,
}

with scenarios

// ## Appointing

test "the office can appoint referees before anyone has joined, and that adds no event" {
  with_server(() => {
    sign_in_office("office")
    (invitation, _) = open("c")
    (lab, audit) = (engage("lab", "c", :inventor), engage("audit", "c", :company))
    expect lab.size == 32 and lab != audit
    expect send("office", "APPOINT d company") == "ERR missing"
    expect send("office", "APPOINT c! company") == "ERR bad_name"
    for line in ["APPOINT c judge", "APPOINT d judge", "APPOINT c", "APPOINT c company now"] {
      expect send("office", line) == "ERR bad_syntax"
    }

    expect send("ann", "JOIN {accept("ann", invitation)}") == "OK inventor\nEVENT 1 JOINED inventor"
    for referee in ["lab", "audit"] { expect receive(referee) == "" }
  })
}

test "a pass that has ended is no use on a connection that's still open" {
  with_introduction(given => {
    expect send("office", each("APPOINT c company", "CLOSE c", "CLOSE c\nOPEN c")).starts_with("OK")
    expect receive("audit") == ""
    expect is_last_reply("audit", each("VOUCH budget = $1", "RETRACT budget"), "ERR denied")
    expect is_last_reply("audit again", "REFEREE {given.audit_pass}", "ERR denied")
  })
}

test "appointing again drops what was vouched for, but no deposit, and nothing of the other side's" {
  with_introduction(given => {
    expect send("audit", "VOUCH budget = $250,000\nVOUCH name = Acme") == "OK\nOK"
    _ = send("lab", "VOUCH results = 91% yield")
    _ = send("acme", "OFFER name! FOR name = Acme")
    expect appoint("c", :company) != given.audit_pass
    expect is_last_reply("audit", "VOUCH budget = $250,000", "ERR denied")
    expect is_last_reply("audit again", "REFEREE {given.audit_pass}", "ERR denied")
    expect send("acme", "OFFER budget! FREE = $250,000") == "ERR unvouched"
    expect send("ann", "OFFER name FOR name! = Ada") == """
      EVENT 3 OFFERED company name! FOR name
      OK
      EVENT 4 OFFERED inventor name FOR name!
      EVENT 5 REVEALED company name! = Acme
      EVENT 6 REVEALED inventor name = Ada
      """
    expect send("lab", "VOUCH demo = it works") == "OK"
    expect send("ann", "OFFER results! FREE = 91% yield").starts_with("OK")
  })
}

// ## Vouching

test "a referee can vouch for 64 names, and then only change those, and nobody hears of it" {
  with_introduction(_ => {
    for n in 0..64 { expect send("audit", "VOUCH fact-{n} = x") == "OK" }
    expect send("audit", "VOUCH more = x") == "ERR too_many_facts"
    expect send("audit", "VOUCH fact-0 = y") == "OK"
    expect send("audit", "VOUCH budget=x\nVOUCH budget! = x") == "ERR bad_syntax\nERR bad_name"
    expect send("lab", "VOUCH more = x") == "OK"

    _ = engage("second audit", "c", :company)
    expect send("second audit", "VOUCH more = x") == "OK"
    for bystander in ["ann", "acme", "office"] { expect receive(bystander) == "" }
  })
}

test "a vouch is for one value, name, side and introduction, and survives a kill" {
  with_introduction(given => {
    _ = introduce("c2", "bob", "bolt")
    expect send("audit", "VOUCH budget = $250,000") == "OK"
    for (caller, line) in [
      ("acme", "OFFER budget! FREE = $250000"),
      ("acme", "OFFER funds! FREE = $250,000"),
      ("ann", "OFFER budget! FREE = $250,000"),
      ("bolt", "OFFER budget! FREE = $250,000"),
    ] {
      expect send(caller, line) == "ERR unvouched"
    }

    kill()
    start([])
    expect send("audit-later", "REFEREE {given.audit_pass}") == "OK c company"
    expect send("acme-later", "JOIN {given.acme_key} AFTER 2\nOFFER budget! FREE =  $250,000\t")
      == """
        OK company
        OK
        EVENT 3 OFFERED company budget! FREE
        EVENT 4 REVEALED company budget! = $250,000
        """
  })
}

test "vouching again counts for later offers, and leaves a deposited fact as it is" {
  with_introduction(_ => {
    vouch_for_budget()
    _ = send("acme", "OFFER budget! FOR results = $100")
    expect send("audit", "VOUCH budget = $200") == "OK"
    expect send("acme", "OFFER budget! FREE = $300") == "ERR exists"
    if each(true, false) {
      expect send("acme", "WITHDRAW budget!") == "OK\nEVENT 4 WITHDREW company budget!"
      expect send("acme", "OFFER budget! FREE = $100") == "ERR unvouched"
      expect send("acme", "OFFER budget! FREE = $200")
        == "OK\nEVENT 5 OFFERED company budget! FREE\nEVENT 6 REVEALED company budget! = $200"
    } else {
      expect send("ann", "OFFER results FREE = x").contains("REVEALED company budget! = $100\n")
    }
  })
}

// ## Vouched facts

test "a demand for a vouched fact isn't met by junk, and the referees hear nothing" {
  with_introduction(_ => {
    vouched_exchange()
    for bystander in ["lab", "audit", "office"] { expect receive(bystander) == "" }
  })
}

test "a plain fact and a vouched one of the same name are revealed and withdrawn separately" {
  with_introduction(_ => {
    _ = send("audit", "VOUCH budget = $250,000")
    _ = send("acme", "OFFER budget FOR name = about $200,000\nOFFER budget! FOR results = $250,000")
    _ = receive("ann")
    events = """
      EVENT 5 OFFERED inventor name FOR budget
      EVENT 6 REVEALED company budget = about $200,000
      EVENT 7 REVEALED inventor name = Ada
      """
    expect send("ann", "OFFER name FOR budget = Ada") == "OK\n{events}"
    expect send("acme", "WITHDRAW budget") == "{events}\nERR revealed"
    expect send("acme", "WITHDRAW budget!") == "OK\nEVENT 8 WITHDREW company budget!"
    expect send("acme", "OFFER budget! FOR demo = $250,000")
      == "OK\nEVENT 9 OFFERED company budget! FOR demo"
  })
}

test "a circle of plain and vouched facts is explained, and its last offer reveals it in any order" {
  var offers: List<(Text, Text)> = [
    ("ann", "OFFER results! FOR budget name = 91% yield"),
    ("acme", "OFFER budget! FOR results! = $250,000"),
    ("acme", "OFFER name FOR demo!|results = Acme"),
  ]
  last = each(0..3)
  (closer, closing_offer) = offers.remove(last)
  if each(false, true) { offers.reverse() }
  with_introduction(_ => {
    _ = send("lab", "VOUCH results = 91% yield")
    _ = send("audit", "VOUCH budget = $250,000")
    for (caller, line) in offers { _ = send(caller, line) }
    for caller in ["ann", "acme"] { _ = receive(caller) }
    if last == 2 {
      expect send("ann", "WHY") == """
        OK 3
        MISSING inventor results! NEEDS name
        WAITING company budget! NEEDS results!
        WAITING inventor results! NEEDS budget
        """
    }

    expect send(closer, closing_offer).lines()[2..].join("\n") == """
      EVENT 6 REVEALED company budget! = $250,000
      EVENT 7 REVEALED company name = Acme
      EVENT 8 REVEALED inventor results! = 91% yield
      """
  })
}

// ## Races and failures

test "of two clerks who appoint at once, just one is left with a pass that works" {
  with_introduction(_ => {
    for clerk in ["a", "b"] { sign_in_office(clerk) }
    replies = simulate(only: [], () => tasks.map(["a", "b"], it => send(it, "APPOINT c company")))
    greetings = replies.map(reply => send(reply, reply.replace("OK", "REFEREE")))
    expect greetings.sorted() == ["ERR denied", "OK c company"]
  })
}

test "a referee's connections share the 64 names, even when they vouch at once" {
  with_introduction(given => {
    for n in 0..63 { _ = send("audit", "VOUCH fact-{n} = x") }
    for name in ["a", "b"] { _ = send(name, "REFEREE {given.audit_pass}") }
    replies = simulate(only: [], () => tasks.map(["a", "b"], it => send(it, "VOUCH {it} = x")))
    expect replies.sorted() == ["ERR too_many_facts", "OK"]
  })
}

test "an offer that races with the end of its vouch is made whole or not at all" {
  with_introduction(_ => {
    vouch_for_budget()
    (rival, line) = each(("audit", "VOUCH budget = $200"), ("office", "APPOINT c company"))
    set_disk_fault(each(:ok, :slow(2s)))
    (reply, _) =
      simulate(only: [], () => tasks.all(() => send("acme", offer_budget), () => send(rival, line)))
    events = "EVENT 3 OFFERED company budget! FREE\nEVENT 4 REVEALED company budget! = $100"
    expect [("OK\n{events}", Text(events)), ("ERR unvouched", "")].has((reply, receive("ann")))
  })
}

test "a VOUCH that races with the end of its pass never counts afterwards" {
  with_introduction(_ => {
    request = each("APPOINT c company", "CLOSE c")
    set_disk_fault(each(:ok, :slow(2s)))
    _ = simulate(
      only: [],
      () => tasks.all(() => send("audit", "VOUCH budget = $100"), () => send("office", request)),
    )
    set_disk_fault(:ok)
    wait(1m)
    if request == "CLOSE c" { _ = introduce("c", "bob", "bolt") }
    expect send(if request == "CLOSE c" { "bolt" } else { "acme" }, offer_budget) == "ERR unvouched"
  })
}

test "whatever fails, just one value is vouched for, and it's the new one if that was answered" {
  with_introduction(given => {
    vouch_for_budget()
    reply = simulate(() => send("audit", "VOUCH budget = $200"))

    expect send("acme-later", "JOIN {given.acme_key} AFTER 2") == "OK company"
    accepted = ["$100", "$200"].filter(value => {
      send("acme-later", "OFFER budget! FOR x = {value}\nWITHDRAW budget!").starts_with("OK")
    })

    expect accepted == ["$200"] or (accepted == ["$100"] and reply != "OK")
  })
}

test "whatever fails, a referee's pass and vouches end together, and do if APPOINT was answered" {
  with_introduction(given => {
    vouch_for_budget()
    reply = simulate(() => send("office", "APPOINT c company"))

    expect send("acme-later", "JOIN {given.acme_key} AFTER 2") == "OK company"
    has_ended = send("audit-later", "REFEREE {given.audit_pass}") == "ERR denied"
    expect has_ended == (send("acme-later", offer_budget) == "ERR unvouched")
    if reply.strip_prefix("OK ") is some(new_pass) {
      expect has_ended and send("successor", "REFEREE {new_pass}") == "OK c company"
    }
  })
}
