// RETRACT, before and after the fact has been revealed.
import tasks
import server/scenarios { close, kill, set_disk_fault, start, wait }
import /src/main {
  budget_withdrawn, deposit_budget, engage, introduce, is_last_reply, offer_budget, receive, send,
  sign_in_office, vouch_for_budget, vouched_exchange, with_introduction, with_server,
}

with scenarios

test "what's retracted can't be offered until it's vouched for again, and nobody hears of it" {
  with_introduction(_ => {
    vouch_for_budget()
    expect send("audit", "RETRACT budget") == "OK"
    expect send("audit", "RETRACT budget") == "ERR missing"
    for bystander in ["ann", "acme", "lab", "office"] { expect receive(bystander) == "" }
    expect send("acme", offer_budget) == "ERR unvouched"

    expect send("audit", "VOUCH budget = $100") == "OK"
    expect send("acme", offer_budget).starts_with("OK\nEVENT 3 OFFERED")
  })
}

test "a malformed RETRACT changes nothing, and a good one makes room for another name" {
  with_introduction(_ => {
    for n in 0..63 { _ = send("audit", "VOUCH fact-{n} = x") }
    expect send("audit", "VOUCH budget = $100") == "OK"
    for line in ["RETRACT", "RETRACT a b"] { expect send("audit", line) == "ERR bad_syntax" }
    expect send("audit", "RETRACT budget!") == "ERR bad_name"
    expect send("audit", "VOUCH more = x") == "ERR too_many_facts"

    expect send("audit", "RETRACT budget") == "OK"
    expect send("audit", "VOUCH more = x\nVOUCH budget = $100") == "OK\nERR too_many_facts"
  })
}

// ## A hidden fact

test "a retracted figure buys nothing, and the corrected one does" {
  with_introduction(_ => {
    first_offer = "OFFER budget! FOR results = $2,500,000"
    _ = send("audit", "VOUCH budget = $2,500,000")
    _ = send("acme", first_offer)
    _ = receive("ann")
    expect send("audit", "RETRACT budget") == "OK"
    for caller in ["ann", "acme"] { expect receive(caller) == budget_withdrawn }

    offered = "EVENT 5 OFFERED inventor results FOR budget!"
    expect send("ann", "OFFER results FOR budget! = 91% yield") == "OK\n{offered}"
    expect send("ann", "WHY") == "OK 1\nMISSING inventor results NEEDS budget!"
    expect send("acme", first_offer) == "{offered}\nERR unvouched"

    expect send("audit", "VOUCH budget = $250,000") == "OK"
    expect send("acme", "OFFER budget! FOR results = $250,000") == """
      OK
      EVENT 6 OFFERED company budget! FOR results
      EVENT 7 REVEALED company budget! = $250,000
      EVENT 8 REVEALED inventor results = 91% yield
      """
  })
}

test "a RETRACT leaves the plain fact, the other side's and another introduction's" {
  with_introduction(_ => {
    _ = introduce("c2", "bob", "bolt")
    _ = engage("bolt's audit", "c2", :company)
    for referee in ["audit", "bolt's audit"] { _ = send(referee, "VOUCH budget = $100") }
    _ = send("lab", "VOUCH budget = $50")
    _ = send("acme", "OFFER budget FOR name = about $100")
    for company in ["acme", "bolt"] { _ = send(company, "OFFER budget! FOR demo = $100") }
    _ = send("ann", "OFFER budget! FOR demo = $50")
    for caller in ["acme", "bob"] { _ = receive(caller) }

    expect send("audit", "RETRACT budget") == "OK"
    for caller in ["ann", "acme"] { expect receive(caller) == "EVENT 6 WITHDREW company budget!" }
    expect send("ann", "WHY")
      == "OK 2\nMISSING company budget NEEDS name\nMISSING inventor budget! NEEDS demo"
    expect send("bob", "WHY") == "OK 1\nMISSING company budget! NEEDS demo"
    for referee in ["lab", "bolt's audit"] { expect send(referee, "RETRACT budget") == "OK" }
  })
}

test "a new referee can retract an earlier one's fact, once they vouch for that name" {
  with_introduction(_ => {
    deposit_budget()
    _ = engage("successor", "c", :company)
    expect is_last_reply("audit", "RETRACT budget", "ERR denied")
    expect send("successor", "RETRACT budget") == "ERR missing"
    expect send("successor", "VOUCH budget = $200") == "OK"
    for caller in ["ann", "acme"] { expect receive(caller) == "" }

    expect send("successor", "RETRACT budget") == "OK"
    for caller in ["ann", "acme"] { expect receive(caller) == budget_withdrawn }
    expect send("acme", "WITHDRAW budget!") == "ERR missing"
  })
}

test "callers who were away learn of a RETRACT when they join, even after a kill" {
  with_introduction(given => {
    deposit_budget()
    for caller in ["ann", "acme"] { close(caller) }
    expect send("audit", "RETRACT budget") == "OK"

    kill()
    start([])
    expect send("ann-later", "JOIN {given.ann_key} AFTER 3") == "OK inventor\n{budget_withdrawn}"
    expect send("acme-later", "JOIN {given.acme_key} AFTER 3") == "OK company\n{budget_withdrawn}"
    expect send("acme-later", "OFFER budget! FOR results = $100") == "ERR unvouched"
  })
}

// ## A revealed fact

test "both callers are told once that a revealed figure was retracted, and it survives a kill" {
  with_introduction(given => {
    _ = send("audit", "VOUCH budget = $9M")
    _ = send("acme", "OFFER budget! FREE = $9M")
    expect receive("ann").ends_with("EVENT 4 REVEALED company budget! = $9M")

    notice = "EVENT 5 RETRACTED company budget!"
    expect send("audit", "RETRACT budget") == "OK"
    for caller in ["ann", "acme"] { expect receive(caller) == notice }

    kill()
    start([])
    expect send("ann-later", "JOIN {given.ann_key} AFTER 4") == "OK inventor\n{notice}"
    expect send("audit-later", "REFEREE {given.audit_pass}") == "OK c company"
    expect send("audit-later", "VOUCH budget = $1M\nRETRACT budget") == "OK\nOK"
    expect send("ann-later", "OFFER design FOR budget! = plans") == """
      OK
      EVENT 6 OFFERED inventor design FOR budget!
      EVENT 7 REVEALED inventor design = plans
      """
  })
}

test "only a revealed fact with a ! gets a RETRACTED, and closing doesn't wait for it" {
  with_introduction(_ => {
    _ = send("audit", "VOUCH x = 1\nVOUCH y = 2\nVOUCH z = 3")
    _ = send("acme", "OFFER x! FOR results = 1\nOFFER y FREE = 2\nOFFER z! FREE = 3")
    expect send("ann", "GOT 7").ends_with("EVENT 7 REVEALED company z! = 3\nOK")
    for (name, news) in [
      ("x", "EVENT 8 WITHDREW company x!"),
      ("y", ""),
      ("z", "EVENT 9 RETRACTED company z!"),
    ] {
      expect send("audit", "RETRACT {name}") == "OK"
      for caller in ["ann", "acme"] { expect receive(caller) == news }
    }

    expect send("office", "CLOSE c") == "OK"
  })
}

test "a revealed fact stays when it's retracted, and the referee can't tell that it was revealed" {
  with_introduction(_ => {
    vouched_exchange()
    expect send("audit", "RETRACT budget\nRETRACT budget") == "OK\nERR missing"
    for caller in ["ann", "acme"] {
      expect receive(caller) == "EVENT 9 RETRACTED company budget!"
    }

    expect send("acme", "WITHDRAW budget!") == "ERR revealed"
    expect send("ann", "OFFER demo FOR budget! = it works").ends_with("inventor demo = it works")
  })
}

test "each side's fact gets a RETRACTED of its own, once in each introduction of that name" {
  with_server(() => {
    sign_in_office("office")
    for round in 1..=2 {
      (ann, acme) = ("ann {round}", "acme {round}")
      (lab, audit, successor) = ("lab {round}", "audit {round}", "successor {round}")
      _ = introduce("c", ann, acme)
      _ = (engage(lab, "c", :inventor), engage(audit, "c", :company))
      for referee in [lab, audit] { expect send(referee, "VOUCH a = 1") == "OK" }
      for caller in [ann, acme] { _ = send(caller, "OFFER a! FREE = 1") }
      expect receive(ann).ends_with("EVENT 6 REVEALED company a! = 1")
      for referee in [lab, audit] { expect send(referee, "RETRACT a") == "OK" }
      for caller in [ann, acme] {
        expect receive(caller) == "EVENT 7 RETRACTED inventor a!\nEVENT 8 RETRACTED company a!"
      }

      _ = engage(successor, "c", :company)
      expect send(successor, "VOUCH a = 2") == "OK"
      expect send(acme, "OFFER a! FREE = 2") == "ERR exists"
      expect send(successor, "RETRACT a") == "OK" and receive(ann) == ""
      expect send("office", "CLOSE c ANYWAY") == "OK"
    }
  })
}

// ## Races and failures

test "a RETRACT that races with an exchange either stops all of it or is announced after it" {
  with_introduction(_ => {
    deposit_budget()
    set_disk_fault(each(:ok, :slow(2s)))
    (reply, _) = simulate(
      only: [],
      () => tasks.all(
        () => send("audit", "RETRACT budget"),
        () => send("ann", "OFFER results FOR budget! = 91% yield"),
      ),
    )

    wait(1m)
    stopped = "{budget_withdrawn}\nEVENT 5 OFFERED inventor results FOR budget!"
    exchanged = """
      EVENT 4 OFFERED inventor results FOR budget!
      EVENT 5 REVEALED company budget! = $100
      EVENT 6 REVEALED inventor results = 91% yield
      EVENT 7 RETRACTED company budget!
      """
    heard = receive("acme")
    expect reply == "OK" and (heard == stopped or heard == exchanged)
  })
}

test "an offer that races with a RETRACT is refused or withdrawn, and never left to be bought" {
  with_introduction(_ => {
    vouch_for_budget()
    set_disk_fault(each(:ok, :slow(2s)))
    (reply, offer_reply) = simulate(
      only: [],
      () => tasks.all(
        () => send("audit", "RETRACT budget"),
        () => send("acme", "OFFER budget! FOR results = $100"),
      ),
    )

    wait(1m)
    events = "EVENT 3 OFFERED company budget! FOR results\n{budget_withdrawn}"
    expect reply == "OK"
      and receive("ann") == if offer_reply == "ERR unvouched" { "" } else { events }
    expect send("ann", "WHY") == "OK 0"
  })
}

test "when two of a referee's connections and the owner take a fact back at once, it goes once" {
  with_introduction(given => {
    deposit_budget()
    _ = send("audit 2", "REFEREE {given.audit_pass}")
    requests = [
      ("audit", "RETRACT budget"),
      ("audit 2", "RETRACT budget"),
      ("acme", "WITHDRAW budget!"),
    ]
    replies = simulate(only: [], () => tasks.map(requests, ((name, line)) => send(name, line)))
    expect replies[..2].sorted() == ["ERR missing", "OK"] and receive("ann") == budget_withdrawn
  })
}

test "whatever fails, a vouch and its fact go together, and do if RETRACT was answered" {
  with_introduction(given => {
    vouch_for_budget()
    _ = send("acme", "OFFER budget! FOR results = $100")
    reply = simulate(() => send("audit", "RETRACT budget"))

    was_withdrawn = send("acme-later", "JOIN {given.acme_key}").ends_with(budget_withdrawn)
    expect was_withdrawn or reply != "OK"

    // Trying again is safe, and says whether the first was saved.
    expect send("audit-later", "REFEREE {given.audit_pass}") == "OK c company"
    expect send("audit-later", "RETRACT budget") == if was_withdrawn { "ERR missing" } else { "OK" }
    expect send("reader", "JOIN {given.acme_key} AFTER 3\n{offer_budget}")
      == "OK company\n{budget_withdrawn}\nERR unvouched"
  })
}

test "whatever fails, a revealed fact's vouch goes only with its RETRACTED, which comes once" {
  with_introduction(given => {
    vouch_for_budget()
    _ = send("acme", offer_budget)
    reply = simulate(() => send("audit", "RETRACT budget"))

    notice = "EVENT 5 RETRACTED company budget!"
    was_announced = send("acme-later", "JOIN {given.acme_key}").ends_with(notice)
    expect was_announced or reply != "OK"
    expect send("audit-later", "REFEREE {given.audit_pass}") == "OK c company"
    expect send("audit-later", "RETRACT budget") == if was_announced { "ERR missing" } else { "OK" }
    expect send("reader", "JOIN {given.acme_key} AFTER 4") == "OK company\n{notice}"
  })
}
