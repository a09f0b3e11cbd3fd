// Offering, withdrawing and exchanging plain facts, and asking what's in the way.
import random
import tasks
import server/scenarios
import /src/main {
  both_names, engage, introduce, receive, revealed, send, sign_in_office, vouch_for,
  with_introduction, with_server,
}
import /src/offers { Label, Offers, terms_text }
import /src/samples { best_subset, offers_of, Sample }
import /src/words { Side }

with scenarios

test "both callers get a circular exchange at once, and nothing that's still unpaid" {
  with_introduction(_ => {
    expect send("ann", "OFFER results FOR budget = 91% yield")
      == "OK\nEVENT 3 OFFERED inventor results FOR budget"
    _ = send("ann", "OFFER name FOR name = Ann Lee")

    exchange = """
      EVENT 5 OFFERED company budget FOR results|demo
      EVENT 6 REVEALED company budget = 250000
      EVENT 7 REVEALED inventor results = 91% yield
      """
    expect receive("acme")
      == "EVENT 3 OFFERED inventor results FOR budget\nEVENT 4 OFFERED inventor name FOR name"
    expect send("acme", "OFFER budget FOR results|demo = 250000") == "OK\n{exchange}"
    expect receive("ann") == exchange

    expect send("acme", "WITHDRAW budget") == "ERR revealed"
    expect send("acme", "OFFER budget FREE = 1") == "ERR exists"
    expect send("acme", "WITHDRAW name") == "ERR missing"
    expect send("ann", "WITHDRAW name") == "OK\nEVENT 8 WITHDREW inventor name"
  })
}

test "a fact in another introduction meets no condition" {
  with_introduction(_ => {
    _ = introduce("c2", "bob", "bolt")
    _ = send("ann", "OFFER name FOR name = Ann Lee")
    expect send("bolt", "OFFER name FOR name = Bolt") == "OK\nEVENT 3 OFFERED company name FOR name"
  })
}

test "a withdrawn fact isn't revealed when its price is offered" {
  with_introduction(given => {
    _ = send("ann", "OFFER results FOR budget = 91% yield\nWITHDRAW results")
    _ = send("acme", "OFFER budget FOR results = $250,000")
    expect revealed("reader", given.ann_key) == []
    expect send("acme", "WHY") == "OK 1\nMISSING company budget NEEDS results"
  })
}

test "both callers are told what's in the way, and can loosen their terms" {
  with_introduction(given => {
    _ = send("ann", "OFFER name FOR name = Ann Lee")
    _ = send("acme", "OFFER name FOR name results = Acme")
    _ = receive("ann")
    for caller in ["ann", "acme"] {
      expect send(caller, "WHY") == """
        OK 3
        MISSING company name NEEDS results
        WAITING company name NEEDS name
        WAITING inventor name NEEDS name
        """
    }

    _ = send("acme", "WITHDRAW name\nOFFER name FOR name = Acme")
    expect send("acme", "WHY") == "OK 0"
    expect revealed("reader", given.ann_key) == both_names
  })
}

// Offers each fact in turn, in a new introduction. Returns what's revealed, and the answer to WHY.
fn outcome_of(name: Str, offers: Offers, order: [Label]) -> (List<Text>, Text) {
  (key, _) = introduce(name, "{name} inventor", "{name} company")
  for side in Side.all { _ = engage("{name} {side.name} referee", name, side) }
  for label in order {
    if vouch_for(label.name, "the {label.text()}") is some(vouch) {
      expect send("{name} {label.owner.name} referee", vouch) == "OK"
    }

    line = "OFFER {label.name} {terms_text(offers[label])} = the {label.text()}"
    expect send("{name} {label.owner.name}", line).lines().has("OK")
  }

  (revealed("{name} reader", key).sorted(), send("{name} reader", "WHY"))
}

test "in any order, the same offers reveal the same facts and get the same explanation" (
  samples: List<Sample>,
  seed: u64,
) {
  offers = offers_of(samples)
  var shuffled = offers.keys(), rng = random.new(seed)
  rng.shuffle(edit shuffled)
  with_server(() => {
    sign_in_office("office")
    outcome = outcome_of("forward", offers, offers.keys())
    expect outcome.0 == best_subset(offers).map(it => "{it.text()} = the {it.text()}").sorted()
    expect outcome_of("backward", offers, offers.keys().reversed()) == outcome
    expect outcome_of("shuffled", offers, shuffled) == outcome
  })
}

// ## Races and failures

test "offers that cross are exchanged once" {
  with_introduction(given => {
    _ = simulate(
      only: [],
      () => tasks.all(
        () => send("ann", "OFFER name FOR name = Ann Lee"),
        () => send("acme", "OFFER name FOR name = Acme"),
      ),
    )
    expect revealed("reader", given.ann_key) == both_names
  })
}

test "a withdrawal that races with an exchange either stops all of it or is refused" {
  with_introduction(given => {
    _ = send("ann", "OFFER name FOR name = Ann Lee")
    (reply, _) = simulate(
      only: [],
      () => tasks.all(
        () => send("ann", "WITHDRAW name"),
        () => send("acme", "OFFER name FOR name = Acme"),
      ),
    )
    was_withdrawn = reply.lines().has("OK")
    expect was_withdrawn != reply.lines().has("ERR revealed")
    expect revealed("reader", given.ann_key) == if was_withdrawn { [] } else { both_names }
  })
}

// This runs many times, with a crash, a power loss or a bad disk at each write and sync in turn.
test "whatever fails, an exchange is whole or absent, and one that anybody saw is kept" {
  with_introduction(given => {
    _ = send("ann", "OFFER name FOR name = Ann Lee")
    _ = receive("acme")
    heard = simulate(() => send("acme", "OFFER name FOR name = Acme") + receive("ann"))

    saved = revealed("ann-later", given.ann_key)
    expect revealed("acme-later", given.acme_key) == saved
    expect saved == both_names
      or (saved == [] and not heard.contains("OK") and not heard.contains("EVENT"))

    // Trying again is safe, and finds Ann's hidden fact still there.
    _ = send("acme-later", "OFFER name FOR name = Acme")
    expect revealed("ann-last", given.ann_key) == both_names
  })
}

test "whatever fails, a withdrawal that was confirmed keeps the fact from being revealed" {
  with_introduction(given => {
    _ = send("ann", "OFFER name FOR name = Ann Lee")
    reply = simulate(() => send("ann", "WITHDRAW name"))

    was_withdrawn = send("ann-later", "JOIN {given.ann_key}").contains("WITHDREW")
    expect was_withdrawn or not reply.contains("OK")
    expect send("acme-later", "JOIN {given.acme_key}\nOFFER name FOR name = Acme").lines().has("OK")
    expect revealed("reader", given.ann_key) == if was_withdrawn { [] } else { both_names }
  })
}
