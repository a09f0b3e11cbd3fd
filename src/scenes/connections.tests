// How many connections each party may have, and how long they last.
import tasks
import server/scenarios { close, send_sigterm, wait }
import /src/main {
  accept, engage, is_last_reply, open, receive, send, sign_in_office, with_introduction,
  with_server,
}

with scenarios

// ## How many

test "an invitation can be in use on 16 connections, and one more doesn't end the latest key" {
  with_server(() => {
    sign_in_office("office")
    (invitation, for_company) = open("c")
    keys = List.filled_by(16, n => accept("ann {n + 1}", invitation))
    latest = accept("ann 16", invitation)
    expect not keys.has(latest)
    expect is_last_reply("ann 17", "ACCEPT {invitation}", "ERR too_many_joins")
    _ = accept("acme", for_company)

    if each(true, false) {
      expect send(each("ann 16", "ann 18"), "JOIN {latest}").starts_with("OK inventor")
      expect is_last_reply("ann 19", "ACCEPT {invitation}", "ERR denied")
    } else {
      close("ann 3")
      wait(1s)
      _ = accept("ann 18", invitation)
    }
  })
}

test "a pass can be signed in on 16 connections, which keeps no other referee out" {
  with_introduction(given => {
    for n in 2..=16 {
      expect send("audit {n}", "REFEREE {given.audit_pass}") == "OK c company"
    }

    expect is_last_reply(
      "audit 17",
      "REFEREE {given.audit_pass}\nVOUCH a = x",
      "ERR too_many_joins",
    )
    expect send("acme", "OFFER a! FREE = x") == "ERR unvouched"
    expect send("lab 2", "REFEREE {given.lab_pass}") == "OK c inventor"

    _ = engage("successor", "c", :company)
    expect is_last_reply("audit 18", "REFEREE {given.audit_pass}", "ERR denied")
  })
}

test "however a referee's connection ends, just one of those that race for its place gets it" {
  with_introduction(given => {
    wait(3m)
    for n in 2..=16 {
      expect send("audit {n}", "REFEREE {given.audit_pass}") == "OK c company"
    }

    match each("hang up", "nonsense", "too long", "idle") {
      "hang up" => close("audit")
      "nonsense" => expect is_last_reply("audit", "nonsense", "ERR unknown")
      "too long" => expect is_last_reply("audit", "x".repeat(8_193), "BYE too_long")
      else => wait(3m)
    }

    wait(1s)
    replies = tasks.map(["a", "b", "c"], it => send(it, "REFEREE {given.audit_pass}"))
    expect replies.sorted() == ["ERR too_many_joins", "ERR too_many_joins", "OK c company"]
  })
}

// All that gets a connection a reply and keeps it open, apart from the office's token.
table Credential   | signs_in: Bool | reply: Str {
  invitation       | false          | "OK "  // A new key follows.
  other_invitation | false          | "OK "
  key              | true           | "OK inventor"
  other_key        | true           | "OK company"
  pass             | true           | "OK c company"
}

fn Credential.is_admitted(self, reply: Str) -> Bool {
  if @signs_in { reply == @reply } else { reply.starts_with(@reply) }
}

type Burst = Int where 1 <= it <= 20
type Exit = hang_up | send_nonsense | send_too_much

// Some new connections show a credential, or the newest that hasn't signed in does, or one ends.
type Visit = arrive(Credential, Burst) | show(Credential) | leave(u8, Exit)
type Visits = List<Visit> where it.size <= 14

data Visitor { name: Text, shown: Set<Credential> = Set() }

fn Visitor.leave(self, exit: Exit) {
  match exit {
    :hang_up => {
      close(@name)
      wait(1s)
    }
    :send_nonsense => expect is_last_reply(@name, "nonsense", "ERR unknown")
    :send_too_much => expect is_last_reply(@name, "x".repeat(8_193), "BYE too_long")
  }
}

test "whatever anyone was given can be in use on 16 connections, and never on more" (
  visits: Visits,
) {
  with_introduction(given => {
    (for_inventor, for_company) = open("unjoined")
    lines = [
      "ACCEPT {for_inventor}",
      "ACCEPT {for_company}",
      "JOIN {given.ann_key} AFTER 2",
      "JOIN {given.acme_key} AFTER 2",
      "REFEREE {given.audit_pass}",
    ]
    var present: List<Visitor> = [
      Visitor { name: "ann", shown: Set.of([Credential.key]) },
      Visitor { name: "acme", shown: Set.of([Credential.other_key]) },
      Visitor { name: "audit", shown: Set.of([Credential.pass]) },
    ]

    // In the end each credential is pushed to its limit, which shows any place that was lost.
    for at, visit in visits[..] + Credential.all.map(it => Visit.arrive(it, 17)) {
      (credential, visitors) = match visit {
        :arrive(shown, burst) =>
          (shown, List.filled_by(burst, n => Visitor { name: "visitor {at}-{n}" }))
        :show(shown) => {
          newest =
            present.find_last_where(it => not it.shown.any(had => had.signs_in)) else continue
          (shown, List.filled(1, present.remove(newest)))
        }
        :leave(pick, exit) => {
          if not present.is_empty() { present.remove(Int(pick) % present.size).leave(exit) }
          continue
        }
      }

      room = 16 - present.count(it => it.shown.has(credential))
      replies = tasks.map(visitors, it => send(it.name, lines[Int(credential)]))
      expect replies.count(reply => credential.is_admitted(reply)) == min(visitors.size, room)
      for n, visitor in visitors {
        if credential.is_admitted(replies[n]) {
          var shown = if credential.signs_in { Set<Credential>() } else { visitor.shown }
          shown.add(credential)
          present.push(Visitor { ..visitor, shown })
        } else {
          expect replies[n] == "ERR too_many_joins"
        }
      }
    }

    // No caller was turned out to make room.
    for visitor in present {
      is_caller = visitor.shown.has(:key) or visitor.shown.has(:other_key)
      if is_caller { expect send(visitor.name, "WHY") == "OK 0" }
    }
  })
}

// ## How long

test "a caller can wait for hours, and is told of a shutdown" {
  with_introduction(_ => {
    wait(3h)
    expect receive("office") == "BYE idle"
    expect receive("ann") == ""
    send_sigterm()
    expect receive("ann") == "BYE stopping"
  })
}

test "a referee who has been silent for five minutes is told so, and can sign in again" {
  with_introduction(given => {
    wait(6m)
    expect receive("lab") == "BYE idle"
    expect send("lab again", "REFEREE {given.lab_pass}\nVOUCH a = x") == "OK c inventor\nOK"
  })
}

test "a blank line gives the office and a referee five more minutes, and an ACCEPT has just five" {
  with_server(() => {
    sign_in_office("office")
    (invitation, _) = open("c")
    _ = engage("audit", "c", :company)
    _ = accept("ann", invitation)
    wait(4m)
    for connection in ["office", "audit"] { expect send(connection, "") == "" }
    wait(4m)
    expect receive("ann") == "BYE idle"
    expect send("office", "CLOSE nothing") == "ERR missing"
    expect send("audit", "VOUCH a = 1") == "OK"
  })
}
