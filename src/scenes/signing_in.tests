// Who gets in with which secret, and which commands they can then use.
import tasks
import server/scenarios { checkpoint, count_writes_containing }
import /src/main {
  accept, appoint, engage, is_last_reply, office_token, open, receive, send, sign_in_office,
  with_introduction, with_server,
}

with scenarios

test "only the office can open an introduction" {
  with_server(() => {
    expect is_last_reply("guesser", "OFFICE guess\nOPEN c", "ERR denied")
    expect is_last_reply("stranger", "OPEN c", "ERR unknown")
    sign_in_office("office")
    _ = open("c")
  })
}

test "the office can sign in when its token is a phrase" {
  phrase = "correct horse  battery staple"
  with_server(phrase, () => {
    expect send("office", "OFFICE {phrase}") == "OK"
    expect is_last_reply("guesser", "OFFICE correct", "ERR denied")
  })
}

test "once a caller has joined, the invitation is no use to the office or anyone else" {
  with_server(() => {
    sign_in_office("office")
    (invitation, _) = open("c")
    key = accept("ann", invitation)
    expect send("ann", "JOIN {key}").starts_with("OK inventor")

    expect is_last_reply("snoop-1", "ACCEPT {invitation}", "ERR denied")
    expect is_last_reply("snoop-2", "JOIN {invitation}", "ERR denied")
    expect is_last_reply("snoop-3", "JOIN {office_token}", "ERR denied")
    expect is_last_reply("snoop-4", "OFFICE {key}", "ERR denied")
    expect send("ann-again", "JOIN {key}").starts_with("OK inventor")
  })
}

test "a caller who missed their key can accept again, and only the new key works" {
  with_server(() => {
    sign_in_office("office")
    (_, invitation) = open("c")
    lost = accept("first", invitation)
    key = accept("second", invitation)
    expect is_last_reply("first", "JOIN {lost}", "ERR denied")
    expect send("second", "JOIN {key}").starts_with("OK company")
  })
}

test "of two people who race with one invitation, exactly one gets the seat" {
  with_server(() => {
    sign_in_office("office")
    (invitation, _) = open("c")
    replies = simulate(only: [], () => tasks.map(["a", "b"], person => {
      reply = send(person, "ACCEPT {invitation}")
      if reply.strip_prefix("OK ") is some(key) { send(person, "JOIN {key}") } else { reply }
    }))

    expect replies.count(reply => reply.starts_with("OK inventor")) == 1
    expect replies.has("ERR denied")
  })
}

test "a pass is no key or invitation, and neither of those is a pass" {
  with_server(() => {
    sign_in_office("office")
    (accepted, unused) = open("c")
    (key, pass) = (accept("ann", accepted), appoint("c", :inventor))
    for command in ["JOIN", "ACCEPT", "OFFICE"] {
      expect is_last_reply(command, "{command} {pass}", "ERR denied")
    }

    for secret in [key[..], accepted[..], unused[..], office_token] {
      expect is_last_reply(secret, "REFEREE {secret}", "ERR denied")
    }
  })
}

test "a connection can't use another role's commands, or switch to another seat" {
  with_introduction(given => {
    callers = ["SAY hello", "OFFER a FREE = x", "WITHDRAW a", "WHY", "GOT 1"]
    offices = ["OPEN d", "CLOSE c", "CLOSE c ANYWAY", "APPOINT c company"]
    sign_in = "REFEREE {given.audit_pass}"
    greetings = [
      "JOIN {given.acme_key}",
      "ACCEPT {given.acme_key}",
      "OFFICE {office_token}",
      sign_in,
    ]
    for line in callers { expect is_last_reply("stranger {line}", line, "ERR unknown") }
    for line in offices { expect is_last_reply("stranger {line}", line, "ERR unknown") }
    for line in callers[..] + greetings {
      expect is_last_reply("clerk {line}", "OFFICE {office_token}\n{line}", "OK\nERR unknown")
    }

    for line in offices[..] + greetings {
      expect is_last_reply(
        "ann {line}",
        "JOIN {given.ann_key} AFTER 2\n{line}",
        "OK inventor\nERR unknown",
      )
    }

    for at, greeting in ["JOIN {given.ann_key} AFTER 2", "OFFICE {office_token}"] {
      expect send("voucher {at}", greeting).starts_with("OK")
    }

    request = each("VOUCH a = x", "RETRACT budget")
    for voucher in ["voucher 0", "voucher 1", "stranger"] {
      expect is_last_reply(voucher, request, "ERR unknown")
    }

    for line in callers[..] + offices + greetings {
      expect is_last_reply("audit {line}", "{sign_in}\n{line}", "OK c company\nERR unknown")
    }

    expect receive("acme") == ""
  })
}

test "no token, invitation, key or pass is ever written to disk or logged" {
  with_server(() => {
    began = checkpoint()
    sign_in_office("office")
    (invitation, _) = open("c")
    key = accept("ann", invitation)
    expect send("ann", "JOIN {key}").starts_with("OK inventor")
    pass = engage("lab", "c", :inventor)
    for secret in [office_token, invitation[..], key[..], pass[..]] {
      expect count_writes_containing(secret) == 0 and not began.was_logged(secret)
    }
  })
}
