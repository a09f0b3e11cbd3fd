// Signs a connection in, and hands it to its role's module.
//
// **The claims here say which role may do what.** Those in office, caller and referee say what that
// role's requests read and change, and those in removals that a removal is passed on faithfully.
import server/auth_throttle
import server/config
import server/listener
import ./caller
import ./goodbye
import ./office
import ./places { Place }
import ./protocol
import ./referee
import ./refusal { Refusal }
import ./removals
import ./secret { Digest }
import ./state { State }

pub const options: listener.Options = listener.Options {
  idle_timeout: 5m,
  request_read_timeout: 30s,
  shutdown_timeout: 4s,
  files_per_connection: 0,
  memory_per_connection: 128 << 10,
}

// What a connection has signed in as. Its role's module looks up a key or a pass at each request.
type Role = office | caller(key: Digest, seen: Size, alone: Bool) | referee(pass: Digest)

pub fn handle_connection(edit connection: listener.Connection, office_tokens: config.Tokens) {
  // A connection signs in once, against the office's real token.
  claim sign_in.calls.size <= 1
  claim before sign_in(_, tokens) { identical(tokens, office_tokens) }

  // **Only the office opens an introduction or appoints a referee.**
  claim before State.open(_, _, _, _) { sign_in returned :office }
  claim before State.appoint(_, _, _, _) { sign_in returned :office }

  // **Only a caller reaches a seat, and only by their own key.** Each of their reads and changes
  // begins with `State.seat`.
  claim before State.seat(_, key) { is_caller(key) }

  // **Only a referee reaches an appointment, and only by their own pass.** Vouching and retracting
  // begin with `State.referee`.
  claim before State.referee(_, pass) { sign_in returned :referee(pass) }

  // **Nobody accepts an invitation once they've signed in.**
  claim never uses State.accept except [sign_in]

  // **Each role asks only for its own kind of removal.** One may be made in main's task, where the
  // claims above don't reach, and this is the only way to that task or to a closing.
  claim before removals.make(removal) {
    match removal {
      :close(_, _) => sign_in returned :office
      :withdraw(session, _) => is_caller(session.key)
      :retract(pass, _) => sign_in returned :referee(pass)
    }
  }

  claim never uses removals.Waiting except [removals.make]
  claim never uses State.close except [removals.make]

  // A caller is alone only if they said so.
  claim before caller.serve(_, key, seen, alone) { sign_in returned :caller(key, seen, alone) }

  goodbye.with_last_line(edit connection, same => match sign_in(edit same, office_tokens) {
    :office => office.serve(edit same)
    :caller(key, seen, alone) => caller.serve(edit same, key, seen, alone)
    :referee(pass) => referee.serve(edit same, pass)
  })
}

spec fn is_caller(key: Digest) -> Bool {
  any sign_in(_, _) returned :caller(own, _, _) { own == key }
}

// Any refusal here ends the connection.
fn sign_in(edit connection: listener.Connection, tokens: config.Tokens) -> Role {
  // **The office has given its token,** and anyone else has just the key or the pass that they
  // sent.
  claim if succeeds {
    match result {
      :office => last auth_throttle.verify_token_text(tokens: tokens) returned :valid(_)
      :caller(key, _, alone) => last protocol.parse_greeting returned :join(sent, _, said_alone)
        and key == secret.digest(sent)
        and alone == said_alone
      :referee(pass) =>
        last protocol.parse_greeting returned :referee(sent) and pass == secret.digest(sent)
    }
  }

  var accepted = Map<Digest, Place>()
  loop {
    connection.mark_idle()
    greeting = protocol.parse_greeting(connection.read_line(protocol.max_line_size))

    // Any other greeting signs in or is refused, so the invitations are no longer in use here.
    if greeting is not :accept(_) { accepted.clear() }
    match greeting {
      :office(token) => {
        outcome = auth_throttle.verify_token_text(connection.socket, token, tokens)
        if outcome is not :valid(_) { fail Refusal.denied }
        return :office
      }
      :accept(invitation) =>
        connection.send("OK {caller.accept(secret.digest(invitation), edit accepted)}\n")
      :join(key, seen, alone) => return :caller(secret.digest(key), seen, alone)
      :referee(pass) => return :referee(secret.digest(pass))
    }
  }
}
