// Handles a connection until it has signed in.
import server/auth_throttle
import server/config
import server/listener
import ./caller
import ./goodbye
import ./office
import ./places { Place }
import ./protocol
import ./referee
import ./refusal { Refusal }
import ./removals
import ./secret { Digest }
import ./state { State }

pub const options: listener.Options = listener.Options {
  idle_timeout: 5m,
  request_read_timeout: 30s,
  shutdown_timeout: 4s,
  files_per_connection: 0,
  memory_per_connection: 128 << 10,
}

pub fn handle_connection(edit connection: listener.Connection, office_tokens: config.Tokens) {
  // **Only a connection that has given the office's token** can open or close an introduction, or
  // appoint a referee.
  claim before office.serve(_) {
    last auth_throttle.verify_token_text(tokens: office_tokens) returned :valid(_)
  }

  claim never uses State.open except [office.serve]
  claim never uses State.appoint except [office.serve]
  claim never uses State.close except [removals.make]

  // Each of these claims that it asks only for its own kind of removal.
  claim never uses removals.make except [office.serve, caller.serve, referee.serve]
  claim never uses removals.Waiting except [removals.make]

  // A connection takes the seat of the key that it sent, and reaches a seat in no other way.
  claim before caller.serve(_, key, _, alone) {
    last protocol.parse_greeting returned :join(sent, _, said_alone)
      and key == secret.digest(sent)
      and alone == said_alone
  }

  claim never uses State.seat except [caller.serve, removals.make]

  // **Only a connection that has given a referee's pass** can vouch or retract, and only with that
  // pass.
  claim before referee.serve(_, pass) {
    last protocol.parse_greeting returned :referee(sent) and pass == secret.digest(sent)
  }

  claim never uses State.referee except [referee.serve, removals.make]

  goodbye.with_last_line(edit connection, same => greet(edit same, office_tokens))
}

// Any refusal here ends the connection.
fn greet(edit connection: listener.Connection, office_tokens: config.Tokens) {
  var accepted = Map<Digest, Place>()
  loop {
    connection.mark_idle()
    greeting = protocol.parse_greeting(connection.read_line(protocol.max_line_size))

    // Any other greeting signs in or is refused, so the invitations are no longer in use here.
    if greeting is not :accept(_) { accepted.clear() }
    match greeting {
      :office(token) => {
        outcome = auth_throttle.verify_token_text(connection.socket, token, office_tokens)
        if outcome is not :valid(_) { fail Refusal.denied }
        return office.serve(edit connection)
      }
      :accept(invitation) =>
        connection.send("OK {caller.accept(secret.digest(invitation), edit accepted)}\n")
      :join(key, seen, alone) =>
        return caller.serve(edit connection, secret.digest(key), seen, alone)
      :referee(pass) => return referee.serve(edit connection, secret.digest(pass))
    }
  }
}
