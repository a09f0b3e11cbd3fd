// Serves a referee, who checks one side's facts away from the relay and sees none of the
// introduction.
import server/listener
import server/saved_state
import ./places
import ./protocol
import ./removals
import ./requests
import ./saving { database }
import ./secret { Digest }
import ./state { State }

pub fn serve(edit connection: listener.Connection, pass: Digest) {
  // **A referee reads only their own appointment.** Their requests only make changes.
  claim never uses saved_state.Store except [appointment_of, run]

  (introduction, side) = appointment_of(pass)
  _place = places.reserve(pass)
  connection.send("OK {introduction} {side}\n")
  requests.answer_all(edit connection, line => run(pass, protocol.parse_referee_request(line)))
}

fn appointment_of(pass: Digest) -> (Text, Text) { database.state().appointment_of(pass) }

fn run(pass: Digest, request: protocol.RefereeRequest) -> Text {
  claim never uses saved_state.Store except [saving.change, removals.make]

  // What's saved is what the referee sent, and it gets a bare OK only once that's done.
  claim before State.vouch(_, _, name, value) { request == :vouch(name, value) }
  claim before removals.make(removal) { removal is :retract(_, name) and request == :retract(name) }
  claim if succeeds and request is :vouch(_, _) { State.vouch returned _ }
  claim if succeeds and request is :retract(_) { removals.make returned _ }
  claim if succeeds { result == "OK\n" }

  // A retraction may use a full store's reserve, as a withdrawal may, and a vouch may not.
  claim before saving.change(removes, _) { removes == (request is :retract(_)) }

  match request {
    :vouch(name, value) => saving.change(draft => draft.vouch(pass, name, value))
    :retract(name) => removals.make(:retract(pass, name))
  }

  "OK\n"
}
