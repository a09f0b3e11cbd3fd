// Serves a referee, who checks one side's facts away from the relay and sees none of the
// introduction.
import server/listener
import ./protocol
import ./refusal { Refusal }
import ./secret { Digest }
import ./state { database }

pub fn serve(edit connection: listener.Connection, pass: Digest) {
  (introduction, side) = database.state().appointment_of(pass)
  connection.send("OK {introduction} {side}\n")
  loop {
    connection.mark_idle()
    line = connection.read_line(protocol.max_line_size)
    if protocol.is_blank(line) { continue }
    reply = run(pass, protocol.parse_referee_request(line)) catch refusal { refusal.reply() }
    connection.send(reply)
  }
}

fn run(pass: Digest, request: protocol.Vouch) -> Text fails Refusal {
  state.change(draft => draft.vouch(pass, request.name, request.value))
  "OK\n"
}
