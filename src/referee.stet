// Serves a referee, who checks one side's facts away from the relay and sees none of the
// introduction.
import server/listener
import ./protocol
import ./refusal { Refusal }
import ./secret { Digest }
import ./state { database }

pub fn serve(edit connection: listener.Connection, pass: Digest) {
  (introduction, side) = database.state().appointment_of(pass)
  connection.send("OK {introduction} {side}\n")
  loop {
    connection.mark_idle()
    line = connection.read_line(protocol.max_line_size)
    if not protocol.is_blank(line) { fail Refusal.unknown }
  }
}
