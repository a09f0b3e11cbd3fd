// Answers the requests of a connection that has signed in, whatever its role.
import server/listener
import ./goodbye { Goodbye }
import ./protocol
import ./refusal { Refusal }

// Answers one line after another, for a role that's sent nothing but replies.
pub fn answer_all(
  edit connection: listener.Connection,
  run: fn([u8]) -> Text fails Refusal | Goodbye,
) {
  loop {
    connection.mark_idle()
    line = connection.read_line(protocol.max_line_size)
    answer(edit connection, line, run)
  }
}

// Sends what `run` returns for the line, or its refusal. It fails with one that ends the
// connection.
pub fn answer(
  edit connection: listener.Connection,
  line: [u8],
  run: fn([u8]) -> Text fails Refusal | Goodbye,
) {
  if protocol.is_blank(line) { return }
  reply = run(line) catch Refusal(refusal) {
    if refusal.ends_connection { fail refusal }
    refusal.line()
  }

  connection.send(reply)
}
