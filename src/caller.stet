// Serves one of the two callers in an introduction.
import server/listener
import ./secret { Digest }
import ./state { database }

// Trades an invitation for a key.
pub fn accept(invitation: Str) -> Text {
  key = secret.generate()
  state.change(draft => draft.accept(secret.digest(invitation), secret.digest(key)))
  key
}

pub fn serve(edit connection: listener.Connection, key: Digest) {
  // Coming back saves nothing, so it works even when the disk is full.
  if not database.state().has_joined(key) { state.change(draft => draft.join(key)) }
  connection.send("OK {database.state().side_of(key).name}\n")
}
