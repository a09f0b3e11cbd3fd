// The last line that the server sends when it ends a connection. Every BYE is worded here.
import net
import server/listener
import ./refusal { Refusal }

pub type Goodbye =
  | busy      // The server has no room for the connection.
  | idle      // It was silent for too long, or took too long over a line.
  | stopping  // The server is shutting down.
  | too_long  // It sent a line that's over the limit.
  | closed    // The office has closed the caller's introduction.
  | replaced  // The caller has joined alone on another connection.

fn Goodbye.line(self) -> Text { "BYE {@name}\n" }

// Runs `converse`, and sends the refusal or the goodbye that ends it.
pub fn with_last_line(
  edit connection: listener.Connection,
  converse: fn(edit listener.Connection) fails Refusal | Goodbye | listener.EndReason,
) fails listener.EndReason {
  converse(edit connection) catch ending {
    match ending {
      Refusal(refusal) => connection.send(refusal.line())
      Goodbye(goodbye) => connection.send(goodbye.line())
      listener.EndReason(reason) => fail reason
    }
  }
}

// The listener calls this when it has ended a connection itself.
pub fn send_for_listener(socket: net.Conn, reason: listener.EndReason) {
  goodbye = match reason {
    :full => Goodbye.busy
    :idle => Goodbye.idle
    :draining => Goodbye.stopping
    :too_long => Goodbye.too_long
    :stopped(_) | :closed | :aborted => return
  }

  _ = Net.write(socket, goodbye.line())
}
