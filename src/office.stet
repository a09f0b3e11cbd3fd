// Serves the licensing office, which opens and closes introductions but can't look inside them.
import server/listener
import ./protocol
import ./refusal { Refusal }
import ./secret
import ./state

pub fn serve(edit connection: listener.Connection) {
  connection.send("OK\n")
  loop {
    connection.mark_idle()
    line = connection.read_line(protocol.max_line_size)
    reply = run(protocol.parse_office_request(line)) catch refusal { refusal.reply() }
    connection.send(reply)
  }
}

fn run(request: protocol.OfficeRequest) -> Text fails Refusal {
  match request {
    :open(name) => {
      (inventor, company) = (secret.generate(), secret.generate())
      state.change(draft => draft.open(name, secret.digest(inventor), secret.digest(company)))
      "OK inventor {inventor} company {company}\n"
    }
    :close(name) => {
      state.change(removes: true, draft => draft.close(name))
      "OK\n"
    }
  }
}
