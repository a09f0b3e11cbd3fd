// Serves the licensing office, which opens and closes introductions and appoints their referees,
// but can't look inside them.
import server/listener
import server/saved_state
import ./protocol
import ./removals
import ./requests
import ./saving
import ./secret
import ./state { State }

pub fn serve(edit connection: listener.Connection) {
  // **The office can't look inside.** All that it does with the saved data is make a change, which
  // returns nothing.
  claim never uses saved_state.Store except [saving.change, removals.make]

  connection.send("OK\n")
  requests.answer_all(edit connection, line => run(protocol.parse_office_request(line)))
}

fn run(request: protocol.OfficeRequest) -> Text {
  // **Only the office's ANYWAY** skips the check that the callers have what was revealed to them.
  claim before removals.make(removal) {
    removal is :close(name, anyway) and request == :close(name, anyway)
  }

  // A closing gets its OK only once it has been made.
  claim if succeeds and request is :close(name, anyway) {
    removals.make(:close(name, anyway)) returned _
  }

  // A pass is for the introduction and the side that the office named.
  claim before State.appoint(_, name, side, _) { request == :appoint(name, side) }

  match request {
    :open(name) => {
      (inventor, company) = (secret.generate(), secret.generate())
      saving.change(draft => draft.open(name, secret.digest(inventor), secret.digest(company)))
      "OK inventor {inventor} company {company}\n"
    }
    :close(name, anyway) => {
      removals.make(:close(name, anyway))
      "OK\n"
    }
    :appoint(name, side) => {
      pass = secret.generate()
      saving.change(draft => draft.appoint(name, side, secret.digest(pass)))
      "OK {pass}\n"
    }
  }
}
