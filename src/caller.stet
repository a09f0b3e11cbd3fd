// Serves one of the two callers in an introduction.
import server/listener
import ./goodbye { Goodbye }
import ./places { Place }
import ./protocol
import ./refusal { Refusal }
import ./removals
import ./requests
import ./saving { database }
import ./secret { Digest }
import ./sessions
import ./stalemate
import ./state { Session, State }

const events_per_batch = 8

// Trades an invitation for a key. `held` has the connection's place for each one that it has sent.
pub fn accept(invitation: Digest, edit held: Map<Digest, Place>) -> Text {
  if not database.state().has_invitation(invitation) { fail Refusal.denied }
  if not held.has(invitation) { held[invitation] = places.reserve(invitation) }
  key = secret.generate()
  saving.change(draft => draft.accept(invitation, secret.digest(key)))
  key
}

pub fn serve(edit connection: listener.Connection, key: Digest, already_seen: Size, alone: Bool) {
  // **Only a JOIN … ALONE ends other connections,** and it has done so before its OK.
  claim never uses State.start_round except [sessions.replace_all]
  claim if not alone { sessions.replace_all never called }
  claim before listener.Connection.send(_, _) { not alone or sessions.replace_all(key) returned _ }

  // **Only a GOT confirms,** and sending or skipping an event doesn't.
  claim never uses State.confirm except [run]

  if already_seen > database.state().event_count(key) { fail Refusal.missing }
  place = places.reserve(key)

  // This is read before the wait, so that a JOIN … ALONE also ends a JOIN that's still waiting.
  current = database.state().session(key)

  // Coming back saves nothing, so it works even when the disk is full. It's a change all the same,
  // so that it waits for the earlier ones, and the transcript shows whether they were saved.
  saving.change(draft => draft.join(key))
  session = if alone { sessions.replace_all(key) } else { current }
  connection.send("OK {database.state().side_of(key).name}\n")

  connection.idle_timeout = forever  // The other caller may take days.
  sessions.hold(edit connection, session, place, same => converse(edit same, session, already_seen))
}

// Answers requests, and between them sends each event after the first `already_seen`. Events come
// from what's on disk, so a slow caller needs no queue, and nobody sees what a crash could undo.
fn converse(edit connection: listener.Connection, session: Session, already_seen: Size) {
  claim before run(used, _) { used == session }

  var seen: Int = already_seen
  loop {
    seen = send_events(edit connection, session, seen)
    news = database.watch(saved => saved.has_news(session, seen)) catch _ { fail Refusal.down }
    connection.mark_idle()
    line =
      connection.read_line_or(protocol.max_line_size, news.key, () => news.is_due()) else continue
    requests.answer(
      edit connection,
      line,
      sent => run(session, protocol.parse_caller_request(sent)),
    )
  }
}

// Returns the number of the last event that the caller now has.
fn send_events(edit connection: listener.Connection, session: Session, seen: Int) -> Int {
  var number = seen
  loop {
    if database.state().is_replaced(session) { fail Goodbye.replaced }
    batch = database.state().events_after(session.key, number, events_per_batch)
    if batch.is_empty() { return number }
    for event in batch {
      number += 1
      connection.send(event.line(number))
    }
  }
}

fn run(session: Session, request: protocol.CallerRequest) -> Text fails Refusal | Goodbye {
  claim before State.confirm(_, _, number) { request == :got(number) }

  // **Every change is made as this session.** main.stet claims that none is once it's replaced.
  claim never uses saving.change_and_return except [sessions.change_as, removals.make]
  claim before sessions.change_as(used, _, _) { used == session }
  claim before removals.make(removal) { removal is :withdraw(used, _) and used == session }

  // A withdrawal gets its OK only once it has been made.
  claim if succeeds and request is :withdraw(name) {
    removals.make(:withdraw(session, name)) returned _
  }

  // A reply is a bare OK, or else the whole explanation of the caller's own offers.
  claim before stalemate.explain(given) { last State.offers returned own and identical(own, given) }
  claim if succeeds {
    if request is :why {
      last stalemate.explain returned lines and result == "OK {lines.size}\n{lines.join("")}"
    } else {
      result == "OK\n"
    }
  }

  key = session.key
  match request {
    :say(message) => sessions.change_as(session, draft => draft.say(key, message))
    :offer(name, terms, value) =>
      sessions.change_as(session, draft => draft.offer(key, name, terms, value))
    :withdraw(name) => removals.make(:withdraw(session, name))
    :got(number) => sessions.change_as(session, draft => draft.confirm(key, number))
    :why => {
      lines = stalemate.explain(database.state().offers(key))
      return "OK {lines.size}\n{lines.join("")}"
    }
  }

  "OK\n"
}
