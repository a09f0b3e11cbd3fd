// How a caller's connection ends. It holds a session, which lasts until the office closes the
// introduction, or the caller joins alone on another connection.
import tasks
import server/listener
import ./goodbye { Goodbye }
import ./places { Place }
import ./refusal { Refusal }
import ./saving { database }
import ./secret { Digest }
import ./state { Session, State }

const time_to_take_bye = 5s

// Ends every session of this key, and returns a new one.
pub fn replace_all(key: Digest) -> Session {
  claim if succeeds {
    any State.start_round(_, given) returned begun { given == key and result == begun }
  }

  claim if succeeds { result.key == key }

  saving.change_and_return(removes: true, draft => draft.start_round(key))
}

// Makes a caller's change. The check is part of it, so a JOIN … ALONE can't come between them.
pub fn change_as(
  session: Session,
  removes: Bool = false,
  apply: pure fn(edit State) fails Refusal uses nothing,
) fails Refusal | Goodbye {
  claim before State.is_replaced(_, checked) { checked == session }

  saving.change(removes, draft => {
    if draft.is_replaced(session) { fail Goodbye.replaced }
    apply(edit draft)
  })
}

// Runs `converse` until the connection ends, and sends its last line. It should fail with
// `Goodbye.replaced` as soon as it finds that the session was replaced.
pub fn hold(
  edit connection: listener.Connection,
  session: Session,
  place: Place,
  converse: fn(edit listener.Connection) fails Refusal | Goodbye | listener.EndReason,
) {
  // The last line is sent and flushed in here, so that it can be cut off too.
  tasks.cancel_when(
    () => {
      goodbye.with_last_line(edit connection, same => {
        // A key that has been used stops working only when the office closes the introduction.
        converse(edit same) catch Refusal(:denied) { fail Goodbye.closed }
      })

      connection.flush()
    },
    () => wait_to_cut_off(session, place),
  )
}

// A connection that isn't being read is stuck in a send, and can't notice that it was replaced. So
// this gives up its place, and returns once it has had time to take its BYE.
fn wait_to_cut_off(session: Session, place: Place) {
  while not database.state().is_replaced(session) {
    news = database.watch(saved => saved.is_replaced(session)) catch _ { return }
    if not news.key.wait_until(() => news.is_due()) { return }
  }

  place.give_up()
  _ = tasks.yield_now()  // One that isn't stuck takes its BYE now, however many others are.
  _leaving = places.reserve_for_leaving(session.key) else return
  _ = tasks.sleep(time_to_take_bye)
}
