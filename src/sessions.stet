// A caller's connection is a session, which lasts until they join alone on another.
import ./refusal { Refusal }
import ./saving
import ./secret { Digest }
import ./state { Session, State }

// Ends every session of this key, and returns a new one.
pub fn replace_all(key: Digest) -> Session fails Refusal {
  claim if succeeds {
    any State.start_round(_, given) returned begun { given == key and result == begun }
  }

  claim if succeeds { result.key == key }

  saving.change_and_return(removes: true, draft => draft.start_round(key))
}

// Makes a caller's change. The check is part of it, so a JOIN … ALONE can't come between them.
pub fn change_as(
  session: Session,
  removes: Bool = false,
  apply: pure fn(edit State) fails Refusal uses nothing,
) fails Refusal {
  claim before State.is_replaced(_, checked) { checked == session }

  saving.change(removes, draft => {
    if draft.is_replaced(session) { fail Refusal.replaced }
    apply(edit draft)
  })
}
