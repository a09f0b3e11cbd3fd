// Puts changes to the introductions on disk. Every change goes through here.
import error
import server/rules
import server/saved_state
import ./goodbye { Goodbye }
import ./refusal { Refusal }
import ./state { State }

pub const database = saved_state.Database<State>.new()

// Runs `apply` on a draft of the State, and returns once its edits are on disk. If it's refused,
// they're discarded. A change that `removes` data may use the full store's reserve, while it lasts.
pub fn change_and_return<T: Copy + Owned>(
  removes: Bool,
  apply: pure fn(edit State) -> T fails Refusal | Goodbye uses nothing,
) -> T fails Refusal | Goodbye {
  database.change(rules.no_caller(), (state, tx) => {
    if removes { tx.allow_when_full() }
    apply(edit state)
  }) catch error.Error(failure) {
    Log.line("can't save a change: {failure}")
    fail Refusal.down
  }
}

// The usual form. It returns nothing, so a role that may use only this can't read the data by it.
pub fn change(
  removes: Bool = false,
  apply: pure fn(edit State) fails Refusal | Goodbye uses nothing,
) fails Refusal | Goodbye {
  change_and_return(removes, apply)
}
