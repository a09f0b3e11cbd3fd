// The saved introductions. Nothing here waits, apart from `change`.
import error
import server/rules
import server/saved_state
import server/store
import ./refusal { Refusal }
import ./secret { Digest }
import ./words { Name, Side }

// One caller's place in an introduction.
data Seat { side: Side, invitation: Digest? }

// An introduction's name, and the name of a side.
type SeatId = (Name, Text)

pub type State { seats: store.Table<SeatId, Seat> = store.Table() }

pub State is store.Tables

pub State is saved_state.Stored {
  fn rules(_before: State, _after: State, edit _tx: saved_state.Tx) {}
}

pub const database = saved_state.Database<State>.new()

// Runs `apply` on a draft of the State, and returns once its edits are on disk. If it's refused,
// they're discarded.
pub fn change(apply: pure fn(edit State) fails Refusal uses nothing) fails Refusal {
  database.change(rules.no_caller(), (state, _) => apply(edit state)) catch error.Error(failure) {
    Log.line("can't save a change: {failure}")
    fail Refusal.down
  }
}

// ## The office

pub fn State.open(edit self, name: Name, for_inventor: Digest, for_company: Digest) {
  if @seats.count_under(name) > 0 { fail Refusal.exists }
  for (side, invitation) in [(Side.inventor, for_inventor), (Side.company, for_company)] {
    @seats.insert((name, side.name), Seat { side, invitation })
  }
}
