// The saved introductions. Nothing here waits, apart from `change`.
import error
import server/rules
import server/saved_state
import server/store
import ./refusal { Refusal }
import ./secret { Digest }
import ./words { Name, Side }

// One caller's place in an introduction. They trade the invitation for a key, which the office
// never sees. The invitation lasts until the key is first used, in case that reply is lost.
data Seat { side: Side, invitation: Digest?, key: Digest? = none }

// An introduction's name, and the name of a side.
type SeatId = (Name, Text)

data SeatIndexes { invitation: store.Index<Digest>, key: store.Index<Digest> }

SeatIndexes is store.Indexes<SeatId, Seat> {
  fn add_keys(edit self, _id: SeatId, seat: Seat) {
    if seat.invitation is some(invitation) { @invitation.add_unique(invitation) }
    if seat.key is some(key) { @key.add_unique(key) }
  }
}

pub type State { seats: store.Table<SeatId, Seat, store.InMemory, SeatIndexes> = store.Table() }

pub State is store.Tables

pub State is saved_state.Stored {
  fn rules(_before: State, _after: State, edit _tx: saved_state.Tx) {}
}

pub const database = saved_state.Database<State>.new()

// Runs `apply` on a draft of the State, and returns once its edits are on disk. If it's refused,
// they're discarded.
pub fn change(apply: pure fn(edit State) fails Refusal uses nothing) fails Refusal {
  database.change(rules.no_caller(), (state, _) => apply(edit state)) catch error.Error(failure) {
    Log.line("can't save a change: {failure}")
    fail Refusal.down
  }
}

// ## The office

pub fn State.open(edit self, name: Name, for_inventor: Digest, for_company: Digest) {
  if @seats.count_under(name) > 0 { fail Refusal.exists }
  for (side, invitation) in [(Side.inventor, for_inventor), (Side.company, for_company)] {
    @seats.insert((name, side.name), Seat { side, invitation })
  }
}

// ## Seats

pub fn State.accept(edit self, invitation: Digest, key: Digest) {
  (id, seat) = @seats.find(it => it.invitation, invitation) else fail Refusal.denied
  @seats.put(id, Seat { ..seat, key })
}

pub fn State.side_of(self, key: Digest) -> Side { @seat(key).1.side }

pub fn State.has_joined(self, key: Digest) -> Bool { @seat(key).1.invitation is none }

pub fn State.join(edit self, key: Digest) {
  (id, seat) = @seat(key)
  @seats.put(id, Seat { ..seat, invitation: none })
}

// Everything that a caller reads or does starts here, since a connection can outlive its seat.
fn State.seat(self, key: Digest) -> (SeatId, Seat) {
  @seats.find(it => it.key, key) else fail Refusal.denied
}
