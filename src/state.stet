// The tables that hold the introductions. The parts in state/ read and edit them, and none of that
// waits: saving.stet puts a change on disk.
part state/facts, state/introductions, state/referees, state/rules, state/seats, state/transcripts
part privacy, state_spec

import server/saved_state
import server/store
import ./events { Event }
import ./offers { is_exchangeable, is_fair, Label, newly_revealed, Offers, Terms }
import ./refusal { Refusal }
import ./secret { Digest }
import ./vault { Disclosure, Vault, with_offer }
import ./words { Content, FactName, is_vouched, Name, Side, with_mark, without_mark }

// One caller's place in an introduction. They trade the invitation for a key, which the office
// never sees. The invitation lasts until the key is first used, in case that reply is lost.
data Seat {
  side: Side,
  invitation: Digest?,
  key: Digest? = none,
  posts: Size = 0,
  confirmed: Size = 0,  // The caller has said that they have every event up to this number.
  round: Int = 0,       // How many times they have joined alone.
}

// A connection that has joined. It can change things only until its seat's next round begins.
pub data Session { key: Digest, round: Int }

// An introduction's name, and a side's. It isn't a Side, since a table's key can't hold a variant.
// So make one with `seat_id`, and read a seat's side from the Seat.
type SeatId = (Name, Text)

fn seat_id(introduction: Name, side: Side) -> SeatId { (introduction, side.name) }

data SeatIndexes { invitation: store.Index<Digest>, key: store.Index<Digest> }

SeatIndexes is store.Indexes<SeatId, Seat> {
  fn add_keys(edit self, _id: SeatId, seat: Seat) {
    if seat.invitation is some(invitation) { @invitation.add_unique(invitation) }
    if seat.key is some(key) { @key.add_unique(key) }
  }
}

// The referee of one side's seat. Referees are saved apart from seats and vaults, so that nothing
// that the callers do shows in signing in or vouching, or in how much that saves.
data Referee {
  pass: Digest,
  vouched: Map<Name, Digest> = Map(),  // The values aren't kept, so the relay has none to show.
}

data RefereeIndexes { pass: store.Index<Digest> }

RefereeIndexes is store.Indexes<SeatId, Referee> {
  fn add_keys(edit self, _id: SeatId, referee: Referee) { @pass.add_unique(referee.pass) }
}

// This lets a RETRACT find an earlier one in a time that doesn't show how much the callers have
// said.
data EventIndexes { retracted: store.Index<(Name, Text, FactName)> }

EventIndexes is store.Indexes<(Name, Int), Event> {
  fn add_keys(edit self, id: (Name, Int), event: Event) {
    if event is :retracted(label) { @retracted.add_unique((id.0, label.owner.name, label.name)) }
  }
}

pub type State {
  seats: store.Table<SeatId, Seat, store.InMemory, SeatIndexes> = store.Table(),
  vaults: store.Table<Name, Vault> = store.Table(),
  // Each transcript counts from 1.
  events: store.Table<(Name, Int), Event, store.InMemory, EventIndexes> = store.Table(),
  referees: store.Table<SeatId, Referee, store.InMemory, RefereeIndexes> = store.Table(),
}

pub State is store.Tables
