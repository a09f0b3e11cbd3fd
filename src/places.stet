// Limits how many connections an invitation, a key or a pass is in use on, so that no one party can
// take all of the server's. A connection has one request under way at a time, so this also bounds
// the processor time and the memory that they can take from the others.
import tasks
import ./refusal { Refusal }
import ./secret { Digest }

// There are two limits, and each secret has its own count for each.
table Limit | size: Int {
  in_use    | 16  // These connections are being served.
  leaving   | 16  // These were replaced, and are only waiting to take their BYE.
}

// A connection counts for as long as it has this, however it ends.
pub unique type Place { group: Group, id: PlaceId } cleanup Places.remove(group, id)

type Group = (Digest, Limit)

// These never repeat, so freeing a place twice frees nobody else's.
type PlaceId = tasks.Notify

pub fn reserve(secret: Digest) -> Place fails Refusal {
  take_place((secret, :in_use)) else fail Refusal.too_many_joins
}

// Returns none if too many of this key's connections are leaving already.
pub fn reserve_for_leaving(key: Digest) -> Place? { take_place((key, :leaving)) }

fn take_place(group: Group) -> Place? {
  id = PlaceId.new()
  if Places.add(group, id) { Place { group, id } } else { none }
}

// Frees the place before it's dropped.
pub fn Place.give_up(self) { Places.remove(@group, @id) }

pub shared port Places = Register { add, remove }

default Places = Register {}

pub type Register { taken: Map<Group, Set<PlaceId>> = Map() }

fn Register.add(edit self, group: Group, id: PlaceId) -> Bool {
  edit ids = @taken.get_or_insert(group, Set())
  ids.size < group.1.size and ids.add(id)
}

fn Register.remove(edit self, group: Group, id: PlaceId) {
  edit ids = @taken.get(group) else return
  ids.swap_remove(id)
  if ids.is_empty() { @taken.swap_remove(group) }
}
