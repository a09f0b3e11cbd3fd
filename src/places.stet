// Limits how many connections an invitation, a key or a pass is in use on, so that no one party can
// take all of the server's. A connection has one request under way at a time, so this also bounds
// the processor time and the memory that they can take from the others.
import tasks
import ./refusal { Refusal }
import ./secret { Digest }

const places_per_group = 16

// A connection counts for as long as it has this, however it ends.
pub unique type Place { group: Group, id: PlaceId } cleanup Places.remove(group, id)

// A secret, and whether its connections have been replaced and are only waiting to take their BYE.
type Group = (Digest, Bool)

// These never repeat, so freeing a place twice frees nobody else's.
type PlaceId = tasks.Notify

pub fn reserve(secret: Digest, is_leaving: Bool = false) -> Place fails Refusal {
  group = (secret, is_leaving)
  id = PlaceId.new()
  if not Places.add(group, id) { fail Refusal.too_many_joins }
  Place { group, id }
}

// Frees the place before it's dropped.
pub fn Place.give_up(self) { Places.remove(@group, @id) }

pub shared port Places = Register { add, remove }

default Places = Register {}

pub type Register { taken: Map<Group, Set<PlaceId>> = Map() }

fn Register.add(edit self, group: Group, id: PlaceId) -> Bool {
  edit ids = @taken.get_or_insert(group, Set())
  ids.size < places_per_group and ids.add(id)
}

fn Register.remove(edit self, group: Group, id: PlaceId) {
  edit ids = @taken.get(group) else return
  ids.swap_remove(id)
  if ids.is_empty() { @taken.swap_remove(group) }
}
