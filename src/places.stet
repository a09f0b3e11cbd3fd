// Limits how many connections an invitation, a key or a pass is in use on, so that no one party can
// take all of the server's. A connection has one request under way at a time, so this also bounds
// the processor time and the memory that they can take from the others.
import tasks
import ./refusal { Refusal }
import ./secret { Digest }

const places_per_secret = 16

// A connection counts for as long as it has this, however it ends.
pub unique type Place { secret: Digest, id: PlaceId } cleanup Places.remove(secret, id)

// These never repeat, so a cleanup that runs twice frees nobody else's place.
type PlaceId = tasks.Notify

pub fn reserve(secret: Digest) -> Place fails Refusal {
  id = PlaceId.new()
  if not Places.add(secret, id) { fail Refusal.too_many_joins }
  Place { secret, id }
}

pub shared port Places = Register { add, remove }

default Places = Register {}

pub type Register { taken: Map<Digest, Set<PlaceId>> = Map() }

fn Register.add(edit self, secret: Digest, id: PlaceId) -> Bool {
  edit ids = @taken.get_or_insert(secret, Set())
  ids.size < places_per_secret and ids.add(id)
}

fn Register.remove(edit self, secret: Digest, id: PlaceId) {
  edit ids = @taken.get(secret) else return
  ids.swap_remove(id)
  if ids.is_empty() { @taken.swap_remove(secret) }
}
