// Taking a seat, finding it by its key, and its sessions and allowance.
part of state

// How many messages and offers each caller may add to a transcript. This also keeps it short enough
// to remove in one change.
const max_posts = 2_000

pub fn State.has_invitation(self, invitation: Digest) -> Bool {
  @seats.find(it => it.invitation, invitation) is not none
}

pub fn State.accept(edit self, invitation: Digest, key: Digest) {
  claim if succeeds and (old self).is_valid() { @is_valid() }
  claim @keeps_confirmations(old self)
  claim identical(@referees, old @referees)

  // An invitation changes only the seat that it's for.
  claim every id: SeatId {
    identical(@seats.row(id), (old @seats).row(id))
      or ((old @seats).row(id) is some(was) and was.invitation == invitation)
  }

  (id, seat) = @seats.find(it => it.invitation, invitation) else fail Refusal.denied
  @seats.put(id, Seat { ..seat, key })
}

pub fn State.side_of(self, key: Digest) -> Side { @seat(key).1.side }

pub fn State.join(edit self, key: Digest) {
  claim @has_acted_only_as(old self, key)
  claim if succeeds and (old self).is_valid() { @is_valid() }
  claim @keeps_confirmations(old self)

  (id, seat) = @seat(key)
  if seat.invitation is none { return }
  @seats.put(id, Seat { ..seat, invitation: none })
  @record(id.0, [:joined(seat.side)])
}

pub fn State.session(self, key: Digest) -> Session { Session { key, round: @seat(key).1.round } }

pub fn State.is_replaced(self, session: Session) -> Bool {
  claim every id: SeatId {
    if @seats.row(id) is some(seat) and seat.key == session.key {
      result == (seat.round != session.round)
    }
  }

  latest = @session(session.key) catch _ { return false }
  latest.round != session.round
}

pub fn State.start_round(edit self, key: Digest) -> Session {
  claim @has_acted_only_as(old self, key)
  claim if succeeds and (old self).is_valid() { @is_valid() }
  claim @keeps_confirmations(old self)
  claim identical(self, State { ..old self, seats: @seats })

  // **It begins a round that no earlier session of this key has,** since rounds never go back.
  claim every id: SeatId {
    if (old @seats).row(id) is some(was) and was.key == key {
      succeeds
        and result == Session { key, round: was.round + 1 }
        and @seats.row(id) == Seat { ..was, round: result.round }
    }
  }

  (id, seat) = @seat(key)
  @seats.put(id, Seat { ..seat, round: seat.round + 1 })
  @session(key)
}

// Everything that a caller reads or does starts here, since a connection can outlive its seat.
fn State.seat(self, key: Digest) -> (SeatId, Seat) {
  claim if succeeds {
    identical(@seats.row(result.0), some(result.1)) and result.1.key == key
  } else {
    fails :denied
  }

  claim every id: SeatId {
    if @seats.row(id) is some(seat) and seat.key == key { succeeds and result.0 == id }
  }

  @seats.find(it => it.key, key) else fail Refusal.denied
}

fn State.introduction_of(self, key: Digest) -> Name {
  ((introduction, _), _) = @seat(key)
  introduction
}

// Counts one post against a caller's allowance, and returns their introduction and side.
fn State.spend_post(edit self, key: Digest) -> (Name, Side) {
  (id, seat) = @seat(key)
  if seat.posts >= max_posts { fail Refusal.too_many_posts }
  @seats.put(id, Seat { ..seat, posts: seat.posts + 1 })
  (id.0, seat.side)
}
