// Opening and closing an introduction, which only the office does.
part of state

pub fn State.open(edit self, name: Name, for_inventor: Digest, for_company: Digest) {
  claim if succeeds and (old self).is_valid() { @is_valid() }
  claim @keeps_confirmations(old self)
  claim identical(@referees, old @referees)

  if @vaults.has(name) { fail Refusal.exists }
  @vaults.insert(name, Vault())
  for (side, invitation) in [(Side.inventor, for_inventor), (Side.company, for_company)] {
    @seats.insert((name, side.name), Seat { side, invitation })
  }
}

// Removes all of an introduction in one change, so nothing is left for a later one of the same
// name, and no exchange can come between the check and the removal.
pub fn State.close(edit self, name: Name, anyway: Bool = false) {
  claim if succeeds and (old self).is_valid() { @is_valid() }
  claim if succeeds { @is_erased(name) } else { identical(self, old self) }
  claim @is_same_but_for(old self, name)

  // **Nobody loses a fact that was revealed to them,** unless they've confirmed that they have it.
  claim every side: Side {
    if succeeds and not anyway { not (old self).is_owed(name, side) }
  }

  // Nothing else holds it up, and the office learns only who is owed something.
  claim if (old @vaults).has(name) {
    match ((old self).is_owed(name, :inventor), (old self).is_owed(name, :company)) {
      (true, true) if not anyway => fails :unread_both
      (true, false) if not anyway => fails :unread_inventor
      (false, true) if not anyway => fails :unread_company
      else => succeeds
    }
  } else {
    fails :missing
  }

  if not @vaults.has(name) { fail Refusal.missing }
  if not anyway {
    match (@has_unread(name, :inventor), @has_unread(name, :company)) {
      (true, true) => fail Refusal.unread_both
      (true, false) => fail Refusal.unread_inventor
      (false, true) => fail Refusal.unread_company
      (false, false) => {}
    }
  }

  @vaults.remove(name)
  @remove_seats(name)
  @remove_transcript(name)
  _ = @referees.remove_range(:under(name))
}

fn State.has_unread(self, name: Name, side: Side) -> Bool {
  claim result == @is_owed(name, side)

  @events.all().under(name).keys().any(id => {
    @events.get(id) is some(:revealed(given))
      and given.label.owner != side
      and not @is_confirmed(name, side, id.1)
  })
}

fn State.is_confirmed(self, name: Name, side: Side, number: Int) -> Bool {
  claim result == @has_confirmed(name, side, number)

  @seats.all().under(name).keys().any(id => {
    @seats.get(id) is some(seat) and seat.side == side and number <= seat.confirmed
  })
}

fn State.remove_seats(edit self, name: Name) {
  claim every id: SeatId {
    identical(@seats.row(id), if id.0 == name { none } else { (old @seats).row(id) })
  }

  claim @seats.has_same_origin(old @seats)

  ids = @seats.all().under(name).keys()
  for done, id in ids {
    invariant @seats.has_same_origin(old @seats)
    invariant every other: SeatId {
      identical(
        @seats.row(other),
        if ids[..done].has(other) { none } else { (old @seats).row(other) },
      )
    }

    @seats.remove(id)
  }
}

fn State.remove_transcript(edit self, name: Name) {
  claim every id: (Name, Int) {
    identical(@events.row(id), if id.0 == name { none } else { (old @events).row(id) })
  }

  claim every other: Name {
    @transcript_size(other) == if other == name { 0 } else { (old self).transcript_size(other) }
  }

  claim @events.has_same_origin(old @events)

  ids = @events.all().under(name).keys()
  for done, id in ids {
    invariant every other: (Name, Int) {
      identical(
        @events.row(other),
        if ids[..done].has(other) { none } else { (old @events).row(other) },
      )
    }

    invariant every other: Name {
      other == name or @transcript_size(other) == (old self).transcript_size(other)
    }

    @events.remove(id)
  }
}
