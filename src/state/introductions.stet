// Opening and closing an introduction, which only the office does.
part of state

pub fn State.open(edit self, name: Name, for_inventor: Digest, for_company: Digest) {
  claim if succeeds and (old self).is_valid() { @is_valid() }
  claim @keeps_confirmations(old self)
  claim identical(@referees, old @referees)

  if @vaults.has(name) { fail Refusal.exists }
  @vaults.insert(name, Vault())
  for (side, invitation) in [(Side.inventor, for_inventor), (Side.company, for_company)] {
    @seats.insert(seat_id(name, side), Seat { side, invitation })
  }
}

// Removes all of an introduction in one change, so nothing is left for a later one of the same
// name, and no exchange can come between the check and the removal.
pub fn State.close(edit self, name: Name, anyway: Bool = false) {
  claim if succeeds and (old self).is_valid() { @is_valid() }
  claim if succeeds { @is_erased(name) } else { identical(self, old self) }
  claim @is_same_but_for(old self, name)

  // **Nobody loses a fact that was revealed to them,** unless they've confirmed that they have it.
  claim every side: Side {
    if succeeds and not anyway { not (old self).is_owed(name, side) }
  }

  // Nothing else holds it up, and the office learns only who is owed something.
  claim if (old @vaults).has(name) {
    match ((old self).is_owed(name, :inventor), (old self).is_owed(name, :company)) {
      (true, true) if not anyway => fails :unread_both
      (true, false) if not anyway => fails :unread_inventor
      (false, true) if not anyway => fails :unread_company
      else => succeeds
    }
  } else {
    fails :missing
  }

  if not @vaults.has(name) { fail Refusal.missing }
  if not anyway {
    match (@has_unread(name, :inventor), @has_unread(name, :company)) {
      (true, true) => fail Refusal.unread_both
      (true, false) => fail Refusal.unread_inventor
      (false, true) => fail Refusal.unread_company
      (false, false) => {}
    }
  }

  @vaults.remove(name)
  remove_rows(edit @seats, name)
  remove_rows(edit @events, name)
  remove_rows(edit @referees, name)
}

fn State.has_unread(self, name: Name, side: Side) -> Bool {
  claim result == @is_owed(name, side)

  @events.all().under(name).keys().any(id => {
    @events.get(id) is some(:revealed(given))
      and given.label.owner != side
      and not @is_confirmed(name, side, id.1)
  })
}

fn State.is_confirmed(self, name: Name, side: Side, number: Int) -> Bool {
  claim result == @has_confirmed(name, side, number)

  @seats.get(seat_id(name, side)) is some(seat) and number <= seat.confirmed
}

// Removes an introduction's rows from a table. `remove_range` would do the same, but it claims too
// little for the rules on seats and transcripts to be proved.
fn remove_rows<K: store.SavedKey, V: Copy + Owned, By: store.Indexes<(Name, K), V>>(
  edit rows: store.Table<(Name, K), V, store.InMemory, By>,
  name: Name,
) {
  claim rows.has_same_origin(old rows)
  claim every id: (Name, K) {
    identical(rows.row(id), if id.0 == name { none } else { (old rows).row(id) })
  }

  claim every other: Name {
    rows.count_in(:under(other))
      == if other == name { 0 } else { (old rows).count_in(:under(other)) }
  }

  ids = rows.all().under(name).keys()
  for done, id in ids {
    invariant rows.has_same_origin(old rows)
    invariant every other: (Name, K) {
      identical(rows.row(other), if ids[..done].has(other) { none } else { (old rows).row(other) })
    }

    invariant every other: Name {
      other == name or rows.count_in(:under(other)) == (old rows).count_in(:under(other))
    }

    rows.remove(id)
  }
}
