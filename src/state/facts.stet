// A caller's offers and withdrawals.
part of state

// The deposit and all that it reveals are one change, so a crash can't leave half an exchange.
pub fn State.offer(edit self, key: Digest, name: FactName, terms: Terms, value: Content) {
  claim @has_acted_only_as(old self, key)
  claim if succeeds and (old self).is_valid() { @is_valid() }
  claim @keeps_confirmations(old self)
  claim @keeps_events(old self) and @keeps_seats(old self)

  // **The transcript gets the offer, then all that the vault let out, and nothing else.**
  claim if succeeds {
    (old self).seat(key) returns ((own, _), seat)
      and @has_recorded_offer(old self, own, Label { owner: seat.side, name }, terms, value)
  }

  // **A `!` needs the caller's own referee to vouch for that value,** and nothing else is
  // unvouched.
  claim every id: SeatId {
    if (old @seats).row(id) is some(seat) and seat.key == key {
      if (old self).is_backed(id.0, Label { owner: seat.side, name }, value) {
        never fails :unvouched
      } else {
        fails
      }
    }
  }

  claim if succeeds { @adds_only_backed(old self) }

  (introduction, owner) = @spend_post(key)
  label = Label { owner, name }
  var vault = @vault(introduction)
  disclosures = vault.deposit(label, terms, value)

  // This comes after every other refusal. So far, only this copy of the vault has the fact.
  if is_vouched(name) and not @vouches_for(introduction, label, value) { fail Refusal.unvouched }
  @vaults.put(introduction, vault)
  added = [Event.offered(label, terms)] + disclosures.map(it => Event.revealed(it))
  @record(introduction, added)
  proof exchange_is_valid(old self, self, introduction, added, disclosures)
}

// This spends no post, so a caller who has run out can still take their secrets back.
pub fn State.withdraw(edit self, key: Digest, name: FactName) {
  claim @has_acted_only_as(old self, key)
  claim if succeeds and (old self).is_valid() { @is_valid() }
  claim @keeps_confirmations(old self)

  // **The saved vault loses the fact,** and the transcript says so.
  claim if succeeds {
    (old self).seat(key) returns ((own, _), seat)
      and @has_recorded_withdrawal(old self, own, Label { owner: seat.side, name })
  }

  @withdraw_fact(@introduction_of(key), Label { owner: @side_of(key), name })
}

fn State.withdraw_fact(edit self, introduction: Name, label: Label) {
  var vault = @vault(introduction)
  vault.withdraw(label)
  @vaults.put(introduction, vault)
  added = [Event.withdrew(label)]
  @record(introduction, added)
  proof exchange_is_valid(old self, self, introduction, added, [])
}

pub fn State.offers(self, key: Digest) -> Offers {
  claim succeeds == any id: SeatId { @is_seat_of(key, id) }
  claim every id: SeatId {
    if succeeds and @is_seat_of(key, id) {
      @vaults.row(id.0) is some(own) and identical(result, own.offers)
    }
  }

  @vaults.read(@introduction_of(key), found => found.offers) else panic("every seat has a vault")
}

// Returns a copy to edit and put back, since the proofs of the rules can't follow `get_to_edit`.
fn State.vault(self, introduction: Name) -> Vault {
  @vaults.get(introduction) else panic("every seat has a vault")
}
