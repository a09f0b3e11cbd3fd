// Appointing a referee, and their vouching and retracting.
part of state

const max_vouched = 64

// This takes the place of any earlier referee, and drops their pass and all that they vouched for.
pub fn State.appoint(edit self, name: Name, side: Side, pass: Digest) {
  claim identical(self, State { ..old self, referees: @referees })
  claim if (old @vaults).row(name) is none { fails :missing } else { succeeds }
  claim every id: SeatId {
    if succeeds and id == (name, side.name) {
      @referees.row(id) is some(now) and now.pass == pass and now.vouched.is_empty()
    } else {
      identical(@referees.row(id), (old @referees).row(id))
    }
  }

  if not @vaults.has(name) { fail Refusal.missing }
  @referees.put(seat_id(name, side), Referee { pass })
}

pub fn State.appointment_of(self, pass: Digest) -> SeatId { @referee(pass).0 }

pub fn State.vouch(edit self, pass: Digest, name: Name, value: Content) {
  claim identical(self, State { ..old self, referees: @referees })

  // **A pass changes one name of its own referee's,** and a pass that has ended changes nothing.
  claim every id: SeatId {
    if succeeds and (old @referees).row(id) is some(was) and was.pass == pass {
      @referees.row(id) is some(now) and now.pass == pass and every other: Name {
        now.vouched.get(other)
          == if other == name { some(secret.digest(value)) } else { was.vouched.get(other) }
      }
    } else {
      identical(@referees.row(id), (old @referees).row(id))
    }
  }

  claim if succeeds {
    any id: SeatId { (old self).is_pass_of(pass, id) }
  }

  (id, referee) = @referee(pass)
  var vouched = referee.vouched
  vouched[name] = secret.digest(value)
  if vouched.size > max_vouched { fail Refusal.too_many_facts }
  @referees.put(id, Referee { ..referee, vouched })
}

// The vouch and the deposit go in one change, so no offer or crash can come between them.
pub fn State.retract(edit self, pass: Digest, name: Name) {
  claim if succeeds and (old self).is_valid() { @is_valid() }
  claim @keeps_confirmations(old self) and identical(@seats, old @seats)
  claim if fails { identical(self, old self) }
  claim if succeeds {
    any id: SeatId { (old self).is_pass_of(pass, id) }
  }

  // **The reply depends only on whether this referee vouches for the name.**
  claim every id: SeatId {
    if (old @referees).row(id) is some(was) and was.pass == pass {
      if was.vouched.has(name) { succeeds } else { fails :missing }
    }
  }

  // **A pass drops one name of its own referee's,** and no other.
  claim every id: SeatId {
    if succeeds and (old @referees).row(id) is some(was) and was.pass == pass {
      @referees.row(id) is some(now) and now.pass == pass and every other: Name {
        now.vouched.get(other) == if other == name { none } else { was.vouched.get(other) }
      }
    } else {
      identical(@referees.row(id), (old @referees).row(id))
    }
  }

  // **Their own side's `name!` is withdrawn if it's hidden, and if it has been revealed, the
  // transcript says that it's retracted.** No other fact or event changes.
  claim every id: SeatId {
    if succeeds and (old self).is_pass_of(pass, id) {
      any label: Label {
        (old @seats).row(id)?.side == label.owner
          and label.name == "{name}!"
          and @has_withdrawn_or_marked(old self, id.0, label)
          and if (old self).is_valid() {
            label.owner.name == id.1
              and @is_out_of_reach(old self, id.0, label)
              and if (old self).has_revealed(id.0, label) { @has_retracted(id.0, label) }
          }
      }
    }
  }

  (id, referee) = @referee(pass)
  var vouched = referee.vouched
  if vouched.swap_remove(name) is none { fail Refusal.missing }
  @referees.put(id, Referee { ..referee, vouched })

  owner = @seats.get(id)?.side else panic("every referee has a seat")
  label = Label { owner, name: with_mark(name) }
  @withdraw_or_mark(id.0, label)
  prove (old @seats).row(id)?.side == label.owner and label.name == "{name}!"
  prove @has_withdrawn_or_marked(old self, id.0, label)
}

// What a retraction does to the deposited fact, if there is one. A hidden fact is withdrawn, and a
// revealed one stays and is marked as retracted. A refusal would tell the referee of the exchange.
fn State.withdraw_or_mark(edit self, introduction: Name, label: Label) {
  claim succeeds and identical(@seats, old @seats) and identical(@referees, old @referees)
  claim @has_withdrawn_or_marked(old self, introduction, label) and @keeps_events(old self)
  claim if (old self).is_valid() {
    @is_valid()
      and if (old self).has_revealed(introduction, label) {
        @has_retracted(introduction, label)
      } else {
        not @is_on_deposit(introduction, label)
      }
  }

  is_deposited = @vaults.read(introduction, found => found.offers.has(label))
    else panic("every seat has a vault")
  if not is_deposited { return }
  @withdraw_fact(introduction, label) catch :revealed {
    if not @is_retracted(introduction, label) { @record(introduction, [:retracted(label)]) }
  }
}

fn State.is_retracted(self, introduction: Name, label: Label) -> Bool {
  claim result == @has_retracted(introduction, label)

  @events.find(it => it.retracted, (introduction, label.owner.name, label.name)) is not none
}

fn State.vouches_for(self, introduction: Name, label: Label, value: Content) -> Bool {
  claim if is_vouched(label.name) { result == @is_backed(introduction, label, value) }

  referee = @referees.get(seat_id(introduction, label.owner)) else return false
  referee.vouched.get(without_mark(label.name)) == secret.digest(value)
}

// Everything that a referee does starts here, since a connection can outlive its pass.
fn State.referee(self, pass: Digest) -> (SeatId, Referee) {
  claim if succeeds {
    identical(@referees.row(result.0), some(result.1)) and result.1.pass == pass
  } else {
    fails :denied
  }

  claim every id: SeatId {
    if @is_pass_of(pass, id) { succeeds and result.0 == id }
  }

  @referees.find(it => it.pass, pass) else fail Refusal.denied
}
