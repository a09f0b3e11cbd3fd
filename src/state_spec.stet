// The terms that the claims about State use. None of this is built.
part of state

spec fn State.transcript_size(self, introduction: Name) -> Int {
  @events.count_in(:under(introduction))
}

// Whether this event is in the part of the transcript that `before` didn't have.
spec fn State.has_new_event(self, before: State, introduction: Name, event: Event) -> Bool {
  any number: Int {
    number > before.transcript_size(introduction)
      and identical(@events.row((introduction, number)), some(event))
  }
}

// Whether every event of `before` is still there, unchanged.
spec fn State.keeps_events(self, before: State) -> Bool {
  @events.has_same_origin(before.events) and every id: (Name, Int) {
    before.events.row(id) is none or identical(@events.row(id), before.events.row(id))
  }
}

// Whether the seats are as they were, apart from their counts of posts.
spec fn State.keeps_seats(self, before: State) -> Bool {
  @seats.has_same_origin(before.seats) and every id: SeatId {
    match (before.seats.row(id), @seats.row(id)) {
      (some(was), some(now)) => now == Seat { ..was, posts: now.posts }
      (was, now) => was is none and now is none
    }
  }
}

// Whether each seat has confirmed just what it had before, and a new one nothing.
spec fn State.keeps_confirmations(self, before: State) -> Bool {
  every id: SeatId {
    if @seats.row(id) is some(seat) { seat.confirmed == (before.seats.row(id)?.confirmed else 0) }
  }
}

spec fn State.is_erased(self, introduction: Name) -> Bool {
  @vaults.row(introduction) is none
    and every id: SeatId { id.0 != introduction or @seats.row(id) is none }
    and every id: (Name, Int) { id.0 != introduction or @events.row(id) is none }
    and every id: SeatId { id.0 != introduction or @referees.row(id) is none }
}

// Whether every other introduction is just as it was.
spec fn State.is_same_but_for(self, before: State, introduction: Name) -> Bool {
  @events.has_same_origin(before.events)
    and @seats.has_same_origin(before.seats)
    and every name: Name {
      name == introduction or identical(@vaults.row(name), before.vaults.row(name))
    }
    and every id: SeatId {
      id.0 == introduction or identical(@seats.row(id), before.seats.row(id))
    }
    and every id: (Name, Int) {
      id.0 == introduction or identical(@events.row(id), before.events.row(id))
    }
    and every id: SeatId {
      id.0 == introduction or identical(@referees.row(id), before.referees.row(id))
    }
}

// Whether the only difference in any transcript is that `added` now ends this introduction's.
spec fn State.has_added(self, before: State, introduction: Name, added: [Event]) -> Bool {
  size = before.transcript_size(introduction)
  every name: Name {
    @transcript_size(name)
      == before.transcript_size(name) + if name == introduction { added.size } else { 0 }
  }
    and every id: (Name, Int) {
      if id.0 == introduction and size < id.1 <= size + added.size {
        identical(@events.row(id), some(added[id.1 - size - 1]))
      } else {
        identical(@events.row(id), before.events.row(id))
      }
    }
}

// Whether this fact went into the introduction's vault, and its transcript gained the offer and
// then each fact that this revealed, with the value that was deposited.
spec fn State.has_recorded_offer(
  self,
  before: State,
  introduction: Name,
  label: Label,
  terms: Terms,
  value: Content,
) -> Bool {
  was = before.vaults.row(introduction) else return false
  now = @vaults.row(introduction) else return false
  @vaults.differs_only_at(before.vaults, introduction)
    and not was.offers.has(label)
    and now.offers.get(label) == terms
    and identical(now.offers, with_offer(was.offers, label, terms))
    and now.value_of(label) == value
    and every other: Label { other == label or now.has_same_fact(was, other) }
    and any disclosures: List<Disclosure> {
      disclosures.map(it => it.label) == newly_revealed(now.offers, was.revealed())
        and every given in disclosures {
          is_exchangeable(now.offers, given.label) and now.value_of(given.label) == given.value
        }
        and @has_added(
          before,
          introduction,
          [Event.offered(label, terms)] + disclosures.map(it => Event.revealed(it)),
        )
    }
}

// Whether just this fact left the introduction's vault, and its transcript gained the withdrawal.
spec fn State.has_recorded_withdrawal(
  self,
  before: State,
  introduction: Name,
  label: Label,
) -> Bool {
  was = before.vaults.row(introduction) else return false
  now = @vaults.row(introduction) else return false
  not now.offers.has(label)
    and now.value_of(label) is none
    and every other: Label { other == label or now.has_same_fact(was, other) }
    and @has_added(before, introduction, [Event.withdrew(label)])
}

// ## What a key may do

spec fn State.is_seat_of(self, key: Digest, id: SeatId) -> Bool {
  @seats.row(id) is some(seat) and seat.key == key
}

spec fn State.is_seated(self, key: Digest, introduction: Name, side: Side) -> Bool {
  any id: SeatId {
    id.0 == introduction and @is_seat_of(key, id) and @seats.row(id)?.side == side
  }
}

// Whether all that has changed since `before` is this key's own seat, its own side's facts, and
// events in its own transcript that aren't in the other side's name. So a key with no seat has
// changed nothing.
spec fn State.has_acted_only_as(self, before: State, key: Digest) -> Bool {
  identical(@referees, before.referees)
    and every id: SeatId {
      identical(@seats.row(id), before.seats.row(id)) or before.is_seat_of(key, id)
    }
    and every introduction: Name {
      match (before.vaults.row(introduction), @vaults.row(introduction)) {
        (some(was), some(now)) => every label: Label {
          now.has_same_fact(was, label) or before.is_seated(key, introduction, label.owner)
        }
        (was, now) => was is none and now is none
      }
    }
    and every id: (Name, Int) {
      identical(@events.row(id), before.events.row(id))
        or (@events.row(id) is some(event) and any side: Side {
          before.is_seated(key, id.0, side) and event.can_come_from(side)
        })
    }
}

// ## What a referee has vouched for

spec fn State.is_pass_of(self, pass: Digest, id: SeatId) -> Bool {
  @referees.row(id) is some(referee) and referee.pass == pass
}

// Whether this fact either has no `!`, or has the value that its owner's referee now vouches for.
spec fn State.is_backed(self, introduction: Name, label: Label, value: Content) -> Bool {
  bare = label.name.strip_suffix("!") else return true
  @referees.row((introduction, label.owner.name)) is some(referee)
    and referee.vouched.get(bare) == secret.digest(value)
}

// Whether each value in a vault was there in `before`, or else was backed then.
spec fn State.adds_only_backed(self, before: State) -> Bool {
  every introduction: Name {
    every label: Label {
      if @vaults.row(introduction) is some(now) and now.value_of(label) is some(value) {
        (before.vaults.row(introduction) is some(was) and was.value_of(label) == value)
          or before.is_backed(introduction, label, value)
      }
    }
  }
}

// Whether this fact was withdrawn if it was hidden, or else marked as retracted if it was revealed
// and hadn't been marked yet, and the vaults and transcripts are otherwise as they were.
spec fn State.has_withdrawn_or_marked(
  self,
  before: State,
  introduction: Name,
  label: Label,
) -> Bool {
  was = before.vaults.row(introduction) else return false
  if was.offers.has(label) and not is_exchangeable(was.offers, label) {
    @vaults.differs_only_at(before.vaults, introduction)
      and @has_recorded_withdrawal(before, introduction, label)
  } else if was.offers.has(label) and not before.has_retracted(introduction, label) {
    identical(@vaults, before.vaults) and @has_added(before, introduction, [Event.retracted(label)])
  } else {
    identical(@vaults, before.vaults) and identical(@events, before.events)
  }
}

spec fn State.has_retracted(self, introduction: Name, label: Label) -> Bool {
  any number: Int {
    @events.row((introduction, number)) is some(:retracted(it)) and it == label
  }
}

// Whether nobody can now buy this fact: it can't be offered with any value, and it isn't on deposit
// unless `before` had already revealed it.
spec fn State.is_out_of_reach(self, before: State, introduction: Name, label: Label) -> Bool {
  every value: Content { not @is_backed(introduction, label, value) }
    and (not @is_on_deposit(introduction, label) or before.has_revealed(introduction, label))
}

// ## What a caller has confirmed

spec fn State.has_confirmed(self, introduction: Name, side: Side, number: Int) -> Bool {
  @seats.row((introduction, side.name)) is some(seat) and number <= seat.confirmed
}

// Whether one of the other side's facts has been revealed in an event that `side` hasn't confirmed.
spec fn State.is_owed(self, introduction: Name, side: Side) -> Bool {
  any number: Int {
    @events.row((introduction, number)) is some(:revealed(given))
      and given.label.owner == side.other()
      and not @has_confirmed(introduction, side, number)
  }
}

// ## What's true of all saved data
// `State.rules` says that every change keeps this true. Nothing checks it as the server runs.

spec fn State.is_valid(self) -> Bool {
  @has_seats_in_place() and every name: Name {
    @is_numbered(name)
      and @tells_the_truth(name)
      and @tells_it_all(name)
      and @heeds_withdrawals(name)
      and @retracts_once(name)
  }
}

pub proof fn new_state_is_valid() { claim State {}.is_valid() }

// Each seat is saved under the name of its own side.
spec fn State.has_seats_in_place(self) -> Bool {
  every id: SeatId {
    if @seats.row(id) is some(seat) { id.1 == seat.side.name }
  }
}

// A transcript's events count from 1, with no gaps.
spec fn State.is_numbered(self, introduction: Name) -> Bool {
  every number: Int {
    (@events.row((introduction, number)) is not none)
      == (1 <= number <= @transcript_size(introduction))
  }
}

// Whatever a transcript reveals is in its own vault's exchange, and has the deposited value.
spec fn State.tells_the_truth(self, introduction: Name) -> Bool {
  every number: Int {
    if @events.row((introduction, number)) is some(:revealed(given)) {
      @vaults.row(introduction) is some(vault)
        and is_exchangeable(vault.offers, given.label)
        and vault.value_of(given.label) == given.value
    }
  }
}

// All of a vault's exchange is in its transcript.
spec fn State.tells_it_all(self, introduction: Name) -> Bool {
  if @vaults.row(introduction) is some(vault) {
    every label: Label {
      if is_exchangeable(vault.offers, label) { @has_revealed(introduction, label) }
    }
  } else {
    true
  }
}

// A fact that a transcript shows as withdrawn is out of its vault, unless it was offered again.
spec fn State.heeds_withdrawals(self, introduction: Name) -> Bool {
  every number: Int {
    if @events.row((introduction, number)) is some(:withdrew(label)) {
      not @is_on_deposit(introduction, label) or @has_offered_after(introduction, label, number)
    }
  }
}

// A transcript shows a fact as retracted once at most.
spec fn State.retracts_once(self, introduction: Name) -> Bool {
  every number: Int {
    every other: Int {
      if @events.row((introduction, number)) is some(:retracted(label))
          and @events.row((introduction, other)) is some(:retracted(it))
          and it == label {
        other == number
      }
    }
  }
}

spec fn State.is_on_deposit(self, introduction: Name, label: Label) -> Bool {
  @vaults.row(introduction) is some(vault) and vault.offers.has(label)
}

spec fn State.has_offered_after(self, introduction: Name, label: Label, number: Int) -> Bool {
  any later: Int {
    later > number and @events.row((introduction, later)) is some(:offered(it, _)) and it == label
  }
}

spec fn State.has_revealed(self, introduction: Name, label: Label) -> Bool {
  any number: Int {
    @events.row((introduction, number)) is some(:revealed(given)) and given.label == label
  }
}

// **Nobody is short-changed.** If a transcript gives my fact away, then for each of my conditions
// it also gives me one of the other side's facts that I named, or its vouched form.
pub proof fn nobody_is_short_changed(state: State, introduction: Name, mine: Label) {
  require state.is_valid(), state.has_revealed(introduction, mine)

  claim state.vaults.row(introduction) is some(vault)
    and vault.offers.get(mine) is some(terms)
    and every condition in terms {
      any name in condition {
        any got: Label {
          got.meets(Label { owner: mine.owner.other(), name })
            and state.has_revealed(introduction, got)
        }
      }
    }

  offered = state.vaults.row(introduction)?.offers else return
  prove is_exchangeable(offered, mine)
  prove every exchange: Set<Label> {
    if is_fair(offered, exchange) {
      every got in exchange { state.has_revealed(introduction, got) }
    }
  }
}

// **A fact that I've withdrawn is never revealed,** unless I offer it again.
pub proof fn withdrawn_stays_hidden(state: State, introduction: Name, mine: Label, number: Int) {
  require state.is_valid(), state.events.row((introduction, number)) == some(Event.withdrew(mine))

  claim not state.has_revealed(introduction, mine)
    or state.has_offered_after(introduction, mine, number)
}

// A change to a vault keeps the data valid, if what's `added` reveals just what the vault let out,
// has the offer of any new fact, and withdraws none that's still there.
proof fn exchange_is_valid(
  before: State,
  after: State,
  introduction: Name,
  added: [Event],
  given: [Disclosure],
) {
  require before.vaults.row(introduction) is some(was)
    and after.vaults.row(introduction) is some(now)
    and now.has_let_out(was, given)
  require after.vaults.differs_only_at(before.vaults, introduction)
  require after.has_added(before, introduction, added)
  require if before.has_seats_in_place() { after.has_seats_in_place() }
  require every event in added {
    if event is :revealed(it) { given.has(it) } else { event is not :retracted(_) }
  }

  require every it in given { after.has_new_event(before, introduction, :revealed(it)) }
  require every label: Label {
    if after.is_on_deposit(introduction, label) {
      not added.has(:withdrew(label))
        and (before.is_on_deposit(introduction, label)
          or after.has_offered_after(introduction, label, before.transcript_size(introduction)))
    }
  }

  claim if before.is_valid() { after.is_valid() }
}
