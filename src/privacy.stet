// Proves that nothing depends on a hidden value. The server never calls this code.
//
// It takes two States that look alike, though all their hidden values may differ. Every read gives
// the same answer in both, and every change gets the same reply and leaves them looking alike. So
// that goes on for any number of requests, until a value that differs has been paid for.
//
// Add any new way of reading a State to `View`, and any new change to `Change`.
part of state

// Whether these differ in nothing but the values that are in their vaults, or are vouched for.
spec fn State.looks_like(self, other: State) -> Bool {
  every id: SeatId { identical(@seats.row(id), other.seats.row(id)) }
    and every id: (Name, Int) { identical(@events.row(id), other.events.row(id)) }
    and every name: Name { @transcript_size(name) == other.transcript_size(name) }
    and @has_same_offers(other)
    and @has_same_referees(other)
}

spec fn State.has_same_offers(self, other: State) -> Bool {
  every name: Name {
    match (@vaults.row(name), other.vaults.row(name)) {
      (some(ours), some(theirs)) => identical(ours.offers, theirs.offers)
      (ours, theirs) => ours is none and theirs is none
    }
  }
}

// Whether the same passes vouch for the same names, though not always for the same values.
spec fn State.has_same_referees(self, other: State) -> Bool {
  every id: SeatId {
    match (@referees.row(id), other.referees.row(id)) {
      (some(ours), some(theirs)) => ours.pass == theirs.pass
        and ours.vouched.size == theirs.vouched.size
        and every name: Name { ours.vouched.has(name) == theirs.vouched.has(name) }
      (ours, theirs) => ours is none and theirs is none
    }
  }
}

// Whether every value that has been paid for is the same in both.
spec fn State.has_same_paid_values(self, other: State) -> Bool {
  every name: Name {
    if @vaults.row(name) is some(ours) and other.vaults.row(name) is some(theirs) {
      every label: Label {
        not is_exchangeable(ours.offers, label) or ours.value_of(label) == theirs.value_of(label)
      }
    }
  }
}

fn refusal_of(request: fn() fails Refusal) -> Refusal? {
  request() catch refusal { return refusal }
  none
}

// All that the server reads for a caller.
data View {
  side: Side,
  latest: Session,
  is_replaced: Bool,
  event_count: Int,
  has_news: Bool,
  events: List<Event>,
  offers: Offers,
}

type Reading = seen(View) | refused(Refusal)

fn State.view(self, session: Session, seen: Int, limit: Size) -> Reading {
  key = session.key
  view = View {
    side: @side_of(key),
    latest: @session(key),
    is_replaced: @is_replaced(session),
    event_count: @event_count(key),
    has_news: @has_news(session, seen),
    events: @events_after(key, seen, limit),
    offers: @offers(key),
  } catch refusal {
    return :refused(refusal)
  }

  :seen(view)
}

pub fn reads_agree(
  one: State,
  other: State,
  session: Session,
  seen: Int,
  limit: Size,
) -> ProofOnly<Bool> fails nothing {
  proved require one.looks_like(other)
  claim result

  (ours, theirs) = (one.view(session, seen, limit), other.view(session, seen, limit))
  proof_only(identical(ours, theirs))
}

// All that it reads before they have a key.
pub fn invitations_agree(one: State, other: State, invitation: Digest) -> ProofOnly<Bool> {
  proved require one.looks_like(other)
  claim result

  (ours, theirs) = (one.has_invitation(invitation), other.has_invitation(invitation))
  proof_only(ours == theirs)
}

// Every change that the server makes, apart from an offer, a vouch or a retraction.
pub type Change =
  | open(Name, Digest, Digest)
  | close(Name, Bool)
  | accept(Digest, Digest)
  | join(Digest)
  | start_round(Digest)
  | say(Digest, Content)
  | withdraw(Digest, FactName)
  | confirm(Digest, Size)
  | appoint(Name, Side, Digest)

pub fn changes_agree(edit one: State, edit other: State, change: Change) -> ProofOnly<Bool>
    fails nothing {
  proved require one.looks_like(other)
  claim result

  match change {
    :open(name, inventor, company) =>
      agree_on(edit one, edit other, state => state.open(name, inventor, company))
    :close(name, anyway) => agree_on(edit one, edit other, state => state.close(name, anyway))
    :accept(invitation, key) =>
      agree_on(edit one, edit other, state => state.accept(invitation, key))
    :join(key) => agree_on(edit one, edit other, state => state.join(key))
    :start_round(key) => agree_on(edit one, edit other, state => _ = state.start_round(key))
    :say(key, message) => agree_on(edit one, edit other, state => state.say(key, message))
    :withdraw(key, name) => agree_on(edit one, edit other, state => state.withdraw(key, name))
    :confirm(key, number) => agree_on(edit one, edit other, state => state.confirm(key, number))
    :appoint(name, side, pass) =>
      agree_on(edit one, edit other, state => state.appoint(name, side, pass))
  }
}

// A change that's refused is discarded, so then only the refusals are compared.
inline fn agree_on(
  edit one: State,
  edit other: State,
  apply: fn(edit State) fails Refusal,
) -> ProofOnly<Bool> {
  ours = refusal_of(() => apply(edit one))
  theirs = refusal_of(() => apply(edit other))
  proof_only(ours == theirs and if ours is none { one.looks_like(other) })
}

// The offers may have different values too. A caller does learn whether their own referee vouches
// for what they've just sent, so that has to be the same in both.
pub fn offers_agree(
  edit one: State,
  edit other: State,
  key: Digest,
  name: FactName,
  terms: Terms,
  value: Content,
  other_value: Content,
) -> ProofOnly<Bool> fails nothing {
  proved require one.looks_like(other)
  proved require every id: SeatId {
    if one.seats.row(id) is some(seat) and seat.key == key {
      label = Label { owner: seat.side, name }
      one.is_backed(id.0, label, value) == other.is_backed(id.0, label, other_value)
    }
  }

  claim result

  spec was = one
  spec other_was = other
  ours = refusal_of(() => one.offer(key, name, terms, value))
  theirs = refusal_of(() => other.offer(key, name, terms, other_value))
  prove ours == theirs
  prove if ours is none {
    every id: SeatId { identical(one.seats.row(id), other.seats.row(id)) }
  }

  prove if ours is none { one.tells_the_same(other) } by {
    if was.seat(key) returns ((own, _), seat) {
      label = Label { owner: seat.side, name }
      recorded_offers_agree((was, other_was), (one, other), own, label, terms, (value, other_value))
    }
  }

  proof_only(
    ours == theirs
      and if ours is none {
        one.has_same_offers(other)
          and one.has_same_referees(other)
          and if one.has_same_paid_values(other) { one.looks_like(other) }
      }
  )
}

// Whether these have the same offers, and the same events unless a value that was paid for differs.
spec fn State.tells_the_same(self, other: State) -> Bool {
  @has_same_offers(other)
    and every name: Name { @transcript_size(name) == other.transcript_size(name) }
    and if @has_same_paid_values(other) {
      every id: (Name, Int) { identical(@events.row(id), other.events.row(id)) }
    }
}

proof fn recorded_offers_agree(
  before: (State, State),
  after: (State, State),
  introduction: Name,
  label: Label,
  terms: Terms,
  values: (Content, Content),
) {
  require before.0.looks_like(before.1)
  require after.0.has_recorded_offer(before.0, introduction, label, terms, values.0)
  require after.1.has_recorded_offer(before.1, introduction, label, terms, values.1)
  claim after.0.tells_the_same(after.1)

  if not after.0.has_same_paid_values(after.1) { return }
  now = after.0.vaults.row(introduction) else return
  other_now = after.1.vaults.row(introduction) else return
  prove every ours: List<Disclosure> {
    every theirs: List<Disclosure> {
      if ours.map(it => it.label) == theirs.map(it => it.label)
          and every given in ours {
            is_exchangeable(now.offers, given.label) and now.value_of(given.label) == given.value
          }
          and every given in theirs { other_now.value_of(given.label) == given.value } {
        ours == theirs
      }
    }
  }
}

// **A referee's replies depend on nothing but the referees,** whatever the callers have done, and
// vouching for different values shows nobody a difference.
pub fn vouches_agree(
  edit one: State,
  edit other: State,
  pass: Digest,
  name: Name,
  value: Content,
  other_value: Content,
) -> ProofOnly<Bool> fails nothing {
  proved require one.has_same_referees(other)
  claim result

  spec looked_alike = one.looks_like(other)
  greetings_agree = one.greeting_for(pass) == other.greeting_for(pass)
  ours = refusal_of(() => one.vouch(pass, name, value))
  theirs = refusal_of(() => other.vouch(pass, name, other_value))
  proof_only(
    greetings_agree
      and ours == theirs
      and one.has_same_referees(other)
      and if looked_alike { one.looks_like(other) }
  )
}

// **Nor does the reply to a RETRACT,** whether the fact is hidden, revealed or was never offered.
pub fn retractions_agree(
  edit one: State,
  edit other: State,
  pass: Digest,
  name: Name,
) -> ProofOnly<Bool> fails nothing {
  proved require one.has_same_referees(other)
  claim result

  spec looked_alike = one.looks_like(other)
  ours = refusal_of(() => one.retract(pass, name))
  theirs = refusal_of(() => other.retract(pass, name))
  prove ours == theirs
  prove one.has_same_referees(other)
  prove if looked_alike { one.has_same_offers(other) }
  prove if looked_alike { one.tells_the_same(other) }
  prove if looked_alike {
    every id: (Name, Int) { identical(one.events.row(id), other.events.row(id)) }
  }

  proof_only(
    ours == theirs and one.has_same_referees(other) and if looked_alike { one.looks_like(other) }
  )
}

// All that the server reads for a referee.
type Greeting = appointed(SeatId) | refused(Refusal)

fn State.greeting_for(self, pass: Digest) -> Greeting {
  :appointed(@appointment_of(pass) catch refusal { return :refused(refusal) })
}
