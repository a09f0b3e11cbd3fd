// Proves that nothing depends on a hidden value. The server never calls this code.
//
// It takes two States that look alike, though all their hidden values may differ. Every read gives
// the same answer in both, and every change gets the same reply and leaves them looking alike. So
// that goes on for any number of requests, until a value that differs has been paid for.
//
// Add any new way of reading a State to `View`, and any new change to `Change`.
part of state

// Whether these differ in nothing but the values in their vaults.
spec fn State.looks_like(self, other: State) -> Bool {
  every id: SeatId { identical(@seats.row(id), other.seats.row(id)) }
    and every id: (Name, Int) { identical(@events.row(id), other.events.row(id)) }
    and every name: Name { @transcript_size(name) == other.transcript_size(name) }
    and @has_same_offers(other)
}

spec fn State.has_same_offers(self, other: State) -> Bool {
  every name: Name {
    match (@vaults.row(name), other.vaults.row(name)) {
      (some(ours), some(theirs)) => identical(ours.offers, theirs.offers)
      (ours, theirs) => ours is none and theirs is none
    }
  }
}

// Whether every value that has been paid for is the same in both.
spec fn State.has_same_paid_values(self, other: State) -> Bool {
  every name: Name {
    if @vaults.row(name) is some(ours) and other.vaults.row(name) is some(theirs) {
      every label: Label {
        not is_exchangeable(ours.offers, label) or ours.value_of(label) == theirs.value_of(label)
      }
    }
  }
}

fn refusal_of(request: fn() fails Refusal) -> Refusal? {
  request() catch refusal { return refusal }
  none
}

// All that the server reads for a caller.
data View { side: Side, event_count: Int, has_news: Bool, events: List<Event>, offers: Offers }

type Reading = seen(View) | refused(Refusal)

fn State.view(self, key: Digest, seen: Int, limit: Size) -> Reading {
  view = View {
    side: @side_of(key),
    event_count: @event_count(key),
    has_news: @has_news(key, seen),
    events: @events_after(key, seen, limit),
    offers: @offers(key),
  } catch refusal {
    return :refused(refusal)
  }

  :seen(view)
}

pub fn reads_agree(one: State, other: State, key: Digest, seen: Int, limit: Size) -> ProofOnly<Bool>
    fails nothing {
  proved require one.looks_like(other)
  claim result

  (ours, theirs) = (one.view(key, seen, limit), other.view(key, seen, limit))
  proof_only(identical(ours, theirs))
}

// Every change that the server makes, apart from an offer.
pub type Change =
  | open(Name, Digest, Digest)
  | close(Name, Bool)
  | accept(Digest, Digest)
  | join(Digest)
  | say(Digest, Content)
  | withdraw(Digest, FactName)
  | confirm(Digest, Size)

pub fn changes_agree(edit one: State, edit other: State, change: Change) -> ProofOnly<Bool>
    fails nothing {
  proved require one.looks_like(other)
  claim result

  match change {
    :open(name, inventor, company) =>
      agree_on(edit one, edit other, state => state.open(name, inventor, company))
    :close(name, anyway) => agree_on(edit one, edit other, state => state.close(name, anyway))
    :accept(invitation, key) =>
      agree_on(edit one, edit other, state => state.accept(invitation, key))
    :join(key) => agree_on(edit one, edit other, state => state.join(key))
    :say(key, message) => agree_on(edit one, edit other, state => state.say(key, message))
    :withdraw(key, name) => agree_on(edit one, edit other, state => state.withdraw(key, name))
    :confirm(key, number) => agree_on(edit one, edit other, state => state.confirm(key, number))
  }
}

// A change that's refused is discarded, so then only the refusals are compared.
inline fn agree_on(
  edit one: State,
  edit other: State,
  apply: fn(edit State) fails Refusal,
) -> ProofOnly<Bool> {
  ours = refusal_of(() => apply(edit one))
  theirs = refusal_of(() => apply(edit other))
  proof_only(ours == theirs and if ours is none { one.looks_like(other) })
}

// The offers may have different values too.
pub fn offers_agree(
  edit one: State,
  edit other: State,
  key: Digest,
  name: FactName,
  terms: Terms,
  value: Content,
  other_value: Content,
) -> ProofOnly<Bool> fails nothing {
  proved require one.looks_like(other)
  claim result

  ours = refusal_of(() => one.offer(key, name, terms, value))
  theirs = refusal_of(() => other.offer(key, name, terms, other_value))
  prove ours == theirs
  prove if ours is none { one.has_same_offers(other) }
  prove if ours is none {
    every id: SeatId { identical(one.seats.row(id), other.seats.row(id)) }
  }

  prove if ours is none {
    every n: Name { one.transcript_size(n) == other.transcript_size(n) }
  }

  prove if ours is none and one.has_same_paid_values(other) {
    every id: (Name, Int) { identical(one.events.row(id), other.events.row(id)) }
  }

  proof_only(
    ours == theirs
      and if ours is none {
        one.has_same_offers(other) and if one.has_same_paid_values(other) { one.looks_like(other) }
      }
  )
}
