// The terms that the claims about State use. None of this is built.
part of state

spec fn State.transcript_size(self, introduction: Name) -> Int {
  @events.count_in(:under(introduction))
}

// Whether every event of `before` is still there, unchanged.
spec fn State.keeps_events(self, before: State) -> Bool {
  @events.has_same_origin(before.events) and every id: (Name, Int) {
    before.events.row(id) is none or identical(@events.row(id), before.events.row(id))
  }
}

// Whether the only difference in any transcript is that `added` now ends this introduction's.
spec fn State.has_added(self, before: State, introduction: Name, added: [Event]) -> Bool {
  size = before.transcript_size(introduction)
  every name: Name {
    @transcript_size(name)
      == before.transcript_size(name) + if name == introduction { added.size } else { 0 }
  }
    and every id: (Name, Int) {
      if id.0 == introduction and size < id.1 <= size + added.size {
        identical(@events.row(id), some(added[id.1 - size - 1]))
      } else {
        identical(@events.row(id), before.events.row(id))
      }
    }
}

// Whether this fact went into the introduction's vault, and its transcript gained the offer and
// then each fact that this revealed, with the value that was deposited.
spec fn State.has_recorded_offer(
  self,
  before: State,
  introduction: Name,
  label: Label,
  terms: Terms,
  value: Content,
) -> Bool {
  was = before.vaults.row(introduction) else return false
  now = @vaults.row(introduction) else return false
  not was.offers.has(label)
    and now.offers.get(label) == terms
    and now.value_of(label) == value
    and every other: Label { other == label or now.has_same_fact(was, other) }
    and any disclosures: List<Disclosure> {
      disclosures.map(it => it.label) == newly_revealed(now.offers, was.revealed())
        and every given in disclosures { now.value_of(given.label) == given.value }
        and @has_added(
          before,
          introduction,
          [Event.offered(label, terms)] + disclosures.map(it => Event.revealed(it)),
        )
    }
}
