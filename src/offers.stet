// Works out which facts can be exchanged. It knows their names and conditions, and no values.
//
// A condition can only ask for more to be revealed, and never for less. So two fair exchanges make
// a fair one together, and there's a single largest one, which contains all the others.
import ./words { FactName, is_vouched, Side, without_mark }

pub const max_conditions = 16
pub const max_alternatives = 4

// Identifies a fact. Each side has its own names, so both can have a "budget".
pub data Label { owner: Side, name: FactName }

// Names some of the other side's facts, of which any one will do.
pub type Condition = List<FactName> where 1 <= it.size <= max_alternatives

// All that an owner wants in return for a fact. With no conditions, it's given freely.
pub type Terms = List<Condition> where it.size <= max_conditions

pub type Offers = Map<Label, Terms>

pub fn Label.text(self) -> Text { "{@owner.name} {@name}" }

pub fn condition_text(condition: Condition) -> Text { condition.join("|") }

pub fn terms_text(terms: Terms) -> Text {
  if terms.is_empty() { "FREE" } else { "FOR {terms.map(condition_text).join(" ")}" }
}

// Whether this fact will do for one who asks for `wanted`. A vouched fact will do for a plain one.
pub spec fn Label.meets(self, wanted: Label) -> Bool {
  opaque
  @owner == wanted.owner and (@name == wanted.name or @name == "{wanted.name}!")
}

// Whether one of these facts meets `owner`'s condition.
pub spec fn is_met_by(owner: Side, condition: Condition, facts: Set<Label>) -> Bool {
  opaque
  any name in condition {
    any fact in facts { fact.meets(Label { owner: owner.other(), name }) }
  }
}

// Whether `owner` gets all that `terms` asks for, if just the facts in `revealed` are revealed.
pub spec fn is_paid(owner: Side, terms: Terms, revealed: Set<Label>) -> Bool {
  every condition in terms { is_met_by(owner, condition, revealed) }
}

// Whether every fact in `revealed` was offered, and its owner gets what they asked for it.
pub spec fn is_fair(offers: Offers, revealed: Set<Label>) -> Bool {
  every label in revealed {
    offers.get(label) is some(terms) and is_paid(label.owner, terms, revealed)
  }
}

// Whether some fair exchange reveals this fact.
pub spec fn is_exchangeable(offers: Offers, label: Label) -> Bool {
  opaque
  any exchange: Set<Label> { is_fair(offers, exchange) and exchange.has(label) }
}

// Whether any fact that would meet `owner`'s condition has been offered.
pub spec fn is_offered(owner: Side, condition: Condition, offers: Offers) -> Bool {
  any name in condition {
    any label, _ in offers { label.meets(Label { owner: owner.other(), name }) }
  }
}

// Starts with everything, and drops the facts whose terms aren't met until none is left to drop.
// Starting with nothing and adding would never get into a circle.
pub fn largest_exchange(offers: Offers) -> Set<Label> {
  // **Nobody is short-changed.**
  claim is_fair(offers, result)

  // **Nothing is held back** that any fair exchange could reveal.
  claim every other: Set<Label> {
    if is_fair(offers, other) {
      every label in other { result.has(label) }
    }
  }

  // In particular, a circle is no obstacle. If all that's asked for is there, all is revealed.
  spec nothing_is_missing = every label, terms in offers {
    every condition in terms { is_offered(label.owner, condition, offers) }
  }

  claim if nothing_is_missing {
    every label, _ in offers { result.has(label) }
  }

  claim terminates

  var candidates = Set.of(offers.keys())
  prove if nothing_is_missing { is_fair(offers, candidates) }
  loop {
    invariant if nothing_is_missing {
      every label, _ in offers { candidates.has(label) }
    }

    invariant every label in candidates { offers.has(label) }
    invariant every other: Set<Label> {
      if is_fair(offers, other) {
        every label in other { candidates.has(label) }
      }
    }

    decreases candidates.size

    supply = Supply(candidates)
    kept = candidates.filter(label => are_met(label.owner, offers[label], supply))
    prove every label in candidates {
      kept.has(label) == is_paid(label.owner, offers[label], candidates)
    }

    if kept.size == candidates.size { return candidates }
    prove every other: Set<Label> {
      if is_fair(offers, other) {
        every label in other { kept.has(label) }
      }
    } by {
      fair_facts_are_paid(offers, other, candidates)
    }

    candidates = kept
  }
}

// Returns the facts that `offers` reveals, apart from the `earlier` ones. They're sorted so that an
// exchange reads the same whatever order its facts came in.
pub fn newly_revealed(offers: Offers, earlier: Set<Label>) -> List<Label> {
  claim every label: Label {
    result.has(label) == (largest_exchange(offers).has(label) and not earlier.has(label))
  }

  claim result.all_distinct(label => label)

  fresh = largest_exchange(offers).keys().filter(label => not earlier.has(label))
  fresh.sorted_by(label => label.text())
}

// The demands that some facts meet: their own names, and the plain name of each vouched one.
pub type Supply { pub readonly facts: ProofOnly<Set<Label>>, met: Set<Label> }
  claim stands_for(@met, @facts)

spec fn stands_for(met: Set<Label>, facts: Set<Label>) -> Bool {
  opaque
  every wanted: Label {
    met.has(wanted) == any fact in facts { fact.meets(wanted) }
  }
}

pub fn Supply.new(facts: Set<Label>) -> Supply {
  claim identical(result.facts, facts)

  var met = copy facts
  for fact in facts {
    invariant every wanted: Label {
      met.has(wanted)
        == (facts.has(wanted) or any done in facts { not _rest.has(done) and done.meets(wanted) })
    }

    prove every wanted: Label {
      fact.meets(wanted)
        == (wanted == fact
          or (is_vouched(fact.name) and wanted == Label { ..fact, name: without_mark(fact.name) }))
    }

    if is_vouched(fact.name) { met.add(Label { ..fact, name: without_mark(fact.name) }) }
  }

  Supply { facts: proof_only(facts), met }
}

fn are_met(owner: Side, terms: Terms, revealed: Supply) -> Bool {
  claim result == is_paid(owner, terms, revealed.facts)

  terms.all(condition => is_met(owner, condition, revealed))
}

pub fn is_met(owner: Side, condition: Condition, supply: Supply) -> Bool {
  claim result == is_met_by(owner, condition, supply.facts)

  condition.any(name => supply.met.has(Label { owner: owner.other(), name }))
}

// Revealing more than a fair exchange does leaves all of its owners paid.
proof fn fair_facts_are_paid(offers: Offers, fair: Set<Label>, larger: Set<Label>) {
  claim if is_fair(offers, fair) and every label in fair { larger.has(label) } {
    every label in fair { is_paid(label.owner, offers[label], larger) }
  }
}

// **Order doesn't matter,** since two Maps are equal whatever order their entries are in. The proof
// in vault_order.stet is only about runs of deposits. This also covers offers that came to be the
// same by way of withdrawals, which reorder the rest.
pub proof fn order_is_ignored(first: Offers, second: Offers) {
  require first == second

  claim every label: Label {
    largest_exchange(first).has(label) == largest_exchange(second).has(label)
  }
}
