// Explains why facts are still hidden. It's given only the offers, so it has no value to give away.
import ./offers {
  Condition, condition_text, demands_met_by, is_met, is_offered, Label, largest_exchange, Offers,
  Terms,
}
import ./words { Side }

pub type Cause =
  | missing  // Nothing that would meet the condition has been offered.
  | waiting  // Something has, but that's blocked too.

// A condition on the fact `label` that isn't met.
pub data Blocker { cause: Cause, label: Label, condition: Condition }

spec fn is_revealed(owner: Side, condition: Condition, revealed: Set<Label>) -> Bool {
  any name in condition {
    any given in revealed { given.meets(Label { owner: owner.other(), name }) }
  }
}

spec fn is_accurate(blocker: Blocker, offers: Offers, revealed: Set<Label>) -> Bool {
  offers.get(blocker.label) is some(terms)
    and terms.has(blocker.condition)
    and not is_revealed(blocker.label.owner, blocker.condition, revealed)
    and (blocker.cause is :waiting) == is_offered(blocker.label.owner, blocker.condition, offers)
}

spec fn is_listed(label: Label, condition: Condition, listed: [Blocker]) -> Bool {
  any blocker in listed { blocker.label == label and blocker.condition == condition }
}

pub fn blockers(offers: Offers) -> List<Blocker> {
  spec exchange = largest_exchange(offers)

  // **Each demand that's blamed really is unmet,** for the reason that's given.
  claim every blocker in result { is_accurate(blocker, offers, exchange) }

  // **No unmet demand is left out.**
  claim every label, terms in offers {
    every condition in terms {
      is_revealed(label.owner, condition, exchange) or is_listed(label, condition, result)
    }
  }

  // **Nobody is just sent round in a circle.** Unless something is missing, everything is revealed.
  claim if every blocker in result { blocker.cause is :waiting } {
    every label, _ in offers { exchange.has(label) }
  }

  met = demands_met_by(largest_exchange(offers))
  on_offer = demands_met_by(Set.of(offers.keys()))
  found = offers.keys().flat_map(label => blockers_of(label, offers[label], met, on_offer))
  prove every label, terms in offers {
    every condition in terms {
      is_revealed(label.owner, condition, exchange) or is_listed(label, condition, found)
    }
  }

  prove if every blocker in found { blocker.cause is :waiting } {
    every label, terms in offers {
      every condition in terms { is_offered(label.owner, condition, offers) }
    }
  }

  found
}

// `met` has the demands that the revealed facts meet, and `on_offer` those that any fact would.
fn blockers_of(label: Label, terms: Terms, met: Set<Label>, on_offer: Set<Label>) -> List<Blocker> {
  unmet = terms.filter(condition => not is_met(label.owner, condition, met))
  unmet.map(condition => Blocker {
    cause: if is_met(label.owner, condition, on_offer) { :waiting } else { :missing },
    label,
    condition,
  })
}

// Returns a line for each blocker. The missing ones come first, since the rest follow from them.
pub fn explain(offers: Offers) -> List<Text> {
  // **Each blocker gets one line, and there are no other lines.**
  claim is_permutation(result, blockers(offers).map(blocker => blocker.line()))

  claim every later in 0..result.size {
    every earlier in 0..later {
      not (result[earlier].starts_with("WAITING") and result[later].starts_with("MISSING"))
    }
  }

  // **A caller is told that nothing is in the way only if nothing is hidden,** and otherwise the
  // first line is one that they can act on.
  claim if result.first() is some(first) {
    first.starts_with("MISSING")
  } else {
    every label, _ in offers { largest_exchange(offers).has(label) }
  }

  blockers(offers).map(blocker => blocker.line()).sorted()
}

fn Blocker.line(self) -> Text {
  claim result.starts_with(if @cause is :missing { "MISSING" } else { "WAITING" })
  claim result[7..] == " {@label.owner.name} {@label.name} NEEDS {@condition.join("|")}\n"

  cause = match @cause {
    :missing => "MISSING"
    :waiting => "WAITING"
  }

  "{cause} {@label.text()} NEEDS {condition_text(@condition)}\n"
}
