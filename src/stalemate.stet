// Explains why facts are still hidden. It's given only the offers, so it has no value to give away.
import ./offers { Condition, condition_text, is_met, is_offered, Label, largest_exchange, Offers }
import ./words { Side }

pub type Cause =
  | missing  // Nothing that would meet the condition has been offered.
  | waiting  // Something has, but that's blocked too.

// A condition on the fact `label` that isn't met.
pub data Blocker { cause: Cause, label: Label, condition: Condition }

spec fn is_revealed(owner: Side, condition: Condition, revealed: Set<Label>) -> Bool {
  any name in condition { revealed.has(Label { owner: owner.other(), name }) }
}

spec fn is_accurate(blocker: Blocker, offers: Offers, revealed: Set<Label>) -> Bool {
  offers.get(blocker.label) is some(terms)
    and terms.has(blocker.condition)
    and not is_revealed(blocker.label.owner, blocker.condition, revealed)
    and (blocker.cause is :waiting) == is_offered(blocker.label.owner, blocker.condition, offers)
}

spec fn is_listed(label: Label, condition: Condition, listed: [Blocker]) -> Bool {
  any blocker in listed { blocker.label == label and blocker.condition == condition }
}

pub fn blockers(offers: Offers) -> List<Blocker> {
  spec exchange = largest_exchange(offers)

  // **Each demand that's blamed really is unmet,** for the reason that's given.
  claim every blocker in result { is_accurate(blocker, offers, exchange) }

  // **No unmet demand is left out.**
  claim every label, terms in offers {
    every condition in terms {
      is_revealed(label.owner, condition, exchange) or is_listed(label, condition, result)
    }
  }

  // **Nobody is just sent round in a circle.** Unless something is missing, everything is revealed.
  claim if every blocker in result { blocker.cause is :waiting } {
    every label, _ in offers { exchange.has(label) }
  }

  revealed = largest_exchange(offers)
  found = offers.keys().flat_map(label => blockers_of(label, offers, revealed))
  prove every label, terms in offers {
    every condition in terms {
      is_revealed(label.owner, condition, exchange) or is_listed(label, condition, found)
    }
  }

  prove if every blocker in found { blocker.cause is :waiting } {
    every label, terms in offers {
      every condition in terms { is_offered(label.owner, condition, offers) }
    }
  }

  found
}

fn blockers_of(label: Label, offers: Offers, revealed: Set<Label>) -> List<Blocker> {
  require offers.has(label)
  claim every blocker in result { is_accurate(blocker, offers, revealed) }
  claim every condition in offers[label] {
    is_revealed(label.owner, condition, revealed) or is_listed(label, condition, result)
  }

  unmet = offers[label].filter(condition => not is_met(label.owner, condition, revealed))
  unmet.map(condition => Blocker {
    cause: cause_of(label.owner, condition, offers),
    label,
    condition,
  })
}

fn cause_of(owner: Side, condition: Condition, offers: Offers) -> Cause {
  claim (result is :waiting) == is_offered(owner, condition, offers)

  if condition.any(name => offers.has(Label { owner: owner.other(), name })) {
    :waiting
  } else {
    :missing
  }
}

// Returns a line for each blocker. The missing ones come first, since the rest follow from them.
pub fn explain(offers: Offers) -> List<Text> {
  // **Each blocker gets one line, and there are no other lines.**
  claim is_permutation(result, blockers(offers).map(blocker => blocker.line()))

  claim every later in 0..result.size {
    every earlier in 0..later {
      not (result[earlier].starts_with("WAITING") and result[later].starts_with("MISSING"))
    }
  }

  // **A caller is told that nothing is in the way only if nothing is hidden,** and otherwise the
  // first line is one that they can act on.
  claim if result.first() is some(first) {
    first.starts_with("MISSING")
  } else {
    every label, _ in offers { largest_exchange(offers).has(label) }
  }

  blockers(offers).map(blocker => blocker.line()).sorted()
}

fn Blocker.line(self) -> Text {
  claim result.starts_with(if @cause is :missing { "MISSING" } else { "WAITING" })
  claim result[7..] == " {@label.owner.name} {@label.name} NEEDS {@condition.join("|")}\n"

  cause = match @cause {
    :missing => "MISSING"
    :waiting => "WAITING"
  }

  "{cause} {@label.text()} NEEDS {condition_text(@condition)}\n"
}
