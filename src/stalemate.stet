// Explains why facts are still hidden. It's given only the offers, so it has no value to give away.
import ./offers {
  Condition, condition_text, is_met, is_offered, Label, largest_exchange, Offers, is_met_by, Supply,
  Terms,
}

pub type Cause =
  | missing  // Nothing that would meet the condition has been offered.
  | waiting  // Something has, but that's blocked too.

// A condition on the fact `label` that isn't met.
pub data Blocker { cause: Cause, label: Label, condition: Condition }

spec fn is_accurate(blocker: Blocker, offers: Offers, revealed: Set<Label>) -> Bool {
  offers.get(blocker.label) is some(terms)
    and terms.has(blocker.condition)
    and not is_met_by(blocker.label.owner, blocker.condition, revealed)
    and (blocker.cause is :waiting) == is_offered(blocker.label.owner, blocker.condition, offers)
}

spec fn is_listed(label: Label, condition: Condition, listed: [Blocker]) -> Bool {
  any blocker in listed { blocker.label == label and blocker.condition == condition }
}

pub fn blockers(offers: Offers) -> List<Blocker> {
  spec exchange = largest_exchange(offers)

  // **Each demand that's blamed really is unmet,** for the reason that's given.
  claim every blocker in result { is_accurate(blocker, offers, exchange) }

  // **No unmet demand is left out.**
  claim every label, terms in offers {
    every condition in terms {
      is_met_by(label.owner, condition, exchange) or is_listed(label, condition, result)
    }
  }

  // **Nobody is just sent round in a circle.** Unless something is missing, everything is revealed.
  claim if every blocker in result { blocker.cause is :waiting } {
    every label, _ in offers { exchange.has(label) }
  }

  (revealed, offered) = (Supply(largest_exchange(offers)), Supply(Set.of(offers.keys())))
  var found = List<Blocker>()
  for label, _ in offers {
    invariant every blocker in found { is_accurate(blocker, offers, exchange) }
    invariant every done, terms in offers {
      _rest.has(done) or every condition in terms {
        is_met_by(done.owner, condition, exchange) or is_listed(done, condition, found)
      }
    }

    found.append(blockers_of(label, offers, revealed, offered))
  }

  prove if every blocker in found { blocker.cause is :waiting } {
    every label, terms in offers {
      every condition in terms { is_offered(label.owner, condition, offers) }
    }
  }

  found
}

fn blockers_of(label: Label, offers: Offers, revealed: Supply, offered: Supply) -> List<Blocker> {
  require offers.has(label)
  proved require every fact: Label { offered.facts.has(fact) == offers.has(fact) }
  claim every blocker in result { is_accurate(blocker, offers, revealed.facts) }
  claim every condition in offers[label] {
    is_met_by(label.owner, condition, revealed.facts) or is_listed(label, condition, result)
  }

  unmet = offers[label].filter(condition => not is_met(label.owner, condition, revealed))
  unmet.map(condition => Blocker {
    cause: if is_met(label.owner, condition, offered) { :waiting } else { :missing },
    label,
    condition,
  })
}

// Returns a line for each blocker. The missing ones come first, since the rest follow from them.
pub fn explain(offers: Offers) -> List<Text> {
  // **Each blocker gets one line, and there are no other lines.**
  claim is_permutation(result, blockers(offers).map(blocker => blocker.line()))

  claim every later in 0..result.size {
    every earlier in 0..later {
      not (result[earlier].starts_with("WAITING") and result[later].starts_with("MISSING"))
    }
  }

  // **A caller is told that nothing is in the way only if nothing is hidden,** and otherwise the
  // first line is one that they can act on.
  claim if result.first() is some(first) {
    first.starts_with("MISSING")
  } else {
    every label, _ in offers { largest_exchange(offers).has(label) }
  }

  found = blockers(offers)
  written = found.map(blocker => blocker.line())
  spec unsorted = written
  lines = written.sorted()
  prove every line in unsorted { line.starts_with("MISSING") or line.starts_with("WAITING") }
  prove every line in lines { line.starts_with("MISSING") or line.starts_with("WAITING") }
  prove every at, blocker in found {
    if blocker.cause is :missing {
      unsorted[at].starts_with("MISSING") and lines.has(unsorted[at])
    }
  }

  prove every later in 0..lines.size {
    every earlier in 0..later {
      not (lines[earlier].starts_with("WAITING") and lines[later].starts_with("MISSING"))
    }
  } by {
    missing_sorts_first(lines[later], lines[earlier])
  }

  prove if every blocker in found { blocker.cause is :waiting } {
    every label, terms in offers {
      every condition in terms { is_met_by(label.owner, condition, largest_exchange(offers)) }
    }
  }

  prove found.is_empty() or any blocker in found { blocker.cause is :missing }
  prove found.is_empty() or any at in 0..lines.size { lines[at].starts_with("MISSING") }
  lines
}

proof fn missing_sorts_first(missing: Text, waiting: Text) {
  claim if missing.starts_with("MISSING") and waiting.starts_with("WAITING") { missing < waiting }
}

fn Blocker.line(self) -> Text {
  claim result.starts_with(if @cause is :missing { "MISSING" } else { "WAITING" })
  claim result[7..] == " {@label.owner.name} {@label.name} NEEDS {@condition.join("|")}\n"

  cause = match @cause {
    :missing => "MISSING"
    :waiting => "WAITING"
  }

  "{cause} {@label.text()} NEEDS {condition_text(@condition)}\n"
}
