// Proves that the order of deposits doesn't matter. The server never calls this code.
part of vault

pub data Deposit { label: Label, terms: Terms, value: Content }

// **The same deposits let out the same values, in any order,** whatever was in the vault already.
// If one order has no deposit refused, nor has the other.
pub fn order_makes_no_difference(
  start: Vault,
  first: [Deposit],
  second: [Deposit],
) -> ProofOnly<Bool> fails nothing {
  proved require is_permutation(first, second)
  claim result

  var one = copy start, other = copy start
  from_one = one.deposit_all(first) catch _ { return proof_only(true) }
  from_other = other.deposit_all(second) catch _ { return proof_only(false) }
  prove every label: Label { one.has_same_fact(other, label) }
  prove every label: Label {
    is_exchangeable(one.offers, label) == is_exchangeable(other.offers, label)
  }

  proof_only(every given: Disclosure { from_one.has(given) == from_other.has(given) })
}

// Makes each deposit in turn, and returns all that came out.
fn Vault.deposit_all(edit self, deposits: [Deposit]) -> List<Disclosure> fails Refusal {
  claim succeeds == (old self).accepts(deposits)
  claim if succeeds {
    @has_gained(old self, deposits) and @has_let_out(old self, result)
  }

  var given = List<Disclosure>()
  for done, it in deposits {
    invariant (old self).accepts(deposits[..done])
    invariant every side: Side {
      @fact_count(side)
        == (old self).fact_count(side) + deposits[..done].count(made => made.label.owner == side)
    }

    invariant @has_gained(old self, deposits[..done])
    invariant @has_let_out(old self, given)

    given.append(@deposit(it.label, it.terms, it.value))
  }

  given
}

spec fn Vault.fact_count(self, side: Side) -> Int {
  @offers.count((label, _) => label.owner == side)
}

// Whether each of these has a name that's free, and there's room for them all.
spec fn Vault.accepts(self, deposits: [Deposit]) -> Bool {
  deposits.all_distinct(it => it.label) and every it in deposits {
    not @offers.has(it.label)
      and @fact_count(it.label.owner) + deposits.count(made => made.label.owner == it.label.owner)
        <= max_facts_per_side
  }
}

// Whether this is `before` with just these facts added.
spec fn Vault.has_gained(self, before: Vault, deposits: [Deposit]) -> Bool {
  every it in deposits {
    @offers.get(it.label) == it.terms and @value_of(it.label) == it.value
  }
    and every label: Label {
      @has_same_fact(before, label) or any it in deposits { it.label == label }
    }
}
