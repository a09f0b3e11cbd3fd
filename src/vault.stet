// Holds the facts of one introduction. Their values are private to this module, and the only way
// out for one is in the result of `deposit`. Keep it so.
part vault_order

import server/store
import ./offers { is_exchangeable, is_paid, Label, largest_exchange, newly_revealed, Offers, Terms }
import ./refusal { Refusal }
import ./words { Content, Side }

// Each side has its own allowance, so that neither can use up the other's.
pub const max_facts_per_side = 64

// What has been revealed isn't kept here, since it's always the largest exchange of the offers.
pub type Vault { pub readonly offers: Offers = Map(), values: Map<Label, Content> = Map() }

pub Vault is store.Row

pub data Disclosure { label: Label, value: Content }

pub fn Vault.new() -> Vault { Vault {} }

// Adds a fact, and returns those that this reveals.
pub fn Vault.deposit(edit self, label: Label, terms: Terms, value: Content) -> List<Disclosure>
    fails Refusal {
  spec before = (old self).revealed()

  claim succeeds == (not (old @offers).has(label) and (old self).has_room_for(label))
  claim if fails { identical(self, old self) }
  claim if succeeds { @offers.get(label) == terms and @values.get(label) == value }
  claim if succeeds { identical(@offers, with_offer(old @offers, label, terms)) }
  claim every other: Label { other == label or @has_same_fact(old self, other) }

  // **A value comes out only if its owner is paid,** and it's the one that they deposited.
  claim if succeeds {
    every disclosure in result {
      @offers.get(disclosure.label) is some(asked)
        and is_paid(disclosure.label.owner, asked, @revealed())
        and @values.get(disclosure.label) == disclosure.value
    }
  }

  // **What they're paid with really comes out,** now if it didn't earlier.
  claim if succeeds {
    every given in @revealed() {
      before.has(given) or any disclosure in result { disclosure.label == given }
    }
  }

  // Nothing else comes out, and what was revealed stays revealed.
  claim if succeeds {
    every disclosure in result {
      @revealed().has(disclosure.label) and not before.has(disclosure.label)
    }
  }

  claim every given in before { @revealed().has(given) }

  claim if succeeds { @has_let_out(old self, result) }

  // How many values come out, and in what order, depends on the offers alone.
  claim if succeeds {
    result.map(disclosure => disclosure.label) == newly_revealed(@offers, before)
  }

  if @offers.has(label) { fail Refusal.exists }
  if not @has_room_for(label) { fail Refusal.too_many_facts }

  earlier = @revealed()
  @offers[label] = terms
  @values[label] = value
  newly_revealed(@offers, earlier).map(given => Disclosure { label: given, value: @values[given] })
}

// Takes back a fact that's still hidden.
pub fn Vault.withdraw(edit self, label: Label) fails Refusal {
  spec before = (old self).revealed()

  claim succeeds == ((old @offers).has(label) and not before.has(label))
  claim if fails {
    identical(self, old self)
  } else {
    not @offers.has(label) and not @values.has(label)
  }

  claim every other: Label { other == label or @has_same_fact(old self, other) }

  // **No withdrawal undoes an exchange,** or starts one.
  claim every given: Label { @revealed().has(given) == before.has(given) }
  claim @has_let_out(old self, [])

  if not @offers.has(label) { fail Refusal.missing }
  if @revealed().has(label) { fail Refusal.revealed }
  _ = @offers.swap_remove(label)
  _ = @values.swap_remove(label)
}

pub fn Vault.revealed(self) -> Set<Label> {
  claim every label: Label { result.has(label) == is_exchangeable(@offers, label) }

  largest_exchange(@offers)
}

// Whether `given` is just what has been paid for since `before`, with the deposited values, and
// what was paid for earlier is unchanged.
pub spec fn Vault.has_let_out(self, before: Vault, given: [Disclosure]) -> Bool {
  every it in given { @value_of(it.label) == it.value } and every label: Label {
    is_given = any it in given { it.label == label }
    if is_exchangeable(before.offers, label) {
      not is_given
        and is_exchangeable(@offers, label)
        and @value_of(label) == before.value_of(label)
    } else {
      is_given == is_exchangeable(@offers, label)
    }
  }
}

fn Vault.has_room_for(self, label: Label) -> Bool {
  @offers.count((other, _) => other.owner == label.owner) < max_facts_per_side
}

// Other modules' claims can name a value by this. Their code can't, since it's never built.
pub spec fn Vault.value_of(self, label: Label) -> Content? { @values.get(label) }

pub spec fn Vault.has_same_fact(self, other: Vault, label: Label) -> Bool {
  @offers.get(label) == other.offers.get(label) and @values.get(label) == other.values.get(label)
}

// Only claims call this, to say what a deposit does to the order of the offers too.
pub fn with_offer(offers: Offers, label: Label, terms: Terms) -> Offers {
  var more = offers
  more[label] = terms
  more
}
