import random
import ./samples { best_subset, company, inventor, offers_of, Sample, wants }
import ./words { Name }

fn value_of(label: Label) -> Content { Content("the {label.owner.name}'s {label.name}") }

fn Vault.offer(edit self, label: Label, terms: Str) -> List<Label> {
  @deposit(label, wants(terms), value_of(label)).map(disclosure => disclosure.label)
}

test "an earlier exchange pays for a later one" {
  var vault = Vault()
  expect vault.offer(inventor("name"), "name") == []
  expect vault.offer(company("name"), "name") == [company("name"), inventor("name")]
  expect vault.offer(company("budget"), "name") == [company("budget")]
}

test "a hidden fact can be withdrawn, and a revealed one can't be withdrawn or replaced" {
  var vault = Vault()
  _ = vault.offer(inventor("name"), "name")
  vault.withdraw(inventor("name"))
  expect vault.withdraw(inventor("name")) fails :missing
  expect vault.offer(company("name"), "name") == []

  expect vault.offer(inventor("name"), "").size == 2
  expect vault.withdraw(company("name")) fails :revealed
  expect vault.offer(company("name"), "") fails :exists
}

test "one side can't use up the other's room" {
  var vault = Vault()
  for n in 0..64 { _ = vault.offer(company(Name("fact-{n}")), "x") }
  expect vault.offer(company("more"), "") fails :too_many_facts
  expect vault.offer(inventor("x"), "").size == 65
}

test "in any order, deposits reveal each value of the best subset once" (
  samples: List<Sample>,
  seed: u64,
) {
  offers = offers_of(samples)
  var order = offers.keys(), rng = random.new(seed)
  rng.shuffle(edit order)

  var vault = Vault(), revealed = Set<Label>()
  for label in order {
    for disclosure in vault.deposit(label, offers[label], value_of(label)) {
      expect disclosure.value == value_of(disclosure.label)
      expect revealed.add(disclosure.label)
    }
  }

  expect revealed == best_subset(offers)
}
