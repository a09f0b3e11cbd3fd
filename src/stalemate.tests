import ./samples { best_subset, company, inventor, offers_of, Sample, wants }

test "a circle with a gap is blamed on the gap first" {
  offers = Map.of_pairs([
    (inventor("field"), wants("")),
    (inventor("name"), wants("name")),
    (company("name"), wants("field name demo|results")),
  ])
  expect explain(offers) == [
    "MISSING company name NEEDS demo|results\n",
    "WAITING company name NEEDS name\n",
    "WAITING inventor name NEEDS name\n",
  ]
}

test "just the hidden facts are explained, whatever their order" (samples: List<Sample>) {
  offers = offers_of(samples)
  exchanged = best_subset(offers)
  hidden = offers.keys().filter(label => not exchanged.has(label))
  expect Set.of(blockers(offers).map(blocker => blocker.label)) == Set.of(hidden)

  backwards = Map.of(offers.keys().reversed(), label => (label, offers[label]))
  expect explain(backwards) == explain(offers)
}

test "offering what's missing ends the stalemate" (samples: List<Sample>) {
  var offers = offers_of(samples)
  for blocker in blockers(offers) {
    if blocker.cause is :missing {
      offers[Label { owner: blocker.label.owner.other(), name: blocker.condition[0] }] = wants("")
    }
  }

  expect best_subset(offers).size == offers.size
}
