import ./samples { best_subset, company, inventor, offers_of, Sample, wants }

fn exchanged(offers: [(Label, Str)]) -> List<Label> {
  largest_exchange(Map.of(offers, ((label, terms)) => (label, wants(terms)))).keys()
}

expect exchanged([]) == []
expect exchanged([(inventor("field"), "")]) == [inventor("field")]

test "a circle is exchanged whole, or not at all" {
  circle: List<(Label, Str)> = [
    (inventor("name"), "name"),
    (company("name"), "results"),
    (inventor("results"), "budget"),
    (company("budget"), "name"),
  ]
  expect exchanged(circle).size == 4

  var broken = circle
  _ = broken.remove(each(0..4))
  expect exchanged(broken) == []
}

test "one's own fact doesn't meet a condition" {
  expect exchanged([(inventor("name"), "name")]) == []
  expect exchanged([(inventor("name"), "field"), (inventor("field"), "")]) == [inventor("field")]
}

test "every condition has to be met, by any of its alternatives" {
  expect exchanged([(inventor("x"), "a b"), (company("a"), "x")]) == []
  expect exchanged([(inventor("x"), "a|b"), (company("b"), "x")]) == [inventor("x"), company("b")]
}

test "a vouched fact meets a plain demand, and a plain fact doesn't meet a vouched one" {
  expect exchanged([(inventor("x"), "a"), (company("a!"), "x")]).size == 2
  expect exchanged([(inventor("x"), "a!"), (company("a!"), "x")]).size == 2
  expect exchanged([(inventor("x"), "a!"), (company("a"), "x")]) == []
  expect exchanged([(inventor("x"), "a"), (inventor("a!"), "")]) == [inventor("a!")]
  expect exchanged([(inventor("x"), "a"), (company("a!"), "y"), (company("ab!"), "")])
    == [company("ab!")]
}

test "matches a search of every subset" (samples: List<Sample>) {
  offers = offers_of(samples)
  expect largest_exchange(offers) == best_subset(offers)
}
