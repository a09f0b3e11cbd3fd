// Offers for tests, and a slow model of which ones can be exchanged.
import ./offers { Condition, Label, Offers, Terms }
import ./words { FactName, Side }

pub fn inventor(name: FactName) -> Label { Label { owner: :inventor, name } }
pub fn company(name: FactName) -> Label { Label { owner: :company, name } }

// Reads terms such as "a b|c", which asks for a, and for b or c.
pub fn wants(text: Str) -> Terms {
  Terms(text.words().map(word => Condition(word.split('|').map(name => FactName(name)))))
}

// There are few names, so that generated offers often ask for each other.
pub table Letter | text: FactName {
  a              | "a"
  b              | "b"
  c              | "c"
  d              | "d"
  vouched_a      | "a!"
  vouched_b      | "b!"
}

pub data Demand { first: Letter, second: Letter? }
pub type Demands = List<Demand> where it.size <= 2
pub data Sample { owner: Side, letter: Letter, demands: Demands }

pub fn Sample.label(self) -> Label { Label { owner: @owner, name: @letter.text } }

pub fn Sample.terms(self) -> Terms {
  words = @demands.map(demand => match demand.second {
    some(second) => "{demand.first.text}|{second.text}"
    none => "{demand.first.text}"
  })

  wants(words.join(" "))
}

// If two samples have the same label, the later one counts.
pub fn offers_of(samples: [Sample]) -> Offers { Map.of(samples, it => (it.label(), it.terms())) }

fn will_do(got: Str, wanted: Str) -> Bool { got == wanted or got.trim_suffix("!") == wanted }

// Tries every subset, and returns the largest in which each owner gets what they asked for.
pub fn best_subset(offers: Offers) -> Set<Label> {
  labels = offers.keys()
  var best = List<Label>()
  for mask in 0..(1 << labels.size) {
    var subset = List<Label>()
    for at, label in labels {
      if ((mask >> at) & 1) == 1 { subset.push(label) }
    }

    is_acceptable = subset.all(given => offers[given].all(condition => {
      subset.any(got => got.owner != given.owner and condition.any(name => will_do(got.name, name)))
    }))

    if is_acceptable and subset.size > best.size { best = subset }
  }

  Set.of(best)
}
