// A plain model of one introduction, which the scenes compare the server with. It's never told what
// happens in another, and takes what can be exchanged from the slow search in samples.tests.
import /src/offers { Label, Offers, terms_text }
import /src/samples { best_subset, Sample }
import /src/words { Side }

pub data Model {
  offers: Offers = Map(),
  values: Map<Label, Text> = Map(),
  transcript: List<Text> = ["EVENT 1 JOINED inventor", "EVENT 2 JOINED company"],
  confirmed: Set<(Side, Int)> = Set(),
  vouched: Map<Label, Text> = Map(),  // These names have their `!`.
}

pub fn Model.note(edit self, event: Str) {
  @transcript.push("EVENT {@transcript.size + 1} {event}")
}

// This, `withdraw`, `retract` and `confirm` return the reply.
pub fn Model.offer(edit self, sample: Sample, value: Str) -> Text {
  (label, earlier) = (sample.label(), best_subset(@offers))
  if @offers.has(label) { return "ERR exists" }
  if label.name.has('!') and @vouched.get(label) != Text(value) { return "ERR unvouched" }
  @offers[label] = sample.terms()
  @values[label] = value
  @note("OFFERED {label.text()} {terms_text(sample.terms())}")
  fresh = best_subset(@offers).difference(earlier).map(it => "{it.text()} = {@values[it]}")
  for fact in fresh.sorted() { @note("REVEALED {fact}") }
  "OK"
}

pub fn Model.withdraw(edit self, label: Label) -> Text {
  if best_subset(@offers).has(label) { return "ERR revealed" }
  if @offers.swap_remove(label) is none { return "ERR missing" }
  @note("WITHDREW {label.text()}")
  "OK"
}

pub fn Model.vouch(edit self, label: Label, value: Str) { @vouched[label] = value }

pub fn Model.appoint(edit self, side: Side) { @vouched.retain((label, _) => label.owner != side) }

pub fn Model.retract(edit self, label: Label) -> Text {
  if @vouched.swap_remove(label) is none { return "ERR missing" }
  _ = @withdraw(label)
  notice = "RETRACTED {label.text()}"
  was_revealed = @transcript.any(line => line.contains(" REVEALED {label.text()} = "))
  if was_revealed and not @transcript.any(line => line.ends_with(notice)) { @note(notice) }
  "OK"
}

pub fn Model.confirm(edit self, side: Side, number: Int) -> Text {
  if number > @transcript.size { return "ERR missing" }
  for earlier in 1..=number { @confirmed.add((side, earlier)) }
  "OK"
}

pub fn Model.reply_to_close(self) -> Text {
  behind = Side.all.filter(side => {
    for at, line in @transcript {
      is_for_them = line.contains(" REVEALED {side.other().name} ")
      if is_for_them and not @confirmed.has((side, at + 1)) { return true }
    }

    false
  })

  if behind.is_empty() { "OK" } else { "ERR unread {behind.map(side => side.name).join(" ")}" }
}

// The facts that have been paid for, with their values.
pub fn Model.paid_for(self) -> Map<Label, Text> {
  Map.of(best_subset(@offers).keys(), label => (label, @values[label]))
}
