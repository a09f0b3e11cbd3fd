// A value that hasn't been paid for reaches nobody, and makes no difference to what they're sent.
import server/scenarios { checkpoint, power_loss, start }
import /src/main {
  caller_for, offer_line, office_token, receive, referee_for, send, vouch_for, with_introduction,
}
import /src/offers { Label }
import /src/samples { Letter, Sample }
import /src/words { Side }
import ./model { Model }

with scenarios

// A line for a caller to send. `<hidden>` in it stands for a value that's never revealed.
data Step { side: Side, line: Text }

type Move = offer(Sample) | withdraw(Side, Letter) | why(Side)
type Moves = List<Move> where it.size <= 12

// Returns who makes the move, and their line. An offer has this value.
fn Move.step(self, value: Str) -> Step {
  match self {
    :offer(sample) => Step { side: sample.owner, line: offer_line(sample, value) }
    :withdraw(side, letter) => Step { side, line: "WITHDRAW {letter.text}" }
    :why(side) => Step { side, line: "WHY" }
  }
}

// Makes the move in the model. A referee vouches for whatever is offered with a `!`.
fn Move.make(self, edit model: Model, value: Str) {
  match self {
    :offer(sample) => {
      if sample.letter.text.has('!') { model.vouch(sample.label(), value) }
      _ = model.offer(sample, value)
    }
    :withdraw(owner, letter) => _ = model.withdraw(Label { owner, name: letter.text })
    :why(_) => {}
  }
}

// Each value is different, and the model says which have been paid for.
test "callers hear exactly the values that were paid for, whatever they try" (moves: Moves) {
  with_introduction(_ => {
    var model = Model {}, heard = Map<Side, Text>()
    for at, move in moves {
      value = "<value {at}>"
      move.make(edit model, value)
      if move is :offer(sample) and vouch_for(sample.letter.text, value) is some(vouch) {
        expect send(referee_for(sample.owner), vouch) == "OK"
      }

      Step { side, line } = move.step(value)
      heard.get_or_insert(side, "").add(send(caller_for(side), line))
      heard.get_or_insert(side.other(), "").add(receive(caller_for(side.other())))
      paid_for = model.paid_for().map((label, paid) => "REVEALED {label.text()} = {paid}")
      for _, text in heard {
        expect text.count("<value") == paid_for.size and paid_for.all(fact => text.contains(fact))
      }
    }
  })
}

// Plays the steps on a new server, which then restarts and closes the introduction. Returns what
// everyone is sent, with `hidden` giving the value for each step's number. A referee vouches for
// each value that's offered with a `!`.
fn heard_with(steps: [Step], hidden: fn(Int) -> Text) -> List<Text> {
  var heard = List<Text>()
  with_introduction(given => {
    began = checkpoint()
    passes = [given.lab_pass, given.audit_pass]
    for at, step in steps {
      line = step.line.replace("<hidden>", hidden(at))
      if line.words().list() is ["OFFER", fact, ..]
          and vouch_for(fact, line.cut('=').1 else "") is some(vouch) {
        heard.push(send("referee {at}", "REFEREE {passes[Int(step.side)]}\n{vouch}"))
        expect heard.last() == "OK c {step.side.name}\nOK"
      }

      heard.push(send(caller_for(step.side), line))
      for bystander in [caller_for(step.side.other()), "office"] { heard.push(receive(bystander)) }
    }

    power_loss()
    start([])
    heard.push(send("inventor again", "JOIN {given.ann_key}\nWHY"))
    heard.push(send("company again", "JOIN {given.acme_key}\nWHY"))
    heard.push(send("office again", "OFFICE {office_token}\nOPEN c\nCLOSE c"))
    heard.push(send("office again", "CLOSE c ANYWAY"))
    for caller in ["inventor again", "company again"] { heard.push(receive(caller)) }
    expect heard.last() == "BYE closed" and not began.was_logged("secret")
  })

  heard
}

// Between them, these worlds change the values' lengths, their order, and which of them are equal.
fn expect_no_leak(steps: [Step]) {
  heard = heard_with(steps, _ => "1")
  expect heard_with(steps, at => "secret {at.zero_pad(3)}") == heard
  expect heard_with(steps, at => "secret {999 - at} ".pad_end(2_000 - at, 'x')) == heard
}

test "nobody is sent anything different when only the hidden values differ" (moves: Moves) {
  var model = Model {}
  for at, move in moves { move.make(edit model, "{at}") }
  paid_for = model.paid_for().values()
  expect_no_leak(List.filled_by(moves.size, at => {
    moves[at].step(if paid_for.has("{at}") { "paid" } else { "<hidden>" })
  }))
}

test "a hidden value can't be guessed, and makes no difference to a refusal or a limit" {
  var steps = List<Step>()
  for side in Side.all {
    for n in 0..=64 {
      steps.push(Step { side, line: "OFFER fact-{n} FOR 1|fact-99 = <hidden>" })
    }

    for line in [
      "WITHDRAW fact-1",
      "OFFER fact-0 FREE = 1",
      "OFFER fact-1 FOR = <hidden>",
      "OFFER Fact FREE = <hidden>",
      "OFFER guess FREE = 1",
      "SAY 1",
      "WITHDRAW 1",
      "WHY",
    ] {
      steps.push(Step { side, line })
    }
  }

  expect_no_leak(steps)
}
