// Generated histories of requests, whose replies and events are compared with the model's.
import server/scenarios { close }
import /src/main {
  appoint, introduce, is_last_reply, offer_line, receive, send, sign_in_office, with_server,
}
import /src/offers { Label }
import /src/samples { Letter, Sample }
import /src/words { FactName, Side }
import ./model { Model }

with scenarios

// One name is the start of the other, which a careless range of keys would mix up.
table Case | title: Str {
  short    | "c"
  long     | "c2"
}

// A confirmed number is counted back from the last event, so -1 is one that hasn't happened.
type Lag = Int where -1 <= it <= 2

// There are few values to vouch for, so that offers often match one that's stale or someone else's.
type Figure = low | high

type Act =
  | offer(Sample, Figure)  // If it has a `!`, it has this value, and is vouched for first.
  | bluff(Sample, Figure)  // The same, but nobody is asked to vouch.
  | vouch(Side, Letter, Figure)
  | retract(Side, Letter)
  | offer_and_retract(Sample, Figure)
  | appoint(Side)
  | withdraw(Side, Letter)
  | say(Side)
  | confirm(Side, Lag)
  | rejoin(Side)
  | reopen

type Acts = List<(Case, Act)> where it.size <= 18

// An introduction on the server, and what the model says of it.
data Running {
  case: Case,
  keys: (Text, Text),
  passes: Map<Side, Text> = Map(),
  model: Model = Model {},
}

fn Case.caller(self, side: Side) -> Text { "{@title} {side.name}" }

fn Case.referee(self, side: Side) -> Text { "{@title} {side.name} referee" }

fn Case.start(self) -> Running {
  Running { case: self, keys: introduce(@title, @caller(:inventor), @caller(:company)) }
}

// Checks that a referee has heard nothing, and that their pass has ended.
fn Case.expect_dismissed(self, side: Side, pass: Str) {
  for line in ["VOUCH a = low", "REFEREE {pass}"] {
    expect is_last_reply(@referee(side), line, "ERR denied")
    close(@referee(side))
  }
}

fn Running.replace_referee(edit self, side: Side) {
  pass = appoint(@case.title, side)
  if @passes.get(side) is some(earlier) { @case.expect_dismissed(side, earlier) }
  expect send(@case.referee(side), "REFEREE {pass}") == "OK {@case.title} {side.name}"
  @passes[side] = pass
  @model.appoint(side)
}

// Has the side's referee vouch, after appointing one if there's none.
fn Running.vouch(edit self, side: Side, name: Str, figure: Figure) {
  if not @passes.has(side) { @replace_referee(side) }
  expect send(@case.referee(side), "VOUCH {name} = {figure.name}") == "OK"
  @model.vouch(Label { owner: side, name: FactName("{name}!") }, figure.name)
}

// Has the side's referee retract, and checks just what they and the callers are sent.
fn Running.retract(edit self, side: Side, name: Str) {
  if not @passes.has(side) { @replace_referee(side) }
  seen = @model.transcript.size
  reply = @model.retract(Label { owner: side, name: FactName("{name}!") })
  expect send(@case.referee(side), "RETRACT {name}") == reply
  for caller in Side.all {
    expect receive(@case.caller(caller)) == @model.transcript[seen..].join("\n")
  }
}

// Closes the introduction and opens another of the same name, in which the old keys are no use.
fn Running.reopen(edit self) {
  reply = send("office", "CLOSE {@case.title}")
  expect reply == @model.reply_to_close()
  if reply != "OK" { expect send("office", "CLOSE {@case.title} ANYWAY") == "OK" }
  for side in Side.all {
    expect receive(@case.caller(side)) == "BYE closed"
    close(@case.caller(side))
  }

  successor = @case.start()
  for side, pass in @passes { @case.expect_dismissed(side, pass) }
  for key in [@keys.0, @keys.1] {
    expect is_last_reply("former caller", "JOIN {key}", "ERR denied")
    close("former caller")
  }

  self = successor
}

// Makes one request, and checks just what it and the other caller are sent.
fn Running.play(edit self, act: Act, text: Str) {
  seen = @model.transcript.size
  (side, line, reply) = match act {
    :offer(sample, figure) | :bluff(sample, figure) => {
      bare = sample.letter.text.strip_suffix("!")
      if act is :offer(_, _) and bare is some(name) { @vouch(sample.owner, name, figure) }
      value = if bare is none { text } else { figure.name }
      (sample.owner, offer_line(sample, value), @model.offer(sample, value))
    }
    :vouch(owner, letter, figure) => return @vouch(owner, letter.text.trim_suffix("!"), figure)
    :retract(owner, letter) => return @retract(owner, letter.text.trim_suffix("!"))
    :offer_and_retract(sample, figure) => {
      @play(:offer(sample, figure), text)
      return @play(:retract(sample.owner, sample.letter), text)
    }
    :appoint(owner) => return @replace_referee(owner)
    :withdraw(owner, letter) =>
      (owner, "WITHDRAW {letter.text}", @model.withdraw(Label { owner, name: letter.text }))
    :say(speaker) => {
      @model.note("SAID {speaker.name} {text}")
      (speaker, "SAY {text}", Text("OK"))
    }
    :confirm(reader, lag) => (reader, "GOT {seen - lag}", @model.confirm(reader, seen - lag))
    :rejoin(caller) => {
      close(@case.caller(caller))
      key = if caller is :inventor { @keys.0 } else { @keys.1 }
      (caller, "JOIN {key}", "OK {caller.name}\n{@model.transcript.join("\n")}")
    }
    :reopen => return @reopen()
  }

  news = @model.transcript[seen..].join("\n")
  expect send(@case.caller(side), line) == "{reply}\n{news}".trim_end()
  expect receive(@case.caller(side.other())) == news
}

test "each key reads and acts only in its own seat and introduction" (acts: Acts) {
  with_server(() => {
    sign_in_office("office")
    var both = Case.all.map(case => case.start())
    for at, (case, act) in acts {
      both[Int(case)].play(act, "text {at}")
      elsewhere = if case is :short { Case.long } else { Case.short }
      for side in Side.all { expect receive(elsewhere.caller(side)) == "" }
      expect receive("office") == ""
    }

    for edit running in both {
      for side in Side.all { running.play(:rejoin(side), "") }
      for side, _ in running.passes { expect receive(running.case.referee(side)) == "" }

      // Whatever is still vouched for can be offered, and nothing else can.
      for owner in Side.all {
        for letter in [Letter.vouched_a, Letter.vouched_b] {
          sample = Sample { owner, letter, demands: [] }
          for figure in Figure.all { running.play(:bluff(sample, figure), "") }

          // Whatever has become of the fact, the callers hear of its retraction once at most.
          running.play(:retract(owner, letter), "")
          running.play(:offer_and_retract(sample, :low), "")
        }
      }
    }
  })
}

// After any history, the callers confirm one event at a time, and the office keeps trying.
test "an introduction closes just when each caller has confirmed all that was revealed to them" (
  acts: Acts,
  first: Side,
) {
  with_server(() => {
    sign_in_office("office")
    var running = Case.short.start()
    for at, (_, act) in acts { running.play(act, "text {at}") }
    edit model = running.model
    for side in [first, first.other()] {
      for number in 0..=model.transcript.size {
        expect send(Case.short.caller(side), "GOT {number}") == model.confirm(side, number)
        reply = send("office", "CLOSE c")
        expect reply == model.reply_to_close()
        if reply == "OK" { return }
      }
    }

    expect false
  })
}
