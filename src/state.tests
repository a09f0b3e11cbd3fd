import ./samples { wants }

pub const ann = secret.digest("ann's key")
pub const acme = secret.digest("acme's key")
pub const pass = secret.digest("the audit firm's pass")

pub fn introduce(edit state: State) {
  state.open("case-1", secret.digest("for ann"), secret.digest("for acme"))
  state.accept(secret.digest("for ann"), ann)
  state.accept(secret.digest("for acme"), acme)
  for key in [ann, acme] { state.join(key) }
}

fn introduced() -> State {
  var state = State {}
  introduce(edit state)
  state
}

pub fn vouched_count(state: State) -> Int { state.referee(pass).1.vouched.size }

test "joining twice at once is recorded once" {
  var state = introduced()
  state.join(ann)
  expect state.event_count(ann) == 2
}

test "one caller can't use up the other's posts" {
  var state = introduced()
  state.offer(acme, "name", wants("name"), "Acme")
  for _ in 0..1_999 { state.say(acme, "well?") }
  expect state.offer(acme, "budget", wants(""), "9") fails :too_many_posts
  expect state.offer(acme, "budget!", wants(""), "9") fails :too_many_posts
  expect state.say(acme, "well?") fails :too_many_posts
  state.withdraw(acme, "name")
  state.confirm(acme, state.event_count(acme))
  state.say(ann, "patience")
}

test "a plain and a vouched fact each count towards the 64, which is checked before the value" {
  var state = introduced()
  state.appoint("case-1", :company, pass)
  for n in 0..32 {
    state.vouch(pass, Name("fact-{n}"), "x")
    for mark in ["", "!"] {
      state.offer(acme, FactName("fact-{n}{mark}"), wants("more"), "x")
    }
  }

  expect state.offer(acme, "more!", wants(""), "x") fails :too_many_facts
}

test "retracting a hidden or a revealed fact spends no post, and works when the owner has none" {
  var state = introduced()
  is_hidden = each(true, false)
  state.appoint("case-1", :company, pass)
  for name in [Name("budget"), Name("name")] {
    state.vouch(pass, name, "x")
    state.offer(acme, with_mark(name), wants(if is_hidden { "more" } else { "" }), "x")
  }

  state.retract(pass, "budget")
  for _ in 0..1_998 { state.say(acme, "well?") }
  expect state.say(acme, "well?") fails :too_many_posts
  state.retract(pass, "name")

  label = Label { owner: :company, name: "name!" }
  last = state.events_after(ann, state.event_count(ann) - 1, 1)
  expect last == [if is_hidden { Event.withdrew(label) } else { Event.retracted(label) }]
  expect state.offers(acme).is_empty() == is_hidden
}

test "confirming spends no post" {
  var state = introduced()
  for number in 1..=2_000 {
    state.confirm(acme, number)
    state.say(acme, "well?")
  }

  expect state.event_count(acme) == 2_002
}

test "closing leaves no rows behind" {
  var state = introduced()
  state.offer(ann, "name", wants("name"), "Ann Lee")
  for side in Side.all { state.appoint("case-1", side, secret.digest(side.name)) }
  state.close("case-1")
  expect state.seats.size() + state.vaults.size() + state.events.size() == 0
  expect state.referees.size() == 0
}

// ## The rules
// No request breaks a rule, so only these tests would notice if one were weakened.

fn is_allowed(make_edit: fn(edit State) fails Refusal) -> Bool {
  before = introduced()
  var after = copy before, tx = saved_state.fake_tx("", Moment.epoch())
  tx.skip_proof()
  make_edit(edit after)
  saved_state.run_rules(before, after, edit tx)
  tx.broken_rule is none
}

test "a transcript can grow, and can go when its introduction does" {
  expect is_allowed(state => state.say(ann, "hello"))
  expect is_allowed(state => state.close("case-1"))
}

test "an event can't be rewritten or removed while its introduction is open" {
  id = (Name("case-1"), each(1, 2))
  expect not is_allowed(state => state.events.put(id, :said(:company, "I never joined")))
  expect not is_allowed(state => state.events.remove(id))
}

test "closing and reopening in one change is no way to erase a transcript" {
  expect not is_allowed(state => {
    state.close("case-1")
    state.open("case-1", secret.digest("for bob"), secret.digest("for bolt"))
  })
}

const ann_seat: SeatId = ("case-1", "inventor")

test "a caller who has joined can't be replaced, moved or removed" {
  bob = secret.digest("bob's key")
  expect not is_allowed(state => _ = state.seats.update(ann_seat, seat => seat.key = bob))
  expect not is_allowed(state => _ = state.seats.update(ann_seat, seat => seat.invitation = bob))
  expect not is_allowed(state => _ = state.seats.update(ann_seat, seat => seat.side = :company))
  expect not is_allowed(state => state.seats.remove(ann_seat))
}

test "a connection that was replaced can't be let back in" {
  expect not is_allowed(state => _ = state.seats.update(ann_seat, seat => seat.round -= 1))
}

test "only a new introduction gets new seats" {
  (bob, bolt) = (secret.digest("for bob"), secret.digest("for bolt"))
  expect is_allowed(state => state.open("case-2", bob, bolt))
  expect not is_allowed(state => {
    state.seats.insert(("case-1", "observer"), Seat { side: :company, invitation: bob })
  })
}
