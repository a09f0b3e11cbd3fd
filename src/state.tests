import system { FakeDisk }
import tasks
import ./samples { wants }

const ann = secret.digest("ann's key")
const acme = secret.digest("acme's key")

fn introduce(edit state: State) {
  state.open("case-1", secret.digest("for ann"), secret.digest("for acme"))
  state.accept(secret.digest("for ann"), ann)
  state.accept(secret.digest("for acme"), acme)
  for key in [ann, acme] { state.join(key) }
}

fn introduced() -> State {
  var state = State {}
  introduce(edit state)
  state
}

test "joining twice at once is recorded once" {
  var state = introduced()
  state.join(ann)
  expect state.event_count(ann) == 2
}

test "one caller can't use up the other's posts" {
  var state = introduced()
  state.offer(acme, "name", wants("name"), "Acme")
  for _ in 0..1_999 { state.say(acme, "well?") }
  expect state.offer(acme, "budget", wants(""), "9") fails :too_many_posts
  expect state.offer(acme, "budget!", wants(""), "9") fails :too_many_posts
  expect state.say(acme, "well?") fails :too_many_posts
  state.withdraw(acme, "name")
  state.confirm(acme, state.event_count(acme))
  state.say(ann, "patience")
}

test "a plain and a vouched fact each count towards the 64, which is checked before the value" {
  var state = introduced()
  pass = secret.digest("the audit firm's pass")
  state.appoint("case-1", :company, pass)
  for n in 0..32 {
    state.vouch(pass, Name("fact-{n}"), "x")
    for mark in ["", "!"] {
      state.offer(acme, FactName("fact-{n}{mark}"), wants("more"), "x")
    }
  }

  expect state.offer(acme, "more!", wants(""), "x") fails :too_many_facts
}

test "retracting spends no post, and works when the owner has none left" {
  var state = introduced()
  pass = secret.digest("the audit firm's pass")
  state.appoint("case-1", :company, pass)
  for name in [Name("budget"), Name("name")] {
    state.vouch(pass, name, "x")
    state.offer(acme, with_mark(name), wants("more"), "x")
  }

  state.retract(pass, "budget")
  for _ in 0..1_998 { state.say(acme, "well?") }
  expect state.say(acme, "well?") fails :too_many_posts
  state.retract(pass, "name")
  expect state.offers(acme).is_empty()
}

test "nor does retracting what has been revealed" {
  var state = introduced()
  pass = secret.digest("the audit firm's pass")
  state.appoint("case-1", :company, pass)
  for name in [Name("budget"), Name("name")] {
    state.vouch(pass, name, "x")
    state.offer(acme, with_mark(name), wants(""), "x")
  }

  state.retract(pass, "budget")
  for _ in 0..1_998 { state.say(acme, "well?") }
  expect state.say(acme, "well?") fails :too_many_posts
  state.retract(pass, "name")
  last = state.events_after(ann, state.event_count(ann) - 1, 1)
  expect last == [:retracted(Label { owner: :company, name: "name!" })]
}

test "confirming spends no post" {
  var state = introduced()
  for number in 1..=2_000 {
    state.confirm(acme, number)
    state.say(acme, "well?")
  }

  expect state.event_count(acme) == 2_002
}

test "closing leaves no rows behind" {
  var state = introduced()
  state.offer(ann, "name", wants("name"), "Ann Lee")
  for side in Side.all { state.appoint("case-1", side, secret.digest(side.name)) }
  state.close("case-1")
  expect state.seats.size() + state.vaults.size() + state.events.size() == 0
  expect state.referees.size() == 0
}

// ## A full disk
// A scene's full disk refuses every write. This one lets the store use the room that it set aside.

with Fs, Disk, FileInfo, FileControl = FakeDisk.new()

// Both callers talk, since that room can outlast one's allowance.
fn chat_until_full() {
  Disk.free_bytes = 0
  loop {
    for key in [ann, acme] {
      change(state => state.say(key, Content("m".repeat(2_000)))) catch refusal {
        expect refusal == :down
        return
      }
    }
  }
}

test "on a full disk, a caller can still withdraw and the office can still close" {
  with saved_state.Store = database.open_in("data", saved_state.Options {}) {
    change(state => introduce(edit state))
    change(state => state.offer(ann, "name", wants("name"), "Ann Lee"))
    chat_until_full()

    change(removes: true, state => state.withdraw(ann, "name"))
    expect database.state().offers(ann).is_empty()
    change(removes: true, state => state.close("case-1"))
    expect database.state().offers(ann) fails :denied
  }
}

test "on a full disk a caller can't confirm any more, and the office can still close anyway" {
  with saved_state.Store = database.open_in("data", saved_state.Options {}) {
    change(state => introduce(edit state))
    change(state => state.offer(acme, "name", wants(""), "Acme"))
    change(state => state.confirm(ann, 3))
    chat_until_full()

    change(state => state.confirm(ann, 3))
    expect change(state => state.confirm(ann, 4)) fails :down
    expect change(removes: true, state => state.close("case-1")) fails :unread_inventor
    change(removes: true, state => state.close("case-1", anyway: true))
    expect database.state().offers(ann) fails :denied
  }
}

test "on a full disk nobody can appoint or vouch, and closing still erases the referees" {
  with saved_state.Store = database.open_in("data", saved_state.Options {}) {
    pass = secret.digest("the audit firm's pass")
    change(state => introduce(edit state))
    change(state => state.appoint("case-1", :company, pass))
    chat_until_full()

    expect change(state => state.vouch(pass, "budget", "9")) fails :down
    expect change(state => state.appoint("case-1", :inventor, secret.digest("other"))) fails :down
    change(removes: true, state => state.close("case-1"))
    expect database.state().appointment_of(pass) fails :denied
  }
}

test "withdrawals from a large vault can use up that room, and joining and closing still work" {
  with saved_state.Store = database.open_in("data", saved_state.Options {}) {
    change(state => introduce(edit state))
    names = List.filled_by(64, n => Name("fact-{n}"))
    for name in names {
      change(state => state.offer(acme, name, wants("more"), Content("v".repeat(2_000))))
    }

    chat_until_full()
    var withdrawn = 0
    for name in names {
      change(removes: true, state => state.withdraw(acme, name)) catch :down { continue }
      withdrawn += 1
    }

    expect 0 < withdrawn < 64 and database.state().offers(acme).size == 64 - withdrawn
    change(state => state.join(ann))
    change(removes: true, state => state.close("case-1"))
  }
}

test "on a full disk a caller can join alone, and can't stop the office from closing by it" {
  with saved_state.Store = database.open_in("data", saved_state.Options {}) {
    change(state => introduce(edit state))
    change(state => state.offer(ann, "name", wants("name"), "Ann Lee"))
    earlier = database.state().session(ann)
    chat_until_full()

    latest = replace_sessions(ann)
    expect change_as(earlier, removes: true, state => state.withdraw(ann, "name")) fails :replaced
    change_as(latest, removes: true, state => state.withdraw(ann, "name"))

    loop {
      _ = replace_sessions(ann) catch :down { break }
    }

    change(removes: true, state => state.close("case-1"))
  }
}

test "on a full disk, a referee can retract as far as the owner could withdraw" {
  with saved_state.Store = database.open_in("data", saved_state.Options {}) {
    pass = secret.digest("the audit firm's pass")
    change(state => introduce(edit state))
    change(state => state.appoint("case-1", :company, pass))
    (count, value) = (each(1, 64), Content("v".repeat(2_000)))
    names = List.filled_by(count, n => Name("fact-{n}"))
    for name in names {
      change(state => state.vouch(pass, name, value))
      change(state => state.offer(acme, with_mark(name), wants("more"), value))
    }

    chat_until_full()
    var retracted = 0
    for name in names {
      change(removes: true, state => state.retract(pass, name)) catch :down { continue }
      retracted += 1
    }

    expect 0 < retracted < 64 and database.state().offers(acme).size == count - retracted
    expect database.state().referee(pass).1.vouched.size == count - retracted
    change(removes: true, state => state.close("case-1"))
  }
}

fn is_in_files(value: Str) -> Bool { Fs.files.any((_, contents) => contents.contains(value)) }

test "what's closed on a full disk is erased within a day, or ten minutes after there's room" {
  set_time_limit(120s)
  (running_for, full_for) = (each(0s, 9h), each(1h, 25h))
  with saved_state.Store = database.open_in("data", saved_state.Options {}) {
    database.upkeep().run(() => {
      for n in 0..3 {
        key = secret.digest("key {n}")
        change(state => {
          state.open(Name("other-{n}"), key, secret.digest("unused {n}"))
          state.accept(key, key)
          for _ in 0..1_000 { state.say(key, Content("m".repeat(2_000))) }
        })
      }

      _ = tasks.sleep(running_for)
      change(state => introduce(edit state))
      change(state => state.offer(ann, "name", wants("name"), "Ann Lee"))
      chat_until_full()
      for name in [Name("case-1"), Name("other-0")] {
        change(removes: true, state => state.close(name))
      }

      _ = tasks.sleep(full_for)
      expect is_in_files("Ann Lee")

      // This is room for a copy of the two that are still open, and not for all of the files.
      Disk.free_bytes = 5_000_000
      _ = tasks.sleep(max(24h - full_for, 10m))
      expect not is_in_files("Ann Lee") and Disk.free_bytes > 6_000_000
    })
  }
}

// ## The rules
// No request breaks a rule, so only these tests would notice if one were weakened.

fn is_allowed(make_edit: fn(edit State) fails Refusal) -> Bool {
  before = introduced()
  var after = copy before, tx = saved_state.fake_tx("", Moment.epoch())
  tx.skip_proof()
  make_edit(edit after)
  saved_state.run_rules(before, after, edit tx)
  tx.broken_rule is none
}

test "a transcript can grow, and can go when its introduction does" {
  expect is_allowed(state => state.say(ann, "hello"))
  expect is_allowed(state => state.close("case-1"))
}

test "an event can't be rewritten or removed while its introduction is open" {
  id = (Name("case-1"), each(1, 2))
  expect not is_allowed(state => state.events.put(id, :said(:company, "I never joined")))
  expect not is_allowed(state => state.events.remove(id))
}

test "closing and reopening in one change is no way to erase a transcript" {
  expect not is_allowed(state => {
    state.close("case-1")
    state.open("case-1", secret.digest("for bob"), secret.digest("for bolt"))
  })
}

const ann_seat: SeatId = ("case-1", "inventor")

test "a caller who has joined can't be replaced, moved or removed" {
  bob = secret.digest("bob's key")
  expect not is_allowed(state => _ = state.seats.update(ann_seat, seat => seat.key = bob))
  expect not is_allowed(state => _ = state.seats.update(ann_seat, seat => seat.invitation = bob))
  expect not is_allowed(state => _ = state.seats.update(ann_seat, seat => seat.side = :company))
  expect not is_allowed(state => state.seats.remove(ann_seat))
}

test "a connection that was replaced can't be let back in" {
  expect not is_allowed(state => _ = state.seats.update(ann_seat, seat => seat.round -= 1))
}

test "only a new introduction gets new seats" {
  (bob, bolt) = (secret.digest("for bob"), secret.digest("for bolt"))
  expect is_allowed(state => state.open("case-2", bob, bolt))
  expect not is_allowed(state => {
    state.seats.insert(("case-1", "observer"), Seat { side: :company, invitation: bob })
  })
}
