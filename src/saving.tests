// Tests a full disk. A scene's refuses every write, but this one lets the store use the room that
// it set aside.
import system { FakeDisk }
import tasks
import ./samples { wants }
import ./secret
import ./sessions
import ./state { acme, ann, introduce, pass, vouched_count }
import ./words { Content, Name, with_mark }

with Fs, Disk, FileInfo, FileControl = FakeDisk.new(),
  saved_state.Store = database.open_in("data", saved_state.Options {})

// Both callers talk, since that room can outlast one's allowance.
fn chat_until_full() {
  Disk.free_bytes = 0
  loop {
    for key in [ann, acme] {
      change(state => state.say(key, Content("m".repeat(2_000)))) catch :down { return }
    }
  }
}

test "on a full disk, a caller can still withdraw and the office can still close" {
  change(state => introduce(edit state))
  change(state => state.offer(ann, "name", wants("name"), "Ann Lee"))
  chat_until_full()

  change(removes: true, state => state.withdraw(ann, "name"))
  expect database.state().offers(ann).is_empty()
  change(removes: true, state => state.close("case-1"))
  expect database.state().offers(ann) fails :denied
}

test "on a full disk a caller can't confirm any more, and the office can still close anyway" {
  change(state => introduce(edit state))
  change(state => state.offer(acme, "name", wants(""), "Acme"))
  change(state => state.confirm(ann, 3))
  chat_until_full()

  change(state => state.confirm(ann, 3))
  expect change(state => state.confirm(ann, 4)) fails :down
  expect change(removes: true, state => state.close("case-1")) fails :unread_inventor
  change(removes: true, state => state.close("case-1", anyway: true))
  expect database.state().offers(ann) fails :denied
}

test "on a full disk nobody can appoint or vouch, and closing still erases the referees" {
  change(state => introduce(edit state))
  change(state => state.appoint("case-1", :company, pass))
  chat_until_full()

  expect change(state => state.vouch(pass, "budget", "9")) fails :down
  expect change(state => state.appoint("case-1", :inventor, secret.digest("other"))) fails :down
  change(removes: true, state => state.close("case-1"))
  expect database.state().appointment_of(pass) fails :denied
}

test "withdrawals from a large vault can use up that room, and joining and closing still work" {
  change(state => introduce(edit state))
  names = List.filled_by(64, n => Name("fact-{n}"))
  for name in names {
    change(state => state.offer(acme, name, wants("more"), Content("v".repeat(2_000))))
  }

  chat_until_full()
  var withdrawn = 0
  for name in names {
    change(removes: true, state => state.withdraw(acme, name)) catch :down { continue }
    withdrawn += 1
  }

  expect 0 < withdrawn < 64 and database.state().offers(acme).size == 64 - withdrawn
  change(state => state.join(ann))
  change(removes: true, state => state.close("case-1"))
}

test "on a full disk a caller can join alone, and can't stop the office from closing by it" {
  change(state => introduce(edit state))
  change(state => state.offer(ann, "name", wants("name"), "Ann Lee"))
  earlier = database.state().session(ann)
  chat_until_full()

  latest = sessions.replace_all(ann)
  expect sessions.change_as(
    earlier,
    removes: true,
    state => state.withdraw(ann, "name"),
  ) fails :replaced
  sessions.change_as(latest, removes: true, state => state.withdraw(ann, "name"))

  loop {
    _ = sessions.replace_all(ann) catch :down { break }
  }

  change(removes: true, state => state.close("case-1"))
}

test "on a full disk, a referee can retract as far as the owner could withdraw" {
  change(state => introduce(edit state))
  change(state => state.appoint("case-1", :company, pass))
  (count, value) = (each(1, 64), Content("v".repeat(2_000)))
  names = List.filled_by(count, n => Name("fact-{n}"))
  for name in names {
    change(state => state.vouch(pass, name, value))
    change(state => state.offer(acme, with_mark(name), wants("more"), value))
  }

  chat_until_full()
  var retracted = 0
  for name in names {
    change(removes: true, state => state.retract(pass, name)) catch :down { continue }
    retracted += 1
  }

  expect 0 < retracted < 64 and database.state().offers(acme).size == count - retracted
  expect vouched_count(database.state()) == count - retracted
  change(removes: true, state => state.close("case-1"))
}

fn is_in_files(value: Str) -> Bool { Fs.files.any((_, contents) => contents.contains(value)) }

test "what's closed on a full disk is erased within a day, or ten minutes after there's room" {
  set_time_limit(120s)
  (running_for, full_for) = (each(0s, 9h), each(1h, 25h))
  database.upkeep().run(() => {
    for n in 0..3 {
      key = secret.digest("key {n}")
      change(state => {
        state.open(Name("other-{n}"), key, secret.digest("unused {n}"))
        state.accept(key, key)
        for _ in 0..1_000 { state.say(key, Content("m".repeat(2_000))) }
      })
    }

    _ = tasks.sleep(running_for)
    change(state => introduce(edit state))
    change(state => state.offer(ann, "name", wants("name"), "Ann Lee"))
    chat_until_full()
    for name in [Name("case-1"), Name("other-0")] {
      change(removes: true, state => state.close(name))
    }

    _ = tasks.sleep(full_for)
    expect is_in_files("Ann Lee")

    // This is room for a copy of the two that are still open, and not for all of the files.
    Disk.free_bytes = 5_000_000
    _ = tasks.sleep(max(24h - full_for, 10m))
    expect not is_in_files("Ann Lee") and Disk.free_bytes > 6_000_000
  })
}
