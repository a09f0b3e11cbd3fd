// What's withdrawn, retracted or closed leaves the data folder's files.
import server/scenarios {
  checkpoint, count_files_containing, count_writes_containing, day, kill, set_disk_fault, start,
  wait,
}
import /src/main { send, with_introduction }

with scenarios

test "what's withdrawn or closed is gone from the files a day later" {
  with_introduction(_ => {
    _ = send("ann", "OFFER name FOR name = Ann Lee")
    expect count_files_containing("Ann Lee") > 0
    (connection, line) = each(("ann", "WITHDRAW name"), ("office", "CLOSE c"))
    expect send(connection, line).starts_with("OK")
    wait(day)
    expect count_files_containing("Ann Lee") == 0
  })
}

test "a vouched value reaches the files only by an offer, and leaves them after a withdrawal" {
  with_introduction(_ => {
    began = checkpoint()
    _ = send("audit", "VOUCH budget = $250,000")
    expect count_writes_containing("$250,000") == 0
    _ = send("acme", "OFFER budget! FOR results = $250,000")
    expect count_files_containing("$250,000") > 0
    expect send("acme", "WITHDRAW budget!").starts_with("OK")
    wait(day)
    expect count_files_containing("$250,000") == 0 and not began.was_logged("$250,000")
  })
}

test "a retracted value is gone from the files a day later" {
  with_introduction(_ => {
    _ = send("audit", "VOUCH budget = $2,500,000")
    _ = send("acme", "OFFER budget! FOR results = $2,500,000")
    expect count_files_containing("$2,500,000") > 0
    expect send("audit", "RETRACT budget") == "OK"
    wait(day)
    expect count_files_containing("$2,500,000") == 0
  })
}

test "the names that were vouched for are gone from the files a day after they're dropped" {
  with_introduction(_ => {
    _ = send("audit", "VOUCH takeover-plan = x")
    expect count_files_containing("takeover-plan") > 0
    expect send("office", each("CLOSE c", "APPOINT c company")).starts_with("OK")
    wait(day)
    expect count_files_containing("takeover-plan") == 0
  })
}

test "what was removed before the disk filled is erased once there's room, even after a restart" {
  with_introduction(_ => {
    _ = send("ann", "OFFER name FOR name = Ann Lee")
    (connection, line) = each(("ann", "WITHDRAW name"), ("office", "CLOSE c"))
    expect send(connection, line).starts_with("OK")
    set_disk_fault(:full)
    wait(day)
    if each(false, true) {
      kill()
      start([])
    }

    set_disk_fault(:ok)
    wait(10m)
    expect count_files_containing("Ann Lee") == 0
  })
}
