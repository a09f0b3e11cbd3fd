// JOIN … ALONE, which ends a caller's other connections.
import tasks
import server/scenarios { close, set_disk_fault, stored_rows, wait, write_bytes }
import /src/main {
  accept, is_last_reply, open, post, receive, send, sign_in_office, with_introduction, with_server,
}

with scenarios

// Acme says more than a connection of Ann's can take without being read.
fn flood(messages: Int) {
  for _ in 0..messages {
    expect send("acme", "SAY {"m".repeat(2_000)}").starts_with("OK")
  }
}

test "an offer that's stuck behind unread chat isn't made once its caller has joined alone" {
  with_introduction(given => {
    flood(200)
    post("ann", "OFFER results FOR budget = 91%")
    transcript = send("ann again", "JOIN {given.ann_key} ALONE")
    expect transcript.starts_with("OK inventor\n") and transcript.count("EVENT") == 202

    expect send("ann again", "OFFER results FOR budget = 91%").contains("EVENT 203 OFFERED")
    expect send("ann again", "WITHDRAW results").contains("EVENT 204 WITHDREW")
    expect send("acme", "OFFER budget FOR results = $1").contains("EVENT 205 OFFERED")
    expect receive("ann").ends_with("BYE replaced")
    expect send("acme", "WHY") == "OK 1\nMISSING company budget NEEDS results"
  })
}

test "joining alone ends just that caller's other connections, and a refused one ends none" {
  with_introduction(given => {
    expect send("ann's phone", "JOIN {given.ann_key} AFTER 2") == "OK inventor"
    expect is_last_reply("ahead", "JOIN {given.ann_key} AFTER 99 ALONE", "ERR missing")
    expect is_last_reply("muddled", "JOIN {given.ann_key} ALONE AFTER 2", "ERR bad_syntax")
    for earlier in ["ann", "ann's phone"] { expect send(earlier, "WHY") == "OK 0" }

    expect send("alone", "JOIN {given.ann_key} AFTER 2 ALONE") == "OK inventor"
    for earlier in ["ann", "ann's phone"] { expect is_last_reply(earlier, "", "BYE replaced") }
    expect receive("acme") == ""

    expect send("later", "JOIN {given.ann_key} AFTER 2") == "OK inventor"
    expect send("acme", "SAY hi") == "OK\nEVENT 3 SAID company hi"
    for listener in ["alone", "later"] { expect receive(listener) == "EVENT 3 SAID company hi" }
  })
}

table Late | line: Str {
  say      | "SAY hello"
  offer    | "OFFER demo FREE = it works"
  withdraw | "WITHDRAW results"
  confirm  | "GOT 5"
}

// What keeps the requests on an earlier connection from being answered.
type Holdup = unread_chat | slow_disk | slow_join | slow_network
type Backlog = List<Late> where 1 <= it.size <= 4

test "whatever held them up, requests on an earlier connection change nothing after ALONE's OK" (
  holdup: Holdup,
  backlog: Backlog,
) {
  with_introduction(given => {
    _ = send("ann", "OFFER results FOR budget = 91%")
    _ = send("acme", "OFFER name FREE = Acme")
    lines = backlog.map(late => late.line).join("\n")
    match holdup {
      :unread_chat => {
        flood(100)
        post("ann", lines)
      }
      :slow_disk => {
        set_disk_fault(:slow(2s))
        post("ann", lines)
      }
      :slow_join => {
        set_disk_fault(:slow(2s))
        post("acme", "SAY hello")
        post("ann's phone", "JOIN {given.ann_key}\n{lines}")
      }
      :slow_network => _ = write_bytes("ann", lines[..3], 1s)
    }

    at_once = send("alone", "JOIN {given.ann_key} ALONE")
    expect at_once.starts_with("OK inventor\n")
    set_disk_fault(:ok)
    rows = stored_rows()

    heard = if holdup is :slow_network { send("ann", lines[3..]) } else { receive("ann") }
    expect heard.ends_with("BYE replaced")
    if holdup is :slow_join { expect receive("ann's phone").ends_with("BYE replaced") }
    wait(1m)
    expect stored_rows() == rows and send("later", "JOIN {given.ann_key}") == at_once
  })
}

test "replaced connections that aren't read give up their places at once, and are soon cut off" {
  with_introduction(given => {
    close("ann")
    flood(100)
    for n in 0..40 {
      post("stuck {n}", "JOIN {given.ann_key} ALONE")
      wait(20ms)
    }

    expect send("alone", "JOIN {given.ann_key} AFTER 102 ALONE") == "OK inventor"
    replies = tasks.map_index(16, n => send("plain {n}", "JOIN {given.ann_key} AFTER 102"))
    expect replies.count(reply => reply == "OK inventor") == 15

    // With 16, even JOIN … ALONE is refused. Those that can take their BYE always get it.
    expect is_last_reply("one more", "JOIN {given.ann_key} ALONE", "ERR too_many_joins")
    expect is_last_reply("alone", "WHY\nnonsense", "OK 0\nERR unknown")
    expect send("last", "JOIN {given.ann_key} AFTER 102 ALONE") == "OK inventor"
    expect tasks.map_index(16, n => receive("plain {n}")).count(it => it == "BYE replaced") == 15

    is_late = each(false, true)
    if is_late { wait(6s) }
    ends = tasks.map_index(40, n => write_bytes("stuck {n}", "", 1s))
    expect ends.all(end => end.is_closed())
    expect ends.count(end => end.bytes().ends_with("BYE replaced\n"))
      == if is_late { 0 } else { 16 }
  })
}

test "of several connections that join alone at once, just one is left" {
  with_introduction(given => {
    names = ["a", "b", "c"]
    set_disk_fault(each(:ok, :slow(2s)))
    replies = simulate(
      only: [],
      () => tasks.map(names, it => send(it, "JOIN {given.ann_key} AFTER 2 ALONE")),
    )
    expect replies.all(reply => reply.starts_with("OK inventor"))
    expect names.count(name => send(name, "WHY") == "OK 0") == 1
    expect receive("ann") == "BYE replaced"
  })
}

test "an offer that races with JOIN … ALONE is in the transcript that it's sent, or is never made" {
  with_introduction(given => {
    (reply, at_once) = simulate(
      only: [],
      () => tasks.all(
        () => send("ann", "OFFER name FOR name = Ann Lee"),
        () => send("alone", "JOIN {given.ann_key} AFTER 2 ALONE\nWITHDRAW name"),
      ),
    )
    expect reply.starts_with("OK") == at_once.contains("WITHDREW")
    expect send("alone", "WHY") == "OK 0"
  })
}

test "a first JOIN can be alone, and whatever fails, a caller can join alone again" {
  with_server(() => {
    sign_in_office("office")
    key = accept("ann", open("c").0)
    _ = simulate(() => send("ann", "JOIN {key} ALONE"))
    expect send("again", "JOIN {key} ALONE\nSAY hi")
      == "OK inventor\nEVENT 1 JOINED inventor\nOK\nEVENT 2 SAID inventor hi"
  })
}
