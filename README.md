# Reveal Together

This is a server for a licensing office that introduces inventors to companies, when neither wants to show its hand first. The inventor and the company, who are the two *callers*, each deposit private facts with conditions such as "my results for their budget". The relay reveals the largest set of facts whose conditions can all be met at once, even if they go in a circle. It also carries the callers' anonymous chat, and says which demands are blocking the rest. A caller can insist on a fact that an outside *referee* has vouched for.

## Running it

These commands build the server, make and print the office's secret token, and start the server.

    stet build
    export OFFICE_TOKEN=$(openssl rand -hex 16)
    echo "$OFFICE_TOKEN"
    tmp/main --listen 127.0.0.1:7400 --data data

**Each party needs a connection of their own.** So leave the server running, open another terminal for each party, and connect in it with this command.

    nc 127.0.0.1 7400

If you don't have `nc`, this one does the same until you press Ctrl-D.

    bash -c 'exec 3<>/dev/tcp/127.0.0.1/7400; cat <&3 & cat >&3; kill $!'

The server hangs up after five minutes of silence, unless you're a caller who has joined. If that happens, connect and sign in again.

To serve anyone beyond your own machine, add `--cert chain.pem --key key.pem`. The server then speaks only TLS, and the parties connect with `openssl s_client -quiet -connect HOST:7400`.

If the server can't start, it exits with code 2 for a bad setting, 3 if its data is in use, 4 if that's damaged, and 1 otherwise.

## An introduction

Each block below is one party's terminal, which its first line names. Type what follows each `>`, and where you see something like `<token>`, put the secret that was printed earlier.

The office opens an introduction, and sends each caller their invitation.

    # The office
    > OFFICE <token>
    OK
    > OPEN case-42
    OK inventor <invitation-1> company <invitation-2>

The inventor trades theirs for a key, which the office never sees. They join with it, and make an offer.

    # The inventor
    > ACCEPT <invitation-1>
    OK <key-1>
    > JOIN <key-1>
    OK inventor
    EVENT 1 JOINED inventor
    > OFFER results FOR budget = 91% yield over 400 cycles
    OK
    EVENT 2 OFFERED inventor results FOR budget

The company won't go first either, and doesn't have to. It asks what's in the way, makes its own offer, and confirms with `GOT` that it has received the exchange.

    # The company
    > ACCEPT <invitation-2>
    OK <key-2>
    > JOIN <key-2>
    OK company
    EVENT 1 JOINED inventor
    EVENT 2 OFFERED inventor results FOR budget
    EVENT 3 JOINED company
    > WHY
    OK 1
    MISSING inventor results NEEDS budget
    > OFFER budget FOR results|demo = $250,000
    OK
    EVENT 4 OFFERED company budget FOR results|demo
    EVENT 5 REVEALED company budget = $250,000
    EVENT 6 REVEALED inventor results = 91% yield over 400 cycles
    > GOT 6
    OK

The inventor gets the same list of events, which is called the *transcript*, and confirms it too.

    # The inventor
    EVENT 3 JOINED company
    EVENT 4 OFFERED company budget FOR results|demo
    EVENT 5 REVEALED company budget = $250,000
    EVENT 6 REVEALED inventor results = 91% yield over 400 cycles
    > GOT 6
    OK

The office can now close the introduction. Both callers get `BYE closed`, and their connections end.

    # The office
    > CLOSE case-42
    OK

## A vouched exchange

**A plain condition still accepts junk.** Above, `OFFER budget FREE = n/a` would have bought the results too. To insist on a budget that someone has checked, an inventor asks for `budget!`. Here the office opens another introduction, and appoints a referee for the company, such as an accountant.

    # The office
    > OPEN case-43
    OK inventor <invitation-3> company <invitation-4>
    > APPOINT case-43 company
    OK <pass>

The referee sees the company's evidence away from the relay, signs in with that pass, and vouches for the figure. This one makes a slip, and types a figure that's ten times too large.

    # The referee
    > REFEREE <pass>
    OK case-43 company
    > VOUCH budget = $2,500,000
    OK

The company can offer exactly that value as `budget!`, on its own conditions.

    # The second company
    > ACCEPT <invitation-4>
    OK <key-4>
    > JOIN <key-4>
    OK company
    EVENT 1 JOINED company
    > OFFER budget! FOR results = $900,000
    ERR unvouched
    > OFFER budget! FOR results = $2,500,000
    OK
    EVENT 2 OFFERED company budget! FOR results

The referee now notices the slip. **Another `VOUCH` would leave that offer standing,** so they retract first, and then vouch for the right figure.

    # The referee
    > RETRACT budget
    OK
    > VOUCH budget = $250,000
    OK

That withdraws the offer, and the company can make it again only with the new figure.

    # The second company
    EVENT 3 WITHDREW company budget!
    > OFFER budget! FOR results = $2,500,000
    ERR unvouched
    > OFFER budget! FOR results = $250,000
    OK
    EVENT 4 OFFERED company budget! FOR results

The inventor joins, and trades their results for the vouched budget.

    # The second inventor
    > ACCEPT <invitation-3>
    OK <key-3>
    > JOIN <key-3>
    OK inventor
    EVENT 1 JOINED company
    EVENT 2 OFFERED company budget! FOR results
    EVENT 3 WITHDREW company budget!
    EVENT 4 OFFERED company budget! FOR results
    EVENT 5 JOINED inventor
    > OFFER results FOR budget! = 91% yield
    OK
    EVENT 6 OFFERED inventor results FOR budget!
    EVENT 7 REVEALED company budget! = $250,000
    EVENT 8 REVEALED inventor results = 91% yield

**A fact that has been revealed stays revealed, and still meets conditions.** If the referee retracts it now, they get the same `OK`.

    # The referee
    > RETRACT budget
    OK

Both callers are told, once for each fact.

    # The second inventor
    EVENT 9 RETRACTED company budget!

An offer `FOR budget!` or `FOR budget` is still paid for by the retracted figure. So if you no longer want to trade for it, make no such offer, and withdraw any that's still hidden.

## The protocol

Requests and replies are lines of UTF-8 text, sent over TCP. Each request gets `OK …` once it's on disk, or `ERR word` (src/refusal.stet explains the words). Once you've signed in, a line that's empty, or only spaces and tabs, is ignored.

| Who | Request | What it does |
|-|-|-|
| Anyone | `OFFICE token` | Signs in as the office |
| | `ACCEPT invitation` | Returns a key. Keep it, since the invitation stops working at the first `JOIN` |
| | `JOIN key`, `JOIN key AFTER n` | Joins the introduction, and sends the transcript, or its events after number n |
| | `JOIN key ALONE`, `JOIN key AFTER n ALONE` | Also ends your other connections, which get `BYE replaced` if they can still take it |
| | `REFEREE pass` | Signs in as a referee, and returns the introduction's name and the side |
| Office | `OPEN name` | Returns the two invitations |
| | `APPOINT name side` | Returns a pass for the referee of the `inventor` or the `company`. Any earlier one's pass ends, and what they vouched for is dropped |
| | `CLOSE name` | Ends the introduction, and erases its facts, its transcript, its passes and all that was vouched for |
| | `CLOSE name ANYWAY` | Does that even if a caller hasn't confirmed what was revealed to them |
| Caller | `OFFER name FOR a b\|c = value` | Deposits a fact, in return for the other side's `a`, and their `b` or `c` |
| | `OFFER name FREE = value` | Reveals a fact at once |
| | `WITHDRAW name` | Takes back a hidden fact. To change one, withdraw it and offer it again |
| | `SAY text` | Sends a chat message |
| | `GOT n` | Confirms that you have the events up to number n |
| | `WHY` | Returns `OK n`, and a line for each of the n unmet conditions |
| Referee | `VOUCH name = value` | Lets their side offer that value as `name!`. It replaces any earlier value, for later offers. A referee gets no events |
| | `RETRACT name` | Stops vouching for that name, and withdraws their side's `name!` if it's still hidden, or else tells the callers if it was revealed. A name that they don't now vouch for gets `ERR missing` |

- **Only values are hidden.** Both callers see every fact's name and conditions, so put nothing secret in a name.
- The first `=` ends an offer's conditions, which can't test a value. In an offer with conditions, it must have a space on each side, and no later `=` may, or the reply is `ERR bad_syntax`. So such a value can say `n=12`, but not `n = 12`. The same goes for `VOUCH`. After `FREE` a value can say either, and the first `=` needs the spaces only if there's another.
- A fact whose name ends with `!` must have exactly the value that its owner's referee now vouches for, or the reply is `ERR unvouched`. Any other refusal comes first. `budget` and `budget!` are two facts. `FOR budget` is met by either, and `FOR budget!` only by `budget!`.
- `CLOSE name` is refused until each caller has confirmed every `REVEALED` event of the other side's facts, free ones included. The reply is `ERR unread inventor`, `ERR unread company` or `ERR unread inventor company`.
- `WHY` lists the `MISSING` conditions first, for which nothing that would meet them has been offered. Meeting or dropping those ends the stalemate. A `WAITING` one asks for a fact that has been offered, but is blocked too.
- `EVENT n …` lines arrive between replies, and are `JOINED`, `SAID`, `OFFERED`, `WITHDREW`, `REVEALED` or `RETRACTED`. `BYE word` means that the server is ending the connection.
- After `ERR down` or no reply, a request may or may not have been saved. **Join again with `ALONE`,** and the transcript shows which: whatever you sent on a connection that had joined earlier is saved before the `OK`, or never. After a plain `JOIN`, a request that was still on its way, or waiting behind another or behind unread events, may yet be run.
- A name is up to 32 of `a-z`, `0-9`, `_` and `-`, not counting a fact's `!`, and a value or a message is up to 2,000 bytes. A fact may have 16 conditions, each with 4 alternatives. Each caller may have 64 facts and 16 connections, and make 2,000 offers and messages in all. A referee may vouch for 64 names at a time, and have 16 connections. An invitation may be in use on 16 too, each of which counts from its `ACCEPT` until it signs in or closes. One more gets `ERR too_many_joins`.

## Whom the callers have to trust

The callers have to trust the office to invite the right people, not to use an invitation itself, and not to say `ANYWAY` while one of them may still come back. They also trust whoever runs the server, since values are saved unencrypted. The relay can't tell whether a value is true. For a fact with a `!`, they trust that the referee really checks, and that the office gives a pass only to a fit referee, and not to the fact's owner or to itself. Nothing checks that a caller keeps their own name out of the chat, or out of a fact's name.

## Memory and disk

All introductions are held in memory, and `STET_MEMORY=512M` sets a limit on it. Once that's three quarters full, a request that adds data gets `ERR down`, and the office makes room by closing introductions. **The least limit is 64M,** or about 8/7 of what the saved data takes if that's more. Under it the server doesn't start: it exits with code 2, and says what limit it needs.

**Erasing needs free disk space,** and so does getting disk space back by closing, since the server does both by writing a new copy of what's still open. What's withdrawn, retracted or closed leaves the files within a day if the disk has about as much free as the data folder takes. While it doesn't, closing frees none, and the values stay. Both then follow within ten minutes of there being room, or by the end of that day if that's later.

## What's proved

The compiler proves these for every input, within the limits in the next section. The numbers are those of the rules in NOTES.md, and `stet prove --list-claims` prints the exact claims.

- **Exchanges are fair (1, 2 and 5).** A fact is revealed only if its owner gets what they asked for, and everything that can be exchanged is. A revealed fact can't be withdrawn or replaced, and a transcript only grows until it's closed.
- **Order doesn't matter (3).** The same deposits reveal the same values in any order. This leaves out an offer that's refused because it isn't vouched for, or is over the 2,000.
- **Hidden values stay hidden (4).** Until a value has been paid for, it affects no event, no explanation and no refusal. The one exception is that a caller who offers a fact with a `!` learns whether their own referee vouches for that value. `WHY` lists every unmet condition, and no others.
- **Each party acts only for themselves (6).** A key reads only its own introduction, and acts only for its own side. Once a caller's invitation has ended, nobody can take their place. Only the office can open, close or appoint, and it can't look inside.
- **Closing waits for the callers (7).** Without `ANYWAY`, it's refused just when a caller hasn't confirmed a fact that was revealed to them, which only their own `GOT` does. It removes all of one introduction, and nothing of another.
- **Taking a fact back works (8).** A `WITHDRAW`, a `RETRACT` or a `CLOSE` succeeds only once it has been saved, even while memory is short. A withdrawn fact is never revealed, unless it's offered again.
- **A `!` means that a referee vouched (9 and 11).** Such a fact is deposited only with the value that its owner's referee then vouches for. A pass vouches and retracts only for its own side, and changes nothing once it has ended. If a revealed fact is retracted, the transcript says so, once.
- **Referees learn nothing (10).** Nothing that the callers do affects whether a referee can sign in, vouch or retract.
- **Joining alone shuts out earlier connections (12).** Once a connection has been replaced, no message, offer, withdrawal or confirmation of its own is saved.

The server also checks each change as it runs: that a transcript only grows, that a replaced connection stays replaced, and that nobody is added or takes a caller's place.

## Where the proofs stop

- They begin once a request has been parsed, or for an `OFFER`, once it's handed over to be saved. They end before the reply is sent.
- They don't count `ERR down` as a refusal, since the request may or may not have been saved.
- They don't cover the limits on connections, timing, or a full memory or disk. From timing or a full store, a caller can tell roughly how long the hidden values are in total. A referee who retracts may be able to tell that the fact was offered, whether it was still hidden, and roughly how large the introduction is.
- They take a `GOT` at its word, whether or not the caller kept the events.
- They cover today's requests, and AGENTS.md says what a new one needs. They start from an empty data folder, and nothing checks the data that's in one already.
- They say nothing of a request that panics. They trust the library's storage, its check of a token, and its mailbox, which carries a withdrawal, a retraction or a closing to another task while memory is short. They compare keys, passes and vouched values by their SHA-256 digests.

## What's only tested

`stet test --scripts` runs these tests, and the examples above.

- Requests are parsed as they were sent, a valid one is accepted, and replies and events are worded rightly. Each event reaches both callers once and in order, and no referee.
- A caller's first `JOIN` ends their invitation, and requests such as `JOIN` and `SAY` leave a hidden fact as it was offered.
- A request that fails is never answered with `OK`. While memory is short, the other task really does pick up each withdrawal, retraction and closing, and reply to it.
- An exchange, a withdrawal or a retraction is saved whole or not at all, and whatever got its `OK` is kept, through races, crashes and disk failures.
- `JOIN … ALONE` replaces just the connections that joined earlier, and they get their `BYE` and are closed.
- Withdrawing, retracting, joining alone and closing work on a full disk, as far as NOTES.md says, and with memory full (13). The tests try a limit of 64 MB, and slow/more_memory.py goes up to 192 MB.
- Keys, invitations and passes aren't logged or saved as text, and a withdrawn, retracted or closed value leaves the files as "Memory and disk" says.
- The limits, TLS and exit codes 1 to 3 are as described, and data from the previous release opens.
