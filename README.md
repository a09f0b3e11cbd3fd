# Reveal Together

An introduction relay for a licensing office. An inventor and a company each deposit private facts, with conditions such as "my results for their budget". The relay reveals the largest set whose conditions can all be met at once, even if they go in a circle. It also carries their anonymous chat, and says which demands are blocking the rest. A caller can insist on a fact that an outside referee has vouched for.

## Running it

    stet build
    export OFFICE_TOKEN=$(openssl rand -hex 16)
    tmp/main --listen 127.0.0.1:7400 --data data

Beyond your own machine, add `--cert chain.pem --key key.pem`, and it speaks only TLS. Any line client will do, such as `nc` or `openssl s_client -quiet`.

All introductions are held in memory, and `STET_MEMORY=512M` sets a limit on it. Once that's three quarters full, a request that adds data gets `ERR down`, and the office makes room by closing introductions. **The least limit is 64M,** or about 8/7 of what the saved data takes if that's more. Under it the server doesn't start: it exits with code 2, and says what limit it needs.

**Erasing needs free disk space,** and so does getting disk space back by closing, since the server does both by writing a new copy of what's still open. What's withdrawn, retracted or closed leaves the files within a day if the disk has about as much free as the data folder takes. While it doesn't, closing frees none, and the values stay. Both then follow within ten minutes of there being room, or by the end of that day if that's later.

## An introduction

The office opens one, and sends each party its invitation. Here `>` marks what's typed, and `<…>` stands for a secret.

    > OFFICE <token>
    OK
    > OPEN case-42
    OK inventor <invitation-1> company <invitation-2>

The inventor trades theirs for a key, which the office never sees, and makes an offer.

    > ACCEPT <invitation-1>
    OK <key-1>
    > JOIN <key-1>
    OK inventor
    EVENT 1 JOINED inventor
    > OFFER results FOR budget = 91% yield over 400 cycles
    OK
    EVENT 2 OFFERED inventor results FOR budget

The company won't go first either, and doesn't have to. The inventor gets the same events.

    > ACCEPT <invitation-2>
    OK <key-2>
    > JOIN <key-2>
    OK company
    EVENT 1 JOINED inventor
    EVENT 2 OFFERED inventor results FOR budget
    EVENT 3 JOINED company
    > WHY
    OK 1
    MISSING inventor results NEEDS budget
    > OFFER budget FOR results|demo = $250,000
    OK
    EVENT 4 OFFERED company budget FOR results|demo
    EVENT 5 REVEALED company budget = $250,000
    EVENT 6 REVEALED inventor results = 91% yield over 400 cycles
    > GOT 6
    OK

Once the inventor has confirmed the exchange too, the office can close the introduction.

## A vouched exchange

**A plain condition still accepts junk.** Above, `OFFER budget FREE = n/a` would have bought the results too. To insist on a budget that someone has checked, the inventor asks for `budget!`.

    > OFFER results FOR budget! = 91% yield
    OK
    EVENT 3 OFFERED inventor results FOR budget!

The office appoints a referee for the company, such as an accountant, and sends them the pass.

    > APPOINT case-43 company
    OK <pass>

The referee sees the company's evidence away from the relay, and vouches for the figure.

    > REFEREE <pass>
    OK case-43 company
    > VOUCH budget = $250,000
    OK

The company can now offer exactly that value as `budget!`, on its own conditions.

    > OFFER budget! FOR results = $900,000
    ERR unvouched
    > OFFER budget! FOR results = $250,000
    OK
    EVENT 4 OFFERED company budget! FOR results
    EVENT 5 REVEALED company budget! = $250,000
    EVENT 6 REVEALED inventor results = 91% yield

## Correcting a figure

Say that the referee vouched for $2,500,000 by mistake, and the company has offered that as `budget!`. **Another `VOUCH` leaves that offer standing.** So the referee retracts first, and then vouches for the right figure.

    > RETRACT budget
    OK
    > VOUCH budget = $250,000
    OK

Both callers see the offer withdrawn, and the company can make it again only with the new figure.

    EVENT 4 WITHDREW company budget!
    > OFFER budget! FOR results = $2,500,000
    ERR unvouched
    > OFFER budget! FOR results = $250,000
    OK
    EVENT 5 OFFERED company budget! FOR results

**A fact that has already been revealed stays revealed, and still meets conditions.** The referee gets the same `OK` then, and both callers are told, once for each fact.

    EVENT 8 RETRACTED company budget!

An offer `FOR budget!` or `FOR budget` is still paid for by the retracted figure. So if you no longer want to trade for it, make no such offer, and withdraw any that's still hidden.

## The protocol

It's lines of UTF-8 over TCP. Each request gets `OK …` once it's on disk, or `ERR word` (src/refusal.stet explains the words). Once you've signed in, a line that's empty, or only spaces and tabs, is ignored.

| Who | Request | What it does |
|-|-|-|
| Anyone | `OFFICE token` | Signs in as the office |
| | `ACCEPT invitation` | Returns a key. Keep it, since the invitation stops working at the first `JOIN` |
| | `JOIN key`, `JOIN key AFTER n` | Takes your seat, and sends the transcript, or its events after number n |
| | `JOIN key ALONE`, `JOIN key AFTER n ALONE` | Also ends your other connections, which get `BYE replaced` if they can still take it |
| | `REFEREE pass` | Signs in as a referee, and returns the introduction's name and the side |
| Office | `OPEN name` | Returns the two invitations |
| | `APPOINT name side` | Returns a pass for the referee of the `inventor` or the `company`. Any earlier one's pass ends, and what they vouched for is dropped |
| | `CLOSE name` | Ends the introduction, and erases its facts, its transcript, its passes and all that was vouched for |
| | `CLOSE name ANYWAY` | Does that even if a caller hasn't confirmed what was revealed to them |
| Caller | `OFFER name FOR a b\|c = value` | Deposits a fact, in return for the other side's `a`, and their `b` or `c` |
| | `OFFER name FREE = value` | Reveals a fact at once |
| | `WITHDRAW name` | Takes back a hidden fact. To change one, withdraw it and offer it again |
| | `SAY text` | Sends a chat message |
| | `GOT n` | Confirms that you have the events up to number n |
| | `WHY` | Returns `OK n`, and a line for each of the n unmet conditions |
| Referee | `VOUCH name = value` | Lets their side offer that value as `name!`. It replaces any earlier value, for later offers. A referee gets no events |
| | `RETRACT name` | Stops vouching for that name, and withdraws their side's `name!` if it's still hidden, or else tells the callers if it was revealed. A name that they don't now vouch for gets `ERR missing` |

- **Only values are hidden.** Both callers see every fact's name and conditions, so put nothing secret in a name.
- The first `=` ends an offer's conditions, which can't test a value. In an offer with conditions, it must have a space on each side, and no later `=` may, or the reply is `ERR bad_syntax`. So such a value can say `n=12`, but not `n = 12`. The same goes for `VOUCH`. After `FREE` a value can say either, and the first `=` needs the spaces only if there's another.
- A fact whose name ends with `!` must have exactly the value that its owner's referee now vouches for, or the reply is `ERR unvouched`. Any other refusal comes first. `budget` and `budget!` are two facts. `FOR budget` is met by either, and `FOR budget!` only by `budget!`.
- `CLOSE name` is refused until each caller has confirmed every `REVEALED` event of the other side's facts, free ones included. The reply is `ERR unread inventor`, `ERR unread company` or `ERR unread inventor company`.
- `WHY` lists the `MISSING` conditions first, for which nothing that would meet them has been offered. Meeting or dropping those ends the stalemate. A `WAITING` one asks for a fact that has been offered, but is blocked too.
- `EVENT n …` lines arrive between replies, and are `JOINED`, `SAID`, `OFFERED`, `WITHDREW`, `REVEALED` or `RETRACTED`. `BYE word` means that the server is ending the connection.
- After `ERR down` or no reply, a request may or may not have been saved. **Join again with `ALONE`,** and the transcript shows which: whatever you sent on a connection that had joined earlier is saved before the `OK`, or never. After a plain `JOIN`, a request that was still on its way, or waiting behind another or behind unread events, may yet be run.
- A name is up to 32 of `a-z`, `0-9`, `_` and `-`, not counting a fact's `!`, and a value or a message is up to 2,000 bytes. A fact may have 16 conditions, each with 4 alternatives. Each caller may have 64 facts and 16 connections, and make 2,000 offers and messages in all. A referee may vouch for 64 names at a time, and have 16 connections. An invitation may be in use on 16 too, each of which counts from its `ACCEPT` until it signs in or closes. One more gets `ERR too_many_joins`.

The callers have to trust the office to invite the right people, not to use an invitation itself, and not to say `ANYWAY` while one of them may still come back. They also trust whoever runs the server, since values are saved unencrypted. The relay can't tell whether a value is true. For a fact with a `!`, they trust that the referee really checks, and that the office gives a pass only to a fit referee, and not to the fact's owner or to itself.

## What's proved

The numbers are those of the rules in NOTES.md, and `stet prove --list-claims` lists the claims. An introduction's *vault* holds its facts, and its *transcript* is its list of events. A *seat* is one caller's place in it. All of these rules have the limits under "Where the proofs stop".

**Exchanges (1, 2 and 5).** See src/offers.stet, src/vault.stet and src/state_spec.stet.
- A fact is revealed only if its owner also gets what its saved conditions ask for, and the value revealed is the saved one.
- Everything that can be exchanged is, even if the conditions go in a circle.
- A demand for `budget!` is met only by `budget!`, and one for `budget` by either.
- An offer adds to the transcript the offer itself, then each fact that it newly reveals, once, and nothing else.
- A revealed fact can't be withdrawn or replaced, and a transcript only grows until it's closed.

**Withdrawals (8).** See src/state.stet, src/state_spec.stet and src/caller.stet.
- A `WITHDRAW` gets `OK` only once the fact is out of the vault, and the transcript shows the withdrawal.
- A withdrawn fact is never revealed, unless it's offered again.

**Order (3).** See src/vault_order.stet.
- The same deposits reveal the same values in any order. If none is refused in one order, none is in another. This leaves out two refusals: for a value that isn't vouched for, and for passing 2,000 offers and messages.

**Vouched facts (9).** See src/state.stet, src/state_spec.stet, src/referee.stet and src/talk.stet.
- A fact with a `!` is deposited only with the value that its owner's referee vouches for at that moment, under that name and in that introduction. An offer of the right value never gets `ERR unvouched`.
- A `VOUCH` gets `OK` only once it has been made, and changes just that name for that referee.
- A connection vouches or retracts only with the pass that it signed in with. A pass that has ended changes nothing.
- An `APPOINT` replaces just that side's referee, with a new one who has vouched for nothing.
- Neither `APPOINT` nor `VOUCH` changes a seat, a fact or a transcript, and no caller's request changes a referee.

**Retractions (8 and 11).** See src/state.stet, src/state_spec.stet and src/referee.stet.
- A `RETRACT` gets `OK` only once that name is no longer vouched for, and that side's `name!`, if it was hidden, is out of the vault. Revealing it then takes a new `VOUCH` and a new offer.
- If the fact was hidden, the transcript gets just the event that its owner's withdrawal would add. If it was revealed, the transcript gets a `RETRACTED`, unless it has one for that fact already, and it never has two. Otherwise no fact or transcript changes. So a `name!` that was already revealed stays, and still meets the conditions of later offers.
- It changes no other name, fact, referee or introduction, and uses nobody's allowance. If it's refused, it changes nothing.

**Joining alone (12).** See src/main.stet, src/caller.stet, src/removals.stet and src/state.stet.
- A `JOIN … ALONE` gets its `OK` only once its seat has begun a new *round*, and a plain `JOIN` begins none. Rounds never go back, and beginning one changes no fact, transcript, confirmation or other seat.
- A `SAY`, `OFFER`, `WITHDRAW` or `GOT` is saved only if its connection's round is still the seat's, in that same change. That a connection has the round in which it joined is only tested.

**Referees (10).** See src/privacy.stet, src/referee.stet and src/state.stet.
- Nothing that the callers say, offer or exchange affects whether a referee can sign in, vouch or retract, or which introduction and side they're told.
- Whether an `APPOINT` is refused depends only on whether the introduction exists.

**Hidden values (4 and 10).** See src/privacy.stet and src/stalemate.stet.
- Until a value has been paid for, it affects no event, no explanation, and no request's acceptance or refusal, the office's included.
- That goes for a vouched value too, with one exception. A caller who offers a fact with a `!` learns whether their own referee vouches for the value that they sent.
- The reply to `WHY` is made from names and conditions alone. It has a line for every unmet condition and no others, each rightly marked, with the `MISSING` ones first. If anything is still hidden, at least one is `MISSING`.

**Seats (6).** See src/state.stet, src/talk.stet, src/caller.stet and src/office.stet.
- A key reads only its own introduction's events and offers. It changes only its own seat, its own side's facts and its own transcript. It never adds a message, an offer or a withdrawal in the other side's name, and a key with no seat changes nothing.
- Nobody is added to an open introduction. Once a caller's invitation has ended, nobody else can take their seat. That their first `JOIN` ends it is only tested.
- A caller's connection uses only the key that it joined with, and an invitation changes no seat but its own.
- Only a connection that has given the office's token can open or close an introduction, or appoint a referee. The office's commands never look up a caller's key.

**Closing (7).** See src/state.stet, src/caller.stet and src/office.stet.
- Unless the office says `ANYWAY`, closing is refused just when a caller hasn't confirmed one of the other side's revealed facts. The refusal says just which callers those are, and changes nothing. No exchange can come between the check and the closing.
- Closing removes all of one introduction, its referees included, and nothing of another.
- A `GOT` only raises what its own caller has confirmed, and no further than the last event. No other request confirms anything, and a new seat starts with nothing confirmed.

**Where the proofs stop.**
- They begin with a request that has been parsed. For an `OFFER` they begin later, with the name, conditions and value that are handed over to be saved. That these are the ones that the caller sent is only tested, and so is that requests such as `JOIN` and `SAY` leave a hidden fact as it was offered.
- "Refused" doesn't include `ERR down`, after which a request may or may not have been saved.
- They don't cover the limits on connections, timing, or a full memory or disk. From timing or a full store, a caller can tell roughly how long the hidden values are in total. A referee who retracts may be able to tell that the fact was offered, whether it was still hidden, and roughly how large the introduction is.
- They take a `GOT` at its word, whether or not the caller kept the events.
- They cover today's requests, and AGENTS.md says what a new one needs. But any change to the saved data has to keep the rules on what a transcript reveals, on withdrawn facts staying hidden, and on depositing only what's vouched for.
- They're about calls that return, and not ones that panic. They trust the store's tables and transactions, the library's check of a token, and its mailbox, which carries a withdrawal, a retraction or a closing to another task while memory is short. They compare keys, passes and vouched values by their SHA-256 digests.
- They start from an empty data folder, and nothing checks the rows that are in one already.

Three of these rules are also checked on every change as the server runs: that a transcript only grows, that rounds never go back, and that nobody is added or takes a seat whose invitation has ended.

## What's only tested

- Parsing requests, including the rule for `=` and blank lines, the wording of events and refusals, and that each event is sent once and in order to both callers. Generated requests are compared with a plain model, across two introductions.
- That a referee is sent no events, and that `ERR unvouched` comes after any other refusal.
- That callers, referees and the office are sent the same bytes when only hidden values differ, and that a reordering of offers gets the same answer to `WHY`.
- That a valid request is accepted, the limits and TLS.
- That an exchange, a withdrawal or a retraction is saved whole or not at all, and that a `GOT`, a `VOUCH`, a `RETRACT` or an `APPOINT` is kept once it's answered, through races, crashes and disk failures.
- That a replaced connection gets its `BYE`, gives up its place and is closed.
- That withdrawing, retracting, joining alone and closing work on a full disk, as far as NOTES.md says, and with memory full (13), at limits from 64 MB to 192 MB. The gate tries 64 MB, and slow/more_memory.py the rest.
- That keys, invitations and passes aren't logged or saved as text, and that a withdrawn, retracted or closed value leaves the files within a day, or after a full disk as "Running it" says.

Nothing checks that a caller keeps their own name out of the chat, or out of a fact's name.
