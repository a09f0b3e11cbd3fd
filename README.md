# Reveal Together

An introduction relay for a licensing office. An inventor and a company each deposit private facts, with conditions such as "my results for their budget". The relay reveals the largest set whose conditions can all be met at once, even if they go in a circle. It also carries their anonymous chat, and says which demands are blocking the rest.

## Running it

    stet build
    export OFFICE_TOKEN=$(openssl rand -hex 16)
    tmp/main --listen 127.0.0.1:7400 --data data

Beyond your own machine, add `--cert chain.pem --key key.pem`, and it speaks only TLS. Any line client will do, such as `nc` or `openssl s_client -quiet`.

## An introduction

The office opens one, and sends each party its invitation. Here `>` marks what's typed, and `<…>` stands for a secret.

    > OFFICE <token>
    OK
    > OPEN case-42
    OK inventor <invitation-1> company <invitation-2>

The inventor trades theirs for a key, which the office never sees, and makes an offer.

    > ACCEPT <invitation-1>
    OK <key-1>
    > JOIN <key-1>
    OK inventor
    EVENT 1 JOINED inventor
    > OFFER results FOR budget = 91% yield over 400 cycles
    OK
    EVENT 2 OFFERED inventor results FOR budget

The company won't go first either, and doesn't have to. The inventor gets the same events.

    > ACCEPT <invitation-2>
    OK <key-2>
    > JOIN <key-2>
    OK company
    EVENT 1 JOINED inventor
    EVENT 2 OFFERED inventor results FOR budget
    EVENT 3 JOINED company
    > WHY
    OK 1
    MISSING inventor results NEEDS budget
    > OFFER budget FOR results|demo = $250,000
    OK
    EVENT 4 OFFERED company budget FOR results|demo
    EVENT 5 REVEALED company budget = $250,000
    EVENT 6 REVEALED inventor results = 91% yield over 400 cycles

## The protocol

It's lines of UTF-8 over TCP. Each request gets `OK …` once it's on disk, or `ERR word` (src/refusal.stet explains the words).

| Who | Request | What it does |
|-|-|-|
| Anyone | `OFFICE token` | Signs in as the office |
| | `ACCEPT invitation` | Returns a key. Keep it, since the invitation stops working at the first `JOIN` |
| | `JOIN key`, `JOIN key AFTER n` | Takes your seat, and sends the transcript, or its events after number n |
| Office | `OPEN name` | Returns the two invitations |
| | `CLOSE name` | Ends the introduction, and erases its facts and transcript |
| Caller | `OFFER name FOR a b\|c = value` | Deposits a fact, in return for the other side's `a`, and their `b` or `c` |
| | `OFFER name FREE = value` | Reveals a fact at once |
| | `WITHDRAW name` | Takes back a hidden fact. To change one, withdraw it and offer it again |
| | `SAY text` | Sends a chat message |
| | `WHY` | Returns `OK n`, and a line for each of the n unmet conditions |

- **Only values are hidden.** Both callers see every fact's name and conditions, so put nothing secret in a name.
- `WHY` lists the `MISSING` conditions first, for which nothing has been offered. Meeting or dropping those ends the stalemate. A `WAITING` one asks for a fact that has been offered, but is blocked too.
- `EVENT n …` lines arrive between replies, and are `JOINED`, `SAID`, `OFFERED`, `WITHDREW` or `REVEALED`. `BYE word` means that the server is ending the connection.
- After `ERR down` or no reply, a request may or may not have been saved. Join again, and the transcript shows which.
- A name is up to 32 of `a-z`, `0-9`, `_` and `-`, and a value or a message is up to 2,000 bytes. A fact may have 16 conditions, each with 4 alternatives. Each caller may have 64 facts, and make 2,000 offers and messages in all.

The callers have to trust the office to invite the right people, and whoever runs the server, since values are saved unencrypted. The relay can't tell whether a value is true.

## What's proved

These are about the code that holds the facts and decides what to reveal (src/offers.stet, src/vault.stet and src/stalemate.stet).

- A deposit lets a value out only if its owner's conditions are met by that exchange or an earlier one, and it's the value that they deposited. No other module can read the stored values, so the code that explains a stalemate has none.
- Everything that any fair exchange could reveal is revealed, circles included.
- The same offers reveal the same facts, whatever order they were made in.
- A revealed fact stays revealed, and can't be withdrawn or replaced.
- The list of blocking demands has every unmet condition and no others, each rightly marked as missing or waiting. If anything is still hidden, at least one is missing.

That a transcript only grows until it's closed is checked on every change.

The rest is only tested: parsing requests and wording replies, that a key reaches only its own seat, that both callers get each event and hear no unpaid value, the limits, TLS, and that an exchange is saved whole or not at all through races, crashes and disk failures.
