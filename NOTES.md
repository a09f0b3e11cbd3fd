# Notes

## Rules that must always hold
1. My fact is revealed only if I get what I asked for it, in the same exchange or an earlier one. `budget!` meets a demand for `budget` or `budget!`, and `budget` only one for `budget`.
2. Whatever can be exchanged is exchanged, even if our conditions go in a circle, or mix plain and vouched facts.
3. The same deposits, plain or vouched, reveal the same facts in whatever order we make them.
4. Nothing that the relay says, including why we're stuck, contains a value that's still hidden. A vouched value is hidden too, until its owner has offered it and been paid.
5. Once I've given something up, the other caller can't take back or change what I got for it, and a crash can't leave an exchange half done.
6. Only the two of us can read or act in our introduction, apart from our referees' vouching and retracting, and the relay tells neither of us who the other is.
7. Only I can confirm what was revealed to me. Until I have, the introduction is never closed unless the office says `ANYWAY`, even if the exchange and the closing race.
8. Once my `WITHDRAW` or my referee's `RETRACT` has its `OK`, no later event reveals that fact, even after a crash, unless I offer it again. A retracted one has to be vouched for again first.
9. A fact revealed to me with `!` has exactly the value that its owner's referee stood behind when it was offered, under that name and in this introduction.
10. A referee learns nothing of our chat, offers or exchanges, even by retracting, and the office learns nothing from there being referees.
11. A referee's `RETRACT` touches only that name, for their own side, in their own introduction. If that fact was revealed to me, my transcript says that it's retracted, once.
12. Once my `JOIN … ALONE` has its `OK`, nothing that I sent on a connection that had joined earlier changes anything.
13. Under any memory limit that the server starts with, the office can close an introduction when the store is full.

The owner accepts two limits on these.
- On rule 4: an offer or a withdrawal rewrites all of an introduction's facts, up to 540 KB. So its time shows roughly how long the hidden values are in total, by about 1 ms for each 75 KB on one test machine.
- On rule 10: a `RETRACT`'s time, or an `ERR down` on a full store, can hint at whether the fact is on deposit. Its time can also hint at whether the fact was revealed, and at the introduction's size.

## Other rules

### Facts and messages
- Spaces, tabs, form feeds and carriage returns around a value or a message are dropped. One that still has a control character, such as a tab inside it or a vertical tab anywhere, or a mark that changes the direction of text, is refused.
- A slip that leaves a well-formed offer can't be refused. `FOR terms yield p = 0.01` asks for three facts, and `FOR budget = 100000` offers the value 100000 for any budget.
- A deposit that's refused isn't a deposit. A second offer under a name that's in use is refused, and so are a 65th fact and one that isn't vouched for yet, so those do depend on which came first.
- An exchange happens as soon as it can, even if the other caller is away. They get it when they join.
- A hidden value isn't shown to its owner either.
- A caller who has used up their offers and messages can still withdraw, confirm, ask why and read.

### Referees
- A caller isn't told that a referee was appointed, or what they vouched for. They can test a guess at their own referee's value by offering it, as often as they like, since a refusal uses no allowance.
- Only a digest of what's vouched for is saved. Whoever can read the files can still test a guess against that digest, until it's replaced or dropped.
- An `APPOINT` leaves a vouched fact on deposit. A `RETRACT` withdraws it whatever its value, and whichever referee vouched for it, but a new referee has to vouch for that name first.
- A `RETRACT` gets the same `OK` whether the fact was hidden, revealed or never offered. The callers can't tell its `WITHDREW` event from the owner's own, and neither that nor a `RETRACTED` uses their allowance.
- A referee isn't told when their pass ends. Their next well-formed `VOUCH` or `RETRACT` gets `ERR denied`, whether they were replaced or the introduction was closed.
- An `APPOINT` that gets `ERR down` or no reply may have ended the earlier pass. Appointing again settles it. A `VOUCH` can safely be sent again too, and so can a `RETRACT`, which gets `ERR missing` if the first was saved.

### Confirming and closing
- A caller's highest `GOT` counts, from any of their connections. It adds no event, and a number beyond the last event gets `ERR missing`. Nothing else confirms, not even `JOIN key AFTER n`.
- An introduction lasts until the office closes it. Its name can then be used again, with nothing confirmed.

### Connections
- Until a key is first used, its invitation can be accepted again, and the earlier key then stops working. A key that's lost after that can't be replaced.
- Each of a caller's connections gets every event.
- `ERR too_many_joins` ends no key, and a secret that no longer works gets `ERR denied` instead. A connection that accepts several invitations counts once for each, and one that has silently died counts until TCP's keepalive notices.
- `JOIN … ALONE` is refused wherever a plain `JOIN` is, as when the caller has 16 connections already, and then ends nothing. One that gets `ERR down` or no reply may have ended the others. It also ends a `JOIN` that's still waiting for its `OK`, and of several at once, the last to be saved stays.
- A connection that was replaced no longer counts towards the 16. If it isn't being read, it has five seconds to take its `BYE`, and is then reset, perhaps partway through a line. Only 16 of a caller's are given that time at once.
- `ERR unknown`, `ERR denied` and `ERR down` close the connection, as does any refusal before signing in. A line over 8,192 bytes gets `BYE too_long`.
- A caller who has joined may stay silent indefinitely. Any other connection, a referee's included, is closed after five minutes with no line, not even a blank one. A line has 30 seconds to arrive once it has begun.

### Saved data
- `JOIN` waits for whatever is being saved. While the disk is failing, and not just full, it gets `ERR down`, since nobody can tell what was saved.
- While the server's memory or disk is full, `APPOINT`, `VOUCH` and a `GOT` with a higher number count as adding data, and get `ERR down`. The office may then need `ANYWAY`. Closing, withdrawing, retracting and joining again with `ALONE` use a small reserve. On a full disk, one withdrawal in a large introduction can use it up, whether it's the owner's or a referee's, and the next gets `ERR down`. With a memory limit as low as 64 MB that's nearly full, an offer or a `WHY` in a large introduction may lose its connection.
- An older release's data opens with none of what that release lacked: no confirmations, no referees, and no `RETRACTED` for a fact until it's vouched for and retracted again. An older release won't start on data that has what it lacks, whether that's a confirmation, a referee, a name with a `!`, a `RETRACTED` or a use of `ALONE`.
