# Notes

## Open questions
- Does what the owner accepts of a `RETRACT`'s time go beyond whether the fact is on deposit? A withdrawal, a first `RETRACTED` and a repeat each save a different amount, so it can also hint at whether the fact was revealed, and roughly how large the introduction's facts are. The reply is the same. This is taken to be accepted, as a limit on rules 11 and 15.

## Rules that must always hold
1. My fact is revealed only if I get what I asked for it, in the same exchange or an earlier one.
2. Whatever can be exchanged is exchanged, even if our conditions go in a circle.
3. The same deposits reveal the same facts, in whatever order we make them.
4. Nothing that the relay says, including why we're stuck, contains a value that's still hidden.
5. Once I've given something up, the other caller can't take back or change what I got for it, and a crash can't leave an exchange half done.
6. Only the two of us can read or act in our introduction, apart from our referees' vouching and retracting, and the relay tells neither of us who the other is.
7. Unless the office says `ANYWAY`, an introduction is never closed while a fact revealed to me is unconfirmed, even if the exchange and the closing race.
8. Only I can confirm what was revealed to me.
9. A fact that I've withdrawn is never revealed, unless I offer it again.
10. A fact revealed to me with `!` has exactly the value that its owner's referee stood behind when it was offered, under that name and in this introduction.
11. A referee learns nothing of our chat, offers or exchanges, and the office learns nothing from there being referees. The relay shows nobody a vouched value until its owner has offered it and been paid.
12. Rules 1 to 3 hold with plain and vouched facts mixed. `budget!` meets a demand for `budget` or `budget!`, and `budget` only one for `budget`.
13. Once a `RETRACT` has its `OK`, no later event reveals that vouched fact, even after a crash, unless it's vouched for and offered again.
14. A referee's `RETRACT` touches only that name, for their own side, in their own introduction.
15. If a vouched fact that was revealed to me is retracted, my transcript says so, once, and the referee learns nothing from that.
16. Once my `JOIN … ALONE` has its `OK`, nothing that I sent on a connection that had joined earlier changes anything.
17. Under any memory limit that the server starts with, the office can close an introduction when the store is full.

## Other rules
- A condition never tests a value. It only asks for a fact by name, since whether a test passed would tell a caller something about a value that's still hidden.
- A fact's name and conditions are public to both callers, since nobody could meet a demand that they can't see. Only its value is hidden.
- A caller isn't told that a referee was appointed, or what they vouched for. They can test a guess at their own referee's value by offering it, as often as they like, since a refusal uses no allowance.
- Only a digest of what's vouched for is saved, so a withdrawn value leaves the files like any other. Whoever can read the files can still test a guess against that digest, until it's replaced or dropped.
- Neither `VOUCH` nor `APPOINT` recalls a vouched fact that's already deposited. Its owner's `WITHDRAW` does, and so does their referee's `RETRACT`, whatever its value and whichever referee vouched for it. A new referee has to vouch for that name before they can retract it.
- A `RETRACT` gets the same `OK` whether the fact was hidden, revealed or never offered. The callers can't tell its `WITHDREW` event from the owner's own, and neither that nor a `RETRACTED` uses their allowance.
- A `RETRACT` does more work when the fact is on deposit. The owner accepts that its time, or an `ERR down` on a full store, can hint at that to the referee.
- A revealed fact that was retracted before there was a `RETRACTED` event gets one only if it's vouched for and retracted again. A release from then won't start on data that has one.
- A referee isn't told when their pass ends. Their next well-formed `VOUCH` or `RETRACT` gets `ERR denied`, whether they were replaced or the introduction was closed.
- An `APPOINT` that gets `ERR down` or no reply may have ended the earlier pass. Appointing again settles it. A `VOUCH` can safely be sent again too, and so can a `RETRACT`, which gets `ERR missing` if the first was saved.
- Data from before there were referees opens with none. A release from then won't start on data that has a referee, or a name with a `!`.
- An introduction's facts are saved together, so an offer or a withdrawal rewrites all of them, up to 540 KB. The owner accepts two limits that follow. Its time shows roughly how long the hidden values are in total, by about 1 ms for each 75 KB on one test machine. And a withdrawal may get `ERR down` on a full store.
- A slip that leaves a well-formed offer can't be refused. `FOR terms yield p = 0.01` asks for three facts, and `FOR budget = 100000` offers the value 100000 for any budget.
- A deposit that's refused isn't a deposit. A second offer under a name that's in use is refused, and so are a 65th fact and one that isn't vouched for yet, so those do depend on which came first.
- An exchange happens as soon as it can, even if the other caller is away. They get it when they join.
- A hidden value isn't shown to its owner either.
- Until a key is first used, its invitation can be accepted again, and the earlier key then stops working. A key that's lost after that can't be replaced.
- A caller may join on up to 16 connections at once, and each gets every event. A pass may be signed in on 16 too, and an invitation in use on 16. One more gets `ERR too_many_joins`, which ends no key, or `ERR denied` if what it sent no longer works. A connection that accepts several invitations counts once for each. A connection that has silently died counts until TCP's keepalive notices.
- `JOIN … ALONE` is refused wherever a plain `JOIN` is, as when the caller has 16 connections already, and then ends nothing. One that gets `ERR down` or no reply may have ended the others. It also ends a `JOIN` that's still waiting for its `OK`, and of several at once, the last to be saved stays. A release from before there was an `ALONE` won't start on data in which it has been used.
- A connection that was replaced no longer counts towards the 16. If it isn't being read, it has five seconds to take its `BYE`, and is then reset, perhaps partway through a line. Only 16 of a caller's are given that time at once.
- A caller who has used up their offers and messages can still withdraw, confirm, ask why and read.
- A caller's highest `GOT` counts, from any of their connections. It adds no event, and a number beyond the last event gets `ERR missing`. Nothing else confirms, not even `JOIN key AFTER n`. Data from before there was a `GOT` has nothing confirmed, and a release from then won't start on data in which something is.
- An introduction lasts until the office closes it. Its name can then be used again, with nothing confirmed.
- A refused `CLOSE` changes nothing, and tells the office only which callers have a fact to confirm. Chat, offers, retractions and a caller's own facts needn't be confirmed.
- What's withdrawn or closed can stay in the data folder's files for up to a day. Erasing it, and getting disk space back by closing, need about as much free space as the data folder takes. On a disk that has less, both wait, and follow within ten minutes of there being room, or by the end of that day if that's later.
- Spaces and tabs around a value or a message are dropped. One that still has a control character, a tab or a mark that changes the direction of text is refused.
- `ERR unknown`, `ERR denied` and `ERR down` close the connection, as does any refusal before signing in. A line over 8,192 bytes gets `BYE too_long`.
- A caller who has joined may stay silent indefinitely. Any other connection, a referee's included, is closed after five minutes with no line, not even a blank one. A line has 30 seconds to arrive once it has begun.
- `JOIN` waits for whatever is being saved. While the disk is failing, and not just full, it gets `ERR down`, since nobody can tell what was saved.
- While the server's memory or disk is full, a request that adds data gets `ERR down`, as `APPOINT` and `VOUCH` do. So does a `GOT` with a higher number, and the office may then need `ANYWAY`. Closing, withdrawing, retracting and joining again with `ALONE` use a small reserve. On a full disk, one withdrawal in a large introduction can use it up, whether it's the owner's or a referee's, and the next gets `ERR down`. With a memory limit as low as 64 MB that's nearly full, an offer or a `WHY` in a large introduction may lose its connection.
