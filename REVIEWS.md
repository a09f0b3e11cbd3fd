# Reviews

## 2027-01-07, after RETRACT was added

No bug was found that loses data, gives a wrong exchange or shows a hidden value. There's one harmless bug, and five gaps for the owner to decide.

### What was tried
This was all on the built server, apart from the last line, which used the simulated disk and clock.
- 36,000 random offers, withdrawals, vouches, retractions, appointments and `WHY`s in 300 introductions, with kills between them, against a separately written model. Every reply, transcript and `CLOSE` matched.
- 300 races of a `RETRACT`, a `WITHDRAW` and the offer that would buy the fact, 30 of them with a kill.
- About 75 odd or malformed lines, a line that's cut off or interrupted by an event, ended passes and keys, and silent strangers who fill every connection.
- The largest vault, a transcript of 8,002 events, and 4,000 callers at once. Sixteen connections asking `WHY` in the slowest introduction held others up for 0.6 s, and thirty for 3.9 s.
- Full memory, failing writes, a second server on the same folder (also through a link), and data that's cut short, missing or replaced while in use.
- A power failure during two `RETRACT`s of one name. A withdrawn value leaves the files within a day despite a restart every four hours, and so does a closed one after a torn write.

### Bugs
1. **A form feed or a stray carriage return at the end of a message is dropped** (harmless). Input: `SAY hi`, the byte 0x0C and a newline, or `SAY hi`, two CRs and a newline. The right answer is `ERR bad_text`, since NOTES.md drops only spaces and tabs, and refuses any other control character. The program said `OK`, and sent `SAID inventor hi`.

### For the owner to decide
1. **Should a retracted fact that was already revealed go on buying new facts?** NOTES.md asks only whether the caller who paid should be warned. The company's `budget! = $9M` was revealed, and its referee then sent `RETRACT budget` and `VOUCH budget = $1M`. The inventor's later `OFFER design FOR budget! = plans` was revealed at once, paid for by the retracted figure, with no warning. The company couldn't put it right either: `OFFER budget! FREE = $1M` got `ERR exists`. Rules 1 and 5 allow this, but it's close to the harm that the ticket describes.
2. **Should an invitation be limited to 16 connections, as a key and a pass are?** One party sent `ACCEPT invitation` on 14,936 connections in 8 seconds, and never joined. The office and another introduction's caller, at the same address, then got `BYE busy`. Repeating the `ACCEPT`s kept that up for the whole five-minute trial. The office could still sign in from another address, so this matters most behind a proxy or a shared address.
3. **Should a new referee be able to retract an earlier one's fact directly?** The office replaced a referee whose `budget! = $9M` was on deposit. The new one's `RETRACT budget` got `ERR missing`, as case 4 of the ticket says, and the figure then bought the inventor's results. That reply reads as if nothing were on deposit. To stop the fact, they must first vouch for a figure that they may never have checked.
4. **Is it acceptable that a `RETRACT` can fail on a full store, or tell the referee something?** With a full 64 MB memory limit, a `RETRACT` in the largest introduction lost its connection, on each of four tries. In another run the referee didn't try again, the office made room, and the figure bought the inventor's results. NOTES.md names only a withdrawal and `WHY` as losing their connection. As for timing, a `RETRACT` there took 14 ms if the fact was on deposit and 0.5 ms if not. In a small introduction it took about 0.2 ms either way.
5. **Should README.md warn that damage to the data can undo a `RETRACT`?** It took someone tampering with the folder. After a kill, the last record was cut off the journal. The server started with only a log line, and the retracted figure was then revealed. After a clean stop, the same cut is refused with exit code 4. Also, a `RETRACT` sent just after the folder was swapped for a copy got `OK`, and was gone after a restart. The next request, a second later, got `ERR down`.

These other gaps could hurt a user too. Each was tried, and is as README.md or NOTES.md says:
- `OFFER budget FREE = n/a` meets a plain `FOR budget`.
- The mistyped `OFFER results FOR budget = 100000 name= 91% yield` is accepted, and reveals the results for any budget and no name.
- Whoever has an invitation, the office included, can take the seat until its caller joins.
- A caller made 3,000 guesses at their own referee's value, with no limit.
- A withdrawn value can be read in the data folder until it's erased.

## 2027-01-07, a second look, where the first didn't

There are two bugs, both in closing on a full store, and one gap for the owner to decide. Nothing was found that loses data, gives a wrong exchange or shows a caller a hidden value.

### What was tried
This was all on the built server, apart from the full disk, which was simulated.
- Closing, reading and restarting with memory full, at limits from 64 MB to 1 GB. Closing and erasing with the disk full.
- Over both TCP and TLS: half-closed and reset connections, callers who stop reading, 200,000 requests sent without waiting, lines of 8,191 to 8,193 bytes, and the 30-second and five-minute limits on a real clock.
- TLS 1.1 to 1.3, strangers who stall in or after the handshake, a killed TLS helper process, and bad certificates, tokens and folders at startup.
- 48 clean stops and takeovers while 20 callers were sending. Every message that got `OK` was kept, once and in order.
- Data from three earlier releases, after a kill and after a clean stop, and going back to each of them. All was as NOTES.md says.
- Every Unicode character in a value, and 3,600 odd values sent to both `VOUCH` and `OFFER`, which always agreed.
- Refused offers in the slowest introduction, on 15 connections, which held others up for 0.2 s. Rewriting its vault 3,800 times kept the folder to about 40 MB, and 16,000 joins leaked no memory or places.

### Bugs
1. **With a small memory limit that's full, the office can't close a long introduction, which is how it would make room.**
   - Input: start with `STET_MEMORY=64M`. Open introductions, and have each caller send 2,000 `SAY`s of 2,000 bytes, until one gets `ERR down` (in the sixth). Then send `CLOSE case-0`, with or without `ANYWAY`.
   - The right answer is `OK`. NOTES.md says that closing uses a reserve while memory is full, and names only a withdrawal and `WHY` as losing their connection.
   - The program reset the office's connection with no reply, for each of the five full introductions, and again on a retry. It logged `task stopped: Memory`. Messages of 100 bytes did the same, after 86 introductions. A restart cured both.
   - It's worse with the longest transcript: a 32-character name for the introduction, and 2,000 offers of the largest size from each caller, each then withdrawn. At 128 MB none of the six introductions could be closed, and `OPEN` got `ERR down`. At 64 MB none of the three could be closed even after a restart, until the limit was raised.
   - Closing worked at 192 MB and above, and for transcripts of up to 2,000 events.
2. **While the disk stays full, a closed introduction's hidden values aren't erased within a day.**
   - Input, on the fake disk of src/state.tests with the store's upkeep running: `OFFER name FOR name = Ann Lee` in one introduction, and 1,000 messages of 2,000 bytes in each of three others. Fill the disk by `chat_until_full`, close the first introduction, which succeeds, and wait three days.
   - The right answer is that no file has `Ann Lee`. README.md and NOTES.md say that closing works on a full disk, and that what's closed leaves the files within a day, with no exception.
   - The value was still in a file, and a new introduction was still refused. Closing two of the other three as well made no difference. It went once all were closed, or within an hour of the disk getting room. If the store can't do better, the documents should say that erasing needs free space.

### For the owner to decide
1. **Should an offer that's stuck on an old connection still be made after its caller has joined again?** The company sent 200 long messages, which the inventor's first connection, with a small receive buffer, didn't read. The inventor's `OFFER results FOR budget = …` there got no reply. On a new connection the transcript showed no offer, and `WITHDRAW results` got `ERR missing`. When the first connection was read again, a few seconds later, the offer was made and the results were revealed. README.md warns of a request that's "still on its way, or waiting behind another", but this one had arrived, and waited behind the other side's chat. A caller has no way to cancel it from the new connection. A connection that reads nothing is dropped after a minute or so.
