// The saved introductions. Nothing here waits: saving.stet puts a change on disk.
part privacy, state_spec

import server/saved_state
import server/store
import ./events { Event }
import ./offers { is_exchangeable, is_fair, Label, newly_revealed, Offers, Terms }
import ./refusal { Refusal }
import ./secret { Digest }
import ./vault { Disclosure, Vault, with_offer }
import ./words { Content, FactName, is_vouched, Name, Side, with_mark, without_mark }

// How many messages and offers each caller may add to a transcript. This also keeps it short enough
// to remove in one change.
const max_posts = 2_000

const max_vouched = 64

// One caller's place in an introduction. They trade the invitation for a key, which the office
// never sees. The invitation lasts until the key is first used, in case that reply is lost.
data Seat {
  side: Side,
  invitation: Digest?,
  key: Digest? = none,
  posts: Size = 0,
  confirmed: Size = 0,  // The caller has said that they have every event up to this number.
  round: Int = 0,       // How many times they have joined alone.
}

// A connection that has joined. It can change things only until its seat's next round begins.
pub data Session { key: Digest, round: Int }

// An introduction's name, and the name of a side.
type SeatId = (Name, Text)

data SeatIndexes { invitation: store.Index<Digest>, key: store.Index<Digest> }

SeatIndexes is store.Indexes<SeatId, Seat> {
  fn add_keys(edit self, _id: SeatId, seat: Seat) {
    if seat.invitation is some(invitation) { @invitation.add_unique(invitation) }
    if seat.key is some(key) { @key.add_unique(key) }
  }
}

// The referee of one side's seat. Referees are saved apart from seats and vaults, so that nothing
// that the callers do shows in signing in or vouching, or in how much that saves.
data Referee {
  pass: Digest,
  vouched: Map<Name, Digest> = Map(),  // The values aren't kept, so the relay has none to show.
}

data RefereeIndexes { pass: store.Index<Digest> }

RefereeIndexes is store.Indexes<SeatId, Referee> {
  fn add_keys(edit self, _id: SeatId, referee: Referee) { @pass.add_unique(referee.pass) }
}

// This lets a RETRACT find an earlier one in a time that doesn't show how much the callers have
// said.
data EventIndexes { retracted: store.Index<(Name, Text, FactName)> }

EventIndexes is store.Indexes<(Name, Int), Event> {
  fn add_keys(edit self, id: (Name, Int), event: Event) {
    if event is :retracted(label) { @retracted.add_unique((id.0, label.owner.name, label.name)) }
  }
}

pub type State {
  seats: store.Table<SeatId, Seat, store.InMemory, SeatIndexes> = store.Table(),
  vaults: store.Table<Name, Vault> = store.Table(),
  // Each transcript counts from 1.
  events: store.Table<(Name, Int), Event, store.InMemory, EventIndexes> = store.Table(),
  referees: store.Table<SeatId, Referee, store.InMemory, RefereeIndexes> = store.Table(),
}

pub State is store.Tables

pub State is saved_state.Stored {
  // This runs after every change, and nothing is saved if a rule is broken. It's also proved for
  // every change, including any that's added later.
  fn rules(before: State, after: State, edit tx: saved_state.Tx) {
    only_grows = after.events.all_changes(before.events, ((introduction, _), earlier, _) => {
      earlier is none or not after.vaults.has(introduction)
    })

    kept_only_grows =
      tx.keeps_rule("a transcript only grows, until its introduction is closed", only_grows)
    proved require kept_only_grows

    seats_are_kept = after.seats.all_changes(before.seats, ((introduction, _), earlier, later) => {
      match (earlier, later) {
        (none, _) => not before.vaults.has(introduction)
        (_, none) => not after.vaults.has(introduction)
        (some(was), some(now)) => now.side == was.side
          and (was.invitation is not none or (now.key == was.key and now.invitation is none))
      }
    })

    kept_seats =
      tx.keeps_rule("nobody is added to an introduction, or takes a caller's place", seats_are_kept)
    proved require kept_seats

    rounds_go_on = after.seats.all_changes(before.seats, (_, earlier, later) => {
      if earlier is some(was) and later is some(now) { now.round >= was.round } else { true }
    })

    kept_rounds = tx.keeps_rule("a connection that was replaced stays replaced", rounds_go_on)
    proved require kept_rounds

    // **A transcript reveals exactly what has been paid for.**
    if not tx.skips_proof {
      proved require if before.is_valid() { after.is_valid() }

      // **A value with a `!` gets into a vault only while its owner's referee vouches for it.**
      proved require after.adds_only_backed(before)
    }
  }
}

// ## The office

pub fn State.open(edit self, name: Name, for_inventor: Digest, for_company: Digest) {
  claim if succeeds and (old self).is_valid() { @is_valid() }
  claim @keeps_confirmations(old self)
  claim identical(@referees, old @referees)

  if @vaults.has(name) { fail Refusal.exists }
  @vaults.insert(name, Vault())
  for (side, invitation) in [(Side.inventor, for_inventor), (Side.company, for_company)] {
    @seats.insert((name, side.name), Seat { side, invitation })
  }
}

// Removes all of an introduction in one change, so nothing is left for a later one of the same
// name, and no exchange can come between the check and the removal.
pub fn State.close(edit self, name: Name, anyway: Bool = false) {
  claim if succeeds and (old self).is_valid() { @is_valid() }
  claim if succeeds { @is_erased(name) } else { identical(self, old self) }
  claim @is_same_but_for(old self, name)

  // **Nobody loses a fact that was revealed to them,** unless they've confirmed that they have it.
  claim every side: Side {
    if succeeds and not anyway { not (old self).is_owed(name, side) }
  }

  // Nothing else holds it up, and the office learns only who is owed something.
  claim if (old @vaults).has(name) {
    match ((old self).is_owed(name, :inventor), (old self).is_owed(name, :company)) {
      (true, true) if not anyway => fails :unread_both
      (true, false) if not anyway => fails :unread_inventor
      (false, true) if not anyway => fails :unread_company
      else => succeeds
    }
  } else {
    fails :missing
  }

  if not @vaults.has(name) { fail Refusal.missing }
  if not anyway {
    match (@has_unread(name, :inventor), @has_unread(name, :company)) {
      (true, true) => fail Refusal.unread_both
      (true, false) => fail Refusal.unread_inventor
      (false, true) => fail Refusal.unread_company
      (false, false) => {}
    }
  }

  @vaults.remove(name)
  @remove_seats(name)
  @remove_transcript(name)
  _ = @referees.remove_range(:under(name))
}

fn State.has_unread(self, name: Name, side: Side) -> Bool {
  claim result == @is_owed(name, side)

  @events.all().under(name).keys().any(id => {
    @events.get(id) is some(:revealed(given))
      and given.label.owner != side
      and not @is_confirmed(name, side, id.1)
  })
}

fn State.is_confirmed(self, name: Name, side: Side, number: Int) -> Bool {
  claim result == @has_confirmed(name, side, number)

  @seats.all().under(name).keys().any(id => {
    @seats.get(id) is some(seat) and seat.side == side and number <= seat.confirmed
  })
}

fn State.remove_seats(edit self, name: Name) {
  claim every id: SeatId {
    identical(@seats.row(id), if id.0 == name { none } else { (old @seats).row(id) })
  }

  claim @seats.has_same_origin(old @seats)

  ids = @seats.all().under(name).keys()
  for done, id in ids {
    invariant @seats.has_same_origin(old @seats)
    invariant every other: SeatId {
      identical(
        @seats.row(other),
        if ids[..done].has(other) { none } else { (old @seats).row(other) },
      )
    }

    @seats.remove(id)
  }
}

fn State.remove_transcript(edit self, name: Name) {
  claim every id: (Name, Int) {
    identical(@events.row(id), if id.0 == name { none } else { (old @events).row(id) })
  }

  claim every other: Name {
    @transcript_size(other) == if other == name { 0 } else { (old self).transcript_size(other) }
  }

  claim @events.has_same_origin(old @events)

  ids = @events.all().under(name).keys()
  for done, id in ids {
    invariant every other: (Name, Int) {
      identical(
        @events.row(other),
        if ids[..done].has(other) { none } else { (old @events).row(other) },
      )
    }

    invariant every other: Name {
      other == name or @transcript_size(other) == (old self).transcript_size(other)
    }

    @events.remove(id)
  }
}

// ## Seats

pub fn State.has_invitation(self, invitation: Digest) -> Bool {
  @seats.find(it => it.invitation, invitation) is not none
}

pub fn State.accept(edit self, invitation: Digest, key: Digest) {
  claim if succeeds and (old self).is_valid() { @is_valid() }
  claim @keeps_confirmations(old self)
  claim identical(@referees, old @referees)

  // An invitation changes only the seat that it's for.
  claim every id: SeatId {
    identical(@seats.row(id), (old @seats).row(id))
      or ((old @seats).row(id) is some(was) and was.invitation == invitation)
  }

  (id, seat) = @seats.find(it => it.invitation, invitation) else fail Refusal.denied
  @seats.put(id, Seat { ..seat, key })
}

pub fn State.side_of(self, key: Digest) -> Side { @seat(key).1.side }

pub fn State.join(edit self, key: Digest) {
  claim @has_acted_only_as(old self, key)
  claim if succeeds and (old self).is_valid() { @is_valid() }
  claim @keeps_confirmations(old self)

  (id, seat) = @seat(key)
  if seat.invitation is none { return }
  @seats.put(id, Seat { ..seat, invitation: none })
  @record(id.0, [:joined(seat.side)])
}

pub fn State.session(self, key: Digest) -> Session { Session { key, round: @seat(key).1.round } }

pub fn State.is_replaced(self, session: Session) -> Bool {
  claim every id: SeatId {
    if @seats.row(id) is some(seat) and seat.key == session.key {
      result == (seat.round != session.round)
    }
  }

  latest = @session(session.key) catch _ { return false }
  latest.round != session.round
}

pub fn State.start_round(edit self, key: Digest) -> Session {
  claim @has_acted_only_as(old self, key)
  claim if succeeds and (old self).is_valid() { @is_valid() }
  claim @keeps_confirmations(old self)
  claim identical(self, State { ..old self, seats: @seats })

  // **It begins a round that no earlier session of this key has,** since rounds never go back.
  claim every id: SeatId {
    if (old @seats).row(id) is some(was) and was.key == key {
      succeeds
        and result == Session { key, round: was.round + 1 }
        and @seats.row(id) == Seat { ..was, round: result.round }
    }
  }

  (id, seat) = @seat(key)
  @seats.put(id, Seat { ..seat, round: seat.round + 1 })
  @session(key)
}

// Everything that a caller reads or does starts here, since a connection can outlive its seat.
fn State.seat(self, key: Digest) -> (SeatId, Seat) {
  claim if succeeds {
    identical(@seats.row(result.0), some(result.1)) and result.1.key == key
  } else {
    fails :denied
  }

  claim every id: SeatId {
    if @seats.row(id) is some(seat) and seat.key == key { succeeds and result.0 == id }
  }

  @seats.find(it => it.key, key) else fail Refusal.denied
}

fn State.introduction_of(self, key: Digest) -> Name {
  ((introduction, _), _) = @seat(key)
  introduction
}

// Counts one post against a caller's allowance, and returns their introduction and side.
fn State.spend_post(edit self, key: Digest) -> (Name, Side) {
  (id, seat) = @seat(key)
  if seat.posts >= max_posts { fail Refusal.too_many_posts }
  @seats.put(id, Seat { ..seat, posts: seat.posts + 1 })
  (id.0, seat.side)
}

// ## Referees

// This takes the place of any earlier referee, and drops their pass and all that they vouched for.
pub fn State.appoint(edit self, name: Name, side: Side, pass: Digest) {
  claim identical(self, State { ..old self, referees: @referees })
  claim if (old @vaults).row(name) is none { fails :missing } else { succeeds }
  claim every id: SeatId {
    if succeeds and id == (name, side.name) {
      @referees.row(id) is some(now) and now.pass == pass and now.vouched.is_empty()
    } else {
      identical(@referees.row(id), (old @referees).row(id))
    }
  }

  if not @vaults.has(name) { fail Refusal.missing }
  @referees.put((name, side.name), Referee { pass })
}

pub fn State.appointment_of(self, pass: Digest) -> SeatId { @referee(pass).0 }

pub fn State.vouch(edit self, pass: Digest, name: Name, value: Content) {
  claim identical(self, State { ..old self, referees: @referees })

  // **A pass changes one name of its own referee's,** and a pass that has ended changes nothing.
  claim every id: SeatId {
    if succeeds and (old @referees).row(id) is some(was) and was.pass == pass {
      @referees.row(id) is some(now) and now.pass == pass and every other: Name {
        now.vouched.get(other)
          == if other == name { some(secret.digest(value)) } else { was.vouched.get(other) }
      }
    } else {
      identical(@referees.row(id), (old @referees).row(id))
    }
  }

  claim if succeeds {
    any id: SeatId { (old self).is_pass_of(pass, id) }
  }

  (id, referee) = @referee(pass)
  var vouched = referee.vouched
  vouched[name] = secret.digest(value)
  if vouched.size > max_vouched { fail Refusal.too_many_facts }
  @referees.put(id, Referee { ..referee, vouched })
}

// The vouch and the deposit go in one change, so no offer or crash can come between them.
pub fn State.retract(edit self, pass: Digest, name: Name) {
  claim if succeeds and (old self).is_valid() { @is_valid() }
  claim @keeps_confirmations(old self) and identical(@seats, old @seats)
  claim if fails { identical(self, old self) }
  claim if succeeds {
    any id: SeatId { (old self).is_pass_of(pass, id) }
  }

  // **The reply depends only on whether this referee vouches for the name.**
  claim every id: SeatId {
    if (old @referees).row(id) is some(was) and was.pass == pass {
      if was.vouched.has(name) { succeeds } else { fails :missing }
    }
  }

  // **A pass drops one name of its own referee's,** and no other.
  claim every id: SeatId {
    if succeeds and (old @referees).row(id) is some(was) and was.pass == pass {
      @referees.row(id) is some(now) and now.pass == pass and every other: Name {
        now.vouched.get(other) == if other == name { none } else { was.vouched.get(other) }
      }
    } else {
      identical(@referees.row(id), (old @referees).row(id))
    }
  }

  // **Their own side's `name!` is withdrawn if it's hidden, and if it has been revealed, the
  // transcript says that it's retracted.** No other fact or event changes.
  claim every id: SeatId {
    if succeeds and (old self).is_pass_of(pass, id) {
      any label: Label {
        label.owner.name == id.1
          and label.name == "{name}!"
          and @has_recalled(old self, id.0, label)
          and if (old self).is_valid() {
            @is_out_of_reach(old self, id.0, label)
              and if (old self).has_revealed(id.0, label) { @has_retracted(id.0, label) }
          }
      }
    }
  }

  (id, referee) = @referee(pass)
  var vouched = referee.vouched
  if vouched.swap_remove(name) is none { fail Refusal.missing }
  @referees.put(id, Referee { ..referee, vouched })

  owner = Side.from_name(id.1) else panic("every referee has a side")
  label = Label { owner, name: with_mark(name) }
  @recall(id.0, label)
  prove label.owner.name == id.1 and label.name == "{name}!"
  prove @has_recalled(old self, id.0, label)
}

// A fact that has been revealed stays, and the callers are told. A refusal would tell the referee
// of the exchange.
fn State.recall(edit self, introduction: Name, label: Label) {
  claim succeeds and identical(@seats, old @seats) and identical(@referees, old @referees)
  claim @has_recalled(old self, introduction, label) and @keeps_events(old self)
  claim if (old self).is_valid() {
    @is_valid()
      and if (old self).has_revealed(introduction, label) {
        @has_retracted(introduction, label)
      } else {
        not @is_on_deposit(introduction, label)
      }
  }

  is_deposited = @vaults.read(introduction, found => found.offers.has(label))
    else panic("every seat has a vault")
  if not is_deposited { return }
  @withdraw_fact(introduction, label) catch :revealed {
    if not @is_retracted(introduction, label) { @record(introduction, [:retracted(label)]) }
  }
}

fn State.is_retracted(self, introduction: Name, label: Label) -> Bool {
  claim result == @has_retracted(introduction, label)

  @events.find(it => it.retracted, (introduction, label.owner.name, label.name)) is not none
}

fn State.vouches_for(self, introduction: Name, label: Label, value: Content) -> Bool {
  claim if is_vouched(label.name) { result == @is_backed(introduction, label, value) }

  referee = @referees.get((introduction, label.owner.name)) else return false
  referee.vouched.get(without_mark(label.name)) == secret.digest(value)
}

// Everything that a referee does starts here, since a connection can outlive its pass.
fn State.referee(self, pass: Digest) -> (SeatId, Referee) {
  claim if succeeds {
    identical(@referees.row(result.0), some(result.1)) and result.1.pass == pass
  } else {
    fails :denied
  }

  claim every id: SeatId {
    if @is_pass_of(pass, id) { succeeds and result.0 == id }
  }

  @referees.find(it => it.pass, pass) else fail Refusal.denied
}

// ## Facts

// The deposit and all that it reveals are one change, so a crash can't leave half an exchange.
pub fn State.offer(edit self, key: Digest, name: FactName, terms: Terms, value: Content) {
  claim @has_acted_only_as(old self, key)
  claim if succeeds and (old self).is_valid() { @is_valid() }
  claim @keeps_confirmations(old self)
  claim @keeps_events(old self) and @keeps_seats(old self)

  // **The transcript gets the offer, then all that the vault let out, and nothing else.**
  claim if succeeds {
    (old self).seat(key) returns ((own, _), seat)
      and @has_recorded_offer(old self, own, Label { owner: seat.side, name }, terms, value)
  }

  // **A `!` needs the caller's own referee to vouch for that value,** and nothing else is
  // unvouched.
  claim every id: SeatId {
    if (old @seats).row(id) is some(seat) and seat.key == key {
      if (old self).is_backed(id.0, Label { owner: seat.side, name }, value) {
        never fails :unvouched
      } else {
        fails
      }
    }
  }

  claim if succeeds { @adds_only_backed(old self) }

  (introduction, owner) = @spend_post(key)
  label = Label { owner, name }
  var vault = @vault(introduction)
  disclosures = vault.deposit(label, terms, value)

  // This comes after every other refusal. So far, only this copy of the vault has the fact.
  if is_vouched(name) and not @vouches_for(introduction, label, value) { fail Refusal.unvouched }
  @vaults.put(introduction, vault)
  added = [Event.offered(label, terms)] + disclosures.map(it => Event.revealed(it))
  @record(introduction, added)
  proof exchange_is_valid(old self, self, introduction, added, disclosures)
}

// This spends no post, so a caller who has run out can still take their secrets back.
pub fn State.withdraw(edit self, key: Digest, name: FactName) {
  claim @has_acted_only_as(old self, key)
  claim if succeeds and (old self).is_valid() { @is_valid() }
  claim @keeps_confirmations(old self)

  // **The saved vault loses the fact,** and the transcript says so.
  claim if succeeds {
    (old self).seat(key) returns ((own, _), seat)
      and @has_recorded_withdrawal(old self, own, Label { owner: seat.side, name })
  }

  @withdraw_fact(@introduction_of(key), Label { owner: @side_of(key), name })
}

fn State.withdraw_fact(edit self, introduction: Name, label: Label) {
  var vault = @vault(introduction)
  vault.withdraw(label)
  @vaults.put(introduction, vault)
  added = [Event.withdrew(label)]
  @record(introduction, added)
  proof exchange_is_valid(old self, self, introduction, added, [])
}

pub fn State.offers(self, key: Digest) -> Offers {
  claim succeeds == any id: SeatId { @is_seat_of(key, id) }
  claim every id: SeatId {
    if succeeds and @is_seat_of(key, id) {
      @vaults.row(id.0) is some(own) and identical(result, own.offers)
    }
  }

  @vaults.read(@introduction_of(key), found => found.offers) else panic("every seat has a vault")
}

// Returns a copy to edit and put back, since the proofs of the rules can't follow `get_to_edit`.
fn State.vault(self, introduction: Name) -> Vault {
  @vaults.get(introduction) else panic("every seat has a vault")
}

// ## Transcripts

pub fn State.say(edit self, key: Digest, message: Content) {
  claim @has_acted_only_as(old self, key)
  claim if succeeds and (old self).is_valid() { @is_valid() }
  claim @keeps_confirmations(old self)

  (introduction, side) = @spend_post(key)
  @record(introduction, [:said(side, message)])
}

// This spends no post, so a caller who has run out can still confirm.
pub fn State.confirm(edit self, key: Digest, number: Size) {
  claim @has_acted_only_as(old self, key)
  claim if succeeds and (old self).is_valid() { @is_valid() }
  claim identical(self, State { ..old self, seats: @seats })

  // **A caller's highest number counts,** and they can't confirm an event before it happens.
  claim every id: SeatId {
    if (old @seats).row(id) is some(was) and was.key == key {
      succeeds == (number <= @transcript_size(id.0))
        and if succeeds {
          @seats.row(id) == Seat { ..was, confirmed: max(was.confirmed, number) }
        }
    }
  }

  (id, seat) = @seat(key)
  if number > @event_count(key) { fail Refusal.missing }
  if number > seat.confirmed { @seats.put(id, Seat { ..seat, confirmed: number }) }
}

pub fn State.event_count(self, key: Digest) -> Int {
  claim succeeds == any id: SeatId { @is_seat_of(key, id) }
  claim every id: SeatId {
    if succeeds and @is_seat_of(key, id) { result == @transcript_size(id.0) }
  }

  @events.count_under(@introduction_of(key))
}

pub fn State.events_after(self, key: Digest, seen: Int, limit: Size) -> List<Event> {
  // **A key reads its own transcript,** in order, with nothing left out.
  claim succeeds == any id: SeatId { @is_seat_of(key, id) }
  claim every id: SeatId {
    if succeeds and @is_seat_of(key, id) {
      result.size == min(max(@transcript_size(id.0) - seen, 0), limit)
        and every at, event in result { identical(@events.row((id.0, seen + at + 1)), some(event)) }
    }
  }

  introduction = @introduction_of(key)
  unseen = max(@events.count_under(introduction) - seen, 0)
  List.filled_by(min(unseen, limit), at => {
    @events.get((introduction, seen + at + 1)) else panic("a transcript has no gaps")
  })
}

// Losing the seat counts as news, and so does being replaced.
pub fn State.has_news(self, session: Session, seen: Int) -> Bool {
  introduction = @introduction_of(session.key) catch _ { return true }
  @events.has((introduction, seen + 1)) or @is_replaced(session)
}

fn State.record(edit self, introduction: Name, added: [Event]) {
  claim @keeps_events(old self) and @has_added(old self, introduction, added)
  claim every event in added { @has_new_event(old self, introduction, event) }

  for done, event in added {
    invariant @keeps_events(old self) and @has_added(old self, introduction, added[..done])
    invariant every earlier in added[..done] { @has_new_event(old self, introduction, earlier) }

    @events.insert((introduction, @events.count_under(introduction) + 1), event)
  }
}
