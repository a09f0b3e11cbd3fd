// Adding to a transcript, reading it and confirming it.
part of state

pub fn State.say(edit self, key: Digest, message: Content) {
  claim @has_acted_only_as(old self, key)
  claim if succeeds and (old self).is_valid() { @is_valid() }
  claim @keeps_confirmations(old self)

  (introduction, side) = @spend_post(key)
  @record(introduction, [:said(side, message)])
}

// This spends no post, so a caller who has run out can still confirm.
pub fn State.confirm(edit self, key: Digest, number: Size) {
  claim @has_acted_only_as(old self, key)
  claim if succeeds and (old self).is_valid() { @is_valid() }
  claim identical(self, State { ..old self, seats: @seats })

  // **A caller's highest number counts,** and they can't confirm an event before it happens.
  claim every id: SeatId {
    if (old @seats).row(id) is some(was) and was.key == key {
      succeeds == (number <= @transcript_size(id.0))
        and if succeeds {
          @seats.row(id) == Seat { ..was, confirmed: max(was.confirmed, number) }
        }
    }
  }

  (id, seat) = @seat(key)
  if number > @event_count(key) { fail Refusal.missing }
  if number > seat.confirmed { @seats.put(id, Seat { ..seat, confirmed: number }) }
}

pub fn State.event_count(self, key: Digest) -> Int {
  claim succeeds == any id: SeatId { @is_seat_of(key, id) }
  claim every id: SeatId {
    if succeeds and @is_seat_of(key, id) { result == @transcript_size(id.0) }
  }

  @events.count_under(@introduction_of(key))
}

pub fn State.events_after(self, key: Digest, seen: Int, limit: Size) -> List<Event> {
  // **A key reads its own transcript,** in order, with nothing left out.
  claim succeeds == any id: SeatId { @is_seat_of(key, id) }
  claim every id: SeatId {
    if succeeds and @is_seat_of(key, id) {
      result.size == min(max(@transcript_size(id.0) - seen, 0), limit)
        and every at, event in result { identical(@events.row((id.0, seen + at + 1)), some(event)) }
    }
  }

  introduction = @introduction_of(key)
  unseen = max(@events.count_under(introduction) - seen, 0)
  List.filled_by(min(unseen, limit), at => {
    @events.get((introduction, seen + at + 1)) else panic("a transcript has no gaps")
  })
}

// Losing the seat counts as news, and so does being replaced.
pub fn State.has_news(self, session: Session, seen: Int) -> Bool {
  introduction = @introduction_of(session.key) catch _ { return true }
  @events.has((introduction, seen + 1)) or @is_replaced(session)
}

fn State.record(edit self, introduction: Name, added: [Event]) {
  claim @keeps_events(old self) and @has_added(old self, introduction, added)
  claim every event in added { @has_new_event(old self, introduction, event) }

  for done, event in added {
    invariant @keeps_events(old self) and @has_added(old self, introduction, added[..done])
    invariant every earlier in added[..done] { @has_new_event(old self, introduction, earlier) }

    @events.insert((introduction, @events.count_under(introduction) + 1), event)
  }
}
