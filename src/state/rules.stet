// The rules that every change to the State has to keep.
part of state

pub State is saved_state.Stored {
  // This runs after every change, and nothing is saved if a rule is broken. It's also proved for
  // every change, including any that's added later.
  fn rules(before: State, after: State, edit tx: saved_state.Tx) {
    only_grows = after.events.all_changes(before.events, ((introduction, _), earlier, _) => {
      earlier is none or not after.vaults.has(introduction)
    })

    kept_only_grows =
      tx.keeps_rule("a transcript only grows, until its introduction is closed", only_grows)
    proved require kept_only_grows

    seats_are_kept = after.seats.all_changes(before.seats, ((introduction, _), earlier, later) => {
      match (earlier, later) {
        (none, _) => not before.vaults.has(introduction)
        (_, none) => not after.vaults.has(introduction)
        (some(was), some(now)) => now.side == was.side
          and (was.invitation is not none or (now.key == was.key and now.invitation is none))
      }
    })

    kept_seats =
      tx.keeps_rule("nobody is added to an introduction, or takes a caller's place", seats_are_kept)
    proved require kept_seats

    rounds_go_on = after.seats.all_changes(before.seats, (_, earlier, later) => {
      if earlier is some(was) and later is some(now) { now.round >= was.round } else { true }
    })

    kept_rounds = tx.keeps_rule("a connection that was replaced stays replaced", rounds_go_on)
    proved require kept_rounds

    // **A transcript reveals exactly what has been paid for.**
    if not tx.skips_proof {
      proved require if before.is_valid() { after.is_valid() }

      // **A value with a `!` gets into a vault only while its owner's referee vouches for it.**
      proved require after.adds_only_backed(before)
    }
  }
}
