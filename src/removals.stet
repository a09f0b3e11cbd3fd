// Makes the large changes that take data out, which have to work while memory is full.
//
// Once three quarters of the memory limit is in use, the runtime stops any connection whose request
// needs more than a little, and one of these can need 5 MB. It doesn't stop main's own tasks, so
// one of those then makes the changes, one at a time. Until then each connection makes its own, so
// that they can share a sync, and a panic ends only that connection.
import runtime
import serving { Split }
import server/config
import server/mailbox
import server/saved_state
import ./goodbye { Goodbye }
import ./refusal { Refusal }
import ./saving
import ./secret { Digest }
import ./sessions
import ./state { Session, State }
import ./words { FactName, Name }

pub type Removal =
  | close(name: Name, anyway: Bool)
  | withdraw(Session, FactName)
  | retract(pass: Digest, name: Name)

// Main's reply. Only a caller's withdrawal can be dismissed, if their session was replaced.
pub type Outcome = made | refused(Refusal) | dismissed(Goodbye)

pub shared port Waiting = mailbox.Mailbox<Removal, Outcome>

// This is enough for a few of the largest removals at once.
const room_to_spare = 16 << 20

// Returns once the removal is on disk.
pub fn make(removal: Removal) fails Refusal | Goodbye {
  // **It succeeds only if this removal was made,** here or by main.
  claim never uses Waiting except [ask_main]
  claim before save(saved) { saved == removal }
  claim before ask_main(sent) { sent == removal }
  claim if succeeds { save returned _ or ask_main returned :made }

  if not is_memory_short() { return save(removal) }
  match ask_main(removal) {
    :made => {}
    :refused(refusal) => fail refusal
    :dismissed(goodbye) => fail goodbye
  }
}

fn ask_main(removal: Removal) -> Outcome {
  // **Only main's own reply says that a removal was made.** Getting none doesn't.
  claim before mailbox.call<Removal, Outcome>(_, sent, _) { sent == removal }
  claim if result is :made { mailbox.call<Removal, Outcome> returned :made }

  mailbox.call(Waiting, removal) catch _ { Outcome.refused(:down) }
}

// Main runs this beside the listener, until it's canceled.
pub fn serve() {
  // **It makes only the removals that were asked for.**
  claim never uses saved_state.Store except [save]
  claim before save(saved) {
    last Waiting.next_request returned some((_, asked)) and saved == asked
  }

  mailbox.serve(Waiting, removal => {
    // **It replies that a removal was made only once it's on disk.**
    claim if result is :made { save(removal) returned _ }

    save(removal) catch failure {
      return match failure {
        Refusal(refusal) => :refused(refusal)
        Goodbye(goodbye) => :dismissed(goodbye)
      }
    }

    :made
  })
}

fn save(removal: Removal) fails Refusal | Goodbye {
  // It makes just the change that was asked for, and that may use a full store's reserve.
  claim before State.close(_, name, anyway) { removal == :close(name, anyway) }
  claim before State.seat(_, key) { removal is :withdraw(session, _) and key == session.key }
  claim before State.referee(_, pass) { removal is :retract(given, _) and pass == given }
  claim before State.retract(_, pass, name) { removal == :retract(pass, name) }
  claim before sessions.change_as(session, _, _) {
    removal is :withdraw(given, _) and session == given
  }

  claim before saving.change(removes, _) { removes }

  // **It succeeds only if the store has saved that change.**
  claim if succeeds { saved_state.Database.change returned _ }
  claim if succeeds {
    match removal {
      :close(name, anyway) => State.close(_, name, anyway) returned _
      :withdraw(session, name) => State.withdraw(_, session.key, name) returned _
      :retract(pass, name) => State.retract(_, pass, name) returned _
    }
  }

  match removal {
    :close(name, anyway) => saving.change(removes: true, draft => draft.close(name, anyway))
    :withdraw(session, name) =>
      sessions.change_as(session, removes: true, draft => draft.withdraw(session.key, name))
    :retract(pass, name) => saving.change(removes: true, draft => draft.retract(pass, name))
  }
}

fn is_memory_short() -> Bool {
  limit = runtime.read(:memory_limit) else return false

  // A test's simulated shortage shows only in the second.
  used = runtime.read(:memory) else runtime.read(:memory_long_lived) else return false
  used > Split.large.of(limit) - room_to_spare
}

// Fails if the limit leaves the office no room to connect and close, as when the data was saved
// under a higher one. Call it once the store is open.
pub fn check_memory_limit() {
  limit = runtime.read(:memory_limit) else return
  used = runtime.read(:memory) else return
  if limit >= least_limit_in_mb(used) << 20 { return }

  // Each start uses a slightly different amount, and the advice has to hold for the next one.
  advice = least_limit_in_mb(used + (1 << 20))
  fail config.invalid("STET_MEMORY", "closing an introduction needs a limit of at least {advice}M")
}

// Listening takes about 2 MB more, and past seven eighths of the limit, connections are stopped.
// The store's reserve for removals shrinks with the limit, and at 32 MB it refused a few closings.
fn least_limit_in_mb(used: Int) -> Int { max(64, ((used + (2 << 20)) * 8).ceil_div(7 << 20)) }
