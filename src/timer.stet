// Starts each agreed schedule when its frame comes, puts off an offer that's late, and goes ahead
// without a station that has become silent.
import tasks
import ./state { database }
import ./unsaved { Unsaved }

const retry_delay = 1s

pub fn run() {
  frame = database.state().negotiation.frame
  loop {
    has_failed = not advance_if_due()
    if has_failed { Unsaved.note_failure() }
    delay = if has_failed { retry_delay } else { frame.until_next_look(Clock.now()) }
    if tasks.sleep(delay) is not :woke { return }
  }
}

// Returns false if the change couldn't be saved.
fn advance_if_due() -> Bool {
  saved = database.state()
  if not saved.negotiation.is_due(saved.negotiation.frame.number_at(Clock.now())) { return true }
  state.change((talks, now) => talks.advance(now)) catch e {
    Log.line("can't start or put off a switch: {e}")
    return false
  }

  true
}
