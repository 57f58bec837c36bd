// Starts each agreed schedule when its frame comes, puts off an offer that's late, and goes ahead
// without a station that has become silent.
import tasks
import ./state { database }

// The date may be set at any time, so a long frame isn't slept through.
const longest_sleep = 1s

pub fn run() {
  loop {
    has_failed = not advance_if_due()
    until_next_frame = database.state().negotiation.frame.time_left(Clock.now())
    pause = if has_failed { longest_sleep } else { min(until_next_frame, longest_sleep) }
    if tasks.sleep(pause) is not :woke { return }
  }
}

// Returns false if the change couldn't be saved. The radios make an agreed switch on time even
// then, since they know the frame.
fn advance_if_due() -> Bool {
  saved = database.state()
  if not saved.negotiation.is_due(saved.negotiation.frame.number_at(Clock.now())) { return true }
  state.change((talks, now) => talks.advance(now)) catch e {
    Log.line("can't start or put off a switch: {e}")
    return false
  }

  true
}
