// Starts each agreed schedule when its frame comes, puts off an offer that's late, and goes ahead
// without a station that has become silent. The radios make an agreed switch on time whether or not
// the node can save it, so it's then shown without being saved.
import tasks
import ./frame { Frame }
import ./memory { Memory }
import ./state { database }

// The date may be set at any time, so a long frame isn't slept through.
const longest_sleep = 1s

// A switch that's saved this soon is shown together with the offer that follows it.
const longest_save = 250ms

pub fn run() { _ = tasks.all(keep_advancing, show_slow_switches) }

fn keep_advancing() {
  loop {
    has_failed = not advance_if_due()
    if has_failed and due_switch() is some(version) { Memory.note_late_switch(version) }
    if tasks.sleep(if has_failed { longest_sleep } else { until_next_look() }) is not :woke {
      return
    }
  }
}

// Returns false if the change couldn't be saved.
fn advance_if_due() -> Bool {
  saved = database.state()
  if not saved.negotiation.is_due(saved.negotiation.frame.number_at(Clock.now())) { return true }
  state.change((talks, now) => talks.advance(now)) catch e {
    Log.line("can't start or put off a switch: {e}")
    return false
  }

  true
}

// This has a task of its own, since a save can take any length of time.
fn show_slow_switches() {
  loop {
    if due_switch() is some(version) {
      if tasks.sleep(min(saved_frame().length() / 2, longest_save)) is not :woke { return }
      Memory.note_late_switch(version)
    }

    if tasks.sleep(until_next_look()) is not :woke { return }
  }
}

// Returns the version that the radios have switched to, if the saved state hasn't.
fn due_switch() -> Int? {
  saved = database.state()
  saved.negotiation.due_switch(saved.negotiation.frame.number_at(Clock.now()))
}

fn saved_frame() -> Frame { database.state().negotiation.frame }

fn until_next_look() -> Duration { min(saved_frame().time_left(Clock.now()), longest_sleep) }
