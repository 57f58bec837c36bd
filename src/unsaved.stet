// How the node runs while it can't save. The radios make an agreed switch on time whether or not
// the node has saved it, and the node may start with a disk that takes no writes. So it has to know
// of both in memory, which a restart forgets.
import tasks
import ./frame { FrameNumber }
import ./negotiation { Negotiation, Stale }
import ./network { Station }
import ./news
import ./state { database }

pub shared port Unsaved = UnsavedState {
  start,
  forget_start,
  late_switch,
  note_late_switch,
  has_failed,
  note_failure,
  forget_failure,
}

pub type UnsavedState {
  started_at: Moment?,  // When the node started, until a change has been saved since.

  // The last version whose switch wasn't saved in time. It stays if the clock is set back.
  late_version: Int? = none,

  // Whether the timer has failed to save since `watch_switches` last looked.
  has_failed_save: Bool = false,
}

pub fn new(started_at: Moment) -> UnsavedState { UnsavedState { started_at } }

// ## The start

pub fn UnsavedState.start(self) -> Moment? { @started_at }

pub fn UnsavedState.forget_start(edit self) { @started_at = none }

// A change has to see the start, or it could count the downtime toward a silence. But the start
// alone isn't worth a write, which would fail a request that changes nothing if the disk is full.
pub type NotedStart { counts_before: Map<Station, FrameNumber>, noted: Negotiation }

pub fn note_start(edit talks: Negotiation, start: Moment) -> NotedStart {
  counts_before = copy talks.silence.owing_since
  talks.note_start(talks.frame.number_at(start))
  NotedStart { counts_before, noted: talks }
}

// Takes the start out again if nothing else has changed since, and returns whether it's kept.
pub fn NotedStart.keep_if_changed(self, edit talks: Negotiation) -> Bool {
  has_changed = talks != @noted
  if not has_changed { talks.undo_start(@counts_before) }
  has_changed
}

// ## A late switch

// A switch that's saved this soon is shown together with the offer that follows it.
const longest_save = 250ms

const failure = tasks.Notify.new()

pub fn UnsavedState.late_switch(self) -> Int? { @late_version }

fn UnsavedState.note_late_switch(edit self, version: Int) {
  if @late_version == version { return }
  @late_version = version
  news.signal.wake_all()
}

fn UnsavedState.has_failed(self) -> Bool { @has_failed_save }

pub fn UnsavedState.note_failure(edit self) {
  @has_failed_save = true
  failure.wake_all()
}

fn UnsavedState.forget_failure(edit self) { @has_failed_save = false }

// Notes each switch whose save has failed or is slow, until it's canceled. This isn't the timer's
// job, since a save can hold that up for any length of time.
pub fn watch_switches() {
  frame = database.state().negotiation.frame
  loop {
    if due_switch() is some(version) {
      if not sleep_until_failure(min(frame.length() / 2, longest_save)) { return }
      Unsaved.note_late_switch(version)
    }

    Unsaved.forget_failure()
    if not sleep_until_failure(frame.until_next_look(Clock.now())) { return }
  }
}

fn due_switch() -> Int? {
  saved = database.state()
  saved.negotiation.due_switch(saved.negotiation.frame.number_at(Clock.now()))
}

// Returns false if it's canceled.
fn sleep_until_failure(longest: Duration) -> Bool {
  _ = failure.wait_until(longest, () => Unsaved.has_failed())
  not tasks.is_canceled()
}

// Whether the saved negotiation is behind the radios, which have made its switch.
pub fn is_behind(talks: Negotiation) -> Bool {
  talks.next is some(next) and next.version == Unsaved.late_switch()
}

// The version before a late switch is gone, though the saved negotiation still has it running.
pub fn refuse_if_replaced(version: Int) {
  if Unsaved.late_switch() is some(late) and version < late { fail Stale {} }
}
