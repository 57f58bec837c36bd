// Which stations have stopped answering offers.
import ./frame { FrameNumber }
import ./network { Station }

const patience = 8  // How many whole frames a station may owe an acknowledgment.

pub data Silence {
  stations: Set<Station> = Set(),

  // For each station that's waited for, the frame in which the wait began.
  owing_since: Map<Station, FrameNumber> = Map(),

  // The frame in which a silence first ended, if one has since the last plan.
  ended_in: FrameNumber? = none,
}

// After a plan, starts a count for each station that's newly waited for, and drops the others. A
// count that began in the future, by a clock that has been set back, starts again.
pub fn Silence.count(edit self, waiting: Set<Station>, now: FrameNumber) {
  @owing_since = Map.of(waiting.keys(), at => (at, min(@owing_since.get(at) else now, now)))
  @ended_in = none
}

// Leaves the frames before this one out of every count.
pub fn Silence.count_from(edit self, start: FrameNumber) {
  @owing_since = Map.of(@owing_since.entry_list(), entry => (entry.key, max(entry.value, start)))
}

// Returns the silent stations, with those of `waiting` whose time has run out.
pub fn Silence.with_overdue(self, waiting: Set<Station>, now: FrameNumber) -> Set<Station> {
  @stations.union(waiting.filter(station => @is_overdue(station, now)))
}

// The frame in which the wait began isn't a whole one.
fn Silence.is_overdue(self, station: Station, now: FrameNumber) -> Bool {
  @owing_since.get(station) is some(since) and now - since > patience
}

// Ends the station's silence and its count.
pub fn Silence.end(edit self, station: Station, now: FrameNumber) {
  if @stations.swap_remove(station) and @ended_in is none { @ended_in = now }
  @owing_since.swap_remove(station)
}

// Whether it's time to plan again, for an offer that waits for these stations.
pub fn Silence.is_due(self, waiting: Set<Station>, now: FrameNumber) -> Bool {
  // A station that's back mustn't be held up by the rest. But a new version at once would make
  // their acknowledgments stale, and a group that came back together would take a switch each.
  if @ended_in is some(frame) and frame != now and waiting.has_any(@stations) { return true }

  // A count has to be started if an older build saved the offer, or the clock has been set back.
  waiting.difference(@stations).any(at => {
    has_begun = @owing_since.get(at) is some(since) and since <= now
    @is_overdue(at, now) or not has_begun
  })
}
