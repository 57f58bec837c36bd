// Which stations have stopped answering offers.
import ./frame { FrameNumber }
import ./network { Station }

const patience = 8  // How many whole frames a station may owe an acknowledgment.

pub data Silence {
  stations: Set<Station> = Set(),

  // For each station that's waited for, the frame in which the wait began.
  owing_since: Map<Station, FrameNumber> = Map(),
}

// Starts a count for each station that's newly waited for, and drops those that no longer are. A
// count that began in the future, by a clock that has been set back, starts again.
pub fn Silence.count(edit self, waiting: Set<Station>, now: FrameNumber) {
  @owing_since = Map.of(waiting.keys(), at => (at, min(@owing_since.get(at) else now, now)))
}

pub fn Silence.add_overdue(edit self, waiting: Set<Station>, now: FrameNumber) {
  @stations.add_all(waiting.filter(station => @is_overdue(station, now)))
}

// The frame in which the wait began isn't a whole one.
fn Silence.is_overdue(self, station: Station, now: FrameNumber) -> Bool {
  @owing_since.get(station) is some(since) and now - since > patience
}

// Ends the station's silence and its count.
pub fn Silence.clear(edit self, station: Station) {
  @stations.swap_remove(station)
  @owing_since.swap_remove(station)
}

// Whether a station is about to become silent. An offer that an older build saved has no counts,
// and is due until they've been started.
pub fn Silence.is_due(self, waiting: Set<Station>, now: FrameNumber) -> Bool {
  waiting.difference(@stations).any(at => @is_overdue(at, now) or not @owing_since.has(at))
}
