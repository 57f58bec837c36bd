// What every change to the saved negotiation has to keep to, whichever code makes it. These only
// compare the state before with the state after. They call none of the negotiation's helpers, or a
// slip in one of those would be in its rule too.
import ./negotiation { Negotiation }
import ./network { post, Station, station_count }
import ./schedule { Schedule }

pub fn keeps_frame(before: Negotiation, after: Negotiation) -> Bool {
  after.frame == before.frame
    or (before.last_version == 0 and every station in 0..station_count {
      station == post or not before.network.reports.has(station)
    })
}

pub fn keeps_slots(before: Negotiation, after: Negotiation, time: Moment) -> Bool {
  is_switch(before, after, time)
    or (after.running_version == before.running_version
      and only_frees_retired(before.running, after.running, after))
}

pub fn keeps_agreement(before: Negotiation, after: Negotiation, time: Moment) -> Bool {
  was = before.next else return true
  if not was.is_agreed or is_switch(before, after, time) { return true }
  after.next is some(next)
    and next.is_agreed
    and next.version == was.version
    and next.from == was.from
}

// A version keeps its slots and its acknowledgments, and its frame is never brought forward. A new
// one has a number that was never used, and starts with nobody's acknowledgment.
pub fn keeps_versions(before: Negotiation, after: Negotiation) -> Bool {
  if after.last_version < before.last_version { return false }
  next = after.next else return true
  if before.next is some(was) and was.version == next.version {
    only_frees_retired(was.schedule, next.schedule, after)
      and next.from >= was.from
      and next.acknowledged.has_all(was.acknowledged)
  } else {
    next.version > before.last_version and next.acknowledged.is_empty() and not next.is_agreed
  }
}

// When a switch is agreed, it's more than a frame's length away.
pub fn gives_notice(before: Negotiation, after: Negotiation, time: Moment) -> Bool {
  next = after.next else return true
  was_agreed = before.next is some(was) and was.is_agreed and was.version == next.version
  was_agreed or not next.is_agreed or start_ms(after, next.from) - time.ms() > start_ms(after, 1)
}

// A held schedule keeps its slots, and for as long as the hold lasts, nothing is offered and nobody
// becomes silent.
pub fn keeps_hold(before: Negotiation, after: Negotiation) -> Bool {
  if not before.is_hold_requested or before.next is not none { return true }
  only_frees_retired(before.running, after.running, after)
    and (not after.is_hold_requested
      or (after.next is none and before.silence.stations.has_all(after.silence.stations)))
}

// One change reports, acknowledges or retires for one station at most.
pub fn concerns_one_station(before: Negotiation, after: Negotiation, time: Moment) -> Bool {
  has_switched = is_switch(before, after, time)
  var subject: Station? = none
  for station in 0..station_count {
    invariant if subject is some(first) {
      first < station and concerns(before, after, has_switched, first)
    }

    if not concerns(before, after, has_switched, station) { continue }
    if subject is not none { return false }
    subject = station
  }

  true
}

fn concerns(before: Negotiation, after: Negotiation, has_switched: Bool, station: Station) -> Bool {
  if after.network.reports.get(station) != before.network.reports.get(station) { return true }
  if not has_switched and after.running.slots[station] != before.running.slots[station] {
    return true
  }

  before.next is some(was)
    and after.next is some(next)
    and next.version == was.version
    and (next.schedule.slots[station] != was.schedule.slots[station]
      or next.acknowledged.has(station) != was.acknowledged.has(station))
}

// Whether the change starts the agreed schedule, once its frame has begun, and with the
// acknowledgment of each station that it changes.
fn is_switch(before: Negotiation, after: Negotiation, time: Moment) -> Bool {
  was = before.next else return false
  was.is_agreed
    and start_ms(before, was.from) <= time.ms()
    and after.running == was.schedule
    and after.running_version == was.version
    and every station in 0..station_count {
      after.running.slots[station] == before.running.slots[station] or was.acknowledged.has(station)
    }
}

fn only_frees_retired(earlier: Schedule, later: Schedule, talks: Negotiation) -> Bool {
  every station in 0..station_count {
    later.slots[station] == earlier.slots[station]
      or (later.slots[station].is_empty() and not talks.network.reports.has(station))
  }
}

// The Unix time at which a frame begins.
fn start_ms(talks: Negotiation, frame_number: Int) -> i128 {
  i128(frame_number) * (talks.frame.slot_count * talks.frame.slot_ms)
}
