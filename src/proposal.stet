// A schedule that's on its way. It's an offer until it's agreed.
import ./frame { FrameNumber }
import ./network { Station, station_count }
import ./schedule { Schedule }

pub const offer_notice = 4  // An offer is for this many frames ahead.
const agreement_notice = 2  // This leaves at least one whole frame to hear that it's agreed.

pub data Proposal {
  version: Int,
  schedule: Schedule,
  from: FrameNumber,
  acknowledged: Set<Station> = Set(),
  is_agreed: Bool = false,
}

pub fn Proposal.waiting_for(self, running: Schedule) -> Set<Station> {
  running.changed_by(@schedule).difference(@acknowledged)
}

// An offer that's put off is never again as far ahead as when it was made.
pub fn Proposal.is_past_first_frame(self, now: FrameNumber) -> Bool { @from < now + offer_notice }

// This can only happen if the clock has been set back.
pub fn Proposal.is_too_far_ahead(self, now: FrameNumber) -> Bool { @from > now + offer_notice }

// Whether the offer is too late for its frame, and a station that has acknowledged it would stop
// using a slot then. Other offers keep their frame, which saves a write and news in each frame.
pub fn Proposal.must_be_put_off(self, running: Schedule, now: FrameNumber) -> Bool {
  not @is_agreed
    and @from < now + agreement_notice
    and @acknowledged.any(station => not @schedule.slots[station].has_all(running.slots[station]))
}

pub fn Proposal.put_off_if_late(edit self, running: Schedule, now: FrameNumber) {
  if @must_be_put_off(running, now) { @from = now + agreement_notice }
}

// A late acknowledgment puts the switch off, so that the others have time to hear of it.
pub fn Proposal.agreed_if_complete(take self, running: Schedule, now: FrameNumber) -> Proposal {
  claim identical(result, Proposal { ..old self, is_agreed: result.is_agreed, from: result.from })
  claim result.from >= old @from
  claim if result.is_agreed and not old @is_agreed {
    result.from > now + 1 and every station in 0..station_count {
      running.slots[station] == result.schedule.slots[station] or result.acknowledged.has(station)
    }
  }

  claim result.is_agreed or any station in 0..station_count {
    running.slots[station] != result.schedule.slots[station]
      and not result.acknowledged.has(station)
  }

  waiting = @waiting_for(running)
  for station in 0..station_count {
    if waiting.has(station) { return self }
  }

  Proposal { ..self, is_agreed: true, from: max(@from, now + agreement_notice) }
}
