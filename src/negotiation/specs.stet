// The terms that the negotiation's claims use. They never run. They repeat the code on purpose, so
// that a slip in one of its helpers isn't in its claim too.
part of negotiation

spec fn keeps_agreement(before: Negotiation, after: Negotiation) -> Bool {
  if before.next is some(was) and was.is_agreed { after.next == before.next }
}

spec fn adds_no_acknowledgment(before: Negotiation, after: Negotiation) -> Bool {
  every station in 0..station_count {
    if after.has_acknowledgment(station) {
      before.has_acknowledgment(station) and after.last_version == before.last_version
    }
  }
}

spec fn keeps_acknowledgments(before: Negotiation, after: Negotiation) -> Bool {
  if before.next is some(was) and after.next is some(next) and next.version == was.version {
    every station in was.acknowledged { next.acknowledged.has(station) }
  }
}

spec fn Negotiation.has_acknowledgment(self, station: Station) -> Bool {
  @next is some(next) and next.acknowledged.has(station)
}

// A version always means the same slots, and its frame is never brought forward.
spec fn keeps_its_word(before: Negotiation, after: Negotiation) -> Bool {
  after.last_version >= before.last_version
    and if after.next is some(next) {
      if before.next is some(was) and was.version == next.version {
        next.schedule == was.schedule and next.from >= was.from
      } else {
        next.version > before.last_version and not next.is_agreed
      }
    }
}

// An offer has no clash when it's made, and gains none up to and including the step that agrees it.
pub spec fn issues_no_clash(before: Negotiation, after: Negotiation) -> Bool {
  if after.next is some(next) {
    is_clash_free(after.network, next.schedule)
      or (before.next is some(was)
        and was.version == next.version
        and (was.is_agreed or not is_clash_free(before.network, was.schedule)))
  }
}

// An offer that waits for nobody, and yet isn't agreed, would never start.
spec fn Negotiation.is_stuck(self) -> Bool {
  @next is some(next) and not next.is_agreed and every station in 0..station_count {
    @running.slots[station] == next.schedule.slots[station] or next.acknowledged.has(station)
  }
}

// A clash in the running schedule, with nothing on its way and no hold to end, would last for good.
spec fn Negotiation.ignores_clash(self) -> Bool {
  @next is none and not @is_hold_requested and not is_clash_free(@network, @running)
}

// Nothing new is offered, and nobody becomes silent.
spec fn stays_still(before: Negotiation, after: Negotiation) -> Bool {
  after.last_version == before.last_version
    and (before.next is not none or after.next is none)
    and every station in after.silence.stations { before.silence.stations.has(station) }
}

// Whoever was silent still is, apart from the station that a change is for.
spec fn keeps_silences(before: Negotiation, after: Negotiation, subject: Station?) -> Bool {
  every station in before.silence.stations {
    station == subject or after.silence.stations.has(station)
  }
}

// A clash waits for a silent station, though no two silent stations clash with each other.
spec fn Negotiation.blocks_repair(self) -> Bool {
  @next is some(next)
    and not is_clash_free(@network, @running)
    and is_clash_free_among(@network, @running, @silence.stations)
    and any station in @silence.stations { next.schedule.slots[station] != @running.slots[station] }
}

// That's only allowed until the plan that follows a station's return.
spec fn Negotiation.leaves_repair_blocked(self) -> Bool {
  @blocks_repair() and @silence.ended_in is none
}

// When an offer becomes agreed, a whole frame is still to pass before its switch, in which the
// radios can hear of it. This doesn't name `agreement_notice`, so that a change to that is caught.
spec fn gives_notice(before: Negotiation, after: Negotiation, now: FrameNumber) -> Bool {
  if after.next is some(next) and next.is_agreed {
    (before.next is some(was) and was.is_agreed and was.version == next.version)
      or next.from > now + 1
  }
}

// A firm offer's acknowledgments can't go stale, unless it's withdrawn.
spec fn spares_offer(before: Negotiation, after: Negotiation, now: FrameNumber) -> Bool {
  if before.has_firm_offer(after.network, after.silence.stations, now) {
    after.next == before.next or after.next is none
  }
}

// An offer is firm after its first frame, unless it has come to clash or waits for a silent
// station. Only in its first frame is an offer 4 frames ahead.
spec fn Negotiation.has_firm_offer(
  self,
  network: Network,
  silent: Set<Station>,
  now: FrameNumber,
) -> Bool {
  @next is some(offer)
    and offer.from < now + 4
    and is_clash_free(network, offer.schedule)
    and every at in silent { offer.schedule.slots[at] == @running.slots[at] }
}

// From an offer's frame on, a radio that has acknowledged it stays off the slots that it's giving
// up. So while the offer is open, that frame has to stay far enough away to hear more before it.
spec fn Negotiation.keeps_radios_on_air(self, now: FrameNumber) -> Bool {
  if @next is some(next) and not next.is_agreed and next.from <= now + 1 {
    every station in next.acknowledged {
      every slot in @running.slots[station] { next.schedule.slots[station].has(slot) }
    }
  }
}

spec fn keeps_other_reports(before: Network, after: Network, station: Station) -> Bool {
  every other in 0..station_count {
    other == station or after.reports.get(other) == before.reports.get(other)
  }
}

spec fn is_same_for_others(before: Schedule, after: Schedule, station: Station) -> Bool {
  every other in 0..station_count {
    other == station or after.slots[other] == before.slots[other]
  }
}

spec fn have_same_links(one: Network, other: Network) -> Bool {
  every a in 0..station_count {
    every b in 0..station_count { one.has_link(a, b) == other.has_link(a, b) }
  }
}

// There's a clash, and it isn't between two silent stations.
spec fn can_repair_around(network: Network, running: Schedule, silent: Set<Station>) -> Bool {
  not is_clash_free(network, running) and is_clash_free_among(network, running, silent)
}
