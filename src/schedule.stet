// Which slots of the frame each station transmits in, and where stations clash.
import ./network { max_slots, Network, Station, station_count }

pub type Slot = Int where 0 <= it < max_slots
pub type SlotCount = Int where 1 <= it <= max_slots

pub data Schedule { slots: List<Set<Slot>> = List.filled(station_count, Set<Slot>()) }
  where slots.size == station_count

pub spec fn fits_frame(schedule: Schedule, slot_count: Int) -> Bool {
  every station in 0..station_count {
    every slot in schedule.slots[station] { slot < slot_count }
  }
}

pub spec fn is_clash_free(network: Network, schedule: Schedule) -> Bool {
  every a in 0..station_count {
    every b in 0..station_count {
      every slot in 0..max_slots {
        if schedule.slots[a].has(slot) and schedule.slots[b].has(slot) {
          not network.within_two_hops(a, b)
        }
      }
    }
  }
}

// Returns the slots that each station shares with another within two hops of it.
pub fn Schedule.clashes(self, network: Network) -> Schedule {
  claim every a in 0..station_count {
    every slot in 0..max_slots {
      result.slots[a].has(slot)
        == (@slots[a].has(slot)
          and any b in 0..station_count { network.within_two_hops(a, b) and @slots[b].has(slot) })
    }
  }

  rivals = network.rivals()
  Schedule { slots: List.filled_by(station_count, a => @shared_with(a, rivals[a])) }
}

fn Schedule.shared_with(self, station: Station, others: Set<Station>) -> Set<Slot> {
  claim every slot in 0..max_slots {
    result.has(slot)
      == (@slots[station].has(slot)
        and any other in 0..station_count { others.has(other) and @slots[other].has(slot) })
  }

  var shared = Set<Slot>()
  for other in 0..station_count {
    invariant every slot in 0..max_slots {
      shared.has(slot)
        == (@slots[station].has(slot)
          and any earlier in 0..other { others.has(earlier) and @slots[earlier].has(slot) })
    }

    if others.has(other) { shared.add_all(@slots[station].intersection(@slots[other])) }
  }

  shared
}

pub fn Schedule.has_clash(self, network: Network) -> Bool {
  claim result == not is_clash_free(network, self)

  clashing = @clashes(network)
  for station in 0..station_count {
    for slot in 0..max_slots {
      if clashing.slots[station].has(slot) { return true }
    }
  }

  false
}

pub spec fn is_clash_free_among(network: Network, schedule: Schedule, group: Set<Station>) -> Bool {
  opaque
  every a in group {
    every b in group {
      every slot in 0..max_slots {
        if schedule.slots[a].has(slot) and schedule.slots[b].has(slot) {
          not network.within_two_hops(a, b)
        }
      }
    }
  }
}

pub proof fn same_links_same_clashes(
  one: Network,
  other: Network,
  schedule: Schedule,
  group: Set<Station>,
) {
  require every a in 0..station_count {
    every b in 0..station_count { one.has_link(a, b) == other.has_link(a, b) }
  }

  claim is_clash_free(one, schedule) == is_clash_free(other, schedule)
  claim is_clash_free_among(one, schedule, group) == is_clash_free_among(other, schedule, group)
}

pub fn Schedule.has_clash_among(self, network: Network, group: Set<Station>) -> Bool {
  claim result == not is_clash_free_among(network, self, group)

  @only(group).has_clash(network)
}

// Returns the stations whose slots are different in `next`.
pub fn Schedule.changed_by(self, next: Schedule) -> Set<Station> {
  claim every station in 0..station_count {
    result.has(station) == (@slots[station] != next.slots[station])
  }

  var changed = Set<Station>()
  for station in 0..station_count {
    if @slots[station] != next.slots[station] { changed.add(station) }
  }

  changed
}

// Returns the schedule with nobody else in it.
pub fn Schedule.only(self, stations: Set<Station>) -> Schedule {
  claim every station in 0..station_count {
    every slot in 0..max_slots {
      result.slots[station].has(slot) == (stations.has(station) and @slots[station].has(slot))
    }
  }

  Schedule {
    slots: List.filled_by(station_count, at => if stations.has(at) { @slots[at] } else { Set() }),
  }
}

// Returns the stations that have a slot.
pub fn Schedule.on_air(self) -> Set<Station> { Schedule {}.changed_by(self) }
