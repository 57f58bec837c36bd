// A schedule that's being planned, with the counts that make each step of the planner quick.
import ./network { Network, Station, station_count }
import ./schedule { fits_frame, Schedule, Slot, SlotCount }
import ./traffic

pub type Board {
  pub readonly slot_count: SlotCount,
  pub readonly rivals: List<List<Station>>,
  pub readonly wants: List<Size>,
  pub readonly schedule: Schedule = Schedule {},
  pub on_air: Set<Station> = Set(),          // Those with a slot in use. The rest are newcomers.
  pub readonly fixed: Set<Station> = Set(),  // Those whose slots can't be changed.

  // For each station and slot, how many of the station and its rivals have that slot.
  users: List<List<Size>>,
  // For each station, how many slots have no users.
  pub readonly free_counts: List<Size>,
}
  claim fits_frame(@schedule, @slot_count)
  claim every counts in @users { counts.size == @slot_count }

// Returns a board on which nobody has a slot.
pub fn Board.new(network: Network, slot_count: SlotCount) -> Board {
  needs = traffic.needs(network)
  Board {
    slot_count,
    rivals: network.rivals().map(rivals => rivals.keys()),
    // A relay that hasn't reported gets no slots, or every schedule would wait for it to answer.
    wants: List.filled_by(station_count, at => if network.reports.has(at) { needs[at] } else { 0 }),
    users: List.filled(station_count, List.filled(slot_count, Size(0))),
    free_counts: List.filled(station_count, Size(slot_count)),
  }
}

// A fixed station wants just the slots that it has, so it's never short, and has none to spare.
pub fn Board.fix(edit self, station: Station, held: Size) {
  @fixed.add(station)
  @wants[station] = held
}

// Has each station want as many slots as it has in the schedule.
pub fn Board.want_as_in(edit self, schedule: Schedule) {
  @wants = schedule.slots.map(slots => Size(slots.size))
}

pub fn Board.give(edit self, station: Station, slot: Slot) {
  require not @schedule.slots[station].has(slot)
  proved require slot < @slot_count

  @schedule.slots[station].add(slot)
  @count_users(station, slot, 1)
}

pub fn Board.give_all(edit self, schedule: Schedule) {
  proved require fits_frame(schedule, @slot_count)

  for station in 0..station_count {
    for slot in schedule.slots[station] { @give(station, slot) }
  }
}

pub fn Board.release(edit self, station: Station, slot: Slot) {
  require @schedule.slots[station].has(slot)

  @schedule.slots[station].swap_remove(slot)
  @count_users(station, slot, -1)
}

fn Board.count_users(edit self, station: Station, slot: Slot, change: Int) {
  for affected in @rivals[station] + [station] {
    edit users = @users[affected][slot]
    if users == 0 { @free_counts[affected] -= 1 }
    users += change
    if users == 0 { @free_counts[affected] += 1 }
  }
}

pub fn Board.held(self, station: Station) -> Size { @schedule.slots[station].size }

pub fn Board.is_short(self, station: Station) -> Bool { @held(station) < @wants[station] }

pub fn Board.short_stations(self) -> List<Station> {
  List.filled_by(station_count, at => Station(at)).filter(station => @is_short(station))
}

// The part of what it wants that a station would have with `count` slots. The numbers are small
// enough that two of these compare as the exact ratios would. Going off the air counts as less
// than nothing, so that a station's last slot comes before a newcomer's first.
pub fn Board.fraction(self, station: Station, count: Int) -> F64 {
  if count == 0 and @on_air.has(station) { -1.0 } else { F64(count) / F64(@wants[station]) }
}

pub fn Board.is_free(self, station: Station, slot: Slot) -> Bool { @users[station][slot] == 0 }

pub fn Board.first_free(self, station: Station) -> Slot? {
  if @free_counts[station] == 0 { return none }
  Slot(@users[station].find(0) else panic("free_counts is in step with users"))
}

// Of the station's free slots, returns the earliest that has the fewest users on another board.
pub fn Board.least_used_free(self, station: Station, other: Board) -> Slot {
  claim result < @slot_count

  (users, other_users) = (@users[station], other.users[station])
  var best = @first_free(station) else panic("the station has a free slot")
  for slot in best..@slot_count {
    if other_users[best] == 0 { break }
    if users[slot] == 0 and other_users[slot] < other_users[best] { best = slot }
  }

  best
}

// Returns the station's rivals that have this slot.
pub fn Board.holders_near(self, station: Station, slot: Slot) -> List<Station> {
  @rivals[station].filter(rival => @schedule.slots[rival].has(slot))
}

// How many rivals also have this slot of the station's.
pub fn Board.clash_count(self, station: Station, slot: Slot) -> Int { @users[station][slot] - 1 }
