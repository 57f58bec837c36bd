// Brings a schedule to what each station wants, by small changes. It goes by single stations, and
// knows nothing of routes or priority.
import ./board { Board }
import ./network { Station, station_count }
import ./schedule { fits_frame, Schedule, Slot }

// Returns a schedule in which each station has all that it wants, if small changes lead to one.
pub fn meet_needs(take board: Board, start: Schedule, take on_air: Set<Station>) -> Schedule? {
  proved require fits_frame(start, board.slot_count)
  claim if result is some(schedule) { fits_frame(schedule, old board.slot_count) }

  board.on_air = on_air
  adjusted = adjust(board, start)
  if adjusted.short_stations().is_empty() { adjusted.schedule } else { none }
}

// Releases what's spare or clashes, and then fills up the stations that are short, as far as it
// can.
pub fn adjust(take board: Board, start: Schedule) -> Board {
  proved require fits_frame(start, board.slot_count)
  claim result.slot_count == old board.slot_count

  board.give_all(start)
  for station in 0..station_count { release_surplus(edit board, station) }
  release_clashes(edit board, start)
  fill(edit board, start)
  board
}

fn is_changed(board: Board, start: Schedule, station: Station) -> Bool {
  board.schedule.slots[station] != start.slots[station]
}

// Slots that clash go first, and then the latest in the frame.
fn release_surplus(edit board: Board, station: Station) {
  if board.held(station) <= board.wants[station] { return }
  ranked =
    board.schedule.slots[station].keys().sorted_by(slot => (board.clash_count(station, slot), slot))
  for slot in ranked[board.wants[station]..] { board.release(station, slot) }
}

fn release_clashes(edit board: Board, start: Schedule) {
  while next_to_yield(board, start) is some(station) {
    for slot in clashing_slots(board, station) { board.release(station, slot) }
  }
}

fn clashing_slots(board: Board, station: Station) -> List<Slot> {
  board.schedule.slots[station].keys().filter(slot => board.clash_count(station, slot) > 0)
}

// Chooses who gives way in a clash. It's best if that station has room to move to, then if it has
// to acknowledge a change anyway, and then if it ends the most clashes.
fn next_to_yield(board: Board, start: Schedule) -> Station? {
  var candidates = List<(Bool, Bool, Int, Station)>()
  for station in 0..station_count {
    slots = clashing_slots(board, station)
    if slots.is_empty() or board.fixed.has(station) { continue }
    has_room = board.free_counts[station] >= slots.size
    clashes = slots.sum(slot => board.clash_count(station, slot))
    candidates.push((has_room, is_changed(board, start, station), clashes, station))
  }

  (_, _, _, station) = try candidates.max()
  station
}

// Hands out one slot at a time, each to the station with the lowest fraction of what it wants. This
// ends, since each step raises one fraction, and leaves any that it lowers above where that was.
fn fill(edit board: Board, start: Schedule) {
  proved require fits_frame(start, board.slot_count)

  var has_progressed = true
  while has_progressed {
    has_progressed = false
    var short = board.short_stations()
    while short.find_min_by(at => board.fraction(at, board.held(at))) is some(position) {
      station = short[position]
      has_gained = take_slot(edit board, start, station)
      if has_gained { has_progressed = true }
      if not has_gained or not board.is_short(station) { _ = short.remove(position) }
    }
  }
}

// Gives the station a free slot, or else a rival's, even if that rival has nowhere to move to.
fn take_slot(edit board: Board, start: Schedule, station: Station) -> Bool {
  proved require fits_frame(start, board.slot_count)

  slot = free_slot(board, start, station)
    else cheapest_used_slot(board, start, station)
    else return false

  // These rivals have the same slot, so they're far apart, and one's move can't block another's.
  for rival in board.holders_near(station, slot) {
    if free_slot(board, start, rival) is some(other) { board.give(rival, other) }
    board.release(rival, slot)
  }

  board.give(station, slot)
  true
}

// A station gets its own slot back if it can. Otherwise it gets the earliest, which packs the frame
// and reuses the slots of stations that are far away.
fn free_slot(board: Board, start: Schedule, station: Station) -> Slot? {
  earliest = try board.first_free(station)
  for slot in start.slots[station] {
    if board.is_free(station, slot) { return slot }
  }

  earliest
}

// What it takes to clear a slot of a station's rivals.
data Cost {
  is_possible: Bool = true,
  losers: Int = 0,             // Rivals that have no free slot to move to.
  lowest_fraction: F64 = 1.0,  // The least that any of those is left with.
  newly_changed: Int = 0,      // Rivals that wouldn't otherwise have to acknowledge.
}

// Finds a slot to clear for the station. Each rival in it has to be able to move, or else to lose
// it and still have a larger fraction than the station has now.
fn cheapest_used_slot(board: Board, start: Schedule, station: Station) -> Slot? {
  own_fraction = board.fraction(station, board.held(station))
  var costs = List.filled(board.slot_count, Cost {})
  for slot in board.schedule.slots[station] { costs[slot].is_possible = false }

  for rival in board.rivals[station] {
    if board.held(rival) == 0 { continue }
    fraction_left = board.fraction(rival, board.held(rival) - 1)
    is_newly_changed = not is_changed(board, start, rival)
    is_fixed = board.fixed.has(rival)
    for slot in board.schedule.slots[rival] {
      edit cost = costs[slot]
      if is_fixed { cost.is_possible = false }
      if is_newly_changed { cost.newly_changed += 1 }
      if board.free_counts[rival] > 0 { continue }
      cost.losers += 1
      cost.lowest_fraction = min(cost.lowest_fraction, fraction_left)
      if fraction_left <= own_fraction { cost.is_possible = false }
    }
  }

  cheapest = try costs.find_min_by(cost => {
    (not cost.is_possible, cost.losers, -cost.lowest_fraction, cost.newly_changed)
  })

  if costs[cheapest].is_possible { Slot(cheapest) } else { none }
}
