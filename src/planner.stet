// Plans a schedule that meets the stations' needs, by making small changes to the running one.
// It's greedy, since finding the smallest change, or the fullest frame, is NP-hard.
import ./board { Board }
import ./network { Network, Station, station_count }
import ./schedule { is_clash_free, Schedule, Slot, SlotCount }

// Planning again from the result, for the same network, changes nothing. The negotiation relies on
// that to come to rest.
pub fn plan(network: Network, slot_count: SlotCount, running: Schedule) -> Schedule {
  claim is_clash_free(network, result)

  planned = adjust(Board(network, slot_count), running).schedule
  if planned.has_clash(network) { panic("the planner left a clash") }
  planned
}

fn adjust(take board: Board, running: Schedule) -> Board {
  for station in 0..station_count {
    for slot in running.slots[station] { board.give(station, slot) }
  }

  for station in 0..station_count { release_surplus(edit board, station) }
  release_clashes(edit board, running)
  fill(edit board, running)
  board
}

fn is_changed(board: Board, running: Schedule, station: Station) -> Bool {
  board.schedule.slots[station] != running.slots[station]
}

// Slots that clash go first, and then the latest in the frame.
fn release_surplus(edit board: Board, station: Station) {
  if board.held(station) <= board.wants[station] { return }
  ranked =
    board.schedule.slots[station].keys().sorted_by(slot => (board.clash_count(station, slot), slot))
  for slot in ranked[board.wants[station]..] { board.release(station, slot) }
}

fn release_clashes(edit board: Board, running: Schedule) {
  while next_to_yield(board, running) is some(station) {
    for slot in clashing_slots(board, station) { board.release(station, slot) }
  }
}

fn clashing_slots(board: Board, station: Station) -> List<Slot> {
  board.schedule.slots[station].keys().filter(slot => board.clash_count(station, slot) > 0)
}

// Chooses who gives way in a clash. It's best if that station has room to move to, then if it has
// to acknowledge a change anyway, and then if it ends the most clashes.
fn next_to_yield(board: Board, running: Schedule) -> Station? {
  var candidates = List<(Bool, Bool, Int, Station)>()
  for station in 0..station_count {
    slots = clashing_slots(board, station)
    if slots.is_empty() { continue }
    has_room = board.free_counts[station] >= slots.size
    clashes = slots.sum(slot => board.clash_count(station, slot))
    candidates.push((has_room, is_changed(board, running, station), clashes, station))
  }

  (_, _, _, station) = try candidates.max()
  station
}

// Hands out one slot at a time, each to the station that has the least of what it wants.
fn fill(edit board: Board, running: Schedule) {
  var short = List.filled_by(station_count, at => Station(at)).filter(at => board.is_short(at))
  while short.find_min_by(at => board.share(at, board.held(at))) is some(position) {
    station = short[position]
    has_gained = gain_slot(edit board, running, station)
    if not has_gained or not board.is_short(station) { _ = short.remove(position) }
  }
}

fn gain_slot(edit board: Board, running: Schedule, station: Station) -> Bool {
  slot = free_slot(board, running, station) else return false
  board.give(station, slot)
  true
}

// A station gets its own slot back if it can. Otherwise it gets the earliest, which packs the frame
// and reuses the slots of stations that are far away.
fn free_slot(board: Board, running: Schedule, station: Station) -> Slot? {
  earliest = try board.first_free(station)
  for slot in running.slots[station] {
    if board.is_free(station, slot) { return slot }
  }

  earliest
}
