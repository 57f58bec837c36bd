// Plans a schedule that meets the stations' needs, by making small changes to the running one. If
// it can't, it shares the frame by whole routes. It's greedy, since finding the smallest change, or
// the fullest frame, is NP-hard.
import ./board { Board }
import ./network { Network, Station, station_count }
import ./schedule { fits_frame, is_clash_free, Schedule, Slot, SlotCount }
import ./sharing { Sharing }
import ./traffic

// Planning again from the result, for the same network, changes nothing. The negotiation relies on
// that to come to rest. The `fixed` stations keep their slots, so they mustn't clash with each
// other.
pub fn plan(
  network: Network,
  slot_count: SlotCount,
  running: Schedule,
  fixed: Set<Station> = Set(),
) -> Schedule {
  proved require fits_frame(running, slot_count)
  claim fits_frame(result, slot_count)
  claim is_clash_free(network, result)
  claim every station in fixed { result.slots[station] == running.slots[station] }

  planned = improve(network, slot_count, running, running, fixed)
  if planned.has_clash(network) { panic("the planner left a clash") }
  if running.changed_by(planned).has_any(fixed) { panic("the planner moved a fixed station") }
  planned
}

// Whether planning from the offer would change it. A station that only has slots in the offer is
// still a newcomer.
pub fn can_improve(
  network: Network,
  slot_count: SlotCount,
  running: Schedule,
  offer: Schedule,
  fixed: Set<Station> = Set(),
) -> Bool {
  proved require fits_frame(offer, slot_count)

  improve(network, slot_count, offer, running, fixed) != offer
}

fn improve(
  network: Network,
  slot_count: SlotCount,
  start: Schedule,
  running: Schedule,
  fixed: Set<Station>,
) -> Schedule {
  proved require fits_frame(start, slot_count)
  claim fits_frame(result, slot_count)

  var empty = Board(network, slot_count)

  // If a fixed station is short, meeting the others' needs could give them slots that go unspent.
  is_fixed_short = fixed.any(station => {
    start.slots[station].size < empty.wants[station] and traffic.reaches_post(network, station)
  })

  for station in fixed { empty.fix(station, start.slots[station].size) }
  if is_fixed_short or is_overfull(network, empty) { return share(network, empty, start, running) }
  if meet_needs(empty, start, start.on_air()) is some(adjusted) { return adjusted }

  // Starting over moves many stations, so it's only worth it if that ends every shortfall.
  if meet_needs(empty, start.only(fixed), Set()) is some(afresh) { return afresh }

  // The next plan would start from the shared schedule, so it mustn't find more there.
  shared = share(network, empty, start, running)
  if shared == start { shared } else { meet_needs(empty, shared, shared.on_air()) else shared }
}

// A station and its neighbors are all within two hops of each other. If they want more than the
// whole frame, it's a waste of time to look for a way to meet every need.
fn is_overfull(network: Network, board: Board) -> Bool {
  any middle in 0..station_count {
    around = network.neighbors(middle).keys().filter(station => station != middle)
    board.wants[middle] + around.sum(station => board.wants[station]) > board.slot_count
  }
}

// Returns a schedule in which each station has all that it wants, if small changes lead to one.
fn meet_needs(take board: Board, start: Schedule, take on_air: Set<Station>) -> Schedule? {
  proved require fits_frame(start, board.slot_count)
  claim if result is some(schedule) { fits_frame(schedule, old board.slot_count) }

  board.on_air = on_air
  adjusted = adjust(board, start)
  if adjusted.short_stations().is_empty() { adjusted.schedule } else { none }
}

// A deal can move a station that ends up with as many slots as it had. So this also tries to reach
// the same numbers by small changes.
fn share(network: Network, empty: Board, start: Schedule, running: Schedule) -> Schedule {
  proved require fits_frame(start, empty.slot_count)
  claim fits_frame(result, empty.slot_count)

  sharing = Sharing(network, running, empty.fixed)
  dealt = deal_until_fair(network, empty, sharing, start, running)
  if dealt == start { return dealt }

  var board = copy empty
  board.want_as_in(dealt)
  nearer = meet_needs(board, start, Set()) else return dealt
  if start.changed_by(nearer).size >= start.changed_by(dealt).size { return dealt }
  deal_until_fair(network, empty, sharing, nearer, running)
}

// Deals the slots to whole routes, again and again until that makes the quotas no fairer. This
// ends, since the rank keeps rising.
fn deal_until_fair(
  network: Network,
  empty: Board,
  sharing: Sharing,
  start: Schedule,
  running: Schedule,
) -> Schedule {
  proved require fits_frame(start, empty.slot_count)
  claim fits_frame(result, empty.slot_count)

  has_clash = start.has_clash_among(network, sharing.served.union(empty.fixed))
  var dealt = if has_clash or sharing.trim(start) != start {
    sharing.deal(empty, start)
  } else {
    start
  }

  loop {
    best = share_leftovers(empty, sharing, dealt, running)
    dealt = sharing.deal(empty, best)
    if sharing.rank(dealt) <= sharing.rank(best) { return best }
  }
}

// Stations with broken routes share what the whole routes leave, in proportion to need.
fn share_leftovers(
  take board: Board,
  sharing: Sharing,
  dealt: Schedule,
  running: Schedule,
) -> Schedule {
  proved require fits_frame(dealt, board.slot_count)
  claim fits_frame(result, old board.slot_count)

  for station in sharing.served { board.fix(station, dealt.slots[station].size) }
  board.on_air = running.on_air()
  adjust(board, dealt).schedule
}

fn adjust(take board: Board, running: Schedule) -> Board {
  proved require fits_frame(running, board.slot_count)
  claim result.slot_count == old board.slot_count

  board.give_all(running)
  for station in 0..station_count { release_surplus(edit board, station) }
  release_clashes(edit board, running)
  fill(edit board, running)
  board
}

fn is_changed(board: Board, running: Schedule, station: Station) -> Bool {
  board.schedule.slots[station] != running.slots[station]
}

// Slots that clash go first, and then the latest in the frame.
fn release_surplus(edit board: Board, station: Station) {
  if board.held(station) <= board.wants[station] { return }
  ranked =
    board.schedule.slots[station].keys().sorted_by(slot => (board.clash_count(station, slot), slot))
  for slot in ranked[board.wants[station]..] { board.release(station, slot) }
}

fn release_clashes(edit board: Board, running: Schedule) {
  while next_to_yield(board, running) is some(station) {
    for slot in clashing_slots(board, station) { board.release(station, slot) }
  }
}

fn clashing_slots(board: Board, station: Station) -> List<Slot> {
  board.schedule.slots[station].keys().filter(slot => board.clash_count(station, slot) > 0)
}

// Chooses who gives way in a clash. It's best if that station has room to move to, then if it has
// to acknowledge a change anyway, and then if it ends the most clashes.
fn next_to_yield(board: Board, running: Schedule) -> Station? {
  var candidates = List<(Bool, Bool, Int, Station)>()
  for station in 0..station_count {
    slots = clashing_slots(board, station)
    if slots.is_empty() or board.fixed.has(station) { continue }
    has_room = board.free_counts[station] >= slots.size
    clashes = slots.sum(slot => board.clash_count(station, slot))
    candidates.push((has_room, is_changed(board, running, station), clashes, station))
  }

  (_, _, _, station) = try candidates.max()
  station
}

// Hands out one slot at a time, each to the station that has the least of what it wants. This ends,
// since each step raises one station's share, and leaves any that it lowers above where that was.
fn fill(edit board: Board, running: Schedule) {
  proved require fits_frame(running, board.slot_count)

  var has_progressed = true
  while has_progressed {
    has_progressed = false
    var short = board.short_stations()
    while short.find_min_by(at => board.share(at, board.held(at))) is some(position) {
      station = short[position]
      has_gained = gain_slot(edit board, running, station)
      if has_gained { has_progressed = true }
      if not has_gained or not board.is_short(station) { _ = short.remove(position) }
    }
  }
}

fn gain_slot(edit board: Board, running: Schedule, station: Station) -> Bool {
  proved require fits_frame(running, board.slot_count)

  slot = free_slot(board, running, station)
    else cheapest_used_slot(board, running, station)
    else return false

  // These rivals share the slot, so they're far apart, and one's move can't block another's.
  for rival in board.holders_near(station, slot) {
    if free_slot(board, running, rival) is some(other) { board.give(rival, other) }
    board.release(rival, slot)
  }

  board.give(station, slot)
  true
}

// A station gets its own slot back if it can. Otherwise it gets the earliest, which packs the frame
// and reuses the slots of stations that are far away.
fn free_slot(board: Board, running: Schedule, station: Station) -> Slot? {
  earliest = try board.first_free(station)
  for slot in running.slots[station] {
    if board.is_free(station, slot) { return slot }
  }

  earliest
}

// What it takes to clear a slot of a station's rivals.
data Cost {
  is_possible: Bool = true,
  losers: Int = 0,          // Rivals that have no free slot to move to.
  lowest_share: F64 = 1.0,  // The least that any of those is left with.
  newly_changed: Int = 0,   // Rivals that wouldn't otherwise have to acknowledge.
}

// Finds a slot to clear for the station. Each rival in it has to be able to move, or else to lose
// it and still have a larger share than the station has now.
fn cheapest_used_slot(board: Board, running: Schedule, station: Station) -> Slot? {
  own_share = board.share(station, board.held(station))
  var costs = List.filled(board.slot_count, Cost {})
  for slot in board.schedule.slots[station] { costs[slot].is_possible = false }

  for rival in board.rivals[station] {
    if board.held(rival) == 0 { continue }
    share_left = board.share(rival, board.held(rival) - 1)
    is_newly_changed = not is_changed(board, running, rival)
    is_fixed = board.fixed.has(rival)
    for slot in board.schedule.slots[rival] {
      edit cost = costs[slot]
      if is_fixed { cost.is_possible = false }
      if is_newly_changed { cost.newly_changed += 1 }
      if board.free_counts[rival] > 0 { continue }
      cost.losers += 1
      cost.lowest_share = min(cost.lowest_share, share_left)
      if share_left <= own_share { cost.is_possible = false }
    }
  }

  cheapest = try costs.find_min_by(cost => {
    (not cost.is_possible, cost.losers, -cost.lowest_share, cost.newly_changed)
  })

  if costs[cheapest].is_possible { Slot(cheapest) } else { none }
}
