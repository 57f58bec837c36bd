// Plans a schedule that meets the stations' needs, by making small changes to the running one. If
// it can't, it shares the frame by whole routes. It's greedy, since finding the smallest change, or
// the fullest frame, is NP-hard.
import ./adjusting { adjust, meet_needs }
import ./board { Board }
import ./network { Network, Station, station_count }
import ./schedule { fits_frame, is_clash_free, Schedule, SlotCount }
import ./sharing { Sharing }
import ./traffic

// Planning again from the result, for the same network, changes nothing. The negotiation relies on
// that to come to rest. The `fixed` stations keep their slots, so they mustn't clash with each
// other.
pub fn plan(
  network: Network,
  slot_count: SlotCount,
  running: Schedule,
  fixed: Set<Station> = Set(),
) -> Schedule {
  proved require fits_frame(running, slot_count)
  claim fits_frame(result, slot_count)
  claim is_clash_free(network, result)
  claim every station in fixed { result.slots[station] == running.slots[station] }

  planned = improve(network, slot_count, running, running, fixed)
  if planned.has_clash(network) { panic("the planner left a clash") }
  if running.changed_by(planned).has_any(fixed) { panic("the planner moved a fixed station") }
  planned
}

// Whether planning from the offer would change it. A station that only has slots in the offer is
// still a newcomer.
pub fn can_improve(
  network: Network,
  slot_count: SlotCount,
  running: Schedule,
  offer: Schedule,
  fixed: Set<Station> = Set(),
) -> Bool {
  proved require fits_frame(offer, slot_count)

  improve(network, slot_count, offer, running, fixed) != offer
}

fn improve(
  network: Network,
  slot_count: SlotCount,
  start: Schedule,
  running: Schedule,
  fixed: Set<Station>,
) -> Schedule {
  proved require fits_frame(start, slot_count)
  claim fits_frame(result, slot_count)

  var empty = Board(network, slot_count)

  // If a fixed station is short, meeting the others' needs could give them slots that go unspent.
  is_fixed_short = fixed.any(station => {
    start.slots[station].size < empty.wants[station] and traffic.reaches_post(network, station)
  })

  for station in fixed { empty.fix(station, start.slots[station].size) }
  if is_fixed_short or is_overfull(network, empty) { return share(network, empty, start, running) }
  if meet_needs(empty, start, start.on_air()) is some(adjusted) { return adjusted }

  // Starting over moves many stations, so it's only worth it if that ends every shortfall.
  if meet_needs(empty, start.only(fixed), Set()) is some(afresh) { return afresh }

  // The next plan would start from the shared schedule, so it mustn't find more there.
  shared = share(network, empty, start, running)
  if shared == start { shared } else { meet_needs(empty, shared, shared.on_air()) else shared }
}

// A station and its neighbors are all within two hops of each other. If they want more than the
// whole frame, it's a waste of time to look for a way to meet every need.
fn is_overfull(network: Network, board: Board) -> Bool {
  any middle in 0..station_count {
    around = network.neighbors(middle).keys().filter(station => station != middle)
    board.wants[middle] + around.sum(station => board.wants[station]) > board.slot_count
  }
}

// A deal can move a station that ends up with as many slots as it had. So this also tries to reach
// the same numbers by small changes.
fn share(network: Network, empty: Board, start: Schedule, running: Schedule) -> Schedule {
  proved require fits_frame(start, empty.slot_count)
  claim fits_frame(result, empty.slot_count)

  sharing = Sharing(network, running, empty.fixed)
  dealt = deal_until_fair(network, empty, sharing, start, running)
  if dealt == start { return dealt }

  var board = copy empty
  board.want_as_in(dealt)
  nearer = meet_needs(board, start, Set()) else return dealt
  if start.changed_by(nearer).size >= start.changed_by(dealt).size { return dealt }
  deal_until_fair(network, empty, sharing, nearer, running)
}

// Deals the slots to whole routes, again and again until that makes the quotas no fairer. This
// ends, since the rank keeps rising.
fn deal_until_fair(
  network: Network,
  empty: Board,
  sharing: Sharing,
  start: Schedule,
  running: Schedule,
) -> Schedule {
  proved require fits_frame(start, empty.slot_count)
  claim fits_frame(result, empty.slot_count)

  has_clash = start.has_clash_among(network, sharing.served.union(empty.fixed))
  var dealt = if has_clash or sharing.trim(start) != start {
    sharing.deal(empty, start)
  } else {
    start
  }

  loop {
    best = share_leftovers(empty, sharing, dealt, running)
    dealt = sharing.deal(empty, best)
    if sharing.rank(dealt) <= sharing.rank(best) { return best }
  }
}

// Stations with broken routes share what the whole routes leave, in proportion to need.
fn share_leftovers(
  take board: Board,
  sharing: Sharing,
  dealt: Schedule,
  running: Schedule,
) -> Schedule {
  proved require fits_frame(dealt, board.slot_count)
  claim fits_frame(result, old board.slot_count)

  for station in sharing.served { board.fix(station, dealt.slots[station].size) }
  board.on_air = running.on_air()
  adjust(board, dealt).schedule
}
