// Chooses between two ways to plan. It meets every need if it can, by adjusting.stet, and otherwise
// shares the frame by whole routes, by sharing.stet. Both are greedy, since finding the smallest
// change, or the fullest frame, is NP-hard.
import ./adjusting { meet_needs }
import ./board { Board }
import ./network { Network, Station, station_count }
import ./schedule { fits_frame, is_clash_free, Schedule, SlotCount }
import ./sharing { share }
import ./traffic

// Planning again from the result, for the same network, changes nothing. The negotiation relies on
// that to come to rest. The `silent` stations keep their slots, so they mustn't clash with each
// other.
pub fn plan(
  network: Network,
  slot_count: SlotCount,
  running: Schedule,
  silent: Set<Station> = Set(),
) -> Schedule {
  proved require fits_frame(running, slot_count)
  claim fits_frame(result, slot_count)
  claim is_clash_free(network, result)
  claim every station in silent { result.slots[station] == running.slots[station] }

  planned = improve(network, slot_count, running, running, silent)
  if planned.has_clash(network) { panic("the planner left a clash") }
  if running.changed_by(planned).has_any(silent) { panic("the planner moved a silent station") }
  planned
}

// Whether planning from the offer would change it. A station that only has slots in the offer is
// still a newcomer.
pub fn can_improve(
  network: Network,
  slot_count: SlotCount,
  running: Schedule,
  offer: Schedule,
  silent: Set<Station> = Set(),
) -> Bool {
  proved require fits_frame(offer, slot_count)

  improve(network, slot_count, offer, running, silent) != offer
}

// `start` is the schedule to change, and `running` the one in use, which says who is a newcomer.
fn improve(
  network: Network,
  slot_count: SlotCount,
  start: Schedule,
  running: Schedule,
  silent: Set<Station>,
) -> Schedule {
  proved require fits_frame(start, slot_count)
  claim fits_frame(result, slot_count)

  var empty = Board(network, slot_count)

  // If a silent station is short, meeting the others' needs could give them slots that go unspent.
  is_silent_short = silent.any(station => {
    start.slots[station].size < empty.wants[station] and traffic.reaches_post(network, station)
  })

  for station in silent { empty.fix(station, start.slots[station].size) }
  if is_silent_short or is_overfull(network, empty) {
    return share(network, empty, start, running, silent)
  }

  if meet_needs(empty, start, start.on_air()) is some(adjusted) { return adjusted }

  // Starting over moves many stations, so it's only worth it if that ends every shortfall.
  if meet_needs(empty, start.only(silent), Set()) is some(afresh) { return afresh }

  // The next plan would start from the shared schedule, so it mustn't find more there.
  shared = share(network, empty, start, running, silent)
  if shared == start { shared } else { meet_needs(empty, shared, shared.on_air()) else shared }
}

// A station and its neighbors are all within two hops of each other. If they want more than the
// whole frame, it's a waste of time to look for a way to meet every need.
fn is_overfull(network: Network, board: Board) -> Bool {
  any middle in 0..station_count {
    around = network.neighbors(middle).keys().filter(station => station != middle)
    board.wants[middle] + around.sum(station => board.wants[station]) > board.slot_count
  }
}
