// Shares out a frame that can't meet every need. Slots are given a whole route at a time, so that
// no packet is sent only to die at a relay.
import ./adjusting { adjust, meet_needs }
import ./board { Board }
import ./dealer { Dealer }
import ./network { Network, Station, station_count }
import ./quota
import ./schedule { fits_frame, Schedule }
import ./traffic

// `empty` is a board with no slots, on which just the silent stations are fixed.
pub fn share(
  network: Network,
  empty: Board,
  start: Schedule,
  running: Schedule,
  silent: Set<Station>,
) -> Schedule {
  proved require fits_frame(start, empty.slot_count)
  claim fits_frame(result, empty.slot_count)

  sharing = Sharing(network, running, silent)
  dealt = sharing.deal_until_fair(empty, start)
  if dealt == start { return dealt }

  // A deal can move a station that ends up with as many slots as it had. So this also tries to
  // reach the same numbers by small changes.
  var board = copy empty
  board.want_as_in(dealt)
  nearer = meet_needs(board, start, Set()) else return dealt
  if start.changed_by(nearer).size >= start.changed_by(dealt).size { return dealt }
  sharing.deal_until_fair(empty, nearer)
}

// What stays the same while a plan is being made.
type Sharing {
  network: Network,
  routes: List<List<Station>>,
  groups: List<List<Station>>,  // The priority stations that have packets, and then the others.
  old_quotas: List<Size>,       // By the running schedule.
  on_air: Set<Station>,         // Also by the running schedule.
  silent: Set<Station>,
  served: Set<Station>,  // Those whose route is `ok`, and that aren't silent.
}

fn Sharing.new(network: Network, running: Schedule, silent: Set<Station>) -> Sharing {
  whole = network.reports.keys().filter(station => traffic.reaches_post(network, station))
  Sharing {
    network,
    routes: traffic.routes(network),
    groups: [quota.sources(network, is_priority: true), quota.sources(network, is_priority: false)],
    old_quotas: quota.deal(network, running).packets,
    on_air: running.on_air(),
    silent,
    served: Set.of(whole).difference(silent),
  }
}

// Deals the slots to whole routes, again and again until that makes the quotas no fairer. This
// ends, since the rank keeps rising.
fn Sharing.deal_until_fair(self, empty: Board, start: Schedule) -> Schedule {
  proved require fits_frame(start, empty.slot_count)
  claim fits_frame(result, empty.slot_count)

  has_clash = start.has_clash_among(@network, @served.union(@silent))
  var dealt = if has_clash or @trim(start) != start { @deal(empty, start) } else { start }
  loop {
    best = @share_leftovers(empty, dealt)
    dealt = @deal(empty, best)
    if @rank(dealt) <= @rank(best) { return best }
  }
}

// Stations with broken routes share what the whole routes leave, in proportion to need.
fn Sharing.share_leftovers(self, take board: Board, dealt: Schedule) -> Schedule {
  proved require fits_frame(dealt, board.slot_count)
  claim fits_frame(result, old board.slot_count)

  for station in @served { board.fix(station, dealt.slots[station].size) }
  board.on_air = @on_air
  adjust(board, dealt).schedule
}

// Of two schedules, the one with the greater rank is the fairer. For the priority stations and then
// the others, it has how many have kept a packet, and then their quotas, from the smallest up.
fn Sharing.rank(self, schedule: Schedule) -> List<Size> {
  packets = quota.deal(@network, schedule).packets
  @groups.flat_map(group => {
    kept: Size = group.count(source => @old_quotas[source] > 0 and packets[source] > 0)
    [kept] + group.map(source => packets[source]).sorted()
  })
}

// Returns the schedule without the served stations' slots that no quota would spend.
fn Sharing.trim(self, take schedule: Schedule) -> Schedule {
  claim every station in 0..station_count {
    every slot in result.slots[station] { (old schedule).slots[station].has(slot) }
  }

  spent = quota.deal(@network, schedule).spent
  for station in @served {
    for slot in schedule.slots[station].keys().sorted()[spent[station]..] {
      schedule.slots[station].swap_remove(slot)
    }
  }

  schedule
}

// Deals the served stations' slots again, keeping as close to `start` as it can. The other stations
// are left as they were, but only the silent ones are kept clear of.
fn Sharing.deal(self, empty: Board, start: Schedule) -> Schedule {
  proved require fits_frame(start, empty.slot_count)
  claim fits_frame(result, empty.slot_count)

  var dealer = Dealer(empty, start, quota.deal(@network, start).packets)
  for group in @groups {
    // A station that has a quota keeps one packet before a station with none gets any.
    dealer.raise(@routes, group.filter(source => @old_quotas[source] > 0), 0)

    var round = copy group, level = 0
    while not round.is_empty() {
      dealer.raise(@routes, round, level)
      level += 1
      round.retain(at => dealer.quotas.packets[at] == level and level < @network.demand(at))
    }
  }

  var dealt = copy start
  for station in @served { dealt.slots[station] = dealer.board.schedule.slots[station] }

  // The quotas break their ties in another order, which can leave a slot unspent.
  @trim(dealt)
}
