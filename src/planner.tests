import random
import ./examples { chain, network_of, report, schedule_of }
import ./quota
import ./schedule { Slot }

fn counts(schedule: Schedule, stations: Int) -> List<Int> {
  List.filled_by(stations, i => schedule.slots[i + 1].size)
}

test "a chain of relays fits a frame that's too short without reuse" {
  expect counts(plan(chain([1, 1, 1, 1, 1]), 12, Schedule {}), 5) == [5, 4, 3, 2, 1]
}

test "a frame is overfull only if some station and its neighbors can't all fit" {
  line = chain([1, 1, 1, 1, 1])
  expect is_overfull(line, Board(line, 11)) and not is_overfull(line, Board(line, 12))
}

test "the largest frame is used up to its last slot" {
  planned = plan(network_of([(255, report(1_024, 0))]), 1_024, Schedule {})
  expect planned.slots[255].keys().sorted() == List.filled_by(1_024, slot => slot)
}

test "a relay that hasn't reported gets no slots" {
  expect plan(network_of([(2, report(1, 1))]), 4, Schedule {}) == schedule_of([(2, [0])])
}

test "a station that needs less gives up the slot that clashes" {
  star = network_of([(1, report(1, 0)), (2, report(1, 0))])
  expect plan(star, 4, schedule_of([(1, [0, 3]), (2, [0])])) == schedule_of([(1, [3]), (2, [0])])
}

test "a link that makes one station clash with two moves only that one" {
  linked = network_of([(1, report(2, 8, [9])), (2, report(1, 9)), (3, report(1, 9))])
  running = schedule_of([(1, [0, 1]), (2, [0]), (3, [1])])
  expect plan(linked, 8, running) == schedule_of([(1, [2, 3]), (2, [0]), (3, [1])])
}

test "the station with room to move gives way" {
  linked = network_of([(1, report(1, 8)), (2, report(1, 9, [8])), (3, report(1, 9))])
  running = schedule_of([(1, [0]), (2, [0]), (3, [1])])
  expect plan(linked, 2, running) == schedule_of([(1, [1]), (2, [0]), (3, [1])])
}

test "a rival moves aside to make room" {
  // 1 and 2 are both rivals of 3, but not of each other. 4 and 5 are far from them all.
  crowded = network_of([
    (1, report(1, 8)),
    (2, report(1, 9)),
    (3, report(1, 8, [9])),
    (4, report(1, 10)),
    (5, report(1, 10)),
  ])
  running = schedule_of([(1, [0]), (2, [1]), (4, [1]), (5, [0])])
  expect plan(crowded, 2, running)
    == schedule_of([(1, [1]), (2, [1]), (3, [0]), (4, [1]), (5, [0])])
}

test "the plan starts over if only that ends a shortfall" {
  // The rivals form a line, 1-2-3-4-5, and neither 2 nor 4 can move alone.
  line = network_of([
    (1, report(1, 11)),
    (2, report(1, 11, [12])),
    (3, report(1, 12, [13])),
    (4, report(1, 13, [14])),
    (5, report(1, 14)),
  ])
  running = schedule_of([(1, [0]), (2, [1]), (4, [0]), (5, [1])])
  expect counts(plan(line, 2, running), 5) == [1, 1, 1, 1, 1]
}

test "a full frame is shared equally by whole routes, and in proportion to need by broken ones" {
  (next_hop, shares) = each((0, [3, 3]), (9, [4, 2]))
  star = network_of([(1, report(16, next_hop)), (2, report(8, next_hop))])
  expect counts(plan(star, 6, schedule_of([(1, [0, 1, 2, 3, 4, 5])])), 2) == shares
}

test "nobody loses its only slot to a newcomer" {
  star = network_of([(1, report(1, 0)), (2, report(9, 0)), (3, report(9, 0))])
  running = schedule_of([(2, [0]), (3, [1])])
  expect plan(star, 2, running) == running
}

test "a station that gives way in a clash gets the last free slot before a newcomer does" {
  newcomer = each(1, 4)
  bridged = network_of([(2, report(1, 8)), (3, report(1, 9)), (newcomer, report(1, 7, [2, 3]))])
  running = schedule_of([(2, [0]), (3, [0])])
  expect plan(bridged, 2, running) == schedule_of([(2, [0]), (3, [1])])

  star = network_of([(2, report(1, 0)), (3, report(1, 0)), (newcomer, report(1, 0))])
  expect plan(star, 2, running) == schedule_of([(2, [0]), (3, [1])])
}

test "priority, or a whole route against a broken one, takes a station's last slot" {
  (next_hop, priority) = each((0, Set.of([Station(2)])), (9, Set.of([Station(1)])))
  pair = Network { ..network_of([(1, report(1, next_hop, [2])), (2, report(1, 0))]), priority }
  expect plan(pair, 1, schedule_of([(1, [0])])) == schedule_of([(2, [0])])
}

test "a newcomer to a full frame moves only the station that has the most" {
  star = network_of([(1, report(2, 0)), (2, report(9, 0)), (3, report(2, 0))])
  running = schedule_of([(1, [0, 1]), (2, [2, 3, 4, 5])])
  planned = plan(star, 6, running)
  expect counts(planned, 3) == [2, 2, 2] and running.changed_by(planned) == Set.of([2, 3])
}

test "a silent relay's own packet keeps its slot, so a newcomer behind it gets none" {
  running = schedule_of([(1, [0])])
  expect plan(chain([1, 1]), 8, running, Set.of([1])) == running
}

test "a silent station keeps its spare slots, and the others share the rest" {
  star = network_of([(1, report(1, 0)), (2, report(4, 0)), (3, report(2, 0))])
  running = schedule_of([(1, [0, 1, 2]), (3, [3, 4])])
  planned = plan(star, 6, running, Set.of([1]))
  expect planned.slots[1] == running.slots[1] and counts(planned, 3) == [3, 1, 2]
}

test "a station gives way to a silent one, even if that costs its last slot" {
  (silent, other) = each((1, 2), (2, 1))
  star = network_of([(1, report(2, 0)), (2, report(2, 0))])
  running = schedule_of([(silent, [0, 1]), (other, [0])])
  expect plan(star, 2, running, Set.of([silent])) == schedule_of([(silent, [0, 1])])
}

test "the plan starts over around a silent station, even though that one stays short" {
  // This is the same line of rivals, with 3 in the middle. Stations 6 and 7 are far from it.
  line = network_of([
    (1, report(1, 11)),
    (2, report(1, 11, [12])),
    (3, report(1, 12, [13])),
    (4, report(1, 13, [14])),
    (5, report(1, 14)),
    (6, report(2, 15)),
    (7, report(1, 15)),
  ])
  running = schedule_of([(1, [0]), (2, [1]), (4, [0]), (5, [1]), (6, [1]), (7, [0])])
  planned = plan(line, 2, running, Set.of([6]))
  expect counts(planned, 7) == [1, 1, 1, 1, 1, 1, 1] and planned.slots[6] == running.slots[6]
}

// ## Generated networks

type Near = Int where 0 <= it <= 9
type Few = Int where 0 <= it <= 3
type SmallFrame = Int where 1 <= it <= 12
data Sample { station: Near, demand: Few, next_hop: Near, hears: Near? }

fn Network.apply(edit self, samples: [Sample]) {
  for Sample { station, demand, next_hop, hears } in samples {
    if station == 0 or station == next_hop or station == hears { continue }
    var told = report(demand, next_hop)
    if hears is some(heard) { told.hears.add(heard) }
    @reports[station] = told
  }
}

test "a plan stays in the frame, gives nobody too much, and is at rest" (
  first: List<Sample>,
  later: List<Sample>,
  slot_count: SmallFrame,
) {
  var network = Network {}
  network.apply(first)
  running = plan(network, slot_count, Schedule {})
  network.apply(later)
  planned = plan(network, slot_count, running)

  needs = traffic.needs(network)
  for station, slots in planned.slots {
    expect slots.size <= needs[station] and slots.all(slot => slot < slot_count)
  }

  expect plan(network, slot_count, planned) == planned
  expect not can_improve(network, slot_count, running, planned)
}

test "with room in the frame, every need is met, and a new link moves two stations at most" (
  samples: List<Sample>,
  a: Near,
  b: Near,
) {
  var network = Network {}
  network.apply(samples)
  running = plan(network, 256, Schedule {})
  if a != b and edit network.reports.get(a) is some(told) { told.hears.add(b) }
  planned = plan(network, 256, running)

  needs = traffic.needs(network)
  for station, _ in network.reports { expect planned.slots[station].size == needs[station] }
  expect running.changed_by(planned).size <= if running.has_clash(network) { 2 } else { 0 }
}

// A whole route that's limited has a hop without room for it, even with the broken routes left out.
// And its stations have no slot that the quotas wouldn't spend.
fn expect_whole_routes_served(
  network: Network,
  slot_count: SlotCount,
  planned: Schedule,
  silent: Set<Station> = Set(),
) {
  (quotas, rivals) = (quota.deal(network, planned), network.rivals())
  whole = network.reports.keys().filter(station => traffic.reaches_post(network, station))
  for source in whole {
    expect silent.has(source) or planned.slots[source].size == quotas.spent[source]
    if quotas.packets[source] == network.demand(source) { continue }
    route = traffic.route(network, source)
    expect route.any(hop => {
      if silent.has(hop) { return quotas.spent[hop] == planned.slots[hop].size }
      near = rivals[hop].keys().filter(at => whole.has(at) or silent.has(at)) + [hop]
      slot_count - Set.of(near.flat_map(at => planned.slots[at].keys())).size < route.size
    })
  }
}

test "a station is short only for lack of room, and off the air only if it has to be" (
  first: List<Sample>,
  later: List<Sample>,
  slot_count: SmallFrame,
) {
  var network = Network {}
  network.apply(first)
  running = plan(network, slot_count, Schedule {})
  network.apply(later)
  planned = plan(network, slot_count, running)

  expect_whole_routes_served(network, slot_count, planned)
  (needs, rivals) = (traffic.needs(network), network.rivals())
  for station, _ in network.reports {
    own = planned.slots[station]
    if own.size == needs[station] or traffic.reaches_post(network, station) { continue }
    for slot in 0..slot_count {
      holders = rivals[station].filter(rival => planned.slots[rival].has(slot))
      expect own.has(slot) or not holders.is_empty()
      expect not own.is_empty()
        or holders.any(
          holder => planned.slots[holder].size == 1 or traffic.reaches_post(network, holder)
        )
    }
  }
}

test "a plan around silent stations leaves them alone, wastes no slot, and is at rest" (
  first: List<Sample>,
  later: List<Sample>,
  slot_count: SmallFrame,
  silent: Set<Near>,
) {
  var network = Network {}
  network.apply(first)
  running = plan(network, slot_count, Schedule {})
  network.apply(later)
  stations: Set<Station> = Set.of(silent.map(station => Station(station)))
  if running.has_clash_among(network, stations) { return }
  planned = plan(network, slot_count, running, stations)

  expect_whole_routes_served(network, slot_count, planned, stations)
  (needs, rivals) = (traffic.needs(network), network.rivals())
  for station, _ in network.reports {
    own = planned.slots[station]
    if stations.has(station) {
      expect own == running.slots[station]
    } else if own.size != needs[station] {
      expect own.size < needs[station]
      if traffic.reaches_post(network, station) { continue }
      for slot in 0..slot_count {
        expect own.has(slot) or rivals[station].any(rival => planned.slots[rival].has(slot))
      }
    }
  }

  expect plan(network, slot_count, planned, stations) == planned
  expect not can_improve(network, slot_count, running, planned, stations)
}

type TinyFrame = Int where 1 <= it <= 3

test "a station loses all of its slots only to others that were on the air, or to a whole route" (
  samples: List<Sample>,
  on_air: List<(Near, Few)>,
  slot_count: TinyFrame,
  beside_post: List<Near>,
) {
  var network = Network {}, running = Schedule {}
  network.apply(samples)
  for station in beside_post.filter(station => station != 0) {
    network.reports[station] = report(1, 0)
    running.slots[station].add(station % slot_count)
  }

  for (station, slot) in on_air { running.slots[station].add(slot % slot_count) }
  planned = plan(network, slot_count, running)

  (needs, rivals) = (traffic.needs(network), network.rivals())
  had = quota.deal(network, running).packets
  for station, _ in network.reports {
    if needs[station] == 0 or running.slots[station].is_empty() { continue }
    if not planned.slots[station].is_empty() { continue }
    earlier = rivals[station].filter(rival => not running.slots[rival].is_empty())
    if not traffic.reaches_post(network, station) {
      whole = rivals[station].filter(rival => traffic.reaches_post(network, rival))
      for slot in 0..slot_count {
        expect earlier.any(rival => planned.slots[rival].keys() == [Slot(slot)])
          or whole.any(rival => planned.slots[rival].has(slot))
      }
    } else if had[station] > 0 and network.next_hop(station) == 0 {
      // The station had a quota and needs just one slot, so no newcomer can have been put there.
      for slot in 0..slot_count { expect earlier.any(rival => planned.slots[rival].has(slot)) }
    }
  }
}

// ## How many stations a new link moves

// Twenty stations in a tree, and the same with one more link.
fn before_and_after_link(seed: Int) -> (Network, Network) {
  var rng = random.new(seed), network = Network {}
  for station in 1..=20 {
    hears: List<Station> = if rng.below(3) == 0 { [rng.below(station)] } else { [] }
    network.reports[station] = report(1 + rng.below(2), rng.below(station), hears)
  }

  var linked = copy network
  a = 1 + rng.below(20)
  edit told = linked.reports.get(a) else panic("every station has reported")
  told.hears.add(1 + (a + rng.below(19)) % 20)
  (network, linked)
}

// The shortest frame that README.md calls roomy.
fn roomy_size(network: Network) -> SlotCount {
  (needs, rivals) = (traffic.needs(network), network.rivals())
  totals = network.reports.map((at, _) => needs[at] + rivals[at].keys().sum(rival => needs[rival]))
  totals.max() else 1
}

// The frame that the network's first plan just fills.
fn full_size(network: Network) -> SlotCount {
  last = plan(network, 1_024, Schedule {}).slots.flat_map(slots => slots.keys()).max() else 0
  last + 1
}

fn meets_every_need(network: Network, schedule: Schedule) -> Bool {
  needs = traffic.needs(network)
  network.reports.all((station, _) => schedule.slots[station].size == needs[station])
}

test "in a frame that's only just roomy, a new link still moves two stations at most" (seed: u32) {
  set_time_limit(120s)
  (network, linked) = before_and_after_link(seed)
  slot_count = roomy_size(linked)
  running = plan(network, slot_count, Schedule {})
  planned = plan(linked, slot_count, running)

  expect meets_every_need(network, running) and meets_every_need(linked, planned)
  expect running.changed_by(planned).size <= if running.has_clash(linked) { 2 } else { 0 }
}

test "in a tight frame, a link that makes no clash moves nobody, unless that ends a shortfall" (
  seed: u32,
  missing: SmallFrame,
) {
  set_time_limit(120s)
  (network, linked) = before_and_after_link(seed)
  slot_count = max(full_size(network) + 2 - missing, 1)
  running = plan(network, slot_count, Schedule {})
  planned = plan(linked, slot_count, running)

  expect plan(linked, slot_count, planned) == planned
  if running.has_clash(linked) { return }
  expect planned == running
    or (not meets_every_need(linked, running) and meets_every_need(linked, planned))
}

// Nothing limits the change in a full frame, so this records how large it is. README.md quotes it.
test "in a full frame, most new links move two stations at most, and a few move many" {
  set_time_limit(120s)
  moved = List.filled_by(200, seed => {
    (network, linked) = before_and_after_link(seed)
    slot_count = full_size(network)
    running = plan(network, slot_count, Schedule {})
    running.changed_by(plan(linked, slot_count, running)).size
  })

  expect moved.count(count => count <= 2) == 166 and moved.max() == 12
}

test "in a full frame, a new link can move nearly everyone, to spare them a shortfall" {
  (network, linked) = before_and_after_link(661)
  slot_count = full_size(network)
  running = plan(network, slot_count, Schedule {})
  planned = plan(linked, slot_count, running)
  expect running.changed_by(planned).size == 17 and meets_every_need(linked, planned)
}
