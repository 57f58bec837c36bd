// Judges plans for frames that are too short, on drawn hillsides that change one thing at a time.
import random
import ./examples { report }
import ./planner
import ./schedule { SlotCount }

// A tree in which a few stations have priority, and a few forward to a relay that never reports.
fn draw_hillside(edit rng: random.Rng, size: Int, all_hear_post: Bool) -> Network {
  var network = Network {}
  for station in 1..=size { redraw(edit network, edit rng, station, all_hear_post) }
  network
}

fn redraw(edit network: Network, edit rng: random.Rng, station: Station, hears_post: Bool) {
  next_hop = if rng.below(10) == 0 { 99 } else { rng.below(station) }
  heard = if hears_post { 0 } else { rng.below(station) }
  network.reports[station] = report(rng.below(6), next_hop, [heard])
  network.priority.swap_remove(station)
  if rng.below(4) == 0 { network.priority.add(station) }
}

// Spends the frame's slots in the order that README.md gives under "When the frame is full". In
// each tie, it starts with the stations that the plan chose, and then expects that there's no room
// for the others. Returns how many slots are left.
fn spend_frame(network: Network, slot_count: SlotCount, had: [Size], planned: [Size]) -> Int {
  var left = Int(slot_count), dealt = List.filled(station_count, 0)
  whole = network.reports.keys().filter(at => traffic.reaches_post(network, at))
  var able = whole.filter(at => network.demand(at) > 0)
  while able.min_by(at => {
    is_newcomer = dealt[at] == 0 and had[at] == 0
    (not network.priority.has(at), dealt[at], is_newcomer, dealt[at] == planned[at])
  }) is some(first) {
    source = Station(first)
    hops = traffic.route(network, source).size
    has_room = hops <= left
    if has_room {
      left -= hops
      dealt[source] += 1
    }

    if not has_room or dealt[source] == network.demand(source) { able.retain(at => at != source) }
  }

  expect whole.all(at => dealt[at] == planned[at])
  left
}

test "where all are within two hops, the slots are spent in order, and nobody else moves" (
  seed: u32,
) {
  set_time_limit(120s)
  var rng = random.new(seed), running = Schedule {}
  var network = draw_hillside(edit rng, 7, all_hear_post: true)
  slot_count: SlotCount = 1 + rng.below(40)
  for _ in 0..5 {
    planned = planner.plan(network, slot_count, running)
    (had, has) = (quota.deal(network, running), quota.deal(network, planned))
    left = spend_frame(network, slot_count, had.packets, has.packets)

    needs = traffic.needs(network)
    broken = network.reports.keys().filter(at => not traffic.reaches_post(network, at))
    expect broken.sum(at => planned.slots[at].size) == min(left, broken.sum(at => needs[at]))
    expect planned.slots.sum(slots => slots.size) - broken.sum(at => planned.slots[at].size)
      == slot_count - left
    for at in running.changed_by(planned) {
      expect planned.slots[at].size != running.slots[at].size
    }

    running = planned
    redraw(edit network, edit rng, 1 + rng.below(7), hears_post: true)
  }
}

// The shortest frame that would be roomy if only the priority stations sent anything.
fn roomy_size_for_priority(network: Network) -> SlotCount {
  var quiet = copy network
  for station, told in network.reports {
    if not network.priority.has(station) {
      quiet.reports[station] = report(0, told.next_hop, told.hears.keys())
    }
  }

  (needs, rivals) = (traffic.needs(quiet), quiet.rivals())
  totals = quiet.reports.map((at, _) => needs[at] + rivals[at].keys().sum(rival => needs[rival]))
  max(totals.max() else 1, 1)
}

test "priority traffic that would make a roomy frame all gets through, and the plan is at rest" (
  seed: u32,
) {
  set_time_limit(120s)
  var rng = random.new(seed)
  network = draw_hillside(edit rng, 30, all_hear_post: false)
  slot_count = roomy_size_for_priority(network)
  running = planner.plan(Network { ..network, priority: Set() }, slot_count, Schedule {})
  planned = planner.plan(network, slot_count, running)

  quotas = quota.deal(network, planned)
  for station, told in network.reports {
    if not traffic.reaches_post(network, station) { continue }
    expect quotas.packets[station] == told.demand or not network.priority.has(station)
    expect quotas.spent[station] == planned.slots[station].size
  }

  expect planner.plan(network, slot_count, planned) == planned
  expect not planner.can_improve(network, slot_count, running, planned)
}
