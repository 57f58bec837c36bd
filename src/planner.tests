import ./examples { chain, network_of, report, schedule_of }
import ./traffic

fn counts(schedule: Schedule, stations: Int) -> List<Int> {
  List.filled_by(stations, i => schedule.slots[i + 1].size)
}

test "a chain of relays fits a frame that's too short without reuse" {
  expect counts(plan(chain([1, 1, 1, 1, 1]), 12, Schedule {}), 5) == [5, 4, 3, 2, 1]
}

test "a relay that hasn't reported gets no slots" {
  expect plan(network_of([(2, report(1, 1))]), 4, Schedule {}) == schedule_of([(2, [0])])
}

test "a station that needs less gives up the slot that clashes" {
  star = network_of([(1, report(1, 0)), (2, report(1, 0))])
  expect plan(star, 4, schedule_of([(1, [0, 3]), (2, [0])])) == schedule_of([(1, [3]), (2, [0])])
}

test "a link that makes one station clash with two moves only that one" {
  linked = network_of([(1, report(2, 8, [9])), (2, report(1, 9)), (3, report(1, 9))])
  running = schedule_of([(1, [0, 1]), (2, [0]), (3, [1])])
  expect plan(linked, 8, running) == schedule_of([(1, [2, 3]), (2, [0]), (3, [1])])
}

test "the station with room to move gives way" {
  linked = network_of([(1, report(1, 8)), (2, report(1, 9, [8])), (3, report(1, 9))])
  running = schedule_of([(1, [0]), (2, [0]), (3, [1])])
  expect plan(linked, 2, running) == schedule_of([(1, [1]), (2, [0]), (3, [1])])
}

// ## Generated networks

type Near = Int where 0 <= it <= 9
type Few = Int where 0 <= it <= 3
type SmallFrame = Int where 1 <= it <= 12
data Sample { station: Near, demand: Few, next_hop: Near, hears: Near? }

fn Network.apply(edit self, samples: [Sample]) {
  for Sample { station, demand, next_hop, hears } in samples {
    if station == 0 or station == next_hop or station == hears { continue }
    var told = report(demand, next_hop)
    if hears is some(heard) { told.hears.add(heard) }
    @reports[station] = told
  }
}

test "a plan stays in the frame, gives nobody too much, and is at rest" (
  first: List<Sample>,
  later: List<Sample>,
  slot_count: SmallFrame,
) {
  var network = Network {}
  network.apply(first)
  running = plan(network, slot_count, Schedule {})
  network.apply(later)
  planned = plan(network, slot_count, running)

  needs = traffic.needs(network)
  for station, slots in planned.slots {
    expect slots.size <= needs[station] and slots.all(slot => slot < slot_count)
  }

  expect plan(network, slot_count, planned) == planned
}

test "with room in the frame, every need is met, and a new link moves two stations at most" (
  samples: List<Sample>,
  a: Near,
  b: Near,
) {
  var network = Network {}
  network.apply(samples)
  running = plan(network, 256, Schedule {})
  if a != b and edit network.reports.get(a) is some(told) { told.hears.add(b) }
  planned = plan(network, 256, running)

  needs = traffic.needs(network)
  for station, _ in network.reports { expect planned.slots[station].size == needs[station] }
  expect running.changed_by(planned).size <= if running.has_clash(network) { 2 } else { 0 }
}
