import ./examples { chain, network_of, report }
import ./network { Demand }
import ./schedule { Slot }

// Stations 1, 2 and so on have this many slots each. They all clash, which makes no difference.
fn holding(counts: [Int]) -> Schedule {
  var schedule = Schedule {}
  for index, count in counts {
    schedule.slots[index + 1] = Set.of(List.filled_by(count, slot => Slot(slot)))
  }

  schedule
}

test "a relay's slots go to the smallest quota, then the most hops, then the lowest number" {
  fork = network_of([(1, report(9, 0)), (2, report(9, 1)), (3, report(9, 1))])
  expect [1, 2, 3, 4, 5].map(count => copy deal(fork, holding([count, 9, 9])).packets[1..4])
    == [[0, 1, 0], [0, 1, 1], [1, 1, 1], [1, 2, 1], [1, 2, 2]]
}

test "priority covers a station's own packets, and not those that it relays" {
  line = Network { ..chain([2, 1, 2]), priority: Set.of([2]) }
  expect deal(line, holding([3, 3, 2])).packets[1..4] == [1, 1, 1]
  expect deal(line, holding([1, 3, 2])).packets[1..4] == [0, 1, 0]
}

test "a slot is spent only on a packet that gets all the way" {
  expect deal(chain([1, 0, 4]), holding([4, 2, 4])).spent[1..4] == [3, 2, 2]
  broken = network_of([(1, report(1, 2)), (2, report(1, 1)), (3, report(1, 4))])
  expect deal(broken, holding([2, 2, 1, 1])) == Quotas {}
}

test "the longest route shares the largest frame" {
  quotas = deal(chain(List.filled(255, Demand(1_024))), holding(List.filled(255, 1_024)))
  expect quotas.packets[1..] == List.filled(251, Size(4)) + List.filled(4, Size(5))
}
