// Networks for the tests to share.
import ./network { Demand, Network, Report, Station }
import ./schedule { Schedule, Slot }

pub fn report(demand: Demand, next_hop: Station, hears: [Station] = []) -> Report {
  Report { demand, next_hop, hears: Set.of(hears) }
}

pub fn network_of(reports: List<(Station, Report)>) -> Network {
  Network { reports: Map.of_pairs(reports) }
}

// Station 1 forwards to the post, 2 forwards to 1, and so on.
pub fn chain(demands: [Demand]) -> Network {
  network_of(List.filled_by(demands.size, i => (Station(i + 1), report(demands[i], i))))
}

pub fn schedule_of(holdings: List<(Station, List<Slot>)>) -> Schedule {
  var schedule = Schedule {}
  for (station, slots) in holdings { schedule.slots[station] = Set.of(slots) }
  schedule
}
