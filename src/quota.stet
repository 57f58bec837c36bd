// Works out how many of each station's own packets a schedule can carry all the way to the post.
import ./network { Network, Station, station_count }
import ./schedule { Schedule }
import ./traffic

// Each list has an item for each station.
pub data Quotas {
  packets: List<Size> = List.filled(station_count, Size(0)),  // Its quota.
  spent: List<Size> = List.filled(station_count, Size(0)),  // How many of its slots all quotas use.
} where packets.size == station_count and spent.size == station_count

// Deals one packet at a time, until no more can be dealt.
pub fn deal(network: Network, schedule: Schedule) -> Quotas {
  var quotas = Quotas {}
  quotas.deal_among(network, schedule, sources(network, is_priority: true))
  quotas.deal_among(network, schedule, sources(network, is_priority: false))
  quotas
}

// Returns the priority stations, or the ordinary ones, that have packets and a route to the post.
// Those with the most hops come first, and then those with the lowest number.
pub fn sources(network: Network, is_priority: Bool) -> List<Station> {
  List
    .filled_by(station_count, at => Station(at))
    .filter(at => network.priority.has(at) == is_priority and network.demand(at) > 0)
    .filter(at => traffic.reaches_post(network, at))
    .map(at => (-traffic.route(network, at).size, at))
    .sorted()
    .map(((_, at)) => at)
}

// Goes around the group, so that the smallest quota is always next. A station that can't be dealt a
// packet never can again, since no slot comes back.
fn Quotas.deal_among(edit self, network: Network, schedule: Schedule, group: [Station]) {
  routes = traffic.routes(network)
  var round = copy group
  while not round.is_empty() {
    var next_round = List<Station>()
    for source in round {
      if @packets[source] == network.demand(source) { continue }
      if routes[source].any(relay => @spent[relay] == schedule.slots[relay].size) { continue }
      @add(source, routes[source])
      next_round.push(source)
    }

    round = next_round
  }
}

// Counts one more packet from the source, which spends a slot at each station of its route.
pub fn Quotas.add(edit self, source: Station, route: [Station]) {
  @packets[source] += 1
  for relay in route { @spent[relay] += 1 }
}
