// Works out how many of each station's own packets a schedule can carry all the way to the post.
import ./network { Network, Station, station_count }
import ./schedule { Schedule }
import ./traffic

// Each list has an item for each station.
pub data Quotas {
  packets: List<Size> = List.filled(station_count, Size(0)),  // Its quota.
  spent: List<Size> = List.filled(station_count, Size(0)),  // How many of its slots all quotas use.
} where packets.size == station_count and spent.size == station_count

// Deals one packet at a time, until no more can be dealt.
pub fn deal(network: Network, schedule: Schedule) -> Quotas {
  claim result.fits(network, schedule)

  // No quota could be larger without lowering another.
  claim every source in 0..station_count {
    if traffic.reaches_post(network, source) { result.is_done(network, schedule, source) }
  }

  // A priority station is never limited for the sake of an ordinary one.
  claim every source in network.priority {
    if traffic.reaches_post(network, source) and result.packets[source] < network.demand(source) {
      any relay in traffic.route(network, source) {
        result.is_full_of_priority(network, schedule, relay)
      }
    }
  }

  var quotas = Quotas {}
  quotas.deal_among(network, schedule, sources(network, is_priority: true))
  spec first = quotas
  quotas.deal_among(network, schedule, sources(network, is_priority: false))
  prove every relay in 0..station_count {
    if first.spent[relay] == schedule.slots[relay].size {
      quotas.is_full_of_priority(network, schedule, relay)
    }
  }

  prove every source in network.priority {
    quotas.packets[source] == first.packets[source]
      and if traffic.reaches_post(network, source) { first.is_done(network, schedule, source) }
  }

  quotas
}

// If all keep to their quotas, each packet has a slot at every hop to the post.
spec fn Quotas.fits(self, network: Network, schedule: Schedule) -> Bool {
  every at in 0..station_count {
    @spent[at] == carried(network, @packets, at, station_count)
      and @spent[at] <= schedule.slots[at].size
      and @packets[at] <= network.demand(at)
      and (@packets[at] == 0 or traffic.reaches_post(network, at))
  }
}

// The source's quota is all that it sends, or some station on its route has no slot left.
spec fn Quotas.is_done(self, network: Network, schedule: Schedule, source: Station) -> Bool {
  @packets[source] == network.demand(source)
    or any relay in traffic.route(network, source) { @spent[relay] == schedule.slots[relay].size }
}

spec fn Quotas.is_full_of_priority(
  self,
  network: Network,
  schedule: Schedule,
  relay: Station,
) -> Bool {
  @spent[relay] == schedule.slots[relay].size and every source in 0..station_count {
    if traffic.route(network, source).has(relay) and @packets[source] > 0 {
      network.priority.has(source)
    }
  }
}

// The packets per frame that `relay` transmits for the stations numbered below `count`, if each of
// those sends as many as `packets` says.
spec fn carried(network: Network, packets: [Size], relay: Station, count: Int) -> Int {
  source = Station.of(count - 1) else return 0
  carried(network, packets, relay, count - 1)
    + if traffic.route(network, source).has(relay) { packets.get(source) else 0 } else { 0 }
}

// Returns the priority stations, or the ordinary ones, that have packets and a route to the post.
// Those with the most hops come first, and then those with the lowest number.
pub fn sources(network: Network, is_priority: Bool) -> List<Station> {
  claim every at in 0..station_count { result.has(at) == is_source(network, is_priority, at) }

  var found = List<Station>()
  for at in 0..station_count {
    invariant every other in 0..station_count {
      found.has(other) == (other < at and is_source(network, is_priority, other))
    }

    if is_source(network, is_priority, at) { found.push(at) }
  }

  routes = traffic.routes(network)
  found.sorted_by(at => -routes[at].size)
}

fn is_source(network: Network, is_priority: Bool, station: Station) -> Bool {
  network.priority.has(station) == is_priority
    and network.demand(station) > 0
    and traffic.reaches_post(network, station)
}

// Goes around the group, so that the smallest quota is always next. A station that can't be dealt a
// packet never can again, since no slot comes back.
fn Quotas.deal_among(edit self, network: Network, schedule: Schedule, group: [Station]) {
  proved require @fits(network, schedule)
  proved require every source in group { traffic.reaches_post(network, source) }
  claim @fits(network, schedule)
  claim only_adds(old self, self, network, schedule, group)
  claim every source in group { @is_done(network, schedule, source) }

  routes = traffic.routes(network)
  var round = copy group
  while not round.is_empty() {
    invariant @fits(network, schedule)  // No round spends a slot that isn't there.
    invariant every source in round { group.has(source) }

    var next_round = List<Station>()
    for turn, source in round {
      invariant @fits(network, schedule)
      invariant only_adds(old self, self, network, schedule, group)
      invariant every other in group {
        round[turn..].has(other) or next_round.has(other) or @is_done(network, schedule, other)
      }

      if @packets[source] == network.demand(source) { continue }
      if routes[source].any(relay => @spent[relay] == schedule.slots[relay].size) { continue }
      spec before = @packets
      @add(source, routes[source])
      proof one_more_carried(network, before, @packets, source, station_count)
      next_round.push(source)
    }

    round = next_round
  }
}

// Only the group's quotas have changed, and none whose route passes through a relay that was full.
spec fn only_adds(
  before: Quotas,
  after: Quotas,
  network: Network,
  schedule: Schedule,
  group: [Station],
) -> Bool {
  every at in 0..station_count {
    after.spent[at] >= before.spent[at]
      and (after.packets[at] == before.packets[at]
        or (group.has(at) and every relay in traffic.route(network, at) {
          before.spent[relay] < schedule.slots[relay].size
        }))
  }
}

// Counts one more packet from the source, which spends a slot at each station of its route.
pub fn Quotas.add(edit self, source: Station, route: [Station]) {
  claim every at in 0..station_count {
    @packets[at] == (old @packets)[at] + if at == source { 1 } else { 0 }
  }

  claim if every i in 0..route.size { not route[..i].has(route[i]) } {
    every at in 0..station_count {
      @spent[at] == (old @spent)[at] + if route.has(at) { 1 } else { 0 }
    }
  }

  @packets[source] += 1
  for relay in route { @spent[relay] += 1 }
}

proof fn one_more_carried(
  network: Network,
  before: [Size],
  after: [Size],
  source: Station,
  count: Int,
) {
  require before.size == station_count and after.size == station_count and count <= station_count
  require every at in 0..station_count {
    after[at] == before[at] + if at == source { 1 } else { 0 }
  }

  claim every relay in 0..station_count {
    carried(network, after, relay, count)
      == carried(network, before, relay, count)
        + if source < count and traffic.route(network, source).has(relay) { 1 } else { 0 }
  }

  if count > 0 { one_more_carried(network, before, after, source, count - 1) }
}
