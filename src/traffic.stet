// Works out how many slots each station needs, for its own packets and for those that it relays.
import ./network { Network, post, Station, station_count }

// Returns the stations that transmit a packet from `source`, in order. The list stops before the
// post, at a relay that hasn't reported, or where the packet would go around a loop.
pub fn route(network: Network, source: Station) -> List<Station> {
  claim result.first() == if source == post { none } else { some(source) }
  claim every i in 1..result.size { network.next_hop(result[i - 1]) == result[i] }
  claim not result.has(post)
  claim every i in 0..result.size { not result[..i].has(result[i]) }
  claim terminates
  claim never panics

  // No relay is left out.
  claim if result.last() is some(last) and network.next_hop(last) is some(next) {
    next == post or result.has(next)
  }

  var senders = List<Station>(), sender = source
  while sender != post and not senders.has(sender) {
    decreases station_count - senders.size

    proof pigeonhole_in_range(senders + [sender], station => station, 0, station_count)
    senders.push(sender)
    sender = network.next_hop(sender) else break
  }

  senders
}

// Returns each station's route.
pub fn routes(network: Network) -> List<List<Station>> {
  claim result.size == station_count
  claim every source in 0..station_count { result[source] == route(network, source) }

  List.filled_by(station_count, source => route(network, source))
}

pub fn reaches_post(network: Network, source: Station) -> Bool {
  last = route(network, source).last() else return true
  network.next_hop(last) == post
}

// The packets per frame that `relay` has to transmit for the stations numbered below `count`.
pub spec fn load(network: Network, relay: Station, count: Int) -> Int {
  source = Station.of(count - 1) else return 0
  load(network, relay, count - 1)
    + if route(network, source).has(relay) { network.demand(source) } else { 0 }
}

// Returns each station's need, in slots per frame.
pub fn needs(network: Network) -> List<Size> {
  claim result.size == station_count
  claim every relay in 0..station_count { result[relay] == load(network, relay, station_count) }

  var totals: List<Size> = List.filled(station_count, 0)
  for source in 0..station_count {
    senders = route(network, source)
    for relay in 0..station_count {
      if senders.has(relay) { totals[relay] += network.demand(source) }
    }
  }

  totals
}
