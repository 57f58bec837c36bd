// What each station is told about itself. README.md explains the fields.
import ./negotiation { Negotiation }
import ./network { Network, post, Station, station_count }
import ./proposal { Proposal }
import ./quota
import ./schedule { Schedule }
import ./traffic

// How a schedule suits the network as it's now reported. Each list has an item for each station.
data Assessment { schedule: Schedule, shortfalls: List<Int>, clashes: Schedule }

fn assess(network: Network, schedule: Schedule) -> Assessment {
  claim result.schedule == schedule
  claim every station in 0..station_count {
    result.shortfalls[station]
      == max(traffic.load(network, station, station_count) - schedule.slots[station].size, 0)
  }

  claim identical(result.clashes, schedule.clashes(network))

  needs = traffic.needs(network)
  Assessment {
    schedule,
    shortfalls: List.filled_by(station_count, at => max(needs[at] - schedule.slots[at].size, 0)),
    clashes: schedule.clashes(network),
  }
}

// Returns each station's line. The post has no slots, so its line sums up the whole network.
pub fn lines(talks: Negotiation) -> List<Text> {
  needs = traffic.needs(talks.network)
  running = assess(talks.network, talks.running)
  var all = List.filled_by(station_count, station => {
    route = route_word(talks.network, station)
    "station={station} need={needs[station]} route={route} {running.fields(station, "")}"
  })

  if talks.next is some(next) {
    coming = assess(talks.network, next.schedule)
    for station in talks.running.changed_by(next.schedule) {
      all[station].add(" {switch_fields(next, station)} {coming.fields(station, "next_")}")
    }
  }

  var limited = Set<Station>()
  for station, packets in quota.deal(talks.network, talks.running).packets {
    if packets == talks.network.demand(station) { continue }
    limited.add(station)
    all[station].add(" quota={packets}")
  }

  for station in talks.silence.stations { all[station].add(" silent=yes") }

  all[post] = summary(talks, running)
  all[post].add(optional_list("priority_stations", talks.network.priority))
  all[post].add(optional_list("limited_stations", limited))
  all[post].add(optional_list("silent_stations", talks.silence.stations))
  if talks.is_held() { all[post].add(" held=yes") }
  all
}

fn optional_list(name: Str, stations: Set<Station>) -> Text {
  if stations.is_empty() { "" } else { " {name}={numbers(stations.map(station => Int(station)))}" }
}

fn summary(talks: Negotiation, running: Assessment) -> Text {
  stations = List.filled_by(station_count, station => station)
  short = numbers(stations.filter(station => running.shortfalls[station] > 0))
  clashing = numbers(stations.filter(station => not running.clashes.slots[station].is_empty()))
  line = "running={talks.running_version} short_stations={short} clashing_stations={clashing}"

  next = talks.next else return line
  phase = if next.is_agreed { "agreed" } else { "offered" }
  waiting = numbers(next.waiting_for(talks.running).map(station => Int(station)))
  "{line} next={next.version} phase={phase} from={next.from} waiting_for={waiting}"
}

fn route_word(network: Network, station: Station) -> Str {
  if not network.reports.has(station) { return "unreported" }
  if traffic.reaches_post(network, station) { "ok" } else { "broken" }
}

fn Assessment.fields(self, station: Station, prefix: Str) -> Text {
  slots = numbers(@schedule.slots[station].map(slot => Int(slot)))
  clashes = numbers(@clashes.slots[station].map(slot => Int(slot)))
  "{prefix}slots={slots} {prefix}short={@shortfalls[station]} {prefix}clash={clashes}"
}

fn switch_fields(next: Proposal, station: Station) -> Text {
  phase = if next.is_agreed {
    "agreed"
  } else if next.acknowledged.has(station) {
    "acked"
  } else {
    "offered"
  }

  "next={next.version} phase={phase} from={next.from}"
}

fn numbers(items: [Int]) -> Text {
  if items.is_empty() { "-" } else { items.sorted().map(item => "{item}").join(",") }
}
