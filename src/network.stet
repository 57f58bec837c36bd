// What the stations and the post have reported about the radio network.

pub const station_count = 256  // A radio's address is one byte.
pub const max_slots = 1_024

pub type Station = Int where 0 <= it < station_count
pub type Demand = Int where 0 <= it <= max_slots  // In packets per frame. A slot carries one.

// The observation post. It counts as a hop, but it only receives.
pub const post: Station = 0

pub data Report { demand: Demand, next_hop: Station, hears: Set<Station> }

// Whom the post hears is kept as its report, since the post is a hop like any other, and its links
// are then found in the same way. It sends nothing, and as its own next hop it adds no link.
pub fn Report.of_post(take hears: Set<Station>) -> Report {
  Report { demand: 0, next_hop: post, hears }
}

pub data Network {
  reports: Map<Station, Report> = Map(),
  priority: Set<Station> = Set(),  // Their own packets come first. They needn't have reported.
}

pub fn Network.demand(self, station: Station) -> Demand { @reports.get(station)?.demand else 0 }

pub fn Network.next_hop(self, station: Station) -> Station? { @reports.get(station)?.next_hop }

// The post's report doesn't count.
pub fn Network.has_station_report(self) -> Bool {
  any station in 0..station_count { station != post and @reports.has(station) }
}

// Whether the report differs from the station's last one in its demand at most.
pub fn Network.has_same_links(self, station: Station, report: Report) -> Bool {
  @reports.get(station) is some(last)
    and last.next_hop == report.next_hop
    and last.hears == report.hears
}

// Returns the stations that have reported or been named as a relay, in order, without the post.
pub fn Network.known_stations(self) -> List<Station> {
  named = @reports.keys() + @reports.map((_, report) => report.next_hop)
  Set.of(named).keys().filter(station => station != post).sorted()
}

// One side's word is enough for a link, since a signal that only carries one way still interferes.
pub spec fn Network.has_link(self, a: Station, b: Station) -> Bool {
  (@reports.get(a) is some(of_a) and (of_a.hears.has(b) or of_a.next_hop == b))
    or (@reports.get(b) is some(of_b) and (of_b.hears.has(a) or of_b.next_hop == a))
}

pub spec fn Network.within_two_hops(self, a: Station, b: Station) -> Bool {
  a != b
    and (@has_link(a, b)
      or any middle in 0..station_count { @has_link(a, middle) and @has_link(middle, b) })
}

fn Network.names(self, reporter: Station, other: Station) -> Bool {
  @reports.get(reporter) is some(report) and (report.next_hop == other or report.hears.has(other))
}

pub fn Network.neighbors(self, a: Station) -> Set<Station> {
  claim every b in 0..station_count { result.has(b) == @has_link(a, b) }

  var found = Set<Station>()
  for b in 0..station_count {
    if @names(a, b) or @names(b, a) { found.add(b) }
  }

  found
}

// Returns, for each station, the others that are within two hops of it.
pub fn Network.rivals(self) -> List<Set<Station>> {
  claim result.size == station_count
  claim every a in 0..station_count {
    every b in 0..station_count { result[a].has(b) == @within_two_hops(a, b) }
  }

  links = List.filled_by(station_count, a => @neighbors(a))
  List.filled_by(station_count, a => rivals_of(links, a))
}

fn rivals_of(links: [Set<Station>], a: Station) -> Set<Station> {
  require links.size == station_count
  claim every b in 0..station_count {
    result.has(b)
      == (a != b
        and (links[a].has(b)
          or any middle in 0..station_count { links[a].has(middle) and links[b].has(middle) }))
  }

  var found = Set<Station>()
  for b in 0..station_count {
    if a != b and (links[a].has(b) or links[a].has_any(links[b])) { found.add(b) }
  }

  found
}
