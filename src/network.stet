// What the stations have reported about the radio network.
import server/store

pub const station_count = 256  // A radio's address is one byte.
pub const max_slots = 1_024

pub type Station = Int where 0 <= it < station_count
pub type Demand = Int where 0 <= it <= max_slots  // In packets per frame. A slot carries one.

// The observation post. It counts as a hop, but it only receives.
pub const post: Station = 0

pub data Report { demand: Demand, next_hop: Station, hears: Set<Station> }

pub data Network { reports: Map<Station, Report> = Map() }

pub Network is store.Row

pub fn Network.demand(self, station: Station) -> Demand { @reports.get(station)?.demand else 0 }

pub fn Network.next_hop(self, station: Station) -> Station? { @reports.get(station)?.next_hop }
