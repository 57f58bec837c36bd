// Parses a line into a request. README.md describes the protocol.
import ./network { Demand, post, Report, Station }

pub type Request =
  | report(Report)
  | acknowledge(version: Int)
  | come_back
  | status
  | post_hears(Set<Station>)
  | prioritize(Set<Station>)
  | list
  | retire(Station)
  | hold
  | resume

// Why a request was refused. The caller gets "ERR" and the case's name.
pub type Refusal =
  | unknown    // There's no such command.
  | bad        // The arguments are malformed or out of range.
  | forbidden  // The command isn't for this caller.
  | stale      // That version isn't running or on its way.

// Refuses a request that this caller can't make.
pub fn Request.check(self, caller: Station) {
  match self {
    :report(report) => {
      if caller == post { fail Refusal.forbidden }
      if report.next_hop == caller or report.hears.has(caller) { fail Refusal.bad }
    }
    :post_hears(stations) | :prioritize(stations) => {
      if caller != post { fail Refusal.forbidden }
      if stations.has(post) { fail Refusal.bad }
    }
    :retire(station) => {
      if caller != post { fail Refusal.forbidden }
      if station == post { fail Refusal.bad }
    }
    :come_back => if caller == post { fail Refusal.forbidden }
    :list | :hold | :resume => if caller != post { fail Refusal.forbidden }
    :acknowledge(_) | :status => {}
  }
}

// Returns the token in a connection's first line.
pub fn parse_hello(line: [u8]) -> Str? { (try line.utf8()).strip_prefix("HELLO ") }

pub fn parse(line: [u8]) -> Request {
  text = line.utf8() else fail Refusal.unknown
  match text.words().list() {
    ["REPORT", send, to, hears] => :report(Report {
      demand: Demand.of(parse_number(field("send", send))) else fail Refusal.bad,
      next_hop: parse_station(field("to", to)),
      hears: parse_stations(field("hears", hears)),
    })
    ["ACK", version] => :acknowledge(parse_number(version))
    ["BACK"] => :come_back
    ["STATUS"] => :status
    ["HEARS", stations] => :post_hears(parse_stations(stations))
    ["PRIORITY", stations] => :prioritize(parse_stations(stations))
    ["LIST"] => :list
    ["RETIRE", station] => :retire(parse_station(station))
    ["HOLD"] => :hold
    ["RESUME"] => :resume
    ["REPORT" | "ACK" | "STATUS" | "HEARS" | "PRIORITY" | "LIST" | "RETIRE", ..] => fail Refusal.bad
    ["BACK" | "HOLD" | "RESUME", ..] => fail Refusal.bad
    else => fail Refusal.unknown
  }
}

fn field(name: Str, word: Str) -> Text { word.strip_prefix("{name}=") else fail Refusal.bad }

fn parse_number(word: Str) -> Int { word.parse_digits(10) else fail Refusal.bad }

pub fn parse_station(word: Str) -> Station { Station.of(parse_number(word)) else fail Refusal.bad }

fn parse_stations(word: Str) -> Set<Station> {
  if word == "-" { return Set() }
  Set.of(word.split(',').map(part => parse_station(part)))
}
