// Runs the built server at its largest size: 255 stations around the post call at once, and fill
// a frame of 1,024 slots. PROGRAM is the server, and PORT is a free port.
import exec
import net
import settings
import tasks
import server/listener

const stations = List.filled_by(255, i => i + 1)

fn token(station: Int) -> Text { "secret-of-station-{station}" }

// Makes one request on a new connection, and returns the reply's lines.
fn exchange(port: net.Port, station: Int, request: Str) -> List<Text> {
  socket = net.connect("127.0.0.1", port)
  var connection = listener.wrap_outgoing(socket.id(), 2m), lines = List<Text>()
  connection.send("HELLO {token(station)}\n{request}\n")
  _ = connection.read_line(100)
  loop {
    line = connection.read_line(32 << 10).utf8_lossy()
    if not line.starts_with("NEWS") { lines.push(line) }
    if line.starts_with("OK") or line.starts_with("ERR") { return lines }
  }
}

fn ask(port: net.Port, station: Int, request: Str) -> List<Text> {
  lines = exchange(port, station, request)
  if lines.last() is some(line) and line.starts_with("ERR") { panic("{request} got {line}") }
  lines
}

fn numbers(line: Str, name: Str) -> List<Int> {
  value = line.words().filter_map(word => word.strip_prefix("{name}=")).first() else ""
  value.split(',').filter_map(word => word.to_int())
}

// The last few stations hear all the others, which makes the longest report.
fn report(port: net.Port, station: Int, demand: Int) {
  heard = [0] + stations.filter(other => station > 250 and other != station)
  _ = ask(port, station, "REPORT send={demand} to=0 hears={heard.map(it => "{it}").join(",")}")
}

// These frames are so short that stations can become silent while their requests wait in line, and
// the node then replaces the offer. That's the only reason for an ACK to be refused.
fn acknowledge(port: net.Port, summary: Str) {
  version = numbers(summary, "next")[0]
  waiting = numbers(summary, "waiting_for")
  replies = tasks.map(waiting, station => exchange(port, station, "ACK {version}")[0])
  refusals = replies.filter(reply => not reply.starts_with("OK"))
  if refusals.is_empty() { return }

  later = ask(port, 0, "STATUS")[0]
  is_replaced = numbers(later, "next") != [version] and later.contains("silent_stations")
  if not is_replaced or refusals.any(reply => reply != "ERR stale") { panic("ACK got {refusals}") }
}

// Has each offer acknowledged, and returns the stations' rows once there are no more.
fn come_to_rest(port: net.Port) -> List<Text> {
  for _ in 0..1_000 {
    // This changes nothing, but unlike STATUS it waits for a slow switch and the offer after it.
    summary = ask(port, 0, "RESUME")[0]
    if numbers(summary, "next").is_empty() {
      var lines = ask(port, 0, "LIST")
      _ = lines.pop()
      return lines
    }

    acknowledge(port, summary)
    _ = tasks.sleep(100ms)
  }

  panic("the schedule didn't come to rest")
}

fn check(rows: [Text], used: Int, short: Int) {
  slots = rows.flat_map(row => numbers(row, "slots"))
  if Set.of(slots).size != slots.size { panic("two stations share a slot") }
  if slots.size != used { panic("{slots.size} slots are in use, and not {used}") }
  if rows.any(row => numbers(row, "slots").is_empty()) { panic("a station has no slot") }
  if rows.sum(row => numbers(row, "short")[0]) != short { panic("the shortfall is wrong") }
}

fn main() {
  program = Env.get("PROGRAM") else panic("PROGRAM isn't set")
  port = settings.port("PORT") else panic("PORT isn't set")
  tokens = List.filled_by(256, station => "{station}:{token(station)}").join(",")
  arguments = ["--listen", "127.0.0.1:{port}", "--slots", "1024", "--slot-ms", "1"]
  start = exec.Start { output: :pipe, error: :inherit, settings: [exec.any_env("TOKENS", tokens)] }
  :started(server) =
    exec.start(exec.any_program(program, arguments), start) else panic("the server didn't start")
  if Exec.stream(server, :output)?.next() is none { panic("the server didn't start") }

  _ = tasks.map(stations, station => report(port, station, 4))
  check(come_to_rest(port), used: 1_020, short: 0)

  report(port, 1, 1_024)
  rows = come_to_rest(port)
  check(rows, used: 1_024, short: 1_024 - 8)
  if rows.flat_map(row => numbers(row, "quota")) != [8] {
    panic("only station 1 should be limited")
  }

  // The longest list has everyone but station 1, who then gets just what the others leave.
  report(port, 2, 1_024)
  _ = ask(port, 0, "PRIORITY {stations[1..].map(it => "{it}").join(",")}")
  quotas = come_to_rest(port).flat_map(row => numbers(row, "quota"))
  if quotas != [0, 1_024 - 253 * 4] { panic("with priority, the quotas are {quotas}") }

  // Every station reports during a hold, and nothing is offered until it ends.
  _ = ask(port, 0, "HOLD")
  _ = tasks.map(stations, station => report(port, station, 3))
  held = ask(port, 0, "STATUS")[0]
  if held.contains("next=") or not held.ends_with(" held=yes") { panic("a hold shows {held}") }
  if not ask(port, 0, "RESUME")[0].contains(" phase=offered ") { panic("RESUME made no offer") }

  // Nobody answers that offer for over 9 frames, and then all come back at once.
  _ = tasks.sleep(10s)
  _ = ask(port, 0, "RESUME")
  silent = ask(port, 0, "LIST").count(row => row.ends_with(" silent=yes"))
  if silent != 255 { panic("{silent} stations are told that they're silent") }
  replies = tasks.map(stations, station => ask(port, station, "BACK")[0])
  if replies.any(reply => reply.contains("silent")) { panic("BACK left a station silent") }
  check(come_to_rest(port), used: 765, short: 0)

  if exec.stop(server, :term, 10s) is not :exited(0) { panic("the server didn't stop cleanly") }
}
