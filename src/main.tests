// These tests run the real main on a simulated network, disk and clock.
import server/scenarios { checkpoint, send_sigterm, set_disk_fault, start, write_bytes }

with scenarios

fn token(station: Int) -> Text { "secret-of-station-{station}" }

fn with_server(scenario: fn()) {
  tokens = List.filled_by(6, station => "{station}:{token(station)}").join(",")
  scenarios.run(main, settings: ["--listen", "127.0.0.1:8090", "TOKENS={tokens}"], scenario)
}

// Sends text on the named connection, which stays open, and returns what arrives.
fn exchange(connection: Str, text: Str) -> Text {
  write_bytes(connection, text, 1s).bytes().utf8_lossy().trim_end()
}

fn send(station: Int, request: Str) -> Text { exchange("station-{station}", "{request}\n") }

fn sign_in(stations: [Int]) {
  for station in stations {
    expect send(station, "HELLO {token(station)}").starts_with("OK station={station}")
  }
}

test "a station reports, and a bad report leaves its connection open" {
  with_server(() => {
    sign_in([0, 1])
    expect send(1, "REPORT send=1 to=1 hears=0") == "ERR bad"
    expect send(1, "REPORT send=1 to=0 hears=1") == "ERR bad"
    expect send(1, "REPORT send=1 to=0 hears=0") == "OK"
    expect send(0, "REPORT send=1 to=1 hears=1") == "ERR forbidden"
  })
}

test "nothing is run for a caller without a token, or after a line that isn't a command" {
  with_server(() => {
    (first, answer) = each(
      ("REPORT send=1 to=0 hears=0", "ERR hello\n"),
      ("HELLO wrong", "ERR token\n"),
      ("HELLO {token(1)}\nGOODBYE", "OK station=1\nERR unknown\n"),
      ("x".repeat(3_000), "ERR long\n"),
    )
    reply = write_bytes("stranger", "{first}\nREPORT send=1 to=0 hears=0\n", 1s)
    expect reply.bytes() == answer
    expect reply.is_closed()
  })
}

test "a report that can't be saved isn't confirmed" {
  with_server(() => {
    sign_in([1])
    set_disk_fault(:full)
    expect send(1, "REPORT send=1 to=0 hears=0") == "ERR down"
  })
}

test "a shutdown doesn't wait for an idle station" {
  with_server(() => {
    sign_in([1])
    since = checkpoint()
    send_sigterm()
    expect since.exit_codes() == [0]
    expect checkpoint().at - since.at < 1000
  })
}

test "a token's name has to be a station's number" {
  with_server(() => {
    send_sigterm()
    since = checkpoint()
    start(["TOKENS=summit:{token(1)}"])
    expect since.exit_codes() == [2]
  })
}
