// Connections, tokens, and starting and stopping. The server's other tests are in scenes/.
import server/scenarios { checkpoint, send_sigterm, start, wait, write_bytes }
import ./fields { field }
import ./scenes/node {
  exchange, news, send, short_frames, sign_in, status, token, with_frame, with_server,
}
import ./scenes/setups { offer_to_two, set_up_ridge, start_two }

with scenarios

// ## What callers are told

test "a station reports, and a bad report leaves its connection open" {
  with_server(() => {
    sign_in([0, 1])
    expect send(1, "REPORT send=1 to=1 hears=0") == "ERR bad"
    expect send(1, "REPORT send=1 to=0 hears=1") == "ERR bad"
    expect send(1, "REPORT send=1 to=0 hears=0").starts_with("OK station=1 need=1 route=ok ")
    expect send(0, "REPORT send=1 to=1 hears=1") == "ERR forbidden"
  })
}

test "a station is sent each change to its status, and nothing else" {
  with_server(() => {
    start_two()
    expect exchange(3, "HELLO {token(3)}\n")[1..]
      == ["NEWS station=3 need=0 route=unreported slots=- short=0 clash=-"]
    for station in [1, 2] { _ = news(station) }

    _ = send(1, "REPORT send=1 to=8 hears=8,9")
    expect news(2).map(line => (field(line, "clash"), field(line, "phase"))) == [("0", "offered")]
    expect exchange(2, "ACK 3\n").size == 1
    wait(10m)
    expect news(1) == ["NEWS station=1 need=1 route=broken slots=0 short=0 clash=- quota=0"]
    expect news(2) == ["NEWS station=2 need=1 route=broken slots=1 short=0 clash=- quota=0"]
    expect news(3) == []
  })
}

test "a loosely spaced report is answered, and is news only on the station's other connection" {
  with_frame(16, () => {
    set_up_ridge()
    _ = send(0, "HOLD")
    _ = write_bytes("second", "HELLO {token(2)}\n", 1s)

    line = "station=2 need=2 route=ok slots=1 short=1 clash=- quota=1"
    expect exchange(2, " REPORT  send=2 to=0 hears=0,0\r\n") == ["OK {line}"]
    expect write_bytes("second", "", 1s).bytes().utf8_lossy() == "NEWS {line}\n"
    expect news(2) == []
  })
}

test "the post sees the whole network, and what it hears can make a clash" {
  with_server(() => {
    start_two()
    sign_in([0])
    expect send(0, "LIST").lines() == [
      "ROW station=1 need=1 route=broken slots=0 short=0 clash=- quota=0",
      "ROW station=2 need=1 route=broken slots=0 short=0 clash=- quota=0",
      "ROW station=8 need=1 route=unreported slots=- short=1 clash=-",
      "ROW station=9 need=1 route=unreported slots=- short=1 clash=-",
      "OK running=2 short_stations=8,9 clashing_stations=- limited_stations=1,2",
    ]

    summary = send(0, "HEARS 1,2")
    expect field(summary, "clashing_stations") == "1,2" and field(summary, "waiting_for") == "2"
    expect field(send(0, "ACK 3"), "waiting_for") == "2"
    expect send(0, "HEARS 0") == "ERR bad"
  })
}

// ## Who may do what

test "nothing is run for a caller without a token, or after a line that isn't a command" {
  with_server(() => {
    (first, answer) = each(
      ("REPORT send=1 to=0 hears=0", "ERR hello\n"),
      ("HELLO wrong", "ERR token\n"),
      ("HELLO {token(1)}\nGOODBYE", "ERR unknown\n"),
      ("x".repeat(3_000), "ERR long\n"),
    )
    reply = write_bytes("stranger", "{first}\nREPORT send=1 to=0 hears=0\n", 1s)
    expect reply.bytes().utf8_lossy().lines().last() == answer.trim_end()
    expect reply.is_closed()
    sign_in([1])
    expect field(status(1), "route") == "unreported"
  })
}

test "a caller has 30 seconds to sign in, and a station may then stay quiet" {
  with_server(() => {
    sign_in([1])
    expect not write_bytes("stranger", "", 29s).is_closed()
    reply = write_bytes("stranger", "", 2s)
    expect reply.is_closed() and reply.bytes().is_empty()

    wait(5s)
    expect status(1) == "OK station=1 need=0 route=unreported slots=- short=0 clash=-"
  })
}

test "only the post can use the post's commands" {
  with_server(() => {
    sign_in([1])
    for request in ["LIST", "HEARS 2", "PRIORITY 1", "RETIRE 2", "HOLD", "RESUME"] {
      expect send(1, request) == "ERR forbidden"
    }
  })
}

test "a station can't acknowledge for another, or become another by a second HELLO" {
  with_server(() => {
    offer_to_two()
    sign_in([0])
    for station in [0, 1, 1] { _ = send(station, "ACK 2") }
    expect send(1, "HELLO {token(2)}\nACK 2") == "ERR unknown"
    wait(short_frames(6))
    expect field(status(0), "waiting_for") == "2" and field(status(0), "running") == "0"
    wait(1m)
    expect field(status(0), "silent_stations") == "1,2" and field(status(0), "running") == "0"
  })
}

test "nothing that others are told, or that's logged, depends on a station's token" {
  secret = each("a-first-secret-for-station-1", "B-SECOND-AND-LONGER-SECRET-OF-THAT-STATION")
  with_server(() => {
    since = checkpoint()
    start(["TOKENS=0:{token(0)},1:{secret},2:{token(2)}"])
    expect send(1, "HELLO {secret}\nREPORT send=0 to=0 hears=2").contains("OK station=1")

    for guess in ["", "1", secret[..secret.size - 1], "{secret}x", "{secret} ", "1:{secret}"] {
      expect exchange(9, "HELLO {guess}\n") == ["ERR token"]
    }

    expect exchange(2, "HELLO {token(2)}\nLIST\nACK 1\nACK\nWHO 1\n")[1..] == [
      "NEWS station=2 need=0 route=unreported slots=- short=0 clash=-",
      "ERR forbidden",
      "ERR stale",
      "ERR bad",
      "ERR unknown",
    ]
    expect exchange(0, "HELLO {token(0)}\nLIST\n")[1..] == [
      "NEWS running=0 short_stations=- clashing_stations=-",
      "ROW station=1 need=0 route=ok slots=- short=0 clash=-",
      "OK running=0 short_stations=- clashing_stations=-",
    ]
    expect not since.was_logged(secret[..16])
  })
}

// ## Starting and stopping

test "a token's name has to be a station's number, and two stations can't share a token" {
  with_server(() => {
    send_sigterm()
    since = checkpoint()
    start([each("TOKENS=summit:{token(1)}", "TOKENS=1:{token(1)},2:{token(1)}")])
    expect since.exit_codes() == [2]
  })
}

test "a shutdown doesn't wait for an idle station" {
  with_server(() => {
    sign_in([1])
    since = checkpoint()
    send_sigterm()
    expect since.exit_codes() == [0]
    expect checkpoint().at - since.at < 1000
  })
}
