// These tests run the real main on a simulated network, disk and clock.
import server/scenarios { checkpoint, send_sigterm, start, wait, write_bytes }
import ./fields { field, number }
import ./scenes/node {
  come_to_rest, exchange, expect_offer, news, pass_frames, quotas_of, reconnect, send, short_frames,
  sign_in, slot_counts, slots_of, status, token, with_frame, with_server,
}
import ./scenes/setups {
  offer_to_two, ridge_at_rest, set_up, set_up_branches, set_up_ridge, start_two,
}

with scenarios

test "a station is sent each change to its status, and nothing else" {
  with_server(() => {
    start_two()
    expect exchange(3, "HELLO {token(3)}\n")[1..]
      == ["NEWS station=3 need=0 route=unreported slots=- short=0 clash=-"]
    for station in [1, 2] { _ = news(station) }

    _ = send(1, "REPORT send=1 to=8 hears=8,9")
    expect news(2).map(line => (field(line, "clash"), field(line, "phase"))) == [("0", "offered")]
    expect exchange(2, "ACK 3\n").size == 1
    wait(10m)
    expect news(1) == ["NEWS station=1 need=1 route=broken slots=0 short=0 clash=- quota=0"]
    expect news(2) == ["NEWS station=2 need=1 route=broken slots=1 short=0 clash=- quota=0"]
    expect news(3) == []
  })
}

test "the post sees the whole network, and what it hears can make a clash" {
  with_server(() => {
    start_two()
    sign_in([0])
    expect send(0, "LIST").lines() == [
      "ROW station=1 need=1 route=broken slots=0 short=0 clash=- quota=0",
      "ROW station=2 need=1 route=broken slots=0 short=0 clash=- quota=0",
      "ROW station=8 need=1 route=unreported slots=- short=1 clash=-",
      "ROW station=9 need=1 route=unreported slots=- short=1 clash=-",
      "OK running=2 short_stations=8,9 clashing_stations=- limited_stations=1,2",
    ]

    summary = send(0, "HEARS 1,2")
    expect field(summary, "clashing_stations") == "1,2" and field(summary, "waiting_for") == "2"
    expect field(send(0, "ACK 3"), "waiting_for") == "2"
    expect send(0, "HEARS 0") == "ERR bad"
  })
}

test "only the post can use the post's commands" {
  with_server(() => {
    sign_in([1])
    for request in ["LIST", "HEARS 2", "PRIORITY 1", "RETIRE 2", "HOLD", "RESUME"] {
      expect send(1, request) == "ERR forbidden"
    }
  })
}

test "a station reports, and a bad report leaves its connection open" {
  with_server(() => {
    sign_in([0, 1])
    expect send(1, "REPORT send=1 to=1 hears=0") == "ERR bad"
    expect send(1, "REPORT send=1 to=0 hears=1") == "ERR bad"
    expect send(1, "REPORT send=1 to=0 hears=0").starts_with("OK station=1 need=1 route=ok ")
    expect send(0, "REPORT send=1 to=1 hears=1") == "ERR forbidden"
  })
}

test "nothing is run for a caller without a token, or after a line that isn't a command" {
  with_server(() => {
    (first, answer) = each(
      ("REPORT send=1 to=0 hears=0", "ERR hello\n"),
      ("HELLO wrong", "ERR token\n"),
      ("HELLO {token(1)}\nGOODBYE", "ERR unknown\n"),
      ("x".repeat(3_000), "ERR long\n"),
    )
    reply = write_bytes("stranger", "{first}\nREPORT send=1 to=0 hears=0\n", 1s)
    expect reply.bytes().utf8_lossy().lines().last() == answer.trim_end()
    expect reply.is_closed()
    sign_in([1])
    expect field(status(1), "route") == "unreported"
  })
}

test "a station can't acknowledge for another, or become another by a second HELLO" {
  with_server(() => {
    offer_to_two()
    sign_in([0])
    for station in [0, 1, 1] { _ = send(station, "ACK 2") }
    expect send(1, "HELLO {token(2)}\nACK 2") == "ERR unknown"
    wait(short_frames(6))
    expect field(status(0), "waiting_for") == "2" and field(status(0), "running") == "0"
    wait(1m)
    expect field(status(0), "silent_stations") == "1,2" and field(status(0), "running") == "0"
  })
}

test "nothing that others are told, or that's logged, depends on a station's token" {
  secret = each("a-first-secret-for-station-1", "B-SECOND-AND-LONGER-SECRET-OF-THAT-STATION")
  with_server(() => {
    since = checkpoint()
    start(["TOKENS=0:{token(0)},1:{secret},2:{token(2)}"])
    expect send(1, "HELLO {secret}\nREPORT send=0 to=0 hears=2").contains("OK station=1")

    for guess in ["", "1", secret[..secret.size - 1], "{secret}x", "{secret} ", "1:{secret}"] {
      expect exchange(9, "HELLO {guess}\n") == ["ERR token"]
    }

    expect exchange(2, "HELLO {token(2)}\nLIST\nACK 1\nACK\nWHO 1\n")[1..] == [
      "NEWS station=2 need=0 route=unreported slots=- short=0 clash=-",
      "ERR forbidden",
      "ERR stale",
      "ERR bad",
      "ERR unknown",
    ]
    expect exchange(0, "HELLO {token(0)}\nLIST\n")[1..] == [
      "NEWS running=0 short_stations=- clashing_stations=-",
      "ROW station=1 need=0 route=ok slots=- short=0 clash=-",
      "OK running=0 short_stations=- clashing_stations=-",
    ]
    expect not since.was_logged(secret[..16])
  })
}

test "a shutdown doesn't wait for an idle station" {
  with_server(() => {
    sign_in([1])
    since = checkpoint()
    send_sigterm()
    expect since.exit_codes() == [0]
    expect checkpoint().at - since.at < 1000
  })
}

test "a token's name has to be a station's number, and two stations can't share a token" {
  with_server(() => {
    send_sigterm()
    since = checkpoint()
    start([each("TOKENS=summit:{token(1)}", "TOKENS=1:{token(1)},2:{token(1)}")])
    expect since.exit_codes() == [2]
  })
}

// ## Quotas and priority

test "quotas follow a report and the priority list at once, with no acknowledgment" {
  with_frame(16, () => {
    set_up_ridge()
    reply = send(1, "REPORT send=3 to=0 hears=0")
    expect ["need", "short", "next"].map(name => number(reply, name)) == [5, 2, 4]
    expect reply.ends_with(" quota=1") and quotas_of([3]) == [""]

    expect field(send(0, "PRIORITY 1"), "next") == "4"
    expect news(3).map(line => (field(line, "short"), field(line, "quota"))) == [("0", "0")]
    expect quotas_of([1]) == [""]

    pass_frames(5, answering: [1, 2, 3])
    expect status(0) == "OK running=4 short_stations=- clashing_stations=- priority_stations=1"
  })
}

// Station 5 is behind a relay, and asks for as much as each of 2, 3 and 4.
fn set_up_crowd() {
  set_up(["send=0 to=0 hears=0"] + List.filled(3, "send=4 to=0 hears=0") + ["send=4 to=1 hears=1"])
}

fn expect_crowd_shares_equally() {
  expect slot_counts([1, 2, 3, 4, 5]) == [2, 2, 2, 2, 2]
  expect [1, 2, 3, 4, 5].all(station => number(status(station), "short") == 2)
  expect quotas_of([1, 2, 3, 4, 5]) == ["", "2", "2", "2", "2"]
  expect status(0).ends_with(" clashing_stations=- limited_stations=2,3,4,5")
}

test "a full frame gives a station only the slots that its relay can follow" {
  with_frame(8, () => {
    set_up_crowd()
    expect_crowd_shares_equally()
  })
}

test "a priority station gets all that it sends, over a restart, until the list is cleared" {
  with_frame(8, () => {
    set_up_crowd()
    reply = send(0, "PRIORITY 5")
    expect field(reply, "phase") == "offered"
    expect reply.ends_with(" priority_stations=5 limited_stations=2,3,4,5")
    come_to_rest()
    expect slot_counts([1, 5]) == [4, 4] and quotas_of([1, 5]) == ["", ""]
    expect quotas_of([2, 3, 4]).sorted() == ["1", "1", "2"]

    rows = send(0, "LIST")
    start([])
    reconnect([0, 1, 2, 3, 4, 5])
    expect send(0, "LIST") == rows

    _ = send(0, "PRIORITY -")
    come_to_rest()
    expect_crowd_shares_equally()
  })
}

test "a huge demand takes nobody's slots, unless it has priority" {
  with_frame(16, () => {
    set_up(List.filled(3, "send=4 to=0 hears=0"))
    _ = send(4, "REPORT send=1024 to=0 hears=0")
    expect field(status(0), "waiting_for") == "4"
    come_to_rest()
    expect slot_counts([4]) == [4] and status(4).ends_with(" short=1020 clash=- quota=4")

    expect field(send(0, "PRIORITY 4"), "waiting_for") == "1,2,3,4"
    come_to_rest()
    expect quotas_of([1, 2, 3, 4]) == ["0", "0", "0", "16"]
    expect slots_of([1, 2, 3]) == ["-", "-", "-"]
  })
}

test "a loop shares only what a whole route leaves, even with priority" {
  with_frame(16, () => {
    for (station, route) in [(2, "6 to=3 hears=1"), (3, "6 to=2 hears=1"), (1, "8 to=0 hears=0")] {
      _ = send(station, "REPORT send={route}")
      come_to_rest()
    }

    expect slot_counts([1, 2, 3]) == [8, 4, 4] and quotas_of([1, 2, 3]) == ["", "0", "0"]
    expect field(send(0, "PRIORITY 2,3"), "next") == ""
  })
}

test "a plan around a silent relay carries only what its slots can" {
  with_frame(16, () => {
    set_up_ridge()
    _ = send(3, "REPORT send=5 to=1 hears=1,2")
    _ = send(0, "PRIORITY 3")
    pass_frames(20, answering: [2, 3])
    expect slots_of([1]) == ["0,3,5"] and quotas_of([1, 3]) == ["0", "3"]
    expect slot_counts([3]) == [3] and number(status(3), "short") == 2
    expect status(0)
      .ends_with(" waiting_for=1 priority_stations=3 limited_stations=1,3 silent_stations=1")

    come_to_rest()
    expect field(status(0), "limited_stations") == ""
  })
}

test "a newcomer gets a station's last slot only by priority" {
  with_frame(2, () => {
    for station in [2, 3] {
      _ = send(station, "REPORT send=1 to=0 hears=0")
      come_to_rest()
    }

    expect send(1, "REPORT send=1 to=0 hears=0").ends_with(" slots=- short=1 clash=- quota=0")
    expect field(send(0, "PRIORITY 9,1"), "priority_stations") == "1,9"
    come_to_rest()
    expect slot_counts([1]) == [1] and quotas_of([2, 3]).sorted() == ["", "0"]
    expect field(send(0, "RETIRE 1"), "priority_stations") == "9"
  })
}

// ## Holding the schedule

test "a hold and its end can be repeated, and are no news to a station" {
  with_frame(16, () => {
    set_up_ridge()
    for _ in 0..2 { expect send(0, "HOLD") == "{ridge_at_rest} held=yes" }
    for _ in 0..2 { expect send(0, "RESUME") == ridge_at_rest }
    for station in 1..=5 { expect news(station) == [] }
  })
}

test "shortfalls show during a hold, and one offer meets them after it" {
  with_frame(16, () => {
    set_up_ridge()
    _ = send(0, "HOLD")
    expect send(1, "REPORT send=3 to=0 hears=0")
      == "OK station=1 need=5 route=ok slots=0,3,5 short=2 clash=- quota=1"
    _ = send(4, "REPORT send=1 to=0 hears=0")
    pass_frames(12, answering: [])
    expect status(0)
      == "OK running=3 short_stations=1,4 clashing_stations=- limited_stations=1,4 held=yes"

    expect_offer(send(0, "RESUME"), 4, waiting_for: "1,4")
    come_to_rest()
    expect status(0) == "OK running=4 short_stations=- clashing_stations=-"
  })
}

test "a hold drops an open offer, and nobody becomes silent over it" {
  with_frame(16, () => {
    set_up_ridge()
    _ = send(1, "REPORT send=3 to=0 hears=0")
    _ = send(4, "REPORT send=1 to=0 hears=0")
    expect field(send(1, "ACK 5"), "phase") == "acked"
    held = send(0, "HOLD")
    expect held
      == "OK running=3 short_stations=1,4 clashing_stations=- limited_stations=1,4 held=yes"
    expect news(1) == ["NEWS station=1 need=5 route=ok slots=0,3,5 short=2 clash=- quota=1"]
    expect news(4) == ["NEWS station=4 need=1 route=ok slots=- short=1 clash=- quota=0"]
    expect send(4, "ACK 5") == "ERR stale"

    pass_frames(12, answering: [])
    expect status(0) == held
    expect_offer(send(0, "RESUME"), 6, waiting_for: "1,4")
    expect field(status(0), "silent_stations") == ""
  })
}

test "a clash lasts until the hold ends" {
  with_frame(16, () => {
    set_up_branches()
    _ = send(0, "HOLD")
    expect send(3, "REPORT send=1 to=1 hears=1,4").ends_with(" slots=1 short=0 clash=1")
    expect status(0) == "OK running=5 short_stations=- clashing_stations=1,2,3,4 held=yes"

    expect_offer(send(0, "RESUME"), 6, waiting_for: "3,4")
    come_to_rest()
    expect status(0) == "OK running=6 short_stations=- clashing_stations=-"
  })
}

test "a silent station stays silent through a hold, and the offer after it goes around it" {
  with_frame(16, () => {
    set_up_ridge()
    _ = send(1, "REPORT send=3 to=0 hears=0")
    pass_frames(12, answering: [])
    held = send(0, "HOLD")
    expect field(held, "next") == "" and held.ends_with(" silent_stations=1 held=yes")

    _ = send(4, "REPORT send=1 to=0 hears=0")
    resumed = send(0, "RESUME")
    expect_offer(resumed, 5, waiting_for: "4")
    expect field(resumed, "silent_stations") == "1"
  })
}

test "a refused request neither begins a hold nor ends one" {
  with_frame(16, () => {
    set_up_ridge()
    expect send(1, "HOLD") == "ERR forbidden" and send(0, "HOLD 5") == "ERR bad"
    expect status(0) == ridge_at_rest

    _ = send(0, "HOLD")
    expect send(1, "RESUME") == "ERR forbidden" and send(0, "RESUME now") == "ERR bad"
    expect status(0) == "{ridge_at_rest} held=yes"
  })
}
