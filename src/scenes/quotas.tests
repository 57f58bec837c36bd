// Quotas, priority, and how a full frame is shared.
import server/scenarios { start }
import ../fields { field, number }
import ./node {
  come_to_rest, news, pass_frames, quotas_of, reconnect, send, slot_counts, slots_of, status,
  with_frame,
}
import ./setups { set_up, set_up_ridge }

with scenarios

test "quotas follow a report and the priority list at once, with no acknowledgment" {
  with_frame(16, () => {
    set_up_ridge()
    reply = send(1, "REPORT send=3 to=0 hears=0")
    expect ["need", "short", "next"].map(name => number(reply, name)) == [5, 2, 4]
    expect reply.ends_with(" quota=1") and quotas_of([3]) == [""]

    expect field(send(0, "PRIORITY 1"), "next") == "4"
    expect news(3).map(line => (field(line, "short"), field(line, "quota"))) == [("0", "0")]
    expect quotas_of([1]) == [""]

    pass_frames(5, answering: [1, 2, 3])
    expect status(0) == "OK running=4 short_stations=- clashing_stations=- priority_stations=1"
  })
}

// Station 5 is behind a relay, and asks for as much as each of 2, 3 and 4.
fn set_up_crowd() {
  set_up(["send=0 to=0 hears=0"] + List.filled(3, "send=4 to=0 hears=0") + ["send=4 to=1 hears=1"])
}

fn expect_crowd_shares_equally() {
  expect slot_counts([1, 2, 3, 4, 5]) == [2, 2, 2, 2, 2]
  expect [1, 2, 3, 4, 5].all(station => number(status(station), "short") == 2)
  expect quotas_of([1, 2, 3, 4, 5]) == ["", "2", "2", "2", "2"]
  expect status(0).ends_with(" clashing_stations=- limited_stations=2,3,4,5")
}

test "a full frame gives a station only the slots that its relay can follow" {
  with_frame(8, () => {
    set_up_crowd()
    expect_crowd_shares_equally()
  })
}

test "a priority station gets all that it sends, over a restart, until the list is cleared" {
  with_frame(8, () => {
    set_up_crowd()
    reply = send(0, "PRIORITY 5")
    expect field(reply, "phase") == "offered"
    expect reply.ends_with(" priority_stations=5 limited_stations=2,3,4,5")
    come_to_rest()
    expect slot_counts([1, 5]) == [4, 4] and quotas_of([1, 5]) == ["", ""]
    expect quotas_of([2, 3, 4]).sorted() == ["1", "1", "2"]

    rows = send(0, "LIST")
    start([])
    reconnect([0, 1, 2, 3, 4, 5])
    expect send(0, "LIST") == rows

    _ = send(0, "PRIORITY -")
    come_to_rest()
    expect_crowd_shares_equally()
  })
}

test "a huge demand takes nobody's slots, unless it has priority" {
  with_frame(16, () => {
    set_up(List.filled(3, "send=4 to=0 hears=0"))
    _ = send(4, "REPORT send=1024 to=0 hears=0")
    expect field(status(0), "waiting_for") == "4"
    come_to_rest()
    expect slot_counts([4]) == [4] and status(4).ends_with(" short=1020 clash=- quota=4")

    expect field(send(0, "PRIORITY 4"), "waiting_for") == "1,2,3,4"
    come_to_rest()
    expect quotas_of([1, 2, 3, 4]) == ["0", "0", "0", "16"]
    expect slots_of([1, 2, 3]) == ["-", "-", "-"]
  })
}

test "a loop shares only what a whole route leaves, even with priority" {
  with_frame(16, () => {
    for (station, route) in [(2, "6 to=3 hears=1"), (3, "6 to=2 hears=1"), (1, "8 to=0 hears=0")] {
      _ = send(station, "REPORT send={route}")
      come_to_rest()
    }

    expect slot_counts([1, 2, 3]) == [8, 4, 4] and quotas_of([1, 2, 3]) == ["", "0", "0"]
    expect field(send(0, "PRIORITY 2,3"), "next") == ""
  })
}

test "a plan around a silent relay carries only what its slots can" {
  with_frame(16, () => {
    set_up_ridge()
    _ = send(3, "REPORT send=5 to=1 hears=1,2")
    _ = send(0, "PRIORITY 3")
    pass_frames(20, answering: [2, 3])
    expect slots_of([1]) == ["0,3,5"] and quotas_of([1, 3]) == ["0", "3"]
    expect slot_counts([3]) == [3] and number(status(3), "short") == 2
    expect status(0)
      .ends_with(" waiting_for=1 priority_stations=3 limited_stations=1,3 silent_stations=1")

    come_to_rest()
    expect field(status(0), "limited_stations") == ""
  })
}

test "a newcomer gets a station's last slot only by priority" {
  with_frame(2, () => {
    for station in [2, 3] {
      _ = send(station, "REPORT send=1 to=0 hears=0")
      come_to_rest()
    }

    expect send(1, "REPORT send=1 to=0 hears=0").ends_with(" slots=- short=1 clash=- quota=0")
    expect field(send(0, "PRIORITY 9,1"), "priority_stations") == "1,9"
    come_to_rest()
    expect slot_counts([1]) == [1] and quotas_of([2, 3]).sorted() == ["", "0"]
    expect field(send(0, "RETIRE 1"), "priority_stations") == "9"
  })
}
