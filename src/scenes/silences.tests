// How the node goes ahead without a silent station, and how that station comes back.
import server/scenarios { power_loss, start, wait }
import ../fields { field, number, numbers }
import ../negotiation { Negotiation }
import ../network { post }
import ./node {
  expect_offer, frames, long_frame, news, pass_frames, reconnect, send, slots_of, status,
  switch_time, wait_for_switch, with_frame, with_long_frame,
}
import ./sessions { act, Action, FewActions }
import ./setups { ridge_at_rest, set_up, set_up_fork, set_up_ridge }

with scenarios

// ## Going ahead

// Relay 1 dies, and station 3 forwards to relay 2 instead.
fn reroute_ridge() {
  set_up_ridge()
  _ = send(3, "REPORT send=2 to=2 hears=2")
  pass_frames(7, answering: [2, 3])
  expect field(status(0), "next") == "4"
    and status(0).ends_with(" waiting_for=1 limited_stations=2,3")

  pass_frames(3, answering: [2, 3])
  expect field(status(0), "next") == "5"
    and status(0).ends_with(" waiting_for=- limited_stations=2,3 silent_stations=1")
  pass_frames(4, answering: [2, 3])
}

test "a new relay gets its slots without the dead one, which is then offered its cut" {
  with_frame(16, () => {
    reroute_ridge()
    expect status(2) == "OK station=2 need=3 route=ok slots=1,6,7 short=0 clash=-"
    expect slots_of([1, 3]) == ["0,3,5", "2,4"]
    expect field(status(1), "next_slots") == "0"
    expect status(0).ends_with(" waiting_for=1 silent_stations=1")
  })
}

test "a later change doesn't wait for a silent station, which finds its offer when it's back" {
  with_frame(16, () => {
    reroute_ridge()
    expect field(send(4, "REPORT send=1 to=0 hears=0"), "next_slots") == "2"
    expect field(status(0), "waiting_for") == "4"
    pass_frames(5, answering: [4])

    start([])
    reconnect([0, 1])
    expect field(status(0), "silent_stations") == "1"
    offer = send(1, "REPORT send=1 to=0 hears=0")
    expect field(status(0), "silent_stations") == "1"

    _ = send(1, "ACK {field(offer, "next")}")
    expect status(0).ends_with(" waiting_for=-")
    pass_frames(4, answering: [])
    expect slots_of([1]) == ["0"]
  })
}

test "the others share what a silent station leaves, until it's retired" {
  with_frame(6, () => {
    set_up_ridge()
    _ = send(3, "REPORT send=2 to=2 hears=1,2")
    pass_frames(20, answering: [2, 3])
    expect slots_of([1, 2, 3]) == ["0,3,5", "1,2", "4"]
    expect [2, 3].map(station => number(status(station), "short")) == [1, 1]

    expect field(send(0, "RETIRE 1"), "silent_stations") == ""
    pass_frames(5, answering: [2, 3])
    expect field(status(0), "short_stations") == "-"
  })
}

test "in a clash with a silent station, the other one moves" {
  with_frame(16, () => {
    set_up_fork()
    pass_frames(14, answering: [1, 2, 3, 5])
    expect slots_of([1, 4]) == ["2,5", "0"]
    expect status(0) == "OK running=7 short_stations=- clashing_stations=- silent_stations=4"
  })
}

test "the node waits if two silent stations clash with each other" {
  with_frame(16, () => {
    set_up_fork()
    pass_frames(24, answering: [2, 3, 5])
    expect field(status(0), "running") == "5"
    expect status(0).ends_with(" waiting_for=4 silent_stations=1,4")
    expect [3, 4].map(station => field(status(station), "next_clash")) == ["-", "-"]

    pass_frames(5, answering: [4])
    expect status(0) == "OK running=8 short_stations=- clashing_stations=- silent_stations=1"
  })
}

test "an offer that can't do without a silent station keeps its version and acknowledgments" {
  with_frame(4, () => {
    set_up(["send=4 to=0 hears=0"])
    _ = send(2, "REPORT send=4 to=0 hears=0")
    pass_frames(12, answering: [1])
    expect field(status(0), "next") == "2"
    expect status(0).ends_with(" waiting_for=2 limited_stations=2 silent_stations=2")

    line = status(1)
    expect field(line, "phase") == "acked" and field(line, "slots") == "0,1,2,3"
    expect Clock.now() < switch_time(line)
    expect field(send(2, "ACK 2"), "phase") == "agreed"
  })
}

// ## Coming back

// Station 1 is offered more slots in version 4, and doesn't answer.
fn silence_relay() {
  set_up_ridge()
  _ = send(1, "REPORT send=3 to=0 hears=0")
  pass_frames(12, answering: [])
}

test "a silent station is told, and only it can say that it's back, even during a hold" {
  with_frame(16, () => {
    silence_relay()
    expect news(1).map(line => line.ends_with(" quota=1 silent=yes")) == [true]
    _ = send(0, "HOLD")
    line = "station=1 need=3 route=ok slots=0,3,5 short=0 clash=-"
    expect send(1, "REPORT send=1 to=0 hears=0") == "OK {line} silent=yes"

    expect send(0, "BACK") == "ERR forbidden" and send(2, "BACK 1") == "ERR bad"
    expect send(2, "BACK") == "OK station=2 need=1 route=ok slots=1 short=0 clash=-"
    expect send(0, "LIST").starts_with("ROW {line} silent=yes\n")

    expect send(1, "BACK") == "OK {line}"
    expect news(0) == ["NEWS running=3 short_stations=- clashing_stations=- held=yes"]
    if each(true, false) { power_loss() }
    start([])
    reconnect([0])
    expect send(0, "RESUME") == ridge_at_rest
  })
}

test "a station that's back is served after the open offer, and can become silent again" {
  with_frame(16, () => {
    silence_relay()
    _ = send(2, "REPORT send=2 to=0 hears=0")
    _ = send(1, "BACK")
    pass_frames(each(0, 2), answering: [])
    expect_offer(status(0), 5, waiting_for: "2")
    expect field(status(0), "silent_stations") == ""

    wait_for_switch(send(2, "ACK 5"))
    expect_offer(status(0), 6, waiting_for: "1")
    expect numbers(status(1), "next_slots").size == 5

    wait(frames(4))
    expect field(send(1, "BACK"), "phase") == "offered"
    wait(frames(4))
    expect field(status(1), "silent") == ""
    wait(frames(1))
    expect field(status(1), "silent") == "yes"
  })
}

test "when one of two silent stations that clash is back, the repair goes around the other" {
  with_frame(16, () => {
    set_up_fork()
    pass_frames(24, answering: [2, 3, 5])
    expect_offer(status(0), 8, waiting_for: "4")
    expect field(status(0), "silent_stations") == "1,4"

    _ = send(1, "BACK")
    wait(frames(2))
    expect_offer(status(0), 9, waiting_for: "1,3")
    expect field(status(0), "silent_stations") == "4"

    _ = send(1, "ACK 9")
    wait_for_switch(send(3, "ACK 9"))
    expect status(0) == "OK running=9 short_stations=- clashing_stations=- silent_stations=4"
    expect slots_of([1, 4]) == ["2,5", "0"]
  })
}

test "whatever has happened, a silent station is told, and can end that" (actions: FewActions) {
  set_time_limit(120s)
  with_long_frame(() => {
    var talks = Negotiation(long_frame)
    silencing = [Action.reports(1, 1, 0), :reports(2, 1, 0)] + List.filled(3, Action.frames_pass(2))
    for action in silencing + actions { act(action, edit talks) }

    for station in 1..=3 {
      is_listed = numbers(status(post), "silent_stations").has(station)
      expect status(station).ends_with(" silent=yes") == is_listed
      expect send(station, "BACK").starts_with("OK ") and field(status(station), "silent") == ""
    }

    expect field(status(post), "silent_stations") == ""
  })
}
