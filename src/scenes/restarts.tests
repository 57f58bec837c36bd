// What outlasts a restart, and what the node makes of its own downtime or a clock that's set back.
import server/scenarios { power_loss, set_disk_fault, start, wait }
import ../fields { field, numbers }
import ../frame { Frame }
import ../negotiation { Negotiation }
import ../network { post }
import ./node {
  expect_offer, frames, long_frame, long_frames, news, pass_frames, pass_long_frames, reconnect,
  send, short_frame, short_frames, sign_in, slots_of, start_with, status, switch_time, with_frame,
  with_long_frame, with_server,
}
import ./sessions { act, Action, FewActions }
import ./setups { offer_to_two, set_up_fork, set_up_ridge, start_two }

with scenarios

// ## What is kept

test "an acknowledgment and an agreement each survive a power failure" {
  with_server(() => {
    offer_to_two()
    _ = send(1, "ACK 2")
    power_loss()
    start([])
    reconnect([2])
    expect field(send(2, "ACK 2"), "phase") == "agreed"

    power_loss()
    wait(1m)
    start([])
    reconnect([1])
    expect field(status(1), "slots") == "0"
  })
}

test "the post replaces the priority list, which survives a power failure and a new frame" {
  with_server(() => {
    idle = "OK running=0 short_stations=- clashing_stations=-"
    sign_in([0])
    expect send(0, "PRIORITY 2") == "{idle} priority_stations=2"
    expect send(0, "PRIORITY 9,1,3") == "{idle} priority_stations=1,3,9"
    for request in ["PRIORITY", "PRIORITY 0", "PRIORITY 256"] {
      expect send(0, request) == "ERR bad"
    }

    power_loss()
    start_with(Frame { ..short_frame, slot_count: each(4, 6) })
    reconnect([0])
    expect send(0, "RETIRE 3") == "{idle} priority_stations=1,9"
    expect send(0, "PRIORITY -") == idle
  })
}

test "a hold survives a restart, with all that was taken during it" {
  with_frame(16, () => {
    set_up_ridge()
    _ = send(0, "HOLD")
    _ = send(1, "REPORT send=3 to=0 hears=0")
    for request in ["PRIORITY 1", "RETIRE 2"] { _ = send(0, request) }
    if each(true, false) { power_loss() }
    start([])
    reconnect([0, 2])
    expect status(0)
      == "OK running=3 short_stations=1 clashing_stations=- priority_stations=1 limited_stations=3 held=yes"
    expect slots_of([2]) == ["-"]
  })
}

test "a hold waits for an agreed switch, even over a power failure" {
  with_frame(16, () => {
    set_up_ridge()
    _ = send(1, "REPORT send=3 to=0 hears=0")
    _ = send(1, "ACK 4")
    agreed = status(0)
    expect field(agreed, "phase") == "agreed"
    expect send(0, "HOLD") == agreed and news(1) == []

    power_loss()
    start([])
    reconnect([0, 4])
    _ = send(4, "REPORT send=1 to=0 hears=0")
    expect field(news(0).join(" "), "held") == ""
    pass_frames(5, answering: [])
    expect news(0)
      == ["NEWS running=4 short_stations=4 clashing_stations=- limited_stations=4 held=yes"]
  })
}

test "the post is sent news of a silence, which outlasts a power failure and a report" {
  with_frame(4, () => {
    _ = send(1, "REPORT send=1 to=0 hears=0")
    (own, summary) = (status(1), status(0))
    wait(frames(4))
    power_loss()
    start([])
    reconnect([0, 1])
    wait(frames(7))
    expect news(0) == []
    wait(frames(2))
    expect news(0) == ["NEWS {summary[3..]} silent_stations=1"]

    power_loss()
    start([])
    reconnect([0, 1])
    expect send(1, "REPORT send=1 to=0 hears=0") == "{own} silent=yes"
    expect status(0) == "{summary} silent_stations=1"
    _ = send(1, "ACK 1")
    expect news(0).map(line => line.ends_with(" waiting_for=- limited_stations=1")) == [true]
  })
}

// ## Downtime

// The node is down for 10 frames, while version 6 waits for stations 3 and 4.
fn restart_on_fork() {
  set_up_fork()
  scenarios.kill()
  wait(frames(10))
  start([])
  reconnect([0, 3, 4])
}

test "stations can finish a repair after the node has been down" {
  with_frame(16, () => {
    restart_on_fork()
    wait(frames(2))
    expect_offer(status(0), 6, waiting_for: "3,4")
    expect field(status(0), "silent_stations") == ""
    expect [3, 4].map(station => field(send(station, "ACK 6"), "phase")) == ["acked", "agreed"]
  })
}

test "a station that doesn't answer is silent 8 whole frames after the node starts" {
  with_frame(16, () => {
    restart_on_fork()
    _ = send(3, "ACK 6")
    wait(frames(7))
    expect field(status(0), "silent_stations") == ""
    wait(frames(2) + 1s)
    expect field(status(0), "silent_stations") == "4"
  })
}

type Downtime = Int where 0 <= it <= 20   // In frames.
type Unwritable = Int where 0 <= it <= 8  // For how many frames after the start the disk is full.

fn listed(name: Str) -> Set<Int> { Set.of(numbers(status(post), name)) }

test "a station becomes silent 8 whole frames after any start, and no sooner" (
  actions: FewActions,
  downtime: Downtime,
  unwritable: Unwritable,
) {
  set_time_limit(120s)
  with_long_frame(() => {
    var talks = Negotiation(long_frame)
    for action in [Action.reports(1, 1, 0), :frames_pass(1)] + actions { act(action, edit talks) }
    silent = listed("silent_stations")

    scenarios.kill()
    scenarios.move_clock(long_frames(downtime))
    if unwritable > 0 { set_disk_fault(:full) }
    start([])
    reconnect([0])
    waiting = listed("waiting_for")
    pass_long_frames(unwritable)
    set_disk_fault(:ok)
    wait(1m)
    pass_long_frames(8 - unwritable)
    expect listed("silent_stations") == silent

    overdue = waiting.intersection(listed("waiting_for"))
    pass_long_frames(1)
    expect listed("silent_stations").has_all(silent.union(overdue))
  })
}

// ## The clock

test "a clock that's set back doesn't undo a switch" {
  with_server(() => {
    start_two()
    scenarios.move_clock(-1h)
    wait(5s)
    expect status(1) == "OK station=1 need=1 route=broken slots=0 short=0 clash=- quota=0"
  })
}

test "after the clock is set back, an agreed switch waits, and an open offer is made again" {
  with_server(() => {
    offer_to_two()
    scenarios.move_clock(-1h)
    wait(2s)
    offer = status(1)
    expect field(offer, "next") == "3"
    expect switch_time(offer, short_frames(1)) <= Clock.now() + short_frames(4)

    for station in [1, 2] { _ = send(station, "ACK 3") }
    agreed = status(1)
    scenarios.move_clock(-1h)
    wait(1m)
    expect status(1) == agreed and field(agreed, "phase") == "agreed"

    scenarios.move_clock(1h)
    wait(2s)
    expect field(status(1), "slots") == "0"
  })
}
