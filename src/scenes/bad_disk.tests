// What the node does while its disk is full or slow, and when a save is cut short.
import server/scenarios { checkpoint, set_disk_fault, start, wait }
import ../fields { field, number, numbers }
import ../negotiation { Negotiation }
import ../status as status_text
import ./node {
  expect_offer, frames, long_frame, news, pass_long_frames, reconnect, send, short_frames, sign_in,
  status, switch_time, with_frame, with_long_frame, with_server,
}
import ./sessions { act, Action, expect_same_statuses, FewActions }
import ./setups { offer_half, offer_to_two, set_up, set_up_fork, start_two }

with scenarios

// ## Requests

test "a report that can't be saved isn't confirmed" {
  with_server(() => {
    sign_in([1])
    set_disk_fault(:full)
    expect send(1, "REPORT send=1 to=0 hears=0") == "ERR down"
    sign_in([1])
    expect field(status(1), "route") == "unreported"
  })
}

test "a node that starts with a full disk still tells stations their slots" {
  with_server(() => {
    start_two()
    set_disk_fault(:full)
    start([])
    reconnect([1, 2])
    expect field(status(1), "slots") == "0"

    set_disk_fault(:ok)
    wait(1m)
    _ = send(1, "REPORT send=1 to=8 hears=9")
    expect news(2).map(line => field(line, "phase")) == ["offered"]
  })
}

test "a node that can't save its start still answers a request that changes nothing" {
  with_frame(16, () => {
    set_up_fork()
    scenarios.kill()
    wait(frames(10))
    set_disk_fault(:full)
    start([])
    reconnect([0, 3])
    expect field(send(3, "BACK"), "next") == "6"
    expect send(3, "ACK 6") == "ERR down"

    set_disk_fault(:ok)
    wait(1m)
    expect_offer(status(0), 6, waiting_for: "3,4")
  })
}

test "frames in which the node can't save count toward a silence" {
  with_frame(16, () => {
    set_up_fork()
    set_disk_fault(:full)
    expect send(3, "ACK 6") == "ERR down"
    wait(frames(12))
    expect field(status(0), "next") == "6" and field(status(0), "silent_stations") == ""

    set_disk_fault(:ok)
    wait(1m)
    expect_offer(status(0), 7, waiting_for: "1,2")
    expect field(status(0), "silent_stations") == "3,4"
    reconnect([3])
    expect send(3, "ACK 6") == "ERR stale"

    for station in [3, 4] { _ = send(station, "BACK") }
    expect_offer(status(0), 7, waiting_for: "1,2")
    expect field(status(0), "silent_stations") == ""
  })
}

// ## A switch that can't be saved

// In version 3, priority station 3 is to get three of the four slots. Returns when that begins.
fn agree_to_priority() -> Moment {
  set_up(["send=1 to=0 hears=0", "send=1 to=1 hears=1"])
  _ = send(0, "PRIORITY 3")
  _ = send(3, "REPORT send=3 to=0 hears=0")
  _ = send(1, "ACK 3")
  agreed = send(3, "ACK 3")
  for station in 0..=3 { _ = news(station) }
  switch_time(agreed)
}

const switched_lines: List<(Int, Text)> = [
  (0, "running=3 short_stations=1 clashing_stations=- priority_stations=3 limited_stations=1"),
  (1, "station=1 need=2 route=ok slots=2 short=1 clash=- quota=0"),
  (3, "station=3 need=3 route=ok slots=0,1,3 short=0 clash=-"),
]

fn expect_switched() {
  for (station, line) in switched_lines { expect status(station) == "OK {line}" }
}

test "quotas follow a switch while the disk takes no writes" {
  with_frame(4, () => {
    switch = agree_to_priority()
    set_disk_fault(:full)
    wait(switch - Clock.now() + 10ms)
    for (station, line) in switched_lines { expect news(station) == ["NEWS {line}"] }
    expect send(4, "REPORT send=1 to=0 hears=0") == "ERR down"
    expect send(1, "ACK 2") == "ERR stale"
    expect_switched()

    set_disk_fault(:ok)
    wait(1m)
    for (station, _) in switched_lines { expect news(station) == [] }
    expect_switched()
    start([])
    reconnect([0, 1, 3])
    expect_switched()
  })
}

test "a switch that can't be saved stays made when the clock is set back" {
  with_frame(4, () => {
    switch = agree_to_priority()
    set_disk_fault(:full)
    wait(switch - Clock.now() + 1s)
    scenarios.move_clock(-1h)
    wait(5s)
    expect_switched()

    set_disk_fault(:ok)
    wait(1m)
    expect send(0, "HOLD") == "OK {switched_lines[0].1} held=yes"
  })
}

test "a switch is shown when its save is slow, and isn't shown early" {
  with_frame(4, () => {
    switch = agree_to_priority()
    set_disk_fault(:slow(30s))
    wait(switch - Clock.now() - 500ms)
    expect field(status(3), "slots") == "-"
    wait(1s)
    for (station, line) in switched_lines { expect news(station) == ["NEWS {line}"] }
  })
}

test "a switch that's saved in time is one piece of news, with the offer that follows it" {
  with_server(() => {
    offer_to_two()
    for station in [1, 2] { _ = send(station, "ACK 2") }
    _ = send(1, "REPORT send=2 to=8 hears=8")
    wait(short_frames(5))
    expect news(1).map(line => (field(line, "slots"), field(line, "next"))) == [("0", "3")]
  })
}

type Trouble = full | slow | full_from_start

test "whatever ails the disk, every status shows an agreed switch once its frame has begun" (
  actions: FewActions,
  trouble: Trouble,
) {
  set_time_limit(120s)
  with_long_frame(() => {
    var talks = Negotiation(long_frame)
    for action in [Action.reports(1, 2, 0)] + actions + [:all_acknowledge] {
      act(action, edit talks)
    }

    next = copy talks.next else return
    set_disk_fault(if trouble is :slow { :slow(1m) } else { :full })
    if trouble is :full_from_start {
      start([])
      reconnect([0, 1, 2, 3])
    }

    pass_long_frames(next.from - long_frame.number_at(Clock.now()))
    talks.advance(next.from)

    // These are the lines of a node that could save, apart from any new offer.
    for station in 0..=3 {
      words = status_text.lines(talks)[station].words().filter(word => {
        not ["next", "phase", "from", "waiting_for"].any(name => word.starts_with(name))
      })

      expect status(station) == "OK {words.join(" ")}"
    }

    set_disk_fault(:ok)
    wait(2m)
    expect_same_statuses(talks)
  })
}

// ## A fault at any write

// These run many times, each with a crash, a power loss or a bad disk at a different write.
test "whatever fails, a confirmed acknowledgment is kept, and nothing starts without it" {
  with_server(() => {
    offer_half()
    _ = send(1, "ACK 2")
    reply = simulate(() => send(2, "ACK 2"))

    wait(short_frames(5))
    start([])
    reconnect([1])
    line = status(1)
    has_started = line == "OK station=1 need=4 route=ok slots=2,3 short=2 clash=- quota=2"
    is_waiting = field(line, "slots") == "0,1,2,3" and field(line, "phase") == "acked"
    expect has_started or (is_waiting and not reply.starts_with("OK"))
  })
}

test "whatever fails, a hold begins or ends whole, and does if that was confirmed" {
  request = each("HOLD", "RESUME")
  with_server(() => {
    offer_to_two()
    sign_in([0])
    if request == "RESUME" { _ = send(0, "HOLD") }
    reply = simulate(() => send(0, request))

    start([])
    reconnect([0])
    summary = status(0)
    outcome = (field(summary, "next"), field(summary, "held"))
    (before, after) = if request == "HOLD" {
      (("2", ""), ("", "yes"))
    } else {
      (("", "yes"), ("3", ""))
    }

    expect outcome == after or (outcome == before and not reply.starts_with("OK"))
  })
}

test "whatever fails as its frame comes, an agreed schedule starts" {
  with_server(() => {
    offer_to_two()
    for station in [1, 2] { _ = send(station, "ACK 2") }
    simulate(() => wait(short_frames(5)))

    wait(2s)
    reconnect([1])
    expect status(1) == "OK station=1 need=1 route=broken slots=0 short=0 clash=- quota=0"
  })
}

test "whatever fails as a station becomes silent, the other is offered its slot without it" {
  with_server(() => {
    offer_to_two()
    _ = send(1, "ACK 2")
    wait(short_frames(7))
    since = checkpoint()
    simulate(() => wait(short_frames(3)))

    wait(2s)

    // A start begins the count again.
    if since.output().contains("listening on") { wait(short_frames(9)) }
    sign_in([0])
    expect numbers(status(0), "silent_stations").has(2)
    expect number(status(0), "next") > 2
  })
}
