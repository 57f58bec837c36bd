// How an offer becomes a switch, and what later reports do to it.
import server/scenarios { wait }
import ../fields { field }
import ./node {
  come_to_rest, expect_offer, news, next_frame, pass_frames, quotas_of, send, short_frames, sign_in,
  slot_counts, slots_of, status, switch_time, wait_for_switch, with_frame, with_server,
}
import ./setups {
  offer_half, offer_to_two, ridge_at_rest, set_up, set_up_fork, set_up_ridge, start_two,
}

with scenarios

// ## From an offer to a switch

test "a schedule starts at its frame, once both stations have acknowledged it" {
  with_server(() => {
    offer_to_two()
    expect send(1, "ACK 1") == "ERR stale"
    expect field(send(1, "ACK 2"), "phase") == "acked"
    wait(short_frames(6))  // This passes the offer's frame, but station 2 isn't silent yet.
    expect field(status(1), "slots") == "-"

    agreed = send(2, "ACK 2")
    expect field(agreed, "phase") == "agreed"
    wait(switch_time(agreed, short_frames(1)) - Clock.now() - 500ms)
    expect field(status(1), "slots") == "-"
    wait(500ms)
    expect status(1) == "OK station=1 need=1 route=broken slots=0 short=0 clash=- quota=0"
  })
}

test "a station that has acknowledged keeps its slots for as long as another stays silent" {
  with_server(() => {
    offer_half()
    wait(each(0s, 1m))
    var latest = send(1, "ACK 2")
    for _ in 0..30 {
      expect field(latest, "slots") == "0,1,2,3" and field(latest, "next_slots") == "2,3"
      expect field(latest, "next") == "2" and field(latest, "phase") == "acked"

      // From that frame on, the radio would have to stay off slots 0 and 1.
      expect Clock.now() < switch_time(latest, short_frames(1))
      wait(1s)
      if news(1).last() is some(line) { latest = line }
    }
  })
}

test "a new link's clash is repaired by moving one station" {
  with_server(() => {
    start_two()
    expect send(1, "REPORT send=1 to=8 hears=8,9")
      == "OK station=1 need=1 route=broken slots=0 short=0 clash=0 quota=0"
    expect field(send(2, "ACK 3"), "next_slots") == "1"
    wait(short_frames(5))
    expect status(1) == "OK station=1 need=1 route=broken slots=0 short=0 clash=- quota=0"
    expect status(2) == "OK station=2 need=1 route=broken slots=1 short=0 clash=- quota=0"
  })
}

test "the post retires a station that holds up a repair, and it can join again" {
  with_server(() => {
    start_two()
    sign_in([0])
    _ = send(1, "REPORT send=1 to=8 hears=8,9")
    expect send(0, "RETIRE 0") == "ERR bad"
    expect send(0, "RETIRE 2")
      == "OK running=2 short_stations=8 clashing_stations=- limited_stations=1"

    rejoined = send(2, "REPORT send=1 to=9 hears=9")
    expect field(rejoined, "slots") == "-" and field(rejoined, "next_slots") == "1"
  })
}

// ## Reports while an offer is open

test "a repair is agreed while another station's demand keeps changing" {
  with_frame(16, () => {
    set_up_fork()
    replies = [2, 1, 2].map(demand => send(5, "REPORT send={demand} to=0 hears=0"))
    expect field(send(3, "ACK 6"), "phase") == "acked"
    expect field(send(4, "ACK 6"), "phase") == "agreed"
    expect replies[2] == "OK station=5 need=2 route=ok slots=4 short=1 clash=- quota=1"

    pass_frames(4, answering: [])
    expect status(0).starts_with("OK running=6 short_stations=5 clashing_stations=- next=7 ")
    expect status(5).ends_with(" next_slots=4,5 next_short=0 next_clash=- quota=1")
  })
}

test "a repair is agreed while another station's links keep changing" {
  with_frame(16, () => {
    set_up_fork()
    next_frame()
    expect send(5, "REPORT send=2 to=0 hears=0,9")
      == "OK station=5 need=2 route=ok slots=4 short=1 clash=- quota=1"
    for text in ["send=1 to=0 hears=0", "send=2 to=0 hears=0,9"] {
      next_frame()
      _ = send(5, "REPORT {text}")
    }

    expect field(send(3, "ACK 6"), "phase") == "acked"
    expect field(send(4, "ACK 6"), "phase") == "agreed"
    pass_frames(2, answering: [])
    expect status(0).starts_with("OK running=6 short_stations=5 clashing_stations=- next=7 ")
    expect field(status(5), "next_slots") == "4,5"
  })
}

test "priority waits for the repair of a clash" {
  with_frame(6, () => {
    set_up_fork()
    _ = send(3, "ACK 6")
    _ = send(5, "REPORT send=4 to=0 hears=0")
    reply = send(0, "PRIORITY 5")
    expect field(reply, "next") == "6" and field(reply, "waiting_for") == "4"

    _ = send(4, "ACK 6")
    pass_frames(5, answering: [])
    expect field(status(0), "running") == "6" and field(status(0), "clashing_stations") == "-"
    come_to_rest()
    expect slot_counts([5]) == [4] and quotas_of([5]) == [""]
  })
}

// Station 4 is offered slot 2 in version 4, at the start of a frame.
fn offer_to_newcomer() {
  next_frame()
  expect send(4, "REPORT send=1 to=0 hears=0").contains(" next=4 phase=offered ")
  expect field(status(4), "next_slots") == "2"
}

test "a new demand waits for a newcomer's switch" {
  with_frame(16, () => {
    set_up_ridge()
    _ = send(0, "PRIORITY 4")
    offer_to_newcomer()
    next_frame()
    expect send(2, "REPORT send=2 to=0 hears=0")
      == "OK station=2 need=2 route=ok slots=1 short=1 clash=- quota=1"
    expect_offer(status(0), 4, waiting_for: "4")

    _ = send(4, "ACK 4")
    pass_frames(3, answering: [])
    expect slots_of([4]) == ["2"]
    expect_offer(status(0), 5, waiting_for: "2")
  })
}

test "a new demand in an offer's first frame is offered at once" {
  with_frame(16, () => {
    set_up_ridge()
    _ = send(0, "PRIORITY 4")
    offer_to_newcomer()
    _ = send(2, "REPORT send=2 to=0 hears=0")
    expect_offer(status(0), 5, waiting_for: "2,4")
  })
}

test "a later report replaces an offer that would clash, and withdraws one that isn't needed" {
  with_frame(16, () => {
    set_up_ridge()
    offer_to_newcomer()
    next_frame()
    reply = send(4, "REPORT send=1 to=0 hears=0,3")
    expect field(reply, "next") == "5" and field(reply, "next_slots") == "6"

    next_frame()
    expect field(send(4, "REPORT send=0 to=0 hears=0,3"), "next") == ""
    expect status(0) == ridge_at_rest and send(4, "ACK 5") == "ERR stale"
  })
}

test "a station has to acknowledge slots that it no longer wants, and they're taken back later" {
  with_frame(16, () => {
    set_up_ridge()
    next_frame()
    _ = send(2, "REPORT send=2 to=0 hears=0")
    _ = send(4, "REPORT send=1 to=0 hears=0")
    expect_offer(status(0), 5, waiting_for: "2,4")

    next_frame()
    reply = send(2, "REPORT send=1 to=0 hears=0")
    expect field(reply, "next") == "5" and field(reply, "next_slots") == "1,6"

    _ = send(2, "ACK 5")
    wait_for_switch(send(4, "ACK 5"))
    expect ["slots", "next", "next_slots"].map(name => field(status(2), name)) == ["1,6", "6", "1"]
    expect_offer(status(0), 6, waiting_for: "2")
  })
}

test "a later priority list waits for the open offer's switch" {
  with_frame(4, () => {
    set_up(["send=4 to=0 hears=0"])
    next_frame()
    _ = send(2, "REPORT send=4 to=0 hears=0")
    _ = send(1, "ACK 2")
    next_frame()
    expect_offer(send(0, "PRIORITY 2"), 2, waiting_for: "2")

    wait_for_switch(send(2, "ACK 2"))
    expect ["slots", "next", "next_slots", "quota"].map(name => field(status(2), name))
      == ["0,1", "3", "0,1,2,3", "2"]
    expect_offer(status(0), 3, waiting_for: "1,2")
  })
}

test "whom the post hears replaces an older offer only if that would now clash" {
  with_frame(16, () => {
    set_up_ridge()
    offer_to_newcomer()
    next_frame()
    expect field(send(0, "HEARS 1,2,4"), "next") == "4"

    next_frame()
    _ = send(0, "HEARS 1,2,3,4")
    expect field(status(4), "next") == "5" and field(status(4), "next_slots") == "6"
  })
}
