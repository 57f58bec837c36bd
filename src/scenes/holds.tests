// Holding the schedule still, and what happens when the hold ends.
import server/scenarios
import ../fields { field }
import ./node { come_to_rest, expect_offer, news, pass_frames, send, status, with_frame }
import ./setups { ridge_at_rest, set_up_branches, set_up_ridge }

with scenarios

test "a hold and its end can be repeated, and are no news to a station" {
  with_frame(16, () => {
    set_up_ridge()
    for _ in 0..2 { expect send(0, "HOLD") == "{ridge_at_rest} held=yes" }
    for _ in 0..2 { expect send(0, "RESUME") == ridge_at_rest }
    for station in 1..=5 { expect news(station) == [] }
  })
}

test "shortfalls show during a hold, and one offer meets them after it" {
  with_frame(16, () => {
    set_up_ridge()
    _ = send(0, "HOLD")
    expect send(1, "REPORT send=3 to=0 hears=0")
      == "OK station=1 need=5 route=ok slots=0,3,5 short=2 clash=- quota=1"
    _ = send(4, "REPORT send=1 to=0 hears=0")
    pass_frames(12, answering: [])
    expect status(0)
      == "OK running=3 short_stations=1,4 clashing_stations=- limited_stations=1,4 held=yes"

    expect_offer(send(0, "RESUME"), 4, waiting_for: "1,4")
    come_to_rest()
    expect status(0) == "OK running=4 short_stations=- clashing_stations=-"
  })
}

test "a hold drops an open offer, and nobody becomes silent over it" {
  with_frame(16, () => {
    set_up_ridge()
    _ = send(1, "REPORT send=3 to=0 hears=0")
    _ = send(4, "REPORT send=1 to=0 hears=0")
    expect field(send(1, "ACK 5"), "phase") == "acked"
    held = send(0, "HOLD")
    expect held
      == "OK running=3 short_stations=1,4 clashing_stations=- limited_stations=1,4 held=yes"
    expect news(1) == ["NEWS station=1 need=5 route=ok slots=0,3,5 short=2 clash=- quota=1"]
    expect news(4) == ["NEWS station=4 need=1 route=ok slots=- short=1 clash=- quota=0"]
    expect send(4, "ACK 5") == "ERR stale"

    pass_frames(12, answering: [])
    expect status(0) == held
    expect_offer(send(0, "RESUME"), 6, waiting_for: "1,4")
    expect field(status(0), "silent_stations") == ""
  })
}

test "a clash lasts until the hold ends" {
  with_frame(16, () => {
    set_up_branches()
    _ = send(0, "HOLD")
    expect send(3, "REPORT send=1 to=1 hears=1,4").ends_with(" slots=1 short=0 clash=1")
    expect status(0) == "OK running=5 short_stations=- clashing_stations=1,2,3,4 held=yes"

    expect_offer(send(0, "RESUME"), 6, waiting_for: "3,4")
    come_to_rest()
    expect status(0) == "OK running=6 short_stations=- clashing_stations=-"
  })
}

test "a silent station stays silent through a hold, and the offer after it goes around it" {
  with_frame(16, () => {
    set_up_ridge()
    _ = send(1, "REPORT send=3 to=0 hears=0")
    pass_frames(12, answering: [])
    held = send(0, "HOLD")
    expect field(held, "next") == "" and held.ends_with(" silent_stations=1 held=yes")

    _ = send(4, "REPORT send=1 to=0 hears=0")
    resumed = send(0, "RESUME")
    expect_offer(resumed, 5, waiting_for: "4")
    expect field(resumed, "silent_stations") == "1"
  })
}

test "a refused request neither begins a hold nor ends one" {
  with_frame(16, () => {
    set_up_ridge()
    expect send(1, "HOLD") == "ERR forbidden" and send(0, "HOLD 5") == "ERR bad"
    expect status(0) == ridge_at_rest

    _ = send(0, "HOLD")
    expect send(1, "RESUME") == "ERR forbidden" and send(0, "RESUME now") == "ERR bad"
    expect status(0) == "{ridge_at_rest} held=yes"
  })
}
