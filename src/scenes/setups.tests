// The hillsides that tests on several subjects start from.
import server/scenarios { wait }
import ../fields { field }
import ./node { pass_frames, send, short_frames, sign_in, slots_of, status }

// ## In the short frame

// Stations 1 and 2 are far apart, and each has been offered slot 0 in version 2.
pub fn offer_to_two() {
  sign_in([1, 2])
  expect field(send(1, "REPORT send=1 to=8 hears=8"), "next") == "1"
  expect field(send(2, "REPORT send=1 to=9 hears=9"), "next") == "2"
}

// The same, once that version is running.
pub fn start_two() {
  offer_to_two()
  for station in [1, 2] { _ = send(station, "ACK 2") }
  wait(short_frames(5))
}

// In version 2, station 1 is to give half of the frame to station 2. That can't be done without 2,
// so the offer stands however long it takes to answer.
pub fn offer_half() {
  sign_in([1, 2])
  _ = send(1, "REPORT send=4 to=0 hears=0")
  _ = send(1, "ACK 1")
  wait(short_frames(5))
  _ = send(2, "REPORT send=4 to=0 hears=0")
}

// ## In the usual frame

// Stations 1, 2 and so on report in turn, and each one's offer is switched before the next.
pub fn set_up(reports: [Str]) {
  for index, text in reports {
    _ = send(index + 1, "REPORT {text}")
    pass_frames(5, answering: List.filled_by(index + 1, at => at + 1))
  }
}

// Stations 1 and 2 forward to the post, and 3 forwards to 1. Version 3 is running.
pub fn set_up_ridge() {
  set_up(["send=1 to=0 hears=0", "send=1 to=0 hears=0", "send=2 to=1 hears=1,2"])
  expect slots_of([1, 2, 3]) == ["0,3,5", "1", "2,4"]
}

pub const ridge_at_rest = "OK running=3 short_stations=- clashing_stations=-"

// Stations 1, 2 and 5 forward to the post, 3 forwards to 1, and 4 to 2. Version 5 is running.
pub fn set_up_branches() {
  set_up([
    "send=1 to=0 hears=0",
    "send=1 to=0 hears=0",
    "send=1 to=1 hears=1",
    "send=1 to=2 hears=2",
    "send=1 to=0 hears=0",
  ])
  expect slots_of([1, 2, 3, 4, 5]) == ["0,2", "1,3", "1", "0", "4"]
}

// Two branches, and then a link between their tips. Now 3 clashes with 2, and 4 with 1.
pub fn set_up_fork() {
  set_up_branches()
  _ = send(3, "REPORT send=1 to=1 hears=1,4")
  expect status(0).contains(" clashing_stations=1,2,3,4 next=6 ")
  expect field(status(0), "waiting_for") == "3,4"
}
