import ./examples { report }
import ./frame { Frame }

test "a relay's shortfall is exact, before and after a switch" {
  var talks = Negotiation(Frame { slot_count: 4 })
  talks.report(1, report(1, 0), 0)
  talks.report(2, report(2, 1), 0)
  talks.acknowledge(2, 2, 0)
  expect lines(talks)[1..4] == [
    "station=1 need=3 route=ok slots=- short=3 clash=- next=2 phase=offered from=4 next_slots=0,2 next_short=1 next_clash=- quota=0",
    "station=2 need=2 route=ok slots=- short=2 clash=- next=2 phase=acked from=4 next_slots=1 next_short=1 next_clash=- quota=0",
    "station=3 need=0 route=unreported slots=- short=0 clash=-",
  ]

  talks.acknowledge(1, 2, 0)
  talks.advance(4)
  expect lines(talks)[1] == "station=1 need=3 route=ok slots=0,2 short=1 clash=-"
}

test "a relay that hasn't reported is short of all that it's sent" {
  var talks = Negotiation(Frame {})
  talks.report(2, report(3, 1), 0)
  expect lines(talks)[1] == "station=1 need=3 route=unreported slots=- short=3 clash=-"
  expect lines(talks)[2].starts_with("station=2 need=3 route=broken ")
}

test "a demand that waits for a repair shows at once as a shortfall" {
  var talks = Negotiation(Frame {})
  talks.report(1, report(1, 8), 0)
  talks.report(2, report(1, 9), 0)
  for station in [1, 2] { talks.acknowledge(station, 2, 0) }
  talks.advance(4)
  talks.report(1, report(1, 8, [9]), 4)
  talks.report(2, report(3, 9), 4)
  expect lines(talks)[2]
    == "station=2 need=3 route=broken slots=0 short=2 clash=0 next=3 phase=offered from=8 next_slots=1 next_short=2 next_clash=- quota=0"
}

test "a clash in an agreed or running schedule is shown to both sides" {
  var talks = Negotiation(Frame {})
  talks.report(1, report(1, 8), 0)
  talks.report(2, report(1, 9), 0)
  for station in [1, 2] { talks.acknowledge(station, 2, 0) }
  talks.report(1, report(1, 8, [9]), 1)
  for line in lines(talks)[1..3] {
    expect line.ends_with("phase=agreed from=4 next_slots=0 next_short=0 next_clash=0 quota=0")
  }

  talks.advance(4)
  for line in lines(talks)[1..3] { expect line.contains(" slots=0 short=0 clash=0") }
}

test "only the post is told of a hold, after every other field" {
  var talks = Negotiation(Frame {})
  talks.report(1, report(1, 0), 0)
  talks.prioritize(Set.of([1]), 0)
  talks.advance(9)
  talks.hold()
  expect lines(talks)[..2] == [
    "running=0 short_stations=1 clashing_stations=- priority_stations=1 limited_stations=1 silent_stations=1 held=yes",
    "station=1 need=1 route=ok slots=- short=1 clash=- quota=0 silent=yes",
  ]
}
