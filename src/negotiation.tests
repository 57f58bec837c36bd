import ./examples { report, schedule_of }

fn Negotiation.offer(self) -> Proposal { @next else panic("nothing is on its way") }

// Has everyone acknowledge, and starts the schedule.
fn Negotiation.settle(edit self) {
  offer = @offer()
  for station in offer.waiting_for(@running) { @acknowledge(station, offer.version, 0) }
  @advance(offer.from)
}

// Stations 1 and 2 are far apart, and both run on slot 0 in version 2.
fn two_apart() -> Negotiation {
  var talks = Negotiation(Frame { slot_count: 4 })
  talks.report(1, report(1, 8), 0)
  talks.report(2, report(1, 9), 0)
  talks.settle()
  expect talks.running == schedule_of([(1, [0]), (2, [0])]) and talks.running_version == 2
  talks
}

test "a new link is repaired at the frame that was offered" {
  var talks = two_apart()
  talks.report(1, report(1, 8, [9]), 10)
  expect talks.offer()
    == Proposal { version: 3, schedule: schedule_of([(1, [0]), (2, [1])]), from: 14 }

  talks.acknowledge(2, 3, 12)
  talks.advance(13)
  expect talks.running_version == 2
  talks.advance(14)
  expect talks.running == schedule_of([(1, [0]), (2, [1])]) and talks.next is none
}

test "an offer waits for the station that it changes, and a late answer puts the switch off" {
  var talks = two_apart()
  talks.report(1, report(1, 8, [9]), 10)
  talks.acknowledge(1, 3, 10)
  talks.advance(18)
  expect talks.running_version == 2 and not talks.offer().is_agreed

  talks.acknowledge(2, 3, 18)
  expect talks.offer().is_agreed and talks.offer().from == 20
}

test "a late offer is put off only for a station that has agreed to give up a slot" {
  (demand, from) = each((0, 20), (2, 14))
  var talks = two_apart()
  talks.report(1, report(demand, 8), 10)
  talks.report(2, report(2, 9), 10)
  talks.acknowledge(1, 4, 10)
  offer = talks.offer()
  expect not talks.is_due(12)

  talks.advance(18)
  expect talks.offer() == Proposal { ..offer, from } and not talks.is_due(18)
  talks.acknowledge(2, 4, 18)
  expect talks.offer().is_agreed and talks.offer().from == 20
}

test "the last acknowledgment leaves a whole frame before the switch, whenever it comes" {
  (now, from) = each((0, 14), (12, 14), (13, 15), (14, 16), (15, 17))
  var talks = two_apart()
  talks.report(1, report(1, 8, [9]), 10)
  talks.acknowledge(2, 3, now)
  expect talks.offer().is_agreed and talks.offer().from == from
}

test "an acknowledgment can be repeated, and doesn't carry over to another offer" {
  var talks = two_apart()
  talks.acknowledge(1, 2, 10)
  expect talks.acknowledge(1, 3, 10) fails Stale {}

  talks.report(1, report(2, 8), 10)
  talks.report(2, report(2, 9), 10)
  talks.acknowledge(1, 4, 10)
  talks.report(2, report(2, 9, [8]), 11)
  expect talks.acknowledge(2, 4, 11) fails Stale {}
  expect talks.offer().waiting_for(talks.running) == Set.of([1, 2])

  for station in [1, 1, 2] { talks.acknowledge(station, 5, 11) }
  talks.acknowledge(2, 5, 14)
  expect talks.offer().is_agreed and talks.offer().from == 15
}

test "an offer outlasts a harmless link, but not one that makes it clash" {
  var talks = two_apart()
  talks.report(1, report(2, 8), 10)
  talks.report(2, report(2, 9), 10)
  talks.acknowledge(1, 4, 10)
  talks.report(1, report(2, 8, [7]), each(10, 11))
  expect talks.offer().version == 4 and talks.offer().acknowledged == Set.of([1])

  talks.report(2, report(2, 9, [7]), 11)
  expect talks.offer()
    == Proposal { version: 5, schedule: schedule_of([(1, [0, 2]), (2, [1, 3])]), from: 15 }
}

test "in its first frame, a repair outlasts a new demand, and not a new link" {
  (told, version) = each((report(2, 9), 4), (report(0, 9), 4), (report(2, 9, [7]), 5))
  var talks = two_apart()
  talks.report(1, report(1, 8, [9]), 10)
  talks.report(3, report(1, 6), 10)
  talks.acknowledge(3, 4, 10)
  talks.report(2, told, 10)
  expect talks.offer().version == version and talks.offer().acknowledged.has(3) == (version == 4)
  expect talks.network.reports.get(2) == told
}

test "a new priority list leaves a repair, an agreement and an offer that meets every need alone" {
  var talks = two_apart()
  talks.report(1, each(report(1, 8, [9]), report(2, 8)), 10)
  talks.report(3, report(1, 6), 10)
  for station in each([3], [1, 2, 3]) { talks.acknowledge(station, 4, 10) }
  offer = talks.offer()
  talks.prioritize(Set.of([2]), each(10, 11))
  expect talks.offer() == offer and talks.network.priority == Set.of([2])
}

test "an offer that has been put off outlasts a new demand, until a station is retired" {
  var talks = two_apart()
  talks.report(1, report(0, 8), 10)
  talks.report(2, report(2, 9), 10)
  talks.acknowledge(1, 4, 10)
  talks.advance(15)
  offer = talks.offer()
  talks.report(3, report(1, 7), 15)
  expect talks.offer() == offer and offer.from == 17

  talks.retire(6, 15)
  expect talks.offer().waiting_for(talks.running) == Set.of([1, 2, 3])
}

test "an offer is withdrawn, or stops waiting for a station, when the link behind it goes" {
  var talks = two_apart()
  talks.report(1, report(1, 8, [9]), 10)
  talks.report(1, report(1, 8), 10)
  expect talks.next is none

  talks.report(3, report(1, 7), 10)
  talks.report(1, report(1, 8, [9]), 10)
  expect talks.offer().waiting_for(talks.running) == Set.of([2, 3])
  talks.report(1, report(1, 8), 10)
  expect talks.offer().waiting_for(talks.running) == Set.of([3])
}

test "an offer doesn't give a station's only slot to a newcomer once the clash has gone" {
  var talks = Negotiation(Frame { slot_count: 1 })
  talks.report(2, report(1, 6), 0)
  talks.report(3, report(1, 7), 0)
  talks.settle()

  // 3 gives way to 2, which leaves its slot free for 1. The offer also waits for 4, far away.
  talks.report(2, report(1, 6, [7]), 10)
  talks.report(1, report(1, 8, [3]), 10)
  talks.report(4, report(1, 9), 10)
  expect talks.offer().schedule == schedule_of([(1, [0]), (2, [0]), (4, [0])])
  for station in [1, 3] { talks.acknowledge(station, talks.offer().version, 10) }

  talks.report(2, report(1, 6), 10)
  expect talks.offer().schedule == schedule_of([(2, [0]), (3, [0]), (4, [0])])
}

test "an agreement stands when a link is reported, and the repair follows it" {
  var talks = two_apart()
  talks.report(1, report(2, 8), 10)
  talks.acknowledge(1, 3, 10)
  agreed = talks.offer()
  talks.report(2, report(1, 9, [8]), 11)
  expect talks.offer() == agreed

  talks.advance(14)
  expect talks.running == agreed.schedule
  expect talks.offer()
    == Proposal { version: 4, schedule: schedule_of([(1, [0, 1]), (2, [2])]), from: 18 }
}

test "an offer that was made by a fast clock is made again once the clock is put right" {
  var talks = two_apart()
  talks.report(1, report(2, 8), 1_000_000)
  talks.advance(10)
  expect talks.offer().version == 4 and talks.offer().from == 14
}

test "retiring a silent station lets the others go ahead, with the answers that they gave" {
  var talks = two_apart()
  talks.report(1, report(2, 8), 10)
  talks.report(2, report(2, 9), 10)
  talks.acknowledge(1, 4, 10)
  talks.retire(2, 20)
  expect talks.running == schedule_of([(1, [0])])
  expect talks.offer().is_agreed and talks.offer().from == 22

  talks.retire(1, 21)
  talks.advance(22)
  expect talks.running == Schedule {} and talks.next is none
}

// ## Silent stations

fn Negotiation.silent(self) -> List<Station> { @silence.stations.keys().sorted() }

// Station 2 is offered a second slot in frame 10, and is silent from frame 19.
fn one_silent() -> Negotiation {
  var talks = two_apart()
  talks.report(2, report(2, 9), 10)
  talks.advance(19)
  expect talks.silent() == [2]
  talks
}

test "a station is silent after 8 whole frames, counted across versions" {
  var talks = two_apart()
  talks.report(2, report(2, 9), 10)
  talks.report(1, report(2, 8, [9]), 15)
  expect talks.offer().version == 4 and not talks.is_due(18)
  talks.advance(19)
  expect talks.silent() == [2] and not talks.is_due(19)
}

test "the count starts again after an acknowledgment, or a moment when none is owed" {
  var talks = two_apart()
  talks.report(1, report(2, 8), 10)
  talks.report(2, report(2, 9), 10)
  talks.acknowledge(1, 4, 15)
  talks.report(2, report(1, 9), 15)
  talks.retire(7, 15)  // This makes the node plan again.
  talks.report(2, report(2, 9), 15)
  talks.advance(19)
  expect talks.offer().waiting_for(talks.running) == Set.of([1, 2]) and talks.silent() == []
}

test "an acknowledgment of the coming version ends a silence, as retiring does, and a report doesn't" {
  var talks = one_silent()
  talks.acknowledge(2, talks.running_version, 20)
  expect talks.acknowledge(2, 1, 20) fails Stale {}
  talks.report(2, report(1, 9), 20)
  expect talks.next is none and talks.silent() == [2]

  talks.report(1, report(2, 8), 20)
  if each(true, false) { talks.acknowledge(1, 4, 20) }
  if each(true, false) { talks.acknowledge(2, 4, 20) } else { talks.retire(2, 20) }
  expect talks.silent() == [] and talks.offer().version == 4
}

test "a clock that's set back doesn't put a silence off" {
  var talks = two_apart()
  talks.report(2, report(2, 9), 1_000_000)
  talks.advance(10)
  expect not talks.is_due(18)
  talks.advance(19)
  expect talks.silent() == [2]
}

test "a count that began after its offer starts again if the clock is set back to between them" {
  var talks = one_silent()
  talks.come_back(2, 500)
  talks.note_start(each(500, 1_000))
  offer = talks.offer()
  for now in [100, 108] { talks.advance(now) }
  expect talks.offer() == offer and talks.silent() == []
  talks.advance(109)
  expect talks.silent() == [2]
}

test "an offer that was saved with no counts stands, and they start at once" {
  var talks = two_apart()
  talks.report(2, report(2, 9), 10)
  offer = talks.offer()
  talks.silence = Silence {}
  for now in [50, 58] { talks.advance(now) }
  expect talks.offer() == offer and talks.silent() == []
  talks.advance(59)
  expect talks.silent() == [2]
}

// Stations 1 and 2 are each offered a second slot in version 4, and are silent from frame 19.
fn both_silent() -> Negotiation {
  var talks = two_apart()
  talks.report(1, report(2, 8), 10)
  talks.report(2, report(2, 9), 10)
  talks.advance(19)
  expect talks.silent() == [1, 2] and talks.offer().version == 4
  talks
}

test "silent stations that come back in the same frame agree the offer that they find" {
  var talks = both_silent()
  for station in [1, 2] {
    talks.acknowledge(station, 4, 30)
    expect not talks.is_due(30)
  }

  expect talks.offer().is_agreed and talks.silent() == []
}

test "from the next frame, a station that's back doesn't wait for one that's still silent" {
  var talks = both_silent()
  talks.acknowledge(1, 4, 30)
  talks.advance(31)
  expect talks.offer()
    == Proposal { version: 5, schedule: schedule_of([(1, [0, 1]), (2, [0])]), from: 35 }
  expect not talks.is_due(32)
}

test "a station that's back keeps its offer, and its frames are counted afresh, but only once" {
  var talks = one_silent()
  offer = talks.offer()
  talks.come_back(2, 30)
  talks.report(1, report(2, 8), 31)
  talks.come_back(2, 34)
  for now in 34..=38 { talks.advance(now) }
  expect talks.offer() == offer and talks.silent() == []
  talks.advance(39)
  expect talks.silent() == [2]
}

test "from the next frame, one that has sent BACK doesn't wait for one that's still silent" {
  var talks = both_silent()
  talks.come_back(1, 30)
  expect not talks.is_due(30)
  talks.advance(31)
  expect talks.offer().waiting_for(talks.running) == Set.of([1]) and talks.silent() == [2]
}

test "an offer that goes around a silent station outlasts a harmless report" {
  var talks = one_silent()
  talks.report(1, report(2, 8), 20)
  talks.report(3, report(1, 7), 20)
  talks.acknowledge(1, 5, 20)
  offer = talks.offer()
  expect offer.waiting_for(talks.running) == Set.of([3])

  talks.report(2, report(3, 9, [6]), each(20, 21))
  expect talks.offer() == offer
}

test "a repair that's stuck on two silent stations goes ahead once either is back or retired" {
  var talks = both_silent()
  talks.report(1, report(2, 8, [9]), 20)
  expect talks.offer().waiting_for(talks.running) == Set.of([1, 2])

  (gone, left) = each((1, 2), (2, 1))
  if each(true, false) {
    talks.retire(gone, 21)
  } else {
    talks.acknowledge(gone, talks.offer().version, 21)
    talks.advance(22)
    talks.settle()
  }

  expect not talks.running.has_clash(talks.network) and talks.running.slots[left] == Set.of([0])
}

// ## Holds

test "a hold drops an open offer, and the one after it starts from nothing" {
  var talks = two_apart()
  talks.report(1, report(2, 8), 10)
  talks.report(2, report(2, 9), 10)
  talks.acknowledge(1, 4, 10)
  offer = talks.offer()
  talks.hold()
  expect talks.is_held() and talks.next is none and not talks.is_due(1_000)
  expect talks.acknowledge(2, 4, 11) fails Stale {}

  talks.resume(1_000)
  expect not talks.is_held()
  expect talks.offer() == Proposal { version: 5, schedule: offer.schedule, from: 1_004 }
}

test "a hold leaves a clash until it ends, and a retired station's slots are freed" {
  var talks = two_apart()
  talks.hold()
  talks.report(1, report(1, 8, [9]), 10)
  talks.prioritize(Set.of([2]), 10)
  expect talks.next is none and talks.running.has_clash(talks.network)

  is_retired = each(true, false)
  if is_retired { talks.retire(2, 11) }
  expect talks.is_held() and talks.running.slots[2].is_empty() == is_retired
  talks.resume(12)
  expect (talks.next is none) == is_retired
}

test "an agreed switch goes ahead, and the hold begins with it" {
  var talks = two_apart()
  talks.report(1, report(2, 8), 10)
  talks.acknowledge(1, 3, 10)
  agreed = talks.offer()
  talks.hold()
  talks.report(2, report(1, 9, [8]), 11)
  talks.acknowledge(1, 3, 11)
  expect talks.offer() == agreed and not talks.is_held()

  is_canceled = each(true, false)
  if is_canceled { talks.resume(12) }
  expect talks.offer() == agreed
  talks.advance(14)
  expect talks.running == agreed.schedule
  expect talks.is_held() == not is_canceled and (talks.next is none) == not is_canceled
}

test "a second hold, or a resume without one, changes nothing" {
  var talks = two_apart()
  talks.report(2, report(2, 9), 10)
  before = talks
  talks.resume(15)
  expect talks == before

  talks.hold()
  held = talks
  talks.hold()
  expect talks == held
}

test "the frames before a silence are counted afresh after a hold" {
  end = each(18, 100)
  var talks = two_apart()
  talks.report(2, report(2, 9), 10)
  talks.advance(18)
  talks.hold()
  talks.resume(end)
  talks.advance(end + 8)
  expect talks.silent() == []
  talks.advance(end + 9)
  expect talks.silent() == [2]
}

test "a silent station stays silent through a hold, and finds an offer after it" {
  var talks = one_silent()
  talks.hold()
  expect talks.acknowledge(2, 3, 20) fails Stale {}
  talks.resume(30)
  expect talks.silent() == [2] and talks.offer().waiting_for(talks.running) == Set.of([2])
}
