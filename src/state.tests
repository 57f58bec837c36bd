// A rule that allowed anything would be proved too. So these put one real negotiation in the place
// of another, as a faulty caller of `change` could, and see which rule refuses it.
import ./examples { report }
import ./network { Station }

type Event =
  | reports(Station, demand: u8)
  | acks(Station, version: Int)
  | retires(Station)
  | advances
  | holds
  | resumes

// Each event comes with the number of its frame. A frame lasts 16 seconds.
type History = List<(Event, FrameNumber)>

fn state_after(history: History, frame: Frame = Frame {}) -> State {
  var talks = Negotiation(frame)
  for (event, now) in history {
    match event {
      :reports(station, demand) => talks.report(station, report(demand, 0), now)
      :acks(station, version) => talks.acknowledge(station, version, now)
      :retires(station) => talks.retire(station, now)
      :advances => talks.advance(now)
      :holds => talks.hold()
      :resumes => talks.resume(now)
    }
  }

  State { negotiation: talks }
}

fn refusal(before: State, after: State, ms: Int) -> Text? {
  var tx = saved_state.fake_tx("", Moment.from_ms(ms))
  saved_state.run_rules(before, after, edit tx)
  tx.broken_rule.map(rule => "{rule}")
}

fn expect_refused(before: History, after: History, rule: Str, ms: Int = 0) {
  reason = refusal(state_after(before), state_after(after), ms) else "no rule"
  expect reason.contains(rule)
}

// Version 2 gives stations 1 and 2 a slot each, from frame 4.
const offered: History = [(:reports(1, 1), 0), (:reports(2, 1), 0)]
const half_acked: History = offered + [(:acks(1, 2), 0)]
const agreed: History = half_acked + [(:acks(2, 2), 0)]
const running: History = agreed + [(:advances, 4)]

test "each step of a fair negotiation is allowed" {
  history = running
    + [(:reports(2, 2), 5), (:retires(1), 5), (:acks(2, 3), 20), (:retires(2), 20)]
    + [(:holds, 20), (:advances, 22), (:reports(1, 1), 22), (:resumes, 22), (:holds, 22)]
  for done, (_, now) in history {
    (before, after) = (state_after(history[..done]), state_after(history[..done + 1]))
    expect refusal(before, after, now * 16_000) is none
  }
}

test "only a frame that isn't in use can be changed" {
  other = state_after([], Frame { slot_count: 8 })
  expect refusal(State {}, other, 0) is none
  expect refusal(state_after([(:reports(0, 0), 0)]), other, 0) is none

  history: History = each([(:reports(1, 0), 0)], [(:reports(1, 1), 0), (:retires(1), 0)])
  expect refusal(state_after(history), other, 0) is some(reason) and reason.contains("a frame")
}

test "a switch is refused before it's agreed, or a moment before its frame" {
  expect_refused(half_acked, running, "slots change by agreement", ms: 64_000)
  expect_refused(agreed, running, "slots change by agreement", ms: 63_999)
}

test "a switch can't be undone, or go to other slots than were agreed" {
  expect_refused(running, agreed, "slots change by agreement", ms: 64_000)
  expect_refused(running, [], "slots change by agreement", ms: 64_000)

  other: History = [(:reports(1, 2), 0)] + running[1..]
  expect_refused(agreed, other, "slots change by agreement", ms: 64_000)
}

test "an agreement can't be called off or moved" {
  after = each([], half_acked, half_acked + [(:acks(2, 2), 9)])
  expect_refused(agreed, after, "an agreement is final")
}

test "a version can't be reused, change its slots, come sooner or lose an acknowledgment" {
  rule = "a version means one thing"
  expect_refused([(:reports(1, 1), 0)], [], rule)
  expect_refused([(:reports(1, 1), 0)], [(:reports(1, 2), 0)], rule)
  expect_refused([(:reports(1, 1), 1)], [(:reports(1, 1), 0)], rule)
  expect_refused([(:reports(1, 1), 0), (:retires(1), 0)], [(:reports(1, 1), 0)], rule)
  expect_refused(half_acked, offered, rule)
}

test "a new version can't come with an acknowledgment" {
  expect_refused([(:reports(1, 1), 0)], half_acked, "a version means one thing")
}

test "an agreement is refused unless its switch is more than a frame away" {
  expect refusal(state_after(half_acked), state_after(agreed), 47_999) is none
  expect_refused(half_acked, agreed, "a switch has notice", ms: 48_000)
}

test "one change can't acknowledge, report or retire for two stations" {
  rule = "a change is for one station"
  expect_refused(offered, agreed, rule)
  expect_refused([], offered, rule)
  expect_refused(running, running + [(:retires(1), 5), (:retires(2), 5)], rule)
}

test "a hold can't call off an agreed switch" {
  expect_refused(agreed, half_acked + [(:holds, 0)], "an agreement is final")
}

test "nobody becomes silent during a hold" {
  hold: History = [(:holds, 9)]
  expect_refused(offered + hold, offered + [(:advances, 9)] + hold, "a held schedule stays still")
}
