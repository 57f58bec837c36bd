// Runs the real main on a simulated network, disk and clock, and calls it as the radios would.
import server/scenarios { start, wait, write_bytes }
import ../fields { field, number, numbers }
import ../frame { Frame }
import ../main
import ../schedule { SlotCount }

// ## Starting the node

pub const short_frame = Frame { slot_count: 4, slot_ms: 1_000 }

// This is so long that the requests' own time never adds up to a frame.
pub const long_frame = Frame { slot_count: 4, slot_ms: 60_000 }

const usual_length = 10s

// The frame is a few milliseconds short if its slots don't divide the usual length.
pub fn usual_frame(slot_count: SlotCount) -> Frame {
  Frame { slot_count, slot_ms: usual_length.ms() / slot_count }
}

// These leave the length of a slot at its default.
pub fn arguments(slot_count: SlotCount) -> List<Text> {
  ["--listen", "127.0.0.1:8090", "--slots", "{slot_count}"]
}

fn frame_arguments(frame: Frame) -> List<Text> {
  arguments(frame.slot_count) + ["--slot-ms", "{frame.slot_ms}"]
}

pub fn start_with(frame: Frame) { start(frame_arguments(frame)) }

// The node has a short frame, and nobody has signed in.
pub fn with_server(scenario: fn()) {
  tokens = List.filled_by(6, station => "{station}:{token(station)}").join(",")
  scenarios.run(main.main, settings: frame_arguments(short_frame) + ["TOKENS={tokens}"], scenario)
}

// The node has the usual frame with this many slots, and everyone has signed in.
pub fn with_frame(slot_count: SlotCount, scenario: fn()) {
  with_server(() => {
    start_with(usual_frame(slot_count))
    sign_in([0, 1, 2, 3, 4, 5])
    scenario()
  })
}

// A long frame has just begun, and the post and three stations have signed in.
pub fn with_long_frame(scenario: fn()) {
  with_server(() => {
    scenarios.move_clock(long_frame.time_left(Clock.now()))
    start_with(long_frame)
    sign_in([0, 1, 2, 3])
    scenario()
  })
}

// ## Calling it

pub fn token(station: Int) -> Text { "secret-of-station-{station}" }

// Sends text on the station's connection, which stays open, and returns the lines that arrive.
pub fn exchange(station: Int, text: Str) -> List<Text> {
  write_bytes("station-{station}", text, 1s).bytes().utf8_lossy().lines().map(line => "{line}")
}

// Returns the reply, without any news that came too. It's empty if there wasn't one.
pub fn send(station: Int, request: Str) -> Text {
  exchange(station, "{request}\n").filter(line => not line.starts_with("NEWS ")).join("\n")
}

pub fn news(station: Int) -> List<Text> { exchange(station, "") }

pub fn sign_in(stations: [Int]) {
  for station in stations {
    expect send(station, "HELLO {token(station)}").starts_with("OK frame=")
  }
}

pub fn reconnect(stations: [Int]) {
  for station in stations { scenarios.close("station-{station}") }
  sign_in(stations)
}

pub fn status(station: Int) -> Text { send(station, "STATUS") }

pub fn slots_of(stations: [Int]) -> List<Text> {
  stations.map(station => field(status(station), "slots"))
}

pub fn slot_counts(stations: [Int]) -> List<Int> {
  stations.map(station => numbers(status(station), "slots").size)
}

// Returns each station's quota, or "" if it isn't limited.
pub fn quotas_of(stations: [Int]) -> List<Text> {
  stations.map(station => field(status(station), "quota"))
}

pub fn expect_offer(summary: Str, version: Int, waiting_for: Str) {
  expect number(summary, "next") == version and field(summary, "waiting_for") == waiting_for
  expect field(summary, "phase") == "offered" and field(summary, "held") == ""
}

// ## Time

pub fn frames(count: Int) -> Duration { usual_length * count }

pub fn short_frames(count: Int) -> Duration { short_frame.length() * count }

pub fn long_frames(count: Int) -> Duration { long_frame.length() * count }

// Returns when the frame in the line's `from` begins.
pub fn switch_time(line: Str, frame_length: Duration = usual_length) -> Moment {
  Moment.epoch() + frame_length * number(line, "from")
}

// Waits until just after the switch that the line shows, in the usual frame.
pub fn wait_for_switch(line: Str) { wait(switch_time(line) - Clock.now() + 1s) }

// Waits until just after the next of the usual frames has begun.
pub fn next_frame() { wait(usual_frame(1).time_left(Clock.now()) + 10ms) }

// Lets some frames pass, in which these stations acknowledge whatever they're offered.
pub fn pass_frames(count: Int, answering: [Int]) {
  end = Clock.now() + frames(count)
  while Clock.now() < end {
    for station in answering {
      line = status(station)
      if field(line, "phase") == "offered" { _ = send(station, "ACK {field(line, "next")}") }
    }

    wait(min(usual_length / 2, end - Clock.now()))
  }
}

// Has everyone acknowledge one offer, and expects no other after its switch.
pub fn come_to_rest() {
  pass_frames(5, answering: [1, 2, 3, 4, 5])
  expect field(status(0), "next") == ""
}

// Moves the clock on, and gives the timer time to notice.
pub fn pass_long_frames(count: Int) {
  scenarios.move_clock(long_frames(count))
  wait(2s)
}
