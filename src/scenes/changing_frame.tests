// A start may change the frame, until something has fixed it.
import server/scenarios { checkpoint, send_sigterm, start }
import ../fields { field }
import ../frame { Frame }
import ../negotiation { Negotiation }
import ../network { post }
import ./node {
  arguments, long_frame, pass_frames, reconnect, send, sign_in, slots_of, start_with, status, token,
  usual_frame, with_frame, with_long_frame, with_server,
}
import ./sessions { act, expect_same_statuses, FewActions }

with scenarios

test "the frame can be changed until a station has reported" {
  with_server(() => {
    start(arguments(6))
    expect send(1, "HELLO {token(1)}").contains(" frame_slots=6 slot_ms=250")
    _ = send(1, "REPORT send=1 to=0 hears=0")
    send_sigterm()
    since = checkpoint()
    start(arguments(5))
    expect since.was_logged("this data is for --slots 6 --slot-ms 250")
    expect since.exit_codes() == [2]
  })
}

test "what the post hears doesn't fix the frame, and is kept in a new one" {
  with_frame(16, () => {
    _ = send(0, "HEARS 1,2")
    send_sigterm()
    start_with(Frame { ..usual_frame(16), slot_count: 32 })
    for station in [1, 2] {
      scenarios.close("station-{station}")
      expect send(station, "HELLO {token(station)}").contains(" frame_slots=32 ")
    }

    _ = send(1, "REPORT send=1 to=3 hears=3")
    _ = send(2, "REPORT send=1 to=4 hears=4")
    pass_frames(12, answering: [1, 2])
    expect slots_of([1, 2]) == ["0", "1"]

    send_sigterm()
    since = checkpoint()
    start_with(usual_frame(16))
    expect since.exit_codes() == [2]
  })
}

test "a hold doesn't fix the frame, and is kept in a new one" {
  with_server(() => {
    sign_in([0])
    _ = send(0, "HOLD")
    start(arguments(6))
    expect send(1, "HELLO {token(1)}").contains(" frame_slots=6 ")
    reconnect([0])
    expect status(0) == "OK running=0 short_stations=- clashing_stations=- held=yes"
  })
}

test "a report that's retired before any offer doesn't fix the frame" {
  with_frame(16, () => {
    for request in ["HOLD", "PRIORITY 1,2", "HEARS 1,2"] { _ = send(0, request) }
    _ = send(1, "REPORT send=1 to=0 hears=0")
    _ = send(0, "RETIRE 1")

    start(arguments(32))
    reconnect([0])
    expect status(0)
      == "OK running=0 short_stations=- clashing_stations=- priority_stations=2 held=yes"
  })
}

test "only a station's report or an offer fixes the frame" (actions: FewActions) {
  set_time_limit(120s)
  with_long_frame(() => {
    var talks = Negotiation(long_frame), has_offered = false
    for action in actions {
      act(action, edit talks)
      if field(status(post), "next") != "" { has_offered = true }
    }

    has_report = send(post, "LIST").contains("ROW")
    send_sigterm()
    since = checkpoint()
    start_with(Frame { ..long_frame, slot_count: 5 })
    expect since.exit_codes() == if has_report or has_offered { [2] } else { [] }
    if has_report or has_offered { return }
    reconnect([0])
    expect_same_statuses(talks)
  })
}
