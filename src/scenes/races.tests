// Callers act at the same time, and each test is run with their requests in several orders.
import tasks
import server/scenarios { wait }
import ../fields { field }
import ./node { expect_offer, send, short_frames, sign_in, slots_of, status, with_server }
import ./setups { offer_half, offer_to_two }

with scenarios

test "stations that report at once get one offer, and agree to it at once" {
  with_server(() => {
    sign_in([1, 2, 3])
    simulate(only: [], () => {
      _ = tasks.map([1, 2, 3], station => send(station, "REPORT send=1 to=0 hears=0"))
      replies = tasks.map([1, 2, 3], station => send(station, "ACK 3"))
      expect replies.any(reply => field(reply, "phase") == "agreed")
    })

    wait(short_frames(5))
    expect [1, 2, 3].map(station => field(status(station), "slots")).sorted() == ["0", "1", "2"]
  })
}

test "the last acknowledgment either beats a clashing link or is refused" {
  with_server(() => {
    offer_to_two()
    _ = send(1, "ACK 2")
    (acked, reported) = simulate(only: [], () => {
      tasks.all(() => send(2, "ACK 2"), () => send(1, "REPORT send=1 to=8 hears=9"))
    })

    outcome = (field(reported, "next"), field(reported, "phase"), field(reported, "next_clash"))
    expect outcome
      == if acked == "ERR stale" { ("3", "offered", "-") } else { ("2", "agreed", "0") }
  })
}

test "a silent station's acknowledgment either beats a change that goes around it or is refused" {
  with_server(() => {
    sign_in([0, 1, 2])
    _ = send(1, "REPORT send=1 to=0 hears=0")
    wait(short_frames(10))
    (acked, _) = simulate(only: [], () => {
      tasks.all(() => send(1, "ACK 1"), () => send(2, "REPORT send=1 to=0 hears=0"))
    })

    summary = status(0)
    outcome = ["next", "waiting_for", "silent_stations"].map(name => field(summary, name))
    expect outcome == if acked == "ERR stale" { ["2", "2", "1"] } else { ["1", "-", ""] }
  })
}

test "a station that's back either beats a change that goes around it or is served after it" {
  with_server(() => {
    sign_in([0, 1, 2])
    _ = send(1, "REPORT send=1 to=0 hears=0")
    wait(short_frames(10))
    (back, _) = simulate(only: [], () => {
      tasks.all(() => send(1, "BACK"), () => send(2, "REPORT send=1 to=0 hears=0"))
    })

    summary = status(0)
    outcome = ["next", "waiting_for", "silent_stations"].map(name => field(summary, name))
    expect outcome == if field(back, "next") == "1" { ["1", "1", ""] } else { ["2", "2", ""] }
  })
}

test "the last acknowledgment either beats a new priority list or is refused" {
  with_server(() => {
    offer_half()
    sign_in([0])
    _ = send(1, "ACK 2")
    (acked, _) = simulate(only: [], () => {
      tasks.all(() => send(2, "ACK 2"), () => send(0, "PRIORITY 2"))
    })

    outcome = ["next", "phase", "next_slots"].map(name => field(status(2), name))
    expect outcome
      == if acked == "ERR stale" { ["3", "offered", "0,1,2,3"] } else { ["2", "agreed", "0,1"] }
  })
}

test "the last acknowledgment either beats a hold or is refused" {
  with_server(() => {
    offer_half()
    sign_in([0])
    _ = send(1, "ACK 2")
    (acked, held) =
      simulate(only: [], () => { tasks.all(() => send(2, "ACK 2"), () => send(0, "HOLD")) })

    wait(short_frames(5))
    outcome = [field(held, "held"), field(status(0), "held")] + slots_of([1, 2])
    expect outcome
      == if acked == "ERR stale" {
        ["yes", "yes", "0,1,2,3", "-"]
      } else {
        ["", "yes", "2,3", "0,1"]
      }
  })
}

test "a report that races with the end of a hold gets its offer" {
  with_server(() => {
    sign_in([0, 1])
    _ = send(0, "HOLD")
    _ = simulate(only: [], () => {
      tasks.all(() => send(1, "REPORT send=1 to=0 hears=0"), () => send(0, "RESUME"))
    })

    expect_offer(status(0), 1, waiting_for: "1")
  })
}
