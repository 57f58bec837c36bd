// Plays drawn sessions in the long frame, both at the server and in a plain negotiation.
import server/scenarios { power_loss, start }
import ../examples { report }
import ../negotiation { Negotiation }
import ../network { post }
import ../status as status_text
import ./node { long_frame, pass_long_frames, reconnect, send, with_long_frame }

with scenarios

pub type Member = Int where 1 <= it <= 3
pub type Peer = Int where 0 <= it <= 4
pub type Few = Int where 0 <= it <= 2

pub type Action =
  | reports(station: Member, demand: Few, next_hop: Peer)
  | post_hears(Member)
  | prioritizes(Member)
  | acknowledges(Member)
  | all_acknowledge
  | comes_back(Member)
  | retires(Member)
  | holds
  | resumes
  | frames_pass(pairs: Few)
  | power_fails

type Actions = List<Action> where it.size <= 16
pub type FewActions = List<Action> where it.size <= 6

// Takes the action both at the server and in `talks`.
pub fn act(action: Action, edit talks: Negotiation) {
  now = long_frame.number_at(Clock.now())
  match action {
    :reports(station, demand, next_hop) => {
      reply = send(station, "REPORT send={demand} to={next_hop} hears=-")
      if station == next_hop {
        expect reply == "ERR bad"
        return
      }

      talks.report(station, report(demand, next_hop), now)
      expect reply == "OK {status_text.lines(talks)[station]}"
    }
    :post_hears(station) => {
      talks.report(post, report(0, post, [station]), now)
      expect send(post, "HEARS {station}") == "OK {status_text.lines(talks)[post]}"
    }
    :prioritizes(station) => {
      talks.prioritize(Set.of([station]), now)
      expect send(post, "PRIORITY {station}") == "OK {status_text.lines(talks)[post]}"
    }
    :acknowledges(station) => {
      version = talks.next?.version else talks.running_version
      talks.acknowledge(station, version, now)
      expect send(station, "ACK {version}") == "OK {status_text.lines(talks)[station]}"
    }
    :all_acknowledge => for station in 1..=3 { act(:acknowledges(station), edit talks) }
    :comes_back(station) => {
      talks.come_back(station, now)
      expect send(station, "BACK") == "OK {status_text.lines(talks)[station]}"
    }
    :retires(station) => {
      talks.retire(station, now)
      expect send(post, "RETIRE {station}") == "OK {status_text.lines(talks)[post]}"
    }
    :holds => {
      talks.hold()
      expect send(post, "HOLD") == "OK {status_text.lines(talks)[post]}"
    }
    :resumes => {
      talks.resume(now)
      expect send(post, "RESUME") == "OK {status_text.lines(talks)[post]}"
    }
    :frames_pass(pairs) => {
      pass_long_frames(2 * pairs)
      talks.advance(now + 2 * pairs)
    }
    :power_fails => {
      power_loss()
      start([])
      reconnect([0, 1, 2, 3])
      talks.note_start(now)
    }
  }
}

pub fn expect_same_statuses(talks: Negotiation) {
  lines = status_text.lines(talks)
  rows = talks.network.known_stations().map(station => "ROW {lines[station]}\n")
  expect send(post, "LIST") == "{rows.join("")}OK {lines[post]}"
}

// radios.tests judges the negotiation itself. This is about the server around it.
test "the server shows all that it has confirmed, even after a power failure" (actions: Actions) {
  set_time_limit(120s)
  with_long_frame(() => {
    var talks = Negotiation(long_frame)
    for action in actions + [:power_fails] {
      act(action, edit talks)
      expect_same_statuses(talks)
    }
  })
}
