// The saved state, and the one function that changes it.
import server/rules
import server/saved_state
import server/store
import ./frame { Frame, FrameNumber }
import ./negotiation { issues_no_clash, Negotiation }
import ./network { station_count }
import ./news
import ./promises
import ./unsaved { Unsaved }

pub type State {
  pub readonly negotiation: Negotiation = Negotiation(Frame {}),

  // These aren't saved. They're here so that they change in the same step as the negotiation.
  pub readonly statuses: news.Lines = store.Table(),
  pub readonly switched_statuses: news.Lines = store.Table(),
}

pub State is store.Tables

pub State is saved_state.Stored {
  fn add_to_change(before: State, edit after: State, edit _tx: saved_state.Tx) {
    if after.negotiation == before.negotiation and after.statuses.size() == station_count { return }
    news.make_lines(after.negotiation, edit after.statuses, edit after.switched_statuses)
  }

  // Negotiation's claims are about its methods. These also cover a change that replaces it.
  fn rules(before: State, after: State, edit tx: saved_state.Tx) {
    was = before.negotiation
    talks = after.negotiation
    time: Moment = tx.now

    kept_frame = tx.keeps_rule("a frame that's in use stays", promises.keeps_frame(was, talks))
    proved require kept_frame

    kept_slots = tx.keeps_rule("slots change by agreement", promises.keeps_slots(was, talks, time))
    proved require kept_slots

    kept_agreement =
      tx.keeps_rule("an agreement is final", promises.keeps_agreement(was, talks, time))
    proved require kept_agreement

    kept_versions = tx.keeps_rule("a version means one thing", promises.keeps_versions(was, talks))
    proved require kept_versions

    gave_notice = tx.keeps_rule("a switch has notice", promises.gives_notice(was, talks, time))
    proved require gave_notice

    kept_hold = tx.keeps_rule("a held schedule stays still", promises.keeps_hold(was, talks))
    proved require kept_hold

    kept_to_one =
      tx.keeps_rule("a change is for one station", promises.concerns_one_station(was, talks, time))
    proved require kept_to_one

    // This isn't run as well, since it would look for the same clashes a second time.
    proved require tx.skips_proof or issues_no_clash(was, talks)
  }
}

pub const database = saved_state.Database<State>.new()

// Runs `apply` with the current frame's number, and returns once the change is on disk.
pub fn change<E: Copy + Owned>(apply: pure fn(edit Negotiation, FrameNumber) fails E uses nothing) {
  claim if succeeds { saved_state.Database.change returned _ }

  start = Unsaved.start()
  has_saved_start = database.change(rules.no_caller(), (state, tx) => {
    edit talks = state.negotiation
    now = talks.frame.number_at(tx.now)
    noted = if start is some(time) { unsaved.note_start(edit talks, time) } else { none }
    apply(edit talks, now)
    noted is some(pending) and pending.keep_if_changed(edit talks)
  })

  if has_saved_start { Unsaved.forget_start() }
}
