// The saved state, and the one function that changes it.
import tasks
import server/rules
import server/saved_state
import server/store
import ./frame { Frame, FrameNumber }
import ./memory { Memory }
import ./negotiation { issues_no_clash, Negotiation }
import ./network { Station, station_count }
import ./promises
import ./status

type Lines = store.Table<Station, Text, store.Unsaved>

pub type State {
  pub readonly negotiation: Negotiation = Negotiation(Frame {}),

  // Each station's status line. They're made once for each change, and not by each connection.
  statuses: Lines = store.Table(),

  // While a switch is agreed, the lines for after it. They're ready in case it can't be saved.
  switched_statuses: Lines = store.Table(),
}

pub State is store.Tables

pub State is saved_state.Stored {
  fn add_to_change(before: State, edit after: State, edit _tx: saved_state.Tx) {
    if after.negotiation == before.negotiation and after.statuses.size() == station_count { return }
    put_lines(edit after.statuses, after.negotiation)
    if after.negotiation.after_switch() is some(switched) {
      put_lines(edit after.switched_statuses, switched)
    }
  }

  // Negotiation's claims are about its methods. These also cover a change that replaces it.
  fn rules(before: State, after: State, edit tx: saved_state.Tx) {
    was = before.negotiation
    talks = after.negotiation
    time: Moment = tx.now

    kept_frame = tx.keeps_rule("a frame that's in use stays", promises.keeps_frame(was, talks))
    proved require kept_frame

    kept_slots = tx.keeps_rule("slots change by agreement", promises.keeps_slots(was, talks, time))
    proved require kept_slots

    kept_agreement =
      tx.keeps_rule("an agreement is final", promises.keeps_agreement(was, talks, time))
    proved require kept_agreement

    kept_versions = tx.keeps_rule("a version means one thing", promises.keeps_versions(was, talks))
    proved require kept_versions

    gave_notice = tx.keeps_rule("a switch has notice", promises.gives_notice(was, talks, time))
    proved require gave_notice

    kept_hold = tx.keeps_rule("a held schedule stays still", promises.keeps_hold(was, talks))
    proved require kept_hold

    kept_to_one =
      tx.keeps_rule("a change is for one station", promises.concerns_one_station(was, talks, time))
    proved require kept_to_one

    // This isn't run as well, since it would look for the same clashes a second time.
    proved require tx.skips_proof or issues_no_clash(was, talks)
  }
}

pub const database = saved_state.Database<State>.new()

fn put_lines(edit lines: Lines, talks: Negotiation) {
  for index, line in status.lines(talks) {
    station = Station(index)
    if lines.get(station) != line { lines.put(station, line) }
  }
}

// Returns what the station is to be told now, which includes a switch that isn't saved yet.
pub fn status_of(station: Station) -> Text {
  saved = database.state()
  talks = saved.negotiation
  if talks.next is some(next) and next.version == Memory.late_switch() {
    return saved.switched_statuses.get(station)
      else status.lines(talks.after_switch() else panic("a late switch was agreed"))[station]
  }

  saved.statuses.get(station) else status.lines(talks)[station]
}

// Wakes `memory.news` after each save, until it's canceled.
pub fn announce_saves() {
  loop {
    save = watch_for_save() catch e {
      if tasks.sleep(1s) is not :woke { return }
      Log.line("can't watch for saves: {e}")
      memory.news.wake_all()
      continue
    }

    memory.news.wake_all()
    if not save.key.wait_until(forever, () => save.is_due()) { return }
  }
}

fn watch_for_save() -> saved_state.Watch {
  saved = database.state()
  database.watch(state => state.negotiation != saved.negotiation)
}

// The statuses aren't saved, so after a start they're slow to read until some change has made them.
pub fn prepare_statuses() {
  change((_, _) => {}) catch e { Log.line("can't save changes yet: {e}") }
}

// Runs `apply` with the current frame's number, and returns once the change is on disk.
pub fn change<E: Copy + Owned>(apply: pure fn(edit Negotiation, FrameNumber) fails E uses nothing) {
  claim if succeeds { saved_state.Database.change returned _ }

  // The node may start while it can't save, so its start waits for a change that has to be saved.
  start = Memory.unsaved_start()
  has_saved_start = database.change(rules.no_caller(), (state, tx) => {
    frame = state.negotiation.frame
    time = start else {
      apply(edit state.negotiation, frame.number_at(tx.now))
      return false
    }

    var talks = copy state.negotiation
    talks.note_start(frame.number_at(time))
    started = copy talks
    apply(edit talks, frame.number_at(tx.now))
    if talks == started { return false }
    state.negotiation = talks
    true
  })

  if has_saved_start { Memory.note_save() }
}
