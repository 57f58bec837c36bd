// The saved state, and the one function that changes it.
import server/rules
import server/saved_state
import server/store
import ./frame { Frame, FrameNumber }
import ./negotiation { Negotiation }
import ./network { Station, station_count }
import ./status

pub type State {
  pub readonly negotiation: Negotiation = Negotiation(Frame {}),

  // Each station's status line. They're made once for each change, and not by each connection.
  statuses: store.Table<Station, Text, store.Unsaved> = store.Table(),
}

pub State is store.Tables

pub State is saved_state.Stored {
  fn add_to_change(before: State, edit after: State, edit _tx: saved_state.Tx) {
    if after.negotiation == before.negotiation and after.statuses.size() == station_count { return }
    for index, line in status.lines(after.negotiation) {
      station = Station(index)
      if after.statuses.get(station) != line { after.statuses.put(station, line) }
    }
  }

  // Negotiation's own claims cover every change.
  fn rules(_before: State, _after: State, edit _tx: saved_state.Tx) {}
}

pub const database = saved_state.Database<State>.new()

pub fn State.status(self, station: Station) -> Text {
  @statuses.get(station) else status.lines(@negotiation)[station]
}

// The statuses aren't saved, so after a start they're slow to read until some change has made them.
pub fn prepare_statuses() {
  change((_, _) => {}) catch e { Log.line("can't save changes yet: {e}") }
}

// Runs `apply` with the current frame's number, and returns once the change is on disk.
pub fn change<E: Copy + Owned>(apply: pure fn(edit Negotiation, FrameNumber) fails E uses nothing) {
  database.change(rules.no_caller(), (state, tx) => {
    now = state.negotiation.frame.number_at(tx.now)
    apply(edit state.negotiation, now)
  })
}
