// Keeps each station's status ready, and wakes the connections when it may have changed.
import tasks
import server/saved_state
import server/store
import ./negotiation { Negotiation }
import ./network { Station }
import ./state { database }
import ./status
import ./unsaved

// This is woken whenever a status may have changed.
pub const signal = tasks.Notify.new()

// Each station's status line. They're made once for each change, and not by each connection.
pub type Lines = store.Table<Station, Text, store.Unsaved>

// While a switch is agreed, the lines for after it are made too, in case it can't be saved.
pub fn make_lines(talks: Negotiation, edit current: Lines, edit after_switch: Lines) {
  put_lines(edit current, talks)
  if talks.after_switch() is some(switched) { put_lines(edit after_switch, switched) }
}

fn put_lines(edit lines: Lines, talks: Negotiation) {
  for index, line in status.lines(talks) {
    station = Station(index)
    if lines.get(station) != line { lines.put(station, line) }
  }
}

// Returns what the station is to be told now, which includes a switch that isn't saved yet.
pub fn status_of(station: Station) -> Text {
  saved = database.state()
  talks = saved.negotiation
  if unsaved.is_behind(talks) {
    return saved.switched_statuses.get(station)
      else status.lines(talks.after_switch() else panic("a late switch was agreed"))[station]
  }

  saved.statuses.get(station) else status.lines(talks)[station]
}

// Wakes `signal` after each save, until it's canceled.
pub fn announce_saves() {
  loop {
    save = watch_for_save() catch e {
      if tasks.sleep(1s) is not :woke { return }
      Log.line("can't watch for saves: {e}")
      signal.wake_all()
      continue
    }

    signal.wake_all()
    if not save.key.wait_until(forever, () => save.is_due()) { return }
  }
}

fn watch_for_save() -> saved_state.Watch {
  saved = database.state()
  database.watch(later => later.negotiation != saved.negotiation)
}

// The statuses aren't saved, so after a start they're slow to read until some change has made them.
pub fn prepare_statuses() {
  state.change((_, _) => {}) catch e { Log.line("can't save changes yet: {e}") }
}
