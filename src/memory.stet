// What the node has to know even while it can't save. A restart forgets it.
import ./news

pub shared port Memory = Unsaved { unsaved_start, note_save, late_switch, note_late_switch }

pub type Unsaved {
  started_at: Moment?,  // When the node started, until a change has been saved since.

  // The last version whose switch wasn't saved in time. It stays if the clock is set back.
  late_version: Int? = none,
}

pub fn new(started_at: Moment) -> Unsaved { Unsaved { started_at } }

pub fn Unsaved.unsaved_start(self) -> Moment? { @started_at }

pub fn Unsaved.note_save(edit self) { @started_at = none }

pub fn Unsaved.late_switch(self) -> Int? { @late_version }

pub fn Unsaved.note_late_switch(edit self, version: Int) {
  if @late_version == version { return }
  @late_version = version
  news.signal.wake_all()
}
