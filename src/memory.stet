// What the node has to know even while it can't save. A restart forgets it.

pub shared port Memory = Unsaved { unsaved_start, note_save }

pub type Unsaved {
  started_at: Moment?,  // When the node started, until a change has been saved since.
}

pub fn new(started_at: Moment) -> Unsaved { Unsaved { started_at } }

pub fn Unsaved.unsaved_start(self) -> Moment? { @started_at }

pub fn Unsaved.note_save(edit self) { @started_at = none }
