// One deal of sharing.stet's, which finds slots for a packet at every hop of its route or at none.
import ./board { Board }
import ./network { Station, station_count }
import ./quota { Quotas }
import ./schedule { fits_frame, Schedule, Slot }

pub type Dealer {
  pub readonly board: Board,  // It has the slots of the packets so far, and of the fixed stations.
  pub readonly quotas: Quotas = Quotas {},
  start: Board,
  start_slots: List<List<Slot>>,  // Each station's, in order.
  start_quotas: List<Size>,
}
  claim every slots in @start_slots {
    every slot in slots { slot < @board.slot_count }
  }
  claim every method { @board.slot_count == old @board.slot_count }

pub fn Dealer.new(empty: Board, start: Schedule, take start_quotas: List<Size>) -> Dealer {
  proved require fits_frame(start, empty.slot_count)
  claim result.board.slot_count == empty.slot_count

  start_slots = start.slots.map(slots => slots.keys().sorted())
  var dealer = Dealer { board: empty, start: empty, start_slots, start_quotas }
  dealer.board.give_all(start.only(empty.fixed))
  dealer.start.give_all(start)
  dealer
}

// Tries one more packet for each source that has `level` of them. Packets that already get through
// go first, so a tie leaves slots where they are.
pub fn Dealer.raise(edit self, routes: [List<Station>], sources: [Station], level: Int) {
  for source in sources.sorted_by(at => @start_quotas[at] <= level) {
    if @quotas.packets[source] != level or not @open_route(routes[source]) { continue }
    @quotas.add(source, routes[source])
  }
}

// A slot that was given or released, for undoing that.
data Change { station: Station, slot: Slot, was_given: Bool }

spec fn are_in_frame(changes: [Change], board: Board) -> Bool {
  every change in changes { change.slot < board.slot_count }
}

// Finds one more slot at each hop, or changes nothing. It's most crowded near the post, so starting
// there fails soonest.
fn Dealer.open_route(edit self, route: [Station]) -> Bool {
  var changes = List<Change>()
  for station in reverse route {
    invariant are_in_frame(changes, @board)

    has_slot = if @board.fixed.has(station) {
      @quotas.spent[station] < @board.held(station)
    } else {
      @make_room(station, edit changes)
    }

    if has_slot { continue }
    for change in reverse changes {
      if change.was_given {
        @board.release(change.station, change.slot)
      } else {
        @board.give(change.station, change.slot)
      }
    }

    return false
  }

  true
}

// Gives the station a free slot, or moves rivals aside to free one. Nobody loses a slot.
fn Dealer.make_room(edit self, station: Station, edit changes: List<Change>) -> Bool {
  claim if are_in_frame(old changes, old @board) { are_in_frame(changes, @board) }

  if @give_free_slot(station, edit changes) { return true }
  slot = @easiest_to_clear(station) else return false

  // These rivals have the same slot, so they're far apart, and one's move can't block another's.
  for rival in @board.holders_near(station, slot) {
    if not @give_free_slot(rival, edit changes) { panic("each holder has room to move") }
    @board.release(rival, slot)
    changes.push(Change { station: rival, slot, was_given: false })
  }

  @give_free_slot(station, edit changes)
}

// A station gets its own slots back first, and then those that the fewest of its rivals had. It
// takes its own from the end of the frame, and others from the start, so those are seldom missed.
fn Dealer.give_free_slot(edit self, station: Station, edit changes: List<Change>) -> Bool {
  claim if are_in_frame(old changes, old @board) { are_in_frame(changes, @board) }

  if @board.free_counts[station] == 0 { return false }
  own = @start_slots[station].last_where(slot => @board.is_free(station, slot))
  slot = own else @board.least_used_free(station, @start)
  @board.give(station, slot)
  changes.push(Change { station, slot, was_given: true })
  true
}

// Returns the slot with the fewest rivals in it, of those where each has a free one to move to.
fn Dealer.easiest_to_clear(self, station: Station) -> Slot? {
  claim if result is some(slot) { slot < @board.slot_count }

  var movers: List<Int?> = List.filled(@board.slot_count, some(0))
  for slot in @board.schedule.slots[station] { movers[slot] = none }
  for rival in @board.rivals[station] {
    can_move = @board.free_counts[rival] > 0 and not @board.fixed.has(rival)
    for slot in @board.schedule.slots[rival] {
      movers[slot] = if can_move { movers[slot].map(count => count + 1) } else { none }
    }
  }

  easiest = try movers.find_min_by(count => count else station_count)
  if movers[easiest] is none { none } else { Slot(easiest) }
}
