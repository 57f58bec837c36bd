// How one schedule gives way to the next. A schedule is offered, then agreed once every station
// that it changes has acknowledged it, and it starts running at its frame. Only one is on its way
// at a time. An agreement is final, and negotiation/offer.stet has the rule for whether an offer
// stays.
import server/store
import ./frame { Frame, FrameNumber }
import ./network { Network, post, Report, Station, station_count }
import ./planner
import ./proposal { offer_notice, Proposal }
import ./schedule {
  fits_frame, is_clash_free, is_clash_free_among, same_links_same_clashes, Schedule,
}
import ./silence { Silence }

part negotiation/offer, negotiation/specs

pub type Negotiation {
  pub readonly frame: Frame = Frame {},
  pub readonly network: Network = Network {},
  pub readonly running: Schedule = Schedule {},
  pub readonly running_version: Int = 0,
  pub readonly next: Proposal? = none,
  pub readonly last_version: Int = 0,
  pub readonly silence: Silence = Silence {},
  pub readonly is_hold_requested: Bool = false,  // From HOLD until RESUME.
}
  // Nothing is agreed without every station that it changes.
  claim if @next is some(next) and next.is_agreed {
    every station in 0..station_count {
      @running.slots[station] == next.schedule.slots[station] or next.acknowledged.has(station)
    }
  }

  // A silent station hasn't acknowledged what's on its way, so it can't be changed by an agreement.
  claim if @next is some(next) {
    every station in @silence.stations { not next.acknowledged.has(station) }
  }

  // The version that's on its way is the newest, so it can't be taken for the running one.
  claim @running_version <= @last_version
  claim if @next is some(next) {
    next.version == @last_version and next.version > @running_version
  }

  // No offer is open during a hold, or while one is waiting for a switch.
  claim if @is_hold_requested and @next is some(next) { next.is_agreed }

  // No slot that's in use or on offer lies outside the frame.
  claim fits_frame(@running, @frame.slot_count)
  claim if @next is some(next) { fits_frame(next.schedule, @frame.slot_count) }

  // Only `advance` and `retire` change the slots in use, and only `acknowledge` speaks for a
  // station.
  claim every method except [advance, retire] {
    @running == old @running and keeps_agreement(old self, self)
  }
  claim every method except [acknowledge] { adds_no_acknowledgment(old self, self) }
  claim every method { keeps_acknowledgments(old self, self) }
  claim every method except [retire] { keeps_its_word(old self, self) }
  claim every method { issues_no_clash(old self, self) }
  claim every method { (old self).is_stuck() or not @is_stuck() }
  claim every method { (old self).ignores_clash() or not @ignores_clash() }
  claim every method {
    (old self).leaves_repair_blocked() or not @leaves_repair_blocked()
  }
  claim every method except [report, prioritize, retire, revise] {
    identical(@network, old @network)
  }
  claim every method except [acknowledge, come_back, retire] {
    keeps_silences(old self, self, none)
  }
  claim every method except [hold, resume] { @is_hold_requested == old @is_hold_requested }
  claim every method except [resume] {
    if old @is_hold_requested { stays_still(old self, self) }
  }

pub Negotiation is store.Row

pub fn Negotiation.new(frame: Frame) -> Negotiation { Negotiation { frame } }

// ## Requests

// The version that was acknowledged isn't the running one, or the one that's on its way.
pub data Stale {}

pub fn Negotiation.report(edit self, station: Station, report: Report, now: FrameNumber) {
  claim @network.reports.get(station) == report
  claim @network.priority == old @network.priority
  claim keeps_other_reports(old @network, @network, station)
  claim gives_notice(old self, self, now)
  claim spares_offer(old self, self, now)

  // A report only sets a repair back if it has news of a link or a route.
  claim if old @next is some(was) and not is_clash_free(old @network, old @running) {
    if (old @network).reports.get(station) is some(earlier)
        and earlier.next_hop == report.next_hop
        and earlier.hears == report.hears {
      @next == was
    }
  }

  if @network.reports.get(station) == report { return }
  var network = copy @network
  network.reports[station] = report
  @revise(network, if @network.has_same_links(station, report) { :demand } else { :links }, now)
}

// Replaces the list of priority stations.
pub fn Negotiation.prioritize(edit self, stations: Set<Station>, now: FrameNumber) {
  claim @network.priority == stations
  claim identical(@network.reports, old @network.reports)
  claim gives_notice(old self, self, now)
  claim spares_offer(old self, self, now)
  claim if old @next is some(was) and not is_clash_free(old @network, old @running) { @next == was }

  if @network.priority == stations { return }
  @revise(Network { ..@network, priority: stations }, :demand, now)
}

// It's harmless to repeat this, as a station will if the reply is lost.
pub fn Negotiation.acknowledge(edit self, station: Station, version: Int, now: FrameNumber) {
  spec is_next = old @next is some(was) and was.version == version

  claim succeeds == (is_next or version == old @running_version)
  claim gives_notice(old self, self, now)
  claim every other in 0..station_count {
    if @has_acknowledgment(other) {
      (old self).has_acknowledgment(other) or (other == station and is_next)
    }
  }

  claim keeps_silences(old self, self, station)
  claim if is_next { not @silence.stations.has(station) }
  claim if is_next { @keeps_radios_on_air(now) }
  claim if not is_next { identical(self, old self) }

  // The last acknowledgment that an offer needs makes it agreed.
  claim if is_next {
    @next is some(next)
      and (next.is_agreed
        or (next.acknowledged.has(station) and any other in 0..station_count {
          @running.slots[other] != next.schedule.slots[other] and not next.acknowledged.has(other)
        }))
  }

  if version == @running_version { return }
  var next = @next else fail Stale {}
  if version != next.version { fail Stale {} }
  @silence.end(station, now)
  if next.is_agreed { return }

  next.acknowledged.add(station)
  next.put_off_if_late(@running, now)
  @next = next.agreed_if_complete(@running, now)
}

// Ends the station's silence, and acknowledges nothing. An open offer that went around it stands.
pub fn Negotiation.come_back(edit self, station: Station, now: FrameNumber) {
  claim not @silence.stations.has(station)
  claim keeps_silences(old self, self, station)
  claim identical(self, Negotiation { ..old self, silence: @silence })
  claim if not (old @silence).stations.has(station) { identical(self, old self) }

  if not @silence.stations.has(station) { return }
  @silence.end(station, now)
  if @waiting_for().has(station) { @silence.owing_since[station] = now }
}

// Forgets a station that the operator says is off the air, and frees its slots without asking it.
pub fn Negotiation.retire(edit self, station: Station, now: FrameNumber) {
  claim not @network.reports.has(station) and @running.slots[station].is_empty()
  claim keeps_other_reports(old @network, @network, station)
  claim every other in 0..station_count {
    @network.priority.has(other) == (other != station and (old @network).priority.has(other))
  }

  claim is_same_for_others(old @running, @running, station)
  claim keeps_silences(old self, self, station)
  claim @last_version >= old @last_version
  claim gives_notice(old self, self, now)
  claim if old @next is some(was) and was.is_agreed {
    @next is some(next) and next.is_agreed and next.version == was.version and next.from == was.from
  }

  claim if @next is some(next) {
    if old @next is some(was) and was.version == next.version {
      is_same_for_others(was.schedule, next.schedule, station) and next.from >= was.from
    } else {
      next.version > old @last_version and not next.is_agreed
    }
  }

  var network = copy @network
  network.reports.swap_remove(station)
  network.priority.swap_remove(station)
  @silence.end(station, now)
  @running.slots[station] = Set()
  if edit @next is some(next) { next.schedule.slots[station] = Set() }
  @revise(network, :retirement, now)
}

// Drops an open offer, and makes no other until `resume`. An agreed switch still goes ahead, since
// a radio that missed the news would make it anyway.
pub fn Negotiation.hold(edit self) {
  claim @is_hold_requested
  claim @is_held() == not (old @next is some(was) and was.is_agreed)
  claim if old @is_hold_requested { identical(self, old self) }

  if @next is some(next) and not next.is_agreed { @next = none }
  @is_hold_requested = true
}

// Ends a hold, or cancels one that's waiting for a switch.
pub fn Negotiation.resume(edit self, now: FrameNumber) {
  claim not @is_hold_requested
  claim gives_notice(old self, self, now)
  claim if not old @is_hold_requested { identical(self, old self) }
  claim if (old self).is_held() and @next is some(next) {
    next.version > old @last_version and next.from == now + 4 and next.acknowledged.is_empty()
  }

  if not @is_hold_requested { return }
  @is_hold_requested = false
  @silence.count(Set(), now)  // What was owed to the dropped offer no longer counts.
  @revise(@network, :resume, now)
}

// ## Starts and the timer

pub data FrameIsFixed {}

// Keeps all that the post has said, which holds in any frame.
pub fn Negotiation.set_frame(edit self, frame: Frame) {
  claim if succeeds { identical(self, Negotiation { ..old self, frame }) }
  claim if succeeds {
    @last_version == 0
      and every station in 0..station_count { station == post or not @network.reports.has(station) }
  }

  if @is_frame_fixed() { fail FrameIsFixed {} }
  @frame = frame
}

// Nobody could answer before the frame in which the node started, so the frames before a silence
// are counted from there. It's harmless to repeat this.
pub fn Negotiation.note_start(edit self, start: FrameNumber) {
  claim identical(self, Negotiation { ..old self, silence: @silence })
  claim identical(@silence.stations, old @silence.stations)

  @silence.count_from(start)
}

// Puts the counts back as they were before `note_start`.
pub fn Negotiation.undo_start(edit self, take owing_since: Map<Station, FrameNumber>) {
  claim identical(self, Negotiation { ..old self, silence: @silence })
  claim identical(@silence.stations, old @silence.stations)

  @silence.owing_since = owing_since
}

// Starts the agreed schedule once its frame has come, and makes the next offer if one is needed.
// While an offer is open, it keeps that offer's frame the right distance ahead, and plans again
// when a station has become silent or come back.
pub fn Negotiation.advance(edit self, now: FrameNumber) {
  claim gives_notice(old self, self, now)
  claim @keeps_radios_on_air(now)
  claim if old @silence.ended_in is some(frame) and frame != now { not @blocks_repair() }
  claim if old @next is some(was) and was.is_agreed and was.from <= now {
    @running == was.schedule and @running_version == was.version
  } else {
    @running == old @running and keeps_agreement(old self, self)
  }

  if not @is_due(now) { return }
  if @after_switch() is some(switched) {
    self = switched
  } else if edit @next is some(offer) and not offer.is_too_far_ahead(now) {
    offer.put_off_if_late(@running, now)
    if not @silence.is_due(@waiting_for(), now) { return }
  } else {
    @next = none  // A fast clock made this offer, so it's made again for a nearer frame.
  }

  @revise(@network, :timer, now)
}

// ## How things stand

// The radios' slots and frame numbers would mean something else in another frame, so a station's
// report or an offer fixes it.
fn Negotiation.is_frame_fixed(self) -> Bool {
  has_offered = @last_version != 0 or @next is not none or @running != Schedule {}
  has_offered or @network.has_station_report()
}

// A hold only begins once no switch is on its way.
pub fn Negotiation.is_held(self) -> Bool { @is_hold_requested and @next is none }

// Returns how things stand once the agreed switch is made, before anything new is offered.
pub fn Negotiation.after_switch(self) -> Negotiation? {
  next = try @next
  if not next.is_agreed { return none }
  Negotiation { ..self, running: next.schedule, running_version: next.version, next: none }
}

// Returns the agreed version, once its frame has begun. The radios then use it.
pub fn Negotiation.due_switch(self, now: FrameNumber) -> Int? {
  next = try @next
  if next.is_agreed and next.from <= now { next.version } else { none }
}

// Whether `advance` has anything to do.
pub fn Negotiation.is_due(self, now: FrameNumber) -> Bool {
  next = @next else return false
  if next.is_agreed { return @due_switch(now) is not none }
  next.is_too_far_ahead(now)
    or next.must_be_put_off(@running, now)
    or @silence.is_due(@waiting_for(), now)
}

fn Negotiation.waiting_for(self) -> Set<Station> {
  claim every station in 0..station_count {
    result.has(station)
      == (@next is some(next)
        and @running.slots[station] != next.schedule.slots[station]
        and not next.acknowledged.has(station))
  }

  @next?.waiting_for(@running) else Set()
}
