// Whether an offer is made, kept, replaced or withdrawn. `decide` is the whole rule.
part of negotiation

// Why the offer is being looked at again.
type Cause =
  | demand  // A new `send` or priority list, with the links and routes as they were.
  | links   // Any other report.
  | retirement
  | resume
  | timer

type Verdict =
  | wait  // Nothing is planned, and nobody becomes silent.
  | keep
  | withdraw
  | offer(Schedule)  // A new version, in place of any that's open.

// The first case that applies is the answer. What an offer leaves out is offered after its switch.
fn Negotiation.decide(
  self,
  network: Network,
  silent: Set<Station>,
  cause: Cause,
  now: FrameNumber,
) -> Verdict {
  spec is_repair = @next is not none and not is_clash_free(network, @running)

  claim (result is :wait)
    == (@is_hold_requested
      or (@next is some(next) and next.is_agreed)
      or (cause is :demand and is_repair))
  claim if result is :withdraw { is_clash_free(network, @running) }
  claim if result is :keep {
    @next is some(offer)
      and is_clash_free(network, offer.schedule)
      and if can_repair_around(network, @running, silent) {
        every at in silent {
          offer.schedule.slots[at] == @running.slots[at] or offer.acknowledged.has(at)
        }
      }
  }

  claim if result is :offer(schedule) {
    fits_frame(schedule, @frame.slot_count)
      and is_clash_free(network, schedule)
      and (any at in 0..station_count { schedule.slots[at] != @running.slots[at] })
      and (cause is :retirement or not @has_firm_offer(network, silent, now))
      and if can_repair_around(network, @running, silent) {
        every at in silent { schedule.slots[at] == @running.slots[at] }
      }
  }

  if @is_hold_requested or (@next is some(next) and next.is_agreed) { return :wait }

  // A demand that kept changing could otherwise put the repair of a clash off for good.
  if cause is :demand and @next is not none and @running.has_clash(network) { return :wait }

  (planned, planned_around) = @plan(network, silent)
  changed = @running.changed_by(planned)
  if changed.is_empty() { return :withdraw }
  prove changed.has(changed.key_at(0))  // This is a station that a new offer would wait for.

  offer = @next else return :offer(planned)
  if offer.schedule.has_clash(network) { return :offer(planned) }

  // After its first frame, an offer stands even if there's a better one, or a station whose reports
  // kept changing would keep it stale for good.
  waiting = offer.waiting_for(@running)
  if offer.is_past_first_frame(now) and not waiting.has_any(silent) and cause is not :retirement {
    return :keep
  }

  // Otherwise it's only worth its acknowledgments if a new one would be no better, and would wait
  // for the same stations.
  if changed.has_all(waiting)
      and not planner.can_improve(
        network, @frame.slot_count, @running, offer.schedule, planned_around,
      ) {
    return :keep
  }

  :offer(planned)
}

// Takes on the network, and does what `decide` says.
fn Negotiation.revise(edit self, take network: Network, cause: Cause, now: FrameNumber) {
  proved require if cause is :demand { have_same_links(@network, network) }
  claim cause is :retirement or spares_offer(old self, self, now)
  claim if cause is :retirement { not @is_stuck() }
  claim not @ignores_clash()
  claim cause is :demand or not @blocks_repair()
  claim gives_notice(old self, self, now)

  if cause is :demand {
    proof same_links_same_clashes(@network, network, @running, @silence.stations)
  }

  silent = @silence.with_overdue(@waiting_for(), now)
  verdict = @decide(network, silent, cause, now)
  @network = network
  match take verdict {
    :wait => return
    :keep => if cause is :retirement {
      // The offer may have been waiting for just the station that's gone.
      @next = @next?.agreed_if_complete(@running, now)
    }
    :withdraw => @next = none
    :offer(schedule) => {
      @last_version += 1
      @next = Proposal { version: @last_version, schedule, from: now + offer_notice }
    }
  }

  @silence.stations = silent
  @silence.count(@waiting_for(), now)
}

// Returns the schedule to offer, and the stations that it was planned around. If there's no change
// to make without the silent stations, it's planned with them, so one that's back finds its offer.
fn Negotiation.plan(self, network: Network, silent: Set<Station>) -> (Schedule, Set<Station>) {
  claim fits_frame(result.0, @frame.slot_count)
  claim is_clash_free(network, result.0)
  claim if can_repair_around(network, @running, silent) {
    every station in silent { result.0.slots[station] == @running.slots[station] }
  }

  if not silent.is_empty() and not @running.has_clash_among(network, silent) {
    around = planner.plan(network, @frame.slot_count, @running, silent)
    if around != @running { return (around, silent) }
  }

  (planner.plan(network, @frame.slot_count, @running), Set())
}
