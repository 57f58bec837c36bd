// Plays radios that know only the status lines that reach them, and follow README.md's rules for
// when to transmit. The lines are judged by a plain model that's written from the spec.
import ./examples { report }
import ./fields { field, numbers }
import ./frame { Frame }
import ./negotiation { Negotiation, Stale }
import ./status
import ./network

type Member = Int where 1 <= it <= 5
type Peer = Int where 0 <= it <= 7  // This includes the post, and two stations that never call.
type Few = Int where 0 <= it <= 2
type Frames = Int where 0 <= it <= 4
type SmallFrame = Int where 2 <= it <= 10

type Step =
  | reports(station: Member, demand: Few, next_hop: Peer, hears: Peer)
  | changes_demand(station: Member, demand: Few)
  | listens(station: Member)
  | acknowledges(station: Member, does_arrive: Bool)
  | all_acknowledge  // Each hears the offer and answers, and then hears no more.
  | comes_back(station: Member)
  | frames_pass(Frames)
  | post_hears(Peer)  // The post itself stands for nobody.
  | prioritizes(Set<Member>)
  | retires(station: Member)

type Steps = List<Step> where it.size <= 64

data Radio { line: Text = "", promised: Int? = none }

fn Radio.on_air(self, now: Int) -> List<Int> {
  (slots, next_slots) = (numbers(@line, "slots"), numbers(@line, "next_slots"))
  [from] = numbers(@line, "from") else return slots
  if now < from { return slots }
  if field(@line, "phase") == "agreed" { return next_slots }
  if numbers(@line, "next").first() != @promised { return slots }
  slots.filter(slot => next_slots.has(slot))
}

data Told { demand: Int, next_hop: Int, hears: Int }

// The slots of stations 0 to 7.
type Slots = List<List<Int>>

// The model's own record of an offer. Its acknowledgments are the ones that the radios got through.
data Offer {
  version: Int,
  slots: Slots,
  made_in: Int,
  from: Int,
  acknowledged: Set<Int> = Set(),
  is_agreed: Bool = false,
}

type Hillside {
  talks: Negotiation,
  lines: List<Text>,
  now: Int = 0,
  radios: List<Radio> = List.filled(6, Radio {}),
  told: Map<Int, Told> = Map(),
  priority: Set<Int> = Set(),
  running: Slots = List.filled(8, List<Int>()),
  running_version: Int = 0,
  offer: Offer? = none,
  newest_version: Int = 0,
  frames_owed: Map<Int, Int> = Map(),  // How many have begun since a station was first waited for.
  silent: Set<Int> = Set(),
  return_frame: Int? = none,  // When a silent station last came back.
  wants_hold: Bool = false,   // The post has sent HOLD, and no RESUME since.
}

fn Hillside.new(slot_count: SmallFrame) -> Hillside {
  talks = Negotiation(Frame { slot_count })
  Hillside { talks, lines: status.lines(talks) }
}

// ## Playing a step

fn Hillside.play(edit self, step: Step) {
  match step {
    :reports(station, demand, next_hop, hears) => {
      if station == next_hop or station == hears { return }
      change = @record(station, Told { demand, next_hop, hears })
      @talks.report(station, report(demand, next_hop, [hears]), @now)
      @judge_change(change)
    }
    :changes_demand(station, demand) => {
      Told { next_hop, hears, .. } = @told.get(station) else return
      @play(:reports(station, demand, Peer(next_hop), Peer(hears)))
    }
    :post_hears(hears) => {
      change = @record(0, Told { demand: 0, next_hop: 0, hears })
      @talks.report(0, report(0, 0, if hears == 0 { [] } else { [hears] }), @now)
      @judge_change(change)
    }
    :prioritizes(stations) => {
      earlier = replace(edit @priority, Set.of(stations.map(station => Int(station))))
      @talks.prioritize(Set.of(stations.map(station => network.Station(station))), @now)
      @judge_change(if @priority == earlier { :nothing } else { :demand })
    }
    :retires(station) => {
      @radios[station] = Radio {}  // The operator vouches that it's off the air.
      @told.swap_remove(station)
      @priority.swap_remove(station)
      @running[station] = []
      @silent.swap_remove(station)
      if edit @offer is some(offer) { offer.slots[station] = [] }
      @talks.retire(station, @now)
      @judge_change(:retirement)
    }
    :listens(station) => @radios[station].line = @lines[station]
    :acknowledges(station, does_arrive) => {
      [version] = numbers(@radios[station].line, "next") else return
      @radios[station].promised = version
      if does_arrive { @receive_acknowledgment(station, version) }
    }
    :all_acknowledge => {
      for station in 1..=5 { @play(:listens(station)) }
      for station in 1..=5 { @play(:acknowledges(station, true)) }
    }
    :comes_back(station) => {
      if @silent.swap_remove(station) {
        @return_frame = @now
        @frames_owed.swap_remove(station)
      }

      offer = copy @offer
      @talks.come_back(station, @now)
      @judge()
      expect @offer == offer
    }
    :frames_pass(count) => for _ in 0..count { @begin_frame() }
  }

  @expect_radios_in_their_slots()
}

// What a request has told the node that it didn't know. A priority list counts as a demand.
type Change = nothing | demand | links | retirement

fn Hillside.record(edit self, station: Int, told: Told) -> Change {
  last = copy @told.get(station)
  @told[station] = told
  was = last else return :links
  if was.next_hop != told.next_hop or was.hears != told.hears { return :links }
  if was.demand == told.demand { :nothing } else { :demand }
}

fn Hillside.hold(edit self) {
  @wants_hold = true
  if @offer is some(offer) and not offer.is_agreed { @offer = none }
  @talks.hold()
  @judge()
  @expect_radios_in_their_slots()
}

fn Hillside.resume(edit self) {
  @wants_hold = false
  @talks.resume(@now)
  @judge()
  @expect_radios_in_their_slots()
  if @has_clash(@running) { expect @offer is not none }
}

fn Hillside.receive_acknowledgment(edit self, station: Member, version: Int) {
  if edit @offer is some(offer) and offer.version == version {
    offer.acknowledged.add(station)
    if @silent.swap_remove(station) { @return_frame = @now }
    @talks.acknowledge(station, version, @now)
  } else if version == @running_version {
    @talks.acknowledge(station, version, @now)
  } else {
    expect @talks.acknowledge(station, version, @now) fails Stale {}
  }

  @judge()
}

fn Hillside.begin_frame(edit self) {
  @now += 1
  if @offer is some(offer) and offer.is_agreed and offer.from == @now {
    @running = offer.slots
    @running_version = offer.version
    @offer = none
  }

  for station in @frames_owed.keys() {
    @frames_owed.increment(station)
    if @frames_owed.get(station) == 9 { @silent.add(station) }
  }

  @talks.advance(@now)
  @judge()
  @expect_radios_in_their_slots()
}

// ## What the model works out for itself

fn Hillside.are_linked(self, a: Int, b: Int) -> Bool {
  @told.any((at, told) => {
    (at == a and [told.next_hop, told.hears].has(b))
      or (at == b and [told.next_hop, told.hears].has(a))
  })
}

fn Hillside.are_near(self, a: Int, b: Int) -> Bool {
  @are_linked(a, b) or [0, 1, 2, 3, 4, 5, 6, 7].any(c => @are_linked(a, c) and @are_linked(c, b))
}

fn Hillside.has_clash(self, slots: Slots) -> Bool {
  any a in 0..8 {
    any b in 0..a { slots[a].any(slot => slots[b].has(slot)) and @are_near(a, b) }
  }
}

fn Hillside.need(self, relay: Int) -> Int {
  var total = 0
  for source, told in @told {
    var at = source
    for _ in 0..8 {
      if at != relay { at = @told.get(at)?.next_hop else at }
    }

    if at == relay { total += told.demand }
  }

  total
}

// The stations that send a packet from this one, or none if it wouldn't reach the post.
fn Hillside.route(self, source: Int) -> List<Int>? {
  var senders = List<Int>(), at = source
  while at != 0 {
    if senders.has(at) { return none }
    senders.push(at)
    at = (try @told.get(at)).next_hop
  }

  senders
}

// Deals the quotas in the order that README.md gives under "How a radio uses its quota", and
// returns them with each station's unspent slots.
fn Hillside.deal(self, slots: Slots) -> (List<Int>, List<Int>) {
  var quotas = List.filled(8, 0), unspent = slots.map(own => Int(own.size))
  loop {
    var able = List<(Bool, Int, Int, Int)>()
    for source, told in @told {
      route = @route(source) else continue
      if quotas[source] < told.demand and route.all(at => unspent[at] > 0) {
        able.push((not @priority.has(source), quotas[source], -route.size, source))
      }
    }

    (_, _, _, first) = able.min() else return (quotas, unspent)
    quotas[first] += 1
    for at in @route(first) else [] { unspent[at] -= 1 }
  }
}

// The stations whose quota is below what they send.
fn Hillside.limited(self, quotas: [Int]) -> List<Int> {
  [1, 2, 3, 4, 5].filter(at => quotas[at] < (@told.get(at)?.demand else 0))
}

fn Hillside.is_held(self) -> Bool { @wants_hold and @offer is none }

// ## Following the node

// Reads the node's lines again, and holds them to the model.
fn Hillside.judge(edit self) {
  @lines = status.lines(@talks)
  expect numbers(@lines[0], "running") == [@running_version]
  for station in 1..=7 {
    expect numbers(@lines[station], "slots") == @running[station]
  }

  @follow_offer()
  waiting = numbers(@lines[0], "waiting_for")
  @frames_owed = Map.of(waiting, station => (station, @frames_owed.get(station) else 0))

  @expect_nobody_held_up(waiting)
  @expect_silent_left_alone()
  @expect_true_lines()
  @expect_true_quotas()
  @expect_true_silences()
  @expect_true_hold()
  @expect_true_ending()
  @expect_all_slots_usable()
}

// Judges the lines, and then what the change has done to the offer, by README.md's rules under
// "When an offer is replaced". An offer that has to stand may no longer be fair, so it's only held
// to be the same. One that the node was free to replace has to be as fair as a new one.
fn Hillside.judge_change(edit self, change: Change) {
  earlier = copy @offer
  @judge()
  was = earlier else return

  is_repair = @has_clash(@running)
  if was.is_agreed or change is :nothing or (change is :demand and is_repair) {
    expect @offer == was
    return
  }

  offer = @offer else return @expect_nothing_to_gain()
  waits_for_silent = @silent.any(at => was.slots[at] != @running[at])
  if was.made_in == @now or change is :retirement or waits_for_silent or @has_clash(was.slots) {
    @expect_nobody_displaced(offer.slots)
  } else {
    expect offer == was
  }
}

// The node chooses what to offer, and when to replace an offer. The model says what follows.
fn Hillside.follow_offer(edit self) {
  shown = numbers(@lines[0], "next").first()
  if @offer is some(was) and was.is_agreed { expect shown == was.version }
  if @wants_hold and @offer is none { expect @lines.all(line => not line.contains("next")) }

  earlier = @offer.take()
  version = shown else return
  slots = List.filled_by(8, at => {
    if field(@lines[at], "next_slots") == "" {
      @running[at]
    } else {
      numbers(@lines[at], "next_slots")
    }
  })

  var offer = Offer { version, slots, made_in: @now, from: @now + 4 }
  if earlier is some(was) and was.version == version {
    offer = was
  } else {
    expect version > @newest_version and slots != @running
    @newest_version = version
    @expect_nothing_wasted(slots)
    @expect_nobody_displaced(slots)
  }

  expect slots == offer.slots
  expect slots.all(own => own.all(slot => slot < @talks.frame.slot_count))

  changed = [1, 2, 3, 4, 5, 6, 7].filter(at => slots[at] != @running[at])
  waiting = changed.filter(at => not offer.acknowledged.has(at))
  if not offer.is_agreed {
    expect not @has_clash(slots)
    has_given_up_slots =
      offer.acknowledged.any(at => @running[at].any(slot => not slots[at].has(slot)))
    offer.is_agreed = waiting.is_empty()
    if offer.is_agreed or has_given_up_slots { offer.from = max(offer.from, @now + 2) }
  }

  expect numbers(@lines[0], "waiting_for") == waiting
  for at in [0] + changed {
    has_answered = at != 0 and not waiting.has(at)
    phase = if offer.is_agreed { "agreed" } else if has_answered { "acked" } else { "offered" }
    expect @lines[at].contains(" next={version} phase={phase} from={offer.from} ")
  }

  @offer = offer
}

// ## Radios keep to their slots

// However much news it has missed, no radio transmits outside the running schedule.
fn Hillside.expect_radios_in_their_slots(self) {
  for station, radio in @radios {
    for slot in radio.on_air(@now) { expect @running[station].has(slot) }
  }
}

// A radio that's up to date may use every slot that it's counted as having.
fn Hillside.expect_all_slots_usable(self) {
  for station in 1..=5 {
    var radio = Radio { line: @lines[station] }
    if @offer is some(offer) and offer.acknowledged.has(station) { radio.promised = offer.version }
    expect radio.on_air(@now) == @running[station]
  }
}

// ## Plans are fair

// A station whose route is broken goes off the air only if each slot goes to a whole route, stays
// with a silent station, or is the last of one near it that's on the air. A station that has a
// quota doesn't lose it all to an equal behind it that has none.
fn Hillside.expect_nobody_displaced(self, slots: Slots) {
  on_air = [1, 2, 3, 4, 5].filter(at => not @running[at].is_empty())
  whole = [1, 2, 3, 4, 5].filter(at => @route(at) is not none)
  for station in on_air.filter(at => {
    slots[at].is_empty() and @need(at) > 0 and not whole.has(at)
  }) {
    for slot in 0..@talks.frame.slot_count {
      expect on_air.any(other => slots[other] == [slot] and @are_near(station, other))
        or whole.any(other => slots[other].has(slot) and @are_near(station, other))
        or @silent.any(other => {
          slots[other] == @running[other] and slots[other].has(slot) and @are_near(station, other)
        })
    }
  }

  (had, has) = (@deal(@running).0, @deal(slots).0)
  for loser in whole.filter(at => had[at] > 0 and has[at] == 0) {
    for gainer in whole.filter(at => had[at] == 0 and has[at] > 0) {
      is_equal = @priority.has(loser) == @priority.has(gainer)
      expect not (is_equal and (@route(gainer) else []).has(loser))
    }
  }
}

// Unless it's silent, a station with a whole route is offered only slots that the quotas spend.
fn Hillside.expect_nothing_wasted(self, slots: Slots) {
  (_, unspent) = @deal(slots)
  for at in 1..=5 {
    expect unspent[at] == 0 or @route(at) is none or @silent.has(at)
  }
}

// The node may only wait for a silent station if the others have nothing to gain, or if two silent
// ones clash. When one comes back, the node has until the next frame to see to it.
fn Hillside.expect_nobody_held_up(self, waiting: [Int]) {
  if not waiting.any(station => @silent.has(station)) { return }
  of_silent: Slots = List.filled_by(8, at => if @silent.has(at) { @running[at] } else { [] })
  if not @has_clash(of_silent) and @return_frame != @now { @expect_nothing_to_gain() }
}

// The running schedule serves those that aren't silent as well as a new one would.
fn Hillside.expect_nothing_to_gain(self) {
  expect not @has_clash(@running)
  @expect_nothing_wasted(@running)
  for station in [1, 2, 3, 4, 5].filter(at => @told.has(at)) {
    if @route(station) is some(route) {
      @expect_no_room_for(station, route)
      continue
    }

    own = @running[station]
    if own.size == @need(station) or @silent.has(station) { continue }
    expect own.size < @need(station)

    // Each slot that it lacks is a silent station's or a whole route's, or would leave its holder
    // no better off.
    for slot in 0..@talks.frame.slot_count {
      holders = [1, 2, 3, 4, 5].filter(at => @running[at].has(slot) and @are_near(station, at))
      expect own.has(slot) or holders.any(at => {
        @silent.has(at)
          or @route(at) is not none
          or (@running[at].size - 1) * @need(station) <= own.size * @need(at)
      })
    }
  }
}

// If the source is limited, some hop has too few slots left for one more of its packets, counting
// only the silent stations' slots and the packets that come no later in the order.
fn Hillside.expect_no_room_for(self, source: Int, route: [Int]) {
  (quotas, _) = @deal(@running)
  if quotas[source] == @told.get(source)?.demand { return }
  var used = List.filled(8, 0)
  for other in 1..=5 {
    earlier = match (@priority.has(other), @priority.has(source)) {
      (true, false) => quotas[other]
      (false, true) => 0
      else => min(quotas[other], quotas[source] + 1)
    }

    for at in @route(other) else [] { used[at] += earlier }
  }

  expect route.any(hop => {
    if @silent.has(hop) { return used[hop] == @running[hop].size }
    near = [1, 2, 3, 4, 5].filter(at => at == hop or @are_near(hop, at))
    taken = near.sum(at => {
      if @silent.has(at) {
        @running[at].size
      } else {
        used[at] + if route.has(at) { 1 } else { 0 }
      }
    })

    taken > @talks.frame.slot_count
  })
}

fn Hillside.expect_silent_left_alone(self) {
  offer = @offer else return
  if not offer.is_agreed { return }
  for station in @silent { expect offer.slots[station] == @running[station] }
}

// ## The lines are true

fn Hillside.expect_true_lines(self) {
  lines = @lines
  for a in 1..=7 {
    expect numbers(lines[a], "need") == [@need(a)]
    for prefix in ["", "next_"] {
      if field(lines[a], "{prefix}slots") == "" { continue }
      own = numbers(lines[a], "{prefix}slots")
      expect numbers(lines[a], "{prefix}short") == [max(@need(a) - own.size, 0)]

      clashing = own.filter(slot => [1, 2, 3, 4, 5].any(b => {
        name = if field(lines[b], "{prefix}slots") == "" { "slots" } else { "{prefix}slots" }
        b != a and @are_near(a, b) and numbers(lines[b], name).has(slot)
      }))

      expect numbers(lines[a], "{prefix}clash") == clashing
      if prefix == "next_" and field(lines[a], "phase") != "agreed" { expect clashing == [] }
    }
  }
}

fn Hillside.expect_true_quotas(self) {
  (quotas, _) = @deal(@running)
  limited = @limited(quotas)
  for at in 1..=7 {
    if limited.has(at) {
      expect @lines[at].trim_suffix(" silent=yes").ends_with(" quota={quotas[at]}")
    } else {
      expect not @lines[at].contains("quota")
    }
  }
}

fn Hillside.expect_true_silences(self) {
  expect numbers(@lines[0], "silent_stations") == @silent.keys().sorted()
  for at in 1..=7 {
    line = @lines[at].trim_suffix(" silent=yes")
    expect (line != @lines[at]) == @silent.has(at) and not line.contains("silent")
  }
}

fn Hillside.expect_true_hold(self) {
  expect @lines.count(line => line.contains("held")) == if @is_held() { 1 } else { 0 }
}

// The post's line ends with the lists that aren't empty, in this order, and then with a hold.
fn Hillside.expect_true_ending(self) {
  var ending = ""
  for (name, list) in [
    ("priority", @priority.keys()),
    ("limited", @limited(@deal(@running).0)),
    ("silent", @silent.keys()),
  ] {
    expect @lines[0].contains(" {name}_stations=") == not list.is_empty()
    if not list.is_empty() {
      ending.add(" {name}_stations={list.sorted().map(at => "{at}").join(",")}")
    }
  }

  if @is_held() { ending.add(" held=yes") }
  expect @lines[0].ends_with(ending)
}

// ## Sessions

// Once the reports stop, it takes two switches at most to come to rest with no clash. With silent
// stations, there may be one more to go around them, and one to take them back.
fn Hillside.come_to_rest(edit self) {
  switches = if @silent.is_empty() { 2 } else { 4 }
  for _ in 0..switches {
    @play(:all_acknowledge)
    @play(:frames_pass(4))
  }

  expect @offer is none
  expect field(@lines[0], "clashing_stations") == "-"
}

fn working_hillside(slot_count: SmallFrame, next_hops: [Peer; 5]) -> Hillside {
  var hillside = Hillside(slot_count)
  for at, next_hop in next_hops { hillside.play(:reports(at + 1, 1, next_hop, next_hop)) }
  hillside.come_to_rest()
  hillside
}

test "radios that miss news stay in their slots, and are told the truth" (
  slot_count: SmallFrame,
  steps: Steps,
) {
  set_time_limit(120s)
  var hillside = Hillside(slot_count)
  for step in steps { hillside.play(step) }
  hillside.come_to_rest()
}

// Drawn steps seldom put a whole network on the air, so this starts with one, and adds a link.
test "a working network that gains a link is repaired, whatever happens meanwhile" (
  slot_count: SmallFrame,
  next_hops: [Peer; 5],
  link: (Member, Member),
  steps: Steps,
) {
  set_time_limit(120s)
  var hillside = working_hillside(slot_count, next_hops)
  hillside.play(:reports(link.0, 1, next_hops[link.0 - 1], link.1))
  for step in steps { hillside.play(step) }
  hillside.come_to_rest()
}

// Lets frames pass, in which all but these stations acknowledge what they're offered.
fn Hillside.pass_without(edit self, mute: Set<Member>, frames: Int) {
  for _ in 0..frames {
    for station in 1..=5 {
      if mute.has(station) or field(@lines[station], "phase") != "offered" { continue }
      @play(:listens(station))
      @play(:acknowledges(station, true))
    }

    @begin_frame()
  }
}

// A report, and then a spell in which some stations don't answer. After it, some send BACK.
data Episode {
  station: Member,
  told: (Few, Peer, Peer),
  mute: Set<Member>,
  is_long: Bool,
  back: Set<Member>,
}

type Episodes = List<Episode> where it.size <= 6

test "stations that stop answering keep their slots, and hold up nobody else" (
  slot_count: SmallFrame,
  next_hops: [Peer; 5],
  episodes: Episodes,
) {
  set_time_limit(120s)
  var hillside = working_hillside(slot_count, next_hops)
  for Episode { station, told, mute, is_long, back } in episodes {
    hillside.play(:reports(station, told.0, told.1, told.2))
    hillside.pass_without(mute, if is_long { 10 } else { 3 })
    for member in back { hillside.play(:comes_back(member)) }
  }

  hillside.come_to_rest()
}

type FewSteps = List<Step> where it.size <= 12

// Drawn steps mostly fall in one frame, where any report may replace an offer.
test "an offer outlasts what's reported in later frames" (
  slot_count: SmallFrame,
  next_hops: [Peer; 5],
  steps: FewSteps,
) {
  set_time_limit(120s)
  var hillside = working_hillside(slot_count, next_hops)
  for turn, step in steps {
    hillside.play(:changes_demand(turn % 5 + 1, if turn % 2 == 0 { 0 } else { 2 }))
    hillside.begin_frame()
    hillside.play(step)
  }

  hillside.come_to_rest()
}

// What happens before the post sends HOLD, and between that and RESUME. A switch is only agreed for
// a few frames, so `is_agreed` makes HOLD come then.
data Visit { before: FewSteps, is_agreed: Bool, during: FewSteps, is_long: Bool }

type Visits = List<Visit> where it.size <= 3

test "whenever a hold comes, radios stay in their slots, and all is put right after it" (
  slot_count: SmallFrame,
  next_hops: [Peer; 5],
  visits: Visits,
) {
  set_time_limit(120s)
  var hillside = working_hillside(slot_count, next_hops)
  for Visit { before, is_agreed, during, is_long } in visits {
    for step in before { hillside.play(step) }
    if is_agreed { hillside.play(:all_acknowledge) }
    hillside.hold()
    for step in during { hillside.play(step) }
    if is_long { hillside.pass_without(Set(), 10) }
    hillside.resume()
  }

  hillside.come_to_rest()
}

test "a radio that hears of an agreement, and not of the hold after it, switches with the node" {
  var hillside = Hillside(2)
  for step in [
    Step.reports(1, 2, 0, 0),
    :all_acknowledge,
    :frames_pass(4),
    :reports(2, 2, 0, 0),
    :all_acknowledge,
    :listens(2),
  ] {
    hillside.play(step)
  }

  hillside.hold()
  hillside.play(:listens(1))
  hillside.play(:frames_pass(4))
  expect [1, 2].map(at => hillside.radios[at].on_air(hillside.now)) == [[1], [0]]
  expect hillside.lines[0].ends_with(" held=yes")
}

test "a station goes off the air when silent ones near it have every slot" {
  var hillside = working_hillside(3, [1, 4, 1, 0, 0])
  hillside.play(:reports(4, 0, 3, 0))
  for _ in 0..3 { hillside.play(:frames_pass(3)) }
  expect hillside.silent == Set.of([3, 4]) and field(hillside.lines[2], "next_slots") == "-"
}

test "a radio that never hears of the agreement is off its old slot when another takes it" {
  var hillside = Hillside(2)
  for step in [
    Step.reports(1, 2, 0, 0),
    :all_acknowledge,
    :frames_pass(4),
    :reports(2, 2, 0, 0),
    :all_acknowledge,
    :listens(2),
    :frames_pass(4),
  ] {
    hillside.play(step)
  }

  expect hillside.radios[1].on_air(hillside.now) == [1]
  expect hillside.radios[2].on_air(hillside.now) == [0]
}

test "retiring the last station that's waited for leads to the switch, with notice" {
  var hillside = Hillside(4)
  for step in [
    Step.reports(1, 1, 6, 6),
    :reports(2, 1, 7, 7),
    :listens(1),
    :acknowledges(1, true),
    :frames_pass(3),
    :retires(2),
    :frames_pass(1),
  ] {
    hillside.play(step)
  }

  expect hillside.running_version == 0
  hillside.play(:frames_pass(1))
  expect hillside.running[1..3] == [[0], []]
}
