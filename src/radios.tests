// Plays radios that know only the status lines that reach them, and follow README.md's rules for
// when to transmit. The lines are judged by a plain model that's written from the spec.
import ./examples { report }
import ./frame { Frame }
import ./negotiation { Negotiation }
import ./status

type Member = Int where 1 <= it <= 5
type Peer = Int where 0 <= it <= 7  // This includes the post, and two stations that never call.
type Few = Int where 0 <= it <= 2
type SmallFrame = Int where 2 <= it <= 10

type Step =
  | reports(station: Member, demand: Few, next_hop: Peer, hears: Peer)
  | listens(station: Member)
  | acknowledges(station: Member, does_arrive: Bool)
  | all_acknowledge  // Each hears the offer and answers, and then hears no more.
  | frames_pass(Few)

type Steps = List<Step> where it.size <= 64

fn field(line: Str, name: Str) -> Text {
  line.words().filter_map(word => word.strip_prefix("{name}=")).first() else ""
}

fn numbers(line: Str, name: Str) -> List<Int> {
  field(line, name).split(',').filter_map(word => word.to_int())
}

data Radio { line: Text = "", promised: Int? = none }

fn Radio.on_air(self, now: Int) -> List<Int> {
  (slots, next_slots) = (numbers(@line, "slots"), numbers(@line, "next_slots"))
  [from] = numbers(@line, "from") else return slots
  if now < from { return slots }
  if field(@line, "phase") == "agreed" { return next_slots }
  if numbers(@line, "next").first() != @promised { return slots }
  slots.filter(slot => next_slots.has(slot))
}

data Told { demand: Int, next_hop: Int, hears: Int }

type Hillside {
  talks: Negotiation,
  now: Int = 0,
  radios: List<Radio> = List.filled(6, Radio {}),
  told: Map<Int, Told> = Map(),
}

fn Hillside.play(edit self, step: Step) {
  match step {
    :reports(station, demand, next_hop, hears) => {
      if station == next_hop or station == hears { return }
      @told[station] = Told { demand, next_hop, hears }
      @talks.report(station, report(demand, next_hop, [hears]), @now)
    }
    :listens(station) => @radios[station].line = status.lines(@talks)[station]
    :acknowledges(station, does_arrive) => {
      [version] = numbers(@radios[station].line, "next") else return
      @radios[station].promised = version
      if does_arrive {
        @talks.acknowledge(station, version, @now) catch _ {}
      }
    }
    :all_acknowledge => {
      lines = status.lines(@talks)
      for station in 1..=5 {
        @radios[station].line = lines[station]
        @play(:acknowledges(station, true))
      }
    }
    :frames_pass(pairs) => for _ in 0..2 * pairs {
      @now += 1
      @talks.advance(@now)
      @expect_radios_in_their_slots()
    }
  }
}

// However much news it has missed, no radio transmits outside the running schedule.
fn Hillside.expect_radios_in_their_slots(self) {
  for station, radio in @radios {
    for slot in radio.on_air(@now) { expect @talks.running.slots[station].has(slot) }
  }
}

fn Hillside.are_linked(self, a: Int, b: Int) -> Bool {
  @told.any((at, told) => {
    (at == a and [told.next_hop, told.hears].has(b))
      or (at == b and [told.next_hop, told.hears].has(a))
  })
}

fn Hillside.are_near(self, a: Int, b: Int) -> Bool {
  @are_linked(a, b) or [0, 1, 2, 3, 4, 5, 6, 7].any(c => @are_linked(a, c) and @are_linked(c, b))
}

fn Hillside.need(self, relay: Int) -> Int {
  var total = 0
  for source, told in @told {
    var at = source
    for _ in 0..8 {
      if at != relay { at = @told.get(at)?.next_hop else at }
    }

    if at == relay { total += told.demand }
  }

  total
}

fn Hillside.expect_true_lines(self) {
  lines = status.lines(@talks)
  for a in 1..=7 {
    expect numbers(lines[a], "need") == [@need(a)]
    for prefix in ["", "next_"] {
      if field(lines[a], "{prefix}slots") == "" { continue }
      own = numbers(lines[a], "{prefix}slots")
      expect numbers(lines[a], "{prefix}short") == [max(@need(a) - own.size, 0)]

      clashing = own.filter(slot => [1, 2, 3, 4, 5].any(b => {
        name = if field(lines[b], "{prefix}slots") == "" { "slots" } else { "{prefix}slots" }
        b != a and @are_near(a, b) and numbers(lines[b], name).has(slot)
      }))

      expect numbers(lines[a], "{prefix}clash") == clashing
      if prefix == "next_" and field(lines[a], "phase") != "agreed" { expect clashing == [] }
    }
  }
}

test "radios that miss news stay in their slots, and are told the truth" (
  slot_count: SmallFrame,
  steps: Steps,
) {
  set_time_limit(120s)
  var hillside = Hillside { talks: Negotiation(Frame { slot_count }) }
  for step in steps {
    hillside.play(step)
    hillside.expect_true_lines()
  }

  // Once the reports stop, it takes two switches at most to come to rest with no clash.
  for _ in 0..2 {
    hillside.play(:all_acknowledge)
    hillside.play(:frames_pass(2))
  }

  hillside.expect_true_lines()
  expect hillside.talks.next is none
  expect field(status.lines(hillside.talks)[0], "clashing_stations") == "-"
}

test "a radio that never hears of the agreement is off its old slot when another takes it" {
  var hillside = Hillside { talks: Negotiation(Frame { slot_count: 2 }) }
  for step in [
    Step.reports(1, 2, 0, 0),
    :all_acknowledge,
    :frames_pass(2),
    :reports(2, 2, 0, 0),
    :all_acknowledge,
    :listens(2),
    :frames_pass(2),
  ] {
    hillside.play(step)
  }

  expect hillside.radios[1].on_air(hillside.now) == [1]
  expect hillside.radios[2].on_air(hillside.now) == [0]
}
