// These tests follow the printed schedule on the model, at speeds that are off by up to the
// tolerance.
import random
import ./catalog { kestrel }
import ./design
import ./drafts { Draft }
import ./printout { Printout, Row }
import ./report
import ./specimens { flap_and_corner }
import ./timer { Period, Seconds }

fn report_of(draft: Draft, period: Period? = none) -> Text {
  described = design.parse(draft.file())
  clock = period.map(seconds => Timer(seconds, described.degrees_per_second))
  report.text(described, find(described, none, clock))
}

// Returns none if the design is blocked.
fn printout_of(draft: Draft, period: Period? = none) -> Printout? {
  told = try printout.read_clear(draft, report_of(draft, period))
  if period is some(seconds) { expect_timed(draft, seconds, told) }
  told
}

// Each start is taken just as it's printed. It has to be a whole number of ticks, with a motor
// free.
fn expect_timed(draft: Draft, period: Period, told: Printout) {
  expect told.timer == period
  for row in told.rows {
    expect Seconds.read("{row.start}") is some(start) and start.units % period.units == 0
    expect told.rows.count(other => other.start <= row.start < other.end) <= draft.motors
  }
}

// Often one extreme or the other.
fn any_speeds(edit rng: random.Rng, draft: Draft) -> List<F64> {
  draft.speeds().map(speed => {
    speed * (1 + F64(draft.speed_tolerance) / 100 * (4 * rng.float() - 2).clamp(-1, 1))
  })
}

fn expect_safe_to_follow(edit rng: random.Rng, draft: Draft, told: Printout) {
  starts = told.exact_starts()
  printed_starts = told.printed_starts()
  ends = told.exact_ends()
  last_end = ends.max() else panic("there are panels")
  for hinge, speed in draft.speeds() {
    slowest = speed * F64(100 - draft.speed_tolerance) / 100
    spare = ends[hinge] - starts[hinge] - draft.travel(hinge) / slowest
    expect -1e-9 < spare < told.sample_seconds - 1e-9
  }

  var seconds = 0.0
  while seconds < last_end {
    expect draft.overlaps(draft.angles_after(starts, draft.speeds(), seconds)) == []
    seconds += told.sample_seconds
  }

  for _ in 0..1500 {
    speeds = any_speeds(edit rng, draft)
    moment = rng.float() * last_end
    angles = draft.angles_after(starts, speeds, moment)
    expect draft.overlaps(angles, 0.1) == []
    expect draft.overlaps(draft.angles_after(printed_starts, speeds, moment), 0.1) == []

    later = draft.angles_after(starts, speeds, moment + 1e-7)
    turns = List.filled_by(angles.size, hinge => (later[hinge] - angles[hinge]).abs())
    expect turns.count(turn => turn > 0) <= draft.motors
  }
}

fn with_any_speeds(edit rng: random.Rng, take draft: Draft) -> Draft {
  draft.speed_tolerance = [0, 2, 10, 50][rng.below(4)]
  for edit leaf in draft.panels {
    if rng.chance(0.5) { leaf.degrees_per_second = [12.5, 21.0, 45.0][rng.below(3)] }
  }

  draft
}

test "at any speeds in range, a schedule keeps every rule, and a blocked design is as it was" {
  set_time_limit(120s)
  var clear = 0, blocked = 0
  for seed in 0..60 {
    var rng = random.new(u32(seed))
    exact = drafts.crowded_draft(u32(seed), 4)
    draft = with_any_speeds(edit rng, exact)
    if printout_of(draft) is some(told) {
      expect_safe_to_follow(edit rng, draft, told)
      clear += 1
    } else {
      expect report_of(draft) == report_of(exact)
      blocked += 1
    }
  }

  // Otherwise the drawn designs would be too easy to show anything.
  expect clear >= 15 and blocked >= 15
}

// Its tips and flaps start as soon as there's room, so a margin that's too small would be a clash.
test "the example can be followed at any speeds in range" {
  set_time_limit(120s)
  var rng = random.new(u32(each(0..4)))
  draft = with_any_speeds(edit rng, Draft { ..kestrel(), motors: 8 })
  told = printout_of(draft) else panic("the example is clear")
  expect_safe_to_follow(edit rng, draft, told)
}

// The tip is trapped behind its wing, so the worst mix is a slow wing and a fast tip.
test "a tip starts at the first 5° of the fastest hinge that's clear at the worst speeds" {
  var draft = kestrel()
  draft.panels.truncate(2)
  draft.speed_tolerance = each(0, 2, 25)
  draft.panels[1].degrees_per_second = each(18.0, 29.0, 50.0)
  told = printout_of(draft) else panic("it's clear")

  [wing, tip] = draft.speeds()[..] else panic("there are two")
  worst = [
    wing * F64(100 - draft.speed_tolerance) / 100,
    tip * F64(100 + draft.speed_tolerance) / 100,
  ]
  interval = 5 / max(wing, tip)
  found = told.exact_starts()[1]
  expect (found / interval).is_near((found / interval).round(), 1e-9)
  for (start, depth) in [(found, 0.1), (found - interval, 0.0005)] {
    poses = List.filled_by(2000, ms => draft.angles_after([0, start], worst, start + F64(ms) / 500))
    expect poses.any(angles => not draft.overlaps(angles, depth).is_empty()) == (start < found)
  }
}

const periods: List<Period> = [0.01, 0.07, 0.25, 0.33, 1, 1.21, 3.33]

fn is_between_samples(told: Printout, start: F64) -> Bool {
  not (start / told.sample_seconds).is_near((start / told.sample_seconds).round(), 1e-6)
}

test "with a timer, a schedule keeps every rule as it's printed, and a blocked design is as it was" {
  set_time_limit(120s)
  var between = 0, blocked = 0
  for seed in 0..60 {
    var rng = random.new(u32(seed))
    var draft = Draft { ..drafts.crowded_draft(u32(seed), 4), degrees_per_second: 23 }
    if seed % 2 == 0 { draft = with_any_speeds(edit rng, draft) }
    period = periods[seed % periods.size]
    if printout_of(draft, period) is some(told) {
      expect_safe_to_follow(edit rng, draft, told)
      expect printout_of(draft) is some(untimed)
        and told.one_at_a_time.is_near(untimed.one_at_a_time, 0.01)
      if told.exact_starts().any(start => is_between_samples(told, start)) { between += 1 }
    } else {
      expect report_of(draft, period) == report_of(draft)
      blocked += 1
    }
  }

  // Otherwise the drawn designs would be too easy to show anything.
  expect between >= 10 and blocked >= 15
}

test "with a timer, the example can be followed at any speeds in range" {
  set_time_limit(120s)
  seed = each(0..4)
  var rng = random.new(u32(seed))
  draft = with_any_speeds(edit rng, Draft { ..kestrel(), motors: 3 + seed })
  told = printout_of(draft, periods[seed]) else panic("the example is clear")
  expect_safe_to_follow(edit rng, draft, told)
}

test "a tip starts on the first tick that's clear, or the first after its start without a timer" {
  var draft = kestrel()
  draft.panels.truncate(2)
  draft.panels[1].degrees_per_second = each(23.0, 30.0, 47.0)
  period = each(periods)
  untimed = printout_of(draft) else panic("it's clear")
  told = printout_of(draft, period) else panic("it's clear")

  earlier = told.exact_starts()[1] - F64(period)
  expect earlier < untimed.exact_starts()[1] - 1e-9
  if F64(period) * draft.speeds()[0] >= 5 {
    poses = List.filled_by(
      2000,
      ms => draft.angles_after([0, earlier], draft.speeds(), earlier + F64(ms) / 500),
    )
    expect poses.any(angles => not draft.overlaps(angles, 0.0005).is_empty())
  }
}

// The order that's printed, unless the design is blocked.
fn order_of(draft: Draft, period: Period? = none) -> List<Size>? {
  told = try printout_of(draft, period)
  expect told.warnings == []
  told.order
}

// A wing, and a bar that its last panel brushes by 0.002 to 0.1 mm in the first order, or misses by
// as much. That panel is often moved to the body, where no other order could save it.
fn brushed_wing(edit rng: random.Rng) -> Draft {
  var draft = drafts.folded_wing(edit rng)
  last = draft.panels.size - 1
  if rng.chance(0.5) {
    draft.panels[last] = drafts.Leaf {
      ..draft.panels[last],
      parent: "body",
      face: "-x",
      edge: "+z",
    }
  }

  order = order_of(draft) else panic("nothing is in its way")
  starts = draft.in_turn(order)
  panel = draft.parts(draft.angles_at(starts, starts[last] + 20 + 35 * rng.float()))[last]
  depth = 0.002 * F64(50).pow(rng.float()) * if rng.chance(0.75) { 1 } else { -1 }
  draft.antennas.push(drafts.bar_at_tip(edit rng, panel, depth))
  draft
}

test "no motor limit, speed, tolerance or timer changes a verdict, and a clear order only touches" {
  set_time_limit(120s)
  var clear = 0, blocked = 0
  for seed in 0..40 {
    var rng = random.new(u32(seed))
    draft = brushed_wing(edit rng)
    orders = [
      order_of(draft),
      order_of(Draft { ..draft, motors: 1 }),
      order_of(with_any_speeds(edit rng, draft)),
      order_of(Draft { ..draft, degrees_per_second: 23 }, periods[seed % periods.size]),
    ]

    expect orders.all(order => (order is none) == (orders[0] is none))
    for order in orders {
      if order is some(hinges) { expect draft.deepest_cut(draft.in_turn(hinges)) <= 0.001 }
    }

    if orders[0] is none { blocked += 1 } else { clear += 1 }
  }

  // Otherwise the drawn designs would be too easy to show anything.
  expect clear >= 10 and blocked >= 10
}

// Small flaps side by side, which only ever wait for a motor.
fn free_flaps(edit rng: random.Rng) -> Draft {
  panels = List.filled_by(5, index => drafts.Leaf {
    name: "p{index}",
    face: "+x",
    edge: "+z",
    shift: F64(index) * 20,
    width: 10,
    length: 20,
    thickness: 5,
    stowed: 0,
    open: units.Degrees.units(rng.between(8, 40) * 2500),
  })

  Draft { motors: rng.between(1, 2), degrees_per_second: 25, body: [100.0, 200.0, 100.0], panels }
}

test "with a timer, a move lasts as long as without, and waits only until a motor is free" (
  seed: u32,
) {
  var rng = random.new(seed)
  var draft = free_flaps(edit rng)
  if rng.chance(0.5) { draft = with_any_speeds(edit rng, draft) }
  period = Period(Seconds.units([1, 2, 7, 10, 25, 50, 100][rng.below(7)]))
  untimed = printout_of(draft) else panic("nothing is in the way")
  told = printout_of(draft, period) else panic("it's clear without a timer")

  var free_from = List.filled(draft.motors, 0.0)
  for hinge, Row { start, end, .. } in told.rows {
    expect start.is_near((free_from[0] / F64(period) - 1e-6).ceil() * F64(period), 1e-9)
    free_from[0] = start + untimed.exact_ends()[hinge] - untimed.exact_starts()[hinge]
    expect end.is_near(free_from[0], min(0.005, untimed.sample_seconds / 4) + 1e-9)
    free_from = free_from.sorted_by(time => time)
  }

  last_end = free_from[draft.motors - 1]
  expect told.opens_in.is_near(last_end, 0.00501)
  expect F64(told.sample_count) == (last_end / untimed.sample_seconds - 1e-6).ceil() + 1
}

// A tip that's trapped behind its wing, and is as long as it can be without having to start later.
fn tight_wing(edit rng: random.Rng) -> Draft {
  var draft = kestrel()
  draft.panels.truncate(2)
  draft.antennas.clear()
  draft.degrees_per_second = F64(rng.between(20, 48))
  draft.speed_tolerance = [0, 0, 5, 20][rng.below(4)]
  for edit leaf in draft.panels { leaf.thickness = 8 }
  draft.panels[0].lift = 8
  draft.panels[1].length = F64(rng.between(200, 250))
  if rng.chance(0.3) {
    draft.panels[0].degrees_per_second = draft.degrees_per_second - 3
  }

  start = tip_start(draft)
  var more = 16.0
  for _ in 0..10 {
    var longer = copy draft
    longer.panels[1].length += more
    if tip_start(longer) == start { draft = longer }
    more /= 2
  }

  draft
}

fn tip_start(draft: Draft) -> F64 {
  told = printout_of(draft) else panic("it's clear")
  told.exact_starts()[1]
}

// Whether a tip that starts then goes this far into something, with a slow wing and a fast tip.
fn tip_cuts(draft: Draft, start: F64, depth: F64) -> Bool {
  [wing, tip] = draft.speeds()[..] else panic("there are two")
  worst = [
    wing * F64(100 - draft.speed_tolerance) / 100,
    tip * F64(100 + draft.speed_tolerance) / 100,
  ]

  List.filled_by(6000, index => start + F64(index) / 100 / tip).any(seconds => {
    not draft.overlaps(draft.angles_after([0, start], worst, seconds), depth).is_empty()
  })
}

test "a start can be followed just as it's printed, and has no more places than it needs" {
  set_time_limit(120s)
  var short = 0, lengthened = 0
  for seed in 0..40 {
    var rng = random.new(u32(seed))
    draft = tight_wing(edit rng)
    told = printout_of(draft) else panic("it's clear")
    expect not tip_cuts(draft, told.printed_starts()[1], 0.1)

    if told.places == 2 { short += 1 }
    for fewer in 2..told.places {
      times = told.exact_starts() + told.exact_ends()
      if times.any(time => (time.round_to(fewer) - time).abs() > told.sample_seconds * 0.2499) {
        continue
      }

      expect tip_cuts(draft, told.exact_starts()[1].round_to(fewer), 0.09)
      lengthened += 1
    }
  }

  // Otherwise the drawn designs would be too easy to show anything.
  expect short >= 5 and lengthened >= 5
}

test "an overlap that may count as touching only needs a finer step if a hinge is sampled in it" {
  expect try_step(flap_and_corner(43.5, 100, 0.0007), 1, 1, none) is some(:clear(_))
  expect try_step(flap_and_corner(43.5, 40, 0.0007), 1, 1, none) is some(:clear(_))
  expect try_step(flap_and_corner(43.5, 50, 0.0007), 1, 1, none) is none
  expect choose_step(flap_and_corner(43.5, 50, 0.0007), 1, none).step == 0.5
  expect try_step(flap_and_corner(43.5, 50, 0.0007), 0.5, 1, none) is some(:blocked(:dead_end(_)))
}

test "a deeper one needs a finer step, wherever a slower hinge is sampled" {
  sweeper = flap_and_corner(43.5, each(40, 50), each(0.0011, 0.05))
  expect try_step(sweeper, 1, 1, none) is none and choose_step(sweeper, 1, none).step == 0.5
  expect try_step(sweeper, 0.5, 1, none) is some(:blocked(:dead_end(_)))
}
