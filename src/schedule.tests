import ./catalog { kestrel, kestrel_file }
import ./craft { Craft }
import ./depths
import ./design
import ./drafts { Draft, Leaf }
import ./graze
import ./specimens { time_of }
import ./timer { Period, Seconds }

// In samples, which are 1° apart.
fn starts(satellite: Craft, order: [Size], motors: Motors) -> List<F64> {
  overlap_moves(Sweeper(satellite), order, 1, motors).timeline.tracks
    .filter_map(motion => motion.start)
    .map(time => units.in_samples(1, time))
}

test "moves that are out of each other's way share the motors" {
  var panels = [specimens.flap(90), specimens.flap(33), specimens.flap(90)]
  for index in 0..3 { panels[index].mount.at.y = F64(index) * 100 }
  satellite = Craft { panels: copy panels[..], fixtures: [specimens.body()] }
  expect starts(satellite, [0, 1, 2], 1) == [0, 90, 123]
  expect starts(satellite, [0, 1, 2], 2) == [0, 0, 33]
  expect starts(satellite, [0, 1, 2], 3) == [0, 0, 0]
}

test "a move waits only until there's room, and not until the one in its way has ended" {
  // The tip is trapped behind the east panel. The flap would hit a whip if it went alone, but the
  // east panel lifts it clear in time.
  satellite = design.parse(kestrel_file).satellite
  samples = List.filled_by(270, sample => sample)
  var tracks = overlap_moves(Sweeper(satellite), [0, 1, 2], 1, 3).timeline.tracks
  expect tracks[0].start == 0 and tracks[2].start == 0
  expect tracks[1].start is some(tip) and 0 < tip < time_of(90)
  expect samples.all(sample => not specimens.has_clash(satellite, tracks, sample))

  tracks[1].start = 0
  expect samples.any(sample => specimens.has_clash(satellite, tracks, sample))
}

test "a move starts at the first multiple of 5° that's clear" {
  var draft = kestrel()
  draft.panels[1].length = each(200.0, 230.0, 260.0, 280.0)
  satellite = design.parse(draft.file()).satellite
  var tracks = overlap_moves(Sweeper(satellite), [0, 1], 1, 2).timeline.tracks
  found = tracks[1].start else panic("it was given a start")
  expect found % time_of(5) == 0
  for first_sample in 0..=units.sample_until(1, found) by 5 {
    start = units.time_at(1, first_sample)
    tracks[1].start = start
    clashes = List.filled_by(270, sample => specimens.has_clash(satellite, tracks, sample))
    expect clashes.has(true) == (start < found)
  }
}

// The example's east panel and its tip, with these speeds out of 100.
fn east_wing(east: Int, tip: Int, tolerance: Int) -> Craft {
  satellite = design.parse(kestrel_file).satellite
  var panels = copy satellite.panels[..2]
  panels[0].pace = specimens.pace_of(east, tolerance)
  panels[1].pace = specimens.pace_of(tip, tolerance)
  Craft { ..satellite, panels }
}

test "a tip waits longer for a slower panel, or one that may be slower" {
  expect starts(east_wing(100, 100, 0), [0, 1], 2) == [0, 60]
  expect starts(east_wing(60, 100, 0), [0, 1], 2) == [0, 110]
  expect starts(east_wing(100, 100, 10), [0, 1], 2) == [0, 70]
}

test "a motor is held until its hinge would be open at its slowest" {
  expect starts(east_wing(100, 100, 10), [0, 1], 1) == [0, 100]
  expect starts(east_wing(30, 100, 50), [0, 1], 1) == [0, 600]
}

test "the final check refuses a schedule that's only clear at the stated speeds" {
  satellite = east_wing(100, 100, 2)
  var tracks = overlap_moves(Sweeper(satellite), [0, 1], 1, 2).timeline.tracks
  expect not graze.any_in_speed_range(satellite, tracks)
  tracks[1].start = time_of(60)
  expect graze.any_in_speed_range(satellite, tracks)
    and not graze.any_at_stated_speeds(satellite, tracks, depths.in_schedule)
}

// Panels that are folded like an accordion. With such a tolerance, they could curl in many ways.
fn loose_accordion(count: Int) -> Craft {
  panels = List.filled_by(count, index => Leaf {
    name: "p{index}",
    parent: if index == 0 { "body" } else { "p{index - 1}" },
    face: if index == 0 { "+x" } else { ["back", "front"][index % 2] },
    edge: if index == 0 { "+z" } else { "tip" },
    width: 96,
    length: 290,
    thickness: 2,
    stowed: 0,
    open: if index == 0 { 90 } else { 180 },
  })

  draft = Draft { motors: count, speed_tolerance: 50, body: [100.0, 100.0, 300.0], panels }
  design.parse(draft.file()).satellite
}

test "a start that takes too much work to settle is passed over for a later one" {
  set_time_limit(120s)
  sweeper = Sweeper(loose_accordion(8))
  planned = overlap_moves(sweeper, [0, 1, 2, 3, 4, 5, 6], 1, 8).timeline
  found = [trials.schedule_allowance, 0].map(work_left => {
    var move = Trials(sweeper, planned, 7, work_left)
    start = first_start(edit move, 1)
    whole = planned.with_start(7, start) else panic("it has a motor")
    expect not graze.any_in_speed_range(sweeper.satellite, whole.tracks)
    start
  })

  expect found[0] < found[1] < timeline.last_end(planned.tracks)
}

// At 30° a second, with a step of 1°.
fn timed_starts(satellite: Craft, order: [Size], motors: Motors, period: Period) -> List<Seconds> {
  clock = Timer(period, 30)
  planned = overlap_moves(Sweeper(satellite), order, 1, motors, clock).timeline
  order.map(hinge => clock.seconds_at(planned.tracks[hinge].start else panic("it has a start")))
}

fn flaps_in_a_row(angles: [units.Angle]) -> Craft {
  var panels = angles.map(angle => specimens.flap(angle))
  for index in 0..panels.size { panels[index].mount.at.y = F64(index) * 100 }
  Craft { panels, fixtures: [specimens.body()] }
}

test "a move waits for the first tick after its motor is freed, even one between two samples" {
  satellite = flaps_in_a_row([100, 90])
  (period, start): (Period, Seconds) =
    each((1, 4), (0.5, 3.5), (0.25, 3.5), (0.35, 3.5), (0.11, 3.41), (0.01, 3.34), (10, 10))
  expect timed_starts(satellite, [0, 1], 1, period) == [0, start]
}

test "a timer doesn't move a start that's already on a tick" {
  expect starts(east_wing(100, 100, 0), [0, 1], 2) == [0, 60]
  expect timed_starts(east_wing(100, 100, 0), [0, 1], 2, each(0.01, 0.1, 0.4, 2)) == [0, 2]
}

test "a move that no longer fits before another, once it has waited, goes after that one" {
  // The tip has the second motor from 2 s, and the two flaps need all of the time until then.
  var satellite = east_wing(100, 100, 0)
  for index, angle in [9, 51] {
    var flap = specimens.flap(units.Degrees.units(angle * 1000))
    flap.mount.at.y = F64(index + 1) * 200
    satellite.panels.push(flap)
  }

  expect starts(satellite, [0, 1, 2, 3], 2) == [0, 60, 0, 9]
  expect timed_starts(satellite, [0, 1, 2, 3], 2, 0.1) == [0, 2, 0, 0.3]
  expect timed_starts(satellite, [0, 1, 2, 3], 2, 0.04) == [0, 2, 0, 3]
}
