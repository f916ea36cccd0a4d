import ./craft { Fixture }
import ./specimens

// A flap, with a small cube at this height, halfway out along where the flap opens to.
fn flap_and_cube(height: F64) -> Craft {
  cube = Fixture { name: "cube", block: Block.upright(block.vec(100, 0, height), [4.0, 4.0, 4.0]) }
  Craft { panels: [specimens.flap(90)], fixtures: [specimens.body(), cube] }
}

test "each way of being blocked is told apart" {
  expect plan(Sweeper(flap_and_cube(60)), 1, 1) is :clear(_)
  expect plan(Sweeper(flap_and_cube(50)), 1, 1) is :open_overlap(Clash { a: 0, b: 2, .. })
  expect plan(Sweeper(flap_and_cube(0)), 1, 1) is :blocked(_)
  twins = Craft { panels: [specimens.flap(90), specimens.flap(45)], fixtures: [specimens.body()] }
  expect plan(Sweeper(twins), 1, 1) is :stowed_overlap(Clash { a: 0, b: 1, .. })
}

test "the final check refuses a clash partway, or at the very last sample" {
  satellite = flap_and_cube(each(0.0, 53.5))
  swing = Timeline(satellite.panels, 5, 1).with_start(0, 0) else panic("the motor is free")
  expect not is_clear(satellite, swing)
}

test "the final check refuses a clash on either side of the end of a batch" {
  satellite = flap_and_cube(50)
  start = units.time_at(90, each(batch_size - 2..batch_size + 1))
  jump = Timeline(satellite.panels, 90, 1).with_start(0, start) else panic("the motor is free")
  expect not is_clear(satellite, jump) and is_clear(flap_and_cube(60), jump)
}

test "the final check passes over a long wait, and refuses a clash after it" {
  satellite = flap_and_cube(each(0.0, 50.0))
  start = units.time_at(5, 1_000_000_000_000 - each(0, 1, 9, 18))
  late = Timeline(satellite.panels, 5, 1).with_start(0, start) else panic("the motor is free")
  expect not is_clear(satellite, late) and is_clear(flap_and_cube(60), late)
}

test "the final check refuses a clash while stowed, though nothing moves" {
  pressed = pressed_flap(0.002)
  expect not is_clear(pressed, Timeline(pressed.panels, 5, 1))
}

// Three flaps in a row, and two posts that are out of their way.
fn spread_out() -> Craft {
  panels = List.filled_by(3, index => {
    var panel = specimens.flap(90)
    panel.mount.at.y = F64(index) * 200
    panel
  })

  fixtures = List.filled_by(2, index => {
    center = block.vec(51, F64(index + 3) * 200, 0)
    Fixture { name: "post", block: Block.upright(center, [4.0, 4.0, 4.0]) }
  })

  Craft { panels, fixtures }
}

test "the final check refuses a clash between any panel and any other part" {
  var satellite = spread_out()
  stowed = stowed_tracks(satellite)
  expect is_clear_at(satellite, stowed, 0)

  panel = each(0..3)
  other = each(0..5)
  satellite.panels[panel].mount.at.y = F64(other) * 200
  expect is_clear_at(satellite, stowed, 0) == (panel == other)
}

// The flap is pressed this far into the body while it's stowed.
fn pressed_flap(depth: F64) -> Craft {
  var panel = specimens.flap(90)
  panel.mount.at.x -= depth
  Craft { panels: [panel], fixtures: [specimens.body()] }
}

test "up to 0.0005 mm of overlap is touching, and over 0.001 mm is never accepted" {
  expect plan(Sweeper(pressed_flap(0.00049)), 1, 1) is :clear(_)
  pressed = pressed_flap(0.00101)
  expect plan(Sweeper(pressed), 1, 1) is :stowed_overlap(_)
  expect not is_clear_at(pressed, stowed_tracks(pressed), 0)
}

test "planning is stricter than the final check, which leaves room for rounding" {
  pressed = pressed_flap(each(0.00051, 0.00099))
  expect plan(Sweeper(pressed), 1, 1) is :stowed_overlap(_)
  expect is_clear_at(pressed, stowed_tracks(pressed), 0)
}

type FewMotors = Int where 1 <= it <= 4

// This looks only at the angles, and at where they put the parts.
test "a plan keeps every rule" (seed: u32, motors: FewMotors) {
  satellite = specimens.random_craft(seed, 6)
  :clear(found) = plan(Sweeper(satellite), 2, motors) else return
  tracks = found.timeline.tracks
  end = found.timeline.last_sample()
  expect end <= tracks.sum(motion => motion.duration_in_samples())
  expect tracks.map(motion => motion.angle_at(end))
    == satellite.panels.map(panel => units.fine(panel.open))
  for sample in 0..=end {
    expect not specimens.has_clash(satellite, tracks, sample)
    expect tracks.count(motion => motion.angle_at(sample) != motion.angle_at(sample + 1)) <= motors
  }
}

// The flap's tip goes about this far into the corner of a bar, for a short way around this angle.
fn flap_and_corner(angle: F64, speed: specimens.Hundredths, depth: F64 = 0.05) -> Sweeper {
  flap = craft.Panel {
    ..specimens.flap(90),
    shape: craft.panel_shape(100, 100, 0.01, false),
    pace: specimens.pace_of(speed),
  }

  tip = flap.shape.moved(flap.turned_to(angle))
  [right, out, front] = tip.axes
  bar = Block {
    center: tip.point(0, 1, 0) + out * (F64(2).sqrt() - depth),
    axes: [right, (out + front) / F64(2).sqrt(), (front - out) / F64(2).sqrt()],
    half: [10.0, 1.0, 1.0],
  }

  Sweeper(Craft {
    panels: [flap],
    fixtures: [specimens.body(), Fixture { name: "bar", block: bar }],
  })
}

test "an overlap that may count as touching only needs a finer step if a hinge is sampled in it" {
  expect plan(flap_and_corner(43.5, 100, 0.0007), 1, 1) is :clear(_)
  expect plan(flap_and_corner(43.5, 40, 0.0007), 1, 1) is :clear(_)
  expect plan(flap_and_corner(43.5, 50, 0.0007), 1, 1) fails NeedsFinerStep { step: 0.5 }
  expect plan(flap_and_corner(43.5, 50, 0.0007), 0.5, 1) is :blocked(_)
}

test "a deeper one needs a finer step, wherever a slower hinge is sampled" {
  sweeper = flap_and_corner(43.5, each(40, 50), each(0.0011, 0.05))
  expect plan(sweeper, 1, 1) fails NeedsFinerStep { step: 0.5 }
  expect plan(sweeper, 0.5, 1) is :blocked(_)
}

// Another flap holds the only motor for 91 samples. The next tick is at 3.05 s, or 91.5 samples, so
// the second flap would be sampled at 43.5°. Of short ticks, it doesn't wait for the next 5°.
test "a move that a tick would put in an overlap at a sample waits for the first that doesn't" {
  var satellite = copy flap_and_corner(43.5, 100).satellite
  var first = specimens.flap(91)
  first.mount.at.y = 200
  satellite.panels.insert(0, first)

  (period, start): (timer.Period, timer.Seconds) = each((0.05, 3.1), (0.61, 3.66), (3.05, 6.1))
  clock = Timer(period, 30)
  :clear(found) = plan(Sweeper(satellite), 1, 1, clock) else panic("it's clear without a timer")
  expect found.timeline.tracks[1].start is some(time) and clock.seconds_at(time) == start
}
