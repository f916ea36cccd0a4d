import ./block { Block }
import ./craft { Fixture }
import ./specimens { flap_and_cube }

test "each way of being blocked is told apart" {
  expect plan(Sweeper(flap_and_cube(60)), 1, 1) is :clear(_)
  expect plan(Sweeper(flap_and_cube(50)), 1, 1) is :open_overlap(Clash { a: 0, b: 2, .. })
  expect plan(Sweeper(flap_and_cube(0)), 1, 1) is :blocked(_)
  twins = Craft { panels: [specimens.flap(90), specimens.flap(45)], fixtures: [specimens.body()] }
  expect plan(Sweeper(twins), 1, 1) is :stowed_overlap(Clash { a: 0, b: 1, .. })
}

type FewMotors = Int where 1 <= it <= 4

// This looks only at the angles, and at where they put the parts.
test "a plan keeps every rule" (seed: u32, motors: FewMotors) {
  satellite = specimens.random_craft(seed, 6)
  :clear(found) = plan(Sweeper(satellite), 2, motors) else return
  tracks = found.timeline.tracks
  end = found.timeline.last_sample()
  expect end <= tracks.sum(motion => motion.duration_in_samples())
  expect tracks.map(motion => motion.angle_at(end))
    == satellite.panels.map(panel => units.fine(panel.open))
  for sample in 0..=end {
    expect not specimens.has_clash(satellite, tracks, sample)
    expect tracks.count(motion => motion.angle_at(sample) != motion.angle_at(sample + 1)) <= motors
  }
}

// The flap's tip goes about this far into the corner of a bar, for a short way around this angle.
fn flap_and_corner(angle: F64, speed: specimens.Hundredths, depth: F64 = 0.05) -> Sweeper {
  flap = craft.Panel {
    ..specimens.flap(90),
    shape: craft.panel_shape(100, 100, 0.01, false),
    pace: specimens.pace_of(speed),
  }

  tip = flap.shape.moved(flap.turned_to(angle))
  [right, out, front] = tip.axes
  bar = Block {
    center: tip.point(0, 1, 0) + out * (F64(2).sqrt() - depth),
    axes: [right, (out + front) / F64(2).sqrt(), (front - out) / F64(2).sqrt()],
    half: [10.0, 1.0, 1.0],
  }

  Sweeper(Craft {
    panels: [flap],
    fixtures: [specimens.body(), Fixture { name: "bar", block: bar }],
  })
}

test "an overlap that may count as touching only needs a finer step if a hinge is sampled in it" {
  expect plan(flap_and_corner(43.5, 100, 0.0007), 1, 1) is :clear(_)
  expect plan(flap_and_corner(43.5, 40, 0.0007), 1, 1) is :clear(_)
  expect plan(flap_and_corner(43.5, 50, 0.0007), 1, 1) fails NeedsFinerStep { step: 0.5 }
  expect plan(flap_and_corner(43.5, 50, 0.0007), 0.5, 1) is :blocked(_)
}

test "a deeper one needs a finer step, wherever a slower hinge is sampled" {
  sweeper = flap_and_corner(43.5, each(40, 50), each(0.0011, 0.05))
  expect plan(sweeper, 1, 1) fails NeedsFinerStep { step: 0.5 }
  expect plan(sweeper, 0.5, 1) is :blocked(_)
}

// Another flap holds the only motor for 91 samples. The next tick is at 3.05 s, or 91.5 samples, so
// the second flap would be sampled at 43.5°. Of short ticks, it doesn't wait for the next 5°.
test "a move that a tick would put in an overlap at a sample waits for the first that doesn't" {
  var satellite = copy flap_and_corner(43.5, 100).satellite
  var first = specimens.flap(91)
  first.mount.at.y = 200
  satellite.panels.insert(0, first)

  (period, start): (timer.Period, timer.Seconds) = each((0.05, 3.1), (0.61, 3.66), (3.05, 6.1))
  clock = Timer(period, 30)
  :clear(found) = plan(Sweeper(satellite), 1, 1, clock) else panic("it's clear without a timer")
  expect found.timeline.tracks[1].start is some(time) and clock.seconds_at(time) == start
}
