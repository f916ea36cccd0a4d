import ./specimens { flap_and_corner, flap_and_cube }

test "each way of being blocked is told apart" {
  expect plan(Sweeper(flap_and_cube(60)), 1, 1) is :clear(_)
  expect plan(Sweeper(flap_and_cube(50)), 1, 1) is :blocked(:open_overlap(Clash { a: 0, b: 2, .. }))
  expect plan(Sweeper(flap_and_cube(0)), 1, 1) is :blocked(:dead_end(_))
  twins = Craft { panels: [specimens.flap(90), specimens.flap(45)], fixtures: [specimens.body()] }
  expect plan(Sweeper(twins), 1, 1) is :blocked(:stowed_overlap(Clash { a: 0, b: 1, .. }))
}

type FewMotors = Int where 1 <= it <= 4

// This looks only at the angles, and at where they put the parts.
test "a plan keeps every rule" (seed: u32, motors: FewMotors) {
  satellite = specimens.random_craft(seed, 6)
  :clear(found) = plan(Sweeper(satellite), 2, motors) else return
  tracks = found.timeline.tracks
  end = found.timeline.last_sample()
  expect end <= tracks.sum(motion => motion.duration_in_samples())
  expect tracks.map(motion => motion.angle_at(end))
    == satellite.panels.map(panel => units.fine(panel.open))
  for sample in 0..=end {
    expect not specimens.has_clash(satellite, tracks, sample)
    expect tracks.count(motion => motion.angle_at(sample) != motion.angle_at(sample + 1)) <= motors
  }
}

// Another flap holds the only motor for 91 samples. The next tick is at 3.05 s, or 91.5 samples, so
// the second flap would be sampled at 43.5°. Of short ticks, it doesn't wait for the next 5°.
test "a move that a tick would put in an overlap at a sample waits for the first that doesn't" {
  var satellite = copy flap_and_corner(43.5, 100).satellite
  var first = specimens.flap(91)
  first.mount.at.y = 200
  satellite.panels.insert(0, first)

  (period, start): (timer.Period, timer.Seconds) = each((0.05, 3.1), (0.61, 3.66), (3.05, 6.1))
  clock = Timer(period, 30)
  :clear(found) = plan(Sweeper(satellite), 1, 1, clock) else panic("it's clear without a timer")
  expect found.timeline.tracks[1].start is some(time) and clock.seconds_at(time) == start
}
