import ./craft { Fixture }
import ./samples

// A flap, with a small cube at this height, halfway out along where the flap opens to.
fn flap_and_cube(height: F64) -> Craft {
  cube = Fixture { name: "cube", block: Block.upright(block.vec(100, 0, height), [4.0, 4.0, 4.0]) }
  Craft { panels: [samples.flap(90)], fixtures: [samples.body(), cube] }
}

test "each way of being blocked is told apart" {
  expect plan(Sweeper(flap_and_cube(60)), 1, 1) is :clear(_)
  expect plan(Sweeper(flap_and_cube(50)), 1, 1) is :open_overlap(Clash { a: 0, b: 2, .. })
  expect plan(Sweeper(flap_and_cube(0)), 1, 1) is :blocked(_)
  twins = Craft { panels: [samples.flap(90), samples.flap(45)], fixtures: [samples.body()] }
  expect plan(Sweeper(twins), 1, 1) is :stowed_overlap(Clash { a: 0, b: 1, .. })
}

test "the final check refuses a clash partway, or at the very last step" {
  satellite = flap_and_cube(each(0.0, 53.5))
  swing = Timeline(satellite.panels, 5, 1).with_start(0, 0) else panic("the motor is free")
  expect not is_clear(satellite, swing)
}

type FewMotors = Int where 1 <= it <= 4

// This looks only at the angles, and at where they put the parts.
test "a plan keeps every rule" (seed: u32, motors: FewMotors) {
  satellite = samples.random_craft(seed, 6)
  :clear(found) = plan(Sweeper(satellite), 2, motors) else return
  tracks = found.timeline.tracks
  end = found.timeline.end()
  expect end <= tracks.sum(motion => motion.duration())
  expect tracks.map(motion => motion.angle_at(end)) == satellite.panels.map(panel => panel.open)
  for tick in 0..=end {
    expect not samples.has_clash(satellite, tracks, tick)
    expect tracks.count(motion => motion.angle_at(tick) != motion.angle_at(tick + 1)) <= motors
  }
}
