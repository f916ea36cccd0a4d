import ./specimens
import ./sweep { Sweeper }

test "a film runs from stowed to open, or to its clash and no further" (seed: u32) {
  satellite = specimens.random_craft(seed, 5)
  film = Film(satellite, 3, plan.plan(Sweeper(satellite), 3, 2))
  frames = film.frames(satellite, 10)
  last = frames[frames.size - 1]
  expect frames[0].parts == satellite.pose(motions.all_stowed(satellite), 0)
  for sample in 0..film.last_sample {
    expect not specimens.has_clash(satellite, film.tracks, sample)
  }

  if film.clash is some(clash) {
    expect block.gap(last.parts[clash.a], last.parts[clash.b]) < 0
  } else {
    expect last.parts == satellite.pose(motions.all_open(satellite), 0)
  }
}

test "at any speed, a film ends on the pose of its clash, at the first sample that reaches it" (
  seed: u32,
  speed: specimens.Hundredths,
) {
  var satellite = specimens.random_craft(seed, 5)
  outcome = plan.plan(Sweeper(satellite), 3, 2)
  :blocked(:dead_end(dead_end)) = outcome else return
  at_one_speed = Film(satellite, 3, outcome)
  hinge = dead_end.furthest.hinge
  satellite.panels[hinge].pace = specimens.pace_of(speed)
  film = Film(satellite, 3, outcome)
  expect film.frames(satellite, 2)[1].parts
    == satellite.pose(at_one_speed.tracks, at_one_speed.last_sample)

  motion = film.tracks[hinge]
  turned = [
    motion.angle_at(film.last_sample - 1),
    at_one_speed.tracks[hinge].angle_at(at_one_speed.last_sample),
    motion.angle_at(film.last_sample),
  ].map(angle => (angle - units.fine(motion.stowed)).abs())
  expect turned[0] < turned[1] <= turned[2]
}
