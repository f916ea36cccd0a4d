import ./samples
import ./sweep { Sweeper }

test "a film runs from stowed to open, or to its clash and no further" (seed: u32) {
  satellite = samples.random_craft(seed, 5)
  film = Film(satellite, 3, plan.plan(Sweeper(satellite), 3, 2))
  frames = film.frames(satellite, 10)
  last = frames[frames.size - 1]
  expect frames[0].parts == satellite.pose(plan.stowed_tracks(satellite), 0)
  for tick in 0..film.end { expect not samples.has_clash(satellite, film.tracks, tick) }
  if film.clash is some(clash) {
    expect block.gap(last.parts[clash.a], last.parts[clash.b]) < 0
  } else {
    expect last.parts == satellite.pose(plan.open_tracks(satellite), 0)
  }
}
