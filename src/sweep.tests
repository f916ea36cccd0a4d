import ./craft { Fixture }
import ./samples

type Delay = Size where it <= 120

test "skipping ahead finds the same clash as trying every tick" (seed: u32, starts: [Delay?; 5]) {
  satellite = samples.random_craft(seed, 5)
  var tracks = samples.stowed_tracks(satellite, 2)
  for hinge, start in starts { tracks[hinge].start = start }
  poses = List.filled_by(120 + 90 + 1, tick => satellite.pose(tracks, tick))
  sweeper = Sweeper(satellite)
  for pair in sweeper.pairs {
    expected = poses.find_where(blocks => block.gap(blocks[pair.a], blocks[pair.b]) < -tolerance)
    expect sweeper.first_clash(pair, tracks, 0)?.tick == expected
  }
}

// The flap swings through a wire that's parallel to its hinge, at about 45°.
fn flap_and_wire(distance: F64) -> Sweeper {
  center = block.vec(50 + distance * 0.7, 0, 50 - distance * 0.7)
  wire = Fixture { name: "wire", block: Block.upright(center, [0.1, 200.0, 0.1]) }
  Sweeper(Craft { panels: [samples.flap(90)], fixtures: [samples.body(), wire] })
}

fn hits_wire(sweeper: Sweeper, step: Step) -> Bool {
  tracks = [Track { stowed: 0, open: 90, step, start: 0 }]
  sweeper.pairs.any(pair => sweeper.first_clash(pair, tracks, 0) is some(clash) and clash.b == 2)
}

test "a coarse step jumps over a thin wire, and the default step doesn't" {
  expect not hits_wire(flap_and_wire(95), 10)
  sweeper = flap_and_wire(F64(each(1..20) * 5))
  expect hits_wire(sweeper, sweeper.default_step(1))
}

test "a longer or thinner panel gets a finer step" {
  expect flap_and_wire(50).default_step(1) == 1
  long = craft.Panel { ..samples.flap(90), shape: craft.panel_shape(100, 2000, 2, false) }
  expect Sweeper(Craft { ..flap_and_wire(50).satellite, panels: [long] }).default_step(1) == 0.05
}

test "parts that overlap at rest are found" {
  sweeper = flap_and_wire(50)
  expect sweeper.clash_at_rest([Track.held(0)]) is none
  expect sweeper.clash_at_rest([Track.held(44)]) == Clash { tick: 0, a: 0, b: 2 }
}
