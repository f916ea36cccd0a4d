import random
import ./craft { Fixture }
import ./design
import ./drafts { Draft }
import ./specimens

type Delay = Size where it <= 120

test "skipping ahead finds the same clash as trying every sample" (seed: u32, starts: [Delay?; 5]) {
  satellite = specimens.random_craft(seed, 5)
  var tracks = specimens.unstarted_tracks(satellite, 2), rng = random.new(seed)
  for hinge, start in starts {
    if start is some(sample) {
      tracks[hinge].start = specimens.any_time_from(edit rng, 2, sample)
    }

    if rng.chance(0.5) {
      tracks[hinge].pace = specimens.pace_of(rng.between(30, 100), 20)
    }
  }

  poses = List.filled_by(120 + 300 + 2, sample => satellite.pose(tracks, sample))
  sweeper = Sweeper(satellite)
  for pair in sweeper.pairs {
    expected =
      poses.find_where(blocks => block.gap(blocks[pair.a], blocks[pair.b]) < -depths.touching)
    expect sweeper.first_clash(pair, tracks, 0)?.sample == expected
  }
}

// The flap swings through a wire that's parallel to its hinge, at about 45°.
fn flap_and_wire(distance: F64) -> Sweeper {
  center = block.vec(50 + distance * 0.7, 0, 50 - distance * 0.7)
  wire = Fixture { name: "wire", block: Block.upright(center, [0.1, 200.0, 0.1]) }
  Sweeper(Craft { panels: [specimens.flap(90)], fixtures: [specimens.body(), wire] })
}

fn hits_wire(sweeper: Sweeper, step: Step) -> Bool {
  tracks = [Track { stowed: 0, open: 90, step, start: 0 }]
  sweeper.pairs.any(pair => sweeper.first_clash(pair, tracks, 0) is some(clash) and clash.b == 2)
}

test "a coarse step jumps over a thin wire, and the default step doesn't" {
  expect not hits_wire(flap_and_wire(95), 10)
  sweeper = flap_and_wire(F64(each(1..20) * 5))
  expect hits_wire(sweeper, sweeper.starting_step(1))
}

// A narrow panel, with a wire that pokes half a millimeter into its tip when it's at this angle.
fn strip_and_wire(length: F64, thickness: F64, wire_thickness: F64, angle: F64) -> Sweeper {
  strip = drafts.Leaf {
    name: "strip",
    face: "+x",
    edge: "+z",
    width: 1,
    length,
    thickness,
    stowed: 0,
    open: 90,
  }

  var draft = Draft { motors: 1, body: [100.0; 3], panels: [strip] }
  placed = draft.parts([angle])[0]
  ends = [-0.5, 10.0]
    .map(out => placed.point(0, 1, 0) + placed.axes[1] * out)
    .map(end => [end.x, end.y, end.z])
  draft.antennas.push(drafts.Antenna {
    name: "wire",
    from: ends[0],
    to: ends[1],
    thickness: wire_thickness,
  })

  Sweeper(design.parse(draft.file()).satellite)
}

test "the coarsest safe step finds a wire, even halfway between two samples" (seed: u32) {
  var rng = random.new(seed)
  length = 50 + rng.float() * 500
  thickness = 0.01 * F64(100).pow(rng.float())
  wire_thickness = 0.01 * F64(100).pow(rng.float())
  safe = strip_and_wire(length, thickness, wire_thickness, 45).largest_safe_step(1)
  step = Step(units.Degrees.units((safe * 1000).floor().to_int() else panic("it's finite")))

  angle = (F64(rng.between(5, 30)) + 0.5) * drafts.as_float(step)
  expect hits_wire(strip_and_wire(length, thickness, wire_thickness, angle), step)
}

test "a longer or thinner panel gets a finer step" {
  expect flap_and_wire(50).starting_step(1) == 1
  long = craft.Panel { ..specimens.flap(90), shape: craft.panel_shape(100, 2000, 2, false) }
  expect Sweeper(Craft { ..flap_and_wire(50).satellite, panels: [long] }).starting_step(1) == 0.05
}

test "a part counts as thin whichever way it's thin, and the finest step is the last resort" {
  var size = [50.0; 3]
  size[each(0..3)] = 0.01
  sheet = Fixture { name: "sheet", block: Block.upright(block.vec(0, 0, 500), size) }
  for (length, step) in [(200.0, Step(0.5)), (100_000.0, Step(0.001)), (200_000.0, Step(0.001))] {
    panel = craft.Panel { ..specimens.flap(90), shape: craft.panel_shape(100, length, 2, false) }
    expect Sweeper(Craft { panels: [panel], fixtures: [sheet] }).starting_step(1) == step
  }
}

fn carries(draft: Draft, hinge: Size, part: Size) -> Bool {
  leaf = draft.panels.get(part) else return false
  parent = draft.panels.find_where(other => other.name == leaf.parent)
  hinge == part or (parent is some(index) and carries(draft, hinge, index))
}

fn furthest_travel(before: Block, after: Block) -> F64 {
  ends = after.corners()
  var furthest = 0.0
  for index, corner in before.corners() {
    furthest = max(furthest, (ends[index] - corner).length())
  }

  furthest
}

// To pass through each other, two parts have to close by both of their thicknesses in one step.
// This tries every choice of the hinges between them that the motors could turn together.
fn expect_no_jump(draft: Draft, angles: [F64]) {
  sweeper = Sweeper(design.parse(draft.file()).satellite)
  step = sweeper.largest_safe_step(draft.motors)
  expect drafts.as_float(sweeper.starting_step(draft.motors)) <= step

  before = draft.parts(angles)
  thicknesses = before.map(part => 2 * (part.half.min() else panic("it has three")))
  for choice in 0..(1 << angles.size) {
    moving =
      List.filled_by(angles.size, hinge => hinge).filter(hinge => ((choice >> hinge) & 1) == 1)
    if moving.size > draft.motors { continue }
    var turned = copy angles
    for hinge in moving { turned[hinge] += step }
    after = draft.parts(turned)
    for a in 0..angles.size {
      for b in a + 1..before.size {
        if moving.any(hinge => carries(draft, hinge, a) == carries(draft, hinge, b)) { continue }
        expect furthest_travel(before[a], after[a]) + furthest_travel(before[b], after[b])
          <= thicknesses[a] + thicknesses[b]
      }
    }
  }
}

test "in a safe step, no two parts move far enough to pass through each other" (seed: u32) {
  draft = drafts.any_draft(seed, 4)
  expect_no_jump(draft, draft.open())
}

test "a safe step allows for every motor swinging the tip of a straight wing" {
  leaf = drafts.Leaf {
    name: "1",
    face: "+x",
    edge: "+z",
    width: 10,
    length: 200,
    thickness: 2,
    stowed: 0,
    open: 180,
  }

  second = drafts.Leaf { ..leaf, name: "2", parent: "1", face: "front", edge: "tip" }
  third = drafts.Leaf { ..second, name: "3", parent: "2" }
  wire = drafts.Antenna { name: "wire", from: [0.0; 3], to: [0.0, 0.0, 900.0], thickness: 0.1 }
  draft = Draft {
    motors: each(1..5),
    body: [100.0; 3],
    antennas: [wire],
    panels: [leaf, second, third],
  }

  expect_no_jump(draft, draft.open())
}

test "parts that overlap at rest are found" {
  sweeper = flap_and_wire(50)
  expect sweeper.clash_at_rest([Track.held(0)]) is none
  expect sweeper.clash_at_rest([Track.held(44)]) == Clash { sample: 0, a: 0, b: 2 }
}
