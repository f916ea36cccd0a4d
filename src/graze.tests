import random
import ./craft { Fixture }
import ./design
import ./drafts { Draft }
import ./specimens
import ./units

const step: units.Step = 7

// A drawn design, with each hinge starting at some time, so that their moves partly overlap.
data Scene { draft: Draft, satellite: Craft, tracks: List<Track>, starts: List<F64> }

fn any_scene(seed: u32, scale: F64) -> Scene {
  var rng = random.new(seed)
  draft = drafts.any_draft(seed, 4, scale)
  satellite = design.parse(draft.file()).satellite
  var tracks = specimens.unstarted_tracks(satellite, step)
  samples = tracks.map(_ => rng.below(3) * rng.below(10))
  for hinge, sample in samples { tracks[hinge].start = units.time_at(step, sample) }
  Scene { draft, satellite, tracks, starts: samples.map(sample => drafts.as_float(step * sample)) }
}

// The furthest that the panel ever gets in this direction, on the model.
fn Scene.furthest(self, panel: Size, direction: Vec) -> F64 {
  var times = List.filled_by(9000, index => F64(index) / 10)
  for hinge, start in @starts { times += [start, start + @draft.travel(hinge)] }
  distances = times.map(time => {
    part = @draft.parts(@draft.angles_at(@starts, time))[panel]
    part.center.dot(direction) + part.extent(direction)
  })

  distances.max() else panic("there are times")
}

test "a panel that goes just too far into a wall is found, and one that stops just short isn't" {
  set_time_limit(120s)
  for seed in 0..120 {
    var rng = random.new(u32(seed))
    scene = any_scene(u32(seed), [0.1, 1.0, 5.0][seed % 3])
    panel = rng.below(4)

    // A wall that's square to the body may be one that the panel slides along.
    slanted = block.vec(rng.normal(), rng.normal(), rng.normal())
    direction = if rng.chance(0.5) {
      slanted / slanted.length()
    } else {
      block.unit_axes[rng.below(3)]
    }

    furthest = scene.furthest(panel, direction)
    for depth in [0.0, 0.0005, 0.00101, 0.095, 0.1001] {
      wall = Block.rod(direction * (furthest - depth), direction * (furthest + 1000), 50_000)
        else panic("its ends are apart")
      walled = Craft { ..scene.satellite, fixtures: [Fixture { name: "wall", block: wall }] }
      expect parts_graze(walled, scene.tracks, panel, 4, depths.in_schedule) == (depth > 0.1)
      expect parts_graze(walled, scene.tracks, panel, 4, depths.in_order) == (depth > 0.001)
    }
  }
}

test "no gap dips further between two moments than is allowed for" (seed: u32) {
  var rng = random.new(seed)
  scene = any_scene(seed, 1)
  var tracks = copy scene.tracks
  for edit motion in tracks { motion = Track { stowed: -360, open: 360, step, start: 0 } }
  a = rng.below(4)
  pair = Pair(scene.satellite, a, rng.between(a + 1, 4))
  encounter = Encounter { satellite: scene.satellite, tracks, pair }
  from = encounter.at(rng.float() * 90)
  to = encounter.at(from.time + rng.float() * 3)
  travel = Travel(encounter.turns(from.time), to.time - from.time)
  for way in 0..block.parting_count {
    first = block.parting(from.a, from.b, way) else continue
    last = block.parting(to.a, to.b, way) else continue
    dip = travel.dip((last.direction - first.direction).length())
    for share in [0.25, 0.5, 0.75] {
      between = encounter.at(from.time + (to.time - from.time) * share)
      gap = block.gap_along(between.a, between.b, first.direction.mix(last.direction, share))
      expect gap >= first.gap + (last.gap - first.gap) * share - dip - 1e-9
    }
  }
}

test "any two parts graze just when the model has them overlap by that much" {
  set_time_limit(120s)
  var grazing = 0, clear = 0
  for seed in 0..40 {
    scene = any_scene(u32(seed), 0.05)
    poses = List.filled_by(4500, index => {
      scene.draft.parts(scene.draft.angles_at(scene.starts, F64(index) / 5))
    })

    for a in 0..4 {
      for b in a + 1..scene.satellite.part_count() {
        least =
          poses.map(parts => block.gap(parts[a], parts[b])).min() else panic("there are poses")
        if parts_graze(scene.satellite, scene.tracks, a, b, depths.in_schedule) {
          expect least < -0.08
          grazing += 1
        } else {
          expect least >= -0.1
          clear += 1
        }
      }
    }
  }

  // Otherwise the drawn designs would be too easy to show anything.
  expect grazing >= 100 and clear >= 100
}

test "shallow overlaps on opposite sides don't rule out a deep one between them" {
  entering = Parting { direction: block.vec(1, 0, 0), gap: -0.05 }
  leaving = Parting { ..entering, direction: -entering.direction }
  travel = Travel { radians: 0.001, millimeters: 0.05 }
  expect stays_parted(entering, entering, travel, 0.1)
  expect not stays_parted(entering, leaving, travel, 0.1)
}
