import random
import ./rehearsal { Rehearsal, step }

// The furthest that the panel ever gets in this direction, on the model. It's looked at every 0.1°,
// and as each hinge starts and stops.
fn furthest_reach(drawn: Rehearsal, panel: Size, direction: Vec) -> F64 {
  var times = List.filled_by(9000, index => F64(index) / 10 / F64(step))
  for hinge in 0..drawn.tracks.size {
    times += [drawn.start(hinge), drawn.start(hinge) + drawn.draft.travel(hinge) / F64(step)]
  }

  distances = times.map(time => {
    part = drawn.parts_at_stated_speeds(time)[panel]
    part.center.dot(direction) + part.extent(direction)
  })

  distances.max() else panic("there are times")
}

test "a panel that goes just too far into a wall is found, and one that stops just short isn't" {
  set_time_limit(120s)
  for seed in 0..120 {
    var rng = random.new(u32(seed))
    drawn = rehearsal.at_one_speed(edit rng, 4, [0.1, 1.0, 5.0][seed % 3])
    panel = rng.below(4)
    direction = rehearsal.any_wall_direction(edit rng)
    furthest = furthest_reach(drawn, panel, direction)
    for depth in [0.0, 0.0005, 0.00101, 0.095, 0.1001] {
      walled = drawn.walled(direction, furthest - depth)
      expect parts_graze(walled, drawn.tracks, panel, 4, depths.in_schedule) == (depth > 0.1)
      expect parts_graze(walled, drawn.tracks, panel, 4, depths.in_order) == (depth > 0.001)
    }
  }
}

test "no gap dips further between two moments than is allowed for" (seed: u32) {
  var rng = random.new(seed)
  drawn = rehearsal.at_one_speed(edit rng, 4, 1)
  var tracks = copy drawn.tracks
  for edit motion in tracks { motion = Track { stowed: -360, open: 360, step, start: 0 } }
  a = rng.below(4)
  pair = Pair(drawn.satellite, a, rng.between(a + 1, 4))
  encounter = Encounter { satellite: drawn.satellite, tracks, pair }
  from = encounter.at(rng.float() * 90)
  to = encounter.at(from.time + rng.float() * 3)
  travel = Travel(encounter.turns(from.time), to.time - from.time)
  for way in 0..block.parting_count {
    first = block.parting(from.a, from.b, way) else continue
    last = block.parting(to.a, to.b, way) else continue
    dip = travel.dip((last.direction - first.direction).length())
    for share in [0.25, 0.5, 0.75] {
      between = encounter.at(from.time + (to.time - from.time) * share)
      gap = block.gap_along(between.a, between.b, first.direction.mix(last.direction, share))
      expect gap >= first.gap + (last.gap - first.gap) * share - dip - 1e-9
    }
  }
}

test "any two parts graze just when the model has them overlap by that much" {
  set_time_limit(120s)
  var grazing = 0, clear = 0
  for seed in 0..40 {
    var rng = random.new(u32(seed))
    drawn = rehearsal.at_one_speed(edit rng, 4, 0.05)
    poses = List.filled_by(4500, index => drawn.parts_at_stated_speeds(F64(index) / 5 / F64(step)))
    for a in 0..4 {
      for b in a + 1..drawn.satellite.part_count() {
        least =
          poses.map(parts => block.gap(parts[a], parts[b])).min() else panic("there are poses")
        if parts_graze(drawn.satellite, drawn.tracks, a, b, depths.in_schedule) {
          expect least < -0.08
          grazing += 1
        } else {
          expect least >= -0.1
          clear += 1
        }
      }
    }
  }

  // Otherwise the drawn designs would be too easy to show anything.
  expect grazing >= 100 and clear >= 100
}

test "shallow overlaps on opposite sides don't rule out a deep one between them" {
  entering = Parting { direction: block.vec(1, 0, 0), gap: -0.05 }
  leaving = Parting { ..entering, direction: -entering.direction }
  travel = Travel { radians: 0.001, millimeters: 0.05 }
  expect stays_parted(entering, entering, travel, 0.1)
  expect not stays_parted(entering, leaving, travel, 0.1)
}
