// Drawn designs in motion, and walls to put in their way, for the checks between samples.
import random
import ./block { Block, Vec }
import ./craft { Craft, Fixture }
import ./design
import ./drafts { Draft }
import ./specimens
import ./track { Track }
import ./units { Samples, Step }

pub const step: Step = 7

// A drawn design whose hinges each start at some sample, so that their moves partly overlap.
pub data Rehearsal { draft: Draft, satellite: Craft, tracks: List<Track> }

// Each hinge has its own speed, and they usually have a tolerance.
pub fn at_any_speeds(edit rng: random.Rng, panel_count: Int, scale: F64) -> Rehearsal {
  draft = drafts.any_draft(u32(rng.below(1_000_000)), panel_count, scale)
  satellite = design.parse(draft.file()).satellite
  tolerance = [0, 1, 10, 50][rng.below(4)]
  var tracks = specimens.unstarted_tracks(satellite, step)
  for edit motion in tracks {
    motion.start = units.time_at(step, rng.below(3) * rng.below(10))
    motion.pace = specimens.pace_of(rng.between(30, 100), tolerance)
  }

  Rehearsal { draft, satellite, tracks }
}

pub fn at_one_speed(edit rng: random.Rng, panel_count: Int, scale: F64) -> Rehearsal {
  var drawn = at_any_speeds(edit rng, panel_count, scale)
  for edit motion in drawn.tracks { motion.pace = specimens.pace_of(100) }
  drawn
}

pub fn Rehearsal.start(self, hinge: Size) -> Samples {
  F64(@tracks[hinge].first_sample() else panic("they all start"))
}

// The model's parts at this time, with each hinge's speed that share of the way through its range.
pub fn Rehearsal.parts(self, time: Samples, shares: [F64]) -> List<Block> {
  @draft.parts(List.filled_by(@tracks.size, hinge => {
    motion = @tracks[hinge]
    percent = 100 + F64(motion.pace.tolerance) * (2 * shares[hinge] - 1)
    speed = F64(step) * F64(motion.pace.speed) / F64(motion.pace.fastest) * percent / 100
    turned = min(max(time - @start(hinge), 0) * speed, @draft.travel(hinge))
    F64(motion.stowed) + if motion.open > motion.stowed { turned } else { -turned }
  }))
}

pub fn Rehearsal.parts_at_stated_speeds(self, time: Samples) -> List<Block> {
  @parts(time, @tracks.map(_ => 0.5))
}

// It's often square to the body, and a panel may then slide along the wall.
pub fn any_wall_direction(edit rng: random.Rng) -> Vec {
  slanted = block.vec(rng.normal(), rng.normal(), rng.normal())
  if rng.chance(0.5) { slanted / slanted.length() } else { block.unit_axes[rng.below(3)] }
}

// The satellite with just one fixture: a wall that's this far away in this direction.
pub fn Rehearsal.walled(self, direction: Vec, distance: F64) -> Craft {
  wall = Block.rod(direction * distance, direction * (distance + 1000), 50_000)
    else panic("its ends are apart")
  Craft { ..@satellite, fixtures: [Fixture { name: "wall", block: wall }] }
}
