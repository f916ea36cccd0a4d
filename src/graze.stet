// Looks at the whole of a motion, between its samples too, for a graze: one part going further
// into another than is allowed. `any_in_order` and `any_in_schedule` are the two whole checks.
import ./block { Block, Parting, Vec }
import ./craft { Craft }
import ./depths { Depths }
import ./motions
import ./spread
import ./sweep { Pair }
import ./track { Track }
import ./units { Samples, Step }

// Where two parts are at one time.
data Moment { time: Samples, a: Block, b: Block, gap: F64 }

// A hinge between two parts, while it's turning.
data Turn {
  line: Vec,  // The hinge's direction when the stretch of time begins.
  radians_per_sample: F64,
  reach: F64,  // The part that it carries is never further than this from its middle.
}

// The most that can happen between two moments: the hinges turn by `radians` in all, and a point of
// one part moves by `millimeters` relative to a point of the other.
data Travel { radians: F64, millimeters: F64 }

fn Travel.new(turns: [Turn], samples: Samples) -> Travel {
  Travel {
    radians: samples * turns.sum(turn => turn.radians_per_sample),
    millimeters: samples * turns.sum(turn => turn.radians_per_sample * turn.reach),
  }
}

// Two parts, in the frame of the nearest part that carries both.
data Encounter { satellite: read Craft, tracks: [Track], pair: Pair }

fn Encounter.place(self, part: Size, hinges: [Size], time: Samples) -> Block {
  var placed = @satellite.shape(part)
  for hinge in hinges {
    placed = placed.moved(@satellite.panels[hinge].turned_to(@tracks[hinge].steady_angle(time)))
  }

  placed
}

fn Encounter.at(self, time: Samples) -> Moment {
  a = @place(@pair.a, @pair.above_a, time)
  b = @place(@pair.b, @pair.above_b, time)
  Moment { time, a, b, gap: block.gap(a, b) }
}

// The hinges between the parts that are turning just after this time.
fn Encounter.turns(self, time: Samples) -> List<Turn> {
  @turns_above(@pair.a, @pair.above_a, time) + @turns_above(@pair.b, @pair.above_b, time)
}

fn Encounter.turns_above(self, part: Size, hinges: [Size], time: Samples) -> List<Turn> {
  var turns = List<Turn>(), reach = @satellite.shape(part).radius()
  for index, hinge in hinges {
    if @tracks[hinge].turning_span() is some((start, end)) and start <= time < end {
      turns.push(Turn {
        line: @place(hinge, hinges[index..], time).axes[0],
        radians_per_sample: @tracks[hinge].degrees_per_sample().to_radians(),
        reach,
      })
    }

    reach += @satellite.panels[hinge].mount.at.length()
  }

  turns
}

// Parallel hinges move nothing along their line, so parts that are apart that way stay apart,
// however closely they slide past each other.
fn only_slide(from: Moment, turns: [Turn]) -> Bool {
  line = turns.first()?.line else return false
  turns.all(turn => turn.line.cross(line).length() <= block.parallel)
    and block.gap_along(from.a, from.b, line) > -depths.overlapping
}

// How far a gap can dip below the straight line between its values at two moments, if the direction
// that it's measured in changes steadily by `swing`. That's an eighth of its greatest second
// derivative, to which the points' acceleration and the swing each add a term.
fn Travel.dip(self, swing: F64) -> F64 { @millimeters * (@radians + 2 * swing) / 8 }

fn stays_parted(first: Parting, last: Parting, travel: Travel, depth_limit: F64) -> Bool {
  least = min(first.gap, last.gap) - travel.dip((last.direction - first.direction).length())

  // On the way from one unit vector to the other the direction is shorter, and so is what it
  // measures.
  least > -depth_limit * first.direction.mix(last.direction, 0.5).length()
}

// Whether the two moments are enough to rule out a graze between them.
fn is_surely_clear(from: Moment, to: Moment, travel: Travel, depth_limit: F64) -> Bool {
  if (from.gap + to.gap - travel.millimeters) / 2 > -depth_limit { return true }

  // For parts that touch, that bound only clears a travel of twice the limit at a time. A panel
  // always touches its parent, so look for a direction in which they stay apart instead.
  needed = travel.dip(0) - depth_limit
  if min(from.gap, to.gap) < needed { return false }
  for way in 0..block.parting_count {
    first = block.parting(from.a, from.b, way) else continue
    if first.gap < needed { continue }
    last = block.parting(to.a, to.b, way) else continue
    if stays_parted(first, last, travel, depth_limit) { return true }
  }

  false
}

// The same hinges have to be turning for all of the time between the two moments.
fn Encounter.grazes_between(self, from: Moment, to: Moment, turns: [Turn], limits: Depths) -> Bool {
  if min(from.gap, to.gap) < -limits.never_found { return true }
  samples = to.time - from.time
  if is_surely_clear(from, to, Travel(turns, samples), limits.always_found) { return false }
  middle = @at(from.time + samples / 2)
  @grazes_between(from, middle, turns, limits) or @grazes_between(middle, to, turns, limits)
}

// At the stated speeds.
pub fn parts_graze(satellite: Craft, tracks: [Track], a: Size, b: Size, limits: Depths) -> Bool {
  pair = Pair(satellite, a, b)
  encounter = Encounter { satellite, tracks, pair }
  starts_and_stops = pair.hinges()
    .filter_map(hinge => tracks[hinge].turning_span())
    .flat_map(((start, end)) => [start, end])

  var from = encounter.at(0)
  if from.gap < -limits.never_found { return true }

  // From each of those times to the next, every angle changes at a steady rate.
  for time in starts_and_stops.sorted_by(time => time) {
    if time == from.time { continue }
    to = encounter.at(time)
    turns = encounter.turns(from.time)
    if not only_slide(from, turns) and encounter.grazes_between(from, to, turns, limits) {
      return true
    }

    from = to
  }

  false
}

// Panels come first among the parts. Two fixtures may overlap, as an antenna's foot does the body.
pub spec fn none_at_stated_speeds(satellite: Craft, tracks: [Track], limits: Depths) -> Bool {
  every panel in 0..satellite.panels.size {
    every other in panel + 1..satellite.panels.size + satellite.fixtures.size {
      not parts_graze(satellite, tracks, panel, other, limits)
    }
  }
}

pub fn any_at_stated_speeds(satellite: Craft, tracks: [Track], limits: Depths) -> Bool {
  claim result == not none_at_stated_speeds(satellite, tracks, limits)

  for a in 0..satellite.panels.size {
    for b in a + 1..satellite.part_count() {
      if parts_graze(satellite, tracks, a, b, limits) { return true }
    }
  }

  false
}

fn parts_graze_in_speed_range(satellite: Craft, tracks: [Track], a: Size, b: Size) -> Bool {
  var allowance = Int.max_value()
  spread.examine(satellite, tracks, Pair(satellite, a, b), 0, depths.in_schedule, edit allowance)
    != :clear
}

// This is at every mix of speeds within the tolerance, which only matters in a schedule.
pub spec fn none_in_speed_range(satellite: Craft, tracks: [Track]) -> Bool {
  every panel in 0..satellite.panels.size {
    every other in panel + 1..satellite.panels.size + satellite.fixtures.size {
      not parts_graze_in_speed_range(satellite, tracks, panel, other)
    }
  }
}

pub fn any_in_speed_range(satellite: Craft, tracks: [Track]) -> Bool {
  claim result == not none_in_speed_range(satellite, tracks)

  for a in 0..satellite.panels.size {
    for b in a + 1..satellite.part_count() {
      if parts_graze_in_speed_range(satellite, tracks, a, b) { return true }
    }
  }

  false
}

// An order's moves take the same path at any speeds, so the stated ones stand for all.
pub fn any_in_order(satellite: Craft, step: Step, order: [Size]) -> Bool {
  any_at_stated_speeds(satellite, motions.one_at_a_time(satellite, step, order), depths.in_order)
}

// What "Clear" promises of a schedule: no graze at the stated speeds, or at any others in range.
pub spec fn is_safe_to_follow(satellite: Craft, tracks: [Track]) -> Bool {
  none_at_stated_speeds(satellite, tracks, depths.in_schedule)
    and (satellite.panels.all(panel => panel.pace.tolerance == 0)
      or none_in_speed_range(satellite, tracks))
}

pub fn any_in_schedule(satellite: Craft, tracks: [Track]) -> Bool {
  claim result == not is_safe_to_follow(satellite, tracks)

  any_at_stated_speeds(satellite, tracks, depths.in_schedule)
    or (satellite.panels.any(panel => panel.pace.tolerance > 0)
      and any_in_speed_range(satellite, tracks))
}
