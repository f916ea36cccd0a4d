// Small satellites for the tests of other modules.
import random
import ./block { Block, Vec, vec }
import ./craft { Craft, Fixture, Panel, Seat, Side }
import ./drafts { between }
import ./pace { Pace }
import ./sweep { Sweeper }
import ./track { Track }
import ./units { Angle, Degrees, Step, Time }

pub fn body() -> Fixture {
  Fixture { name: "body", block: Block.upright(vec(0, 0, 0), [100.0, 100.0, 100.0]) }
}

// A square panel that lies on the +x face at 0°, and is level with the top of the body at 90°.
pub fn flap(open: Angle) -> Panel {
  seat = Seat { face: Side { axis: 0, sign: 1 }, edge: Side { axis: 2, sign: 1 } }
  Panel {
    name: "flap",
    parent: none,
    mount: seat.mount(body().block),
    shape: craft.panel_shape(100, 100, 2, false),
    stowed: 0,
    open,
    cells: :front,
  }
}

fn random_side(edit rng: random.Rng, axis: Int) -> Side {
  Side { axis, sign: if rng.below(2) == 0 { 1 } else { -1 } }
}

fn random_angle(edit rng: random.Rng) -> Angle { Degrees.units(rng.below(73) * 2500) }

fn random_panel(edit rng: random.Rng, earlier: [Panel]) -> Panel {
  choice = rng.below(earlier.size + 2)
  parent: Size? = if choice < earlier.size { choice } else { none }
  face_axis = if parent is none { rng.below(2) * 2 } else { 2 }
  seat = Seat {
    face: Side { axis: face_axis, sign: 1 },
    edge: random_side(edit rng, (face_axis + 1 + rng.below(2)) % 3),
    lift: F64(rng.below(2) * 3),
    shift: between(edit rng, -20, 20),
  }

  width = between(edit rng, 20, 70)
  length = between(edit rng, 40, 110)
  Panel {
    name: "panel {earlier.size}",
    parent,
    mount: seat.mount(if parent is some(index) { earlier[index].shape } else { body().block }),
    shape: craft.panel_shape(width, length, 3, rng.below(2) == 0),
    stowed: random_angle(edit rng),
    open: random_angle(edit rng),
    cells: :front,
  }
}

pub fn unstarted_tracks(satellite: Craft, step: Step) -> List<Track> {
  satellite.panels.map(panel => panel.track(step))
}

// Tries every pair of parts, apart from two fixtures.
pub fn has_clash(satellite: Craft, tracks: [Track], sample: Int) -> Bool {
  blocks = satellite.pose(tracks, sample)
  for a in 0..satellite.panels.size {
    for b in a + 1..blocks.size {
      if block.overlap(blocks[a], blocks[b]) { return true }
    }
  }

  false
}

// A crowded satellite that's clear when it's stowed and when it's open, but maybe not in between.
pub fn random_craft(seed: u32, panel_count: Int) -> Craft {
  var rng = random.new(seed)
  tip = vec(between(edit rng, -150, 150), between(edit rng, -150, 150), 150)
  whip = Block.rod(vec(-40, 0, 50), tip, 2) else panic("the tip is above the body")
  fixtures: List<Fixture> = [body(), Fixture { name: "whip", block: whip }]
  var panels = List<Panel>()
  while panels.size < panel_count {
    larger = Craft { panels: panels + [random_panel(edit rng, panels)], fixtures }
    open = larger.panels.map(panel => Track.held(panel.open))
    if not has_clash(larger, unstarted_tracks(larger, 1), 0) and not has_clash(larger, open, 0) {
      panels = larger.panels
    }
  }

  Craft { panels, fixtures }
}

// The multiples of `direction` at which a line enters a block and leaves it, if it does.
pub fn line_crossings(from: Vec, direction: Vec, part: Block) -> (F64, F64)? {
  var first = -F64.infinity(), last = F64.infinity()
  for axis in 0..3 {
    start = (from - part.center).dot(part.axes[axis])
    rate = direction.dot(part.axes[axis])
    low = (-part.half[axis] - start) / rate
    high = (part.half[axis] - start) / rate
    first = max(first, min(low, high))
    last = min(last, max(low, high))
  }

  if first < last { (first, last) } else { none }
}

// A ray may start on a surface, and doesn't hit it by leaving it.
pub fn ray_hits(from: Vec, direction: Vec, part: Block) -> Bool {
  line_crossings(from, direction, part) is some((_, last)) and last > 1e-4
}

// A hinge that's this many hundredths as fast as the fastest.
pub type Hundredths = Int where 1 <= it <= 100

pub fn pace_of(speed: Hundredths, tolerance: pace.Tolerance = 0) -> Pace {
  Pace { speed, fastest: 100, tolerance }
}

// Often right on the sample, and otherwise some time before the next.
pub fn any_time_from(edit rng: random.Rng, step: Step, sample: Size) -> Time {
  delay = if rng.chance(0.5) { 0 } else { rng.below(Int(units.time_to_turn(step))) }
  units.time_at(step, sample) + delay
}

// The time in which the fastest hinge turns this far.
pub fn time_of(degrees: Degrees) -> Time { i128(degrees.units) * 10_000_000 }

// A flap, with a small cube at this height, halfway out along where the flap opens to.
pub fn flap_and_cube(height: F64) -> Craft {
  cube = Fixture { name: "cube", block: Block.upright(block.vec(100, 0, height), [4.0, 4.0, 4.0]) }
  Craft { panels: [flap(90)], fixtures: [body(), cube] }
}

// The flap is pressed this far into the body while it's stowed.
pub fn pressed_flap(depth: F64) -> Craft {
  var panel = flap(90)
  panel.mount.at.x -= depth
  Craft { panels: [panel], fixtures: [body()] }
}

// The flap's tip goes about this far into the corner of a bar, for a short way around this angle.
pub fn flap_and_corner(angle: F64, speed: Hundredths, depth: F64 = 0.05) -> Sweeper {
  flap = Panel { ..flap(90), shape: craft.panel_shape(100, 100, 0.01, false), pace: pace_of(speed) }

  tip = flap.shape.moved(flap.turned_to(angle))
  [right, out, front] = tip.axes
  bar = Block {
    center: tip.point(0, 1, 0) + out * (F64(2).sqrt() - depth),
    axes: [right, (out + front) / F64(2).sqrt(), (front - out) / F64(2).sqrt()],
    half: [10.0, 1.0, 1.0],
  }

  Sweeper(Craft { panels: [flap], fixtures: [body(), Fixture { name: "bar", block: bar }] })
}
