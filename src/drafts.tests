// Designs as a team would write them, and a plain model of where their parts are. The model is
// taken from README.md, and works in the body's frame, with none of the program's placements.
import json { Json }
import random
import ./block { Block, Vec, vec }
import ./units { Angle, Degrees }

pub data Antenna is Json { name: Text, from: [F64; 3], to: [F64; 3], thickness: F64 }

pub data Leaf {
  name: Text,
  parent: Text = "body",
  face: Text,
  edge: Text,
  width: F64,
  length: F64,
  thickness: F64,
  stowed: Angle,
  open: Angle,
  lift: F64 = 0,
  inset: F64 = 0,
  shift: F64 = 0,
  cells: Text = "front",
  degrees_per_second: F64? = none,
}

pub data Draft {
  name: Text = "Satellite",
  motors: Int,
  degrees_per_second: F64 = 30,
  speed_tolerance: Int = 0,
  sun: [F64; 3] = [0.0, 0.0, 1.0],
  body: [F64; 3],
  antennas: List<Antenna> = [],
  panels: List<Leaf> = [],
}

// A field that has its default is left out of the file, so the program's defaults are tried too.
Leaf is Json { omits_defaults = true }
Draft is Json { omits_defaults = true }

pub fn Draft.file(self) -> Text { json.encode(self) }

pub fn Draft.stowed(self) -> List<F64> { @panels.map(leaf => as_float(leaf.stowed)) }
pub fn Draft.open(self) -> List<F64> { @panels.map(leaf => as_float(leaf.open)) }

pub fn as_float(angle: Degrees) -> F64 { angle.text().to_float() else panic("it's a number") }

pub fn point(xyz: [F64; 3]) -> Vec { vec(xyz[0], xyz[1], xyz[2]) }

// A panel's axes point to its right, its tip and its front.
table axis_and_sign(side: Str) -> (Size, F64) {
  "+x" or "right" => (0, 1)
  "-x" or "left"  => (0, -1)
  "+y" or "tip"   => (1, 1)
  "-y" or "root"  => (1, -1)
  "+z" or "front" => (2, 1)
  else            => (2, -1)
}

fn toward(part: Block, side: Str) -> Vec {
  (axis, sign) = axis_and_sign(side)
  part.axes[axis] * sign
}

fn Leaf.placed(self, parent: Block, degrees: F64) -> Block {
  face = toward(parent, @face)
  edge = toward(parent, @edge)
  along =
    parent.axes.first_where(axis => axis.dot(face + edge).abs() < 0.5) else panic("the sides meet")
  corner = parent.center + face * parent.extent(face) + edge * parent.extent(edge)
  hinge = corner + face * @lift - edge * @inset + along * @shift

  // It lies on the face at 0°, stands straight out at 90°, and continues the face at 180°.
  turn = degrees.to_radians()
  tip = face * turn.sin() - edge * turn.cos()
  outer = face * turn.cos() + edge * turn.sin()

  // At 180°, `outer` is opposite to `face`.
  is_backward = @parent != "body" and face.dot(toward(parent, "front")) > 0.5
  front = if is_backward { -outer } else { outer }
  Block {
    center: hinge + tip * (@length / 2) + outer * (@thickness / 2),
    axes: [tip.cross(front), tip, front],
    half: [@width / 2, @length / 2, @thickness / 2],
  }
}

// The panels at these angles, and then the body and the antennas.
pub fn Draft.parts(self, angles: [F64]) -> List<Block> {
  body = Block.upright(vec(0, 0, 0), @body)
  var placed = Map<Text, Block>()
  for index, leaf in @panels {
    placed[leaf.name] = leaf.placed(placed.get(leaf.parent) else body, angles[index])
  }

  rods = @antennas.filter_map(rod => Block.rod(point(rod.from), point(rod.to), rod.thickness))
  placed.values() + [body] + rods
}

// The names of the panels that overlap another part, each with that part's.
pub fn Draft.overlaps(self, angles: [F64], depth: F64 = 0.001) -> List<(Text, Text)> {
  names = @panels.map(leaf => leaf.name) + ["body"] + @antennas.map(rod => rod.name)
  parts = @parts(angles)
  var pairs = List<(Text, Text)>()
  for a in 0..@panels.size {
    for b in a + 1..parts.size {
      if block.gap(parts[a], parts[b]) < -depth { pairs.push((names[a], names[b])) }
    }
  }

  pairs
}

pub fn between(edit rng: random.Rng, low: F64, high: F64) -> F64 {
  low + rng.float() * (high - low)
}

fn pick(edit rng: random.Rng, words: [Text]) -> Text { words[rng.below(words.size)] }

fn random_offset(edit rng: random.Rng, low: F64, high: F64) -> F64 {
  if rng.chance(0.4) { 0 } else { between(edit rng, low, high) }
}

// Most are between 0° and 180°, where a panel is clear of its parent.
fn random_angle(edit rng: random.Rng) -> Angle {
  if rng.chance(0.4) { return Degrees.units(rng.below(3) * 90_000) }
  Degrees.units(
    if rng.chance(0.8) { rng.between(0, 180_000) } else { rng.between(-360_000, 360_000) }
  )
}

pub const body_sides: List<Text> = ["+x", "+y", "+z", "-x", "-y", "-z"]
pub const panel_sides: List<Text> = ["right", "tip", "front", "left", "root", "back"]

pub fn sides_meet(a: Str, b: Str) -> Bool { axis_and_sign(a).0 != axis_and_sign(b).0 }

fn random_leaf(edit rng: random.Rng, earlier: [Leaf], scale: F64) -> Leaf {
  parent = pick(edit rng, earlier.map(leaf => leaf.name) + ["body", "body"])
  sides = if parent == "body" { body_sides } else { panel_sides }
  face = pick(edit rng, sides)
  Leaf {
    name: "p{earlier.size}",
    parent,
    face,
    edge: pick(edit rng, sides.filter(side => sides_meet(side, face))),
    width: between(edit rng, 20, 90) * scale,
    length: between(edit rng, 40, 120) * scale,
    thickness: between(edit rng, 1, 5) * scale,
    stowed: random_angle(edit rng),
    open: random_angle(edit rng),
    lift: random_offset(edit rng, -2, 8) * scale,
    inset: random_offset(edit rng, -10, 30) * scale,
    shift: random_offset(edit rng, -20, 20) * scale,
    cells: pick(edit rng, ["front", "back", "both"]),
  }
}

fn random_point(edit rng: random.Rng, low: F64, high: F64) -> [F64; 3] {
  [between(edit rng, low, high), between(edit rng, low, high), between(edit rng, low, high)]
}

fn bare_draft(edit rng: random.Rng, scale: F64) -> Draft {
  Draft {
    motors: rng.between(1, 4),
    sun: random_point(edit rng, -1, 1),
    body: random_point(edit rng, 60 * scale, 120 * scale),
    antennas: List.filled_by(rng.below(3), index => Antenna {
      name: "a{index}",
      from: random_point(edit rng, -30 * scale, 30 * scale),
      to: random_point(edit rng, -180 * scale, 180 * scale),
      thickness: between(edit rng, 1, 5) * scale,
    }),
  }
}

// A design that may use any field, side and edge, and whose parts may well overlap. At a scale of
// 1, its parts are about 100 mm long.
pub fn any_draft(seed: u32, panel_count: Int, scale: F64 = 1) -> Draft {
  var rng = random.new(seed)
  var draft = bare_draft(edit rng, scale)
  for _ in 0..panel_count {
    draft.panels.push(random_leaf(edit rng, draft.panels, scale))
  }

  draft
}

// A crowded design that's clear when it's stowed and when it's open, but maybe not in between.
pub fn crowded_draft(seed: u32, panel_count: Int) -> Draft {
  var rng = random.new(seed)
  var draft = bare_draft(edit rng, 1)
  while draft.panels.size < panel_count {
    draft.panels.push(random_leaf(edit rng, draft.panels, 1))
    is_clear = [draft.stowed(), draft.open()].all(angles => draft.overlaps(angles, 1e-6).is_empty())
    if not is_clear { _ = draft.panels.pop() }
  }

  draft
}

// A motion is given by each hinge's start. Times are in degrees: as far as a hinge turns in them.
pub fn Draft.angles_at(self, starts: [F64], time: F64) -> List<F64> {
  List.filled_by(@panels.size, hinge => {
    from = as_float(@panels[hinge].stowed)
    to = as_float(@panels[hinge].open)
    turned = max(time - starts[hinge], 0)
    if to > from { min(from + turned, to) } else { max(from - turned, to) }
  })
}

pub fn Draft.travel(self, hinge: Size) -> F64 { (@open()[hinge] - @stowed()[hinge]).abs() }

pub fn Draft.speeds(self) -> List<F64> {
  @panels.map(leaf => leaf.degrees_per_second else @degrees_per_second)
}

// The same at these speeds, with the times in seconds.
pub fn Draft.angles_after(self, starts: [F64], speeds: [F64], seconds: F64) -> List<F64> {
  @angles_at(List.filled_by(starts.size, hinge => (starts[hinge] - seconds) * speeds[hinge]), 0)
}

// The starts if each hinge waits for the one before it to be open.
pub fn Draft.in_turn(self, order: [Size]) -> List<F64> {
  var starts = List.filled(@panels.size, 0.0)
  for done, hinge in order {
    starts[hinge] = order[..done].sum(earlier => @travel(earlier))
  }

  starts
}

// The furthest that a panel goes into an antenna at any moment, to within 0.01 mm, or 0.0003 mm if
// it's about touching. It creeps ahead by less than the gap could close, if every hinge swung all
// of the panels end to end.
pub fn Draft.deepest_cut(self, starts: [F64]) -> F64 {
  speed = (F64(@panels.size) * @panels.sum(leaf => leaf.length + leaf.width)).to_radians()
  var deepest = 0.0, time = 0.0
  while @angles_at(starts, time) != @open() {
    parts = @parts(@angles_at(starts, time))
    var gap = F64.infinity()
    for panel in parts[..@panels.size] {
      for antenna in parts[@panels.size + 1..] { gap = min(gap, block.gap(panel, antenna)) }
    }

    deepest = max(deepest, -gap)
    time += (gap + deepest + min(0.0002 + deepest / 10, 0.01)) / speed
  }

  deepest
}

// Two or three long panels that are folded like an accordion, with nothing in their way. Only the
// last is thin, so it moves by several times its thickness in a step.
pub fn folded_wing(edit rng: random.Rng) -> Draft {
  count = rng.between(2, 3)
  panels = List.filled_by(count, index => Leaf {
    name: "p{index}",
    parent: if index == 0 { "body" } else { "p{index - 1}" },
    face: ["+x", "front", "back"][index],
    edge: if index == 0 { "+z" } else { "tip" },
    width: 96,
    length: between(edit rng, 250, 300) - F64(index) * 50,
    thickness: if index == count - 1 { between(edit rng, 0.3, 1) } else { 10 },
    stowed: 0,
    open: Degrees.units(rng.between(60_000, 150_000)),
  })

  Draft { motors: rng.between(2, 3), body: [100.0, 100.0, 300.0], panels }
}

// A thick bar, about parallel to the panel's tip, whose nearest corner is `depth` into that tip.
pub fn bar_at_tip(edit rng: random.Rng, panel: Block, depth: F64) -> Antenna {
  along = panel.axes[0] * 20 + point(random_point(edit rng, -1, 1))
  thickness = between(edit rng, 20, 30)
  bar = Block.rod(vec(0, 0, 0), along, thickness) else panic("it has a length")
  corner = bar.corners().min_by(corner => corner.dot(panel.axes[1])) else panic("it has eight")
  from = panel.point(0, 1, 0) - panel.axes[1] * depth - corner
  to = from + along
  Antenna { name: "bar", from: [from.x, from.y, from.z], to: [to.x, to.y, to.z], thickness }
}
