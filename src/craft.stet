// The satellite: a tree of hinged panels on a fixed body, and where each part is at given angles.
//
// Each panel has one hinge, and they share a number. A hinge has its own frame of reference, with
// the origin at its middle, x along it, y toward the panel's tip, and z away from the face that the
// panel lies on at 0°.
import extra/space
import ./block { Block, Placement, Vec, vec }
import ./track { Angle, Degrees, Track }

pub table Cells | on_front: Bool | on_back: Bool {
  front         | true           | false
  back          | false          | true
  both          | true           | true
}

pub data Panel {
  name: Text,
  parent: Size?,     // None if it's hinged to the body.
  mount: Placement,  // From the hinge's frame at 0° to the frame of the parent's hinge.
  shape: Block,      // In the hinge's frame. Its axes point to the panel's right, tip and front.
  stowed: Angle,
  open: Angle,
  cells: Cells,
}

// The body or an antenna.
pub data Fixture { name: Text, block: Block }

// Parts are numbered with the panels first, and then the fixtures.
pub data Craft { panels: List<Panel>, fixtures: List<Fixture> }
  where every index, panel in panels { panel.parent is not some(parent) or parent < index }

// One of a block's six faces.
pub data Side { axis: Int where 0 <= it <= 2, sign: F64 }

// Where a hinge is on its parent: along the edge at which `face` meets `edge`, and then moved.
pub data Seat {
  face: Side,
  edge: Side,
  lift: F64 = 0,   // Away from the face.
  inset: F64 = 0,  // Across the face, away from the edge.
  shift: F64 = 0,  // Along the edge.
} where face.axis != edge.axis

pub fn Seat.mount(self, parent: Block) -> Placement {
  outward = parent.axes[@face.axis] * @face.sign
  across = parent.axes[@edge.axis] * -@edge.sign
  space.Affine {
    linear: space.Mat3 { x: across.cross(outward), y: across, z: outward },
    at: parent.center
      + outward * (parent.half[@face.axis] + @lift)
      + across * (@inset - parent.half[@edge.axis])
      + parent.axes[3 - @face.axis - @edge.axis] * @shift,
  }
}

// A panel's front is away from the face that it lies on at 0°, unless it `faces_in`.
pub fn panel_shape(width: F64, length: F64, thickness: F64, faces_in: Bool) -> Block {
  shape = Block.upright(vec(0, length / 2, thickness / 2), [width, length, thickness])
  if not faces_in { return shape }
  Block { ..shape, axes: [-shape.axes[0], shape.axes[1], -shape.axes[2]] }
}

// From the hinge's frame at this angle to the frame of the parent's hinge.
pub fn Panel.placement(self, angle: Degrees) -> Placement {
  turn = space.direction_from_degrees(track.as_float(angle))
  axes = @mount.linear
  space.Affine {
    linear: space.Mat3 {
      x: axes.x,
      y: axes.y * turn.x + axes.z * turn.y,
      z: axes.z * turn.x - axes.y * turn.y,
    },
    at: @mount.at,
  }
}

pub fn Craft.part_count(self) -> Int { @panels.size + @fixtures.size }

pub fn Craft.name(self, part: Int) -> Str {
  if part < @panels.size { @panels[part].name } else { @fixtures[part - @panels.size].name }
}

// The part in its own hinge's frame, or in the body's frame if it's a fixture.
pub fn Craft.shape(self, part: Int) -> Block {
  if part < @panels.size { @panels[part].shape } else { @fixtures[part - @panels.size].block }
}

// Every part, in the body's frame.
pub fn Craft.pose(self, tracks: [Track], tick: Int) -> List<Block> {
  claim result.size == @panels.size + @fixtures.size

  var placements = List<Placement>(), blocks = List<Block>()
  for hinge, panel in @panels {
    local = panel.placement(tracks[hinge].angle_at(tick))
    placement = if panel.parent is some(parent) { placements[parent].times(local) } else { local }
    placements.push(placement)
    blocks.push(panel.shape.moved(placement))
  }

  for fixture in @fixtures { blocks.push(fixture.block) }

  blocks
}
