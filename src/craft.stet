// The satellite: a tree of hinged panels on a fixed body, and where each part is at given angles.
//
// Each panel has one hinge, and they share a number. A hinge has its own frame of reference, with
// the origin at its middle, x along it, y toward the panel's tip, and z away from the face that the
// panel lies on at 0°.
import extra/space
import ./block { Block, Placement, Vec, vec }
import ./pace { Pace }
import ./track { Track }
import ./units { Angle, FineDegrees, Step }

pub table Cells | on_front: Bool | on_back: Bool {
  front         | true           | false
  back          | false          | true
  both          | true           | true
}

pub data Panel {
  name: Text,
  parent: Size?,     // None if it's hinged to the body.
  mount: Placement,  // From the hinge's frame at 0° to the frame of the parent's hinge.
  shape: Block,      // In the hinge's frame. Its axes point to the panel's right, tip and front.
  stowed: Angle,
  open: Angle,
  cells: Cells,
  pace: Pace = Pace {},
}

// The hinge's move, before it has been given a start.
pub fn Panel.track(self, step: Step) -> Track {
  Track { stowed: @stowed, open: @open, step, pace: @pace }
}

// The body or an antenna.
pub data Fixture { name: Text, block: Block }

// Parts are numbered with the panels first, and then the fixtures.
pub data Craft { panels: List<Panel>, fixtures: List<Fixture> }
  where every index, panel in panels { panel.parent is not some(parent) or parent < index },
    panels.size + fixtures.size <= 1 << 48  // A pose has to fit in a list.

// One of a block's six faces.
pub data Side { axis: Int where 0 <= it <= 2, sign: F64 }

// Where a hinge is on its parent: along the edge at which `face` meets `edge`, and then moved.
pub data Seat {
  face: Side,
  edge: Side,
  lift: F64 = 0,   // Away from the face.
  inset: F64 = 0,  // Across the face, away from the edge.
  shift: F64 = 0,  // Along the edge.
} where face.axis != edge.axis

pub fn Seat.mount(self, parent: Block) -> Placement {
  outward = parent.axes[@face.axis] * @face.sign
  across = parent.axes[@edge.axis] * -@edge.sign
  space.Affine {
    linear: space.Mat3 { x: across.cross(outward), y: across, z: outward },
    at: parent.center
      + outward * (parent.half[@face.axis] + @lift)
      + across * (@inset - parent.half[@edge.axis])
      + parent.axes[3 - @face.axis - @edge.axis] * @shift,
  }
}

// A panel's front is away from the face that it lies on at 0°, unless it `faces_in`.
pub fn panel_shape(width: F64, length: F64, thickness: F64, faces_in: Bool) -> Block {
  shape = Block.upright(vec(0, length / 2, thickness / 2), [width, length, thickness])
  if not faces_in { return shape }
  Block { ..shape, axes: [-shape.axes[0], shape.axes[1], -shape.axes[2]] }
}

// From the hinge's frame at this angle to the frame of the parent's hinge.
pub fn Panel.placement(self, angle: FineDegrees) -> Placement {
  // The hinge's middle and its line stay where they're mounted, whatever the angle.
  claim identical(result.at, @mount.at) and identical(result.linear.x, @mount.linear.x)

  @turned_to(F64(angle.units) / 1e12)
}

// The same, for an angle that may be between two samples.
pub fn Panel.turned_to(self, degrees: F64) -> Placement {
  turn = space.direction_from_degrees(degrees)
  axes = @mount.linear
  space.Affine {
    linear: space.Mat3 {
      x: axes.x,
      y: axes.y * turn.x + axes.z * turn.y,
      z: axes.z * turn.x - axes.y * turn.y,
    },
    at: @mount.at,
  }
}

pub fn Craft.part_count(self) -> Int { @panels.size + @fixtures.size }

// Whether the hinges have one speed, and no tolerance.
pub fn Craft.has_exact_speed(self) -> Bool { @panels.all(panel => panel.pace.is_exact()) }

pub fn Craft.name(self, part: Int) -> Str {
  if part < @panels.size { @panels[part].name } else { @fixtures[part - @panels.size].name }
}

// The part in its own hinge's frame, or in the body's frame if it's a fixture.
pub fn Craft.shape(self, part: Int) -> Block {
  if part < @panels.size { @panels[part].shape } else { @fixtures[part - @panels.size].block }
}

// From a hinge's frame to the body's: turned by its own angle, and then carried by its parent.
spec fn Craft.hinge_frame(self, tracks: [Track], sample: Int, hinge: Size) -> Placement {
  require hinge < @panels.size, hinge < tracks.size
  decreases hinge

  panel = @panels[hinge]
  turned = panel.placement(tracks[hinge].angle_at(sample))
  parent = panel.parent else return turned
  @hinge_frame(tracks, sample, parent).times(turned)
}

// Every part, in the body's frame.
pub fn Craft.pose(self, tracks: [Track], sample: Int) -> List<Block> {
  require tracks.size == @panels.size

  claim never panics
  claim terminates
  claim result.size == @panels.size + @fixtures.size

  // A panel moves as one piece with its hinge, and keeps its size.
  claim every hinge, panel in @panels {
    identical(result[hinge], panel.shape.moved(@hinge_frame(tracks, sample, hinge)))
  }

  claim every hinge, panel in @panels { identical(result[hinge].half, panel.shape.half) }
  claim every index, fixture in @fixtures { identical(result[@panels.size + index], fixture.block) }

  var placements = List<Placement>(), blocks = List<Block>()
  for hinge, panel in @panels {
    invariant placements.size == hinge and blocks.size == hinge
    invariant every done in 0..hinge {
      identical(placements[done], @hinge_frame(tracks, sample, done))
    }

    invariant every done in 0..hinge {
      identical(blocks[done], @panels[done].shape.moved(placements[done]))
    }

    local = panel.placement(tracks[hinge].angle_at(sample))
    placement = if panel.parent is some(parent) { placements[parent].times(local) } else { local }
    placements.push(placement)
    blocks.push(panel.shape.moved(placement))
  }

  for fixture in @fixtures { blocks.push(fixture.block) }

  blocks
}

// A pose depends on nothing but the angles.
pub proof fn same_angles_same_pose(satellite: Craft, tracks: [Track], sample: Int, other: Int) {
  require tracks.size == satellite.panels.size
  require every motion in tracks { motion.angle_at(sample) == motion.angle_at(other) }

  claim identical(satellite.pose(tracks, sample), satellite.pose(tracks, other))

  prove every hinge in 0..tracks.size {
    identical(
      satellite.hinge_frame(tracks, sample, hinge),
      satellite.hinge_frame(tracks, other, hinge),
    )
  } by {
    same_frame(satellite, tracks, sample, other, hinge)
  }
}

proof fn same_frame(satellite: Craft, tracks: [Track], sample: Int, other: Int, hinge: Size) {
  require hinge < tracks.size, tracks.size == satellite.panels.size
  require every motion in tracks { motion.angle_at(sample) == motion.angle_at(other) }

  claim identical(
    satellite.hinge_frame(tracks, sample, hinge),
    satellite.hinge_frame(tracks, other, hinge),
  )
  decreases hinge

  if satellite.panels[hinge].parent is some(parent) {
    same_frame(satellite, tracks, sample, other, parent)
  }
}
