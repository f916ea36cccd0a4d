// The one shape that everything is made of: a box at any orientation. Lengths are in millimeters.
import vectors
import extra/space
import ./depths

pub type Vec = vectors.Vec3<F64>

// A rigid motion, from one frame of reference to another.
pub type Placement = space.Affine<F64>

// The axes are unit vectors at right angles, and `half` is half of the size along each.
pub data Block { center: Vec, axes: [Vec; 3], half: [F64; 3] }

pub fn vec(x: F64, y: F64, z: F64) -> Vec { vectors.vec3(x, y, z) }

pub const unit_axes: [Vec; 3] = [vec(1, 0, 0), vec(0, 1, 0), vec(0, 0, 1)]

pub fn Block.upright(center: Vec, size: [F64; 3]) -> Block {
  Block { center, axes: unit_axes, half: [size[0] / 2, size[1] / 2, size[2] / 2] }
}

// Returns a rod with a square section, or none if its two ends are the same point.
pub fn Block.rod(from: Vec, to: Vec, thickness: F64) -> Block? {
  along = try (to - from).normalize()
  across = try along.unit_perpendicular()
  Block {
    center: from.mix(to, 0.5),
    axes: [across, along.cross(across), along],
    half: [thickness / 2, thickness / 2, (to - from).length() / 2],
  }
}

pub fn Block.moved(self, placement: Placement) -> Block {
  Block {
    center: placement.transform_point(@center),
    axes: [
      placement.transform_vector(@axes[0]),
      placement.transform_vector(@axes[1]),
      placement.transform_vector(@axes[2]),
    ],
    half: @half,
  }
}

// Each coordinate runs from -1 at one face to 1 at the opposite one.
pub fn Block.point(self, x: F64, y: F64, z: F64) -> Vec {
  @center + @axes[0] * (x * @half[0]) + @axes[1] * (y * @half[1]) + @axes[2] * (z * @half[2])
}

pub fn Block.corners(self) -> List<Vec> {
  var corners = List<Vec>()
  for x in [-1.0, 1.0] {
    for y in [-1.0, 1.0] {
      for z in [-1.0, 1.0] { corners.push(@point(x, y, z)) }
    }
  }

  corners
}

// How far the block extends from its center along a unit direction.
pub fn Block.extent(self, direction: Vec) -> F64 {
  @axes[0].dot(direction).abs() * @half[0]
    + @axes[1].dot(direction).abs() * @half[1]
    + @axes[2].dot(direction).abs() * @half[2]
}

// How far its furthest corner is from the origin.
pub fn Block.radius(self) -> F64 {
  @corners().map(corner => corner.length()).max() else panic("there are eight")
}

pub fn gap_along(a: Block, b: Block, direction: Vec) -> F64 {
  (b.center - a.center).dot(direction).abs() - a.extent(direction) - b.extent(direction)
}

// Edges within this many radians are parallel, and the faces' normals are enough to part them.
pub const parallel = 1e-12

// If the blocks are apart, they're at least this far apart. If they aren't, it's negative, and is
// how far one would have to move to be free. By the separating axis theorem, it's enough to look
// along each face's normal, and at right angles to each pair of edges.
pub fn gap(a: Block, b: Block) -> F64 {
  var widest = -F64.infinity()
  for axis in 0..3 {
    widest = max(widest, max(gap_along(a, b, a.axes[axis]), gap_along(a, b, b.axes[axis])))
    for other in b.axes {
      across = a.axes[axis].cross(other)
      sine = across.length()
      if sine > parallel { widest = max(widest, gap_along(a, b, across / sine)) }
    }
  }

  widest
}

// One of the directions that `gap` looks along, pointing from a toward b, and the gap that way.
pub data Parting { direction: Vec, gap: F64 }

pub const parting_count = 15

// Each `way` stands for the same face or pair of edges, wherever the blocks are. Returns none for
// edges that are parallel.
pub fn parting(a: Block, b: Block, way: Size) -> Parting? {
  require way < parting_count

  across = match way {
    0..=2 => a.axes[way]
    3..=5 => b.axes[way - 3]
    else => a.axes[way / 3 - 2].cross(b.axes[way % 3])
  }

  length = across.length()
  if length <= parallel { return none }
  direction = across / if (b.center - a.center).dot(across) < 0 { -length } else { length }
  Parting { direction, gap: gap_along(a, b, direction) }
}

pub fn overlap(a: Block, b: Block) -> Bool {
  // One of a's own axes separates most pairs, which saves trying all fifteen.
  a.axes.all(axis => gap_along(a, b, axis) < -depths.overlapping)
    and gap(a, b) < -depths.overlapping
}
