// Works out exactly which parts of a face are reached by parallel rays. That gives the shadows when
// they come from the sun, and what's in view when they come from the eye.
import ./block { Block, Vec }
import ./craft { Side }

// Flat and convex.
pub type Polygon = List<Vec>

// Anything smaller than these is rounding error.
const grazing = 1e-9
const least_area = 1e-9
const least_depth = 1e-6

pub fn area(polygon: [Vec]) -> F64 {
  var total = 0.0
  for i in 2..polygon.size {
    total += (polygon[i - 1] - polygon[0]).cross(polygon[i] - polygon[0]).length() / 2
  }

  total
}

pub fn normal(part: Block, side: Side) -> Vec { part.axes[side.axis] * side.sign }

// The corners go counterclockwise, as seen from outside.
pub fn face(part: Block, side: Side) -> Polygon {
  middle = part.center + normal(part, side) * part.half[side.axis]
  u = part.axes[(side.axis + 1) % 3] * part.half[(side.axis + 1) % 3]
  v = part.axes[(side.axis + 2) % 3] * (part.half[(side.axis + 2) % 3] * side.sign)
  [middle - u - v, middle + u - v, middle + u + v, middle - u + v]
}

// The sides of a block that face a direction, of which there are at most three.
pub fn sides_facing(part: Block, direction: Vec) -> List<Side> {
  var sides = List<Side>()
  for axis in 0..3 {
    cosine = part.axes[axis].dot(direction)
    if cosine.abs() > grazing { sides.push(Side { axis, sign: cosine.sign() }) }
  }

  sides
}

data Plane { outward: Vec, offset: F64 }

fn Plane.height(self, point: Vec) -> F64 { @outward.dot(point) - @offset }

fn Plane.touching(part: Block, outward: Vec, depth: F64 = 0) -> Plane {
  Plane { outward, offset: outward.dot(part.center) + part.extent(outward) - depth }
}

// Returns the part that's below the plane, and the part that's above it.
fn Plane.cut(self, polygon: [Vec]) -> (Polygon, Polygon) {
  var below = List<Vec>(), above = List<Vec>()
  for i, point in polygon {
    next = polygon[(i + 1) % polygon.size]
    height = @height(point)
    next_height = @height(next)
    if height < 0 { below.push(point) } else { above.push(point) }
    if (height < 0) != (next_height < 0) {
      crossing = point.mix(next, height / (height - next_height))
      below.push(crossing)
      above.push(crossing)
    }
  }

  (below, above)
}

// The part of a polygon that's in a block or on its surface.
pub fn inside(polygon: [Vec], part: Block) -> Polygon {
  var kept = copy polygon
  for axis in part.axes {
    kept = Plane.touching(part, axis, -least_depth).cut(kept).0
    kept = Plane.touching(part, -axis, -least_depth).cut(kept).0
  }

  kept
}

// A block's shadow is what's below all of these: behind its lit faces, and inside its outline.
fn shadow_planes(part: Block, source: Vec) -> List<Plane> {
  var planes =
    sides_facing(part, source).map(side => Plane.touching(part, normal(part, side), least_depth))
  for axis in part.axes {
    across = axis.cross(source)
    if across.length() <= grazing { continue }
    planes.push(Plane.touching(part, across / across.length()))
    planes.push(Plane.touching(part, -across / across.length()))
  }

  planes
}

// The pieces don't overlap, and together they make up what was split.
pub data Split { reached: List<Polygon> = [], shaded: List<Polygon> = [] }

// Rays from one direction, and the shadows of all the parts.
pub type Rays { pub readonly source: Vec, shadows: List<List<Plane>> }

// `source` is a unit vector toward where the rays come from.
pub fn Rays.new(parts: [Block], source: Vec) -> Rays {
  Rays { source, shadows: parts.map(part => shadow_planes(part, source)) }
}

// A point on a lit face is reached, and one inside a part isn't.
pub fn Rays.reaches(self, point: Vec) -> Bool {
  @shadows.all(shadow => shadow.any(plane => plane.height(point) >= 0))
}

fn Split.add(edit self, piece: [Vec], shadow: [Plane]) {
  var inside = copy piece, outside = List<Polygon>()
  for plane in shadow {
    (below, above) = plane.cut(inside)
    if area(below) < least_area { return @reached.push(copy piece) }
    if area(above) >= least_area { outside.push(above) }
    inside = below
  }

  @reached.append(outside)
  @shaded.push(inside)
}

// Splits pieces of a face of the part `owner`. The face has to be toward the rays.
pub fn Rays.split(self, pieces: [Polygon], owner: Int) -> Split {
  var split = Split { reached: copy pieces }
  for part, shadow in @shadows {
    is_missed = shadow.any(plane => pieces.all(piece => piece.all(p => plane.height(p) >= 0)))
    if part == owner or is_missed { continue }
    for piece in replace(edit split.reached, []) { split.add(piece, shadow) }
  }

  split
}
