// A parallel projection from the satellite's space to the page, whose y runs down.
import vectors
import extra/space
import ./block { Vec, vec }

pub type Point = vectors.Vec2<F64>

// In degrees: around z from +x toward +y, and then up toward +z.
pub data View { azimuth: F64 = -55, elevation: F64 = 28 }

// A unit vector toward the eye.
pub fn View.toward(self) -> Vec {
  around = space.direction_from_degrees(@azimuth)
  up = space.direction_from_degrees(@elevation)
  vec(around.x * up.x, around.y * up.x, up.y)
}

pub data Camera { toward: Vec, right: Vec, down: Vec, scale: F64, origin: Point }

// The camera that shows all of the points as large as it can, in a box around `middle`. The points
// mustn't all be in one line.
pub fn Camera.fit(view: View, points: [Vec], middle: Point, size: Point) -> Camera {
  around = space.direction_from_degrees(view.azimuth)
  right = vec(-around.y, around.x, 0)
  toward = view.toward()
  plain = Camera { toward, right, down: right.cross(toward), scale: 1, origin: vectors.vec2(0, 0) }

  var low = plain.project(points[0]), high = plain.project(points[0])
  for point in points {
    low = low.min(plain.project(point))
    high = high.max(plain.project(point))
  }

  scale = min(size.x / (high.x - low.x), size.y / (high.y - low.y))
  Camera { ..plain, scale, origin: middle - low.mix(high, 0.5) * scale }
}

pub fn Camera.project_offset(self, offset: Vec) -> Point {
  vectors.vec2(offset.dot(@right), offset.dot(@down)) * @scale
}

pub fn Camera.project(self, point: Vec) -> Point { @origin + @project_offset(point) }

test "z is up, y is to the right from +x, and everything fits" {
  points = [vec(0, 0, 0), vec(0, 40, 0), vec(7, 0, 10)]
  view = View { azimuth: 0, elevation: 0 }
  camera = Camera.fit(view, points, vectors.vec2(100, 100), vectors.vec2(80, 80))
  expect points.map(point => camera.project(point))
    == [vectors.vec2(60, 110), vectors.vec2(140, 110), vectors.vec2(60, 90)]
}
