// Draws the satellite in one pose. Only the parts of faces that are in view are drawn, so panels
// that hide each other in a ring come out right, which no back-to-front order could manage.
import markup
import vectors
import ./block { Block, Vec }
import ./camera { Camera, Point }
import ./craft { Craft, Side }
import ./rays { Polygon, Rays }
import ./sunlight

// The side of one solar cell in `cell_pattern`.
const cell_size: F64 = 40

pub const cell_pattern: Html = """
  <pattern id="cells" width="40" height="40" patternUnits="userSpaceOnUse">
  <rect width="40" height="40" fill="#c9d6ee"/>
  <path d="M5 1H35L39 5V35L35 39H5L1 35V5Z" fill="#2a55c9"/>
  <path d="M14 1V39M26 1V39" stroke="#6f93ee" stroke-width="0.7"/>
  </pattern>
  """

table Material | red: F64 | green: F64 | blue: F64 {
  foil         | 240      | 186        | 74
  metal        | 236      | 240        | 246
  board        | 196      | 206        | 214
}

fn Material.color(self, brightness: F64) -> Text {
  channels = [@red, @green, @blue].map(level => (level * brightness).to_int_clamped(0, 255).hex(2))
  "#{channels.join("")}"
}

fn material(satellite: Craft, part: Int) -> Material {
  if part < satellite.panels.size {
    :board
  } else if part == satellite.panels.size {
    :foil
  } else {
    :metal
  }
}

pub fn number(value: F64, places: Int = 1) -> Text { "{value.round_to(places)}" }

pub fn coordinates(point: Point) -> Text { "{number(point.x)} {number(point.y)}" }

// The pieces go in one path, since separate ones would show seams.
fn path_data(pieces: [Polygon], place: fn(Vec) -> Point) -> Text {
  pieces.map(piece => "M{piece.map(corner => coordinates(place(corner))).join(" ")}Z").join("")
}

fn darkened(pieces: [Polygon], lens: Camera, brightness: F64) -> Html {
  if pieces.is_empty() { return "" }
  outline = path_data(pieces, point => lens.project(point))
  "<path d='{outline}' fill-opacity='{number(1 - brightness, 2)}'/>"
}

// Lays a whole number of roughly square cells on the pieces of a panel's face.
fn cells(pieces: [Polygon], lens: Camera, panel: Block, side: Side) -> Html {
  corner = panel.point(-1, -1, side.sign)
  pitch = max(min(panel.half[0], panel.half[1]), max(panel.half[0], panel.half[1]) / 12)
  across = cell_unit(panel, 0, pitch)
  along = cell_unit(panel, 1, pitch)
  outline = path_data(
    pieces,
    point => vectors.vec2(
      (point - corner).dot(across) / across.length_squared(),
      (point - corner).dot(along) / along.length_squared(),
    ),
  )

  matrix = [lens.project_offset(across), lens.project_offset(along), lens.project(corner)]
    .map(column => "{number(column.x, 4)} {number(column.y, 4)}")
    .join(" ")
  "<path d='{outline}' transform='matrix({matrix})' fill='url(#cells)'/>"
}

// The offset in space for one unit of the pattern, along one of a panel's axes.
fn cell_unit(panel: Block, axis: Int, pitch: F64) -> Vec {
  size = 2 * panel.half[axis]
  panel.axes[axis] * (size / (max((size / pitch).round(), 1) * cell_size))
}

// The parts in `alarming` are tinted red.
pub fn draw(
  satellite: Craft,
  parts: [Block],
  sun: Vec,
  lens: Camera,
  alarming: [Size] = [],
) -> Html {
  sight = Rays(parts, lens.toward)
  light = Rays(parts, sun)
  var shapes = List<Html>()
  for index, part in parts {
    for side in rays.sides_facing(part, lens.toward) {
      seen = sight.split([rays.face(part, side)], index).reached
      if seen.is_empty() { continue }

      // A soft light from the eye keeps the faces distinct on the night side.
      normal = rays.normal(part, side)
      ambient = 0.24 + 0.2 * normal.dot(lens.toward)
      brightness = ambient + (1 - ambient) * max(normal.dot(sun), 0).sqrt()
      if index < satellite.panels.size and sunlight.has_cells(satellite.panels[index], side) {
        shapes.push(cells(seen, lens, part, side))
        shapes.push(darkened(seen, lens, brightness))
      } else {
        outline = path_data(seen, point => lens.project(point))
        color = material(satellite, index).color(brightness)

        // The stroke closes the hairlines that rounding leaves between the pieces.
        shapes.push("<path d='{outline}' fill='{color}' stroke='{color}'/>")
      }

      if brightness > ambient {
        shapes.push(darkened(light.split(seen, index).shaded, lens, ambient / brightness))
      }

      if alarming.has(index) {
        outline = path_data(seen, point => lens.project(point))
        shapes.push("<path d='{outline}' fill='#ff2d3d' fill-opacity='0.55'/>")
      }
    }
  }

  "<g stroke-width='0.4' stroke-linejoin='round'>{shapes}</g>"
}
