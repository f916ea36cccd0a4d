// Points out a clash: where it is, and where to look from to see it.
import markup
import ./block { Block, Vec }
import ./camera { Camera, View }
import ./craft { Side }
import ./rays { Rays }
import ./scene { number }
import ./sweep { Clash }

// The corners of what's inside `other`, of each of a part's faces.
fn corners_inside(part: Block, other: Block) -> List<Vec> {
  var corners = List<Vec>()
  for axis in 0..3 {
    for sign in [-1.0, 1.0] {
      corners += rays.inside(rays.face(part, Side { axis, sign }), other)
    }
  }

  corners
}

// The corners of the space that's in both blocks.
fn shared_corners(a: Block, b: Block) -> List<Vec> { corners_inside(a, b) + corners_inside(b, a) }

// A point that's in both blocks, which have to overlap.
fn contact_point(a: Block, b: Block) -> Vec {
  corners = shared_corners(a, b)
  if corners.is_empty() { panic("the parts of a clash overlap") }
  var total = block.vec(0, 0, 0)
  for corner in corners { total += corner }
  total / F64(corners.size)
}

fn area_in_view(sight: Rays, parts: [Block], index: Int) -> F64 {
  var total = 0.0
  for side in rays.sides_facing(parts[index], sight.source) {
    seen = sight.split([rays.face(parts[index], side)], index).reached
    total += seen.sum(piece => rays.area(piece)) * rays.normal(parts[index], side).dot(sight.source)
  }

  total
}

// Four from above and four from below, with the usual one first.
fn views_around() -> List<View> {
  usual = View {}
  [usual.elevation, -usual.elevation].flat_map(
    elevation => [0.0, 90.0, -90.0, 180.0].map(turn => View {
      azimuth: usual.azimuth + turn,
      elevation,
    })
  )
}

// Of the views that show where the parts meet, the first that shows both about as well as any. If
// that place is buried, it's of all the views.
pub fn best_view(parts: [Block], clash: Clash) -> View {
  contact = shared_corners(parts[clash.a], parts[clash.b])
  var views = views_around().filter(view => {
    sight = Rays(parts, view.toward())
    contact.any(corner => sight.reaches(corner))
  })

  if views.is_empty() { views = views_around() }
  var best = views[0], best_score = 0.0
  for view in views {
    sight = Rays(parts, view.toward())
    score = area_in_view(sight, parts, clash.a) * area_in_view(sight, parts, clash.b)
    if score > 2 * best_score {
      best = view
      best_score = score
    }
  }

  best
}

// It's drawn over everything, so it marks the place even if something is in front.
pub fn ring(parts: [Block], clash: Clash, lens: Camera) -> Html {
  center = lens.project(contact_point(parts[clash.a], parts[clash.b]))
  """
    <g transform='translate({number(center.x)} {number(center.y)})' fill='none' stroke='#fff'>
    <circle r='17' stroke-width='2.5'/><circle r='26' stroke-width='6' opacity='0.25'/></g>
    """
}
