import ./camera { View }
import ./specimens
import ./track { Track }

// The body and an open flap, at one pixel to the millimeter, with the body's center at 0, 0.
fn drawn(view: View, sun: Vec) -> Text {
  satellite = Craft { panels: [specimens.flap(90)], fixtures: [specimens.body()] }
  parts = satellite.pose([Track.held(90)], 0)
  lens = Camera.fit(view, parts[1].corners(), vectors.vec2(0, 0), vectors.vec2(100, 100))
  draw(satellite, parts, sun, lens).into_text()
}

const above = View { azimuth: -90, elevation: 90 }

test "a face is brighter in the sun, and cells are only on the side that has them" {
  expect drawn(above, block.vec(0, 0, 1)).contains("fill='#f0ba4a'")
  expect drawn(above, block.vec(0, 0, -1)).contains("fill='#695120'")
  expect drawn(above, block.vec(0, 0, 1)).contains("url(#cells)")
  expect not drawn(View { ..above, elevation: -90 }, block.vec(0, 0, 1)).contains("url(#cells)")
}

test "the flap's edge casts a shadow on the body only when the sun is on its side" {
  expect drawn(above, block.vec(-0.6, 0, 0.8)).count("<path") == 3
  expect drawn(above, block.vec(0.6, 0, 0.8)).count("<path") == 4
}

test "the faces that are drawn cover the outline once, with nothing hidden among them" (seed: u32) {
  satellite = specimens.random_craft(seed, 5)
  parts = satellite.pose(specimens.unstarted_tracks(satellite, 1), 0)
  toward = View {}.toward()
  sight = Rays(parts, toward)
  var seen = 0.0
  for index, part in parts {
    for side in rays.sides_facing(part, toward) {
      pieces = sight.split([rays.face(part, side)], index).reached
      seen += pieces.sum(piece => rays.area(piece)) * rays.normal(part, side).dot(toward)
    }
  }

  // The outline is the shadow on a screen behind everything.
  screen = Block.rod(toward * -2000, toward * -1000, 2000) else panic("the ends differ")
  outline = sight.split([rays.face(screen, Side { axis: 2, sign: 1 })], parts.size).shaded
  expect seen.is_near(outline.sum(piece => rays.area(piece)), 0.01)
}
