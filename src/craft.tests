import ./samples

fn is_near(a: Vec, b: Vec) -> Bool { (a - b).length() < 1e-9 }

fn flap_at(angle: Angle) -> Block {
  satellite = Craft { panels: [samples.flap(90)], fixtures: [samples.body()] }
  satellite.pose([Track.held(angle)], 0)[0]
}

test "a panel lies on its face at 0°, stands out at 90°, and continues the face at 180°" {
  expect is_near(flap_at(0).center, vec(51, 0, 0)) and is_near(flap_at(0).axes[2], vec(1, 0, 0))
  expect is_near(flap_at(90).center, vec(100, 0, 51)) and is_near(flap_at(90).axes[2], vec(0, 0, 1))
  expect is_near(flap_at(180).center, vec(49, 0, 100))
}

test "a panel is clear of its parent from 0° to 180°, and no further" {
  expect not block.overlap(flap_at(Degrees.units(each(0..13) * 15_000)), samples.body().block)
  expect block.overlap(flap_at(-1), samples.body().block)
  expect block.overlap(flap_at(181), samples.body().block)
}

test "a hinge is lifted, inset and shifted from its edge" {
  face = Side { axis: 1, sign: -1 }
  seat = Seat { face, edge: Side { axis: 2, sign: -1 }, lift: 1, inset: 2, shift: 3 }
  expect is_near(seat.mount(samples.body().block).at, vec(3, -51, -48))
}

// A point in space, as measured from a block's own center along its own axes.
fn seen_from(part: Block, point: Vec) -> Vec {
  offset = point - part.center
  vec(offset.dot(part.axes[0]), offset.dot(part.axes[1]), offset.dot(part.axes[2]))
}

test "panels stay rigid, and joined at both ends of their hinges" (seed: u32, angles: [Angle; 6]) {
  satellite = samples.random_craft(seed, 6)
  before = satellite.pose(samples.stowed_tracks(satellite, 1), 0)
  after = satellite.pose(angles.map(angle => Track.held(angle)), 0)
  for index, panel in satellite.panels {
    corners = panel.shape.corners()
    moved = after[index].corners()
    for i in 0..8 {
      for j in 0..i {
        expect (moved[i] - moved[j]).length().is_near((corners[i] - corners[j]).length(), 1e-9)
      }
    }

    parent = panel.parent else satellite.panels.size
    hinge_side = -panel.shape.axes[2].z
    for end in [-1.0, 1.0] {
      expect is_near(
        seen_from(after[parent], after[index].point(end, -1, hinge_side)),
        seen_from(before[parent], before[index].point(end, -1, hinge_side)),
      )
    }
  }
}
