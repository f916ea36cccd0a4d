import ./design
import ./drafts
import ./specimens
import ./units { Degrees }

fn is_near(a: Vec, b: Vec) -> Bool { (a - b).length() < 1e-9 }

fn flap_at(angle: Angle) -> Block {
  satellite = Craft { panels: [specimens.flap(90)], fixtures: [specimens.body()] }
  satellite.pose([Track.held(angle)], 0)[0]
}

test "a panel lies on its face at 0°, stands out at 90°, and continues the face at 180°" {
  expect is_near(flap_at(0).center, vec(51, 0, 0)) and is_near(flap_at(0).axes[2], vec(1, 0, 0))
  expect is_near(flap_at(90).center, vec(100, 0, 51)) and is_near(flap_at(90).axes[2], vec(0, 0, 1))
  expect is_near(flap_at(180).center, vec(49, 0, 100))
}

test "a panel is clear of its parent from 0° to 180°, and no further" {
  expect not block.overlap(flap_at(Degrees.units(each(0..13) * 15_000)), specimens.body().block)
  expect block.overlap(flap_at(-1), specimens.body().block)
  expect block.overlap(flap_at(181), specimens.body().block)
}

test "a hinge is lifted, inset and shifted from its edge" {
  face = Side { axis: 1, sign: -1 }
  seat = Seat { face, edge: Side { axis: 2, sign: -1 }, lift: 1, inset: 2, shift: 3 }
  expect is_near(seat.mount(specimens.body().block).at, vec(3, -51, -48))
}

// A point in space, as measured from a block's own center along its own axes.
fn seen_from(part: Block, point: Vec) -> Vec {
  offset = point - part.center
  vec(offset.dot(part.axes[0]), offset.dot(part.axes[1]), offset.dot(part.axes[2]))
}

test "panels stay rigid, and joined at both ends of their hinges" (seed: u32, angles: [Angle; 6]) {
  satellite = specimens.random_craft(seed, 6)
  before = satellite.pose(specimens.unstarted_tracks(satellite, 1), 0)
  after = satellite.pose(angles.map(angle => Track.held(angle)), 0)
  for index, panel in satellite.panels {
    corners = panel.shape.corners()
    moved = after[index].corners()
    for i in 0..8 {
      for j in 0..i {
        expect (moved[i] - moved[j]).length().is_near((corners[i] - corners[j]).length(), 1e-9)
      }
    }

    parent = panel.parent else satellite.panels.size
    hinge_side = -panel.shape.axes[2].z
    for end in [-1.0, 1.0] {
      expect is_near(
        seen_from(after[parent], after[index].point(end, -1, hinge_side)),
        seen_from(before[parent], before[index].point(end, -1, hinge_side)),
      )
    }
  }
}

// The corners are numbered so that two differ in one bit for each axis that they're apart on.
fn expect_box(part: Block, size: [F64; 3], tolerance: F64) {
  corners = part.corners()
  for i in 0..8 {
    for j in 0..i {
      apart = [4, 2, 1].map(bit => if ((i ^ j) & bit) == 0 { 0.0 } else { 1.0 })
      distance = vec(apart[0] * size[0], apart[1] * size[1], apart[2] * size[2]).length()
      expect (corners[i] - corners[j]).length().is_near(distance, tolerance)
    }
  }
}

// This takes the sizes from the file, and the place of each hinge from the pose at 0°.
fn expect_rigid_and_joined(draft: drafts.Draft, angles: [Angle], tolerance: F64) {
  satellite = design.parse(draft.file()).satellite
  flat = satellite.pose(angles.map(_ => Track.held(0)), 0)
  turned = satellite.pose(angles.map(angle => Track.held(angle)), 0)
  for index, leaf in draft.panels {
    expect_box(turned[index], [leaf.width, leaf.length, leaf.thickness], tolerance)

    // The hinge is along the root, on the side that lies against the parent.
    parent = draft.panels.find_where(other => other.name == leaf.parent) else draft.panels.size
    hinge_side = if leaf.face == "front" { 1.0 } else { -1.0 }
    for end in [-1.0, 1.0] {
      before = seen_from(flat[parent], flat[index].point(end, -1, hinge_side))
      after = seen_from(turned[parent], turned[index].point(end, -1, hinge_side))
      expect (after - before).length() < tolerance
    }
  }
}

test "panels from a design file stay rigid and joined" (seed: u32, angles: [Angle; 8]) {
  expect_rigid_and_joined(drafts.any_draft(seed, 8), angles, 1e-9)
}

test "rounding stays far below the depth of touching, along a chain of 100 m panels" {
  var draft = drafts.any_draft(u32(each(0..3)), 300, scale: 800)
  draft.antennas = []  // At this scale they'd reach past the 100 m that a design allows.
  for index in 1..300 {
    face = index % 6
    draft.panels[index] = drafts.Leaf {
      ..draft.panels[index],
      parent: draft.panels[index - 1].name,
      face: drafts.panel_sides[face],
      edge: drafts.panel_sides[(face + 1) % 6],
    }
  }

  expect_rigid_and_joined(draft, draft.panels.map(leaf => leaf.open), 1e-6)
}
