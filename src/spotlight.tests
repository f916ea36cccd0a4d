import ./block { vec }
import ./design
import ./drafts
import ./film { Film }
import ./plan
import ./specimens
import ./sweep { Sweeper }

fn cube(center: Vec, size: F64) -> Block { Block.upright(center, [size, size, size]) }

test "the contact is in both parts, however they overlap" {
  large = cube(vec(0, 0, 0), 10)
  other = each(
    large,
    cube(vec(1, 2, 3), 1),
    cube(vec(9.999, 3, 0), 10),
    Block.upright(vec(4, 4, 30), [0.1, 0.1, 100.0]),
  )
  speck = cube(contact_point(large, other), 0)
  expect block.gap(speck, large) <= 0 and block.gap(speck, other) <= 0
}

test "the view moves below a roof that hides the clash, and otherwise stays" {
  parts = [cube(vec(0, 0, 0), 10), cube(vec(9, 0, 0), 10)]
  roof = Block.upright(vec(0, 0, 10), [500.0, 500.0, 1.0])
  clash = Clash { sample: 0, a: 0, b: 1 }
  expect best_view(parts, clash) == View {}
  expect best_view(parts + [roof], clash).elevation < 0
}

test "the view moves when a small part hides the contact, though both parts show around it" {
  rods = [
    Block.upright(vec(0, 0, 0), [400.0, 4.0, 4.0]),
    Block.upright(vec(0, 0, 3), [4.0, 400.0, 4.0]),
  ]
  shield = cube(View {}.toward() * 60, 30)
  clash = Clash { sample: 0, a: 0, b: 1 }
  expect best_view(rods, clash) == View {}
  expect best_view(rods + [shield], clash) != View {}
}

// The ends of the stretches of one block's edges that are in another, or flush with its surface.
fn contact_ends(part: Block, other: Block) -> List<Vec> {
  padded = Block {
    ..other,
    half: [other.half[0] + 1e-6, other.half[1] + 1e-6, other.half[2] + 1e-6],
  }

  corners = part.corners()
  var points = List<Vec>()
  for index, from in corners {
    for bit in [1, 2, 4].filter(bit => (index & bit) == 0) {
      edge = corners[index + bit] - from
      (first, last) = specimens.line_crossings(from, edge, padded) else continue
      if first < 1 and last > 0 {
        points += [from + edge * max(first, 0), from + edge * min(last, 1)]
      }
    }
  }

  points
}

fn can_see_contact(parts: [Block], clash: Clash, view: View) -> Bool {
  points =
    contact_ends(parts[clash.a], parts[clash.b]) + contact_ends(parts[clash.b], parts[clash.a])
  points.any(point => not parts.any(part => specimens.ray_hits(point, view.toward(), part)))
}

test "the place where two parts meet is in view, if it is from any side" {
  set_time_limit(120s)
  sides = [-55.0, 35.0, 125.0, 215.0].flat_map(azimuth => [
    View { azimuth, elevation: 28 },
    View { azimuth, elevation: -28 },
  ])
  var hidden_at_first = 0
  for seed in 0..300 {
    // Some clash while they move, and the others overlap at rest.
    draft = if seed < 200 {
      drafts.crowded_draft(u32(seed), 6)
    } else {
      drafts.any_draft(u32(seed), 6)
    }

    satellite = design.parse(draft.file()).satellite
    shown = Film(satellite, 1, plan.plan(Sweeper(satellite), 1, 1))
    clash = shown.clash else continue
    parts = satellite.pose(shown.tracks, shown.last_sample)
    if not sides.any(view => can_see_contact(parts, clash, view)) { continue }
    expect can_see_contact(parts, clash, best_view(parts, clash))
    if not can_see_contact(parts, clash, View {}) { hidden_at_first += 1 }
  }

  // Otherwise the drawn designs would be too easy to show anything.
  expect hidden_at_first >= 20
}
