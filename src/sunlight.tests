import random
import ./craft { Cells, Fixture }
import ./design
import ./drafts
import ./specimens
import ./track { Track }

fn sun_at(x: F64, y: F64, z: F64) -> Vec { block.vec(x, y, z).normalize() else panic("it isn't 0") }

fn flap_light(cells: Cells, sun: Vec, extras: [Fixture] = []) -> Sunlight {
  satellite = Craft {
    panels: [Panel { ..specimens.flap(90), cells }],
    fixtures: [specimens.body()] + extras,
  }

  measure(satellite, satellite.pose([Track.held(90)], 0), sun)
}

test "only a side with cells counts, and only while it faces the sun" {
  expect flap_light(:front, sun_at(0, 0, 1)) == Sunlight { lit: 10_000, facing: 10_000 }
  expect flap_light(:back, sun_at(0, 0, 1)) == Sunlight {}
  expect flap_light(:front, sun_at(0, 0, -1)) == Sunlight {}
  expect flap_light(:both, sun_at(1, 0, 0)) == Sunlight {}
  expect flap_light(:front, sun_at(3, 0, 4)).facing.is_near(8000, 1e-6)
}

test "the body shades the underside, more as the sun gets lower" {
  expect flap_light(:both, sun_at(-1, 0, -4)).lit.is_near(7500, 1e-3)
  expect flap_light(:back, sun_at(-1, 0, -1)).lit.is_near(0, 1e-3)
}

test "where two shadows cross, the area is only lost once" {
  bars = [
    Fixture { name: "a", block: Block.upright(block.vec(100, 0, 70), [10.0, 300.0, 1.0]) },
    Fixture { name: "b", block: Block.upright(block.vec(100, 0, 80), [300.0, 10.0, 1.0]) },
  ]
  expect flap_light(:front, sun_at(0, 0, 1), bars).lit.is_near(90 * 90, 1e-6)
}

test "the lit area matches a count of rays" {
  for seed in 0..40 {
    var rng = random.new(seed)
    sun = sun_at(rng.float() - 0.5, rng.float() - 0.5, rng.float() - 0.5)
    satellite = specimens.random_craft(u32(seed), 6)
    parts = satellite.pose(specimens.unstarted_tracks(satellite, 1), 0)

    // The points are scattered, since a grid could line up with a shadow's edge.
    var expected = 0.0
    for part in parts[..6] {
      for _ in 0..10_000 {
        point = part.point(2 * rng.float() - 1, 2 * rng.float() - 1, 1)
        if not parts.any(other => specimens.ray_hits(point, sun, other)) {
          expected += 4 * part.half[0] * part.half[1] / 10_000
        }
      }
    }

    expect measure(satellite, parts, sun).lit.is_near(expected, panel_area(satellite) * 0.008)
  }
}

test "a design file's cells are lit as a count of rays says, whichever sides they're on" {
  set_time_limit(120s)
  for seed in 0..30 {
    var rng = random.new(seed)
    draft = drafts.crowded_draft(u32(seed), 5)
    sun = sun_at(draft.sun[0], draft.sun[1], draft.sun[2])
    parts = draft.parts(draft.open())
    var expected = Sunlight {}, whole = 0.0
    for index, leaf in draft.panels {
      area = leaf.width * leaf.length
      whole += area
      cosine = parts[index].axes[2].dot(sun)
      if leaf.cells != "both" and (leaf.cells == "front") != (cosine > 0) { continue }
      for _ in 0..10_000 {
        point = parts[index].point(2 * rng.float() - 1, 2 * rng.float() - 1, cosine.sign())
        if parts.any(other => specimens.ray_hits(point, sun, other)) { continue }
        expected.lit += area / 10_000
        expected.facing += area / 10_000 * cosine.abs()
      }
    }

    described = design.parse(draft.file())
    satellite = described.satellite
    pose = satellite.pose(satellite.panels.map(panel => Track.held(panel.open)), 0)
    light = measure(satellite, pose, described.sun)
    expect panel_area(satellite).is_near(whole, 1e-6)
    expect light.lit.is_near(expected.lit, whole * 0.008)
    expect light.facing.is_near(expected.facing, whole * 0.008)
  }
}
