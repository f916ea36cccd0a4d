import random
import ./craft { Fixture }
import ./design
import ./drafts { Draft }
import ./specimens
import ./units

const limits = Depths { never_found: 0.0999, always_found: 0.1 }

// A drawn design whose hinges have their own speeds and starts, so that their moves partly overlap.
data Scene { draft: Draft, satellite: Craft, tracks: List<Track> }

fn any_scene(edit rng: random.Rng, panel_count: Int, scale: F64) -> Scene {
  draft = drafts.any_draft(u32(rng.below(1_000_000)), panel_count, scale)
  satellite = design.parse(draft.file()).satellite
  tolerance = [0, 1, 10, 50][rng.below(4)]
  var tracks = specimens.unstarted_tracks(satellite, 7)
  for edit motion in tracks {
    motion.start = units.time_at(7, rng.below(3) * rng.below(10))
    motion.pace = specimens.pace_of(rng.between(30, 100), tolerance)
  }

  Scene { draft, satellite, tracks }
}

fn finding(satellite: Craft, tracks: [Track], a: Size, b: Size) -> Finding {
  var allowance = 1_000_000
  examine(satellite, tracks, Pair(satellite, a, b), 0, limits, edit allowance)
}

fn between(edit rng: random.Rng, low: F64, high: F64) -> F64 { low + rng.float() * (high - low) }

// Often one end or the other.
fn any_share(edit rng: random.Rng) -> F64 { between(edit rng, -0.5, 1.5).clamp(0, 1) }

// The model's parts at this time, with each hinge's speed that share of the way through its range.
fn Scene.parts(self, time: F64, shares: [F64]) -> List<Block> {
  @draft.parts(List.filled_by(@tracks.size, hinge => {
    motion = @tracks[hinge]
    percent = 100 + F64(motion.pace.tolerance) * (2 * shares[hinge] - 1)
    elapsed = max(time - F64(motion.first_sample() else panic("they all start")), 0)
    turned = min(elapsed * 7 * F64(motion.pace.speed) * percent / 10_000, @draft.travel(hinge))
    F64(motion.stowed) + if motion.open > motion.stowed { turned } else { -turned }
  }))
}

// The least that `measure` is found to be, by trying many moments and speeds and then closing in.
fn Scene.least(self, edit rng: random.Rng, measure: fn([Block]) -> F64) -> F64 {
  var least = F64.infinity(), best_time = 0.0, best_shares = @tracks.map(_ => 0.5)
  for attempt in 0..1500 {
    radius = F64(0.99).powi(max(attempt - 700, 0))
    var time = 400 * rng.float().powi(3), shares = @tracks.map(_ => any_share(edit rng))
    if attempt > 700 {
      time = max(best_time + between(edit rng, -5, 5) * radius, 0)
      shares = best_shares.map(share => (share + between(edit rng, -1, 1) * radius).clamp(0, 1))
    }

    value = measure(@parts(time, shares))
    if value < least {
      least = value
      best_time = time
      best_shares = shares
    }
  }

  least
}

test "no gap in a cell is smaller than its bound, whichever link it's measured from" (seed: u32) {
  var rng = random.new(seed)
  scene = any_scene(edit rng, 6, 1)
  a = rng.below(6)
  pair = Pair(scene.satellite, a, rng.between(a + 1, 6))
  size = F64(200).pow(rng.float())
  cell = pair.hinges().map(_ => {
    first = between(edit rng, -180, 180)
    last = first + between(edit rng, -size, size)
    Range {
      first: Span { middle: first, half: size * any_share(edit rng) },
      last: Span { middle: last, half: size * any_share(edit rng) },
    }
  })

  middle = Middle(scene.satellite, pair, cell)
  var bound = -F64.infinity()
  for way in 0..block.parting_count {
    parting = block.parting(middle.a, middle.b, way) else continue
    for pivot in 0..=middle.swings.size {
      bound = max(bound, middle.least_gap(parting.direction, pivot))
    }
  }

  for _ in 0..100 {
    time = any_share(edit rng)
    var angles = scene.draft.stowed()
    for index, hinge in pair.hinges() {
      side = 2 * any_share(edit rng) - 1
      Range { first, last } = cell[index]
      angles[hinge] =
        (first.middle + side * first.half) * (1 - time) + (last.middle + side * last.half) * time
    }

    // The model's gap may be less than the distance, but not if the parts overlap.
    parts = scene.draft.parts(angles)
    expect distance(parts[pair.a], parts[pair.b]) >= bound - 1e-6
  }
}

// At least the distance between the blocks, or minus their depth if they overlap.
fn distance(a: Block, b: Block) -> F64 {
  if block.gap(a, b) <= 0 { return block.gap(a, b) }
  var from = a.center, to = b.center
  for _ in 0..30 {
    to = nearest(b, from)
    from = nearest(a, to)
  }

  (to - from).length()
}

fn nearest(part: Block, point: Vec) -> Vec {
  at = [0, 1, 2].map(
    axis => ((point - part.center).dot(part.axes[axis]) / part.half[axis]).clamp(-1, 1)
  )
  part.point(at[0], at[1], at[2])
}

test "a panel that some mix of speeds takes just over 0.1 mm into a wall is found" {
  set_time_limit(120s)
  var clear = 0
  for seed in 0..100 {
    var rng = random.new(u32(seed))
    scene = any_scene(edit rng, 4, [0.1, 1.0, 5.0][seed % 3])
    panel = rng.below(4)

    // A wall that's square to the body may be one that the panel slides along.
    slanted = block.vec(rng.normal(), rng.normal(), rng.normal())
    direction = if rng.chance(0.5) {
      slanted / slanted.length()
    } else {
      block.unit_axes[rng.below(3)]
    }

    reached = -scene.least(
      edit rng,
      parts => -parts[panel].center.dot(direction) - parts[panel].extent(direction),
    )

    findings = [0.1001, 0.0].map(depth => {
      wall = Block.rod(direction * (reached - depth), direction * (reached + 1000), 50_000)
        else panic("its ends are apart")
      walled = Craft { ..scene.satellite, fixtures: [Fixture { name: "wall", block: wall }] }
      finding(walled, scene.tracks, panel, 4)
    })

    expect findings[0] == :overlap and findings[1] != :unsettled
    if findings[1] == :clear { clear += 1 }
  }

  // One that only touches is clear. The model's search doesn't always get as far as the panel can.
  expect clear >= 90
}

test "two parts are found to overlap whenever the model has them over 0.1 mm deep" {
  set_time_limit(120s)
  var overlapping = 0, clear = 0
  for seed in 0..25 {
    var rng = random.new(u32(seed))
    scene = any_scene(edit rng, 4, 0.05)
    for a in 0..4 {
      for b in a + 1..scene.satellite.part_count() {
        least = scene.least(edit rng, parts => block.gap(parts[a], parts[b]))
        if finding(scene.satellite, scene.tracks, a, b) == :clear {
          expect least >= -0.1
          clear += 1
        } else {
          expect least < -0.05
          overlapping += 1
        }
      }
    }
  }

  // Otherwise the drawn designs would be too easy to show anything.
  expect overlapping >= 50 and clear >= 50
}

// Real designs are full of right angles, so their parts' sides often line up though they're far
// apart.
fn square_scene(edit rng: random.Rng) -> Scene {
  var scene = any_scene(edit rng, 4, 2)
  for edit leaf in scene.draft.panels {
    leaf.stowed = units.Degrees.units(rng.below(3) * 90_000)
    leaf.open = units.Degrees.units((leaf.stowed.units + rng.between(1, 2) * 90_000) % 270_000)
  }

  scene.satellite = design.parse(scene.draft.file()).satellite
  for hinge, panel in scene.satellite.panels {
    scene.tracks[hinge] = Track { ..scene.tracks[hinge], stowed: panel.stowed, open: panel.open }
  }

  scene
}

test "two parts only take long to settle if they come within 2 mm of just touching" {
  set_time_limit(120s)
  var clear = 0
  for seed in 0..600 {
    var rng = random.new(u32(seed))
    scene = square_scene(edit rng)
    for pair in sweep.Sweeper(scene.satellite).pairs {
      var allowance = 100_000
      match examine(scene.satellite, scene.tracks, pair, 0, limits, edit allowance) {
        :clear => clear += 1
        :overlap => {}
        :unsettled => {
          expect scene.least(edit rng, parts => block.gap(parts[pair.a], parts[pair.b])).abs() < 2
        }
      }
    }
  }

  // Otherwise the drawn designs would be too easy to show anything.
  expect clear >= 1000
}

test "a pair that needs more halvings than are allowed is unsettled, and not clear" {
  satellite = Craft { panels: [specimens.flap(180)], fixtures: [specimens.body()] }
  tracks = [Track { stowed: 0, open: 180, step: 1, pace: specimens.pace_of(100, 10), start: 0 }]
  var allowance = 1
  expect examine(satellite, tracks, Pair(satellite, 0, 1), 0, limits, edit allowance) == :unsettled
  expect allowance == 0 and finding(satellite, tracks, 0, 1) == :clear
}
