import random
import ./design
import ./drafts { between }
import ./rehearsal { Rehearsal }
import ./specimens
import ./units

const limits = Depths { never_found: 0.0999, always_found: 0.1 }

fn finding(satellite: Craft, tracks: [Track], a: Size, b: Size) -> Finding {
  var allowance = 1_000_000
  examine(satellite, tracks, Pair(satellite, a, b), 0, limits, edit allowance)
}

// Often one end or the other.
fn any_share(edit rng: random.Rng) -> F64 { between(edit rng, -0.5, 1.5).clamp(0, 1) }

// The least that `measure` is found to be, by trying many moments and speeds and then closing in.
fn Rehearsal.least(self, edit rng: random.Rng, measure: fn([Block]) -> F64) -> F64 {
  var least = F64.infinity(), best_time = 0.0, best_shares = @tracks.map(_ => 0.5)
  for attempt in 0..1500 {
    radius = F64(0.99).powi(max(attempt - 700, 0))
    var time = 400 * rng.float().powi(3), shares = @tracks.map(_ => any_share(edit rng))
    if attempt > 700 {
      time = max(best_time + between(edit rng, -5, 5) * radius, 0)
      shares = best_shares.map(share => (share + between(edit rng, -1, 1) * radius).clamp(0, 1))
    }

    value = measure(@parts(time, shares))
    if value < least {
      least = value
      best_time = time
      best_shares = shares
    }
  }

  least
}

test "no gap in a cell is smaller than its bound, whichever link it's measured from" (seed: u32) {
  var rng = random.new(seed)
  drawn = rehearsal.at_any_speeds(edit rng, 6, 1)
  a = rng.below(6)
  pair = Pair(drawn.satellite, a, rng.between(a + 1, 6))
  size = F64(200).pow(rng.float())
  cell = pair.hinges().map(_ => {
    first = between(edit rng, -180, 180)
    last = first + between(edit rng, -size, size)
    Range {
      first: Span { middle: first, half: size * any_share(edit rng) },
      last: Span { middle: last, half: size * any_share(edit rng) },
    }
  })

  middle = Middle(drawn.satellite, pair, cell)
  var bound = -F64.infinity()
  for way in 0..block.parting_count {
    parting = block.parting(middle.a, middle.b, way) else continue
    for pivot in 0..=middle.swings.size {
      bound = max(bound, middle.least_gap(parting.direction, pivot))
    }
  }

  for _ in 0..100 {
    time = any_share(edit rng)
    var angles = drawn.draft.stowed()
    for index, hinge in pair.hinges() {
      side = 2 * any_share(edit rng) - 1
      Range { first, last } = cell[index]
      angles[hinge] =
        (first.middle + side * first.half) * (1 - time) + (last.middle + side * last.half) * time
    }

    // The model's gap may be less than the distance, but not if the parts overlap.
    parts = drawn.draft.parts(angles)
    expect distance(parts[pair.a], parts[pair.b]) >= bound - 1e-6
  }
}

// At least the distance between the blocks, or minus their depth if they overlap.
fn distance(a: Block, b: Block) -> F64 {
  if block.gap(a, b) <= 0 { return block.gap(a, b) }
  var from = a.center, to = b.center
  for _ in 0..30 {
    to = nearest(b, from)
    from = nearest(a, to)
  }

  (to - from).length()
}

fn nearest(part: Block, point: Vec) -> Vec {
  at = [0, 1, 2].map(
    axis => ((point - part.center).dot(part.axes[axis]) / part.half[axis]).clamp(-1, 1)
  )
  part.point(at[0], at[1], at[2])
}

test "a panel that some mix of speeds takes just over 0.1 mm into a wall is found" {
  set_time_limit(120s)
  var clear = 0
  for seed in 0..100 {
    var rng = random.new(u32(seed))
    drawn = rehearsal.at_any_speeds(edit rng, 4, [0.1, 1.0, 5.0][seed % 3])
    panel = rng.below(4)
    direction = rehearsal.any_wall_direction(edit rng)
    reached = -drawn.least(
      edit rng,
      parts => -parts[panel].center.dot(direction) - parts[panel].extent(direction),
    )

    findings = [0.1001, 0.0].map(depth => {
      finding(drawn.walled(direction, reached - depth), drawn.tracks, panel, 4)
    })

    expect findings[0] == :overlap and findings[1] != :unsettled
    if findings[1] == :clear { clear += 1 }
  }

  // One that only touches is clear. The model's search doesn't always get as far as the panel can.
  expect clear >= 90
}

test "two parts are found to overlap whenever the model has them over 0.1 mm deep" {
  set_time_limit(120s)
  var overlapping = 0, clear = 0
  for seed in 0..25 {
    var rng = random.new(u32(seed))
    drawn = rehearsal.at_any_speeds(edit rng, 4, 0.05)
    for a in 0..4 {
      for b in a + 1..drawn.satellite.part_count() {
        least = drawn.least(edit rng, parts => block.gap(parts[a], parts[b]))
        if finding(drawn.satellite, drawn.tracks, a, b) == :clear {
          expect least >= -0.1
          clear += 1
        } else {
          expect least < -0.05
          overlapping += 1
        }
      }
    }
  }

  // Otherwise the drawn designs would be too easy to show anything.
  expect overlapping >= 50 and clear >= 50
}

// Real designs are full of right angles, so their parts' sides often line up though they're far
// apart.
fn square_rehearsal(edit rng: random.Rng) -> Rehearsal {
  var drawn = rehearsal.at_any_speeds(edit rng, 4, 2)
  for edit leaf in drawn.draft.panels {
    leaf.stowed = units.Degrees.units(rng.below(3) * 90_000)
    leaf.open = units.Degrees.units((leaf.stowed.units + rng.between(1, 2) * 90_000) % 270_000)
  }

  drawn.satellite = design.parse(drawn.draft.file()).satellite
  for hinge, panel in drawn.satellite.panels {
    drawn.tracks[hinge] = Track { ..drawn.tracks[hinge], stowed: panel.stowed, open: panel.open }
  }

  drawn
}

test "two parts only take long to settle if they come within 2 mm of just touching" {
  set_time_limit(120s)
  var clear = 0
  for seed in 0..600 {
    var rng = random.new(u32(seed))
    drawn = square_rehearsal(edit rng)
    for pair in sweep.Sweeper(drawn.satellite).pairs {
      var allowance = 100_000
      match examine(drawn.satellite, drawn.tracks, pair, 0, limits, edit allowance) {
        :clear => clear += 1
        :overlap => {}
        :unsettled => {
          expect drawn.least(edit rng, parts => block.gap(parts[pair.a], parts[pair.b])).abs() < 2
        }
      }
    }
  }

  // Otherwise the drawn designs would be too easy to show anything.
  expect clear >= 1000
}

test "a pair that needs more halvings than are allowed is unsettled, and not clear" {
  satellite = Craft { panels: [specimens.flap(180)], fixtures: [specimens.body()] }
  tracks = [Track { stowed: 0, open: 180, step: 1, pace: specimens.pace_of(100, 10), start: 0 }]
  var allowance = 1
  expect examine(satellite, tracks, Pair(satellite, 0, 1), 0, limits, edit allowance) == :unsettled
  expect allowance == 0 and finding(satellite, tracks, 0, 1) == :clear
}
