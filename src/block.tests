import random

fn cube(x: F64, y: F64, z: F64) -> Block { Block.upright(vec(x, y, z), [10.0, 10.0, 10.0]) }

fn rod(from: Vec, to: Vec) -> Block { Block.rod(from, to, 1) else panic("the ends differ") }

test "blocks that touch don't overlap" {
  expect gap(cube(0, 0, 0), cube(13, 0, 0)) == 3
  expect not overlap(cube(0, 0, 0), cube(10, 0, 0))
  expect not overlap(cube(0, 0, 0), cube(10, 10, 10))
  expect overlap(cube(0, 0, 0), cube(9.99, 0, 0))
}

test "blocks overlap even when no corner of one is in the other" {
  sheet = Block.upright(vec(0, 0, 0), [100.0, 100.0, 0.01])
  expect overlap(sheet, rod(vec(5, 5, -50), vec(-5, 9, 50)))
  expect overlap(cube(1, 2, 3), cube(1, 2, 3))
}

test "the gap between two blocks doesn't depend on a tilt that's too slight to measure" {
  for power in -320..=-20 {
    for digit in 1..10 {
      tilt = F64(digit) * F64(10).pow(F64(power))
      leaning = rod(vec(0, 0, 0), vec(tilt, 0, 1))
      expect gap(cube(0, 105.5, 0), leaning).is_near(100, 1e-9)
    }
  }
}

expect Block.rod(vec(1, 2, 3), vec(1, 2, 3), 1) is none

fn random_block(edit rng: random.Rng) -> Block {
  from = vec(rng.float(), rng.float(), rng.float()) * 20
  to = vec(rng.float(), rng.float(), rng.float()) * 20
  block = rod(from, to)
  Block { ..block, half: [0.1 + rng.float() * 6, 0.1 + rng.float(), block.half[2]] }
}

// Trims a segment to the slab between each pair of faces, and says whether any of it is left.
fn segment_enters(from: Vec, to: Vec, block: Block) -> Bool {
  var first = 0.0, last = 1.0
  for axis in 0..3 {
    start = (from - block.center).dot(block.axes[axis])
    rate = (to - from).dot(block.axes[axis])
    low = (-block.half[axis] - start) / rate
    high = (block.half[axis] - start) / rate
    first = max(first, min(low, high))
    last = min(last, max(low, high))
  }

  first < last
}

fn chord_enters(a: Block, b: Block) -> Bool {
  corners = a.corners()
  corners.any(from => corners.any(to => from != to and segment_enters(from, to, b)))
}

test "two blocks overlap just when an edge of one enters the other" (seed: u32) {
  var rng = random.new(seed)
  for _ in 0..20 {
    a = random_block(edit rng)
    b = random_block(edit rng)
    expect (gap(a, b) < 0) == (chord_enters(a, b) or chord_enters(b, a))
    expect overlap(a, b) == (gap(a, b) < -depths.overlapping)
    expect a.corners().all(p => b.corners().all(q => (p - q).length() >= gap(a, b)))
  }
}

test "the widest parting is the gap, and each points from one block toward the other" (seed: u32) {
  var rng = random.new(seed)
  a = random_block(edit rng)
  b = random_block(edit rng)
  partings = List.filled_by(parting_count, way => parting(a, b, way)).filter_map(found => found)
  expect partings.map(found => found.gap).max() is some(widest) and widest.is_near(gap(a, b), 1e-9)
  expect partings.all(found => found.direction.dot(b.center - a.center) >= 0)
}
