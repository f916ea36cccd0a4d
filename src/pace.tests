expect Pace.of(7, 30, 10) == Pace { speed: 7, fastest: 30, tolerance: 10 }
expect Pace.of(0.1, 0.3, 0) == Pace { speed: 1, fastest: 3 }
expect Pace.of(1000, 100_000, 0) == Pace { speed: 1000, fastest: 100_000 }
expect Pace.of(75.5, 75.5, 0) is some(same) and same.is_exact()
expect Pace.of(75.5, 75.5, 1) is some(same) and not same.is_exact()

test "a hinge may be exactly 100 times as fast as another, and no more" {
  for thousandths in 1..=3000 {
    slow = F64(thousandths) / 1000
    fast = F64(thousandths) / 10
    expect Pace.of(slow, fast, 0) is some(found) and found.fastest == 100 * found.speed
    expect Pace.of(slow, F64.from_bits(fast.bits() + 1), 0) is none
  }
}

test "a speed may have all of the digits that a float can hold" (speed: Speed, other: Speed) {
  slow = min(speed, other)
  fast = max(speed, other)
  if Pace.of(slow, fast, 0) is some(found) {
    expect found.share().is_near(slow / fast, 1e-15)
  } else {
    expect fast / slow > 99.999_999
  }
}

expect Pace.of(0.0019999999999999996, 0.1999, 0) is not none
expect Pace.of(0.0010000000000000002, 100_000, 0) is none
