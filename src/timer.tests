import ./track { Lag }

// The first beat from this tick, as a hinge's start and its lag.
fn Timer.first_beat(self, step: Step, tick: Size) -> (Size, Lag) {
  track.tick_and_lag(step, @start_from(track.time_at(step, tick)))
}

test "a start that's between two beats waits for the next, and one that's on a beat doesn't" {
  second = Timer(1, 30)
  expect second.first_beat(1, 0) == (0, 0) and second.first_beat(1, 90) == (90, 0)
  expect second.first_beat(1, 91) == (120, 0) and second.first_beat(1, 120) == (120, 0)
}

test "a beat may fall between two ticks, or several may" {
  expect Timer(0.5, 25).first_beat(1, 80) == (87, 0.5)
  expect Timer(0.01, 30).first_beat(1, 100) == (100, 0.2)
  expect Timer(1, 30).first_beat(7, 1) == (4, 2)
}

test "a beat that's right on a tick is found there, though floats would miss it" {
  expect Timer(0.1, 0.3).first_beat(0.01, 21) == (21, 0)
  expect Timer(0.07, 100).first_beat(1, 7) == (7, 0)
}

test "at any speed, a start is the first beat from its tick, and is told as that beat's time" (
  period: Period,
  speed: Speed,
  step: Step,
  tick: u16,
) {
  timer = Timer(period, speed)
  (start, lag) = timer.first_beat(step, tick)
  time = timer.time_of(Track { stowed: 0, open: 90, step, start, lag })
  expect start >= tick and time.units % period.units == 0

  degrees = F64(time) * speed
  margin = 2e-10 + degrees * 1e-14
  expect degrees.is_near(F64(step * start) + F64(lag), margin)
  expect F64(time - period) * speed < F64(step * tick) + margin
}

expect Timer(0.01, 0.0010000000000000002).first_beat(1, 1) == (1, 0)
expect Timer(10, 100_000).first_beat(0.001, 1) == (1_000_000_000, 0)
expect Timer(0.5, 10).spans(1, 5) and not Timer(0.49, 10).spans(1, 5)
