import ./units { Lag }

// The first tick from this sample, as a hinge's start and its lag.
fn Timer.first_tick(self, step: Step, sample: Size) -> (Size, Lag) {
  units.sample_and_lag(step, @start_from(units.time_at(step, sample)))
}

test "a start that's between two ticks waits for the next, and one that's on a tick doesn't" {
  second = Timer(1, 30)
  expect second.first_tick(1, 0) == (0, 0) and second.first_tick(1, 90) == (90, 0)
  expect second.first_tick(1, 91) == (120, 0) and second.first_tick(1, 120) == (120, 0)
}

test "a tick may fall between two samples, or several may" {
  expect Timer(0.5, 25).first_tick(1, 80) == (87, 0.5)
  expect Timer(0.01, 30).first_tick(1, 100) == (100, 0.2)
  expect Timer(1, 30).first_tick(7, 1) == (4, 2)
}

test "a tick that's right on a sample is found there, though floats would miss it" {
  expect Timer(0.1, 0.3).first_tick(0.01, 21) == (21, 0)
  expect Timer(0.07, 100).first_tick(1, 7) == (7, 0)
}

test "at any speed, a start is the first tick from its sample, and is told as that tick's time" (
  period: Period,
  speed: Speed,
  step: Step,
  sample: u16,
) {
  timer = Timer(period, speed)
  (start, lag) = timer.first_tick(step, sample)
  time = timer.time_of(Track { stowed: 0, open: 90, step, start, lag })
  expect start >= sample and time.units % period.units == 0

  degrees = F64(time) * speed
  margin = 2e-10 + degrees * 1e-14
  expect degrees.is_near(F64(step * start) + F64(lag), margin)
  expect F64(time - period) * speed < F64(step * sample) + margin
}

expect Timer(0.01, 0.0010000000000000002).first_tick(1, 1) == (1, 0)
expect Timer(10, 100_000).first_tick(0.001, 1) == (1_000_000_000, 0)
expect Timer(0.5, 10).spans(1, 5) and not Timer(0.49, 10).spans(1, 5)
