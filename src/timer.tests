import ./specimens { time_of }
import ./units { Step }

// The time of the first tick from this sample.
fn Timer.first_tick(self, step: Step, sample: Size) -> Time {
  @start_from(units.time_at(step, sample))
}

test "a start that's between two ticks waits for the next, and one that's on a tick doesn't" {
  second = Timer(1, 30)
  expect second.first_tick(1, 0) == 0 and second.first_tick(1, 90) == time_of(90)
  expect second.first_tick(1, 91) == time_of(120) and second.first_tick(1, 120) == time_of(120)
}

test "a tick may fall between two samples, or several may" {
  expect Timer(0.5, 25).first_tick(1, 80) == time_of(87.5)
  expect Timer(0.01, 30).first_tick(1, 100) == time_of(100.2)
  expect Timer(1, 30).first_tick(7, 1) == time_of(30)
}

test "a tick that's right on a sample is found there, though floats would miss it" {
  expect Timer(0.1, 0.3).first_tick(0.01, 21) == time_of(0.21)
  expect Timer(0.07, 100).first_tick(1, 7) == time_of(7)
}

test "at any speed, a start is the first tick from its sample, and is told as that tick's time" (
  period: Period,
  speed: Speed,
  step: Step,
  sample: u16,
) {
  timer = Timer(period, speed)
  start = timer.first_tick(step, sample)
  seconds = timer.seconds_at(start)
  expect start >= time_of(step * sample) and seconds.units % period.units == 0

  degrees = F64(seconds) * speed
  margin = 2e-10 + degrees * 1e-14
  expect degrees.is_near(F64(start) / 1e10, margin)
  expect F64(seconds - period) * speed < F64(step * sample) + margin
}

expect Timer(0.01, 0.0010000000000000002).first_tick(1, 1) == time_of(1)
expect Timer(10, 100_000).first_tick(0.001, 1) == time_of(1_000_000)
expect Timer(0.5, 10).interval() == time_of(5) and Timer(0.49, 10).interval() == time_of(4.9)
