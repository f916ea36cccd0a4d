import ./pace { Tolerance }
import ./specimens { Hundredths }

test "a hinge waits, turns a step at a time, and stops exactly at its open angle" {
  track = Track { stowed: 10, open: -12.5, step: 10, start: 2 }
  angles: List<FineDegrees> = [10, 10, 10, 0, -10, -12.5, -12.5]
  expect List.filled_by(7, sample => track.angle_at(sample)) == angles
  expect track.end() == 5
  expect not track.is_moving(1) and track.is_moving(2) and track.is_moving(4)
  expect not track.is_moving(5)
}

test "a hinge that isn't started, or has nowhere to go, never moves" (sample: Size) {
  waiting = Track { stowed: 0, open: 90, step: 1 }
  expect waiting.angle_at(sample) == 0 and not waiting.is_moving(sample)
  fixed = Track { ..Track.held(45), start: 0 }
  expect fixed.angle_at(sample) == 45 and not fixed.is_moving(sample)
}

test "a steady hinge is at its sampled angle at every sample" (motion: Track, samples: u16) {
  early = Track { ..motion, start: motion.start.map(start => start % 100) }
  expect early.steady_angle(F64(samples)).is_near(F64(early.angle_at(samples)), 1e-9)
}

test "a hinge takes a short last step at full speed, and is open before the next sample" {
  motion = Track { stowed: 10, open: 5, step: 2, start: 3 }
  expect motion.turning_time() == (3.0, 5.5)
  expect [2.5, 3.5, 5.25, 5.75].map(time => motion.steady_angle(time)) == [10.0, 9.0, 5.5, 5.0]
}

test "a slower hinge turns by its share of a step, and holds its motor until it's surely open" {
  motion = Track { stowed: 0, open: 1, step: 1, pace: specimens.pace_of(40, 50), start: 1 }
  angles: List<FineDegrees> = [0, 0, 0.4, 0.8, 1, 1]
  expect List.filled_by(6, sample => motion.angle_at(sample)) == angles
  expect motion.is_turning(3) and not motion.is_turning(4)
  expect motion.end() == 6 and motion.is_moving(5) and not motion.is_moving(6)
}

test "a move that's open right on a sample ends there" {
  third = Pace.of(0.1, 0.3, 10) else panic("they're close enough")
  expect Track { stowed: 0, open: 90, step: 0.1, pace: third }.duration() == 3000
  expect Track { stowed: 0, open: 90.001, step: 0.1, pace: third }.duration() == 3001
}

test "a hinge is open by its end at its slowest, and not a sample before, wherever it starts" (
  motion: Track,
  speed: Hundredths,
  tolerance: Tolerance,
) {
  paced = Track { ..motion, pace: specimens.pace_of(speed, tolerance), start: 0 }
  slowest = i128(speed * (100 - tolerance))
  per_sample = slowest * motion.step.units * 10_000_000
  (samples, lag) = units.sample_and_lag(motion.step, paced.end_time())
  travel = i128((motion.open - motion.stowed).abs().units) * 10_000_000 * 10_000
  expect lag == motion.lag and per_sample * (samples - 1) < travel <= per_sample * samples
  expect time_at(motion.step, paced.end() - 1)
    < paced.end_time()
    <= time_at(motion.step, paced.end())
}

test "a hinge that starts between two samples turns at the same speed, and for as long" {
  motion = Track { stowed: 10, open: 4, step: 2, start: 1, lag: 0.5 }
  angles: List<FineDegrees> = [10, 10, 8.5, 6.5, 4.5, 4, 4]
  expect List.filled_by(7, sample => motion.angle_at(sample)) == angles
  expect motion.turning_time() == (1.25, 4.25) and motion.end() == 5 and motion.duration() == 3
  expect not motion.is_moving(0) and motion.is_moving(1) and motion.is_moving(4)
  expect Track { ..motion, open: 4.5 }.end_time() == time_at(2, 4, 0.5)
  times = [time_at(2, 1, 0.4), time_at(2, 1, 0.5), time_at(2, 4, 0.4), time_at(2, 4, 0.5)]
  expect times.map(time => motion.has_motor(time)) == [false, true, true, false]
}
