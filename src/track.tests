import random
import ./pace { Tolerance }
import ./specimens { Hundredths, time_of }

test "a hinge waits, turns a step at a time, and stops exactly at its open angle" {
  motion = Track { stowed: 10, open: -12.5, step: 10, start: time_of(20) }
  angles: List<FineDegrees> = [10, 10, 10, 0, -10, -12.5, -12.5]
  expect List.filled_by(7, sample => motion.angle_at(sample)) == angles
  expect motion.first_sample() == 2 and motion.last_sample() == 5
  expect [1, 2, 4, 5].map(sample => motion.holds_motor(time_at(10, sample)))
    == [false, true, true, false]
}

test "a hinge that isn't started, or has nowhere to go, never moves" (sample: Size) {
  waiting = Track { stowed: 0, open: 90, step: 1 }
  expect waiting.angle_at(sample) == 0 and not waiting.holds_motor(time_at(1, sample))
  fixed = Track { ..Track.held(45), start: 0 }
  expect fixed.angle_at(sample) == 45 and not fixed.holds_motor(time_at(1, sample))
}

test "a steady hinge is at its sampled angle at every sample" (motion: Track, sample: u16) {
  early = Track { ..motion, start: motion.start.map(start => start % time_at(motion.step, 100)) }
  expect early.steady_angle(F64(sample)).is_near(F64(early.angle_at(sample)), 1e-9)
}

test "a hinge takes a short last step at full speed, and is open before the next sample" {
  motion = Track { stowed: 10, open: 5, step: 2, start: time_of(6) }
  expect motion.turning_span() == (3.0, 5.5)
  expect [2.5, 3.5, 5.25, 5.75].map(time => motion.steady_angle(time)) == [10.0, 9.0, 5.5, 5.0]
}

test "a slower hinge turns by its share of a step, and holds its motor until it's surely open" {
  motion = Track { stowed: 0, open: 1, step: 1, pace: specimens.pace_of(40, 50), start: time_of(1) }
  angles: List<FineDegrees> = [0, 0, 0.4, 0.8, 1, 1]
  expect List.filled_by(6, sample => motion.angle_at(sample)) == angles
  expect motion.angle_changes_after(3) and not motion.angle_changes_after(4)
  expect motion.is_turning(time_of(3.5) - 1) and not motion.is_turning(time_of(3.5))
  expect motion.last_sample() == 6
  expect motion.holds_motor(time_of(5)) and not motion.holds_motor(time_of(6))
}

test "a move that's open right on a sample ends there" {
  third = Pace.of(0.1, 0.3, 10) else panic("they're close enough")
  expect Track { stowed: 0, open: 90, step: 0.1, pace: third }.duration_in_samples() == 3000
  expect Track { stowed: 0, open: 90.001, step: 0.1, pace: third }.duration_in_samples() == 3001
}

test "a hinge is open by its end at its slowest, and not a sample before, wherever it starts" (
  motion: Track,
  speed: Hundredths,
  tolerance: Tolerance,
  seed: u32,
) {
  var rng = random.new(seed)
  start = specimens.any_time_from(edit rng, motion.step, 0)
  paced = Track { ..motion, pace: specimens.pace_of(speed, tolerance), start }
  one_sample = time_of(motion.step)
  expect (paced.end() - start) % one_sample == 0

  samples = (paced.end() - start) / one_sample
  per_sample = one_sample * speed * (100 - tolerance)
  travel = time_of((motion.open - motion.stowed).abs()) * 10_000
  expect per_sample * (samples - 1) < travel <= per_sample * samples
  expect one_sample * (paced.last_sample() - 1) < paced.end() <= one_sample * paced.last_sample()
}

test "a hinge that starts between two samples turns at the same speed, and for as long" {
  motion = Track { stowed: 10, open: 4, step: 2, start: time_of(2.5) }
  angles: List<FineDegrees> = [10, 10, 8.5, 6.5, 4.5, 4, 4]
  expect List.filled_by(7, sample => motion.angle_at(sample)) == angles
  expect motion.turning_span() == (1.25, 4.25) and motion.duration_in_samples() == 3
  expect motion.first_sample() == 1 and motion.last_sample() == 5
  expect Track { ..motion, open: 4.5 }.end() == time_of(8.5)
  times = [time_of(2.4), time_of(2.5), time_of(8.4), time_of(8.5)]
  expect times.map(time => motion.holds_motor(time)) == [false, true, true, false]
}
