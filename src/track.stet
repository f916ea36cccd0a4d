// How one hinge turns over time. Angles are decimals, and time is in samples.
import ./pace { Pace }
import ./units { Angle, Degrees, FineDegrees, Lag, Step, Time, as_float, fine, lag_units, time_at }

// A hinge with no start stays stowed. One with a lag starts that long after the sample `start`,
// which is before the next.
pub data Track {
  stowed: Angle,
  open: Angle,
  step: Step,
  pace: Pace = Pace {},
  start: Size? = none,
  lag: Lag = 0,
} where 0 <= lag.units < step.units * lag_units

pub fn Track.held(angle: Angle) -> Track { Track { stowed: angle, open: angle, step: 1 } }

fn Track.travel(self) -> Degrees { (@open - @stowed).abs() }

// The number of samples from `start` until the hinge is open, if it waits for this lag and then
// turns at this percentage of its stated speed. The first and the last may be less than a whole
// step.
fn Track.samples_at(self, percent: Int, lag: Lag) -> Size {
  require 50 <= percent <= 100, 0 <= lag <= @lag

  spec needed =
    @pace.fastest * @travel().units * lag_units * 100 + @pace.speed * lag.units * percent
  spec each_sample = @pace.speed * @step.units * lag_units * percent
  claim each_sample * (result - 1) < needed <= each_sample * result

  distance = @pace.fastest * @travel().units * lag_units * 100 + @pace.speed * lag.units * percent
  per_sample = @pace.speed * @step.units * lag_units * percent
  Size((distance + per_sample - 1) / per_sample)
}

// The number of samples that the move lasts, wherever it starts. That's enough at its slowest.
pub fn Track.duration(self) -> Size { @samples_at(100 - @pace.tolerance, 0) }

pub fn Track.start_time(self) -> Time? { time_at(@step, try @start, @lag) }

// When the move ends. The hinge has come to rest by then, whatever its speed.
pub fn Track.end_time(self) -> Time {
  if @start is some(start) { time_at(@step, start + @duration(), @lag) } else { 0 }
}

pub fn Track.has_motor(self, time: Time) -> Bool {
  @start_time() is some(start) and start <= time < @end_time()
}

// The first sample at or after the move's end.
pub fn Track.end(self) -> Int {
  start = @start else return 0
  start + @duration() + if @lag > 0 { 1 } else { 0 }
}

// Whether the hinge may turn between this sample and the next.
pub fn Track.is_moving(self, sample: Int) -> Bool {
  @start is some(start) and start <= sample < @end()
}

// Whether it does turn then, at its stated speed.
pub fn Track.is_turning(self, sample: Int) -> Bool {
  @open != @stowed and @start is some(start) and start <= sample < start + @samples_at(100, @lag)
}

// Whether it's turning right at this sample, and not just before the next.
pub fn Track.is_turning_at(self, sample: Int) -> Bool {
  @is_turning(sample) and (@lag == 0 or @start != sample)
}

// How long it has been turning, this many samples after `start`, as the fastest hinge's turning in
// units of FineDegrees.
fn Track.elapsed(self, samples: Int) -> i128 {
  i128(fine(@step).units) * samples - @lag.units * 100
}

// The angle at the stated speed.
pub fn Track.angle_at(self, sample: Int) -> FineDegrees {
  claim if sample <= 0 or @start is none { result == fine(@stowed) }
  claim if @start is not none and sample >= @end() { result == fine(@open) }
  claim fine(min(@stowed, @open)) <= result <= fine(max(@stowed, @open))

  proof turns_within_its_move(self)
  start = @start else return fine(@stowed)
  if sample <= start { return fine(@stowed) }
  if not @is_turning(sample) { return fine(@open) }
  turned = FineDegrees.units(Int(@pace.speed * @elapsed(sample - start) / @pace.fastest))
  if @open > @stowed { fine(@stowed) + turned } else { fine(@stowed) - turned }
}

// The number of samples until the hinge reaches or passes an angle on its way, at the stated speed.
pub fn Track.samples_to(self, angle: FineDegrees) -> Size {
  require @lag == 0

  distance = @pace.fastest * (angle - fine(@stowed)).abs().units
  per_sample = @pace.speed * fine(@step).units
  Size((distance + per_sample - 1) / per_sample)
}

// At the stated speed.
pub fn Track.degrees_per_sample(self) -> F64 { as_float(@step) * @pace.share() }

// When the hinge starts and stops, in samples, if it turns at `factor` times its stated speed. It
// stops between two, if its last step is a short one.
pub fn Track.turning_time(self, factor: F64 = 1) -> (F64, F64)? {
  start = F64(try @start) + F64(@lag.units) / F64(@step.units * lag_units)
  (start, start + as_float(@travel()) / (@degrees_per_sample() * factor))
}

// The angle in degrees at any time, in samples, with the hinge turning steadily until it's open.
pub fn Track.steady_angle(self, time: F64, factor: F64 = 1) -> F64 {
  (start, end) = @turning_time(factor) else return as_float(@stowed)
  if time >= end { return as_float(@open) }
  turned = @degrees_per_sample() * factor * max(time - start, 0)
  if @open > @stowed { as_float(@stowed) + turned } else { as_float(@stowed) - turned }
}

// A hinge never jumps or turns back. Its angle changes just when it counts as turning.
pub proof fn turns_smoothly(track: Track, sample: Size) {
  spec before = track.angle_at(sample)
  spec after = track.angle_at(sample + 1)
  claim (after.units - before.units).abs() <= fine(track.step).units
  claim if track.open >= track.stowed { after >= before } else { after <= before }
  claim (after != before) == track.is_turning(sample)
  claim if track.is_turning(sample) { track.is_moving(sample) }
  claim if track.is_turning_at(sample) { track.has_motor(time_at(track.step, sample)) }
  claim if track.pace.tolerance == 0 and track.lag == 0 {
    track.is_turning(sample) == track.is_moving(sample)
  }

  turns_within_its_move(track)
  if track.start is some(start) and track.is_turning(sample) {
    spec speed = track.pace.speed
    spec time = max(track.elapsed(sample - start), 0)
    spec more = track.elapsed(sample + 1 - start) - time
    spec done = speed * time
    spec rate = speed * more
    spec all_units = fine(track.travel()).units
    mul_monotonic(100, more, speed)
    mul_monotonic(more, fine(track.step).units, speed)
    quotient_steps(done, rate, track.pace.fastest, fine(track.step).units)
    quotient_bound(done, track.pace.fastest, all_units)
    quotient_bound(done + rate, track.pace.fastest, all_units)
  }
}

proof fn turns_within_its_move(track: Track) {
  claim track.samples_at(100, track.lag) <= track.duration() + if track.lag > 0 { 1 } else { 0 }

  spec each_sample = track.pace.speed * track.step.units * lag_units
  spec needed = track.pace.fastest * track.travel().units * lag_units
  prove needed <= each_sample * track.duration()
  prove track.pace.speed * track.lag.units < each_sample
  prove each_sample * (track.samples_at(100, track.lag) - 1)
    < needed + track.pace.speed * track.lag.units
}

proof fn quotient_steps(total: Int, added: Int, divisor: Int, most: Int) {
  require 0 <= total, 1 <= divisor <= added <= divisor * most

  claim 1 <= (total + added) / divisor - total / divisor <= most
}

// Take any speed that's in range, or faster: `parts` out of `whole` of the stated one. From its end
// on, the hinge has had time to turn all the way. So it only ever turns while it has a motor.
pub proof fn is_open_by_its_end(track: Track, parts: Size, whole: Size, time: Time) {
  require 100 * parts >= (100 - track.pace.tolerance) * whole

  claim if track.start_time() is some(start) and start <= time and not track.has_motor(time) {
    track.pace.speed * parts * (time - start)
      >= (track.open - track.stowed).abs().units * lag_units * track.pace.fastest * whole
  }

  if track.start_time() is some(start) and start <= time and not track.has_motor(time) {
    spec slowest = 100 - track.pace.tolerance
    spec needed = track.travel().units * lag_units * track.pace.fastest
    prove time - start >= track.step.units * lag_units * track.duration()
    faster_goes_further(track.pace.speed * (time - start), needed, slowest, parts, whole)
  }
}

proof fn faster_goes_further(turned: Int, needed: Int, percent: Int, parts: Size, whole: Size) {
  require needed >= 0, percent > 0, turned * percent >= needed * 100, 100 * parts >= percent * whole

  claim turned * parts >= needed * whole
}
