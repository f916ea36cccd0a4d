// How one hinge turns over time.
//
// A move holds a motor from its start to its end, which is long enough at the hinge's slowest. At
// its stated speed it's only turning for the first part of that, until it's open.
import ./pace { Pace }
import ./units { Angle, Degrees, FineDegrees, Samples, Step, Time, as_float, fine, time_at }

// A hinge with no start stays stowed. A start needn't be on a sample, but the sample before it has
// to be a Size.
pub data Track { stowed: Angle, open: Angle, step: Step, pace: Pace = Pace {}, start: Time? = none }
  where start is not some(time) or 0 <= time < time_at(step, 1 << 56)

pub fn Track.held(angle: Angle) -> Track { Track { stowed: angle, open: angle, step: 1 } }

fn Track.travel(self) -> Degrees { (@open - @stowed).abs() }

// How long the hinge takes to open at its stated speed, rounded up.
fn Track.time_to_open(self) -> Time {
  claim @pace.speed * (result - 1)
    < @pace.fastest * units.time_to_turn(@travel())
    <= @pace.speed * result

  (@pace.fastest * units.time_to_turn(@travel()) + @pace.speed - 1) / @pace.speed
}

// How long the move lasts, wherever it starts: the fewest whole samples in which the hinge would
// open at its slowest.
pub fn Track.duration_in_samples(self) -> Size {
  spec needed = @pace.fastest * units.time_to_turn(@travel()) * 100
  spec each_sample = @pace.speed * units.time_to_turn(@step) * (100 - @pace.tolerance)
  claim each_sample * (result - 1) < needed <= each_sample * result

  distance = @pace.fastest * units.time_to_turn(@travel()) * 100
  per_sample = @pace.speed * units.time_to_turn(@step) * (100 - @pace.tolerance)
  Size((distance + per_sample - 1) / per_sample)
}

pub fn Track.duration(self) -> Time { time_at(@step, @duration_in_samples()) }

// When the move ends. The hinge has come to rest by then, whatever its speed.
pub fn Track.end(self) -> Time {
  if @start is some(start) { start + @duration() } else { 0 }
}

// The last sample at or before the move's start.
pub fn Track.first_sample(self) -> Size? { units.sample_until(@step, try @start) }

// The first sample at or after the move's end.
pub fn Track.last_sample(self) -> Int { units.sample_from(@step, @end()) }

pub fn Track.holds_motor(self, time: Time) -> Bool {
  @start is some(start) and start <= time < @end()
}

// At the stated speed.
pub fn Track.is_turning(self, time: Time) -> Bool {
  @start is some(start) and start <= time < start + @time_to_open()
}

// Whether the angle at the next sample is different from the one at this.
pub fn Track.angle_changes_after(self, sample: Int) -> Bool {
  @open != @stowed
    and @start is some(start)
    and start < time_at(@step, sample + 1)
    and time_at(@step, sample) < start + @time_to_open()
}

// The angle at the stated speed.
pub fn Track.angle_at(self, sample: Int) -> FineDegrees {
  claim never panics
  claim if sample <= 0 or @start is none { result == fine(@stowed) }
  claim if @start is not none and sample >= @last_sample() { result == fine(@open) }
  claim if @first_sample() is some(first) and sample <= first { result == fine(@stowed) }
  claim fine(min(@stowed, @open)) <= result <= fine(max(@stowed, @open))

  proof opens_within_its_move(self)
  start = @start else return fine(@stowed)
  elapsed = time_at(@step, sample) - start
  if elapsed <= 0 { return fine(@stowed) }
  if elapsed >= @time_to_open() { return fine(@open) }
  proof quotient_bound(
    @pace.speed * elapsed * units.fine_units_per_time,
    @pace.fastest,
    fine(@travel()).units,
  )
  turned = FineDegrees.units(Int(@pace.speed * elapsed * units.fine_units_per_time / @pace.fastest))
  if @open > @stowed { fine(@stowed) + turned } else { fine(@stowed) - turned }
}

// How many samples after its start the hinge reaches or passes an angle on its way, at the stated
// speed.
pub fn Track.samples_to(self, angle: FineDegrees) -> Size {
  distance = @pace.fastest * (angle - fine(@stowed)).abs().units
  per_sample = @pace.speed * fine(@step).units
  Size((distance + per_sample - 1) / per_sample)
}

// At the stated speed.
pub fn Track.degrees_per_sample(self) -> F64 { as_float(@step) * @pace.share() }

// When the hinge starts and stops turning, at `factor` times its stated speed. It stops between two
// samples, if its last step is a short one.
pub fn Track.turning_span(self, factor: F64 = 1) -> (Samples, Samples)? {
  start = units.in_samples(@step, try @start)
  (start, start + as_float(@travel()) / (@degrees_per_sample() * factor))
}

// The angle in degrees at any time, with the hinge turning steadily until it's open.
pub fn Track.steady_angle(self, time: Samples, factor: F64 = 1) -> F64 {
  (start, stop) = @turning_span(factor) else return as_float(@stowed)
  if time >= stop { return as_float(@open) }
  turned = @degrees_per_sample() * factor * max(time - start, 0)
  if @open > @stowed { as_float(@stowed) + turned } else { as_float(@stowed) - turned }
}

// Whether this sample and the next are both among the move's, from its first to its last.
pub spec fn Track.may_turn_after(self, sample: Int) -> Bool {
  @first_sample() is some(first) and first <= sample < @last_sample()
}

// A hinge never jumps or turns back, and only turns within its move.
pub proof fn turns_smoothly(track: Track, sample: Size) {
  spec time = time_at(track.step, sample)
  spec before = track.angle_at(sample)
  spec after = track.angle_at(sample + 1)
  claim (after.units - before.units).abs() <= fine(track.step).units
  claim if track.open >= track.stowed { after >= before } else { after <= before }
  claim (after != before) == track.angle_changes_after(sample)
  claim if track.angle_changes_after(sample) { track.may_turn_after(sample) }
  claim if track.is_turning(time) { track.holds_motor(time) }
  claim if track.pace.tolerance == 0
      and track.start is some(start)
      and start % units.time_to_turn(track.step) == 0 {
    track.angle_changes_after(sample) == track.may_turn_after(sample)
  }

  opens_within_its_move(track)
  fills_its_samples(track, sample)
  if track.start is some(start) and track.angle_changes_after(sample) {
    spec speed = track.pace.speed
    spec elapsed = max(time - start, 0) * units.fine_units_per_time
    spec more = (time_at(track.step, sample + 1) - start) * units.fine_units_per_time - elapsed
    spec done = speed * elapsed
    spec rate = speed * more
    spec all_units = fine(track.travel()).units
    mul_monotonic(units.fine_units_per_time, more, speed)
    mul_monotonic(more, fine(track.step).units, speed)
    quotient_steps(done, rate, track.pace.fastest, fine(track.step).units)
    quotient_bound(done, track.pace.fastest, all_units)
    quotient_bound(done + rate, track.pace.fastest, all_units)
  }
}

proof fn opens_within_its_move(track: Track) { claim track.time_to_open() <= track.duration() }

// With no tolerance, a hinge that starts on a sample is still turning at each until its last.
proof fn fills_its_samples(track: Track, sample: Size) {
  claim if track.pace.tolerance == 0
      and track.start is some(start)
      and start % units.time_to_turn(track.step) == 0
      and track.may_turn_after(sample) {
    track.angle_changes_after(sample)
  }

  if track.pace.tolerance == 0
      and track.start is some(start)
      and start % units.time_to_turn(track.step) == 0
      and track.may_turn_after(sample) {
    spec first = units.sample_until(track.step, start)
    spec samples = track.duration_in_samples()
    prove start == time_at(track.step, first)
    prove track.end() == time_at(track.step, first + samples)
    prove sample < first + samples
    prove time_at(track.step, samples - 1) < track.time_to_open()
  }
}

proof fn quotient_steps(total: Int, added: Int, divisor: Int, most: Int) {
  require 0 <= total, 1 <= divisor <= added <= divisor * most

  claim 1 <= (total + added) / divisor - total / divisor <= most
}

// Take any speed that's in range, or faster: `parts` out of `whole` of the stated one. From its end
// on, the hinge has had time to turn all the way. So it only ever turns while it holds a motor.
pub proof fn is_open_by_its_end(track: Track, parts: Size, whole: Size, time: Time) {
  require 100 * parts >= (100 - track.pace.tolerance) * whole

  claim if track.start is some(start) and start <= time and not track.holds_motor(time) {
    track.pace.speed * parts * (time - start)
      >= units.time_to_turn((track.open - track.stowed).abs()) * track.pace.fastest * whole
  }

  if track.start is some(start) and start <= time and not track.holds_motor(time) {
    spec slowest = 100 - track.pace.tolerance
    spec needed = units.time_to_turn(track.travel()) * track.pace.fastest
    prove time - start >= track.duration()
    faster_goes_further(track.pace.speed * (time - start), needed, slowest, parts, whole)
  }
}

proof fn faster_goes_further(turned: Int, needed: Int, percent: Int, parts: Size, whole: Size) {
  require needed >= 0, percent > 0, turned * percent >= needed * 100, 100 * parts >= percent * whole

  claim turned * parts >= needed * whole
}
