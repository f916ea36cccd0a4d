// How one hinge turns over time. Angles are exact, and time is counted in sampled steps, or ticks.

pub type Degrees = Decimal(3)
pub type Angle = Degrees where -360 <= it <= 360

// How far a moving hinge turns from one tick to the next.
pub type Step = Degrees where 0.001 <= it <= 360

// A hinge with no start stays stowed.
pub data Track { stowed: Angle, open: Angle, step: Step, start: Size? = none }

pub fn Track.held(angle: Angle) -> Track { Track { stowed: angle, open: angle, step: 1 } }

pub fn as_float(angle: Degrees) -> F64 { F64(angle.units) / 1000 }

// The number of ticks that the move takes. The last may be less than a whole step.
pub fn Track.duration(self) -> Size { (@open.units - @stowed.units).abs().ceil_div(@step.units) }

// The tick at which the hinge comes to rest.
pub fn Track.end(self) -> Int {
  if @start is some(start) { start + @duration() } else { 0 }
}

// Whether the hinge turns between this tick and the next.
pub fn Track.is_moving(self, tick: Int) -> Bool { @start is some(start) and start <= tick < @end() }

pub fn Track.angle_at(self, tick: Int) -> Degrees {
  claim if tick <= 0 or @start is none { result == @stowed }
  claim if @start is not none and tick >= @end() { result == @open }
  claim min(@stowed, @open) <= result <= max(@stowed, @open)

  start = @start else return @stowed
  if tick <= start { return @stowed }
  if tick >= @end() { return @open }
  turned = @step * (tick - start)
  if @open > @stowed { @stowed + turned } else { @stowed - turned }
}

// When the hinge starts and stops, in ticks. It stops between two, if its last step is a short one.
pub fn Track.turning_time(self) -> (F64, F64)? {
  start = F64(try @start)
  (start, start + as_float(@open - @stowed).abs() / as_float(@step))
}

// The angle in degrees at any time, in ticks, with the hinge turning steadily until it's open.
pub fn Track.steady_angle(self, time: F64) -> F64 {
  (start, end) = @turning_time() else return as_float(@stowed)
  turned = as_float(@step) * (time.clamp(start, end) - start)
  if @open > @stowed { as_float(@stowed) + turned } else { as_float(@stowed) - turned }
}

// A hinge never jumps or turns back, and its angle changes just when it counts as moving.
pub proof fn turns_smoothly(track: Track, tick: Size) {
  spec before = track.angle_at(tick)
  spec after = track.angle_at(tick + 1)
  claim (after.units - before.units).abs() <= track.step.units
  claim if track.open >= track.stowed { after >= before } else { after <= before }
  claim (after != before) == track.is_moving(tick)
}
