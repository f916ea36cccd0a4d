// The units of angle and of time, and the conversions between them.

pub type Degrees = Decimal(3)
pub type Angle = Degrees where -360 <= it <= 360

// A slower hinge turns by a fraction of a step, so its sampled angles need more places.
pub type FineDegrees = Decimal(12)

// How far the fastest hinge turns from one sample to the next, at its stated speed.
pub type Step = Degrees where 0.001 <= it <= 360

// A time, as the degrees that the fastest hinge turns in it. It has two places fewer than an angle,
// so that even the slowest hinge turns a little in any of them.
pub type Lag = Decimal(10)

pub const lag_units = 10_000_000  // In one unit of Degrees.

// A time from the start of the deployment, in units of Lag.
pub type Time = i128

pub fn time_at(step: Step, sample: Int, lag: Lag = 0) -> Time {
  i128(sample) * step.units * lag_units + lag.units
}

// The last sample at or before this time, and how long after it the time is.
pub fn sample_and_lag(step: Step, time: Time) -> (Size, Lag) {
  require time >= 0

  claim time_at(step, result.0, result.1) == time

  per_sample = step.units * lag_units
  (Size(time / per_sample), Lag.units(Int(time % per_sample)))
}

pub fn as_float(angle: Degrees) -> F64 { F64(angle.units) / 1000 }

pub fn fine(angle: Degrees) -> FineDegrees { FineDegrees.units(angle.units * 1_000_000_000) }
