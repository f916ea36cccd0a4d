// The units of angle and of time, and the conversions between them.
//
// Every start and end is a Time. A sample is one of the evenly spaced moments at which the parts
// are looked at, and goes by its number, from 0. A tick is only ever the flight timer's.

pub type Degrees = Decimal(3)
pub type Angle = Degrees where -360 <= it <= 360

// A slower hinge turns by a fraction of a step, so its sampled angles need more places.
pub type FineDegrees = Decimal(12)

// How far the fastest hinge turns from one sample to the next, at its stated speed.
pub type Step = Degrees where 0.001 <= it <= 360

// Time is measured by how far the fastest hinge turns in it, in units of 1e-10°. That's two places
// fewer than FineDegrees has, so that even the slowest hinge turns a little in each unit.
pub type Time = i128

// A time as a number of samples, which needn't be whole. It's for the geometry and the charts.
pub type Samples = F64

const angle_units_per_degree = 1000
const fine_units_per_angle_unit = 1_000_000_000
const time_per_angle_unit = 10_000_000
pub const time_per_degree = angle_units_per_degree * time_per_angle_unit
pub const fine_units_per_time = fine_units_per_angle_unit / time_per_angle_unit

pub fn as_float(angle: Degrees) -> F64 { F64(angle.units) / F64(angle_units_per_degree) }

pub fn fine(angle: Degrees) -> FineDegrees {
  FineDegrees.units(angle.units * fine_units_per_angle_unit)
}

// How long the fastest hinge takes to turn this far.
pub fn time_to_turn(angle: Degrees) -> Time {
  claim result * 1000 == angle.units * 10_000_000_000

  i128(angle.units) * time_per_angle_unit
}

// The same for any angle, to the nearest unit.
pub fn rounded_time_to_turn(degrees: F64) -> Time {
  time = degrees * F64(angle_units_per_degree) * F64(time_per_angle_unit)
  time.round().to_int() else panic("the angle is too large")
}

pub fn time_at(step: Step, sample: Int) -> Time {
  claim result == sample * time_to_turn(step)

  time_to_turn(step) * sample
}

// The last sample at or before this time.
pub fn sample_until(step: Step, time: Time) -> Size {
  require time >= 0

  claim time_at(step, result) <= time < time_at(step, result + 1)

  Size(time / time_to_turn(step))
}

// The first sample at or after this time.
pub fn sample_from(step: Step, time: Time) -> Int {
  require time >= 0

  claim time_at(step, result - 1) < time <= time_at(step, result)

  Int((time + time_to_turn(step) - 1) / time_to_turn(step))
}

// A Time may have more digits than a float, so the whole samples and the rest are converted apart.
fn whole_and_rest(step: Step, time: Time) -> (F64, F64) {
  whole = sample_until(step, time)
  (F64(whole), F64(Int(time - time_at(step, whole))))
}

pub fn in_samples(step: Step, time: Time) -> Samples {
  (whole, rest) = whole_and_rest(step, time)
  whole + rest / F64(step.units * time_per_angle_unit)
}

// How far the fastest hinge turns in this time.
pub fn in_degrees(step: Step, time: Time) -> F64 {
  (whole, rest) = whole_and_rest(step, time)
  whole * as_float(step) + rest / F64(time_per_degree)
}
