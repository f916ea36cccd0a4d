// How fast one hinge turns, compared with the fastest. It's an exact fraction, since a move often
// ends right on a sample, and rounding could put its end on either side of that.

// In degrees a second.
pub type Speed = F64 where 0.001 <= it <= 100_000, "must be 0.001 to 100000"

// A hinge may be this many percent faster or slower than is stated.
pub type Tolerance = Int where 0 <= it <= 50, "must be 0 to 50"

// A speed has at most 17 digits, and another may be 100 times as much.
type Term = i128 where 1 <= it <= 10_000_000_000_000_000_000

// The two stated speeds are in any one unit.
pub data Pace { speed: Term = 1, fastest: Term = 1, tolerance: Tolerance = 0 }
  where speed <= fastest <= 100 * speed

// The digits of the speed as it's written, and how many of them come after the point.
fn digits(speed: Speed) -> (Text, Size) {
  written = "{speed}"
  (whole, fraction) = written.cut('.')
  (whole + (fraction else ""), fraction?.size else 0)
}

// The speed as it's written, times ten to this power.
pub fn in_units(speed: Speed, places: Size) -> i128 {
  (written, own_places) = digits(speed)
  i128.parse(written + "0".repeat(places - own_places)) catch _ { panic("they're digits") }
}

// Returns none if the fastest hinge is more than 100 times as fast as this one.
pub fn Pace.of(speed: Speed, fastest: Speed, tolerance: Tolerance) -> Pace? {
  require speed <= fastest

  claim if result is some(found) { found.tolerance == tolerance }

  places = max(digits(speed).1, digits(fastest).1)
  own_units = in_units(speed, places)
  fastest_units = in_units(fastest, places)
  if fastest_units > 100 * own_units { return none }
  Pace { speed: own_units, fastest: fastest_units, tolerance }
}

// Whether the hinge turns by exactly one step from each sample to the next.
pub fn Pace.is_exact(self) -> Bool { @speed == @fastest and @tolerance == 0 }

pub fn Pace.share(self) -> F64 { F64(@speed) / F64(@fastest) }

// What the stated speed is multiplied by, at either end of its range.
pub fn Pace.least_factor(self) -> F64 { F64(100 - @tolerance) / 100 }
pub fn Pace.most_factor(self) -> F64 { F64(100 + @tolerance) / 100 }
