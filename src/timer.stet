// The flight computer's timer. A tick may fall anywhere between two samples.
import ./pace { Speed }
import ./track { Track }
import ./units { Step, Time, lag_units }

pub type Seconds = Decimal(2)
pub type Period = Seconds where 0.01 <= it <= 10, "must be 0.01 to 10"

// Any Speed can be written exactly with this many decimal places.
const speed_places = 19
type SpeedUnits = i128 where 10_000_000_000_000_000 <= it <= 1_000_000_000_000_000_000_000_000

// Units of Seconds times SpeedUnits, in one unit of Lag.
const scale = 100_000_000_000

pub data Timer { period: Period, fastest: SpeedUnits }

pub fn Timer.new(period: Period, fastest: Speed) -> Timer {
  claim result.period == period

  Timer { period, fastest: pace.in_units(fastest, speed_places) }
}

fn Timer.moment_of(self, tick: i128) -> Time { tick * @period.units * @fastest / scale }

// The first tick that's at this moment or after it.
fn Timer.tick_from(self, earliest: Time) -> i128 {
  per_tick = @period.units * @fastest
  (earliest * scale + per_tick - 1) / per_tick
}

// The time of the first tick at or after this one.
pub fn Timer.start_from(self, earliest: Time) -> Time {
  require earliest >= 0

  claim result >= earliest
  claim @has_tick_at(result)

  // No tick is passed over.
  claim every other: Size {
    not (earliest <= other * @period.units * @fastest / scale < result)
  }

  tick = @tick_from(earliest)
  proof is_a_tick(self, tick)
  @moment_of(tick)
}

// Whether a tick lasts at least this many samples.
pub fn Timer.spans(self, step: Step, samples: Size) -> Bool {
  @moment_of(1) >= units.time_at(step, samples)
}

// Whether the hinge starts at this time, and that's a whole number of ticks.
pub spec fn Timer.starts_at(self, motion: Track, time: Seconds) -> Bool {
  time.units % @period.units == 0
    and motion.start is some(start)
    and start * motion.step.units * lag_units + motion.lag.units == time.units * @fastest / scale
}

pub spec fn Timer.is_on_tick(self, motion: Track) -> Bool {
  motion.start is some(start)
    and @has_tick_at(start * motion.step.units * lag_units + motion.lag.units)
}

spec fn Timer.has_tick_at(self, time: Int) -> Bool {
  any tick: i128 {
    tick >= 0 and time == tick * @period.units * @fastest / scale
  }
}

proof fn is_a_tick(clock: Timer, tick: i128) {
  require tick >= 0

  claim clock.has_tick_at(tick * clock.period.units * clock.fastest / scale)
}

// The time of the tick on which the hinge starts.
pub fn Timer.time_of(self, motion: Track) -> Seconds {
  claim if @is_on_tick(motion) { @starts_at(motion, result) }

  start = motion.start_time() else panic("the hinge has a start")
  Seconds.units(Int(@tick_from(start)) * @period.units)
}
