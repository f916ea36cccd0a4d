// The flight computer's timer. A tick may fall anywhere between two samples.
import ./pace { Speed }
import ./track { Track }
import ./units { Time }

pub type Seconds = Decimal(2)
pub type Period = Seconds where 0.01 <= it <= 10, "must be 0.01 to 10"

// Any Speed can be written exactly with this many decimal places.
const speed_places = 19
type SpeedUnits = i128 where 10_000_000_000_000_000 <= it <= 1_000_000_000_000_000_000_000_000

// Units of Seconds times SpeedUnits, in one unit of Time.
const scale = 100_000_000_000

pub data Timer { period: Period, fastest: SpeedUnits }

pub fn Timer.new(period: Period, fastest: Speed) -> Timer {
  claim result.period == period

  Timer { period, fastest: pace.in_units(fastest, speed_places) }
}

fn Timer.time_of(self, tick: i128) -> Time { tick * @period.units * @fastest / scale }

// The number of the first tick at or after this time.
fn Timer.tick_from(self, earliest: Time) -> i128 {
  per_tick = @period.units * @fastest
  (earliest * scale + per_tick - 1) / per_tick
}

// The time of the first tick at or after this one.
pub fn Timer.start_from(self, earliest: Time) -> Time {
  require earliest >= 0

  claim result >= earliest
  claim @has_tick_at(result)

  // No tick is passed over.
  claim every other: Size {
    not (earliest <= other * @period.units * @fastest / scale < result)
  }

  tick = @tick_from(earliest)
  proof is_a_tick(self, tick)
  @time_of(tick)
}

// The time from one tick to the next, rounded down.
pub fn Timer.interval(self) -> Time { @time_of(1) }

// Whether these seconds are a whole number of ticks, and are the same moment as this time.
pub spec fn Timer.is_tick(self, seconds: Seconds, time: Time) -> Bool {
  seconds.units % @period.units == 0 and time == seconds.units * @fastest / scale
}

pub spec fn Timer.has_tick_at(self, time: Int) -> Bool {
  any tick: i128 {
    tick >= 0 and time == tick * @period.units * @fastest / scale
  }
}

pub spec fn Timer.starts_on_tick(self, motion: Track) -> Bool {
  motion.start is some(start) and @has_tick_at(start)
}

proof fn is_a_tick(clock: Timer, tick: i128) {
  require tick >= 0

  claim clock.has_tick_at(tick * clock.period.units * clock.fastest / scale)
}

// The tick that's at this time, in exact seconds.
pub fn Timer.seconds_at(self, time: Time) -> Seconds {
  claim if @has_tick_at(time) { @is_tick(result, time) }

  Seconds.units(Int(@tick_from(time)) * @period.units)
}
