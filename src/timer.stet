// The flight computer's timer. Its ticks are called beats here, since a tick is a sampled step. A
// beat may fall anywhere between two of those.
import ./pace { Speed }
import ./track { Step, Time, Track, lag_units }

pub type Seconds = Decimal(2)
pub type Period = Seconds where 0.01 <= it <= 10, "must be 0.01 to 10"

// Any Speed can be written exactly with this many decimal places.
const speed_places = 19
type SpeedUnits = i128 where 10_000_000_000_000_000 <= it <= 1_000_000_000_000_000_000_000_000

// Units of Seconds times SpeedUnits, in one unit of Lag.
const scale = 100_000_000_000

pub data Timer { period: Period, fastest: SpeedUnits }

pub fn Timer.new(period: Period, fastest: Speed) -> Timer {
  claim result.period == period

  Timer { period, fastest: pace.in_units(fastest, speed_places) }
}

fn Timer.moment_of(self, beat: i128) -> Time { beat * @period.units * @fastest / scale }

// The first beat that's at this moment or after it.
fn Timer.beat_from(self, earliest: Time) -> i128 {
  per_beat = @period.units * @fastest
  (earliest * scale + per_beat - 1) / per_beat
}

// The time of the first beat at or after this one.
pub fn Timer.start_from(self, earliest: Time) -> Time {
  require earliest >= 0

  claim result >= earliest
  claim @has_beat_at(result)

  // No beat is passed over.
  claim every other: Size {
    not (earliest <= other * @period.units * @fastest / scale < result)
  }

  beat = @beat_from(earliest)
  proof is_a_beat(self, beat)
  @moment_of(beat)
}

// Whether a beat lasts at least this many ticks.
pub fn Timer.spans(self, step: Step, ticks: Size) -> Bool {
  @moment_of(1) >= track.time_at(step, ticks)
}

// Whether the hinge starts at this time, and that's a whole number of beats.
pub spec fn Timer.starts_at(self, motion: Track, time: Seconds) -> Bool {
  time.units % @period.units == 0
    and motion.start is some(start)
    and start * motion.step.units * lag_units + motion.lag.units == time.units * @fastest / scale
}

pub spec fn Timer.is_on_beat(self, motion: Track) -> Bool {
  motion.start is some(start)
    and @has_beat_at(start * motion.step.units * lag_units + motion.lag.units)
}

spec fn Timer.has_beat_at(self, time: Int) -> Bool {
  any beat: i128 {
    beat >= 0 and time == beat * @period.units * @fastest / scale
  }
}

proof fn is_a_beat(beats: Timer, beat: i128) {
  require beat >= 0

  claim beats.has_beat_at(beat * beats.period.units * beats.fastest / scale)
}

// The time of the beat on which the hinge starts.
pub fn Timer.time_of(self, motion: Track) -> Seconds {
  claim if @is_on_beat(motion) { @starts_at(motion, result) }

  start = motion.start_time() else panic("the hinge has a start")
  Seconds.units(Int(@beat_from(start)) * @period.units)
}
