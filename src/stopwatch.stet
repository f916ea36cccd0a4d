// Writes times as seconds, all with the same number of decimal places.
import ./plan { Outcome }
import ./timer { Seconds }
import ./track { Track }
import ./units { Step, Time }

pub type Stopwatch { step: Step, degrees_per_second: F64, places: Size }

// It has the fewest places, from two up, that keep every start and end within a quarter of a step.
// A start that's on a timer's tick is exact with two.
pub fn Stopwatch.new(step: Step, degrees_per_second: F64, outcome: Outcome) -> Stopwatch {
  var watch = Stopwatch { step, degrees_per_second, places: 2 }
  :clear(found) = outcome else return watch
  var times = found.timeline.tracks.map(motion => motion.end())
  if found.flight_timer is none {
    times += found.timeline.tracks.filter_map(motion => motion.start)
  }

  one_sample = watch.exact(units.time_to_turn(step))
  while times.any(time => watch.rounding(time) > one_sample / 4) { watch.add_place() }
  watch
}

pub fn Stopwatch.add_place(edit self) { @places += 1 }

// The moves, if each starts at the time that's read from its row.
pub fn Stopwatch.as_printed(self, tracks: [Track]) -> List<Track> {
  tracks.map(motion => {
    time = motion.start else panic("every hinge of a deployment starts")
    printed = @number(time).to_float() else panic("it's a number")
    late = units.rounded_time_to_turn((printed - @exact(time)) * @degrees_per_second)
    Track { ..motion, start: time + late }
  })
}

fn Stopwatch.exact(self, time: Time) -> F64 { units.in_degrees(@step, time) / @degrees_per_second }

fn Stopwatch.rounding(self, time: Time) -> F64 {
  (@exact(time).round_to(@places) - @exact(time)).abs()
}

fn Stopwatch.number(self, time: Time) -> Text { @exact(time).to_fixed(@places) }

pub fn Stopwatch.seconds(self, time: Time) -> Text { "{@number(time)} s" }

pub fn Stopwatch.unrounded(self, time: Seconds) -> Text { "{time}{"0".repeat(@places - 2)} s" }
