// Overlaps the moves of a clear order. Each in turn gets the earliest start at which a motor is
// free and nothing clashes, which may be before moves that came earlier in the order. The hinges
// that have no start yet stay stowed, so the timeline is clear after each addition.
import ./skips { SkippedTick }
import ./sweep { Sweeper }
import ./timeline { Motors, Timeline }
import ./timer { Timer }
import ./trials { Trials }
import ./units { Degrees, Step, Time }

// A move may start when another ends, or at intervals of about this much of the fastest hinge's
// turning.
const start_interval: Degrees = 5

fn round_up(time: Time, interval: Time) -> Time { (time + interval - 1) / interval * interval }

// `start_interval`, rounded up to whole samples.
fn usual_interval(step: Step) -> Time {
  round_up(units.time_to_turn(start_interval), units.time_to_turn(step))
}

// The next multiple of the interval, or the next end of a move if that's sooner.
fn next_start(planned: Timeline, interval: Time, after: Time) -> Time {
  var next = round_up(after + 1, interval)
  for motion in planned.tracks {
    if motion.end() > after { next = min(next, motion.end()) }
  }

  next
}

// Without a timer.
fn first_start(edit move: Trials, step: Step) -> Time {
  var start: Time = 0
  while move.try_start(start) != :works {
    start = next_start(move.planned, usual_interval(step), start)
  }

  start
}

// Whether the move can start on this tick. If only a clash stops it, that's noted.
fn try_tick(edit move: Trials, tick: Time, edit skipped: List<SkippedTick>) -> Bool {
  trial = move.try_start(tick)
  if trial == :clashes { skipped.push(SkippedTick { hinge: move.hinge, tick }) }
  trial == :works
}

// Tries the ticks in turn, from this time on. Where several come between two samples, that's only
// the first, and the first from the end of any other move.
fn first_tick_from(
  edit move: Trials,
  step: Step,
  clock: Timer,
  earliest: Time,
  edit skipped: List<SkippedTick>,
) -> Time {
  claim clock.has_tick_at(result)

  var tick = clock.start_from(earliest)
  while not try_tick(edit move, tick, edit skipped) {
    tick = clock.start_from(next_start(move.planned, units.time_to_turn(step), tick))
  }

  tick
}

// With a timer. Ticks that are close together would be slow to try in turn. So the usual starts are
// tried, each put off to a tick, until one would have worked but for that.
fn first_tick(
  edit move: Trials,
  step: Step,
  clock: Timer,
  edit skipped: List<SkippedTick>,
) -> Time {
  claim clock.has_tick_at(result)

  if clock.interval() >= usual_interval(step) {
    return first_tick_from(edit move, step, clock, 0, edit skipped)
  }

  one_sample = units.time_to_turn(step)
  var due: Time = 0
  loop {
    tick = clock.start_from(due)
    if try_tick(edit move, tick, edit skipped) { return tick }

    untimed = round_up(due, one_sample)
    if untimed != tick and move.try_start(untimed) == :works {
      next = next_start(move.planned, one_sample, tick)
      return first_tick_from(edit move, step, clock, next, edit skipped)
    }

    due = next_start(move.planned, usual_interval(step), due)
  }
}

// Only the hidden-overlap warning, for `--step`, reads `skipped_ticks`. They're in the order tried.
pub data Schedule { timeline: Timeline, skipped_ticks: List<SkippedTick> }

pub fn overlap_moves(
  sweeper: Sweeper,
  order: [Size],
  step: Step,
  motors: Motors,
  flight_timer: Timer? = none,
) -> Schedule {
  claim timeline.drives(result.timeline.tracks, sweeper.satellite.panels, step)
  claim result.timeline.motors == motors
  claim every hinge in order { result.timeline.tracks[hinge].start is not none }
  claim if flight_timer is some(clock) {
    every hinge in order { clock.starts_on_tick(result.timeline.tracks[hinge]) }
  }

  var planned = Timeline(sweeper.satellite.panels, step, motors)
  var work_left = trials.schedule_allowance, skipped_ticks = List<SkippedTick>()
  for done, hinge in order {
    invariant every earlier in order[..done] {
      earlier < planned.tracks.size and planned.tracks[earlier].start is not none
    }

    var move = Trials(sweeper, planned, hinge, work_left)
    start = match flight_timer {
      none => first_start(edit move, step)
      some(clock) => first_tick(edit move, step, clock, edit skipped_ticks)
    }

    work_left = move.work_left
    planned = planned.with_start(hinge, start) else panic("a start that works has a motor")
  }

  Schedule { timeline: planned, skipped_ticks }
}
