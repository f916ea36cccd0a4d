// Overlaps the moves of a clear order. Each in turn gets the earliest start at which a motor is
// free and nothing clashes, which may be before moves that came earlier in the order. With a timer,
// each start that's tried is put off to a tick.
import ./block
import ./spread { Depths }
import ./sweep { Sweeper }
import ./timeline { Motors, Timeline }
import ./timer { Timer }
import ./track { Track }
import ./units { Degrees, Step, Time }

// A move may start when another ends, or at intervals of about this much of the fastest hinge's
// turning.
const start_interval: Degrees = 5

// Planning is stricter than the final check, so that a start which is accepted here passes that. A
// wide margin is also quicker to settle.
const depths = Depths { never_found: block.contact_tolerance, always_found: 0.09 }

// The work that a whole schedule may spend on settling starts, as `spread.examine` counts it.
const schedule_allowance = 40_000_000

// A start that needs more than this is passed over. Hard ones can't use up all that's left, and
// easy ones are settled even when there's none.
fn start_allowance(left: Int) -> Int { max(left / 16, 30_000) }

fn interval_samples(step: Step) -> Size { start_interval.units.ceil_div(step.units) }

fn round_up(time: Time, interval: Time) -> Time { (time + interval - 1) / interval * interval }

fn next_start(planned: Timeline, interval: Time, after: Time) -> Time {
  var next = round_up(after + 1, interval)
  for motion in planned.tracks {
    if motion.end() > after { next = min(next, motion.end()) }
  }

  next
}

// The pairs that this hinge's move could bring together. The last that was in its way is likely to
// be in the way of the next start too, so it's kept first.
type Suspects { sweeper: read Sweeper, pairs: List<Size> }

fn Suspects.are_clear_at_samples(self, tracks: [Track], start: Size) -> Bool {
  @pairs.all(pair => @sweeper.first_clash(@sweeper.pairs[pair], tracks, start) is none)
}

fn Suspects.are_clear_at_any_speeds(
  edit self,
  tracks: [Track],
  start: Size,
  edit left: Int,
) -> Bool {
  var allowance = start_allowance(left)
  for place in 0..@pairs.size {
    pair = @sweeper.pairs[@pairs[place]]
    before = allowance
    finding = spread.examine(@sweeper.satellite, tracks, pair, start, depths, edit allowance)
    left -= before - allowance
    if finding != :clear {
      @pairs.insert(0, @pairs.remove(place))
      return false
    }
  }

  true
}

type Trial = works(Timeline) | no_motor | clashes(Track)

fn Suspects.try_start(
  edit self,
  planned: Timeline,
  hinge: Size,
  time: Time,
  edit left: Int,
) -> Trial {
  tried = planned.with_start(hinge, time) else return :no_motor
  start = units.sample_until(planned.tracks[hinge].step, time)

  // After all of the others, it's the order's own move, which takes the same path at any speed.
  has_one_path = @sweeper.satellite.has_exact_speed() or time >= timeline.last_end(planned.tracks)
  is_clear = (has_one_path or @are_clear_at_any_speeds(tried.tracks, start, edit left))
    and @are_clear_at_samples(tried.tracks, start)
  if is_clear { :works(tried) } else { :clashes(tried.tracks[hinge]) }
}

// The hinges that have no start yet stay stowed, so the timeline is clear after each addition.
fn add_move(
  sweeper: Sweeper,
  planned: Timeline,
  step: Step,
  hinge: Size,
  edit left: Int,
  edit skips: List<Track>,
  flight_timer: Timer? = none,
) -> Timeline {
  require planned.tracks[hinge].step == step

  claim result.motors == planned.motors
  claim result.tracks[hinge].start is not none
  claim result.tracks == planned.tracks.with_item_at(hinge, Track {
    ..planned.tracks[hinge],
    start: result.tracks[hinge].start,
  })

  claim if flight_timer is some(clock) { clock.starts_on_tick(result.tracks[hinge]) }

  var suspects = Suspects { sweeper, pairs: sweeper.pairs_across[hinge] }
  one_sample = units.time_at(step, 1)
  var due: Time = 0

  // Long ticks are all tried. Short ones only are once the move could have started but for them.
  var tries_each_tick =
    flight_timer is some(clock) and clock.interval() >= units.time_at(step, interval_samples(step))
  loop {
    start = flight_timer?.start_from(due) else due
    match take suspects.try_start(planned, hinge, start, edit left) {
      :works(tried) => return tried
      :no_motor => {}
      :clashes(motion) => if flight_timer is not none { skips.push(motion) }
    }

    // From between two samples, the move is sampled at angles that the search skipped. But some
    // tick is on a sample.
    if start >= timeline.last_end(planned.tracks) and start % one_sample == 0 {
      panic("the search found this move clear after the earlier ones")
    }

    untimed = round_up(due, one_sample)
    if not tries_each_tick and start != untimed {
      tries_each_tick = suspects.try_start(planned, hinge, untimed, edit left) is :works(_)
    }

    due = if tries_each_tick {
      next_start(planned, one_sample, start)
    } else {
      next_start(planned, one_sample * interval_samples(step), due)
    }
  }
}

// For each hinge, `skips` has its move from each tick that had a motor free, but wasn't clear.
pub data Schedule { timeline: Timeline, skips: List<List<Track>> }

pub fn overlap_moves(
  sweeper: Sweeper,
  order: [Size],
  step: Step,
  motors: Motors,
  flight_timer: Timer? = none,
) -> Schedule {
  claim timeline.drives(result.timeline.tracks, sweeper.satellite.panels, step)
  claim result.timeline.motors == motors
  claim every hinge in order { result.timeline.tracks[hinge].start is not none }
  claim if flight_timer is some(clock) {
    every hinge in order { clock.starts_on_tick(result.timeline.tracks[hinge]) }
  }

  var planned = Timeline(sweeper.satellite.panels, step, motors), left = schedule_allowance
  var skips = List.filled(planned.tracks.size, List<Track>())
  for done, hinge in order {
    invariant every earlier in order[..done] {
      earlier < planned.tracks.size and planned.tracks[earlier].start is not none
    }

    planned = add_move(sweeper, planned, step, hinge, edit left, edit skips[hinge], flight_timer)
  }

  Schedule { timeline: planned, skips }
}
