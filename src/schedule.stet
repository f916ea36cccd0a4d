// Overlaps the moves of a clear order. Each in turn gets the earliest start at which a motor is
// free and nothing clashes, which may be before moves that came earlier in the order. With a timer,
// each start that's tried is put off to a beat.
import ./block
import ./spread { Depths }
import ./sweep { Sweeper }
import ./timeline { Motors, Timeline }
import ./timer { Timer }
import ./track { Degrees, Lag, Step, Track }

// A move may start when another ends, or at intervals of about this much of the fastest hinge's
// turning.
const start_interval: Degrees = 5

// Planning is stricter than the final check, so that a start which is accepted here passes that. A
// wide margin is also quicker to settle.
const depths = Depths { never_found: block.contact_tolerance, always_found: 0.09 }

// The work that a whole schedule may spend on settling starts, as `spread.examine` counts it.
const schedule_allowance = 40_000_000

// A start that needs more than this is passed over. Hard ones can't use up all that's left, and
// easy ones are settled even when there's none.
fn start_allowance(left: Int) -> Int { max(left / 16, 30_000) }

fn interval_ticks(step: Step) -> Size { start_interval.units.ceil_div(step.units) }

fn next_start(planned: Timeline, step: Step, after: Size) -> Size {
  var next = (after + 1).round_up(interval_ticks(step))
  for motion in planned.tracks {
    if motion.end() > after { next = min(next, motion.end()) }
  }

  next
}

// The pairs that this hinge's move could bring together. The last that was in its way is likely to
// be in the way of the next start too, so it's kept first.
type Suspects { sweeper: read Sweeper, pairs: List<Size> }

fn Suspects.are_clear_at_samples(self, tracks: [Track], start: Size) -> Bool {
  @pairs.all(pair => @sweeper.first_clash(@sweeper.pairs[pair], tracks, start) is none)
}

fn Suspects.are_clear_at_any_speeds(
  edit self,
  tracks: [Track],
  start: Size,
  edit left: Int,
) -> Bool {
  var allowance = start_allowance(left)
  for place in 0..@pairs.size {
    pair = @sweeper.pairs[@pairs[place]]
    before = allowance
    finding = spread.examine(@sweeper.satellite, tracks, pair, start, depths, edit allowance)
    left -= before - allowance
    if finding != :clear {
      @pairs.insert(0, @pairs.remove(place))
      return false
    }
  }

  true
}

// Returns the timeline with the hinge starting then, if a motor is free and nothing clashes.
fn Suspects.try_start(
  edit self,
  planned: Timeline,
  hinge: Size,
  start: Size,
  lag: Lag,
  edit left: Int,
) -> Timeline? {
  tried = try planned.with_start(hinge, start, lag)

  // After all of the others, it's the order's own move, which takes the same path at any speed.
  has_one_path = @sweeper.satellite.has_exact_speed() or start >= planned.end()
  is_clear = (has_one_path or @are_clear_at_any_speeds(tried.tracks, start, edit left))
    and @are_clear_at_samples(tried.tracks, start)
  if is_clear { tried } else { none }
}

// The hinges that have no start yet stay stowed, so the timeline is clear after each addition.
fn add_move(
  sweeper: Sweeper,
  planned: Timeline,
  step: Step,
  hinge: Size,
  edit left: Int,
  flight_timer: Timer? = none,
) -> Timeline {
  require planned.tracks[hinge].step == step

  claim result.motors == planned.motors
  claim result.tracks[hinge].start is not none
  claim result.tracks == planned.tracks.with_item_at(hinge, Track {
    ..planned.tracks[hinge],
    start: result.tracks[hinge].start,
    lag: result.tracks[hinge].lag,
  })

  claim if flight_timer is some(beats) { beats.is_on_beat(result.tracks[hinge]) }

  var suspects = Suspects { sweeper, pairs: sweeper.pairs_across[hinge] }
  var due: Size = 0

  // Long beats are all tried. Short ones only are once the move could have started but for them.
  var tries_each_beat = flight_timer is some(beats) and beats.spans(step, interval_ticks(step))
  loop {
    (start, lag) = flight_timer?.start_from(step, due) else (due, Lag(0))
    if suspects.try_start(planned, hinge, start, lag, edit left) is some(tried) { return tried }

    // With a lag, the move is sampled at angles that the search skipped. Some beat has none.
    if start >= planned.end() and lag == 0 {
      panic("the search found this move clear after the earlier ones")
    }

    if not tries_each_beat and (start > due or lag > 0) {
      tries_each_beat = suspects.try_start(planned, hinge, due, 0, edit left) is not none
    }

    due = if tries_each_beat { start + 1 } else { next_start(planned, step, due) }
  }
}

pub fn overlap_moves(
  sweeper: Sweeper,
  order: [Size],
  step: Step,
  motors: Motors,
  flight_timer: Timer? = none,
) -> Timeline {
  claim timeline.drives(result.tracks, sweeper.satellite.panels, step) and result.motors == motors
  claim every hinge in order { result.tracks[hinge].start is not none }
  claim if flight_timer is some(beats) {
    every hinge in order { beats.is_on_beat(result.tracks[hinge]) }
  }

  var planned = Timeline(sweeper.satellite.panels, step, motors), left = schedule_allowance
  for done, hinge in order {
    invariant every earlier in order[..done] {
      earlier < planned.tracks.size and planned.tracks[earlier].start is not none
    }

    planned = add_move(sweeper, planned, step, hinge, edit left, flight_timer)
  }

  planned
}
