// Overlaps the moves of a clear order. Each in turn gets the earliest start at which a motor is
// free and nothing clashes, which may be before moves that came earlier in the order.
import ./block
import ./spread { Depths }
import ./sweep { Sweeper }
import ./timeline { Motors, Timeline }
import ./track { Degrees, Step, Track }

// A move may start when another ends, or at intervals of about this much of the fastest hinge's
// turning.
const start_interval: Degrees = 5

// Planning is stricter than the final check, so that a start which is accepted here passes that. A
// wide margin is also quicker to settle.
const depths = Depths { never_found: block.contact_tolerance, always_found: 0.09 }

// The work that a whole schedule may spend on settling starts, as `spread.examine` counts it.
const schedule_allowance = 40_000_000

// A start that needs more than this is passed over. Hard ones can't use up all that's left, and
// easy ones are settled even when there's none.
fn start_allowance(left: Int) -> Int { max(left / 16, 30_000) }

fn next_start(planned: Timeline, step: Step, after: Size) -> Size {
  interval = start_interval.units.ceil_div(step.units)
  var next = (after + 1).round_up(interval)
  for motion in planned.tracks {
    if motion.end() > after { next = min(next, motion.end()) }
  }

  next
}

// The pairs that this hinge's move could bring together. The last that was in its way is likely to
// be in the way of the next start too, so it's kept first.
type Suspects { sweeper: read Sweeper, pairs: List<Size> }

fn Suspects.are_clear_at_samples(self, tracks: [Track], start: Size) -> Bool {
  @pairs.all(pair => @sweeper.first_clash(@sweeper.pairs[pair], tracks, start) is none)
}

fn Suspects.are_clear_at_any_speeds(
  edit self,
  tracks: [Track],
  start: Size,
  edit left: Int,
) -> Bool {
  var allowance = start_allowance(left)
  for place in 0..@pairs.size {
    pair = @sweeper.pairs[@pairs[place]]
    before = allowance
    finding = spread.examine(@sweeper.satellite, tracks, pair, start, depths, edit allowance)
    left -= before - allowance
    if finding != :clear {
      @pairs.insert(0, @pairs.remove(place))
      return false
    }
  }

  true
}

// The hinges that have no start yet stay stowed, so the timeline is clear after each addition.
fn add_move(
  sweeper: Sweeper,
  planned: Timeline,
  step: Step,
  hinge: Size,
  edit left: Int,
) -> Timeline {
  claim result.motors == planned.motors
  claim result.tracks[hinge].start is not none
  claim result.tracks == planned.tracks.with_item_at(hinge, Track {
    ..planned.tracks[hinge],
    start: result.tracks[hinge].start,
  })

  var suspects = Suspects { sweeper, pairs: sweeper.pairs_across[hinge] }
  var start: Size = 0
  loop {
    if planned.with_start(hinge, start) is some(tried) {
      // After all of the others, it's the order's own move, which takes the same path at any speed.
      has_one_path = sweeper.satellite.has_exact_speed() or start >= planned.end()
      is_clear = (has_one_path or suspects.are_clear_at_any_speeds(tried.tracks, start, edit left))
        and suspects.are_clear_at_samples(tried.tracks, start)
      if is_clear { return tried }
    }

    if start >= planned.end() {
      panic("the search found this move clear after the earlier ones")
    }

    start = next_start(planned, step, start)
  }
}

pub fn overlap_moves(sweeper: Sweeper, order: [Size], step: Step, motors: Motors) -> Timeline {
  claim timeline.drives(result.tracks, sweeper.satellite.panels, step) and result.motors == motors
  claim every hinge in order { result.tracks[hinge].start is not none }

  var planned = Timeline(sweeper.satellite.panels, step, motors), left = schedule_allowance
  for done, hinge in order {
    invariant every earlier in order[..done] {
      earlier < planned.tracks.size and planned.tracks[earlier].start is not none
    }

    planned = add_move(sweeper, planned, step, hinge, edit left)
  }

  planned
}
