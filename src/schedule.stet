// Overlaps the moves of a clear order. Each in turn gets the earliest start at which a motor is
// free and nothing clashes, which may be before moves that came earlier in the order.
import ./sweep { Sweeper }
import ./timeline { Motors, Timeline }
import ./track { Degrees, Step }

// A move may start when another ends, or at intervals of about this much turning.
const start_interval: Degrees = 5

fn next_start(planned: Timeline, step: Step, after: Size) -> Size {
  interval = start_interval.units.ceil_div(step.units)
  var next = (after + 1).round_up(interval)
  for motion in planned.tracks {
    if motion.end() > after { next = min(next, motion.end()) }
  }

  next
}

// The hinges that have no start yet stay stowed, so the timeline is clear after each addition.
fn add_move(sweeper: Sweeper, planned: Timeline, step: Step, hinge: Size) -> Timeline {
  claim result.motors == planned.motors
  claim result.tracks[hinge].start is not none
  claim result.tracks == planned.tracks.with_item_at(hinge, track.Track {
    ..planned.tracks[hinge],
    start: result.tracks[hinge].start,
  })

  var start: Size = 0
  loop {
    if planned.with_start(hinge, start) is some(tried) {
      clashes = sweeper.pairs_across[hinge].any(
        pair => sweeper.first_clash(sweeper.pairs[pair], tried.tracks, start) is not none
      )
      if not clashes { return tried }
    }

    if start >= planned.end() {
      panic("the search found this move clear after the earlier ones")
    }

    start = next_start(planned, step, start)
  }
}

pub fn overlap_moves(sweeper: Sweeper, order: [Size], step: Step, motors: Motors) -> Timeline {
  claim timeline.drives(result.tracks, sweeper.satellite.panels, step) and result.motors == motors
  claim every hinge in order { result.tracks[hinge].start is not none }

  var planned = Timeline(sweeper.satellite.panels, step, motors)
  for done, hinge in order {
    invariant every earlier in order[..done] {
      earlier < planned.tracks.size and planned.tracks[earlier].start is not none
    }

    planned = add_move(sweeper, planned, step, hinge)
  }

  planned
}
