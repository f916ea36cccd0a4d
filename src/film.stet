// The motion that the animation shows: a whole deployment, or an attempt as far as its clash.
import ./block { Block }
import ./craft { Craft }
import ./plan { Outcome }
import ./search { Attempt }
import ./sweep { Clash }
import ./track { Step, Track }

// If there's a clash, it's at the last tick, `end`.
pub data Film { tracks: List<Track>, end: Size, clash: Clash? }

pub data Frame { tick: Int, parts: List<Block> }

fn replay(satellite: Craft, step: Step, attempt: Attempt) -> Film {
  tracks = plan.one_at_a_time(satellite, step, attempt.opened + [attempt.hinge])
  start = tracks[attempt.hinge].start else panic("it's last in the order")
  end = start + attempt.clash.tick
  Film { tracks, end, clash: Clash { ..attempt.clash, tick: end } }
}

pub fn Film.new(satellite: Craft, step: Step, outcome: Outcome) -> Film {
  match outcome {
    :clear(found) => Film { tracks: found.timeline.tracks, end: found.timeline.end(), clash: none }
    :stowed_overlap(clash) => Film { tracks: plan.stowed_tracks(satellite), end: 0, clash }
    :open_overlap(clash) => Film { tracks: plan.open_tracks(satellite), end: 0, clash }
    :blocked(dead_end) => replay(satellite, step, dead_end.furthest)
  }
}

// Sampled steps, evenly spaced from the first to the last. If nothing moves, there's just one.
pub fn Film.frames(self, satellite: Craft, count: Size) -> List<Frame> {
  require count >= 2

  List.filled_by(if @end == 0 { 1 } else { count }, index => {
    tick = index * @end / (count - 1)
    Frame { tick, parts: satellite.pose(@tracks, tick) }
  })
}
