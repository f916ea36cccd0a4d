// The motion that the animation shows: a whole deployment, or an attempt as far as its clash.
import ./block { Block }
import ./craft { Craft }
import ./motions
import ./plan { Outcome }
import ./search { Attempt }
import ./sweep { Clash }
import ./track { Track }
import ./units { Step }

// If there's a clash, it's at the last sample. A slower hinge may pass the angle of its
// clash just before that sample, so the last frame's parts are kept as they were found.
pub data Film { tracks: List<Track>, last_sample: Size, last_parts: List<Block>, clash: Clash? }

pub data Frame { sample: Int, parts: List<Block> }

fn replay(satellite: Craft, step: Step, attempt: Attempt) -> Film {
  tracks = motions.one_at_a_time(satellite, step, attempt.opened + [attempt.hinge])
  start = tracks[attempt.hinge].first_sample() else panic("it's last in the order")
  tried = motions.last_move_of(satellite, step, attempt)
  last_sample =
    start + tracks[attempt.hinge].samples_to(tried[attempt.hinge].angle_at(attempt.clash.sample))
  last_parts = satellite.pose(tried, attempt.clash.sample)
  Film { tracks, last_sample, last_parts, clash: Clash { ..attempt.clash, sample: last_sample } }
}

fn follow(satellite: Craft, tracks: [Track], last_sample: Size, clash: Clash?) -> Film {
  Film { tracks, last_sample, last_parts: satellite.pose(tracks, last_sample), clash }
}

pub fn Film.new(satellite: Craft, step: Step, outcome: Outcome) -> Film {
  match outcome {
    :clear(found) => follow(satellite, found.timeline.tracks, found.timeline.last_sample(), none)
    :blocked(:stowed_overlap(clash)) => follow(satellite, motions.all_stowed(satellite), 0, clash)
    :blocked(:open_overlap(clash)) => follow(satellite, motions.all_open(satellite), 0, clash)
    :blocked(:dead_end(dead_end)) => replay(satellite, step, dead_end.furthest)
  }
}

// Samples, evenly spaced from the first to the last. If nothing moves, there's just one.
pub fn Film.frames(self, satellite: Craft, count: Size) -> List<Frame> {
  require count >= 2

  List.filled_by(if @last_sample == 0 { 1 } else { count }, index => {
    sample = index * @last_sample / (count - 1)
    Frame {
      sample,
      parts: if sample == @last_sample { @last_parts } else { satellite.pose(@tracks, sample) },
    }
  })
}
