// Tries starts for one move, among the moves that have been given theirs. Which starts to try is up
// to schedule.stet.
import ./depths
import ./spread
import ./sweep { Sweeper }
import ./timeline { Timeline }
import ./track { Track }
import ./units { Time }

// The work that a whole schedule may spend on settling starts, as `spread.examine` counts it.
pub const schedule_allowance = 40_000_000

// A start that needs more than this is passed over. Hard ones can't use up all that's left, and
// easy ones are settled even when there's none.
fn start_allowance(work_left: Int) -> Int { max(work_left / 16, 30_000) }

pub type Trials {
  sweeper: read Sweeper,
  pub readonly planned: read Timeline,
  pub readonly hinge: Size,

  // The pairs that the move could bring together. The last that was in its way is likely to be in
  // the way of the next start too, so it's kept first.
  suspects: List<Size>,

  // What remains of `schedule_allowance`.
  pub readonly work_left: Int,
}

// A start that's passed over as unsettled counts as one that `clashes`.
pub type Trial = works | no_motor | clashes

pub fn Trials.new(sweeper: Sweeper, planned: Timeline, hinge: Size, work_left: Int) -> Trials {
  Trials { sweeper, planned, hinge, suspects: sweeper.pairs_across[hinge], work_left }
}

fn Trials.is_clear_at_samples(self, tracks: [Track], from: Size) -> Bool {
  @suspects.all(pair => @sweeper.first_clash(@sweeper.pairs[pair], tracks, from) is none)
}

fn Trials.is_clear_at_any_speeds(edit self, tracks: [Track], from: Size) -> Bool {
  var allowance = start_allowance(@work_left)
  for place in 0..@suspects.size {
    pair = @sweeper.pairs[@suspects[place]]
    before = allowance
    finding =
      spread.examine(@sweeper.satellite, tracks, pair, from, depths.in_trial, edit allowance)
    @work_left -= before - allowance
    if finding != :clear {
      @suspects.insert(0, @suspects.remove(place))
      return false
    }
  }

  true
}

pub fn Trials.try_start(edit self, start: Time) -> Trial {
  tried = @planned.with_start(@hinge, start) else return :no_motor
  step = tried.tracks[@hinge].step
  from = units.sample_until(step, start)

  // After all of the others, it's the order's own move, which takes the same path at any speed.
  is_last = start >= timeline.last_end(@planned.tracks)
  has_one_path = is_last or @sweeper.satellite.has_exact_speed()
  if (has_one_path or @is_clear_at_any_speeds(tried.tracks, from))
      and @is_clear_at_samples(tried.tracks, from) {
    return :works
  }

  // From a sample, it also has the samples that the order was found clear at. Every series of
  // starts comes to one such, so this is what keeps the schedule from trying forever.
  if is_last and start == units.time_at(step, from) {
    panic("the search found this move clear after the earlier ones")
  }

  :clashes
}
