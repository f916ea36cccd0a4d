// Plans a deployment at one step, looking only at its samples. The search and the schedule propose,
// and the final check confirms. Whether that's enough to call it clear is up to answer.stet.
import parallel
import ./craft { Craft }
import ./final_check { confirm_clash, is_real }
import ./motions
import ./schedule { Schedule }
import ./search { DeadEnd, Sampling }
import ./skips { SkippedTick }
import ./sweep { Clash, Sweeper }
import ./timeline { Motors, Timeline }
import ./timer { Timer }
import ./units { Step, Time }

// `order` is the one that the search found, before its moves were overlapped.
pub type Deployment {
  pub readonly order: List<Size>,
  pub readonly timeline: Timeline,
  pub readonly flight_timer: Timer?,
  pub readonly skipped_ticks: List<SkippedTick>,  // Only for the hidden-overlap warning.
}
  claim search.is_order_of(@order, @timeline.tracks.size)
  claim every motion in @timeline.tracks { motion.start is not none }
  claim if @flight_timer is some(clock) {
    every motion in @timeline.tracks { clock.starts_on_tick(motion) }
  }

pub type Obstacle = stowed_overlap(Clash) | open_overlap(Clash) | dead_end(DeadEnd)
pub type Finding = order(List<Size>) | blocked(Obstacle)
pub type Outcome = clear(Deployment) | blocked(Obstacle)

// Whether the obstacle's clash is there, in the pose that it's reported for.
pub spec fn is_confirmed(obstacle: Obstacle, satellite: Craft, step: Step) -> Bool {
  match obstacle {
    :stowed_overlap(clash) => is_real(clash, satellite, motions.all_stowed(satellite))
    :open_overlap(clash) => is_real(clash, satellite, motions.all_open(satellite))
    :dead_end(DeadEnd { furthest, .. }) => {
      is_real(furthest.clash, satellite, motions.last_move_of(satellite, step, furthest))
    }
  }
}

pub fn find_order(sweeper: Sweeper, step: Step, sampling: Sampling = :whole_steps) -> Finding {
  claim if result is :order(order) { search.is_order_of(order, sweeper.satellite.panels.size) }
  claim if result is :blocked(obstacle) { is_confirmed(obstacle, sweeper.satellite, step) }

  satellite = sweeper.satellite
  if sweeper.clash_at_rest(motions.all_stowed(satellite)) is some(clash) {
    confirm_clash(satellite, motions.all_stowed(satellite), clash)
    return :blocked(:stowed_overlap(clash))
  }

  if sweeper.clash_at_rest(motions.all_open(satellite)) is some(clash) {
    confirm_clash(satellite, motions.all_open(satellite), clash)
    return :blocked(:open_overlap(clash))
  }

  match search.find_order(sweeper, step, sampling) {
    :order(order) => :order(order)
    :dead_end(dead_end) => {
      attempt = dead_end.furthest
      confirm_clash(satellite, motions.last_move_of(satellite, step, attempt), attempt.clash)
      :blocked(:dead_end(dead_end))
    }
  }
}

// A slower hinge is sampled at angles that a search by whole steps skips.
pub fn clashes_at_own_speeds(sweeper: Sweeper, step: Step, order: [Size]) -> Bool {
  if sweeper.satellite.panels.all(panel => panel.pace.speed == panel.pace.fastest) { return false }
  tracks = motions.one_at_a_time(sweeper.satellite, step, order)
  parallel.map(sweeper.pairs, pair => sweeper.first_clash(pair, tracks, 0) is not none).has(true)
}

// The order mustn't clash at the hinges' own speeds, since the schedule counts on each move being
// clear after the earlier ones.
pub fn deploy(
  sweeper: Sweeper,
  order: [Size],
  step: Step,
  motors: Motors,
  flight_timer: Timer?,
) -> Deployment {
  proved require search.is_order_of(order, sweeper.satellite.panels.size)

  Schedule { timeline: planned, skipped_ticks } =
    schedule.overlap_moves(sweeper, order, step, motors, flight_timer)
  if not final_check.is_clear(sweeper.satellite, planned) {
    panic("the schedule let two parts overlap")
  }

  Deployment { order, timeline: planned, flight_timer, skipped_ticks }
}

// The best that can be done at this step.
pub fn plan(sweeper: Sweeper, step: Step, motors: Motors, flight_timer: Timer? = none) -> Outcome {
  spec satellite = sweeper.satellite

  // Nothing overlaps at any sample.
  claim if result is :clear(found) {
    every sample in 0..=found.timeline.last_sample() {
      final_check.no_panel_overlaps(satellite, satellite.pose(found.timeline.tracks, sample))
    }
  }

  // Every hinge goes from its stowed angle to its open one, by the step that was asked for, and
  // at its own pace.
  claim if result is :clear(found) {
    every hinge, panel in satellite.panels {
      found.timeline.tracks[hinge].angle_at(0) == units.fine(panel.stowed)
        and found.timeline.tracks[hinge].angle_at(found.timeline.last_sample())
          == units.fine(panel.open)
        and found.timeline.tracks[hinge].step == step
        and found.timeline.tracks[hinge].pace == panel.pace
    }
  }

  // The motor limit is never exceeded.
  claim if result is :clear(found) { found.timeline.motors == motors }
  claim if result is :clear(found) {
    every time: Time {
      timeline.motors_in_use(found.timeline.tracks, time) <= motors
    }
  }

  // The starts are on the ticks of the timer that was asked for.
  claim if result is :clear(found) { found.flight_timer == flight_timer }

  claim if result is :blocked(obstacle) { is_confirmed(obstacle, satellite, step) }

  var finding = find_order(sweeper, step)
  if finding is :order(order) and clashes_at_own_speeds(sweeper, step, order) {
    finding = find_order(sweeper, step, :own_speeds)
  }

  match finding {
    :order(order) => :clear(deploy(sweeper, order, step, motors, flight_timer))
    :blocked(obstacle) => :blocked(obstacle)
  }
}
