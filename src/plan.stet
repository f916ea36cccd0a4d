// Plans a deployment. The search and the schedule propose one, and a plain check of every pair of
// parts at every sample decides.
import parallel
import ./craft { Craft }
import ./final_check { confirm_clash, is_real, no_panel_overlaps }
import ./graze
import ./motions
import ./schedule { Schedule }
import ./search { Attempt, DeadEnd, Finding }
import ./sweep { Clash, Sweeper }
import ./timeline { Motors, Timeline }
import ./timer { Timer }
import ./track { Track }
import ./units { Step, Time }

// `order` is the one that the search found, before its moves were overlapped.
pub type Deployment {
  pub readonly order: List<Size>,
  pub readonly timeline: Timeline,
  pub readonly flight_timer: Timer?,
  pub readonly skips: List<List<Track>>,  // As in a Schedule.
}
  claim search.is_order_of(@order, @timeline.tracks.size)
  claim every motion in @timeline.tracks { motion.start is not none }
  claim if @flight_timer is some(clock) {
    every motion in @timeline.tracks { clock.starts_on_tick(motion) }
  }

pub type Outcome =
  | clear(Deployment)
  | stowed_overlap(Clash)
  | open_overlap(Clash)
  | blocked(DeadEnd)

// With a tolerance or different speeds, the order has to be found again at this step.
pub data NeedsFinerStep { step: Step }

// A slower hinge is sampled at angles that the search skips.
fn clashes_at_own_speeds(sweeper: Sweeper, step: Step, order: [Size]) -> Bool {
  if sweeper.satellite.panels.all(panel => panel.pace.speed == panel.pace.fastest) { return false }
  tracks = motions.one_at_a_time(sweeper.satellite, step, order)
  parallel.map(sweeper.pairs, pair => sweeper.first_clash(pair, tracks, 0) is not none).has(true)
}

// Whether the order that's found at this step has a graze, or overlaps at a sample.
pub spec fn has_flawed_order(sweeper: Sweeper, step: Step) -> Bool {
  search.find_order(sweeper, step) is :order(order)
    and (clashes_at_own_speeds(sweeper, step, order)
      or graze.has_graze(
        sweeper.satellite,
        motions.one_at_a_time(sweeper.satellite, step, order),
        graze.alone,
      ))
}

// The schedule counts on each move being clear after the earlier ones, at its own samples. It can
// also be slow to make at many speeds, so it isn't begun for an order that has a graze.
fn find_order(sweeper: Sweeper, step: Step) -> Finding {
  satellite = sweeper.satellite
  finding = search.find_order(sweeper, step)
  if satellite.has_exact_speed() { return finding }
  :order(order) = finding else return finding
  clashes = clashes_at_own_speeds(sweeper, step, order)
  if sweep.finer_step(step) is some(finer)
      and (clashes
        or graze.has_graze(satellite, motions.one_at_a_time(satellite, step, order), graze.alone)) {
    fail NeedsFinerStep { step: finer }
  }

  if clashes { search.find_order(sweeper, step, :own_speeds) } else { finding }
}

pub fn plan(sweeper: Sweeper, step: Step, motors: Motors, flight_timer: Timer? = none) -> Outcome {
  // Nothing overlaps at any sample.
  claim if succeeds and result is :clear(found) {
    every sample in 0..=found.timeline.last_sample() {
      no_panel_overlaps(sweeper.satellite, sweeper.satellite.pose(found.timeline.tracks, sample))
    }
  }

  // Every hinge goes from its stowed angle to its open one, by the step that was asked for, and
  // at its own pace.
  claim if succeeds and result is :clear(found) {
    every hinge, panel in sweeper.satellite.panels {
      found.timeline.tracks[hinge].angle_at(0) == units.fine(panel.stowed)
        and found.timeline.tracks[hinge].angle_at(found.timeline.last_sample())
          == units.fine(panel.open)
        and found.timeline.tracks[hinge].step == step
        and found.timeline.tracks[hinge].pace == panel.pace
    }
  }

  // The motor limit is never exceeded.
  claim if succeeds and result is :clear(found) { found.timeline.motors == motors }
  claim if succeeds and result is :clear(found) {
    every time: Time {
      timeline.motors_in_use(found.timeline.tracks, time) <= motors
    }
  }

  // The starts are on the ticks of the timer that was asked for.
  claim if succeeds and result is :clear(found) { found.flight_timer == flight_timer }

  // A clash that's reported is there, in the pose that it's reported for.
  spec given = sweeper.satellite
  claim if succeeds {
    match result {
      :clear(_) => true
      :stowed_overlap(clash) =>
        is_real(clash, given, given.pose(motions.all_stowed(given), clash.sample))
      :open_overlap(clash) =>
        is_real(clash, given, given.pose(motions.all_open(given), clash.sample))
      :blocked(DeadEnd { furthest, .. }) => is_real(
        furthest.clash,
        given,
        given.pose(motions.last_move_of(given, step, furthest), furthest.clash.sample),
      )
    }
  }

  // It only asks for a finer step where the order needs one.
  claim if fails NeedsFinerStep { step: finer } {
    not given.has_exact_speed()
      and sweep.finer_step(step) == finer
      and has_flawed_order(sweeper, step)
  }

  satellite = sweeper.satellite
  if sweeper.clash_at_rest(motions.all_stowed(satellite)) is some(clash) {
    confirm_clash(satellite, motions.all_stowed(satellite), clash)
    return :stowed_overlap(clash)
  }

  if sweeper.clash_at_rest(motions.all_open(satellite)) is some(clash) {
    confirm_clash(satellite, motions.all_open(satellite), clash)
    return :open_overlap(clash)
  }

  order = match find_order(sweeper, step) {
    :order(found) => found
    :dead_end(dead_end) => {
      attempt = dead_end.furthest
      confirm_clash(satellite, motions.last_move_of(satellite, step, attempt), attempt.clash)
      return :blocked(dead_end)
    }
  }

  Schedule { timeline: planned, skips } =
    schedule.overlap_moves(sweeper, order, step, motors, flight_timer)
  if not final_check.is_clear(satellite, planned) { panic("the schedule let two parts overlap") }
  :clear(Deployment { order, timeline: planned, flight_timer, skips })
}
