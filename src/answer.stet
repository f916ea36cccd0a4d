// Decides what's called clear, and what's warned of.
//
// A plan only covers its samples. So unless the step was asked for, it's made finer until the order
// and the schedule are clear between the samples too, and the starts are printed with enough places
// to keep them so.
import ./craft { Craft }
import ./depths
import ./design { Design }
import ./graze
import ./motions
import ./plan { Outcome }
import ./skips
import ./stopwatch { Stopwatch }
import ./sweep { Clash, Sweeper }
import ./timeline { Motors }
import ./timer { Timer }
import ./track { Track }
import ./units { Step }

pub type Warning =
  | hidden_overlap(Clash)  // A step that was asked for is known to hide this.
  | thin_part              // The step is so coarse that it may hide a clash.

// Only a clear outcome has warnings, which are in the order that they're printed.
pub data Answer { step: Step, outcome: Outcome, watch: Stopwatch, warnings: List<Warning> = [] }

pub spec fn Answer.ends_with_thin_part_warning(self) -> Bool { @warnings.last() == :thin_part }

// Whether the outcome is clear, though its schedule or its order has a graze. The order's moves
// take the same path at any speeds, but the schedule's don't.
pub spec fn is_falsely_clear(satellite: Craft, step: Step, outcome: Outcome) -> Bool {
  outcome is :clear(found)
    and not (graze.is_safe_to_follow(satellite, found.timeline.tracks)
      and graze.none_at_stated_speeds(
        satellite,
        motions.one_at_a_time(satellite, step, found.order),
        depths.in_order,
      ))
}

// Whether the order that's found at this step has a graze, or overlaps at a slower hinge's sample.
spec fn has_flawed_order(sweeper: Sweeper, step: Step) -> Bool {
  plan.find_order(sweeper, step) is :order(order)
    and (plan.clashes_at_own_speeds(sweeper, step, order)
      or graze.any_in_order(sweeper.satellite, step, order))
}

// Returns the plan at this step, or none if a finer one is needed. A schedule can be slow to make,
// so it isn't begun for an order that won't do.
fn try_step(sweeper: Sweeper, step: Step, motors: Motors, flight_timer: Timer?) -> Outcome? {
  order = match plan.find_order(sweeper, step) {
    :order(found) => found
    :blocked(obstacle) => return :blocked(obstacle)
  }

  satellite = sweeper.satellite
  if plan.clashes_at_own_speeds(sweeper, step, order)
      or graze.any_in_order(satellite, step, order) {
    return none
  }

  found = plan.deploy(sweeper, order, step, motors, flight_timer)
  if graze.any_in_schedule(satellite, found.timeline.tracks) { none } else { :clear(found) }
}

// A step and its plan, which `grazes` if the check between samples failed.
data Choice { step: Step, outcome: Outcome, grazes: Bool = false }

fn choose_step(sweeper: Sweeper, motors: Motors, flight_timer: Timer?) -> Choice {
  claim identical(result.outcome, plan.plan(sweeper, result.step, motors, flight_timer))
  claim result.grazes == is_falsely_clear(sweeper.satellite, result.step, result.outcome)
  claim if result.grazes { result.step == 0.001 }

  // The step is a round one, and each that was passed over needed to be.
  claim sweep.round_steps.has(result.step) and result.step <= sweeper.starting_step(motors)
  claim every step in sweep.round_steps {
    if result.step < step <= sweeper.starting_step(motors) {
      has_flawed_order(sweeper, step)
        or is_falsely_clear(sweeper.satellite, step, plan.plan(sweeper, step, motors, flight_timer))
    }
  }

  var step = sweeper.starting_step(motors)
  while sweep.finer_step(step) is some(finer) {
    if try_step(sweeper, step, motors, flight_timer) is some(outcome) {
      return Choice { step, outcome }
    }

    step = finer
  }

  // There's no finer step, so this plan stands even with a graze.
  outcome = plan.plan(sweeper, step, motors, flight_timer)
  grazes = outcome is :clear(found)
    and (graze.any_in_order(sweeper.satellite, step, found.order)
      or graze.any_in_schedule(sweeper.satellite, found.timeline.tracks))
  Choice { step, outcome, grazes }
}

// A team starts each hinge at its printed time, so places are added until that's safe too. With
// enough of them, the starts are the ones that have been checked already.
fn with_safe_starts(take watch: Stopwatch, satellite: Craft, tracks: [Track]) -> Stopwatch {
  claim result.as_printed(tracks) == tracks
    or graze.is_safe_to_follow(satellite, result.as_printed(tracks))

  loop {
    printed = watch.as_printed(tracks)
    if printed == tracks or not graze.any_in_schedule(satellite, printed) { return watch }
    watch.add_place()
  }
}

pub fn find(described: Design, asked: Step?, flight_timer: Timer? = none) -> Answer {
  require asked is none or described.satellite.has_exact_speed()

  // The outcome is the planner's, for this design and timer, and any step that was asked for.
  claim identical(
    result.outcome,
    plan.plan(Sweeper(described.satellite), result.step, described.motors, flight_timer),
  )
  claim if result.outcome is :clear(found) { found.flight_timer == flight_timer }
  claim if asked is some(step) { result.step == step }
  claim if asked is none {
    result.step == choose_step(Sweeper(described.satellite), described.motors, flight_timer).step
  }

  // A graze is only left at the finest step, and with a warning.
  claim if asked is none and is_falsely_clear(described.satellite, result.step, result.outcome) {
    result.step == 0.001 and result.ends_with_thin_part_warning()
  }

  // Without that warning, there's none from the printed starts either. A timer's aren't rounded.
  claim if asked is none
      and not result.ends_with_thin_part_warning()
      and flight_timer is none
      and result.outcome is :clear(found) {
    graze.is_safe_to_follow(described.satellite, result.watch.as_printed(found.timeline.tracks))
  }

  sweeper = Sweeper(described.satellite)
  Choice { step, outcome, grazes } = if asked is some(own) {
    Choice { step: own, outcome: plan.plan(sweeper, own, described.motors, flight_timer) }
  } else {
    choose_step(sweeper, described.motors, flight_timer)
  }

  var watch = Stopwatch(step, described.degrees_per_second, outcome), warnings = List<Warning>()
  if outcome is :clear(found) {
    if asked is not none and skips.first_hidden_overlap(sweeper, found) is some(clash) {
      warnings.push(:hidden_overlap(clash))
    }

    if grazes or units.as_float(step) > sweeper.largest_safe_step(described.motors) {
      warnings.push(:thin_part)
    } else if asked is none and flight_timer is none {
      watch = with_safe_starts(watch, described.satellite, found.timeline.tracks)
    }
  }

  Answer { step, outcome, watch, warnings }
}
