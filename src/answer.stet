// Chooses the step, and plans with it. Unless the step was asked for, it's made finer until what's
// called clear is clear between the samples too.
import ./craft { Craft }
import ./graze
import ./motions
import ./plan { Outcome }
import ./skips
import ./sweep { Clash, Sweeper }
import ./timeline { Motors }
import ./timer { Timer }
import ./units { Step }

// If the step `is_too_coarse`, a clear outcome may hide a clash, and has to come with a warning.
// A `hidden_overlap` is one that a step which was asked for is known to hide.
pub data Answer {
  step: Step,
  outcome: Outcome,
  is_too_coarse: Bool = false,
  hidden_overlap: Clash? = none,
  covers_every_moment: Bool = false,  // Whether "Clear" is said of more than the samples.
}

// Whether the outcome is clear, though its schedule or its order has a graze. The order's
// moves take the same path at any speeds, but the schedule's don't.
pub spec fn is_falsely_clear(satellite: Craft, step: Step, outcome: Outcome) -> Bool {
  outcome is :clear(found)
    and not (graze.is_safe_to_follow(satellite, found.timeline.tracks)
      and graze.no_panel_grazes(
        satellite,
        motions.one_at_a_time(satellite, step, found.order),
        graze.alone,
      ))
}

fn hides_graze(satellite: Craft, step: Step, outcome: Outcome) -> Bool {
  claim result == is_falsely_clear(satellite, step, outcome)

  :clear(found) = outcome else return false
  graze.has_graze(satellite, motions.one_at_a_time(satellite, step, found.order), graze.alone)
    or graze.schedule_grazes(satellite, found.timeline.tracks)
}

pub fn find(sweeper: Sweeper, asked: Step?, motors: Motors, flight_timer: Timer? = none) -> Answer {
  require asked is none or sweeper.satellite.has_exact_speed()

  claim before plan.plan(planned_sweeper, _, limit, _) {
    identical(planned_sweeper, sweeper) and limit == motors
  }

  claim if result.outcome is :clear(found) { found.flight_timer == flight_timer }

  claim if asked is some(step) { result.step == step }

  // Otherwise the step is a round one, and each that was passed over had a graze, or an order
  // that overlaps at a slower hinge's samples.
  claim if asked is none {
    sweep.round_steps.has(result.step) and result.step <= sweeper.starting_step(motors)
  }

  claim if asked is none {
    every step in sweep.round_steps {
      if result.step < step <= sweeper.starting_step(motors) {
        plan.plan(sweeper, step, motors, flight_timer) fails _
          or is_falsely_clear(
            sweeper.satellite,
            step,
            plan.plan(sweeper, step, motors, flight_timer),
          )
      }
    }
  }

  // A graze is only left at the finest step, and with a warning.
  claim if asked is none and is_falsely_clear(sweeper.satellite, result.step, result.outcome) {
    result.step == 0.001 and result.is_too_coarse
  }

  claim result.covers_every_moment == (asked is none and not result.is_too_coarse)

  var step = asked else sweeper.starting_step(motors)
  loop {
    outcome = plan.plan(sweeper, step, motors, flight_timer) catch needed {
      step = needed.step
      continue
    }

    grazes = asked is none and hides_graze(sweeper.satellite, step, outcome)
    if grazes and sweep.finer_step(step) is some(finer) {
      step = finer
    } else {
      can_jump = units.as_float(step) > sweeper.largest_safe_step(motors)
      hidden_overlap = if asked is not none and outcome is :clear(found) {
        skips.first_hidden_overlap(sweeper, found)
      } else {
        none
      }

      is_too_coarse = grazes or can_jump
      covers_every_moment = asked is none and not is_too_coarse
      return Answer { step, outcome, is_too_coarse, hidden_overlap, covers_every_moment }
    }
  }
}
