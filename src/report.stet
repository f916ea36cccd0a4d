// What the command prints.
import ./answer { Answer, Warning }
import ./craft { Craft }
import ./design { Design }
import ./plan { Deployment, Obstacle }
import ./search { Attempt, DeadEnd }
import ./stopwatch { Stopwatch }
import ./sweep { Clash }
import ./timeline
import ./timer { Seconds }
import ./track { Track }
import ./units { Angle, Step, Time }

pub fn degrees<D: Decimal>(angle: D) -> Text { "{angle.text().without_trailing_zeros()}°" }

fn names(satellite: Craft, parts: [Size]) -> Text {
  parts.map(part => satellite.name(part)).join(", ")
}

fn both_names(satellite: Craft, clash: Clash) -> Text {
  "{satellite.name(clash.a)} and {satellite.name(clash.b)}"
}

fn attempt_clash(satellite: Craft, step: Step, attempt: Attempt) -> Text {
  panel = satellite.panels[attempt.hinge]
  angle = attempt.track(satellite, step).angle_at(attempt.clash.sample)
  "{both_names(satellite, attempt.clash)} clash as {panel.name} reaches {degrees(angle)}"
}

// How long some moves take. With a tolerance, that's at their slowest.
fn total(described: Design, watch: Stopwatch, time: Time) -> Text {
  if described.tolerance > 0 { "at most {watch.seconds(time)}" } else { watch.seconds(time) }
}

fn obstacle_text(satellite: Craft, step: Step, obstacle: Obstacle) -> Text {
  match obstacle {
    :stowed_overlap(clash) => "{both_names(satellite, clash)} overlap while stowed"
    :open_overlap(clash) => "{both_names(satellite, clash)} overlap when fully open"
    :dead_end(dead_end) => attempt_clash(satellite, step, dead_end.furthest)
  }
}

// The outcome in one sentence.
pub fn verdict(described: Design, given: Answer) -> Text {
  match given.outcome {
    :clear(found) => {
      time = total(described, given.watch, timeline.last_end(found.timeline.tracks))
      "Clear: it opens in {time} with {described.motors.with_noun("motor", "motors")}."
    }
    :blocked(obstacle) => "Blocked: {obstacle_text(described.satellite, given.step, obstacle)}."
  }
}

// One row of the printed schedule. With a timer, `tick` is its start.
data Move { hinge: Size, start: Time, tick: Seconds?, end: Time, from: Angle, to: Angle }

// Moves that start together keep the order that the search found.
fn moves(found: Deployment) -> List<Move> {
  spec tracks = found.timeline.tracks

  // Each hinge has one row, with the times and the angles that were checked.
  claim result.size == tracks.size
  claim every hinge, motion in tracks {
    any move in result {
      move.hinge == hinge
        and motion.start == move.start
        and motion.end() == move.end
        and motion.first_sample() is some(first_sample)
        and motion.angle_at(first_sample) == units.fine(move.from)
        and motion.angle_at(motion.last_sample()) == units.fine(move.to)
    }
  }

  claim every i in 1..result.size { result[i - 1].start <= result[i].start }

  // A row lasts as long as the move would from time 0, wherever it starts.
  claim every move in result {
    move.end - move.start == Track { ..tracks[move.hinge], start: 0 }.end()
  }

  // With a timer, a row starts at a whole number of ticks, and that's the start that was checked.
  claim if found.flight_timer is some(clock) {
    every move in result {
      move.tick is some(time)
        and tracks[move.hinge].start is some(start)
        and clock.is_tick(time, start)
    }
  }

  // Someone who follows the rows never needs another motor.
  claim every time: Time {
    result.count(move => move.start <= time < move.end) <= found.timeline.motors
  }

  by_hinge = List.filled_by(found.timeline.tracks.size, hinge => {
    motion = found.timeline.tracks[hinge]
    start = motion.start else panic("every hinge of a deployment starts")
    tick = found.flight_timer?.seconds_at(start)
    Move { hinge, start, tick, end: motion.end(), from: motion.stowed, to: motion.open }
  })

  by_hinge.sorted_by(move => (move.start, found.order.find(move.hinge) else panic("it's there")))
}

fn deployment_lines(described: Design, given: Answer, found: Deployment) -> List<Text> {
  satellite = described.satellite
  watch = given.watch
  tracks = found.timeline.tracks
  alone = total(described, watch, tracks.sum(motion => motion.duration()))
  width = max(9, watch.seconds(timeline.last_end(tracks)).size)
  var lines: List<Text> = [
    "One at a time, it takes {alone}: {names(satellite, found.order)}.",
    "",
    row(width, "start", "end", "from", "to", "hinge"),
  ]

  for move in moves(found) {
    lines.push(
      row(
        width,
        if move.tick is some(time) { watch.unrounded(time) } else { watch.seconds(move.start) },
        watch.seconds(move.end),
        degrees(move.from),
        degrees(move.to),
        satellite.name(move.hinge),
      )
    )
  }

  samples = (found.timeline.last_sample() + 1).with_noun("step", "steps")
  lines += ["", "Nothing overlaps at any of {samples}, {degrees(given.step)} apart."]
  if described.tolerance > 0 {
    lines.push("That holds with each hinge up to {described.tolerance}% fast or slow.")
  }

  if found.flight_timer is some(clock) {
    period = clock.period.text().without_trailing_zeros()
    lines.push("Every start is on a tick of the {period} s timer.")
  }

  lines
}

fn row(time_width: Size, start: Str, end: Str, from: Str, to: Str, hinge: Str) -> Text {
  "{start.pad_start(time_width)} {end.pad_start(time_width)} {from.pad_start(7)} {to.pad_start(7)}  {hinge}"
}

fn dead_end_lines(satellite: Craft, dead_end: DeadEnd) -> List<Text> {
  opened = dead_end.furthest.opened
  [
    if opened.is_empty() {
      "That's the first move."
    } else {
      "That's after opening {names(satellite, opened)}."
    },
    "No order is clear. The hinges involved: {names(satellite, dead_end.blamed)}.",
  ]
}

const thin_part_warning: Str =
  "Careful: at this step, a thin part could pass through another between samples."

fn warning_line(satellite: Craft, warning: Warning) -> Text {
  match warning {
    :hidden_overlap(clash) => {
      "Careful: {both_names(satellite, clash)} overlap between samples. Try it without --step."
    }
    :thin_part => thin_part_warning
  }
}

pub fn text(described: Design, given: Answer) -> Text {
  claim if given.ends_with_thin_part_warning() { result.ends_with("{thin_part_warning}\n") }

  var lines: List<Text> = [described.name, verdict(described, given)]
  match given.outcome {
    :clear(found) => lines += deployment_lines(described, given, found)
    :blocked(:dead_end(dead_end)) => lines += dead_end_lines(described.satellite, dead_end)
    :blocked(:stowed_overlap(_) | :open_overlap(_)) => {}
  }

  lines += given.warnings.map(warning => warning_line(described.satellite, warning))
  lines.join("\n") + "\n"
}
