// What the command prints.
import ./answer { Answer }
import ./craft { Craft }
import ./design { Design }
import ./graze
import ./plan { Deployment, Outcome }
import ./search { Attempt, DeadEnd }
import ./sweep { Clash }
import ./timeline
import ./timer { Seconds }
import ./track { Track }
import ./units { Angle, Step, Time }

pub fn degrees<D: Decimal>(angle: D) -> Text { "{angle.text().without_trailing_zeros()}°" }

// Writes times as seconds, all with the same number of decimal places.
pub type Stopwatch { step: Step, degrees_per_second: F64, places: Size }

// A team starts each hinge at its printed time. So this has the fewest places, from two up, that
// keep every start and end within a quarter of a step, and keep what was promised of the schedule.
// A start that's on a timer's tick is exact with two.
pub fn Stopwatch.new(described: Design, given: Answer) -> Stopwatch {
  claim if given.covers_every_moment
      and given.outcome is :clear(found)
      and found.flight_timer is none {
    result.as_printed(found.timeline.tracks) == found.timeline.tracks
      or graze.is_safe_to_follow(described.satellite, result.as_printed(found.timeline.tracks))
  }

  step = given.step
  var watch = Stopwatch { step, degrees_per_second: described.degrees_per_second, places: 2 }
  :clear(found) = given.outcome else return watch
  var times = found.timeline.tracks.map(motion => motion.end())
  if found.flight_timer is none {
    times += found.timeline.tracks.filter_map(motion => motion.start)
  }

  one_sample = watch.exact(units.time_at(step, 1))
  while times.any(time => watch.rounding(time) > one_sample / 4) { watch.places += 1 }
  if not given.covers_every_moment or found.flight_timer is not none { return watch }

  // With enough places, the starts are the ones that have been checked already.
  loop {
    printed = watch.as_printed(found.timeline.tracks)
    if printed == found.timeline.tracks or not graze.schedule_grazes(described.satellite, printed) {
      return watch
    }

    watch.places += 1
  }
}

// The moves, if each starts at the time that's read from its row.
pub fn Stopwatch.as_printed(self, tracks: [Track]) -> List<Track> {
  tracks.map(motion => {
    time = motion.start else panic("every hinge of a deployment starts")
    printed = @number(time).to_float() else panic("it's a number")
    late = units.rounded_time_to_turn((printed - @exact(time)) * @degrees_per_second)
    Track { ..motion, start: time + late }
  })
}

fn Stopwatch.exact(self, time: Time) -> F64 { units.in_degrees(@step, time) / @degrees_per_second }

fn Stopwatch.rounding(self, time: Time) -> F64 {
  (@exact(time).round_to(@places) - @exact(time)).abs()
}

fn Stopwatch.number(self, time: Time) -> Text { @exact(time).to_fixed(@places) }

pub fn Stopwatch.seconds(self, time: Time) -> Text { "{@number(time)} s" }

fn Stopwatch.unrounded(self, time: Seconds) -> Text { "{time}{"0".repeat(@places - 2)} s" }

fn names(satellite: Craft, parts: [Size]) -> Text {
  parts.map(part => satellite.name(part)).join(", ")
}

fn both_names(satellite: Craft, clash: Clash) -> Text {
  "{satellite.name(clash.a)} and {satellite.name(clash.b)}"
}

fn attempt_clash(satellite: Craft, step: Step, attempt: Attempt) -> Text {
  panel = satellite.panels[attempt.hinge]
  angle = attempt.track(satellite, step).angle_at(attempt.clash.sample)
  "{both_names(satellite, attempt.clash)} clash as {panel.name} reaches {degrees(angle)}"
}

// How long some moves take. With a tolerance, that's at their slowest.
fn total(described: Design, watch: Stopwatch, time: Time) -> Text {
  if described.tolerance > 0 { "at most {watch.seconds(time)}" } else { watch.seconds(time) }
}

// The outcome in one sentence.
pub fn verdict(described: Design, step: Step, outcome: Outcome, watch: Stopwatch) -> Text {
  satellite = described.satellite
  match outcome {
    :clear(found) => {
      time = total(described, watch, timeline.last_end(found.timeline.tracks))
      "Clear: it opens in {time} with {described.motors.with_noun("motor", "motors")}."
    }
    :stowed_overlap(clash) => "Blocked: {both_names(satellite, clash)} overlap while stowed."
    :open_overlap(clash) => "Blocked: {both_names(satellite, clash)} overlap when fully open."
    :blocked(dead_end) => "Blocked: {attempt_clash(satellite, step, dead_end.furthest)}."
  }
}

// One row of the printed schedule. With a timer, `tick` is its start.
data Move { hinge: Size, start: Time, tick: Seconds?, end: Time, from: Angle, to: Angle }

// Moves that start together keep the order that the search found.
fn moves(found: Deployment) -> List<Move> {
  spec tracks = found.timeline.tracks

  // Each hinge has one row, with the times and the angles that were checked.
  claim result.size == tracks.size
  claim every hinge, motion in tracks {
    any move in result {
      move.hinge == hinge
        and motion.start == move.start
        and motion.end() == move.end
        and motion.first_sample() is some(first_sample)
        and motion.angle_at(first_sample) == units.fine(move.from)
        and motion.angle_at(motion.last_sample()) == units.fine(move.to)
    }
  }

  claim every i in 1..result.size { result[i - 1].start <= result[i].start }

  // A row lasts as long as the move would from time 0, wherever it starts.
  claim every move in result {
    move.end - move.start == Track { ..tracks[move.hinge], start: 0 }.end()
  }

  // With a timer, a row starts at a whole number of ticks, and that's the start that was checked.
  claim if found.flight_timer is some(clock) {
    every move in result {
      move.tick is some(time)
        and tracks[move.hinge].start is some(start)
        and clock.is_tick(time, start)
    }
  }

  // Someone who follows the rows never needs another motor.
  claim every time: Time {
    result.count(move => move.start <= time < move.end) <= found.timeline.motors
  }

  by_hinge = List.filled_by(found.timeline.tracks.size, hinge => {
    motion = found.timeline.tracks[hinge]
    start = motion.start else panic("every hinge of a deployment starts")
    tick = found.flight_timer?.seconds_at(start)
    Move { hinge, start, tick, end: motion.end(), from: motion.stowed, to: motion.open }
  })

  by_hinge.sorted_by(move => (move.start, found.order.find(move.hinge) else panic("it's there")))
}

fn deployment_lines(described: Design, watch: Stopwatch, found: Deployment) -> List<Text> {
  satellite = described.satellite
  tracks = found.timeline.tracks
  alone = total(described, watch, tracks.sum(motion => motion.duration()))
  width = max(9, watch.seconds(timeline.last_end(tracks)).size)
  var lines: List<Text> = [
    "One at a time, it takes {alone}: {names(satellite, found.order)}.",
    "",
    row(width, "start", "end", "from", "to", "hinge"),
  ]

  for move in moves(found) {
    lines.push(
      row(
        width,
        if move.tick is some(time) { watch.unrounded(time) } else { watch.seconds(move.start) },
        watch.seconds(move.end),
        degrees(move.from),
        degrees(move.to),
        satellite.name(move.hinge),
      )
    )
  }

  samples = (found.timeline.last_sample() + 1).with_noun("step", "steps")
  lines + ["", "Nothing overlaps at any of {samples}, {degrees(watch.step)} apart."]
}

fn row(time_width: Size, start: Str, end: Str, from: Str, to: Str, hinge: Str) -> Text {
  "{start.pad_start(time_width)} {end.pad_start(time_width)} {from.pad_start(7)} {to.pad_start(7)}  {hinge}"
}

fn dead_end_lines(satellite: Craft, dead_end: DeadEnd) -> List<Text> {
  opened = dead_end.furthest.opened
  [
    if opened.is_empty() {
      "That's the first move."
    } else {
      "That's after opening {names(satellite, opened)}."
    },
    "No order is clear. The hinges involved: {names(satellite, dead_end.blamed)}.",
  ]
}

const warning: Str =
  "Careful: at this step, a thin part could pass through another between samples."

pub fn text(described: Design, given: Answer, watch: Stopwatch) -> Text {
  claim if given.is_too_coarse and given.outcome is :clear(_) { result.ends_with("{warning}\n") }

  Answer { step, outcome, is_too_coarse, hidden_overlap, covers_every_moment: _ } = given
  var lines: List<Text> = [described.name, verdict(described, step, outcome, watch)]
  match outcome {
    :clear(found) => {
      lines += deployment_lines(described, watch, found)
      if described.tolerance > 0 {
        lines.push("That holds with each hinge up to {described.tolerance}% fast or slow.")
      }

      if found.flight_timer is some(clock) {
        period = clock.period.text().without_trailing_zeros()
        lines.push("Every start is on a tick of the {period} s timer.")
      }

      if hidden_overlap is some(clash) {
        parts = both_names(described.satellite, clash)
        lines.push("Careful: {parts} overlap between samples. Try it without --step.")
      }

      if is_too_coarse { lines.push(warning) }
    }
    :blocked(dead_end) => lines += dead_end_lines(described.satellite, dead_end)
    :stowed_overlap(_) | :open_overlap(_) => {}
  }

  lines.join("\n") + "\n"
}
