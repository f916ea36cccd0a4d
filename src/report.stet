// What the command prints.
import ./craft { Craft }
import ./design { Design }
import ./plan { Deployment, Outcome }
import ./search { Attempt, DeadEnd }
import ./sweep { Clash }
import ./track { Degrees, Step, Track }

pub fn degrees(angle: Degrees) -> Text { "{angle.text().without_trailing_zeros()}°" }

pub fn seconds(described: Design, step: Step, ticks: Int) -> Text {
  "{(F64(ticks) * track.as_float(step) / described.degrees_per_second).to_fixed(2)} s"
}

fn names(satellite: Craft, parts: [Size]) -> Text {
  parts.map(part => satellite.name(part)).join(", ")
}

fn both_names(satellite: Craft, clash: Clash) -> Text {
  "{satellite.name(clash.a)} and {satellite.name(clash.b)}"
}

fn attempt_clash(satellite: Craft, step: Step, attempt: Attempt) -> Text {
  panel = satellite.panels[attempt.hinge]
  angle =
    Track { stowed: panel.stowed, open: panel.open, step, start: 0 }.angle_at(attempt.clash.tick)
  "{both_names(satellite, attempt.clash)} clash as {panel.name} reaches {degrees(angle)}"
}

// The outcome in one sentence.
pub fn verdict(described: Design, step: Step, outcome: Outcome) -> Text {
  satellite = described.satellite
  match outcome {
    :clear(found) => {
      time = seconds(described, step, found.timeline.end())
      "Clear: it opens in {time} with {described.motors.with_noun("motor", "motors")}."
    }
    :stowed_overlap(clash) => "Blocked: {both_names(satellite, clash)} overlap while stowed."
    :open_overlap(clash) => "Blocked: {both_names(satellite, clash)} overlap when fully open."
    :blocked(dead_end) => "Blocked: {attempt_clash(satellite, step, dead_end.furthest)}."
  }
}

fn deployment_lines(described: Design, step: Step, found: Deployment) -> List<Text> {
  satellite = described.satellite
  tracks = found.timeline.tracks
  alone = seconds(described, step, tracks.sum(motion => motion.duration()))
  var lines: List<Text> = [
    "One at a time, it takes {alone}: {names(satellite, found.order)}.",
    "",
    row("start", "end", "from", "to", "hinge"),
  ]

  for hinge in found.order.sorted_by(hinge => tracks[hinge].end() - tracks[hinge].duration()) {
    motion = tracks[hinge]
    lines.push(
      row(
        seconds(described, step, motion.end() - motion.duration()),
        seconds(described, step, motion.end()),
        degrees(motion.stowed),
        degrees(motion.open),
        satellite.name(hinge),
      )
    )
  }

  samples = (found.timeline.end() + 1).with_noun("step", "steps")
  lines + ["", "Nothing overlaps at any of {samples}, {degrees(step)} apart."]
}

fn row(start: Str, end: Str, from: Str, to: Str, hinge: Str) -> Text {
  "{start.pad_start(9)} {end.pad_start(9)} {from.pad_start(7)} {to.pad_start(7)}  {hinge}"
}

fn dead_end_lines(satellite: Craft, dead_end: DeadEnd) -> List<Text> {
  opened = dead_end.furthest.opened
  [
    if opened.is_empty() {
      "That's the first move."
    } else {
      "That's after opening {names(satellite, opened)}."
    },
    "No order is clear. The hinges involved: {names(satellite, dead_end.blamed)}.",
  ]
}

// `safe_step` is the largest with which one part can't jump through another.
pub fn text(described: Design, step: Step, safe_step: F64, outcome: Outcome) -> Text {
  var lines: List<Text> = [described.name, verdict(described, step, outcome)]
  match outcome {
    :clear(found) => {
      lines += deployment_lines(described, step, found)
      if track.as_float(step) > safe_step {
        lines.push("Careful: at this step, a thin part could pass through another between samples.")
      }
    }
    :blocked(dead_end) => lines += dead_end_lines(described.satellite, dead_end)
    :stowed_overlap(_) | :open_overlap(_) => {}
  }

  lines.join("\n") + "\n"
}
