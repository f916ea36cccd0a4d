// These tests read the report back as a team would, and follow it on the model of their design.
import json
import ./drafts { Draft }
import ./sweep { Sweeper }
import ./units { Degrees }

fn planned(draft: Draft, step: Step) -> (plan.Outcome, List<Text>) {
  described = design.parse(draft.file())
  outcome = plan.plan(Sweeper(described.satellite), step, described.motors)
  given = Answer { step, outcome, watch: Stopwatch(step, described.degrees_per_second, outcome) }
  (outcome, text(described, given).lines().map(line => "{line}"))
}

// One row of the schedule. Its times are turned back into samples.
data Printed { hinge: Size, start: Int, end: Int, from: Degrees, to: Degrees }

fn hinge_named(draft: Draft, name: Str) -> Size {
  draft.panels.find_where(leaf => leaf.name == name) else panic("a panel has that name")
}

fn read_hinges(draft: Draft, names: Str) -> List<Size> {
  names.trim_suffix(".").split_text(", ").map(name => hinge_named(draft, name))
}

fn read_angle(word: Str) -> Degrees {
  Degrees.read(word.trim_suffix("°")) else panic("it's an angle")
}

fn read_sample(draft: Draft, step: Step, word: Str) -> Int {
  time = word.to_float() else panic("it's a time")
  samples = time * draft.degrees_per_second / drafts.as_float(step)
  expect (samples - samples.round()).abs() <= 0.2501
  samples.round().to_int() else panic("it's finite")
}

fn read_schedule(draft: Draft, step: Step, lines: [Text]) -> List<Printed> {
  expect lines[4].words().list() == ["start", "end", "from", "to", "hinge"]
  lines[5..lines.size - 2].map(line => {
    words = line.words().list()
    [start, "s", end, "s", from, to, ..] = words else panic("it's a row")
    Printed {
      hinge: hinge_named(draft, words[6..].join(" ")),
      start: read_sample(draft, step, start),
      end: read_sample(draft, step, end),
      from: read_angle(from),
      to: read_angle(to),
    }
  })
}

// The angle of a hinge that has been turning for this many samples, if that's more than none.
fn turned(from: Degrees, to: Degrees, step: Step, samples: Int) -> F64 {
  travel = step * max(samples, 0)
  drafts.as_float(if to > from { min(from + travel, to) } else { max(from - travel, to) })
}

// Nothing here comes from the plan. `rows` are in the order of the panels.
fn expect_safe_to_follow(draft: Draft, step: Step, rows: [Printed], end: Int) {
  var before = draft.stowed()
  for sample in 0..=end {
    angles = rows.map(move => turned(move.from, move.to, step, sample - move.start))
    expect draft.overlaps(angles) == []
    expect rows.count(move => angles[move.hinge] != before[move.hinge]) <= draft.motors
    expect rows.all(
      move => (angles[move.hinge] == drafts.as_float(move.to)) == (sample >= move.end)
    )
    before = angles
  }

  expect before == draft.open()
}

// The first clash as one hinge opens after those: the angle that it has reached, and the pairs.
fn first_clash(
  draft: Draft,
  step: Step,
  opened: [Size],
  hinge: Size,
) -> (F64, List<(Text, Text)>)? {
  var angles = draft.stowed()
  for done in opened { angles[done] = draft.open()[done] }
  leaf = draft.panels[hinge]
  var sample = 0
  while angles[hinge] != drafts.as_float(leaf.open) {
    sample += 1
    angles[hinge] = turned(leaf.stowed, leaf.open, step, sample)
    pairs = draft.overlaps(angles, 0.0005)
    if not pairs.is_empty() { return (angles[hinge], pairs) }
  }

  none
}

// Reads a list of hinges, and checks that they can open in that order.
fn read_clear_order(draft: Draft, step: Step, names: Str) -> List<Size> {
  order = read_hinges(draft, names)
  for done, hinge in order {
    expect not order[..done].has(hinge) and first_clash(draft, step, order[..done], hinge) is none
  }

  order
}

fn expect_true_schedule(draft: Draft, step: Step, found: Deployment, lines: [Text]) {
  printed = read_schedule(draft, step, lines)
  expect printed.map(move => move.start).is_sorted()
  rows = printed.sorted_by(move => move.hinge)
  expect rows.size == draft.panels.size
  for hinge, leaf in draft.panels {
    motion = found.timeline.tracks[hinge]
    start = motion.first_sample() else panic("every hinge starts")
    expect rows[hinge]
      == Printed { hinge, start, end: motion.last_sample(), from: leaf.stowed, to: leaf.open }
  }

  end = rows.map(move => move.end).max() else panic("there are panels")
  expect read_sample(draft, step, lines[1].words().list()[4]) == end
  expect lines[1].contains(" s with {draft.motors} motor")
  last = lines[lines.size - 1].words().list()
  expect last[5] == (end + 1).with_commas() and read_angle(last[7]) == step
  expect_safe_to_follow(draft, step, rows, end)

  (total, some(names)) = lines[2].cut_text(" s: ") else panic("there's an order")
  expect read_clear_order(draft, step, names).size == draft.panels.size
  alone = F64(rows.sum(move => move.end - move.start)) * drafts.as_float(step)
  expect total.trim_prefix("One at a time, it takes ").to_float() is some(time)
    and time.is_near(alone / draft.degrees_per_second, 0.00501)
}

const speeds: List<F64> = [30, 0.001, 7, 400, 100_000]
const steps: List<Step> = [1, 2.5, 7, 0.625]

test "the printed schedule is the plan that was checked, and following it keeps every rule" {
  set_time_limit(120s)
  var clear = 0, delayed = 0
  for seed in 0..80 {
    draft = Draft { ..drafts.crowded_draft(u32(seed), 4), degrees_per_second: speeds[seed % 5] }
    step = steps[seed % 4]
    (:clear(found), lines) = planned(draft, step) else continue
    expect_true_schedule(draft, step, found, lines)
    clear += 1
    if found.timeline.tracks.count(motion => motion.start == 0) < draft.motors { delayed += 1 }
  }

  // Otherwise the drawn designs would be too easy to show anything.
  expect clear >= 20 and delayed >= 2
}

const kestrel: Str = embed "../examples/kestrel.json"

// Its tips start as soon as there's room, so a start that's printed too early would be a clash.
test "the example's schedule can be followed at any speed, step and motor limit" {
  index = each(0..10)
  draft = Draft {
    ..json.decode<Draft>(kestrel),
    degrees_per_second: speeds[index % 5],
    motors: [1, 3, 8][index % 3],
  }

  step = steps[index % 4]
  (:clear(found), lines) = planned(draft, step) else panic("the example is clear")
  expect_true_schedule(draft, step, found, lines)
}

// Every set of hinges that some order of clear moves can open.
fn reachable(draft: Draft, step: Step) -> List<List<Size>> {
  var reached: List<List<Size>> = [[]], next = 0
  while next < reached.size {
    opened = reached[next]
    next += 1
    for hinge in 0..draft.panels.size {
      after = (opened + [hinge]).sorted()
      if opened.has(hinge) or reached.has(after) { continue }
      if first_clash(draft, step, opened, hinge) is none { reached.push(after) }
    }
  }

  reached
}

test "a printed clash happens as it's told, and no order opens all of the hinges that it blames" {
  set_time_limit(120s)
  var at_first = 0, later = 0
  for seed in 0..100 {
    draft = drafts.crowded_draft(u32(seed), 5)
    (:blocked(:dead_end(_)), lines) = planned(draft, 7) else continue
    ["Blocked:", a, "and", b, "clash", "as", moving, "reaches", angle] =
      lines[1].words().list() else panic("it names a clash")
    var opened = List<Size>()
    if lines[2] == "That's the first move." {
      at_first += 1
    } else {
      opened = read_clear_order(draft, 7, lines[2].trim_prefix("That's after opening "))
      later += 1
    }

    hinge = hinge_named(draft, moving)
    expect first_clash(draft, 7, opened, hinge) is some((reached, pairs))
      and reached == drafts.as_float(read_angle(angle.trim_suffix(".")))
      and pairs.has((a, b))

    blamed = read_hinges(draft, lines[3].trim_prefix("No order is clear. The hinges involved: "))
    expect blamed.has(hinge)
    expect not reachable(draft, 7).any(open => blamed.all(each_hinge => open.has(each_hinge)))
  }

  expect at_first >= 5 and later >= 5
}

test "a design is refused at rest just when the parts that are named overlap there" (seed: u32) {
  draft = drafts.any_draft(seed, 3)
  stowed = draft.overlaps(draft.stowed(), 0.0005)
  open = draft.overlaps(draft.open(), 0.0005)
  sentence = planned(draft, 7).1[1]
  if not stowed.is_empty() {
    expect stowed.any(((a, b)) => sentence == "Blocked: {a} and {b} overlap while stowed.")
  } else if not open.is_empty() {
    expect open.any(((a, b)) => sentence == "Blocked: {a} and {b} overlap when fully open.")
  } else {
    expect not sentence.contains("overlap")
  }
}
