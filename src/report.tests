// These tests read the report back as a team would, and follow it on the model of their design.
import ./catalog { kestrel }
import ./drafts { Draft }
import ./printout { Printout, hinge_named, read_angle, read_hinges }
import ./sweep { Sweeper }
import ./units { Degrees }

fn planned(draft: Draft, step: Step) -> (plan.Outcome, Text) {
  described = design.parse(draft.file())
  outcome = plan.plan(Sweeper(described.satellite), step, described.motors)
  given = Answer { step, outcome, watch: Stopwatch(step, described.degrees_per_second, outcome) }
  (outcome, text(described, given))
}

// The angle of a hinge that has been turning for this many samples, if that's more than none.
fn turned(from: Degrees, to: Degrees, step: Step, samples: Int) -> F64 {
  travel = step * max(samples, 0)
  drafts.as_float(if to > from { min(from + travel, to) } else { max(from - travel, to) })
}

// Nothing here comes from the plan.
fn expect_safe_to_follow(draft: Draft, told: Printout) {
  rows = told.rows_by_hinge()
  var before = draft.stowed()
  for sample in 0..=told.samples_in(told.opens_in) {
    angles =
      rows.map(row => turned(row.from, row.to, told.step, sample - told.samples_in(row.start)))
    expect draft.overlaps(angles) == []
    expect rows.count(row => angles[row.hinge] != before[row.hinge]) <= draft.motors
    for row in rows {
      expect (angles[row.hinge] == drafts.as_float(row.to)) == (sample >= told.samples_in(row.end))
    }

    before = angles
  }

  expect before == draft.open()
}

// The first clash as one hinge opens after those: the angle that it has reached, and the pairs.
fn first_clash(
  draft: Draft,
  step: Step,
  opened: [Size],
  hinge: Size,
) -> (F64, List<(Text, Text)>)? {
  var angles = draft.stowed()
  for done in opened { angles[done] = draft.open()[done] }
  leaf = draft.panels[hinge]
  var sample = 0
  while angles[hinge] != drafts.as_float(leaf.open) {
    sample += 1
    angles[hinge] = turned(leaf.stowed, leaf.open, step, sample)
    pairs = draft.overlaps(angles, 0.0005)
    if not pairs.is_empty() { return (angles[hinge], pairs) }
  }

  none
}

fn expect_clear_order(draft: Draft, step: Step, order: [Size]) {
  for done, hinge in order {
    expect not order[..done].has(hinge) and first_clash(draft, step, order[..done], hinge) is none
  }
}

fn expect_true_schedule(draft: Draft, step: Step, found: Deployment, printed: Str) {
  told = printout.read_clear(draft, printed) else panic("the plan is clear")
  expect told.step == step and told.motors == draft.motors
  expect told.timer is none and told.warnings == []

  var last_end = 0, alone = 0
  for hinge, row in told.rows_by_hinge() {
    motion = found.timeline.tracks[hinge]
    start = told.samples_in(row.start)
    end = told.samples_in(row.end)
    expect motion.start == units.time_at(step, start) and motion.end() == units.time_at(step, end)
    expect row.from == draft.panels[hinge].stowed and row.to == draft.panels[hinge].open
    last_end = max(last_end, end)
    alone += end - start
  }

  expect told.samples_in(told.opens_in) == last_end and told.sample_count == last_end + 1
  expect_safe_to_follow(draft, told)

  expect_clear_order(draft, step, told.order)
  expect told.order.size == draft.panels.size
  expect told.one_at_a_time.is_near(F64(alone) * told.sample_seconds, 0.00501)
}

const speeds: List<F64> = [30, 0.001, 7, 400, 100_000]
const steps: List<Step> = [1, 2.5, 7, 0.625]

test "the printed schedule is the plan that was checked, and following it keeps every rule" {
  set_time_limit(120s)
  var clear = 0, delayed = 0
  for seed in 0..80 {
    draft = Draft { ..drafts.crowded_draft(u32(seed), 4), degrees_per_second: speeds[seed % 5] }
    step = steps[seed % 4]
    (:clear(found), printed) = planned(draft, step) else continue
    expect_true_schedule(draft, step, found, printed)
    clear += 1
    if found.timeline.tracks.count(motion => motion.start == 0) < draft.motors { delayed += 1 }
  }

  // Otherwise the drawn designs would be too easy to show anything.
  expect clear >= 20 and delayed >= 2
}

// Its tips start as soon as there's room, so a start that's printed too early would be a clash.
test "the example's schedule can be followed at any speed, step and motor limit" {
  index = each(0..10)
  draft = Draft { ..kestrel(), degrees_per_second: speeds[index % 5], motors: [1, 3, 8][index % 3] }

  step = steps[index % 4]
  (:clear(found), printed) = planned(draft, step) else panic("the example is clear")
  expect_true_schedule(draft, step, found, printed)
}

// Every set of hinges that some order of clear moves can open.
fn reachable(draft: Draft, step: Step) -> List<List<Size>> {
  var reached: List<List<Size>> = [[]], next = 0
  while next < reached.size {
    opened = reached[next]
    next += 1
    for hinge in 0..draft.panels.size {
      after = (opened + [hinge]).sorted()
      if opened.has(hinge) or reached.has(after) { continue }
      if first_clash(draft, step, opened, hinge) is none { reached.push(after) }
    }
  }

  reached
}

test "a printed clash happens as it's told, and no order opens all of the hinges that it blames" {
  set_time_limit(120s)
  var at_first = 0, later = 0
  for seed in 0..100 {
    draft = drafts.crowded_draft(u32(seed), 5)
    (:blocked(:dead_end(_)), printed) = planned(draft, 7) else continue
    lines = printed.lines()
    ["Blocked:", a, "and", b, "clash", "as", moving, "reaches", angle] =
      lines[1].words().list() else panic("it names a clash")
    var opened = List<Size>()
    if lines[2] == "That's the first move." {
      at_first += 1
    } else {
      opened = read_hinges(draft, lines[2].trim_prefix("That's after opening "))
      expect_clear_order(draft, 7, opened)
      later += 1
    }

    hinge = hinge_named(draft, moving)
    expect first_clash(draft, 7, opened, hinge) is some((reached, pairs))
      and reached == drafts.as_float(read_angle(angle.trim_suffix(".")))
      and pairs.has((a, b))

    blamed = read_hinges(draft, lines[3].trim_prefix("No order is clear. The hinges involved: "))
    expect blamed.has(hinge)
    expect not reachable(draft, 7).any(open => blamed.all(each_hinge => open.has(each_hinge)))
  }

  expect at_first >= 5 and later >= 5
}

test "a design is refused at rest just when the parts that are named overlap there" (seed: u32) {
  draft = drafts.any_draft(seed, 3)
  stowed = draft.overlaps(draft.stowed(), 0.0005)
  open = draft.overlaps(draft.open(), 0.0005)
  printed = planned(draft, 7).1
  sentence = printed.lines()[1]
  if not stowed.is_empty() {
    expect stowed.any(((a, b)) => sentence == "Blocked: {a} and {b} overlap while stowed.")
  } else if not open.is_empty() {
    expect open.any(((a, b)) => sentence == "Blocked: {a} and {b} overlap when fully open.")
  } else {
    expect not sentence.contains("overlap")
  }
}
