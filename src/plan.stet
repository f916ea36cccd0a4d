// Plans a deployment. The search and the schedule propose one, and a plain check of every pair of
// parts at every sample decides.
import parallel
import ./block { Block }
import ./craft { Craft }
import ./graze
import ./schedule { Schedule }
import ./search { Attempt, DeadEnd, Finding }
import ./sweep { Clash, Sweeper }
import ./timeline { Motors, Timeline }
import ./timer { Timer }
import ./track { Track }
import ./units { Step, Time }

// `order` is the one that the search found, before its moves were overlapped.
pub type Deployment {
  pub readonly order: List<Size>,
  pub readonly timeline: Timeline,
  pub readonly flight_timer: Timer?,
  pub readonly skips: List<List<Track>>,  // As in a Schedule.
}
  claim search.is_order_of(@order, @timeline.tracks.size)
  claim every motion in @timeline.tracks { motion.start is not none }
  claim if @flight_timer is some(clock) {
    every motion in @timeline.tracks { clock.starts_on_tick(motion) }
  }

pub type Outcome =
  | clear(Deployment)
  | stowed_overlap(Clash)
  | open_overlap(Clash)
  | blocked(DeadEnd)

// The rule that the final check answers to. It's stated apart from that check, so that a part which
// the check leaves out isn't left out here too.
pub spec fn no_panel_overlaps(satellite: Craft, parts: [Block]) -> Bool {
  parts.size == satellite.panels.size + satellite.fixtures.size
    and every panel in 0..satellite.panels.size {
      every other in panel + 1..parts.size { not block.overlap(parts[panel], parts[other]) }
    }
}

// Panels come first among the parts. Two fixtures may overlap, as an antenna's foot does the body.
fn panels_are_clear(blocks: [Block], panel_count: Size) -> Bool {
  require panel_count <= blocks.size

  claim result == every a in 0..panel_count {
    every b in a + 1..blocks.size { not block.overlap(blocks[a], blocks[b]) }
  }

  for a in 0..panel_count {
    for b in a + 1..blocks.size {
      if block.overlap(blocks[a], blocks[b]) { return false }
    }
  }

  true
}

fn is_clear_at(satellite: Craft, tracks: [Track], sample: Int) -> Bool {
  claim result == no_panel_overlaps(satellite, satellite.pose(tracks, sample))

  panels_are_clear(satellite.pose(tracks, sample), satellite.panels.size)
}

spec fn is_checked(satellite: Craft, tracks: [Track], sample: Int) -> Bool {
  satellite.pose(tracks, sample) returns _
    and no_panel_overlaps(satellite, satellite.pose(tracks, sample))
}

// The samples are shared among the cores in batches, since a slow hinge can make millions of them.
const batch_size = 1000

fn batch_is_clear(satellite: Craft, planned: Timeline, batch: Size) -> Bool {
  require planned.tracks.size == satellite.panels.size

  claim if result {
    every sample in 0..=planned.last_sample() {
      if sample / batch_size == batch { is_checked(satellite, planned.tracks, sample) }
    }
  }

  for sample in batch * batch_size..min((batch + 1) * batch_size, planned.last_sample() + 1) {
    if not is_clear_at(satellite, planned.tracks, sample) { return false }
  }

  true
}

spec fn covers_move(batches: Set<Size>, motion: Track) -> Bool {
  motion.first_sample() is not some(start)
    or every batch in start / batch_size..=motion.last_sample() / batch_size { batches.has(batch) }
}

// The first batch, and each in which a hinge may turn. A timer can leave billions of samples
// between them, which all have the pose of the last that was checked.
fn busy_batches(tracks: [Track]) -> Set<Size> {
  claim result.has(0)
  claim every motion in tracks { covers_move(result, motion) }

  var batches: Set<Size> = Set.of([0])
  for done, motion in tracks {
    invariant every earlier in tracks[..done] { covers_move(batches, earlier) }

    start = motion.first_sample() else continue
    first = start / batch_size
    spec before = batches
    for batch in first..motion.last_sample() / batch_size + 1 {
      invariant every other: Size {
        if before.has(other) or first <= other < batch { batches.has(other) }
      }

      batches.add(batch)
    }
  }

  batches
}

// The last sample so far that some hinge may have turned to reach, or else the first.
spec fn last_busy(tracks: [Track], sample: Int) -> Int {
  require sample >= 0

  claim 0 <= result <= sample
  claim result == 0 or any motion in tracks { motion.may_turn_after(result - 1) }
  claim every motion in tracks { motion.angle_at(result) == motion.angle_at(sample) }
  decreases sample

  if sample == 0 or any motion in tracks { motion.may_turn_after(sample - 1) } { return sample }
  last_busy(tracks, sample - 1)
}

proof fn is_in_a_busy_batch(tracks: [Track], batches: Set<Size>, sample: Int) {
  require batches.has(0), every motion in tracks { covers_move(batches, motion) }
  require sample == 0 or any motion in tracks { motion.may_turn_after(sample - 1) }

  claim batches.has(sample / batch_size)
}

fn is_clear(satellite: Craft, planned: Timeline) -> Bool {
  require planned.tracks.size == satellite.panels.size

  claim if result {
    every sample in 0..=planned.last_sample() {
      no_panel_overlaps(satellite, satellite.pose(planned.tracks, sample))
    }
  }

  busy = busy_batches(planned.tracks)
  batches = busy.keys()
  are_clear =
    parallel.filled_by(batches.size, at => batch_is_clear(satellite, planned, batches[at]))
  if are_clear.has(false) { return false }

  prove every sample in 0..=planned.last_sample() {
    no_panel_overlaps(satellite, satellite.pose(planned.tracks, sample))
  } by {
    spec checked = last_busy(planned.tracks, sample)
    is_in_a_busy_batch(planned.tracks, busy, checked)
    spec place = batches.find(checked / batch_size) else 0
    prove are_clear[place]
    craft.same_angles_same_pose(satellite, planned.tracks, sample, checked)
  }

  true
}

pub fn stowed_tracks(satellite: Craft) -> List<Track> {
  satellite.panels.map(panel => Track.held(panel.stowed))
}

pub fn open_tracks(satellite: Craft) -> List<Track> {
  satellite.panels.map(panel => Track.held(panel.open))
}

// Whether the first hinge in the order starts at once, and each other as the one before it ends.
spec fn follow_in_turn(tracks: [Track], order: [Size]) -> Bool {
  every hinge in order { hinge < tracks.size } and every place, hinge in order {
    tracks[hinge].start is some(start)
      and start == if place == 0 { 0 } else { tracks[order[place - 1]].end() }
  }
}

// Any hinge that isn't in the order stays stowed.
pub fn one_at_a_time(satellite: Craft, step: Step, order: [Size]) -> List<Track> {
  spec is_whole = search.is_order_of(order, satellite.panels.size)
  claim timeline.drives(result, satellite.panels, step)
  claim if is_whole { follow_in_turn(result, order) }

  var tracks = satellite.panels.map(panel => panel.track(step))
  var start: Time = 0
  for done, hinge in order {
    invariant start == if done == 0 { 0 } else { tracks[order[done - 1]].end() }

    prove if is_whole { not order[..done].has(hinge) }
    tracks[hinge].start = start
    start = tracks[hinge].end()
  }

  tracks
}

// The attempt's last move, with the hinges that went before it already open.
pub fn attempt_tracks(satellite: Craft, step: Step, attempt: Attempt) -> List<Track> {
  List.filled_by(satellite.panels.size, hinge => {
    panel = satellite.panels[hinge]
    if hinge == attempt.hinge {
      attempt.track(satellite, step)
    } else {
      Track.held(if attempt.opened.has(hinge) { panel.open } else { panel.stowed })
    }
  })
}

// Whether the clash is of a panel and another part, which do more than touch. The limit for
// touching is 0.0005 mm, and this leaves room for rounding.
spec fn is_real(clash: Clash, satellite: Craft, parts: [Block]) -> Bool {
  clash.a < satellite.panels.size
    and clash.a < clash.b < parts.size
    and block.gap(parts[clash.a], parts[clash.b]) < -0.0004
}

// The search skips samples and reuses old answers, so its clash is looked for again in a whole
// pose.
fn confirm_clash(satellite: Craft, tracks: [Track], clash: Clash) {
  parts = satellite.pose(tracks, clash.sample)
  is_pair = clash.a < min(clash.b, satellite.panels.size)
  if not (is_pair and block.gap(parts[clash.a], parts[clash.b]) < -0.0004) {
    panic("the search found a clash that isn't there")
  }
}

// With a tolerance or different speeds, the order has to be found again at this step.
pub data NeedsFinerStep { step: Step }

// A slower hinge is sampled at angles that the search skips.
fn clashes_at_own_speeds(sweeper: Sweeper, step: Step, order: [Size]) -> Bool {
  if sweeper.satellite.panels.all(panel => panel.pace.speed == panel.pace.fastest) { return false }
  tracks = one_at_a_time(sweeper.satellite, step, order)
  parallel.map(sweeper.pairs, pair => sweeper.first_clash(pair, tracks, 0) is not none).has(true)
}

// Whether the order that's found at this step has a graze, or overlaps at a sample.
pub spec fn has_flawed_order(sweeper: Sweeper, step: Step) -> Bool {
  search.find_order(sweeper, step) is :order(order)
    and (clashes_at_own_speeds(sweeper, step, order)
      or graze.has_graze(
        sweeper.satellite,
        one_at_a_time(sweeper.satellite, step, order),
        graze.alone,
      ))
}

// The schedule counts on each move being clear after the earlier ones, at its own samples. It can
// also be slow to make at many speeds, so it isn't begun for an order that has a graze.
fn find_order(sweeper: Sweeper, step: Step) -> Finding {
  satellite = sweeper.satellite
  finding = search.find_order(sweeper, step)
  if satellite.has_exact_speed() { return finding }
  :order(order) = finding else return finding
  clashes = clashes_at_own_speeds(sweeper, step, order)
  if sweep.finer_step(step) is some(finer)
      and (clashes
        or graze.has_graze(satellite, one_at_a_time(satellite, step, order), graze.alone)) {
    fail NeedsFinerStep { step: finer }
  }

  if clashes { search.find_order(sweeper, step, :own_speeds) } else { finding }
}

pub fn plan(sweeper: Sweeper, step: Step, motors: Motors, flight_timer: Timer? = none) -> Outcome {
  // Nothing overlaps at any sample.
  claim if succeeds and result is :clear(found) {
    every sample in 0..=found.timeline.last_sample() {
      no_panel_overlaps(sweeper.satellite, sweeper.satellite.pose(found.timeline.tracks, sample))
    }
  }

  // Every hinge goes from its stowed angle to its open one, by the step that was asked for, and
  // at its own pace.
  claim if succeeds and result is :clear(found) {
    every hinge, panel in sweeper.satellite.panels {
      found.timeline.tracks[hinge].angle_at(0) == units.fine(panel.stowed)
        and found.timeline.tracks[hinge].angle_at(found.timeline.last_sample())
          == units.fine(panel.open)
        and found.timeline.tracks[hinge].step == step
        and found.timeline.tracks[hinge].pace == panel.pace
    }
  }

  // The motor limit is never exceeded.
  claim if succeeds and result is :clear(found) { found.timeline.motors == motors }
  claim if succeeds and result is :clear(found) {
    every time: Time {
      timeline.motors_in_use(found.timeline.tracks, time) <= motors
    }
  }

  // The starts are on the ticks of the timer that was asked for.
  claim if succeeds and result is :clear(found) { found.flight_timer == flight_timer }

  // A clash that's reported is there, in the pose that it's reported for.
  spec given = sweeper.satellite
  claim if succeeds {
    match result {
      :clear(_) => true
      :stowed_overlap(clash) =>
        is_real(clash, given, given.pose(stowed_tracks(given), clash.sample))
      :open_overlap(clash) => is_real(clash, given, given.pose(open_tracks(given), clash.sample))
      :blocked(DeadEnd { furthest, .. }) => is_real(
        furthest.clash,
        given,
        given.pose(attempt_tracks(given, step, furthest), furthest.clash.sample),
      )
    }
  }

  // It only asks for a finer step where the order needs one.
  claim if fails NeedsFinerStep { step: finer } {
    not given.has_exact_speed()
      and sweep.finer_step(step) == finer
      and has_flawed_order(sweeper, step)
  }

  satellite = sweeper.satellite
  if sweeper.clash_at_rest(stowed_tracks(satellite)) is some(clash) {
    confirm_clash(satellite, stowed_tracks(satellite), clash)
    return :stowed_overlap(clash)
  }

  if sweeper.clash_at_rest(open_tracks(satellite)) is some(clash) {
    confirm_clash(satellite, open_tracks(satellite), clash)
    return :open_overlap(clash)
  }

  order = match find_order(sweeper, step) {
    :order(found) => found
    :dead_end(dead_end) => {
      attempt = dead_end.furthest
      confirm_clash(satellite, attempt_tracks(satellite, step, attempt), attempt.clash)
      return :blocked(dead_end)
    }
  }

  Schedule { timeline: planned, skips } =
    schedule.overlap_moves(sweeper, order, step, motors, flight_timer)
  if not is_clear(satellite, planned) { panic("the schedule let two parts overlap") }
  :clear(Deployment { order, timeline: planned, flight_timer, skips })
}
