// The last word on a schedule or a clash. It looks at whole poses, with none of the shortcuts that
// planning takes.
import parallel
import ./block { Block }
import ./craft { Craft }
import ./depths
import ./sweep { Clash }
import ./timeline { Timeline }
import ./track { Track }

// The rule that the final check answers to. It's stated apart from that check, so that a part which
// the check leaves out isn't left out here too.
pub spec fn no_panel_overlaps(satellite: Craft, parts: [Block]) -> Bool {
  parts.size == satellite.panels.size + satellite.fixtures.size
    and every panel in 0..satellite.panels.size {
      every other in panel + 1..parts.size { not block.overlap(parts[panel], parts[other]) }
    }
}

// Panels come first among the parts. Two fixtures may overlap, as an antenna's foot does the body.
fn panels_are_clear(blocks: [Block], panel_count: Size) -> Bool {
  require panel_count <= blocks.size

  claim result == every a in 0..panel_count {
    every b in a + 1..blocks.size { not block.overlap(blocks[a], blocks[b]) }
  }

  for a in 0..panel_count {
    for b in a + 1..blocks.size {
      if block.overlap(blocks[a], blocks[b]) { return false }
    }
  }

  true
}

fn is_clear_at(satellite: Craft, tracks: [Track], sample: Int) -> Bool {
  claim result == no_panel_overlaps(satellite, satellite.pose(tracks, sample))

  panels_are_clear(satellite.pose(tracks, sample), satellite.panels.size)
}

spec fn is_checked(satellite: Craft, tracks: [Track], sample: Int) -> Bool {
  satellite.pose(tracks, sample) returns _
    and no_panel_overlaps(satellite, satellite.pose(tracks, sample))
}

// The samples are shared among the cores in batches, since a slow hinge can make millions of them.
const batch_size = 1000

fn batch_is_clear(satellite: Craft, planned: Timeline, batch: Size) -> Bool {
  require planned.tracks.size == satellite.panels.size

  claim if result {
    every sample in 0..=planned.last_sample() {
      if sample / batch_size == batch { is_checked(satellite, planned.tracks, sample) }
    }
  }

  for sample in batch * batch_size..min((batch + 1) * batch_size, planned.last_sample() + 1) {
    if not is_clear_at(satellite, planned.tracks, sample) { return false }
  }

  true
}

spec fn covers_move(batches: Set<Size>, motion: Track) -> Bool {
  motion.first_sample() is not some(start)
    or every batch in start / batch_size..=motion.last_sample() / batch_size { batches.has(batch) }
}

// The first batch, and each in which a hinge may turn. A timer can leave billions of samples
// between them, which all have the pose of the last that was checked.
fn busy_batches(tracks: [Track]) -> Set<Size> {
  claim result.has(0)
  claim every motion in tracks { covers_move(result, motion) }

  var batches: Set<Size> = Set.of([0])
  for done, motion in tracks {
    invariant every earlier in tracks[..done] { covers_move(batches, earlier) }

    start = motion.first_sample() else continue
    first = start / batch_size
    spec before = batches
    for batch in first..motion.last_sample() / batch_size + 1 {
      invariant every other: Size {
        if before.has(other) or first <= other < batch { batches.has(other) }
      }

      batches.add(batch)
    }
  }

  batches
}

// The last sample so far that some hinge may have turned to reach, or else the first.
spec fn last_busy(tracks: [Track], sample: Int) -> Int {
  require sample >= 0

  claim 0 <= result <= sample
  claim result == 0 or any motion in tracks { motion.may_turn_after(result - 1) }
  claim every motion in tracks { motion.angle_at(result) == motion.angle_at(sample) }
  decreases sample

  if sample == 0 or any motion in tracks { motion.may_turn_after(sample - 1) } { return sample }
  prove every motion in tracks { motion.angle_at(sample - 1) == motion.angle_at(sample) } by {
    track.turns_smoothly(motion, sample - 1)
  }

  last_busy(tracks, sample - 1)
}

proof fn is_in_a_busy_batch(tracks: [Track], batches: Set<Size>, sample: Int) {
  require batches.has(0), every motion in tracks { covers_move(batches, motion) }
  require sample == 0 or any motion in tracks { motion.may_turn_after(sample - 1) }

  claim batches.has(sample / batch_size)
}

// Whether no panel overlaps another part at any sample.
pub fn is_clear(satellite: Craft, planned: Timeline) -> Bool {
  require planned.tracks.size == satellite.panels.size

  claim if result {
    every sample in 0..=planned.last_sample() {
      no_panel_overlaps(satellite, satellite.pose(planned.tracks, sample))
    }
  }

  busy = busy_batches(planned.tracks)
  batches = busy.keys()
  are_clear =
    parallel.filled_by(batches.size, at => batch_is_clear(satellite, planned, batches[at]))
  if are_clear.has(false) { return false }

  prove every sample in 0..=planned.last_sample() {
    no_panel_overlaps(satellite, satellite.pose(planned.tracks, sample))
  } by {
    spec checked = last_busy(planned.tracks, sample)
    is_in_a_busy_batch(planned.tracks, busy, checked)
    spec place = batches.find(checked / batch_size) else 0
    prove are_clear[place]
    craft.same_angles_same_pose(satellite, planned.tracks, sample, checked)
  }

  true
}

// Whether the clash is of a panel and another part, which do more than touch at its sample. The
// depth is README.md's, and is written out so that a slip in depths.stet can't change it too.
pub spec fn is_real(clash: Clash, satellite: Craft, tracks: [Track]) -> Bool {
  parts = satellite.pose(tracks, clash.sample)
  clash.a < satellite.panels.size
    and clash.a < clash.b < parts.size
    and block.gap(parts[clash.a], parts[clash.b]) < -0.0004
}

// The search skips samples and reuses old answers, so its clash is looked for again in a whole
// pose.
pub fn confirm_clash(satellite: Craft, tracks: [Track], clash: Clash) {
  parts = satellite.pose(tracks, clash.sample)
  is_pair = clash.a < min(clash.b, satellite.panels.size)
  if not (is_pair and block.gap(parts[clash.a], parts[clash.b]) < -depths.confirmed_clash) {
    panic("the search found a clash that isn't there")
  }
}
