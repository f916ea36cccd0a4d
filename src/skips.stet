// With a step that was asked for, only the samples are looked at. A move may then skip a timer's
// tick for an overlap that it has anyway, and so just put that between two samples.
import ./depths
import ./graze
import ./motions
import ./plan { Deployment }
import ./sweep { Clash, Sweeper }
import ./track { Track }
import ./units { Time }

// A tick on which this hinge had a motor free, but wasn't clear to start.
pub data SkippedTick { hinge: Size, tick: Time }

// The first overlap that a tick was skipped for, of two parts that also overlap when that move is
// made one at a time.
pub fn first_hidden_overlap(sweeper: Sweeper, found: Deployment) -> Clash? {
  satellite = sweeper.satellite

  // Each move was tried with just the ones that come before it in the order.
  var tried = motions.all_stowed(satellite), alone = motions.all_stowed(satellite)
  for hinge in found.order {
    motion = found.timeline.tracks[hinge]
    skips = found.skipped_ticks.filter(skip => skip.hinge == hinge)
    if not skips.is_empty() {
      alone[hinge] = Track { ..motion, start: 0 }
      pairs = sweeper.pairs_across[hinge]
        .map(index => sweeper.pairs[index])
        .filter(pair => graze.parts_graze(satellite, alone, pair.a, pair.b, depths.in_order))

      for skip in skips {
        tried[hinge] = Track { ..motion, start: skip.tick }
        clashes = pairs.filter_map(pair => sweeper.first_clash(pair, tried, 0))
        if clashes.min_by(clash => clash.sample) is some(first) { return first }
      }
    }

    tried[hinge] = motion
    alone[hinge] = Track.held(motion.open)
  }

  none
}
