// When each hinge moves. A Timeline that breaks the motor limit can't be made.
import ./craft { Panel }
import ./track { Track }
import ./units { Step, Time }

pub type Motors = Int where it >= 1, "must be at least 1"

pub type Timeline { pub readonly tracks: List<Track>, pub readonly motors: Motors }
  claim every time: Time { motors_in_use(@tracks, time) <= @motors }

pub fn motors_in_use(tracks: [Track], time: Time) -> Int {
  tracks.count(motion => motion.holds_motor(time))
}

pub fn last_end(tracks: [Track]) -> Time { tracks.map(motion => motion.end()).max() else 0 }

// Whether the tracks are those of these panels' hinges, whenever they start.
pub spec fn drives(tracks: [Track], panels: [Panel], step: Step) -> Bool {
  tracks.size == panels.size and every hinge, motion in tracks {
    motion.stowed == panels[hinge].stowed
      and motion.open == panels[hinge].open
      and motion.step == step
      and motion.pace == panels[hinge].pace
  }
}

// Every hinge stays stowed.
pub fn Timeline.new(panels: [Panel], step: Step, motors: Motors) -> Timeline {
  claim drives(result.tracks, panels, step) and result.motors == motors
  claim every motion in result.tracks { motion.start is none }

  tracks = panels.map(panel => panel.track(step))
  Timeline { tracks, motors }
}

// The first sample at or after the last end.
pub fn Timeline.last_sample(self) -> Int {
  claim result >= 0
  claim every motion in @tracks { motion.last_sample() <= result }

  var last = 0
  for motion in @tracks { last = max(last, motion.last_sample()) }
  last
}

// Returns the timeline with this hinge starting then, or none if that would need another motor.
pub fn Timeline.with_start(self, hinge: Size, start: Time) -> Timeline? {
  require hinge < @tracks.size

  spec wanted = @tracks.with_item_at(hinge, Track { ..@tracks[hinge], start })
  claim if result is some(next) { next.tracks == wanted and next.motors == @motors }
  claim if result is none {
    any time: Time { motors_in_use(wanted, time) > @motors }
  }

  var tracks = copy @tracks
  tracks[hinge] = Track { ..tracks[hinge], start }
  for motion in tracks {
    if motion.start is some(time) and motors_in_use(tracks, time) > @motors { return none }
  }

  prove every time: Time { motors_in_use(tracks, time) <= @motors } by {
    busiest_at_a_start(tracks, @motors, time)
  }

  Timeline { tracks, motors: @motors }
}

// The number in use only rises when one starts, so those are the only times to look at.
proof fn busiest_at_a_start(tracks: [Track], motors: Motors, time: Time) {
  require every motion in tracks {
    if motion.start is some(start) { motors_in_use(tracks, start) <= motors }
  }

  claim motors_in_use(tracks, time) <= motors
  decreases time + 1

  if time >= 0 { busiest_at_a_start(tracks, motors, time - 1) }
}

// The motor limit as someone watching would see it, from the angles alone. A hinge that's yet to
// start at this sample may take over a motor before the next.
pub proof fn few_angles_change_at_once(timeline: Timeline, step: Step, sample: Size) {
  require every motion in timeline.tracks { motion.step == step }

  claim timeline.tracks.count(motion => {
    motion.angle_at(sample + 1) != motion.angle_at(sample)
      and motion.start is some(start)
      and start <= units.time_at(step, sample)
  }) <= timeline.motors

  // Each hinge that's counted holds a motor at this sample, so the timeline's own claim applies.
  spec time = units.time_at(step, sample)
  prove every motion in timeline.tracks {
    if motion.angle_at(sample + 1) != motion.angle_at(sample)
        and motion.start is some(start)
        and start <= time {
      motion.holds_motor(time)
    }
  } by {
    track.turns_smoothly(motion, sample)
  }

  prove motors_in_use(timeline.tracks, time) <= timeline.motors
}
