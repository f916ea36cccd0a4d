// The tracks of all the hinges, for each motion that isn't a schedule.
import ./craft { Craft }
import ./search { Attempt }
import ./timeline
import ./track { Track }
import ./units { Step, Time }

pub fn all_stowed(satellite: Craft) -> List<Track> {
  satellite.panels.map(panel => Track.held(panel.stowed))
}

pub fn all_open(satellite: Craft) -> List<Track> {
  satellite.panels.map(panel => Track.held(panel.open))
}

// Whether the first hinge in the order starts at once, and each other as the one before it ends.
spec fn follow_in_turn(tracks: [Track], order: [Size]) -> Bool {
  every hinge in order { hinge < tracks.size } and every place, hinge in order {
    tracks[hinge].start is some(start)
      and start == if place == 0 { 0 } else { tracks[order[place - 1]].end() }
  }
}

// Any hinge that isn't in the order stays stowed.
pub fn one_at_a_time(satellite: Craft, step: Step, order: [Size]) -> List<Track> {
  spec is_whole = search.is_order_of(order, satellite.panels.size)
  claim timeline.drives(result, satellite.panels, step)
  claim if is_whole { follow_in_turn(result, order) }

  var tracks = satellite.panels.map(panel => panel.track(step))
  var start: Time = 0
  for done, hinge in order {
    invariant start == if done == 0 { 0 } else { tracks[order[done - 1]].end() }

    prove if is_whole { not order[..done].has(hinge) }
    tracks[hinge].start = start
    start = tracks[hinge].end()
  }

  tracks
}

// The attempt's last move, with the hinges that went before it already open.
pub fn last_move_of(satellite: Craft, step: Step, attempt: Attempt) -> List<Track> {
  List.filled_by(satellite.panels.size, hinge => {
    panel = satellite.panels[hinge]
    if hinge == attempt.hinge {
      attempt.track(satellite, step)
    } else {
      Track.held(if attempt.opened.has(hinge) { panel.open } else { panel.stowed })
    }
  })
}
