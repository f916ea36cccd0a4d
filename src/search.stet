// Searches for an order in which the hinges can open, one at a time, without a clash.
//
// It goes depth first, and remembers which hinges were to blame for each dead end. Opening any
// other hinge can't get past that dead end, so one stuck panel doesn't cost a search through every
// order of the rest.
import ./craft { Craft }
import ./pace { Pace }
import ./sweep { Clash, Sweeper }
import ./track { Track }
import ./units { Step }

// After the hinges in `opened` have moved, in that order, `hinge` clashes. The clash's sample is
// counted from the start of its move, which was sampled at `pace`.
pub data Attempt { opened: List<Size>, hinge: Size, pace: Pace, clash: Clash }

// The move that clashed, as it was sampled.
pub fn Attempt.track(self, satellite: Craft, step: Step) -> Track {
  Track { ..satellite.panels[@hinge].track(step), pace: @pace, start: 0 }
}

// A move is looked at after each whole step, or at each sample as it turns at its stated speed.
pub type Sampling = whole_steps | own_speeds

// The hinges in `blamed` can't all be opened, whatever the others do. `furthest` shows one try.
pub data DeadEnd { blamed: List<Size>, furthest: Attempt }

pub type Finding = order(List<Size>) | dead_end(DeadEnd)

// Whether the order has each hinge once, and nothing else.
pub spec fn is_order_of(order: [Size], hinge_count: Int) -> Bool {
  every hinge in order { hinge < hinge_count }
    and every hinge in 0..hinge_count { order.count_of(hinge) == 1 }
}

type Memory {
  sampling: Sampling,

  // By the pair, the hinge that moves, and which of the pair's hinges are open.
  clashes: Map<(Size, Size, List<Size>), Clash?> = Map(),

  // By the hinges to blame, and then by which of those are open.
  dead_ends: Map<List<Size>, Map<List<Size>, Attempt>> = Map(),
}

fn open_among(hinges: [Size], opened: [Size]) -> List<Size> {
  hinges.filter(hinge => opened.has(hinge))
}

fn Memory.recall(self, opened: [Size]) -> DeadEnd? {
  for blamed, attempts in @dead_ends {
    if attempts.get(open_among(blamed, opened)) is some(furthest) {
      return DeadEnd { blamed, furthest }
    }
  }

  none
}

fn Memory.remember(edit self, dead_end: DeadEnd, opened: [Size]) {
  edit attempts = @dead_ends.get_or_insert(dead_end.blamed, Map())
  attempts[open_among(dead_end.blamed, opened)] = dead_end.furthest
}

// Returns the first clash that opening this hinge next would cause, and the hinges that decide it.
fn Memory.try_move(
  edit self,
  sweeper: Sweeper,
  step: Step,
  opened: [Size],
  hinge: Size,
) -> DeadEnd? {
  require hinge < sweeper.satellite.panels.size

  var tracks = sweeper.satellite.panels.map(panel => Track.held(panel.stowed))
  for done in opened {
    tracks[done] = Track.held(sweeper.satellite.panels[done].open)
  }

  moving = sweeper.satellite.panels[hinge]
  sampled_pace = if @sampling is :own_speeds { moving.pace } else { Pace {} }
  tracks[hinge] = Track { ..moving.track(step), pace: sampled_pace, start: 0 }

  var first: DeadEnd? = none
  for index in sweeper.pairs_across[hinge] {
    pair = sweeper.pairs[index]
    key = (index, hinge, open_among(pair.hinges(), opened))
    found = @clashes.get_or_insert_by(key, () => sweeper.first_clash(pair, tracks, 0))
    clash = found else continue
    if first is some(earlier) and earlier.furthest.clash.sample <= clash.sample { continue }
    furthest = Attempt { opened, hinge, pace: sampled_pace, clash }
    first = DeadEnd { blamed: pair.hinges(), furthest }
  }

  first
}

fn explore(edit memory: Memory, sweeper: Sweeper, step: Step, opened: [Size]) -> Finding {
  proved require every hinge in opened {
    hinge < sweeper.satellite.panels.size and opened.count_of(hinge) == 1
  }

  claim if result is :order(order) { is_order_of(order, sweeper.satellite.panels.size) }

  first = first_unopened(sweeper.satellite.panels.size, opened) else return :order(copy opened)
  if memory.recall(opened) is some(known) { return :dead_end(known) }

  // Some stowed hinge in `blamed` has to be the next of them to move. Each one that fails adds the
  // hinges that it failed because of. When they've all failed, there's no way on from here.
  var blamed: List<Size> = [first], furthest: Attempt? = none, tried = 0
  while tried < blamed.size {
    hinge = blamed[tried]
    tried += 1
    if opened.has(hinge) { continue }

    failure = memory.try_move(sweeper, step, opened, hinge)
      else match explore(edit memory, sweeper, step, opened + [hinge]) {
        :order(order) => return :order(order)
        :dead_end(later) => later
      }

    // If this move had no part in the dead end, we were already in it.
    if not failure.blamed.has(hinge) { return :dead_end(failure) }
    for other in failure.blamed { blamed.push_unique(other) }
    if furthest is not some(best) or failure.furthest.opened.size > best.opened.size {
      furthest = failure.furthest
    }
  }

  dead_end = DeadEnd { blamed: blamed.sorted(), furthest: furthest else panic("one was tried") }
  memory.remember(dead_end, opened)
  :dead_end(dead_end)
}

fn first_unopened(hinge_count: Size, opened: [Size]) -> Size? {
  claim if result is none {
    every hinge in 0..hinge_count { opened.has(hinge) }
  }

  for hinge in 0..hinge_count {
    if not opened.has(hinge) { return hinge }
  }

  none
}

// The stowed parts mustn't overlap.
pub fn find_order(sweeper: Sweeper, step: Step, sampling: Sampling = :whole_steps) -> Finding {
  claim if result is :order(order) { is_order_of(order, sweeper.satellite.panels.size) }

  var memory = Memory { sampling }
  explore(edit memory, sweeper, step, [])
}
