// Looks for an overlap between two parts at every moment, and at every mix of speeds in range.
//
// The hinges are independent, so at one moment each may be anywhere between its slowest angle and
// its fastest. A cell is a part of those ranges, over a stretch of time. It's halved until the
// parts are found to overlap in its middle, or a bound shows that they don't anywhere in it.
import ./block { Block, Placement, Vec }
import ./craft { Craft }
import ./depths { Depths }
import ./sweep { Pair }
import ./track { Track }
import ./units { Samples }

pub type Finding = clear | overlap | unsettled

// Angles, in degrees.
data Span { middle: F64, half: F64 }

fn Span.new(one_end: F64, other_end: F64) -> Span {
  Span { middle: (one_end + other_end) / 2, half: (other_end - one_end).abs() / 2 }
}

// One of its halves: the lower if `side` is -1, and the upper if it's 1.
fn Span.halved(self, side: F64) -> Span {
  Span { middle: @middle + side * @half / 2, half: @half / 2 }
}

// Where a hinge may be as a cell's time begins and as it ends. The span changes steadily between.
data Range { first: Span, last: Span }

fn Range.halfway(self) -> Span {
  Span { middle: (@first.middle + @last.middle) / 2, half: (@first.half + @last.half) / 2 }
}

// A range for each of the pair's hinges, in the order of `Pair.hinges`.
type Cell = List<Range>

// A hinge whose angle varies within a cell. Angles are in radians from the middle of the cell.
data Swing {
  index: Size,  // Its place in the cell.
  at: Vec,
  line: Vec,        // A larger angle turns b counterclockwise about this, relative to a.
  advance: F64,     // The middle of its span goes from minus this to this.
  slack: [F64; 2],  // Half of its span, as the time begins and as it ends.
  most: F64,
}

fn Swing.new(index: Size, frame: Placement, sign: F64, range: Range) -> Swing {
  advance = ((range.last.middle - range.first.middle) / 2).to_radians()
  slack = [range.first.half.to_radians(), range.last.half.to_radians()]
  most = advance.abs() + max(slack[0], slack[1])
  Swing { index, at: frame.at, line: frame.linear.x * sign, advance, slack, most }
}

// The middle of a cell, in the frame of the nearest part that carries both. The swings are in order
// along the chain from a to b, and the first `a_side` of them carry a.
data Middle { a: Block, b: Block, swings: List<Swing>, a_side: Size }

fn place(satellite: Craft, part: Size, hinges: [Size], cell: [Range]) -> (Block, List<Placement>) {
  var placed = satellite.shape(part), frames = List<Placement>()
  for index, hinge in reverse hinges {
    turned = satellite.panels[hinge].turned_to(cell[index].halfway().middle)
    frames.push(if frames.last() is some(above) { above.times(turned) } else { turned })
  }

  if frames.last() is some(own) { placed = placed.moved(own) }
  frames.reverse()
  (placed, frames)
}

fn Middle.new(satellite: Craft, pair: Pair, cell: [Range]) -> Middle {
  count = pair.above_a.size
  (a, frames_a) = place(satellite, pair.a, pair.above_a, cell[..count])
  (b, frames_b) = place(satellite, pair.b, pair.above_b, cell[count..])
  var swings = List<Swing>()
  for index, frame in frames_a { swings.push(Swing(index, frame, -1, cell[index])) }
  for index, frame in reverse frames_b {
    swings.push(Swing(count + index, frame, 1, cell[count + index]))
  }

  swings.retain(swing => swing.most > 0)
  Middle { a, b, swings, a_side: swings.count(swing => swing.index < count) }
}

// A limit on how far the part reaches in this direction, as the cell's time begins and as it ends.
// The swings turn it by `sign`, and each carries those that come after it.
//
// A corner's movement is the sum of what each swing alone would do, once that has been turned by
// the swings that carry it. Turning it back instead leaves the direction off by at most `drift`. A
// swing that's parallel to the direction adds nothing, so parts may slide along each other at no
// cost.
fn furthest(corners: [Vec], direction: Vec, swings: [Swing], sign: F64) -> [F64; 2] {
  var first = [0.0; 8], last = [0.0; 8], drift = 0.0
  for swing in swings {
    angle = swing.most
    sideways = direction.cross(swing.line)
    inward = sideways.cross(swing.line)
    for index in 0..8 {
      arm = corners[index] - swing.at
      rate = arm.dot(sideways) * sign
      curve = max(arm.dot(inward), 0)
      radius = swing.line.cross(arm).length()
      rest = angle * (drift * radius + angle * (curve / 2 + angle * rate.abs() / 6))
      first[index] += rest + rate.abs() * swing.slack[0] - rate * swing.advance
      last[index] += rest + rate.abs() * swing.slack[1] + rate * swing.advance
    }

    drift += angle * sideways.length()
  }

  var furthest = [-F64.infinity(); 2]
  for index, corner in corners {
    reach = corner.dot(direction)
    furthest = [max(furthest[0], reach + first[index]), max(furthest[1], reach + last[index])]
  }

  furthest
}

// A limit on how small the gap gets in the cell, along a direction from a toward b. The direction
// is fixed to the link of the chain that has `pivot` swings between it and a.
fn Middle.least_gap(self, direction: Vec, pivot: Size) -> F64 {
  a = furthest(@a.corners(), direction, @swings[..pivot].reversed(), -1)
  b = furthest(@b.corners(), -direction, @swings[pivot..], 1)
  -max(a[0] + b[0], a[1] + b[1])
}

// A limit on how far a point of the part is from the swing's line.
fn Swing.radius(self, part: Block) -> F64 {
  @line.cross(part.center - @at).length()
    + [0, 1, 2].sum(axis => @line.cross(part.axes[axis]).length() * part.half[axis])
}

// How many millimeters of `least_gap` may hang on a radian of each swing.
fn Middle.leverages(self, direction: Vec, pivot: Size) -> List<F64> {
  tilts = @swings.map(swing => swing.line.cross(direction).length())
  List.filled_by(@swings.size, place => {
    var drift = 0.0
    for outer in min(place + 1, pivot)..max(place, pivot) {
      drift += @swings[outer].most * tilts[outer]
    }

    (tilts[place] + drift) * @swings[place].radius(if place < pivot { @a } else { @b })
  })
}

// The two halves of the cell, by time or by one hinge's range, whichever makes most difference.
fn Middle.halves(self, cell: Cell, direction: Vec, pivot: Size) -> [Cell; 2] {
  leverages = @leverages(direction, pivot)
  var by_time = 0.0, by_range = 0.0, widest: Size = 0
  for place, swing in @swings {
    by_time += leverages[place] * swing.advance.abs()
    share = leverages[place] * max(swing.slack[0], swing.slack[1])
    if share > by_range {
      by_range = share
      widest = swing.index
    }
  }

  if by_time >= by_range {
    return [
      cell.map(range => Range { ..range, last: range.halfway() }),
      cell.map(range => Range { ..range, first: range.halfway() }),
    ]
  }

  var halves = [copy cell, copy cell]
  for index, side in [-1.0, 1.0] {
    halves[index][widest] = Range {
      first: cell[widest].first.halved(side),
      last: cell[widest].last.halved(side),
    }
  }

  halves
}

// The direction and the pivot that came closest to clearing a cell, and their `least_gap`.
data Doubt { direction: Vec, pivot: Size, least: F64 }

type Verdict = clear | overlap | in_doubt(Doubt)

// The link that one of `block.parting`'s directions turns with. The first three are square to a's
// faces and the next three to b's. Fixed to its own part, such a direction leaves that part's reach
// exact. The rest are across an edge of each, so they share the swings evenly between the two.
fn Middle.own_pivot(self, way: Size) -> Size {
  if way < 3 { 0 } else if way < 6 { @swings.size } else { @swings.size / 2 }
}

// Any pivot gives a true bound, so two likely ones are tried: the direction's own, and the part
// that carries both. A doubt says how to halve the cell. Its direction has at least `room_share` of
// the room that the parts have in their widest gap.
fn Middle.verdict(self, limits: Depths, room_share: F64) -> Verdict {
  room = if room_share > 0 { room_share * (block.gap(@a, @b) + limits.always_found) } else { 0 }
  var verdict: Verdict = :overlap, best_gap = -F64.infinity()
  var tried = List<(Vec, Size)>()
  for way in 0..block.parting_count {
    parting = block.parting(@a, @b, way) else continue
    if parting.gap < -limits.never_found { continue }
    for pivot in [@own_pivot(way), @a_side] {
      // Parallel edges give the same direction several times over.
      if tried.any(((other, link)) => link == pivot and other.dot(parting.direction) > 1 - 1e-15) {
        continue
      }

      tried.push((parting.direction, pivot))
      least = @least_gap(parting.direction, pivot)
      if least > -limits.always_found { return :clear }
      if least > best_gap and parting.gap + limits.always_found >= room {
        verdict = :in_doubt(Doubt { direction: parting.direction, pivot, least })
        best_gap = least
      }
    }
  }

  verdict
}

// A direction in which the parts barely miss may come closest to clearing a cell, though they're
// far apart in another. That's often a shortcut, but it can also lead to ever smaller cells, along
// the edge of where they miss. So after this many halvings, only one with room is followed.
const shortcut_halvings = 2000

// Having room means having this share of the widest gap's. Any share between 0 and 1 rules out a
// bare miss and keeps the widest gap, so the exact figure can't make a finding wrong. It only
// changes how many halvings one takes, and so which starts are left unsettled.
const least_room_share = 0.25

// A cell that's yet to be looked at, and the `least_gap` of the one that it's half of.
data Pending { cell: Cell, least: F64 }

// Taking the worst first finds a deep overlap before any time goes on the near misses around it.
fn is_worse(one: Pending, other: Pending) -> Bool { one.least < other.least }

fn settle(
  satellite: Craft,
  pair: Pair,
  take whole: Cell,
  limits: Depths,
  edit allowance: Int,
) -> Finding {
  var cells = Heap<Pending>(), halvings = 0
  cells.push(Pending { cell: whole, least: 0 }, is_worse)
  while cells.pop(is_worse) is some(Pending { cell, .. }) {
    middle = Middle(satellite, pair, cell)
    match middle.verdict(limits, if halvings < shortcut_halvings { 0 } else { least_room_share }) {
      :clear => {}
      :overlap => return :overlap
      :in_doubt(Doubt { direction, pivot, least }) => {
        if allowance < cell.size { return :unsettled }
        allowance -= cell.size
        halvings += 1
        for half in middle.halves(cell, direction, pivot) {
          cells.push(Pending { cell: half, least }, is_worse)
        }
      }
    }
  }

  :clear
}

fn span_at(motion: Track, time: Samples) -> Span {
  Span(
    motion.steady_angle(time, motion.pace.least_factor()),
    motion.steady_angle(time, motion.pace.most_factor()),
  )
}

fn whole_cell(motions: [Track], from: Samples, to: Samples) -> Cell {
  cell = motions.map(motion => Range { first: span_at(motion, from), last: span_at(motion, to) })
  if cell.count(range => range.first != range.last) > 1 { return cell }

  // A hinge that turns alone passes the same angles at any speed, so they're only looked at once.
  cell.map(range => {
    all_angles = Span(
      min(range.first.middle - range.first.half, range.last.middle - range.last.half),
      max(range.first.middle + range.first.half, range.last.middle + range.last.half),
    )
    Range { first: all_angles, last: all_angles }
  })
}

// Looks at every moment from the sample `from` on. Each halving takes one from the allowance for
// each hinge between the parts, which is about in step with the time that it takes.
pub fn examine(
  satellite: Craft,
  tracks: [Track],
  pair: Pair,
  from: Int,
  limits: Depths,
  edit allowance: Int,
) -> Finding {
  motions = pair.hinges().map(hinge => tracks[hinge])

  // From each of these times to the next, every span changes at a steady rate.
  var times: List<Samples> = [F64(from)]
  for motion in motions {
    for factor in [motion.pace.least_factor(), motion.pace.most_factor()] {
      (start, end) = motion.turning_span(factor) else continue
      times += [start, end].filter(time => time > F64(from))
    }
  }

  times = times.sorted_by(time => time)
  times.dedup()
  var before = times[0]
  for time in times {
    finding = settle(satellite, pair, whole_cell(motions, before, time), limits, edit allowance)
    if finding is not :clear { return finding }
    before = time
  }

  :clear
}
