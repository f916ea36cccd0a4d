// Finds the first sample at which two parts clash, without having to look at every one.
import ./block { Block }
import ./craft { Craft }
import ./depths
import ./track { Track }
import ./units { Step }

pub data Clash { sample: Int, a: Size, b: Size }

// Two parts, and the hinges from each up to the nearest part that carries both. No other hinge
// changes where they are relative to each other.
pub data Pair { a: Size, b: Size, above_a: List<Size>, above_b: List<Size> }

pub fn Pair.hinges(self) -> List<Size> { @above_a + @above_b }

pub type Sweeper {
  pub readonly satellite: Craft,
  pub readonly pairs: List<Pair>,
  pub readonly pairs_across: List<List<Size>>,  // For each hinge, the pairs that it's between.
  reaches: List<F64>,
}

fn hinges_above(satellite: Craft, part: Size) -> List<Size> {
  var hinges = List<Size>()
  var next: Size? = if part < satellite.panels.size { part } else { none }
  while next is some(hinge) {
    hinges.push(hinge)
    next = satellite.panels[hinge].parent
  }

  hinges
}

pub fn Pair.new(satellite: Craft, a: Size, b: Size) -> Pair {
  var above_a = hinges_above(satellite, a), above_b = hinges_above(satellite, b)
  while not above_a.is_empty() and above_a.last() == above_b.last() {
    _ = above_a.pop()
    _ = above_b.pop()
  }

  Pair { a, b, above_a, above_b }
}

// For each hinge, a distance from its middle that nothing it carries can exceed, at any angles.
fn hinge_reaches(satellite: Craft) -> List<F64> {
  var reaches = List.filled(satellite.panels.size, 0.0)
  for hinge, panel in reverse satellite.panels {
    reaches[hinge] = max(reaches[hinge], panel.shape.radius())
    if panel.parent is some(parent) {
      reaches[parent] = max(reaches[parent], panel.mount.at.length() + reaches[hinge])
    }
  }

  reaches
}

pub fn Sweeper.new(satellite: Craft) -> Sweeper {
  var pairs = List<Pair>(), pairs_across = List.filled(satellite.panels.size, List<Size>())
  for a in 0..satellite.panels.size {
    for b in a + 1..satellite.part_count() {
      pair = Pair(satellite, a, b)
      for hinge in pair.hinges() { pairs_across[hinge].push(pairs.size) }
      pairs.push(pair)
    }
  }

  Sweeper { satellite, pairs, pairs_across, reaches: hinge_reaches(satellite) }
}

fn Sweeper.place(self, part: Size, hinges: [Size], tracks: [Track], sample: Int) -> Block {
  var placed = @satellite.shape(part)
  for hinge in hinges {
    placed = placed.moved(@satellite.panels[hinge].placement(tracks[hinge].angle_at(sample)))
  }

  placed
}

// Returns the first sample, at or after `from`, at which the pair clashes. It skips the samples in
// which the gap between them couldn't close even at full speed.
pub fn Sweeper.first_clash(self, pair: Pair, tracks: [Track], from: Int) -> Clash? {
  hinges = pair.hinges()
  var sample = from
  loop {
    gap = block.gap(
      @place(pair.a, pair.above_a, tracks, sample),
      @place(pair.b, pair.above_b, tracks, sample),
    )
    if gap < -depths.touching { return Clash { sample, a: pair.a, b: pair.b } }

    var speed = 0.0  // In millimeters a sample, until another hinge starts.
    var next_start: Int? = none
    for hinge in hinges {
      motion = tracks[hinge]
      if motion.angle_changes_after(sample) {
        speed += @reaches[hinge] * motion.degrees_per_sample().to_radians()
      } else if motion.first_sample() is some(first) and first > sample {
        next_start = min(first, next_start else first)
      }
    }

    if speed == 0 {
      sample = try next_start
    } else {
      safe_until = sample + (gap / speed).to_int_clamped(1, 1_000_000)
      sample = min(safe_until, next_start else safe_until)
    }
  }
}

pub fn Sweeper.clash_at_rest(self, tracks: [Track]) -> Clash? {
  require tracks.all(motion => motion.start is none)

  for pair in @pairs {
    if @first_clash(pair, tracks, 0) is some(clash) { return clash }
  }

  none
}

// The largest step, in degrees, with which no part can get from one side of another to the far side
// between two samples. A corner could still graze one.
pub fn Sweeper.largest_safe_step(self, motors: Int) -> F64 {
  thicknesses = List.filled_by(@satellite.part_count(), part => {
    half = @satellite.shape(part).half
    2 * min(half[0], min(half[1], half[2]))
  })

  var largest = F64.infinity()
  for pair in @pairs {
    reaches = pair.hinges().map(hinge => @reaches[hinge]).sorted_by(reach => -reach)
    speed = reaches.first_items(min(motors, reaches.size)).sum()

    // Going in and coming out, there's a stretch in which they only count as touching.
    crossing = thicknesses[pair.a] + thicknesses[pair.b] - 2 * depths.overlapping
    largest = min(largest, (crossing / speed).to_degrees())
  }

  largest
}

pub const round_steps: List<Step> = [1, 0.5, 0.25, 0.1, 0.05, 0.025, 0.01, 0.005, 0.002, 0.001]

// The first step to try: the largest round one that's safe, or else the finest that there is.
pub fn Sweeper.starting_step(self, motors: Int) -> Step {
  safe = @largest_safe_step(motors)
  round_steps.first_where(step => units.as_float(step) <= safe) else 0.001
}

// The next round step after this one, unless it's the finest.
pub fn finer_step(step: Step) -> Step? { round_steps.first_where(finer => finer < step) }
