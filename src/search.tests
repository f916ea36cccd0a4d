import ./block { Block }
import ./craft { Craft, Fixture, Panel }
import ./specimens

const step: Step = 5

// The model: the first sample at which anything overlaps, if this hinge moves after those.
fn model_clash(satellite: Craft, opened: [Size], hinge: Size) -> Int? {
  var tracks = specimens.unstarted_tracks(satellite, step)
  for done in opened { tracks[done] = Track.held(satellite.panels[done].open) }
  tracks[hinge].start = 0
  for sample in 0..=tracks[hinge].last_sample() {
    if specimens.has_clash(satellite, tracks, sample) { return sample }
  }

  none
}

// Tries every move from every set of open hinges that can be reached.
fn model_can_open(satellite: Craft) -> Bool {
  var reached: List<List<Size>> = [[]], next = 0
  while next < reached.size {
    opened = reached[next]
    next += 1
    for hinge in 0..satellite.panels.size {
      after = (opened + [hinge]).sorted()
      if opened.has(hinge) or reached.has(after) { continue }
      if model_clash(satellite, opened, hinge) is none { reached.push(after) }
    }
  }

  reached.any(opened => opened.size == satellite.panels.size)
}

fn expect_clear(satellite: Craft, order: [Size]) {
  for done, hinge in order {
    expect not order[..done].has(hinge) and model_clash(satellite, order[..done], hinge) is none
  }
}

test "an order is found just when there is one, and a clash that's shown is real" {
  set_time_limit(120s)
  var reordered = 0, blocked = 0
  for seed in 0..150 {
    satellite = specimens.random_craft(u32(seed), 6)
    match find_order(Sweeper(satellite), step) {
      :order(order) => {
        expect order.size == 6
        expect_clear(satellite, order)
        if not order.is_sorted() { reordered += 1 }
      }
      :dead_end(DeadEnd { blamed, furthest }) => {
        expect not model_can_open(satellite)
        expect_clear(satellite, furthest.opened)
        expect model_clash(satellite, furthest.opened, furthest.hinge) == furthest.clash.sample
        expect blamed.has(furthest.hinge)
        blocked += 1
      }
    }
  }

  // Otherwise the drawn designs would be too easy to show anything.
  expect reordered >= 20 and blocked >= 20
}

test "one stuck panel among forty is blamed alone, without trying every order of the rest" {
  var panels = List<Panel>()
  for index in 0..40 {
    var panel = specimens.flap(90)
    panel.mount.at.y = F64(index) * 100
    panels.push(panel)
  }

  post = Fixture { name: "post", block: Block.upright(block.vec(100, 3900, 0), [9.0, 9.0, 9.0]) }
  satellite = Craft { panels, fixtures: [specimens.body(), post] }
  expect find_order(Sweeper(satellite), step) is :dead_end(dead_end) and dead_end.blamed == [39]
}
