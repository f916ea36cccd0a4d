import ./craft { Fixture }
import ./motions
import ./plan
import ./specimens { flap_and_cube, pressed_flap }
import ./sweep { Sweeper }
import ./units

test "the final check refuses a clash partway, or at the very last sample" {
  satellite = flap_and_cube(each(0.0, 53.5))
  swing = Timeline(satellite.panels, 5, 1).with_start(0, 0) else panic("the motor is free")
  expect not is_clear(satellite, swing)
}

test "the final check refuses a clash on either side of the end of a batch" {
  satellite = flap_and_cube(50)
  start = units.time_at(90, each(batch_size - 2..batch_size + 1))
  jump = Timeline(satellite.panels, 90, 1).with_start(0, start) else panic("the motor is free")
  expect not is_clear(satellite, jump) and is_clear(flap_and_cube(60), jump)
}

test "the final check passes over a long wait, and refuses a clash after it" {
  satellite = flap_and_cube(each(0.0, 50.0))
  start = units.time_at(5, 1_000_000_000_000 - each(0, 1, 9, 18))
  late = Timeline(satellite.panels, 5, 1).with_start(0, start) else panic("the motor is free")
  expect not is_clear(satellite, late) and is_clear(flap_and_cube(60), late)
}

test "the final check refuses a clash while stowed, though nothing moves" {
  pressed = pressed_flap(0.002)
  expect not is_clear(pressed, Timeline(pressed.panels, 5, 1))
}

// Three flaps in a row, and two posts that are out of their way.
fn spread_out() -> Craft {
  panels = List.filled_by(3, index => {
    var panel = specimens.flap(90)
    panel.mount.at.y = F64(index) * 200
    panel
  })

  fixtures = List.filled_by(2, index => {
    center = block.vec(51, F64(index + 3) * 200, 0)
    Fixture { name: "post", block: Block.upright(center, [4.0, 4.0, 4.0]) }
  })

  Craft { panels, fixtures }
}

test "the final check refuses a clash between any panel and any other part" {
  var satellite = spread_out()
  stowed = motions.all_stowed(satellite)
  expect is_clear_at(satellite, stowed, 0)

  panel = each(0..3)
  other = each(0..5)
  satellite.panels[panel].mount.at.y = F64(other) * 200
  expect is_clear_at(satellite, stowed, 0) == (panel == other)
}

test "up to 0.0005 mm of overlap is touching, and over 0.001 mm is never accepted" {
  expect plan.plan(Sweeper(pressed_flap(0.00049)), 1, 1) is :clear(_)
  pressed = pressed_flap(0.00101)
  expect plan.plan(Sweeper(pressed), 1, 1) is :blocked(:stowed_overlap(_))
  expect not is_clear_at(pressed, motions.all_stowed(pressed), 0)
}

test "planning is stricter than the final check, which leaves room for rounding" {
  pressed = pressed_flap(each(0.00051, 0.00099))
  expect plan.plan(Sweeper(pressed), 1, 1) is :blocked(:stowed_overlap(_))
  expect is_clear_at(pressed, motions.all_stowed(pressed), 0)
}
