// Designs that several tests use, the reports that they share, and the parts to make more from.
import json
import ./drafts { Antenna, Draft, Leaf }
import ./units { Angle }

// A panel that hangs from the top of one of the body's sides.
pub fn side_panel(name: Str, face: Str, length: F64, thickness: F64, open: Angle = 90) -> Leaf {
  Leaf { name, face, edge: "+z", width: 96, length, thickness, stowed: 0, open }
}

// A panel that's folded onto the front or the back of "wing", and opens to continue it.
pub fn tip_panel(face: Str, length: F64, thickness: F64) -> Leaf {
  Leaf { ..side_panel("tip", face, length, thickness, 180), parent: "wing", edge: "tip" }
}

// A rod across the way of a panel that's on the +x or the -x side.
pub fn crossbar(name: Str, x: F64, z: F64, thickness: F64) -> Antenna {
  Antenna { name, from: [x, -80, z], to: [x, 80, z], thickness }
}

// The bodies of satellites that are one, two and three units tall.
pub const one_unit: [F64; 3] = [100, 100, 100]
pub const two_units: [F64; 3] = [100, 100, 200]
pub const three_units: [F64; 3] = [100, 100, 300]

pub const kestrel_file: Str = embed "../examples/kestrel.json"
pub const snagged_file: Str = embed "../examples/snagged.json"

pub fn kestrel() -> Draft { json.decode<Draft>(kestrel_file) }
pub fn snagged() -> Draft { json.decode<Draft>(snagged_file) }

pub const kestrel_report = """
  Kestrel 3U
  Clear: it opens in 14.00 s with 3 motors.
  One at a time, it takes 36.00 s: east, east tip, east flap, west, west tip, west flap, north, south.

      start       end    from      to  hinge
     0.00 s    3.00 s      0°     90°  east
     0.00 s    6.00 s      0°    180°  east flap
     2.00 s    8.00 s      0°    180°  east tip
     3.00 s    6.00 s      0°     90°  west
     6.00 s   12.00 s      0°    180°  west tip
     6.00 s   12.00 s      0°    180°  west flap
     8.00 s   11.00 s      0°     90°  north
    11.00 s   14.00 s      0°     90°  south

  Nothing overlaps at any of 4,201 steps, 0.1° apart.

  """

pub const snagged_report = """
  Snagged 2U
  Blocked: tip and boom clash as tip reaches 10°.
  That's after opening wing.
  No order is clear. The hinges involved: wing, tip.

  """

pub const thin_part_warning =
  "Careful: at this step, a thin part could pass through another between samples."

// The snagged example, with a tolerance and a slower tip.
pub fn loosely_snagged() -> Draft {
  var draft = Draft { ..snagged(), speed_tolerance: 20 }
  draft.panels[1].degrees_per_second = 12
  draft
}

pub fn one_wing(name: Str) -> Draft {
  Draft { name, motors: 1, body: two_units, panels: [side_panel("wing", "+x", 196, 2)] }
}

// The report of any one wing that opens to 90° in steps of 1°.
pub fn one_wing_report(name: Str) -> Text {
  """
    {name}
    Clear: it opens in 3.00 s with 1 motor.
    One at a time, it takes 3.00 s: wing.

        start       end    from      to  hinge
       0.00 s    3.00 s      0°     90°  wing

    Nothing overlaps at any of 91 steps, 1° apart.

    """
}

// Two wings that are out of each other's way, and share one motor.
pub fn pair(east_open: Angle = 90, west_speed: F64? = none) -> Draft {
  east = side_panel("east", "+x", 196, 3, east_open)
  west = Leaf { ..side_panel("west", "-x", 196, 3), degrees_per_second: west_speed }
  Draft { name: "Pair", motors: 1, body: two_units, panels: [east, west] }
}

pub fn loose_pair(west_speed: F64) -> Draft {
  Draft { ..pair(90, west_speed), speed_tolerance: 10 }
}

// A tip that's trapped between its wing and the body.
pub fn tucked(wing_speed: F64?, tip_speed: F64?) -> Draft {
  wing = Leaf { ..side_panel("wing", "+x", 290, 3), lift: 4, degrees_per_second: wing_speed }
  tip = Leaf { ..tip_panel("back", 280, 3), degrees_per_second: tip_speed }
  Draft { name: "Tucked", motors: 2, body: three_units, panels: [wing, tip] }
}

// The schedule cuts into the bar, unless the tip waits for a timer. Whatever the schedule, the
// petal goes a little way into the post.
pub fn bar_and_post() -> Draft {
  Draft {
    name: "Petal",
    motors: 2,
    body: three_units,
    antennas: [crossbar("bar", 295, -29, 10), crossbar("post", -263, -57, 10)],
    panels: [
      side_panel("wing", "+x", 290, 10),
      tip_panel("front", 280, 10),
      side_panel("petal", "-x", 290, 1),
    ],
  }
}
