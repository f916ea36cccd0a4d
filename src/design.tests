import ./drafts { Draft, Leaf }
import ./track { Track }

const wing = """
  \{"motors": 1, "body": [100, 100, 200], "sun": [0, 0, 5],
   "antennas": [\{"name": "whip", "from": [0, 0, 100], "to": [0, 0, 200], "thickness": 2}],
   "panels": [
    \{"name": "inner", "face": "+x", "edge": "+z",
     "width": 90, "length": 200, "thickness": 2, "stowed": 0, "open": 90},
    \{"name": "outer", "parent": "inner", "face": "front", "edge": "tip",
     "width": 80, "length": 150, "thickness": 2, "stowed": 0, "open": 180}]}
  """

fn open_pose(source: Str) -> List<Block> {
  satellite = parse(source).satellite
  satellite.pose(satellite.panels.map(panel => Track.held(panel.open)), 0)
}

test "an open wing is flat, with all of its fronts one way, whichever face it was folded on" {
  blocks = open_pose(wing.replace("front", each("front", "back")))
  expect blocks.map(part => part.center)
    == [block.vec(150, 0, 101), block.vec(325, 0, 101), block.vec(0, 0, 0), block.vec(0, 0, 150)]
  expect blocks[0].axes[2] == block.vec(0, 0, 1) and blocks[1].axes[2] == block.vec(0, 0, 1)
}

test "left and right are as seen from the front, with the tip up" {
  expect open_pose(wing.replace("tip", "left"))[1].center == block.vec(150, 120, 101)
  expect open_pose(wing.replace("tip", "right"))[1].center == block.vec(150, -120, 101)
}

expect parse(wing).sun == block.vec(0, 0, 1)

test "the sun is the same direction at any scale" {
  for power in -300..=300 {
    sun = parse(wing.replace("[0, 0, 5]", "[2e{power}, -3e{power}, 6e{power}]")).sun
    expect (sun - block.vec(2, -3, 6) / 7).length() < 1e-12
  }
}

fn is_same_block(a: Block, b: Block) -> Bool {
  (a.center - b.center).length() < 1e-9
    and a.half == b.half
    and [0, 1, 2].all(axis => (a.axes[axis] - b.axes[axis]).length() < 1e-12)
}

fn expect_as_drafted(draft: Draft, angles: [Angle]) {
  parts = parse(draft.file()).satellite.pose(angles.map(angle => Track.held(angle)), 0)
  expected = draft.parts(angles.map(angle => drafts.as_float(angle)))
  expect parts.size == expected.size
  for index, part in parts { expect is_same_block(part, expected[index]) }
}

test "every part is where the README says, at any angles" (seed: u32, angles: [Angle; 8]) {
  expect_as_drafted(drafts.any_draft(seed, 8), angles)
}

test "a hinge may be on any edge of any face, of the body or a panel" {
  var draft = drafts.any_draft(1, 3)
  for index, parent in ["body", "p0", "p1"] {
    draft.panels[index] = Leaf { ..draft.panels[index], parent, lift: 1, inset: 2, shift: 4 }
  }

  // The last panel's parent has its front turned in or out, by the face that it's on.
  draft.panels[1] = Leaf { ..draft.panels[1], face: each("front", "back"), edge: "tip" }
  for face in 0..6 {
    for edge in 0..6 {
      if not drafts.sides_meet(drafts.body_sides[face], drafts.body_sides[edge]) { continue }
      draft.panels[0].face = drafts.body_sides[face]
      draft.panels[0].edge = drafts.body_sides[edge]
      draft.panels[2].face = drafts.panel_sides[face]
      draft.panels[2].edge = drafts.panel_sides[edge]
      expect_as_drafted(draft, [70, 130, 25])
    }
  }
}

test "a hinge is lifted, inset and shifted by the fields of those names" {
  moved = wing.replace(`"width": 90`, `"lift": 1, "inset": 20, "shift": 300, "width": 90`)
  expect open_pose(moved)[0].center == block.vec(150 + 1, 300, 101 - 20)
}

test "each field is read as what it's called" (seed: u32, is_fast: Bool) {
  draft = Draft { ..drafts.any_draft(seed, 6), degrees_per_second: if is_fast { 75.5 } else { 30 } }
  described = parse(draft.file())
  expect described.name == "Satellite" and described.motors == draft.motors
  expect described.degrees_per_second == draft.degrees_per_second
  expect (described.sun * drafts.point(draft.sun).length() - drafts.point(draft.sun)).length()
    < 1e-9

  satellite = described.satellite
  expect satellite.fixtures.map(part => part.name) == ["body"] + draft.antennas.map(rod => rod.name)
  for index, leaf in draft.panels {
    panel = satellite.panels[index]
    expect (panel.name, panel.stowed, panel.open) == (leaf.name, leaf.stowed, leaf.open)
    expect panel.cells.on_front == (leaf.cells != "back")
    expect panel.cells.on_back == (leaf.cells != "front")
  }

  for index, antenna in draft.antennas {
    rod = satellite.fixtures[index + 1].block
    expect (rod.point(0, 0, -1) - drafts.point(antenna.from)).length() < 1e-9
    expect (rod.point(0, 0, 1) - drafts.point(antenna.to)).length() < 1e-9
    expect (rod.point(1, 1, 0) - rod.point(-1, 1, 0)).length().is_near(antenna.thickness, 1e-9)
    expect (rod.point(1, 1, 0) - rod.point(1, -1, 0)).length().is_near(antenna.thickness, 1e-9)
    expect [0, 1, 2].all(axis => rod.axes[axis].dot(rod.axes[(axis + 1) % 3]).abs() < 1e-12)
  }
}

expect parse(wing.replace(`"sun": [0, 0, 5],`, "")).sun == block.vec(0, 0, 1)

fn complaint(old_text: Str, new_text: Str) -> Text {
  _ = parse(wing.replace(old_text, new_text)) catch e { return e.message }
  "accepted"
}

test "each mistake is named" {
  expect complaint(`"motors": 1`, `"motors": 0`) == `"motors": must be at least 1`
  expect complaint(`"width": 80`, `"width": 0`) == `"panels[1].width": must be 0.01 to 100000 mm`
  for percent in ["-1", "51"] {
    expect complaint(`"sun"`, "\"speed_tolerance\": {percent}, \"sun\"")
      == `"speed_tolerance": must be 0 to 50`
  }

  expect complaint(`"sun"`, `"speed_tolerance": 2.5, "sun"`) != "accepted"
  expect complaint("180", "400") == `"panels[1].open": must be -360 to 360`
  expect complaint("sun", "son") == "line 1: the name at column 40 isn't allowed here"
  expect complaint("outer", " ") == `"panels[1].name": can't be blank, or have control characters`
  expect complaint("outer", "whip") == "two parts are called whip"
  expect complaint("outer", "body") == "two parts are called body"
  expect complaint("[0, 0, 5]", "[0, 0, 0]") == "the sun must be a direction, such as [0, 0, 1]"
  expect complaint("[0, 0, 200]", "[0, 0, 100]")
    == "antenna whip: its ends must be at least 0.01 mm apart"
  expect complaint(`"parent": "inner"`, `"parent": "outer"`)
    == "panel outer: its parent, outer, must be the body or a panel that's listed before it"
  expect complaint("+z", "-x") == "panel inner: the sides +x and -x don't meet"
  expect complaint("+z", "tip")
    == "panel inner: body has no side called tip, only +x, -x, +y, -y, +z, -z"
  expect parse(`{"motors": 1, "body": [1, 1, 1], "panels": []}`) fails InvalidDesign {
    message: "there are no panels",
  }
}

test "damaged input is read or refused, and never panics" (position: u16, new_byte: u8?) {
  var source = copy wing.bytes
  index = Int(position) % source.size
  if new_byte is some(byte) { source[index] = byte } else { source.truncate(index) }
  _ = parse(source) catch _ { return }
}
