import ./track { Track }

const wing = """
  \{"motors": 1, "body": [100, 100, 200], "sun": [0, 0, 5],
   "antennas": [\{"name": "whip", "from": [0, 0, 100], "to": [0, 0, 200], "thickness": 2}],
   "panels": [
    \{"name": "inner", "face": "+x", "edge": "+z",
     "width": 90, "length": 200, "thickness": 2, "stowed": 0, "open": 90},
    \{"name": "outer", "parent": "inner", "face": "front", "edge": "tip",
     "width": 80, "length": 150, "thickness": 2, "stowed": 0, "open": 180}]}
  """

fn open_pose(source: Str) -> List<Block> {
  satellite = parse(source).satellite
  satellite.pose(satellite.panels.map(panel => Track.held(panel.open)), 0)
}

test "an open wing is flat, with all of its fronts one way, whichever face it was folded on" {
  blocks = open_pose(wing.replace("front", each("front", "back")))
  expect blocks.map(part => part.center)
    == [block.vec(150, 0, 101), block.vec(325, 0, 101), block.vec(0, 0, 0), block.vec(0, 0, 150)]
  expect blocks[0].axes[2] == block.vec(0, 0, 1) and blocks[1].axes[2] == block.vec(0, 0, 1)
}

test "left and right are as seen from the front, with the tip up" {
  expect open_pose(wing.replace("tip", "left"))[1].center == block.vec(150, 120, 101)
  expect open_pose(wing.replace("tip", "right"))[1].center == block.vec(150, -120, 101)
}

expect parse(wing).sun == block.vec(0, 0, 1)

fn complaint(old_text: Str, new_text: Str) -> Text {
  _ = parse(wing.replace(old_text, new_text)) catch e { return e.message }
  "accepted"
}

test "each mistake is named" {
  expect complaint(`"motors": 1`, `"motors": 0`) == `"motors": must be at least 1`
  expect complaint(`"width": 80`, `"width": 0`) == `"panels[1].width": must be 0.01 to 100000 mm`
  expect complaint("180", "400") == `"panels[1].open": must be -360 to 360`
  expect complaint("sun", "son") == "line 1: the name at column 40 isn't allowed here"
  expect complaint("outer", " ") == `"panels[1].name": can't be blank, or have control characters`
  expect complaint("outer", "whip") == "two parts are called whip"
  expect complaint("outer", "body") == "two parts are called body"
  expect complaint("[0, 0, 5]", "[0, 0, 0]") == "the sun must be a direction, such as [0, 0, 1]"
  expect complaint("[0, 0, 200]", "[0, 0, 100]")
    == "antenna whip: its ends must be at least 0.01 mm apart"
  expect complaint(`"parent": "inner"`, `"parent": "outer"`)
    == "panel outer: its parent, outer, must be the body or a panel that's listed before it"
  expect complaint("+z", "-x") == "panel inner: the sides +x and -x don't meet"
  expect complaint("+z", "tip")
    == "panel inner: body has no side called tip, only +x, -x, +y, -y, +z, -z"
  expect parse(`{"motors": 1, "body": [1, 1, 1], "panels": []}`) fails InvalidDesign {
    message: "there are no panels",
  }
}

test "damaged input is read or refused, and never panics" (position: u16, new_byte: u8?) {
  var source = copy wing.bytes
  index = Int(position) % source.size
  if new_byte is some(byte) { source[index] = byte } else { source.truncate(index) }
  _ = parse(source) catch _ { return }
}
