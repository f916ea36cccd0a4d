// Reads a team's JSON description of their satellite. README.md lists its fields.
import json { Json }
import ./block { Block, Vec }
import ./craft { Cells, Craft, Fixture, Panel, Seat, Side }
import ./pace { Pace, Speed, Tolerance }
import ./timeline { Motors }
import ./units { Angle }

// Within these ranges, rounding stays far below the depth that counts as touching.
type Length = F64 where 0.01 <= it <= 100_000, "must be 0.01 to 100000 mm"
type Offset = F64 where -100_000 <= it <= 100_000, "must be -100000 to 100000 mm"

type Name = Text where is_name(it), "can't be blank, or have control characters"

fn is_name(text: Str) -> Bool {
  not text.is_blank() and not text.char_list().any(c => c.is_unsafe_to_print())
}

data AntennaEntry is Json { name: Name, from: [Offset; 3], to: [Offset; 3], thickness: Length }

data PanelEntry is Json {
  name: Name,
  parent: Name = "body",
  face: Name,
  edge: Name,
  width: Length,
  length: Length,
  thickness: Length,
  stowed: Angle,
  open: Angle,
  lift: Offset = 0,
  inset: Offset = 0,
  shift: Offset = 0,
  cells: Cells = :front,
  degrees_per_second: Speed? = none,
}

data DesignFile is Json {
  name: Name = "Satellite",
  motors: Motors,
  degrees_per_second: Speed = 30,
  speed_tolerance: Tolerance = 0,
  sun: [F64; 3] = [0.0, 0.0, 1.0],
  body: [Length; 3],
  antennas: List<AntennaEntry> = [],
  panels: List<PanelEntry>,
}

pub data Design {
  name: Text,
  satellite: Craft,
  motors: Motors,
  degrees_per_second: Speed,  // The fastest hinge's stated speed.
  tolerance: Tolerance,
  sun: Vec,  // A unit vector toward the sun.
}

pub data InvalidDesign { message: Text }

// The names of a part's sides: the positive and then the negative one, on each axis in turn.
const body_sides: List<Text> = ["+x", "-x", "+y", "-y", "+z", "-z"]
const panel_sides: List<Text> = ["right", "left", "tip", "root", "front", "back"]

fn PanelEntry.invalid(self, problem: Str) -> InvalidDesign {
  InvalidDesign { message: "panel {@name}: {problem}" }
}

fn PanelEntry.side(self, word: Str) -> Side {
  names = if @parent == "body" { body_sides } else { panel_sides }
  index = names.find_where(name => name == word)
    else fail @invalid("{@parent} has no side called {word}, only {names.join(", ")}")
  Side { axis: index / 2, sign: if index % 2 == 0 { 1 } else { -1 } }
}

// Whether the panel has all that the entry gives, apart from where its hinge is on its parent.
spec fn PanelEntry.describes(self, panel: Panel, panels: [Panel]) -> Bool {
  panel.name == @name
    and panel.stowed == @stowed
    and panel.open == @open
    and panel.cells == @cells
    and identical(panel.shape.half, [@width / 2, @length / 2, @thickness / 2])
    and if panel.parent is some(index) {
      index < panels.size and panels[index].name == @parent
    } else {
      @parent == "body"
    }
}

// A parent has to come before its children, which rules out loops.
fn PanelEntry.build(self, body: Block, earlier: [Panel], own_pace: Pace) -> Panel {
  claim if succeeds { @describes(result, earlier) and result.pace == own_pace }

  parent = earlier.find_where(panel => panel.name == @parent)
  if parent is none and @parent != "body" {
    fail @invalid("its parent, {@parent}, must be the body or a panel that's listed before it")
  }

  face = @side(@face)
  edge = @side(@edge)
  if face.axis == edge.axis { fail @invalid("the sides {@face} and {@edge} don't meet") }
  seat = Seat { face, edge, lift: @lift, inset: @inset, shift: @shift }

  // At 180°, a panel's front faces the same way as that of the panel that it's hinged to.
  faces_in = @face == "front"
  Panel {
    name: @name,
    parent,
    mount: seat.mount(if parent is some(index) { earlier[index].shape } else { body }),
    shape: craft.panel_shape(@width, @length, @thickness, faces_in),
    stowed: @stowed,
    open: @open,
    cells: @cells,
    pace: own_pace,
  }
}

// Whether the fixture has all that the entry gives, apart from where its ends are.
spec fn AntennaEntry.describes(self, fixture: Fixture) -> Bool {
  fixture.name == @name
    and identical(fixture.block.half[0], @thickness / 2)
    and identical(fixture.block.half[1], @thickness / 2)
}

fn AntennaEntry.build(self) -> Fixture {
  claim if succeeds { @describes(result) }

  from = block.vec(@from[0], @from[1], @from[2])
  to = block.vec(@to[0], @to[1], @to[2])
  if (to - from).length() < 0.01 {
    fail InvalidDesign { message: "antenna {@name}: its ends must be at least 0.01 mm apart" }
  }

  Fixture { name: @name, block: Block.rod(from, to, @thickness) else panic("the ends are apart") }
}

fn check_names_differ(file: DesignFile) {
  var names = Set<Text>()
  names.add("body")
  for name in file.panels.map(panel => panel.name) + file.antennas.map(antenna => antenna.name) {
    if names.has(name) {
      fail InvalidDesign { message: "two parts are called {name}" }
    }

    names.add(name)
  }
}

fn DesignFile.speed_of(self, entry: PanelEntry) -> Speed {
  entry.degrees_per_second else @degrees_per_second
}

// Whether the design has the fastest of the file's speeds, and each hinge's pace compares with
// that.
spec fn DesignFile.gives_speeds(self, described: Design) -> Bool {
  fastest = described.degrees_per_second
  any entry in @panels {
    (entry.degrees_per_second else @degrees_per_second) == fastest
  }
    and every index, entry in @panels {
      speed = entry.degrees_per_second else @degrees_per_second
      speed <= fastest
        and Pace.of(speed, fastest, described.tolerance) == described.satellite.panels[index].pace
    }
}

spec fn DesignFile.describes(self, described: Design) -> Bool {
  panels = described.satellite.panels
  fixtures = described.satellite.fixtures
  described.motors == @motors
    and fixtures.size == 1 + @antennas.size
    and identical(fixtures[0].block.half, [@body[0] / 2, @body[1] / 2, @body[2] / 2])
    and every index, entry in @antennas { entry.describes(fixtures[1 + index]) }
    and panels.size == @panels.size
    and every index, entry in @panels { entry.describes(panels[index], panels) }
    and @gives_speeds(described)
}

// If a tolerance is `asked` for, it replaces the file's.
pub fn parse(source: [u8], asked: Tolerance? = none) -> Design {
  // No part is left out, and the limit, the speeds, the angles and the sizes are the file's own.
  claim if succeeds {
    any json.decode_strict<DesignFile>(decoded, _, _) returned file {
      decoded == source
        and file.describes(result)
        and result.tolerance == (asked else file.speed_tolerance)
    }
  }

  file = json.decode_strict<DesignFile>(source) catch e { fail InvalidDesign { message: "{e}" } }
  if file.panels.is_empty() { fail InvalidDesign { message: "there are no panels" } }
  check_names_differ(file)

  // It's scaled first because `normalize` squares it, and a tiny number's square loses its digits.
  toward_sun = block.vec(file.sun[0], file.sun[1], file.sun[2])
  sun = (toward_sun / toward_sun.max_abs_component()).normalize()
    else fail InvalidDesign { message: "the sun must be a direction, such as [0, 0, 1]" }

  body = Block.upright(block.vec(0, 0, 0), [file.body[0], file.body[1], file.body[2]])
  var fixtures: List<Fixture> = [Fixture { name: "body", block: body }]
  for done, antenna in file.antennas {
    invariant fixtures.size == 1 + done and identical(fixtures[0].block, body)
    invariant every index in 0..done { file.antennas[index].describes(fixtures[1 + index]) }

    fixtures.push(antenna.build())
  }

  tolerance = asked else file.speed_tolerance
  fastest = file.panels.map(entry => file.speed_of(entry)).max() else panic("there are panels")
  var panels = List<Panel>()
  for done, entry in file.panels {
    invariant panels.size == done
    invariant every index in 0..done { file.panels[index].describes(panels[index], panels) }
    invariant every index in 0..done {
      Pace.of(file.speed_of(file.panels[index]), fastest, tolerance) == panels[index].pace
    }

    own_pace = Pace.of(file.speed_of(entry), fastest, tolerance)
      else fail InvalidDesign { message: "no hinge may be more than 100 times as fast as another" }

    panels.push(entry.build(body, panels, own_pace))
  }

  Design {
    name: file.name,
    satellite: Craft { panels, fixtures },
    motors: file.motors,
    degrees_per_second: fastest,
    tolerance,
    sun,
  }
}
