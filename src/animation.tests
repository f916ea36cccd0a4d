import ./block
import ./catalog { kestrel, side_panel, snagged, two_units }
import ./drafts { Antenna, Draft, Leaf }
import ./motions
import ./plan
import ./specimens
import ./stopwatch { Stopwatch }
import ./timer { Timer }
import ./track

fn drawn(draft: Draft, flight_timer: Timer? = none, choice: ViewChoice = ViewChoice {}) -> Text {
  described = design.parse(draft.file())
  outcome = plan.plan(sweep.Sweeper(described.satellite), 1, described.motors, flight_timer)
  watch = Stopwatch(1, described.degrees_per_second, outcome)
  svg(described, Answer { step: 1, outcome, watch }, choice)
}

test "the frames follow each other, from 10% of the loop to 80%" {
  picture = drawn(kestrel())
  expect picture.count("class='first'") == 1 and picture.count("class='last'") == 1
  expect picture.count("class='middle'") == 140
  for slot in 20..160 { expect picture.contains("animation-delay:{slot * 50 - 5}ms") }
  expect picture.contains(">0.00 s<") and picture.contains(">14.00 s<")
}

test "if nothing moves, the picture is a still" {
  var too_low = kestrel()
  for wing in [0, 3] { too_low.panels[wing].lift = 2 }
  picture = drawn(too_low)
  expect picture.contains("url(#cells)") and not picture.contains("class='middle'")
}

test "a name can't add markup" {
  var draft = Draft { ..kestrel(), name: "<script> 3U" }
  draft.panels[6].name = "<script>"
  expect not drawn(draft).contains("<script>")
}

test "the gauge goes from nothing to all of the area, under a sun that's straight overhead" {
  (early, some(last)) = drawn(Draft { ..kestrel(), sun: [0, 0, 1] }).cut_text("class='last'")
    else panic("there's a last frame")
  expect early.contains(">0%<") and early.contains(">3 moving, limit 3<")

  // Four panels of 96 by 290 mm, two of 96 by 280 and two of 280 by 94.
  expect last.contains(">100%<") and last.count(">2178 cm²<") == 2
  expect last.contains(">0 moving, limit 3<")
}

test "the gauge goes by the sun's direction, however small the numbers that give it" {
  (_, some(last)) = drawn(Draft { ..kestrel(), sun: [0, 0, 2.7e-162] }).cut_text("class='last'")
    else panic("there's a last frame")
  expect last.count(">2178 cm²<") == 2
}

// The wing swings 90° in 3 s, from under the body's top to level with it. The sun is 30° from
// overhead, so it only lights the front once the wing has passed 30°.
fn lone_wing() -> Draft {
  wing = Leaf { ..side_panel("wing", "+x", 200, 2), width: 100 }
  Draft { motors: 1, sun: [-1, 0, 1.7320508075688772], body: two_units, panels: [wing] }
}

// The text of the first element whose tag ends like this.
fn text_after(frame: Str, tag_end: Str) -> Text {
  (_, some(rest)) = frame.cut_text(tag_end) else panic("the frame has that element")
  rest.cut('<').0
}

test "each frame's gauge and clock are those of its own moment" {
  frames = drawn(lone_wing()).split_text("<g class=").list()[1..]
  expect frames.size == 142
  for index, frame in frames {
    angle = index * 90 / 141
    expect text_after(frame, "y='598'>") == "{(F64(angle) / 30).to_fixed(2)} s"

    facing = 200 * max(F64(angle - 30).to_radians().sin(), 0)
    shown = text_after(frame, "x='968' y='230'>").trim_suffix(" cm²").to_float()
    expect shown is some(area) and area.is_near(facing, 0.5)
    expect text_after(frame, "y='168'>") == if angle > 30 { "100%" } else { "0%" }
    expect text_after(frame, "x='968' y='208'>") == if angle > 30 { "200 cm²" } else { "0.0 cm²" }
  }
}

test "each frame draws the pose of its own moment" {
  described = design.parse(lone_wing().file())
  poses = List.filled_by(142, index => {
    described.satellite.pose([track.Track.held(units.Degrees.units(index * 90 / 141 * 1000))], 0)
  })

  corners = poses.flat_map(parts => parts.flat_map(part => part.corners()))
  lens = Camera.fit(View {}, corners, vectors.vec2(360, 336), vectors.vec2(660, 480))
  for index, frame in drawn(lone_wing()).split_text("<g class=").list()[1..] {
    expect frame.contains(scene.draw(described.satellite, poses[index], described.sun, lens).text())
  }
}

test "the dials and the history show the lit area in yellow, and the face-on one in orange" {
  (backdrop, some(frames)) = drawn(lone_wing()).cut_text("<g class=") else panic("there are frames")
  (_, some(last)) = frames.cut_text("'last'") else panic("there's a last frame")

  // At the end it's all lit, at a cosine of 0.866. That's 156° around the inner dial.
  expect last.contains("A96 96 0 0 1 946 172' fill='none' stroke='#ffd257'")
  expect last.contains("A81 81 0 0 1 923.9 138.9' fill='none' stroke='#ff9648'")
  expect backdrop.contains(" 968 260' fill='none' stroke='#ffd257'")
  expect backdrop.contains(" 968 267.5' fill='none' stroke='#ff9648'")
  expect backdrop.count("d='M812 316 ") == 2
}

test "the chart has a bar from each move's start to its end" {
  // Its 14 s run from x = 812 to 968. These are the east panel, its tip, and the south panel.
  picture = drawn(kestrel())
  for bar in ["M812 370H845.4", "M834.3 394H901.1", "M934.6 538H968"] {
    expect picture.contains("'{bar}' stroke='#5b8cff'")
  }
}

test "both parts of a clash are tinted, and no others" {
  described = design.parse(snagged().file())
  frame = Frame {
    sample: 0,
    parts: described.satellite.pose(motions.all_open(described.satellite), 0),
  }

  lens = Camera.fit(View {}, frame.parts[3].corners(), vectors.vec2(0, 0), vectors.vec2(99, 99))

  // The boom's foot is in the body.
  expect picture(described, frame, Clash { sample: 0, a: 3, b: 4 }, lens)
    .text()
    .starts_with(scene.draw(described.satellite, frame.parts, described.sun, lens, [3, 4]).text())
}

test "a clash is tinted and ringed, in the last frame alone" {
  (early, some(last)) = drawn(snagged()).cut_text("class='last'") else panic("there's a last frame")
  expect early.contains(">Blocked: tip and boom clash as tip reaches 10°.<")
  expect not early.contains("#ff2d3d") and not early.contains("r='17'")
  expect last.contains("#ff2d3d") and last.contains("r='17'")
  expect not drawn(kestrel()).contains("#ff2d3d")
}

test "a clash that's under a wing is drawn from below" {
  post = Antenna { name: "post", from: [200, 0, 0], to: [200, 0, 101], thickness: 4 }
  draft = Draft { ..lone_wing(), antennas: [post] }
  expect drawn(draft) == drawn(draft, choice: ViewChoice { azimuth: -55, elevation: -28 })
}

test "long names get smaller type" {
  expect drawn(snagged()).contains("font-size:15px'>Blocked")
  var wordy = snagged()
  wordy.panels[1].name = "the outer panel on the starboard wing"
  expect drawn(wordy).contains("font-size:10px'>Blocked")
}

// At 20%, the first wing could be open after 2.5 s, and has ended at 3.75 s, or 113 samples. The
// second turns half as fast, so it could be open 5 s later, and ends at 338 samples.
fn two_wings(speed_tolerance: Int = 20) -> Draft {
  east = Leaf { ..lone_wing().panels[0], name: "east" }
  west = Leaf { ..east, name: "west", face: "-x", degrees_per_second: 15 }
  Draft { motors: 1, speed_tolerance, body: two_units, panels: [east, west] }
}

test "hinges are shown at their stated speeds, and the clock runs to the last end" {
  frames = drawn(two_wings()).split_text("<g class=").list()[1..]
  expect frames.size == 142
  for index, frame in frames {
    sample = index * 338 / 141
    expect text_after(frame, "y='598'>") == "{(F64(sample) / 30).to_fixed(2)} s"

    is_turning = sample < 90 or 113 <= sample < 293
    expect text_after(frame, "x='968' y='348'>")
      == "{if is_turning { 1 } else { 0 }} moving, limit 1"

    angles = [F64(sample), F64(sample - 113) / 2].map(angle => angle.clamp(0, 90))
    shown = text_after(frame, "x='968' y='230'>").trim_suffix(" cm²").to_float()
    expect shown is some(area)
      and area.is_near(angles.sum(angle => 200 * angle.to_radians().sin()), 0.5)
  }
}

test "with a tolerance, a bar is paler from when its hinge could first be open" {
  picture = drawn(two_wings())
  for solid in ["M812 370H846.6", "M864.2 394H933.4"] {
    expect picture.contains("'{solid}' stroke='#5b8cff' stroke-width='13.2'/>")
  }

  for pale in ["M846.6 370H864.2", "M933.4 394H968"] {
    expect picture.contains("'{pale}' stroke='#d3e0ff' stroke-width='13.2' opacity='0.8'/>")
  }

  exact = drawn(two_wings(speed_tolerance: 0))
  expect not exact.contains("#d3e0ff")
  expect exact.count("stroke='#5b8cff'") == 2 and exact.contains("'M864 394H968' stroke='#5b8cff'")
}

test "a blocked design is shown at its stated speeds too, and ends on its clash" {
  var slow_tip = Draft { ..snagged(), speed_tolerance: 20 }
  slow_tip.panels[1].degrees_per_second = 7
  picture = drawn(slow_tip)
  (_, some(last)) = picture.cut_text("class='last'") else panic("there's a last frame")

  // The wing ends after 113 samples, and the tip has turned 10° after 43 more.
  expect text_after(last, "y='598'>") == "5.20 s" and last.contains("r='17'")
  expect picture.count("stroke='#5b8cff'") == 2 and picture.count("stroke='#d3e0ff'") == 1
}

// The east wing ends at 3 s, and the west one waits until 4.05 s, or 121.5 samples. It takes 180.
test "the clock, the hinges and their bars all wait for a timer's tick" {
  picture = drawn(two_wings(speed_tolerance: 0), Timer(4.05, 30))
  (backdrop, some(rest)) = picture.cut_text("<g class=") else panic("there are frames")
  expect backdrop.contains("'M812 370H858.5'") and backdrop.contains("'M874.8 394H967.7'")
  for index, frame in rest.split_text("<g class=").list() {
    sample = index * 302 / 141
    expect text_after(frame, "y='598'>") == "{(min(F64(sample), 301.5) / 30).to_fixed(2)} s"
    expect text_after(frame, "x='968' y='348'>")
      == "{if 90 <= sample <= 121 or sample == 302 { 0 } else { 1 }} moving, limit 1"

    angles = [F64(sample), (F64(sample) - 121.5) / 2].map(angle => angle.clamp(0, 90))
    shown = text_after(frame, "x='968' y='230'>").trim_suffix(" cm²").to_float()
    expect shown is some(area)
      and area.is_near(angles.sum(angle => 200 * angle.to_radians().sin()), 0.5)
  }
}

test "a hinge that takes over a motor between two samples isn't counted beside the last one" {
  tracks = [
    track.Track { stowed: 0, open: 100, step: 1, start: specimens.time_of(87.5) },
    track.Track { stowed: 0, open: 100, step: 1, start: specimens.time_of(187.5) },
  ]

  satellite = design.parse(two_wings().file()).satellite
  shown = Film { tracks, last_sample: 288, last_parts: satellite.pose(tracks, 288), clash: none }
  light = sunlight.measure(satellite, shown.last_parts, block.vec(0, 0, 1))
  expect dashboard.readings(satellite, shown, each(186..190), light, 1)
    .text()
    .contains(">1 moving,")
}
