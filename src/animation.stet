// The SVG file. It's a flip book: each frame is drawn whole, and CSS shows them in turn.
import markup
import random
import vectors
import ./answer { Answer }
import ./camera { Camera, View }
import ./dashboard
import ./design { Design }
import ./film { Film, Frame }
import ./report
import ./scene
import ./spotlight
import ./sunlight
import ./sweep { Clash }
import ./timeline
import ./units

// The loop has 200 slots of 50 ms. The first frame takes 20 of them, and the last takes 40. The
// percentages in `style` follow from these.
const frame_count = 142
const slot_ms = 50
const first_frame_slots = 20

// Browsers draw at multiples of 50 ms, and on the very edge of a slot they may show two frames. So
// every slot starts this much early, here and in `style`.
const lead_ms = 5

// A viewer that can't animate shows the last frame.
const style: Html = """
  <style>
  text \{ font-family: system-ui, sans-serif; font-size: 13px; fill: #9aa8c4 \}
  .title \{ font-weight: 600; fill: #f2f5fb \}
  .clear \{ fill: #7fe0a8 \}
  .blocked \{ fill: #ff7d86 \}
  .heading \{ font-size: 14px; font-weight: 600; fill: #f2f5fb \}
  .share \{ font-size: 36px; font-weight: 600; fill: #f2f5fb; text-anchor: middle \}
  .value \{ fill: #f2f5fb; text-anchor: end \}
  .small \{ font-size: 11px \}
  .first, .middle, .last \{ animation: 10s step-end -5ms infinite \}
  .first \{ visibility: hidden; animation-name: first \}
  .middle \{ visibility: hidden; animation-name: middle \}
  .last \{ animation-name: last \}
  @keyframes first \{ 0% \{ visibility: visible \} 10%, 100% \{ visibility: hidden \} \}
  @keyframes middle \{ 0% \{ visibility: visible \} 0.5%, 100% \{ visibility: hidden \} \}
  @keyframes last \{ 0% \{ visibility: hidden \} 80%, 100% \{ visibility: visible \} \}
  </style>
  """

fn shown_in_turn(index: Int, count: Int, content: Html) -> Html {
  if count == 1 { return "<g>{content}</g>\n" }
  if index == 0 { return "<g class='first'>{content}</g>\n" }
  if index == count - 1 { return "<g class='last'>{content}</g>\n" }
  delay = (first_frame_slots + index - 1) * slot_ms - lead_ms
  "<g class='middle' style='animation-delay:{delay}ms'>{content}</g>\n"
}

// A font size at which a line of typical letters stops short of the dashboard.
fn fitted_size(line: Str, largest: Int) -> Int {
  (1150 / max(line.char_count(), 1)).clamp(6, largest)
}

fn night_sky() -> Html {
  var rng = random.new(7)
  stars = List.filled_by(110, _ => star(edit rng))
  "<rect width='1000' height='620' fill='#0a0f1f'/><g fill='#dfe8ff'>{stars}</g>"
}

fn star(edit rng: random.Rng) -> Html {
  x = rng.below(1000)
  y = 84 + rng.below(536)
  "<circle cx='{x}' cy='{y}' r='0.9' opacity='{scene.number(0.1 + rng.float() * 0.5, 2)}'/>"
}

// What the user asked for. The rest is chosen to suit the picture.
pub data ViewChoice { azimuth: F64? = none, elevation: F64? = none }

fn choose_view(choice: ViewChoice, last: Frame, clash: Clash?) -> View {
  suited = if clash is some(found) { spotlight.best_view(last.parts, found) } else { View {} }
  View {
    azimuth: choice.azimuth else suited.azimuth,
    elevation: choice.elevation else suited.elevation,
  }
}

fn picture(described: Design, frame: Frame, clash: Clash?, lens: Camera) -> Html {
  if clash is some(found) and found.sample == frame.sample {
    parts = scene.draw(described.satellite, frame.parts, described.sun, lens, [found.a, found.b])
    return "{parts}{spotlight.ring(frame.parts, found, lens)}"
  }

  scene.draw(described.satellite, frame.parts, described.sun, lens)
}

pub fn svg(described: Design, given: Answer, choice: ViewChoice) -> Text {
  satellite = described.satellite
  shown = Film(satellite, given.step, given.outcome)
  frames = shown.frames(satellite, frame_count)
  lights = frames.map(frame => sunlight.measure(satellite, frame.parts, described.sun))
  corners = frames.flat_map(frame => frame.parts.flat_map(part => part.corners()))
  view = choose_view(choice, frames[frames.size - 1], shown.clash)
  lens = Camera.fit(view, corners, vectors.vec2(360, 336), vectors.vec2(660, 480))
  var pages = List<Html>()
  for index, frame in frames {
    // The last sample may be a little after the last end.
    time = min(units.time_at(given.step, frame.sample), timeline.last_end(shown.tracks))
    content: Html = """
      {picture(described, frame, shown.clash, lens)}
      {dashboard.readings(satellite, shown, frame.sample, lights[index], described.motors)}
      <text x='28' y='598'>{given.watch.seconds(time)}</text>
      """
    pages.push(shown_in_turn(index, frames.size, content))
  }

  verdict = report.verdict(described, given)
  tone: Literal = if shown.clash is none { "clear" } else { "blocked" }
  page: Html = """
    <svg xmlns='http://www.w3.org/2000/svg' viewBox='0 0 1000 620'>
    <title>{described.name}. {verdict}</title>
    {style}
    <defs>{scene.cell_pattern}</defs>
    {night_sky()}
    <text class='title' x='28' y='44' style='font-size:{fitted_size(described.name, 24)}px'>{described.name}</text>
    <text class='{tone}' x='28' y='68' style='font-size:{fitted_size(verdict, 15)}px'>{verdict}</text>
    {dashboard.backdrop(satellite, shown, lights)}
    {pages}</svg>

    """
  page.xml()
}
