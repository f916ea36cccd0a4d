// The instruments beside the picture: a gauge of sunlit area, its history, and each hinge's move.
// What's the same in every frame is drawn once, by `backdrop`, and the rest by `readings`.
import markup
import vectors
import extra/space
import ./craft { Craft }
import ./film { Film }
import ./scene { coordinates, number }
import ./sunlight { Sunlight }
import ./units { Samples }

// The history and the moves share an axis of time.
const time_left: F64 = 812
const time_width: F64 = 156
const history_bottom: F64 = 316
const history_height: F64 = 56
const moves_top: F64 = 358
const moves_height: F64 = 232

const lit_color = "#ffd257"
const facing_color = "#ff9648"
const move_color = "#5b8cff"
const pale_color = "#d3e0ff"

// A move that's cut short by a clash stops at the end of the axis.
fn time_x(film: Film, time: Samples) -> F64 {
  time_left + time_width * min(time, F64(film.last_sample)) / F64(max(film.last_sample, 1))
}

fn area_text(square_mm: F64) -> Text {
  if square_mm >= 1e7 { return "{(square_mm / 1e6).to_fixed(1)} m²" }
  "{(square_mm / 100).to_fixed(if square_mm >= 1e4 { 0 } else { 1 })} cm²"
}

// Part of a half circle, clockwise from the left.
fn arc(radius: F64, share: F64, width: Int, color: Str) -> Html {
  center = vectors.vec2(850.0, 172.0)
  start = coordinates(center - vectors.vec2(radius, 0))
  end = coordinates(center - space.direction_from_degrees(180 * share) * radius)
  outline = "M{start}A{number(radius)} {number(radius)} 0 0 1 {end}"
  "<path d='{outline}' fill='none' stroke='{color}' stroke-width='{width}'/>"
}

// `shares` are evenly spaced in time.
fn history(shares: [F64], color: Str) -> Html {
  var points = List<Text>()
  for index, share in shares {
    x = time_left + time_width * F64(index) / F64(max(shares.size - 1, 1))
    points.push(coordinates(vectors.vec2(x, history_bottom - history_height * share)))
  }

  "<path d='M{points.join(" ")}' fill='none' stroke='{color}' stroke-width='1.5'/>"
}

fn short_name(name: Str) -> Text {
  if name.char_count() <= 12 { return name }
  "{name.char_list()[..11].map(c => "{c}").join("")}…"
}

fn moves(satellite: Craft, film: Film) -> List<Html> {
  row = min(24, moves_height / F64(film.tracks.size))
  var shapes = List<Html>()
  for hinge, motion in film.tracks {
    middle = moves_top + row * (F64(hinge) + 0.5)
    y = number(middle, 2)
    shapes.push("<path d='M{number(time_left)} {y}h{number(time_width)}' stroke='#222d4b'/>")
    if row >= 11 {
      name = short_name(satellite.name(hinge))
      shapes.push("<text class='small' x='732' y='{number(middle + 4)}'>{name}</text>")
    }

    (start, first_open) = motion.turning_span(motion.pace.most_factor()) else continue
    end = start + F64(motion.duration_in_samples())
    solid_end = if motion.pace.tolerance > 0 { first_open } else { end }
    width = number(row * 0.55, 2)
    solid = "M{number(time_x(film, start))} {y}H{number(time_x(film, solid_end))}"
    shapes.push("<path d='{solid}' stroke='{move_color}' stroke-width='{width}'/>")
    if solid_end < min(end, F64(film.last_sample)) {
      pale = "M{number(time_x(film, solid_end))} {y}H{number(time_x(film, end))}"
      shapes.push("<path d='{pale}' stroke='{pale_color}' stroke-width='{width}' opacity='0.8'/>")
    }
  }

  shapes
}

// `lights` has the sunlight in each frame.
pub fn backdrop(satellite: Craft, film: Film, lights: [Sunlight]) -> Html {
  whole = sunlight.panel_area(satellite)
  """
    <rect x='716' y='20' width='268' height='584' rx='12' fill='#121a32'/>
    <text class='heading' x='732' y='48'>Sunlit panel area</text>
    {arc(96, 1, 16, "#222d4b")}{arc(81, 1, 6, "#222d4b")}
    <circle cx='737' cy='204' r='4' fill='{lit_color}'/><text x='748' y='208'>In the sun</text>
    <circle cx='737' cy='226' r='4' fill='{facing_color}'/><text x='748' y='230'>Face-on equivalent</text>
    <rect x='{number(time_left)}' y='{number(history_bottom - history_height)}'
     width='{number(time_width)}' height='{number(history_height)}' fill='#0d1428'/>
    <text class='small' x='732' y='268'>{area_text(whole)}</text>
    <text class='small' x='732' y='316'>0</text>
    {history(lights.map(light => light.facing / whole), facing_color)}
    {history(lights.map(light => light.lit / whole), lit_color)}
    <text class='heading' x='732' y='348'>Hinges</text>
    {moves(satellite, film)}
    """
}

pub fn readings(satellite: Craft, film: Film, sample: Int, light: Sunlight, motors: Int) -> Html {
  whole = sunlight.panel_area(satellite)
  x = number(time_x(film, F64(sample)))
  turning = film.tracks.count(motion => motion.is_turning(units.time_at(motion.step, sample)))
  """
    {arc(96, light.lit / whole, 16, lit_color)}{arc(81, light.facing / whole, 6, facing_color)}
    <text class='share' x='850' y='168'>{(100 * light.lit / whole).to_fixed(0)}%</text>
    <text class='value' x='968' y='208'>{area_text(light.lit)}</text>
    <text class='value' x='968' y='230'>{area_text(light.facing)}</text>
    <text class='value' x='968' y='348'>{turning} moving, limit {motors}</text>
    <path d='M{x} 256V320M{x} 358V590' stroke='#f2f5fb' opacity='0.7'/>
    """
}

expect area_text(250) == "2.5 cm²" and area_text(123_456) == "1235 cm²"
expect area_text(25e6) == "25.0 m²"
expect short_name("étoile du nord") == "étoile du n…" and short_name("east") == "east"
expect arc(96, 0.5, 1, "red").text().contains("M754 172A96 96 0 0 1 850 76")
