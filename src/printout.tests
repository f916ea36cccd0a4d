// Reads a clear report back, as a team would. This is the only test code that knows its layout.
// Times are in seconds.
import ./drafts { Draft }
import ./timer { Seconds }
import ./units { Degrees, Step }

pub data Row { hinge: Size, start: F64, end: F64, from: Degrees, to: Degrees }

// Everything is just as it's printed, apart from `sample_seconds`, which follows from the step.
pub data Printout {
  opens_in: F64,
  motors: Int,
  one_at_a_time: F64,
  order: List<Size>,
  rows: List<Row>,
  places: Size,  // Every time has this many.
  sample_count: Int,
  step: Step,
  sample_seconds: F64,
  timer: Seconds?,
  warnings: List<Text>,
}

fn after(text: Str, prefix: Str) -> Str {
  text.strip_prefix(prefix) else panic("the report has other words here")
}

fn around(text: Str, middle: Str) -> (Str, Str) {
  (before, some(rest)) = text.cut_text(middle) else panic("the report has other words here")
  (before, rest)
}

pub fn hinge_named(draft: Draft, name: Str) -> Size {
  draft.panels.find_where(leaf => leaf.name == name) else panic("a panel has that name")
}

pub fn read_hinges(draft: Draft, names: Str) -> List<Size> {
  names.trim_suffix(".").split_text(", ").map(name => hinge_named(draft, name))
}

pub fn read_angle(word: Str) -> Degrees {
  Degrees.read(word.trim_suffix("°")) else panic("it's an angle")
}

fn places_of(number: Str) -> Size { around(number, ".").1.size }

fn read_time(number: Str, places: Size) -> F64 {
  expect places_of(number) == places
  number.to_float() else panic("it's a time")
}

fn read_row(draft: Draft, line: Str, places: Size) -> Row {
  words = line.words().list()
  [start, "s", end, "s", from, to, ..] = words else panic("it's a row")
  Row {
    hinge: hinge_named(draft, words[6..].join(" ")),
    start: read_time(start, places),
    end: read_time(end, places),
    from: read_angle(from),
    to: read_angle(to),
  }
}

// Returns none if the design is blocked.
pub fn read_clear(draft: Draft, report: Str) -> Printout? {
  lines = report.lines()
  if lines[1].starts_with("Blocked: ") { return none }

  at_most: Str = if draft.speed_tolerance > 0 { "at most " } else { "" }
  (opens_in, motors) = around(after(lines[1], "Clear: it opens in {at_most}"), " s with ")
  (one_at_a_time, names) = around(after(lines[2], "One at a time, it takes {at_most}"), " s: ")
  places = places_of(opens_in)

  expect lines[4].words().list() == ["start", "end", "from", "to", "hinge"]
  rows = lines[5..5 + draft.panels.size].map(line => read_row(draft, line, places))
  for index in 1..rows.size { expect rows[index - 1].start <= rows[index].start }

  [blank, summary, ..] = lines[5 + rows.size..] else panic("there's more after the table")
  ["Nothing", "overlaps", "at", "any", "of", count, _, angle, "apart."] =
    summary.words().list() else panic("it counts the samples")
  sample_count = count.replace(",", "").to_int() else panic("it's a count")
  expect blank == "" and count == sample_count.with_commas()
  step = Step(read_angle(angle))

  var timer: Seconds? = none, warnings = List<Text>()
  for line in lines[7 + rows.size..] {
    if line.starts_with("Careful: ") {
      warnings.push(line)
    } else if line.strip_prefix("Every start is on a tick of the ") is some(rest) {
      expect warnings == []
      timer = Seconds.read(around(rest, " s timer.").0) else panic("it's in hundredths")
    } else {
      expect line == "That holds with each hinge up to {draft.speed_tolerance}% fast or slow."
    }
  }

  Printout {
    opens_in: read_time(opens_in, places),
    motors: around(motors, " motor").0.to_int() else panic("it's a count"),
    one_at_a_time: read_time(one_at_a_time, places),
    order: read_hinges(draft, names),
    rows,
    places,
    sample_count,
    step,
    sample_seconds: F64(step) / (draft.speeds().max() else panic("there are panels")),
    timer,
    warnings,
  }
}

pub fn Printout.rows_by_hinge(self) -> List<Row> {
  sorted = @rows.sorted_by(row => row.hinge)
  for hinge, row in sorted { expect row.hinge == hinge }
  sorted
}

// The whole number of samples that a printed time was rounded from, by at most a quarter of one.
pub fn Printout.samples_in(self, seconds: F64) -> Int {
  samples = seconds / @sample_seconds
  expect samples.is_near(samples.round(), 0.2501)
  samples.round().to_int() else panic("it's finite")
}

fn Printout.unrounded(self, seconds: F64) -> F64 { F64(@samples_in(seconds)) * @sample_seconds }

// These three are by hinge.
pub fn Printout.printed_starts(self) -> List<F64> { @rows_by_hinge().map(row => row.start) }

// With a timer they're printed exactly, and otherwise they're on samples.
pub fn Printout.exact_starts(self) -> List<F64> {
  @printed_starts().map(start => if @timer is none { @unrounded(start) } else { start })
}

// A move lasts a whole number of samples.
pub fn Printout.exact_ends(self) -> List<F64> {
  starts = @exact_starts()
  @rows_by_hinge().map(row => starts[row.hinge] + @unrounded(row.end - starts[row.hinge]))
}
