// The command line. This is the only module that reads or writes anything.
import cli
import file_details
import io
import system
import ./animation
import ./answer { Answer }
import ./design { Design }
import ./graze
import ./pace { Tolerance }
import ./report
import ./timeline { Motors }
import ./timer { Period, Timer }
import ./units { Step }

// Finds an order for opening a satellite's panels without a clash, and animates it.
data Options {
  design: cli.File,  // the satellite, described in JSON
  picture: cli.File,  // where to write the animation
  motors: Motors?,  // how many hinges may move at once, in place of the design's limit
  tolerance: Tolerance?,  // how far each hinge's speed may be off, in place of the design's figure
  step: Step?,  // degrees between samples, in place of a step chosen from the parts' sizes
  timer: Period?,  // start hinges only on the ticks of a timer, this far apart (0.01 to 10)
  azimuth: Azimuth?,  // look from this many degrees around z, from +x toward +y
  elevation: Elevation?,  // look from this many degrees toward +z
}

type Azimuth = F64 where -360 <= it <= 360
type Elevation = F64 where -90 <= it <= 90

Options is cli.Cli {
  design as "DESIGN",
  picture as "SVG",
  motors as "--motors N",
  tolerance as "--tolerance PERCENT",
  step as "--step DEGREES",
  timer as "--timer SECONDS"
}

type Failure = bad_input(Text) | write_failed(Text)

fn read_design(path: Path, tolerance: Tolerance?) -> Design {
  source = io.read(path) catch e { fail Failure.bad_input(e.unquoted()) }
  design.parse(source, tolerance) catch e { fail Failure.bad_input(e.message) }
}

const overwrites_design: Str = "the animation would overwrite the design"

// A name that ends in .json is likely another design, as in `wings *.json`.
fn refuse_json_name(design_path: Path, name: Path) {
  if not name.display().lower_ascii().ends_with(".json") { return }

  // It's refused either way, so a name that can't be looked up just gets the general message.
  is_design = io.is_same_file(design_path, name) catch _ { false }
  fail Failure.bad_input(
    if is_design { overwrites_design } else { "the animation's name can't end in .json" }
  )
}

// Whether this is the answer that was found for the design that was read.
spec fn was_found(described: Design, given: Answer) -> Bool {
  any answer.find(planned, _, _) returned found {
    identical(planned, described) and identical(found, given)
  }
    and any design.parse(_, _) returned parsed {
      identical(described, Design { ..parsed, motors: described.motors })
    }
}

fn run(options: Options) -> u8 {
  claim before design.parse(source, tolerance) {
    tolerance == options.tolerance and any io.read(path, _) returned contents {
      path == options.design.path() and contents == source
    }
  }

  // What's planned is the satellite in the file, with the limit, step and timer that were asked
  // for.
  claim before answer.find(described, asked, flight_timer) {
    any design.parse(_, _) returned parsed {
      identical(described, Design { ..parsed, motors: options.motors else parsed.motors })
        and asked == options.step
        and flight_timer == options.timer.map(period => Timer(period, parsed.degrees_per_second))
    }
  }

  // A step that was asked for turns off the check between samples, which other speeds depend on.
  claim before answer.find(described, asked, _) {
    asked is none or every panel in described.satellite.panels {
      panel.pace.speed == panel.pace.fastest and panel.pace.tolerance == 0
    }
  }

  // The report and the picture are of that plan.
  claim before report.text(described, given) { was_found(described, given) }
  claim before animation.svg(described, given, _) { was_found(described, given) }

  // Unless the user chose the step or is warned, what's called clear has no graze.
  claim before report.text(described, given) {
    options.step is not none
      or given.ends_with_thin_part_warning()
      or not answer.is_falsely_clear(described.satellite, given.step, given.outcome)
  }

  // Nor has it from its starts as they're printed. A timer's aren't rounded.
  claim before report.text(described, given) {
    if options.step is none
        and not given.ends_with_thin_part_warning()
        and given.outcome is :clear(planned)
        and planned.flight_timer is none {
      graze.is_safe_to_follow(described.satellite, given.watch.as_printed(planned.timeline.tracks))
    }
  }

  // It only succeeds once they've both been written, and 0 means that the plan is clear.
  claim if succeeds {
    any report.text(_, given) returned summary {
      io.printed() == summary.bytes and (result == 0) == (given.outcome is :clear(_))
    }
  }

  claim if succeeds {
    any animation.svg(_, _, _) returned drawn {
      any io.save(path, saved, _) returned _ {
        path == options.picture.path() and saved == drawn.bytes
      }
    }
  }

  // The design is never overwritten.
  claim before io.save(path, _, _) { io.is_same_file(options.design.path(), path) returned false }

  // Nor is anything else whose name ends as a design's does, even through a link.
  claim before io.save(path, _, _) { not path.display().lower_ascii().ends_with(".json") }
  claim before io.save(path, _, _) {
    any file_details.resolve_link(link) returned target {
      link == path and not target.display().lower_ascii().ends_with(".json")
    }
  }

  claim never uses files except [files.read, io.is_same_file, io.save]

  refuse_json_name(options.design.path(), options.picture.path())
  var described = read_design(options.design.path(), options.tolerance)
  if options.step is not none and not described.satellite.has_exact_speed() {
    fail Failure.bad_input("--step can't be used with a tolerance or with different speeds")
  }

  is_overwrite = io.is_same_file(options.design.path(), options.picture.path()) catch e {
    fail Failure.write_failed(e.unquoted())
  }

  if is_overwrite { fail Failure.bad_input(overwrites_design) }

  // A save replaces the file that a link leads to.
  target = file_details.resolve_link(options.picture.path()) catch e {
    fail Failure.write_failed(e.unquoted())
  }

  refuse_json_name(options.design.path(), target)

  if options.motors is some(motors) { described.motors = motors }
  flight_timer = options.timer.map(period => Timer(period, described.degrees_per_second))
  found = answer.find(described, options.step, flight_timer)

  view = animation.ViewChoice { azimuth: options.azimuth, elevation: options.elevation }
  io.save(options.picture.path(), animation.svg(described, found, view)) catch e {
    fail Failure.write_failed(e.unquoted())
  }

  summary = report.text(described, found)
  io.write_stdout(summary) catch e { fail Failure.write_failed(e.unquoted()) }

  if found.outcome is :clear(_) { 0 } else { 1 }
}

fn report_error(exit_code: u8, message: Str) -> u8 {
  io.report(exit_code, "wings: {system.unquoted_line(message)}")
}

fn main() -> u8 {
  // What's run is the command line as it was given, and nothing else can pass for a clear plan.
  claim before run(given) {
    any cli.read<Options>(_) returned parsed { identical(given, parsed) }
  }

  claim if run called { (result == 0) == run(_) returned 0 }
  claim if result == 0 { run(_) returned 0 or cli.report(_) returned 0 }

  options = cli.read<Options>("wings") catch e { return cli.report(e) }
  run(options) catch failure {
    match failure {
      :bad_input(message) => report_error(2, message)
      :write_failed(message) => report_error(3, message)
    }
  }
}
