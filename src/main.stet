// The command line. This is the only module that reads or writes anything.
import cli
import io
import system
import ./design { Design }
import ./plan
import ./report
import ./sweep { Sweeper }
import ./timeline { Motors }
import ./track { Step }

// Finds an order for opening a satellite's panels without a clash.
data Options {
  design: cli.File,  // the satellite, described in JSON
  motors: Motors?,   // how many hinges may move at once, in place of the design's limit
  step: Step?,       // degrees between samples, in place of a step that no part can be missed in
}

Options is cli.Cli {
  design as "DESIGN", motors as "--motors N", step as "--step DEGREES"
}

type Failure = bad_input(Text) | write_failed(Text)

fn read_design(path: Path) -> Design {
  source = io.read(path) catch e { fail Failure.bad_input(e.unquoted()) }
  design.parse(source) catch e { fail Failure.bad_input(e.message) }
}

fn run(options: Options) -> u8 {
  var described = read_design(options.design.path())
  if options.motors is some(motors) { described.motors = motors }
  sweeper = Sweeper(described.satellite)
  step = options.step else sweeper.default_step(described.motors)
  outcome = plan.plan(sweeper, step, described.motors)

  summary = report.text(described, step, sweeper.largest_safe_step(described.motors), outcome)
  io.write_stdout(summary) catch e { fail Failure.write_failed(e.unquoted()) }

  if outcome is :clear(_) { 0 } else { 1 }
}

fn report_error(exit_code: u8, message: Str) -> u8 {
  io.report(exit_code, "wings: {system.unquoted_line(message)}")
}

fn main() -> u8 {
  options = cli.read<Options>("wings") catch e { return cli.report(e) }
  run(options) catch failure {
    match failure {
      :bad_input(message) => report_error(2, message)
      :write_failed(message) => report_error(3, message)
    }
  }
}
