// The command line. This is the only module that reads or writes anything.
import cli
import io
import system
import ./design { Design }

// Finds an order for opening a satellite's panels without a clash.
data Options {
  design: cli.File,  // the satellite, described in JSON
}

Options is cli.Cli { design as "DESIGN" }

type Failure = bad_input(Text) | write_failed(Text)

fn read_design(path: Path) -> Design {
  source = io.read(path) catch e { fail Failure.bad_input(e.unquoted()) }
  design.parse(source) catch e { fail Failure.bad_input(e.message) }
}

fn run(options: Options) -> u8 {
  described = read_design(options.design.path())
  summary = "{described.name}: {described.satellite.panels.size.with_noun("panel", "panels")}\n"
  io.write_stdout(summary) catch e { fail Failure.write_failed(e.unquoted()) }

  0
}

fn report_error(exit_code: u8, message: Str) -> u8 {
  io.report(exit_code, "wings: {system.unquoted_line(message)}")
}

fn main() -> u8 {
  options = cli.read<Options>("wings") catch e { return cli.report(e) }
  run(options) catch failure {
    match failure {
      :bad_input(message) => report_error(2, message)
      :write_failed(message) => report_error(3, message)
    }
  }
}
