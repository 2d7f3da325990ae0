// field-guides SHOT
//
// Reads a shot, and prints the canvas that each layer needs.
import cli
import io
import system
import ./camera
import ./plan
import ./shot
import ./summary

// Works out how much of each background layer a moving camera sees.
data Options { shot: cli.File }

Options is cli.Cli { shot as "SHOT" }

// The ways that a run can fail. Each one holds the message for the user.
type Failure = refused(Text) | read_failed(Text) | write_failed(Text)

fn run(options: Options) {
  source = io.read(options.shot.path()) catch e { fail Failure.read_failed("{e}") }
  parsed = shot.parse(source) catch e { fail Failure.refused("{e}") }
  views = camera.views(parsed) catch e { fail Failure.refused(e.message()) }
  plans = plan.for_layers(parsed, views) catch e { fail Failure.refused(e.message()) }
  io.write_stdout(summary.of(plans)) catch e { fail Failure.write_failed("{e}") }
}

fn report_error(exit_code: u8, message: Str) -> u8 {
  io.report(exit_code, "field-guides: {system.unquoted_line(message)}")
}

fn main() -> u8 {
  options = cli.read<Options>("field-guides") catch e { return cli.report(e) }
  run(options) catch failure {
    return match failure {
      :refused(message) => report_error(1, message)
      :read_failed(message) => report_error(2, message)
      :write_failed(message) => report_error(3, message)
    }
  }

  0
}
