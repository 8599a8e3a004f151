// anchorage SCENARIO
import cli
import io
import system
import ./outcome { Outcome }
import ./report
import ./scenario

// Simulates a night at anchor, and reports which boats come close, drag or ground.
data Options {
  scenario: cli.File,  // the depths, weather and boats, as JSON
}

Options is cli.Cli { scenario as "SCENARIO" }

// Each case holds the message for the user.
type Failure = invalid(Text) | read_failed(Text) | write_failed(Text)

fn run(options: Options) {
  source = io.read(options.scenario.path()) catch e { fail Failure.read_failed("{e}") }
  given = scenario.parse(source) catch e { fail Failure.invalid(e.message) }
  io.write_stdout(report.write(Outcome(given))) catch e { fail Failure.write_failed("{e}") }
}

fn report_error(exit_code: u8, message: Str) -> u8 {
  io.report(exit_code, "anchorage: {system.unquoted_line(message)}")
}

fn main() -> u8 {
  options = cli.read<Options>("anchorage") catch e { return cli.report(e) }
  run(options) catch failure {
    return match failure {
      :invalid(message) => report_error(1, message)
      :read_failed(message) => report_error(2, message)
      :write_failed(message) => report_error(3, message)
    }
  }

  0
}
