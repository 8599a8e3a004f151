// anchorage SCENARIO [--night NAME] [-o PICTURE.svg] [--from FRAME] [--to FRAME] [--seconds N]
import cli
import io
import system
import ./outcome { Outcome }
import ./picture
import ./reel { Reel }
import ./report
import ./scenario { Scenario }
import ./spells { Spell }

type Seconds = Int where 1 <= it <= 86_400

// Simulates a night at anchor. Reports which boats come close, and where a newcomer could fit.
data Options {
  scenario: cli.File,  // the depths, weather and boats, as JSON
  night: Text = scenario.forecast_name,  // the night to show, if it's one of the what-ifs
  out: cli.File?,  // save an animated SVG here
  from: Size = 0,  // the first frame to draw
  to: Size?,  // the last frame to draw, or the same as --from for a still
  seconds: Seconds = 60,  // how long the animation takes to play
}

Options is cli.Cli {
  scenario as "SCENARIO", night as "--night NAME", out as "-o --out"
}

// Each case holds the message for the user.
type Failure = invalid(Text) | bad_option(Text) | read_failed(Text) | write_failed(Text)

fn run(options: Options) {
  // The report and the picture are of one outcome, which is that of the scenario that was read.
  claim before scenario.parse(parsed) {
    any io.read(_, _) returned source { parsed == source }
  }

  claim before Outcome.new(used, _) {
    any scenario.parse(_) returned given { identical(used, given) }
  }

  claim Outcome.new.calls.size <= 1
  claim before report.write(told) {
    any Outcome.new(_, _) returned outcome { identical(told, outcome) }
  }

  claim before picture.draw(drawn, _) {
    any Outcome.new(_, _) returned outcome { identical(drawn, outcome) }
  }

  source = io.read(options.scenario.path()) catch e { fail Failure.read_failed("{e}") }
  given = scenario.parse(source) catch e { fail Failure.invalid(e.message) }
  outcome = Outcome(given, choose_night(options, given))
  reel = choose_reel(options, outcome.logbook.night.frames.size - 1)
  if options.out is some(out) {
    save(out.path(), picture.draw(outcome, reel), options.scenario.path())
  }

  io.write_stdout(report.write(outcome)) catch e { fail Failure.write_failed("{e}") }
}

fn choose_night(options: Options, given: Scenario) -> Int {
  given.find_night(options.night) else {
    names = given.night_names().join(", ")
    fail Failure.bad_option("no night is named {options.night} (the scenario has {names})")
  }
}

fn choose_reel(options: Options, last_frame: Int) -> Reel {
  last = options.to else last_frame
  if not (options.from <= last <= last_frame) {
    fail Failure.bad_option("--from and --to must be in order, and within frames 0 to {last_frame}")
  }

  Reel { frames: Spell { first: options.from, last }, length: 1s * options.seconds }
}

fn save(out: Path, svg: Str, input: Path) {
  is_input = io.is_same_file(out, input) catch e { fail Failure.write_failed("{e}") }
  if is_input {
    fail Failure.bad_option("--out would overwrite the scenario")
  }

  io.save(out, svg) catch e { fail Failure.write_failed("{e}") }
}

fn report_error(exit_code: u8, message: Str) -> u8 {
  io.report(exit_code, "anchorage: {system.unquoted_line(message)}")
}

fn main() -> u8 {
  options = cli.read<Options>("anchorage") catch e { return cli.report(e) }
  run(options) catch failure {
    return match failure {
      :invalid(message) => report_error(1, message)
      :bad_option(message) | :read_failed(message) => report_error(2, message)
      :write_failed(message) => report_error(3, message)
    }
  }

  0
}
