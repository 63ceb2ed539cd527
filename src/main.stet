// The command: reads the designs and the ground, runs the race, and writes the results.
import cli
import io
import system
import ./design_file
import ./drive { Step }
import ./ground
import ./race
import ./reading { Mistake }
import ./report

// Races rover suspensions over rocky ground, and ranks them by distance and tilt.
data Options {
  designs: cli.File,  // side views of the rovers
  ground: cli.File,   // a drawn ground, as points X,Y from left to right
  step: Step = 2.0,   // how far the wheels advance between poses
}

Options is cli.Cli {
  designs as "DESIGNS", ground as "--ground FILE", step as "--step MM"
}

// Each holds the message for the user.
type Failure = bad_input(Text) | write_failed(Text)

fn load<T: Owned>(path: Path, name: Str, parse: fn(Str) -> T fails Mistake) -> T {
  text = io.read_text(path) catch e { fail Failure.bad_input(e.unquoted()) }
  parse(text) catch mistake {
    place = if mistake.line is some(line) { "{name}:{line}" } else { "{name}" }
    fail Failure.bad_input("{place}: {mistake.message}")
  }
}

fn run(options: Options) {
  rovers = load(options.designs.path(), options.designs.text(), design_file.parse)
  course = load(options.ground.path(), options.ground.text(), ground.parse)
  result = race.race(rovers, course, options.step)
  io.write_stdout(report.ranking(result)) catch e { fail Failure.write_failed(e.unquoted()) }
}

fn report_error(exit_code: u8, message: Str) -> u8 {
  io.report(exit_code, "craters: {system.unquoted_line(message)}")
}

fn main() -> u8 {
  options = cli.read<Options>("craters") catch e { return cli.report(e) }
  run(options) catch failure {
    return match failure {
      :bad_input(message) => report_error(2, message)
      :write_failed(message) => report_error(3, message)
    }
  }

  0
}
