// The command: reads the designs and the ground, runs the race, and writes the results.
import cli
import io
import system
import ./design
import ./drive { Step }
import ./ground { Ground }
import ./heat
import ./lineup
import ./picture
import ./race
import ./reading { Mistake }
import ./report
import ./terrain
import ./tires { Thickness }
import ./trials { Series }

const default_seed = 1

// Races rover suspensions over rocky ground, and ranks them by distance and tilt.
data Options {
  designs: cli.File,         // side views of the rovers
  ground: cli.File?,         // a drawn ground, as points X,Y from left to right
  seed: Int?,                // make the ground from this number instead (1 by default)
  length: terrain.Length?,   // the length of a seeded ground (8000 by default)
  rocks: terrain.RockSize?,  // the height that its rocks grow to (180 by default)
  trials: trials.Count?,     // race on this many seeded grounds, from --seed on
  tires: Thickness = 0.0,    // fit tires this thick to every wheel
  step: Step = 2.0,          // the longest advance between poses
  out: cli.File?,            // save the SVG here instead of printing it
}
  where ground is none or (seed is none and length is none and rocks is none),
    "--ground can't be used with --seed, --length or --rocks",
    ground is none or trials is none, "--ground can't be used with --trials",
    (seed else default_seed) <= Int.max_value() - ((trials else 1) - 1),
    "--seed is too large for that many --trials"

Options is cli.Cli {
  designs as "DESIGNS",
  ground as "--ground FILE",
  length as "--length MM",
  rocks as "--rocks MM",
  tires as "--tires MM",
  step as "--step MM",
  out as "-o --out FILE"
}

// Without --trials, there's just one seeded ground.
fn Options.series(self) -> Series {
  Series {
    first_seed: @seed else default_seed,
    count: @trials else 1,
    length: @length else 8000,
    rocks: @rocks else 180,
  }
}

// Each holds the message for the user.
type Failure = bad_input(Text) | write_failed(Text)

fn load<T: Owned>(path: Path, name: Str, parse: fn(Str) -> T fails Mistake) -> T {
  text = io.read_text(path) catch e { fail Failure.bad_input(e.unquoted()) }
  parse(text) catch mistake {
    place = if mistake.line is some(line) { "{name}:{line}" } else { "{name}" }
    fail Failure.bad_input("{place}: {mistake.message}")
  }
}

fn check_output(options: Options) {
  out = options.out else return
  for input in [options.designs, options.ground else options.designs] {
    is_input = io.is_same_file(out.path(), input.path()) catch e {
      fail Failure.bad_input(e.unquoted())
    }

    if is_input {
      fail Failure.bad_input("--out would overwrite {input.text()}")
    }
  }
}

// The ranking goes to standard output, unless the picture does.
fn write_results(svg: Str, ranking: Str, out: Path?) {
  io.save_or_print(out, add => add(svg))
  if out is none { io.print_error(ranking.trim_end()) } else { io.write_stdout(ranking) }
}

fn run(options: Options) {
  // The rovers and the picture's heading get the same tires.
  claim before lineup.read(_, thickness) { identical(thickness, options.tires) }
  claim before picture.draw(_, thickness, _) { identical(thickness, options.tires) }

  // The race for the picture.
  claim before race.race(_, _, step) { identical(step, options.step) }
  claim before race.race(entrants, _, _) { design.all_apart(entrants) }

  // The runs for the table.
  claim before heat.hold(field, _, step) {
    design.all_apart(field.rovers) and identical(step, options.step) and options.trials is none
  }

  claim before trials.hold(field, series, step) {
    design.all_apart(field.rovers)
      and identical(step, options.step)
      and series.count == options.trials
      and series.first_seed == (options.seed else 1)
      and series.length == (options.length else 8000)
      and series.rocks == (options.rocks else 180)
  }

  check_output(options)
  entered = load(options.designs.path(), options.designs.text(), text => {
    lineup.read(text, options.tires)
  })

  (ranking, svg) = if options.trials is not none {
    result = trials.hold(entered, options.series(), options.step)
    worst_seed = result.rows[0].worst_seed
    (report.trials_table(result), picture.draw(result.shown, options.tires, worst_seed))
  } else {
    result = heat.hold(entered, load_course(options), options.step)
    (report.heat_table(result), picture.draw(result.shown, options.tires))
  }

  write_results(svg, ranking + report.skips(entered.skipped), options.out?.path()) catch e {
    fail Failure.write_failed(e.unquoted())
  }
}

fn load_course(options: Options) -> Ground {
  claim before terrain.generate(seed, length, rocks) {
    options.ground is none
      and seed == (options.seed else 1)
      and length == (options.length else 8000)
      and rocks == (options.rocks else 180)
  }

  if options.ground is some(file) { return load(file.path(), file.text(), ground.parse) }
  series = options.series()
  series.ground(series.first_seed)
}

fn report_error(exit_code: u8, message: Str) -> u8 {
  io.report(exit_code, "craters: {system.unquoted_line(message)}")
}

fn main() -> u8 {
  options = cli.read<Options>("craters") catch e { return cli.report(e) }
  run(options) catch failure {
    return match failure {
      :bad_input(message) => report_error(2, message)
      :write_failed(message) => report_error(3, message)
    }
  }

  0
}
