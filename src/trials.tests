import server/scenarios { CommandResult, read_file }
import ./ground
import ./main { run_on, saved_picture, top_row, with_tool }
import ./samples { Sketch, buggy, cart, long_bogie, low_rider, rocker_bogie, stiff_bogie }

expect [mean(4, 3), mean(5, 3), mean(5, 2), mean(7, 2), mean(0, 1000)] == [1, 2, 3, 4, 0]

test "a joint's two limits are one cause" {
  course = ground.parse(each("0,0 0,150 900,150", "0,0 0,-150 900,-150"))
  expect cause_of(race.alone(rocker_bogie(), course, 2.0).ending) == :limit(0)
}

expect cause_of(:unsolvable(:dead_end(0.0))) == :unsolvable

test "a row sums up the races that its rover has alone, one on each seed" (
  sketch: Sketch,
  first_seed: i16,
  rocks: u8,
) {
  set_time_limit(120s)
  rover = samples.design_of(sketch)
  runs = List.filled_by(4, i => {
    race.race([rover], terrain.generate(Int(first_seed) + i, 1200, rocks), 10.0).entries[0].outcome
  })

  row = tally(rover, Series { first_seed, count: 4, length: 1200, rocks }, 10.0)
  expect F64(row.score.distance) == (F64(runs.sum(run => run.score.distance)) / 4.0).round()
  expect row.score.finishes == runs.count(run => run.is_finished())
  expect row.score.tilt == runs.map(run => run.score.tilt).max()
  expect row.clearance == runs.map(run => run.clearance).min()
  expect row.score.finishes + row.stops.values().sum() == 4
  for cause, count in row.stops {
    expect count == runs.count(run => cause_of(run.ending) == cause)
  }

  worst = runs.find_min_by(run => (run.score.distance, run.is_finished(), -run.score.tilt))
  expect row.worst_seed - first_seed == worst
}

test "each design is shown by its highest row, on the top row's worst seed" {
  entered = lineup.read("{stiff_bogie}{long_bogie}vary middle from 150 to 250 by 50")
  result = hold(entered, Series { first_seed: 1, count: 4, length: 5000, rocks: 220 }, 10.0)
  top = result.rows[0]
  expect top.rover.name == "Long bogie (middle 200)" and top.worst_seed == 3
  expect result.shown
    == race.race([entered.rovers[0], top.rover], terrain.generate(3, 5000, 220), 10.0)
}

test "trials sum up each design's races" with scenarios {
  set_time_limit(120s)
  ranking = """
    place  design       finished  distance   tilt  clearance  worst seed  stops
        1  Twin bogies       8/8   8000 mm  31.6°      72 mm           5  none
        2  Long bogie        3/8   6913 mm  36.3°      40 mm           3  3 arm of rocker, 2 limit of bogie
        3  Low rider         0/8   3313 mm  18.8°       0 mm           4  4 arm of rocker, 3 belly, 1 arm of bogie
        4  Stiff bogie       0/8   1537 mm  14.7°     129 mm           3  8 limit of bogie
    Every wheel was within 0.01 mm of the ground in every pose.

    """
  with_tool(() => {
    expect run_on(samples.club, "--trials 8 --rocks 260") == CommandResult { stdout: ranking }
  })
}

test "one design's trials are summed up in the order of their seeds" with scenarios {
  set_time_limit(120s)
  ranking = """
    place  design      finished  distance   tilt  clearance  worst seed  stops
        1  Long bogie      8/13   7690 mm  29.5°      63 mm         106  2 arm of rocker, 2 limit of bogie, 1 unsolvable
    Every wheel was within 0.01 mm of the ground in every pose.

    """
  with_tool(() => {
    expect run_on(long_bogie, "--seed 105 --trials 13 --rocks 220")
      == CommandResult { stdout: ranking }
  })
}

test "trials rank the variants, and the picture says which seed it shows" with scenarios {
  set_time_limit(120s)
  ranking = """
    place  design                   finished  distance   tilt  clearance  worst seed  stops
        1  Long bogie (middle 200)       3/4   4675 mm  19.0°      79 mm           3  1 arm of rocker
        2  Long bogie (middle 250)       2/4   4455 mm  21.4°      68 mm           3  1 arm of bogie, 1 arm of rocker
        3  Long bogie (middle 300)       2/4   4419 mm  22.3°      69 mm           3  2 arm of bogie
        4  Long bogie (middle 150)       0/4   3953 mm  22.2°      76 mm           3  3 limit of bogie, 1 arm of rocker
    Every wheel was within 0.01 mm of the ground in every pose.
    Skipped Long bogie (middle 100): 'middle' is out of reach

    """
  options = "--seed 3 --trials 4 --length 5000 --rocks 220"
  with_tool(() => {
    expect run_on("{long_bogie}vary middle from 100 to 300 by 50", options)
      == CommandResult { stdout: ranking }
    svg = saved_picture()
    expect svg.count("class='bubble'") == 1 and svg.contains(">Long bogie (middle 200)<")
    expect svg.contains("This race is on seed 3, the worst seed")
  })
}

test "on level ground every row ties, and its worst seed is the first" with scenarios {
  ranking = """
    place  design                              finished  distance  tilt  clearance  worst seed  stops
        1  Long bogie (front 178, middle 160)       3/3   1000 mm  0.0°     215 mm           9  none
        1  Long bogie (front 228, middle 128)       3/3   1000 mm  0.0°     215 mm           9  none
        1  Long bogie (front 228, middle 160)       3/3   1000 mm  0.0°     215 mm           9  none
        1  Low rider                                3/3   1000 mm  0.0°     115 mm           9  none
    Every wheel was within 0.01 mm of the ground in every pose.
    Skipped Long bogie (front 128, middle 128): 'middle' and 'front' overlap
    Skipped Long bogie (front 128, middle 160): 'middle' and 'front' overlap
    Skipped Long bogie (front 178, middle 128): 'middle' and 'front' overlap

    """
  ranges = "vary front from 128 to 230 by 50\nvary middle from 128 to 160 by 32\n"
  with_tool(() => {
    expect run_on("{long_bogie}{ranges}{low_rider}", "--seed 9 --trials 3 --length 1000 --rocks 0")
      == CommandResult { stdout: ranking }
  })
}

test "one trial still gets the table of trials, even on the last seed" with scenarios {
  with_tool(() => {
    printed = run_on(buggy, "--trials 1 --seed {Int.max_value()} --length 500 --rocks 0")
    expect top_row(printed) == "1 Buggy 1/1 500 mm 0.0° 400 mm {Int.max_value()} none"
  })
}

test "trials are refused with a drawn ground, out of range, or beyond the last seed"
    with scenarios {
  (options, message) = each(
    ("--ground yard --trials 3", "--ground can't be used with --trials"),
    ("--trials 0", "has to be between 1 and 1000"),
    ("--trials 1001", "has to be between 1 and 1000"),
    ("--trials 2 --seed {Int.max_value()}", "--seed is too large for that many --trials"),
  )
  with_tool(() => {
    printed = run_on(long_bogie, options)
    expect printed.exit_code == 2 and printed.stdout == "" and printed.stderr.contains(message)
    expect printed.stderr.contains("--trials") and read_file("race.svg") is none
  })
}
