import ./design_file
import ./ground
import ./samples { Sketch, cart, long_bogie, rocker_bogie, stiff_bogie }

expect [mean(4, 3), mean(5, 3), mean(5, 2), mean(7, 2), mean(0, 1000)] == [1, 2, 3, 4, 0]

fn row_with(name: Str, distance: Size, finishes: Size, tilt: Size) -> Row {
  rover = Design { ..cart(), name }
  Row { rover, finishes, distance, tilt, clearance: 0.0, worst_seed: 1, stops: Map() }
}

test "distance comes first, then finishes, then tilt, and ties share a place" {
  rows = [
    row_with("short and sure", 899, 9, 0),
    row_with("first twin", 900, 5, 300),
    row_with("seldom across", 900, 4, 10),
    row_with("second twin", 900, 5, 300),
    row_with("steady", 900, 5, 299),
  ].sorted_by(row => row.key())
  series = Series { first_seed: 1, count: 10, length: 1000, rocks: 0 }
  result = Trials { series, rows, shown: Race { course: series.ground(1), entries: [] } }
  expect rows.map(row => "{result.place(row)} {row.rover.name}").join(", ")
    == "1 steady, 2 first twin, 2 second twin, 4 seldom across, 5 short and sure"
}

test "a joint's two limits are one cause" {
  course = ground.parse(each("0,0 0,150 900,150", "0,0 0,-150 900,-150"))
  expect cause_of(race.alone(rocker_bogie(), course, 2.0).ending) == :limit(0)
}

expect cause_of(:unsolvable(:dead_end(0.0))) == :unsolvable

test "a row sums up the races that its rover has alone, one on each seed" (
  sketch: Sketch,
  first_seed: i16,
  rocks: u8,
) {
  set_time_limit(120s)
  rover = samples.design_of(sketch)
  runs = List.filled_by(4, i => {
    race.race([rover], terrain.generate(Int(first_seed) + i, 1200, rocks), 10.0).entries[0]
  })

  row = tally(rover, Series { first_seed, count: 4, length: 1200, rocks }, 10.0)
  expect F64(row.distance) == (F64(runs.sum(run => run.score.distance)) / 4.0).round()
  expect row.finishes == runs.count(run => run.score.is_finished)
  expect row.tilt == runs.map(run => run.score.tilt).max()
  expect row.clearance == runs.map(run => run.clearance).min()
  expect row.finishes + row.stops.values().sum() == 4
  for cause, count in row.stops {
    expect count == runs.count(run => cause_of(run.run.ending) == cause)
  }

  worst = runs.find_min_by(run => (run.score.distance, run.score.is_finished, -run.score.tilt))
  expect row.worst_seed - first_seed == worst
}

test "each design is shown by its highest row, on the top row's worst seed" {
  entered = design_file.parse("{stiff_bogie}{long_bogie}vary middle from 150 to 250 by 50")
  result = hold(entered, Series { first_seed: 1, count: 4, length: 5000, rocks: 220 }, 10.0)
  top = result.rows[0]
  expect top.rover.name == "Long bogie (middle 200)" and top.worst_seed == 3
  expect result.shown
    == race.race([entered.rovers[0], top.rover], terrain.generate(3, 5000, 220), 10.0)
}
