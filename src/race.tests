import server/scenarios
import ./ground
import ./main { run_on, with_tool }
import ./model
import ./samples { Moves, Sketch, cart, low_cart, rocker_bogie }

test "a finisher scores the course's length, and its greatest tilt either way" {
  height = each(60, -60)  // On a wheelbase of 400 mm, the tilt is asin(0.15), or 8.6 degrees.
  result = race([cart()], ground.parse("100,0 100,{height} 1000,{height}"), 2.0)
  expect result.entries[0].outcome.score == Score { distance: 900, finishes: 1, tilt: 86 }
}

test "a rover that stops scores how far its front axle got past the line" {
  (profile, distance) = each(("100,0 600,0 600,150 900,150", 450), ("0,0 0,900 900,900", 0))
  var stiff = rocker_bogie()
  stiff.joints[0].up = 1.0
  score = alone(stiff, ground.parse(profile), 2.0).score
  expect score.distance == distance and score.finishes == 0
}

test "a design's run doesn't depend on who else is in the race" {
  rovers = samples.club_rovers()
  course = ground.parse("0,0 200,0 200,110 500,110 700,-40 1200,0")
  together = race(rovers, course, 5.0).entries
  expect together.size == rovers.size
  for rover in rovers { expect together.has(race([rover], course, 5.0).entries[0]) }
}

test "the clearance is the least that there was, between poses too" {
  course = ground.parse("0,0 280,0 300,97 320,0 900,0")
  outcome = alone(samples.keel(10.0), course, each(0.5, 2.0, 10.0))
  expect outcome.is_finished() and outcome.clearance.is_near(3.0, 1e-4)
}

test "the clearance is under whichever side is lowest, wherever the outline begins" {
  var rover = cart()
  first = each(0..4)
  rover.body = rover.body[first..] + rover.body[..first]
  run = Run {
    stances: [drive.drive(rover, ground.parse("130,0 140,0"), 10.0).stances[0]],
    ending: :finished,
  }

  expect least_clearance(rover, run, ground.parse("-131,0 -130,70 -129,0")) == 30.0
}

test "in any run, the clearance is no more than a plain model finds at any pose" (
  sketch: Sketch,
  moves: Moves,
) {
  set_time_limit(120s)
  (rover, course) = (samples.design_of(sketch), samples.ground_of(moves))
  entry = race([rover], course, 10.0).entries[0]
  for stance in entry.stances {
    expect entry.outcome.clearance
      <= max(model.room_under_body(rover, stance.pose, course), 0.0) + 1e-6
  }
}

test "tilt beyond the finish doesn't count, whatever the step" {
  // At the line, the front axle is down the cliff and 50 mm out: acos(50 / 400) is 82.8 degrees.
  cliff = ground.parse("0,0 100,0 100,-2000")
  expect alone(samples.stilts(), cliff, each(0.5, 2.0, 7.0, 10.0)).score
    == Score { distance: 100, finishes: 1, tilt: 828 }
}

test "a belly that runs into a wall has no clearance, whatever the step" {
  course = ground.parse("0,0 70,0 70,90 900,90")
  outcome = alone(low_cart(nose: 260.0), course, each(0.7, 2.0, 10.0))
  expect outcome.ending is :blocked(:belly_scrape(_), _) and outcome.clearance == 0.0
}

test "a rover that slips back before it stops scores the furthest that it got" {
  // It jams with its front axle at x = 345, and this puts it back at the start after that.
  course = ground.parse(samples.jam)
  var run = drive.drive(samples.stilts(), course, 2.0)
  run.stances.push(run.stances[0])
  expect score(run, course).distance == 345
}

test "rovers that stop with their front axle past the line tie on distance" with scenarios {
  designs = "{samples.long_bogie}{samples.low_rider}{samples.twin_bogies}"
  with_tool(() => {
    printed = run_on(designs, profile: "0,0 1000,0 1000,130")
    expect printed.stdout.lines()[1..4] == [
      "    1  Twin bogies   1000 mm  14.8°     136 mm  finished",
      "    2  Low rider     1000 mm   7.1°      37 mm  scrape: arm of bogie at x = 1000",
      "    3  Long bogie    1000 mm  16.0°     118 mm  scrape: arm of rocker at x = 1000",
    ]
  })
}
