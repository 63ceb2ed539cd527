import ./geometry { point }
import ./ground
import ./model
import ./samples { Moves, Sketch, cart, low_cart, rocker_bogie, rover_of }

fn entry_with(name: Str, distance: Size, is_finished: Bool, tilt: Size) -> Entry {
  Entry {
    rover: Design { ..cart(), name },
    run: Run { stances: [], ending: :unsolvable(:dead_end(0.0)) },
    score: Score { distance, is_finished, tilt },
    clearance: 0.0,
  }
}

test "distance comes first, then finishing, then tilt, and ties share a place" {
  entries = ranked([
    entry_with("short and level", 899, false, 0),
    entry_with("first twin", 900, true, 300),
    entry_with("stuck on the line", 900, false, 10),
    entry_with("second twin", 900, true, 300),
    entry_with("steady", 900, true, 299),
  ])
  result = Race { course: ground.parse("0,0 900,0"), entries }
  expect entries.map(entry => "{result.place(entry)} {entry.rover.name}").join(", ")
    == "1 steady, 2 first twin, 2 second twin, 4 stuck on the line, 5 short and level"
}

test "a finisher scores the course's length, and its greatest tilt either way" {
  height = each(60, -60)  // On a wheelbase of 400 mm, the tilt is asin(0.15), or 8.6 degrees.
  result = race([cart()], ground.parse("100,0 100,{height} 1000,{height}"), 2.0)
  expect result.entries[0].score == Score { distance: 900, is_finished: true, tilt: 86 }
}

test "a rover that stops scores how far its front axle got past the line" {
  (profile, distance) = each(("100,0 600,0 600,150 900,150", 450), ("0,0 0,900 900,900", 0))
  var stiff = rocker_bogie()
  stiff.joints[0].up = 1.0
  score = race([stiff], ground.parse(profile), 2.0).entries[0].score
  expect score.distance == distance and not score.is_finished
}

test "a design's run doesn't depend on who else is in the race" {
  rovers = samples.club_rovers()
  course = ground.parse("0,0 200,0 200,110 500,110 700,-40 1200,0")
  together = race(rovers, course, 5.0).entries
  expect together.size == rovers.size
  for rover in rovers { expect together.has(race([rover], course, 5.0).entries[0]) }
}

test "a belly that slides over a rock exactly as tall as its clearance isn't stopped" {
  course = ground.parse("0,0 70,0 70,40 70,0 900,0")
  entry = race([low_cart()], course, each(0.7, 2.0, 10.0)).entries[0]
  expect entry.score.is_finished and entry.clearance.is_near(0.0, 1e-4) and entry.clearance >= 0.0
}

test "a nose that touches a wall just as the front wheel does isn't stopped" {
  flush = Design {
    ..samples.stilts(),
    body: [point(240.0, 110.0), point(250.0, 100.0), point(230.0, 300.0)],
  }

  entry = race([flush], ground.parse("0,0 300,0 300,101 900,101"), each(0.7, 2.0, 10.0)).entries[0]
  expect entry.score.is_finished and entry.clearance >= 0.0
}

test "the clearance is the least that there was, between poses too" {
  course = ground.parse("0,0 280,0 300,97 320,0 900,0")
  entry = race([samples.keel(10.0)], course, each(0.5, 2.0, 10.0)).entries[0]
  expect entry.score.is_finished and entry.clearance.is_near(3.0, 1e-4)
}

test "the clearance is under whichever side is lowest, wherever the outline begins" {
  var rover = cart()
  first = each(0..4)
  rover.body = rover.body[first..] + rover.body[..first]
  run = Run {
    stances: [drive.drive(rover, ground.parse("130,0 140,0"), 10.0).stances[0]],
    ending: :finished,
  }

  expect least_clearance(rover, run, ground.parse("-131,0 -130,70 -129,0")) == 30.0
}

test "in any run, the clearance is no more than a plain model finds at any pose" (
  sketch: Sketch,
  moves: Moves,
) {
  set_time_limit(120s)
  (rover, course) = (samples.design_of(sketch), samples.ground_of(moves))
  entry = race([rover], course, 10.0).entries[0]
  for stance in entry.run.stances {
    expect entry.clearance <= max(model.room_under_body(rover, stance.pose, course), 0.0) + 1e-6
  }
}

test "tilt beyond the finish doesn't count, whatever the step" {
  // At the line, the front axle is down the cliff and 50 mm out: acos(50 / 400) is 82.8 degrees.
  cliff = ground.parse("0,0 100,0 100,-2000")
  expect race([samples.stilts()], cliff, each(0.5, 2.0, 7.0, 10.0)).entries[0].score
    == Score { distance: 100, is_finished: true, tilt: 828 }
}

test "a belly that runs into a wall has no clearance, whatever the step" {
  course = ground.parse("0,0 70,0 70,90 900,90")
  entry = race([low_cart(nose: 260.0)], course, each(0.7, 2.0, 10.0)).entries[0]
  expect entry.run.ending is :blocked(:belly_scrape(_), _) and entry.clearance == 0.0
}

test "a rover that slips back before it stops scores the furthest that it got" {
  // It jams with its front axle at x = 345, and this puts it back at the start after that.
  course = ground.parse(samples.jam)
  var run = drive.drive(samples.stilts(), course, 2.0)
  run.stances.push(run.stances[0])
  expect score(run, course).distance == 345
}

// A body from `tail` to `nose`, on wheels whose rims reach from -250 to 250.
fn slab_on_wheels(tail: F64, nose: F64, belly: F64) -> Design {
  body = [point(tail, belly), point(nose, belly), point(nose, 200.0), point(tail, 200.0)]
  Design { ..samples.stilts(), body }
}

test "at any wall, a flush nose or tail fares as one that's a hair shorter, whatever the step" {
  set_time_limit(120s)
  (tail, nose) = each((-100.0, 250.0), (-250.0, 100.0), (-250.0, 250.0))
  belly = each(50.0, 100.0)
  h = belly + each(-10.0, -1.0, 1.0)
  course = ground.parse(
    each(
      "0,0 300,0 300,{h} 600,{h}",
      "0,0 300,0 300,{-h} 600,{-h}",
      "0,0 300,0 300,{h} 300,0 600,0",
      "0,0 100,0 100,{-h} 600,{-h} 600,0 700,0",
    )
  )
  step = each(0.7, 2.0, 10.0)
  flush = race([slab_on_wheels(tail, nose, belly)], course, step).entries[0]
  shorter = race([slab_on_wheels(tail + 0.0001, nose - 0.0001, belly)], course, step).entries[0]
  expect flush.score == shorter.score and flush.clearance.is_near(shorter.clearance, 0.1)
}

// Equal wheels, evenly spaced under tall arms. Three have a bogie in front, and four have two.
fn even_rover(wheels: Int, spacing: F64, radius: F64) -> Design {
  var text = "design Even\nbody 0,900 10,900 5,910"
  for i in 0..wheels {
    text.add("\nwheel w{i} at {F64(i) * spacing} radius {radius}")
  }

  text.add(match wheels {
    2 => "\nchassis frame at {0.5 * spacing},450 joins w0 w1"
    3 => "\nbeam front at {1.5 * spacing},400 joins w1 w2 travel 80"
      + "\nchassis rocker at {0.75 * spacing},450 joins w0 front"
    else => "\nbeam rear at {0.5 * spacing},400 joins w0 w1 travel 80"
      + "\nbeam front at {2.5 * spacing},400 joins w2 w3 travel 80"
      + "\nchassis rocker at {1.5 * spacing},450 joins rear front"
  })

  rover_of(text)
}

// The ways for wheels to meet walls at the same moment. A row has one obstacle for each wheel.
type Fit = trench | long_trench | block | stairs_up | stairs_down | row_of_fences | row_of_ditches

// Returns a ground whose walls are `slack` further apart than an exact fit.
fn fitted_ground(fit: Fit, rover: Design, h: F64, slack: F64) -> Ground {
  (n, radius) = (rover.wheels.size, rover.wheels[0].radius)
  (spacing, length) = (rover.wheels[1].axle.x + slack, rover.wheels[n - 1].axle.x + slack)

  // Each wall is an x, and the height of the ground after it.
  var walls = List<(F64, F64)>()
  match fit {
    :trench => walls = [(0.0, -h), (spacing + 2.0 * radius, 0.0)]
    :long_trench => walls = [(0.0, -h), (length + 2.0 * radius, 0.0)]
    :block => walls = [(0.0, h), (spacing - 2.0 * radius, 0.0)]
    :stairs_up => walls = [(0.0, h), (spacing, 2.0 * h)]
    :stairs_down => walls = [(0.0, -h), (spacing, -2.0 * h)]
    :row_of_fences | :row_of_ditches => for i in 0..n {
      (top, width) = if fit is :row_of_fences { (h, 20.0) } else { (-h, 2.0 * radius + 20.0) }
      walls.extend([(F64(i) * spacing, top), (F64(i) * spacing + width, 0.0)])
    }
  }

  var points = List.filled(1, point(-10.0, 0.0))
  for (x, y) in walls {
    points.extend([point(x, points[points.size - 1].y), point(x, y)])
  }

  Ground(points + [points[points.size - 1].plus(point(100.0, 0.0))])
}

test "an exact fit ends as it would with its walls a hair further apart, whatever the step" {
  set_time_limit(120s)
  (spacing, radius) = each((300.0, 25.0), (370.0, 40.0))
  rover = even_rover(each(2, 3, 4), spacing, radius)
  (fit, height) = (each(Fit.all), each(30.0, 70.0))
  parted = race([rover], fitted_ground(fit, rover, height, 0.001), 5.0).entries[0]
  for step in [2.0, 10.0] {
    exact = race([rover], fitted_ground(fit, rover, height, 0.0), step).entries[0]
    expect exact.run.ending is not :unsolvable(:dead_end(_))
    expect exact.score.is_finished == parted.score.is_finished

    // The 0.001 mm itself can tip a rounded digit.
    expect (exact.score.distance - parted.score.distance).abs() <= 1
    expect (exact.score.tilt - parted.score.tilt).abs() <= 1
  }
}

// The beam above three bogies joins either the rear two or the front two.
fn train(spacing: F64, radius: F64, joins_rear: Bool) -> Design {
  var text = "design Train\nbody 0,900 10,900 5,910"
  for i in 0..3 {
    x = F64(2 * i) * spacing
    text.add("\nwheel r{i} at {x} radius {radius}\nwheel f{i} at {x + spacing} radius {radius}")
    text.add("\nbeam b{i} at {x + 0.5 * spacing},{2.0 * radius} joins r{i} f{i} travel 90")
  }

  (pair, single, pair_x, x) = if joins_rear {
    ("b0 b1", "b2", 1.5, 3.0)
  } else {
    ("b1 b2", "b0", 3.5, 2.0)
  }

  text.add("\nbeam pair at {pair_x * spacing},{3.0 * radius} joins {pair} travel 90")
  text.add("\nchassis top at {x * spacing},{4.0 * radius} joins pair {single}")
  rover_of(text)
}

// Blocks, or ditches if their height is negative, that begin `pitch` apart.
fn row_of(count: Int, pitch: F64, width: F64, height: F64) -> Ground {
  var points = List.filled(1, point(0.0, 0.0))
  for i in 0..count {
    (near, far) = (100.0 + F64(i) * pitch, 100.0 + F64(i) * pitch + width)
    points.extend([point(near, 0.0), point(near, height), point(far, height), point(far, 0.0)])
  }

  Ground(points + [points[points.size - 1].plus(point(300.0, 0.0))])
}

// Expects the same ending as with the obstacles 0.001 mm further apart, which is no exact fit.
fn expect_as_if_parted(rover: Design, count: Int, pitch: F64, width: F64, height: F64) {
  parted = alone(rover, row_of(count, pitch + 0.001, width, height), 5.0).score
  for step in [2.0, 7.0, 10.0] {
    exact = alone(rover, row_of(count, pitch, width, height), step)
    expect exact.ending is not :unsolvable(:dead_end(_))
    expect exact.score.is_finished == parted.is_finished
    expect (exact.score.distance - parted.distance).abs() <= 1
  }
}

test "three bogies that keep step end as if their obstacles were a hair apart, whatever the step" {
  set_time_limit(120s)
  (spacing, radius) = each((150.0, 40.0), (200.0, 50.0), (150.0, 60.0))
  rover = train(spacing, radius, each(true, false))
  pitch = spacing * each(1.0, 2.0)
  expect_as_if_parted(rover, 3, pitch, each(75.0, 110.0), each(30.0, 60.0, -50.0))
}

test "six wheels get past five obstacles that they meet all at once, whatever the step" {
  set_time_limit(120s)
  (spacing, radius, width, height) =
    each((150.0, 60.0, 20.0, 60.0), (200.0, 50.0, 20.0, 50.0), (200.0, 50.0, 120.0, -50.0))
  expect_as_if_parted(train(spacing, radius, true), 5, spacing, width, height)
}

test "five wheels get around five corners that are each a hair from the next" {
  rover = rover_of("""
    design Ladder
      body 215,600 315,600 265,650
      wheel a at 0 radius 60
      wheel b at 250 radius 60
      wheel c at 500 radius 60
      wheel d at 750 radius 60
      wheel e at 1000 radius 60
      beam first at 625,300 joins c d travel 90
      beam second at 812.5,400 joins first e travel 90
      beam third at 531.25,500 joins b second travel 90
      chassis top at 265.625,600 joins a third
    """)
  expect alone(rover, row_of(5, 250.0, 50.0, 30.0), each(2.0, 4.0, 10.0)).score.is_finished
}

// Each rover is level, with its rear wheel against one wall, just as its front one meets another.
test "however high a flush nose is, it's neither over a wall's top nor in its face" {
  set_time_limit(120s)
  (parts, front, approach, wall_x) = each(
    (
      """
        wheel middle at 200 radius 50
        beam bogie at 100,150 joins rear middle travel 90
        chassis rocker at 200,300 joins bogie front
        """,
      300.0,
      "0,0 350,0 350,100 400,100 400,50 650,50",
      650,
    ),
    (
      """
        wheel middle at 250 radius 50
        beam bogie at 25,200 joins rear middle travel 90
        chassis rocker at 175,250 joins bogie front
        """,
      350.0,
      "0,0 50,0 50,150 100,150 100,100 400,100",
      400,
    ),
  )
  wheels = "wheel rear at 0 radius 50\nwheel front at {front} radius 50"
  rover = rover_of("design Flush\nbody 0,1 1,1 1,2\n{wheels}\n{parts}")
  belly = each(200.0, 350.0, 600.0, 1000.0, 2000.0)
  top = each(250.0, belly + 160.0)
  course = ground.parse("{approach} {wall_x},{top} {wall_x + 100},{top}")
  shorter = alone(with_nose(rover, front + 49.99, belly), course, 5.0)
  for step in [0.7, 2.0, 5.0, 10.0] {
    flush = alone(with_nose(rover, front + 50.0, belly), course, step)
    expect flush.score.is_finished == shorter.score.is_finished
    expect flush.clearance.is_near(shorter.clearance, 1.0)
  }
}

fn with_nose(rover: Design, nose: F64, belly: F64) -> Design {
  Design { ..rover, body: [point(50.0, belly), point(nose, belly), point(nose, belly + 100.0)] }
}
