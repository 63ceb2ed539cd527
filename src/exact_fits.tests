// Tests the rule that an exact fit gets the same ending, cause and clearance at every step. There
// are four kinds, and each has a section below.
import server/scenarios
import ./design { Design }
import ./drive { Step, drive }
import ./geometry { point }
import ./ground { Ground }
import ./main { run_on, top_row, with_tool }
import ./race { alone }
import ./samples { long_bogie, low_cart, rover_of, tall_cart, trench, walled }

const steps: List<Text> = ["0.5", "0.7", "2", "5", "10"]

// 1. Wheels meet walls at the same moment. That ends as with the walls a hair further apart.

test "a rover that just fits a trench gets out of it, whatever the step" with scenarios {
  wader = """
    design Wader
    body 0,400 700,400 360,450
    wheel a at 0 radius 40
    wheel b at 360 radius 40
    wheel c at 700 radius 40
    beam bo at 530,350 joins b c travel 80
    chassis ch at 265,400 joins a bo
    """
  spider = """
    design Spider
    body 0,300 790,300 420,350
    wheel rear at 0 radius 25
    wheel middle at 420 radius 25
    wheel front at 790 radius 25
    beam bogie at 605,250 joins middle front travel 80
    chassis rocker at 302,300 joins rear bogie
    """
  step = each(steps)
  with_tool(() => {
    for far in ["963.99", "964", "964.01"] {
      profile = "0,0 500,0 500,-70 {far},-70 {far},0 2500,0"
      expect top_row(run_on(long_bogie, "--step {step}", profile))
        == "1 Long bogie 2500 mm 8.4° 164 mm finished"
    }

    expect top_row(run_on(wader, "--step {step}", "0,0 100,0 100,-90 520,-90 520,0 2000,0"))
      == "1 Wader 2000 mm 10.3° 305 mm finished"
    expect top_row(run_on(spider, "--step {step}", "0,0 100,0 100,-50 520,-50 520,20 2000,20"))
      == "1 Spider 1240 mm 6.8° 237 mm scrape: arm of rocker at x = 520"
  })
}

// Three gutters that begin 300 mm apart, and `slack` more.
fn gutters(slack: F64 = 0.0) -> Text {
  walls = Row { count: 3, pitch: 300.0 + slack, width: 100.0, height: -50.0 }.walls(100.0)
  walled(0.0, walls, 1200.0).points.map(p => "{p.x},{p.y}").join(" ")
}

test "six evenly spaced wheels cross three blocks or gutters, whatever the step" with scenarios {
  set_time_limit(120s)
  train = """
    design Train
    body 550,200 650,200 600,250
    wheel a at 0 radius 50
    wheel b at 200 radius 50
    wheel c at 400 radius 50
    wheel d at 600 radius 50
    wheel e at 800 radius 50
    wheel f at 1000 radius 50
    beam ab at 100,100 joins a b travel 90
    beam cd at 500,100 joins c d travel 90
    beam ef at 900,100 joins e f travel 90
    beam back at 300,150 joins ab cd travel 90
    chassis top at 600,200 joins back ef
    """
  short_train = """
    design Short train
    wheel w0 at 0 radius 40
    wheel w1 at 150 radius 40
    wheel w2 at 300 radius 40
    wheel w3 at 450 radius 40
    wheel w4 at 600 radius 40
    wheel w5 at 750 radius 40
    beam b1 at 75,80 joins w0 w1 travel 90
    beam b2 at 375,80 joins w2 w3 travel 90
    beam b3 at 675,80 joins w4 w5 travel 90
    beam b4 at 225,120 joins b1 b2 travel 90
    chassis b5 at 450,160 joins b4 b3
    body 400,160 500,160 450,210
    """
  blocks = """
    0,0 100,0 100,50 200,50 200,0 500,0 500,50 600,50 600,0 900,0 900,50 1000,50 1000,0 1500,0
    """
  step = each("0.7", "2", "4", "7", "10")
  with_tool(() => {
    expect top_row(run_on(train, "--step {step}", blocks)) == "1 Train 1500 mm 2.2° 150 mm finished"
    expect top_row(run_on(short_train, "--step {step}", gutters()))
      == "1 Short train 1200 mm 3.5° 133 mm finished"
  })
}

test "an exact fit can be unsolvable, though walls 0.01 mm off either way let it finish"
    with scenarios {
  set_time_limit(120s)
  train = """
    design Train
    wheel w0 at 0 radius 40
    wheel w1 at 150 radius 40
    wheel w2 at 300 radius 40
    wheel w3 at 450 radius 40
    wheel w4 at 600 radius 40
    wheel w5 at 750 radius 40
    beam b1 at 75,100 joins w0 w1 travel 90
    beam b2 at 375,100 joins w2 w3 travel 90
    beam b3 at 675,100 joins w4 w5 travel 90
    beam b4 at 225,160 joins b1 b2 travel 90
    chassis b5 at 450,220 joins b4 b3
    body 400,220 500,220 450,270
    """
  with_tool(() => {
    expect top_row(run_on(train, profile: gutters()))
      == "1 Train 792 mm 3.6° 192 mm unsolvable pose: can't go forward with every wheel down"
    for slack in [-0.01, 0.01] {
      expect top_row(run_on(train, profile: gutters(slack)))
        == "1 Train 1200 mm 3.6° 192 mm finished"
    }
  })
}

// A train has three bogies, and a beam above either the rear two or the front two.
type Layout = cart | rocker_bogie | twin_bogies | rear_train | front_train

// Returns a rover with equal wheels that are evenly spaced, and each pivot midway between its ends.
fn even_rover(layout: Layout, spacing: F64, radius: F64) -> Design {
  // Each beam has two ends and a height. The wheels are w0, w1 and so on, and the beams b0, b1.
  (low, middle, high) = (2.0 * radius, 3.0 * radius, 4.0 * radius)
  bogies = [("w0", "w1", low), ("w2", "w3", low), ("w4", "w5", low)]
  beams: List<(Str, Str, F64)> = match layout {
    :cart => [("w0", "w1", 450.0)]
    :rocker_bogie => [("w1", "w2", 400.0), ("w0", "b0", 450.0)]
    :twin_bogies => [("w0", "w1", 400.0), ("w2", "w3", 400.0), ("b0", "b1", 450.0)]
    :rear_train => bogies + [("b0", "b1", middle), ("b3", "b2", high)]
    :front_train => bogies + [("b1", "b2", middle), ("b3", "b0", high)]
  }

  travel = if layout is :rear_train | :front_train { 90 } else { 80 }
  var text = "design Even\nbody 0,900 10,900 5,910", xs = Map<Text, F64>()
  for i in 0..=beams.size {
    xs["w{i}"] = F64(i) * spacing
    text.add("\nwheel w{i} at {F64(i) * spacing} radius {radius}")
  }

  for i, (first, second, height) in beams {
    x = [first, second].sum(end => xs.get(end) else panic("there's no {end}")) / 2.0
    xs["b{i}"] = x
    beam = "b{i} at {x},{height} joins {first} {second}"
    text.add(if i == beams.size - 1 { "\nchassis {beam}" } else { "\nbeam {beam} travel {travel}" })
  }

  rover_of(text)
}

// Blocks, or ditches if their height is negative, that begin `pitch` apart.
data Row { count: Int, pitch: F64, width: F64, height: F64 }

fn Row.walls(self, first: F64) -> List<(F64, F64)> {
  starts = List.filled_by(@count, i => first + F64(i) * @pitch)
  starts.flat_map(x => [(x, @height), (x + @width, 0.0)])
}

fn Row.ground(self, slack: F64 = 0.0) -> Ground {
  walls = Row { ..self, pitch: @pitch + slack }.walls(100.0)
  walled(0.0, walls, walls[walls.size - 1].0 + 300.0)
}

// The ways for wheels to meet walls at the same moment. A row has one obstacle for each wheel.
type Fit = trench | long_trench | block | stairs_up | stairs_down | row_of_fences | row_of_ditches

fn Fit.ground(self, rover: Design, h: F64, slack: F64) -> Ground {
  (count, radius) = (rover.wheels.size, rover.wheels[0].radius)
  (pitch, length) = (rover.wheels[1].axle.x + slack, rover.wheels[count - 1].axle.x + slack)
  walls: List<(F64, F64)> = match self {
    :trench => [(0.0, -h), (pitch + 2.0 * radius, 0.0)]
    :long_trench => [(0.0, -h), (length + 2.0 * radius, 0.0)]
    :block => [(0.0, h), (pitch - 2.0 * radius, 0.0)]
    :stairs_up => [(0.0, h), (pitch, 2.0 * h)]
    :stairs_down => [(0.0, -h), (pitch, -2.0 * h)]
    :row_of_fences => Row { count, pitch, width: 20.0, height: h }.walls(0.0)
    :row_of_ditches => Row { count, pitch, width: 2.0 * radius + 20.0, height: -h }.walls(0.0)
  }

  walled(-10.0, walls, walls[walls.size - 1].0 + 100.0)
}

// `course` returns the ground with its walls that much further apart than an exact fit. This
// expects the same ending with no slack as with 0.001 mm.
fn expect_as_if_parted(rover: Design, tried: [Step], course: fn(F64) -> Ground) {
  parted = alone(rover, course(0.001), 5.0)
  for step in tried {
    exact = alone(rover, course(0.0), step)
    expect exact.ending is not :unsolvable(:dead_end(_))
    expect exact.is_finished() == parted.is_finished()

    // The 0.001 mm itself can tip a rounded digit.
    expect (exact.score.distance - parted.score.distance).abs() <= 1
    expect (exact.score.tilt - parted.score.tilt).abs() <= 1
  }
}

test "an exact fit ends as it would with its walls a hair further apart, whatever the step" {
  set_time_limit(120s)
  (spacing, radius) = each((300.0, 25.0), (370.0, 40.0))
  rover = even_rover(each(Layout.cart, :rocker_bogie, :twin_bogies), spacing, radius)
  (fit, height) = (each(Fit.all), each(30.0, 70.0))
  expect_as_if_parted(rover, [2.0, 10.0], slack => fit.ground(rover, height, slack))
}

test "three bogies that keep step end as if their obstacles were a hair apart, whatever the step" {
  set_time_limit(120s)
  (spacing, radius) = each((150.0, 40.0), (200.0, 50.0), (150.0, 60.0))
  rover = even_rover(each(Layout.rear_train, :front_train), spacing, radius)
  pitch = spacing * each(1.0, 2.0)
  row = Row { count: 3, pitch, width: each(75.0, 110.0), height: each(30.0, 60.0, -50.0) }
  expect_as_if_parted(rover, [2.0, 7.0, 10.0], slack => row.ground(slack))
}

test "six wheels get past five obstacles that they meet all at once, whatever the step" {
  set_time_limit(120s)
  (pitch, radius, width, height) =
    each((150.0, 60.0, 20.0, 60.0), (200.0, 50.0, 20.0, 50.0), (200.0, 50.0, 120.0, -50.0))
  (rover, row) = (even_rover(:rear_train, pitch, radius), Row { count: 5, pitch, width, height })
  expect_as_if_parted(rover, [2.0, 7.0, 10.0], slack => row.ground(slack))
}

test "five wheels get around five corners that are each a hair from the next" {
  rover = rover_of("""
    design Ladder
      body 215,600 315,600 265,650
      wheel a at 0 radius 60
      wheel b at 250 radius 60
      wheel c at 500 radius 60
      wheel d at 750 radius 60
      wheel e at 1000 radius 60
      beam first at 625,300 joins c d travel 90
      beam second at 812.5,400 joins first e travel 90
      beam third at 531.25,500 joins b second travel 90
      chassis top at 265.625,600 joins a third
    """)
  course = Row { count: 5, pitch: 250.0, width: 50.0, height: 30.0 }.ground()
  expect alone(rover, course, each(2.0, 4.0, 10.0)).is_finished()
}

// 2. A trench is exactly as wide as a wheel, which bridges it.

test "every wheel bridges a trench that's exactly as wide as it is, and drops into a wider one" {
  var rover = samples.nested_bogies()
  for edit joint in rover.joints { (joint.down, joint.up) = (180.0, 180.0) }
  (width, lowest) = each((100.0, 0.0), (100.001, -10.0))
  run = drive(rover, trench(width, 60.0, 60.0), each(2.0, 10.0))
  for i in 0..rover.wheels.size {
    heights = run.stances.map(stance => stance.pose.axles[i].y)
    expect (heights.min_by(y => y) else panic("it starts")).is_near(lowest, 0.1)
  }
}

// 3. A retreat is exactly as long as the allowance, which lets the rover go on.

test "a rover that backs up by exactly the allowance finishes, whatever the step" with scenarios {
  drawing = """
    design Tall cart
    body 90,400 110,400 100,410
    wheel rear at 0 radius 25
    wheel front at 205 radius 25
    chassis frame at 100,400 joins rear front
    """
  step = each(steps)
  with_tool(() => {
    profile = "0,0 100,0 100,-120 350,-120 350,-20 900,-20"
    expect top_row(run_on(drawing, "--step {step}", profile))
      == "1 Tall cart 900 mm 35.8° 276 mm finished"
  })
}

test "a retreat that's exactly as long as the allowance doesn't stop the rover" {
  // The front wheel climbs 40 mm of wall, which is its diameter, while the rear one backs up.
  run = drive(tall_cart(200.0, 20.0), trench(235.0, 140.0, 60.0), each(0.5, 2.0, 10.0))
  expect run.ending == :finished
}

test "in any trench, a rover may back up by one diameter, and not by 0.05 mm more" {
  set_time_limit(120s)
  (radius, wheelbase) = (each(25.0, 40.0, 100.0), each(250.0, 401.0))
  (shortfall, excess, step) = (each(1.0, 2.0, 5.0), each(0.0, 0.05), each(2.0, 3.0, 5.0, 10.0))

  // The front wheel climbs all of its wall but a radius, while the rear one backs up the other.
  course = trench(wheelbase + 2.0 * radius - shortfall, 3.0 * radius + 90.0, 3.0 * radius + excess)
  ending = drive(tall_cart(wheelbase, radius), course, step).ending
  expect if excess == 0.0 { ending == :finished } else { ending is :unsolvable(:retreat) }
}

// 4. A body comes exactly as far as a rock or a wall, and fares as a slightly smaller one does.

test "a belly that slides over a rock exactly as tall as its clearance isn't stopped" {
  course = ground.parse("0,0 70,0 70,40 70,0 900,0")
  outcome = alone(low_cart(), course, each(0.7, 2.0, 10.0))
  expect outcome.is_finished() and outcome.clearance.is_near(0.0, 1e-4) and outcome.clearance >= 0.0
}

test "a nose that touches a wall just as the front wheel does isn't stopped" {
  flush = Design {
    ..samples.stilts(),
    body: [point(240.0, 110.0), point(250.0, 100.0), point(230.0, 300.0)],
  }

  outcome = alone(flush, ground.parse("0,0 300,0 300,101 900,101"), each(0.7, 2.0, 10.0))
  expect outcome.is_finished() and outcome.clearance >= 0.0
}

test "a flush nose isn't over a step's top, and one that's 1 mm longer is" with scenarios {
  rover = """
    design Nose
    body -100,100 X,100 X,200 -100,200
    wheel rear at -200 radius 50
    wheel front at 200 radius 50
    chassis frame at 0,300 joins rear front
    """
  ((nose, clearance), step) = (each(("250", 24), ("251", 1)), each(steps))
  with_tool(() => {
    expect top_row(run_on(rover.replace("X", nose), "--step {step}", "0,0 300,0 300,99 900,99"))
      == "1 Nose 900 mm 14.3° {clearance} mm finished"
  })
}

test "a flush nose isn't over a wall's top while a rear wheel climbs another" with scenarios {
  flush = """
    design Flush
    body 50,350 350,350 350,450 50,450
    wheel rear at 0 radius 50
    wheel middle at 200 radius 50
    wheel front at 300 radius 50
    beam bogie at 100,150 joins rear middle travel 90
    chassis rocker at 200,300 joins bogie front
    """
  step = each(steps)
  with_tool(() => {
    profile = "0,0 350,0 350,100 400,100 400,50 650,50 650,150 1250,150"
    expect top_row(run_on(flush, "--step {step}", profile))
      == "1 Flush 1250 mm 26.6° 271 mm finished"
  })
}

// A body from `tail` to `nose`, on wheels whose rims reach from -250 to 250.
fn slab_on_wheels(tail: F64, nose: F64, belly: F64) -> Design {
  body = [point(tail, belly), point(nose, belly), point(nose, 200.0), point(tail, 200.0)]
  Design { ..samples.stilts(), body }
}

test "at any wall, a flush nose or tail fares as one that's a hair shorter, whatever the step" {
  set_time_limit(120s)
  (tail, nose) = each((-100.0, 250.0), (-250.0, 100.0), (-250.0, 250.0))
  belly = each(50.0, 100.0)
  h = belly + each(-10.0, -1.0, 1.0)
  course = ground.parse(
    each(
      "0,0 300,0 300,{h} 600,{h}",
      "0,0 300,0 300,{-h} 600,{-h}",
      "0,0 300,0 300,{h} 300,0 600,0",
      "0,0 100,0 100,{-h} 600,{-h} 600,0 700,0",
    )
  )
  step = each(0.7, 2.0, 10.0)
  flush = alone(slab_on_wheels(tail, nose, belly), course, step)
  shorter = alone(slab_on_wheels(tail + 0.0001, nose - 0.0001, belly), course, step)
  expect flush.score == shorter.score and flush.clearance.is_near(shorter.clearance, 0.1)
}

fn with_nose(rover: Design, nose: F64, belly: F64) -> Design {
  Design { ..rover, body: [point(50.0, belly), point(nose, belly), point(nose, belly + 100.0)] }
}

// Each rover is level, with its rear wheel against one wall, just as its front one meets another.
test "however high a flush nose is, it's neither over a wall's top nor in its face" {
  set_time_limit(120s)
  (parts, front, approach, wall_x) = each(
    (
      """
        wheel middle at 200 radius 50
        beam bogie at 100,150 joins rear middle travel 90
        chassis rocker at 200,300 joins bogie front
        """,
      300.0,
      "0,0 350,0 350,100 400,100 400,50 650,50",
      650,
    ),
    (
      """
        wheel middle at 250 radius 50
        beam bogie at 25,200 joins rear middle travel 90
        chassis rocker at 175,250 joins bogie front
        """,
      350.0,
      "0,0 50,0 50,150 100,150 100,100 400,100",
      400,
    ),
  )
  wheels = "wheel rear at 0 radius 50\nwheel front at {front} radius 50"
  rover = rover_of("design Flush\nbody 0,1 1,1 1,2\n{wheels}\n{parts}")
  belly = each(200.0, 350.0, 600.0, 1000.0, 2000.0)
  top = each(250.0, belly + 160.0)
  course = ground.parse("{approach} {wall_x},{top} {wall_x + 100},{top}")
  shorter = alone(with_nose(rover, front + 49.99, belly), course, 5.0)
  for step in [0.7, 2.0, 5.0, 10.0] {
    flush = alone(with_nose(rover, front + 50.0, belly), course, step)
    expect flush.is_finished() == shorter.is_finished()
    expect flush.clearance.is_near(shorter.clearance, 1.0)
  }
}
