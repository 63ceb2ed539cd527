import ./design { Joint }
import ./geometry { point }
import ./ground
import ./model
import ./samples {
  Across, Moves, Sketch, Up, cart, club_rover, club_rovers, rocker_bogie, rover_of, stilts,
  tall_cart, trench,
}
import ./terrain
import ./way_on

pub fn drive_over(rover: Design, profile: Str, step: Step = 2.0) -> Run {
  drive(rover, ground.parse(profile), step)
}

// Returns how a run ended, and the part that stopped it: "belly", "arm of 0", "joint of 0" and so
// on.
pub fn cause(run: Run) -> Text {
  match run.ending {
    :finished => "finished"
    :blocked(:belly_scrape(_), _) => "belly"
    :blocked(:arm_scrape(beam, _), _) => "arm of {beam}"
    :blocked(:joint_limit(joint), _) => "joint of {joint.beam}"
    :unsolvable(:retreat) => "retreat"
    :unsolvable(:dead_end(_)) => "dead end"
  }
}

// Returns whether two runs end for the same cause, with every axle in the same place. A dead end is
// the solver's failure, so it's like nothing.
pub fn end_alike(a: Run, b: Run) -> Bool {
  cause(a) == cause(b)
    and cause(a) != "dead end"
    and every i, axle in a.last().pose.axles { axle.distance_to(b.last().pose.axles[i]) < 0.02 }
}

test "a rover finishes when its last wheel is across" {
  run = drive_over(rocker_bogie(), "0,0 1000,0")
  expect run.ending == :finished
  expect 1000.0 <= run.last().pose.axles[0].x < 1000.001
}

test "a bogie stops where it runs out of travel, going up or down" {
  (profile, bend) = each(("0,0 0,150 900,150", 30.0), ("0,0 0,-150 900,-150", -10.0))
  rover = rocker_bogie()
  run = drive_over(rover, profile)
  expect run.ending is :blocked(:joint_limit(_), _)
  expect run.last().pose.bend(rover.joints[0]).is_near(bend, 0.01)
}

test "a crest catches a cart's arm before it reaches the belly" {
  :blocked(:arm_scrape(0, at), _) = drive_over(cart(), "0,0 700,490 1400,0").ending else {
    panic("it should scrape")
  }

  expect at.distance_to(point(700.0, 490.0)) < 0.01
}

test "a low belly stops where it meets a spike, whatever the step" {
  // The belly is 40 mm up, and begins 60 mm behind the front axle, which has just cleared the
  // spike.
  run = drive_over(samples.low_cart(), "0,0 0,41 0,0 900,0", each(0.5, 2.0, 10.0))
  :blocked(:belly_scrape(at), _) = run.ending else panic("it should scrape")
  expect at.distance_to(point(0.0, 40.0)) < 0.01
  expect run.last().pose.axles[1].x.is_near(60.0, 0.01)
}

type Choice = Int where 0 <= it < 7

fn any_rover(choice: Choice) -> Design {
  (club_rovers() + [cart(), rocker_bogie(), stilts()])[choice]
}

test "on any ground, wheels touch it, beams stay rigid and nothing jumps" (
  choice: Choice,
  moves: Moves,
) {
  set_time_limit(120s)
  (rover, course) = (any_rover(choice), samples.ground_of(moves))
  stances = drive(rover, course, 5.0).stances
  for at, stance in stances {
    for i, axle in stance.pose.axles {
      expect model.distance_to_ground(course, axle).is_near(rover.wheels[i].radius, 0.01)
      expect axle.distance_to(stances[max(at - 1, 0)].pose.axles[i]) <= 7.501
    }

    for beam in rover.beams {
      [a, b] = beam.ends
      expect stance.pose.position(a)
        .distance_to(stance.pose.position(b))
        .is_near(rover.position(a).distance_to(rover.position(b)), 1e-6)
    }
  }
}

test "a coarse step stops where a fine one does, for the same cause" {
  // Each of these once skipped a grazing scrape, a joint's limit or a jam.
  (seed, name) = each(
    (9, "Low rider"),
    (10, "Low rider"),
    (11, "Low rider"),
    (4, "Stiff bogie"),
    (9, "Twin bogies"),
    (14, "Long bogie"),
  )
  (rover, course) = (club_rover(name), terrain.generate(seed, 8000, 180))
  (fine, coarse) = (drive(rover, course, 0.5), drive(rover, course, 10.0))
  match (fine.ending, coarse.ending) {
    (:finished, :finished) => {}
    (:blocked(:joint_limit(_), a), :blocked(:joint_limit(_), b))
        | (:blocked(:belly_scrape(_), a), :blocked(:belly_scrape(_), b))
        | (:blocked(:arm_scrape(_, _), a), :blocked(:arm_scrape(_, _), b)) => {
      expect a.pose.origin().distance_to(b.pose.origin()) < 0.01
    }
    else => panic("the endings differ")
  }
}

type Gentle = List<(Across, Bool)> where it.size <= 12

test "no rover of the club's is stopped by steps of 20 mm" (choice: Choice, steps: Gentle) {
  set_time_limit(120s)
  var moves = List<(Across, Up)>()
  for i, (across, is_up) in steps {
    // Each step up or down is undone by the next, so that they never add up to a cliff.
    goes_up = if i % 2 == 0 { is_up } else { not steps[i - 1].1 }
    moves.push((across, if goes_up { :bump } else { :dip }))
  }

  expect drive(club_rovers()[choice % 4], samples.ground_of(moves), 10.0).ending == :finished
}

test "a rover gets around a corner at which its fastest wheel changes and reverses" {
  rover = rover_of("""
    design Toy
      body -5,40 5,40 0,45
      wheel rear at -12 radius 6
      wheel middle at 3 radius 6
      wheel front at 23 radius 10
      beam bogie at -8.5,40 joins middle rear travel 180
      chassis rocker at 3.25,25 joins front bogie
    """)
  profile = """
    0,-900000 2.0,-900000 2.00000001,-900006.0
    22.00000001,-900000.0 22.00000001,-900000.0 22.00000001,-899990.0
    46.00000001,-900000.0 58.00000001,-900006.0 70.00000001000001,-899996.9280848069
    94.00000001000001,-899998.9280848069 94.00000001000001,-899988.9280848069 104.00000001000001,-899998.9280848069
    108.00000001000001,-899988.9280848069
    """
  expect drive_over(rover, profile).ending == :finished
}

test "a keel that clips a rock between two poses is stopped there, whatever the step" {
  run = drive_over(samples.keel(10.0), "0,0 280,0 300,103 320,0 900,0", each(0.1, 2.0, 7.0, 10.0))
  :blocked(:belly_scrape(at), _) = run.ending else panic("it should scrape")
  expect at.distance_to(point(280.0 + 20.0 * 100.0 / 103.0, 100.0)) < 0.01
}

test "a keel with no width is stopped by a spike with none, unless it only touches" {
  (height, step) = (each(100.0, 100.001), each(0.3, 2.0, 10.0))
  run = drive_over(samples.keel(0.0), "0,0 300,0 300,{height} 300,0 900,0", step)
  if height == 100.0 {
    expect run.ending == :finished
  } else {
    expect run.ending is :blocked(:belly_scrape(at), _)
      and at.distance_to(point(300.0, 100.0)) < 0.01
  }
}

test "a pebble that a wheel could cross in one advance still tips a joint past its travel" {
  var stiff = rocker_bogie()
  (travel, step) = (each(0.03, 0.05), each(0.5, 2.0, 10.0))
  stiff.joints[0] = Joint { ..stiff.joints[0], down: 1.0, up: travel }

  // It tips the bogie by 0.043 degrees, and the rocker by 0.009.
  run = drive_over(stiff, "0,0 305,0 305,0.15 305,0 900,0", step)
  expect if travel < 0.034 {
    run.ending is :blocked(:joint_limit(_), _)
  } else {
    run.ending == :finished
  }
}

test "a joint that rests at its limit doesn't shorten the advances" {
  var rover = rocker_bogie()
  rover.joints[0].down = 0.0
  run = drive_over(rover, "990000,-990000 1000000,-990000", 10.0)
  expect run.ending == :finished and run.stances.size < 1100
}

// Returns whether a search of the grid agrees with how the run ended. It measures a retreat only
// at the grid's poses, so either answer will do within 5 mm of the allowance.
fn search_agrees(run: Run, rover: Design, course: Ground, grain: F64) -> Bool {
  diameter = rover.wheels.sum(wheel => 2.0 * wheel.radius) / F64(rover.wheels.size)
  match run.ending {
    :finished => way_on.longest_retreat(rover, course, grain) < diameter + 5.0
    :unsolvable(_) => way_on.longest_retreat(rover, course, grain) > diameter - 5.0
    :blocked(_, _) => true
  }
}

test "a rover is unsolvable just when another search finds no way on" (sketch: Sketch, seed: u16) {
  set_time_limit(120s)
  var rover = samples.design_of(Sketch { ..sketch, hull: :high })
  for edit joint in rover.joints { (joint.down, joint.up) = (180.0, 180.0) }
  course = terrain.generate(Int(seed), 1500, 250)
  run = drive(rover, course, 2.0)

  // Where two paths nearly cross, a coarse grid can take the wrong one.
  expect search_agrees(run, rover, course, 1.0) or search_agrees(run, rover, course, 0.05)
}

test "the other search finds a jam too" {
  course = ground.parse(samples.jam)
  expect way_on.longest_retreat(stilts(), course, 1.0) > 100.0
  expect way_on.longest_retreat(stilts(), ground.parse("0,0 900,100"), 1.0) < 1e-9
}

// A path of poses can turn back, but it can't just end. So a dead end is the solver's failure.
test "the solver finds a next pose on any ground, and a named cause is really there" (
  sketch: Sketch,
  moves: Moves,
) {
  set_time_limit(120s)
  (rover, course) = (samples.design_of(sketch), samples.ground_of(moves))
  run = drive(rover, course, 10.0)
  expect run.ending is not :unsolvable(:dead_end(_))
  match run.ending {
    :blocked(:belly_scrape(at), end) | :blocked(:arm_scrape(_, at), end) => {
      expect model.distance_to_ground(course, at) < 0.02
      expect end.pose.edges(rover).any(edge => at.distance_to_segment(edge.from, edge.to) < 0.02)
    }
    :blocked(:joint_limit(joint), end) =>
      expect -0.01 < model.travel_left(rover, end.pose, joint) < 0.0
    :finished | :unsolvable(_) => {}
  }
}

test "a rover gets around a corner at which its wheels overrun the leader" {
  rover = rover_of("""
    design Crane
      body 298.5,240 448.5,180 598.5,180
      wheel first at 0 radius 20
      wheel second at 270 radius 40
      wheel third at 450 radius 20
      wheel fourth at 510 radius 20
      beam inner at 135,370 joins first second travel 45
      beam outer at 387,260 joins inner third travel 20 35
      chassis rocker at 448.5,400 joins fourth outer
    """)
  profile = "0,0 10,0 290,20 290,40 330,40 330,50 330,10 330,20 610,30 610,10"
  expect drive_over(rover, profile, each(0.5, 2.0, 10.0)).ending == :finished
}

test "a pose that's right in a corner, and facing the way back, isn't a dead end" {
  rover = rover_of("""
    design Stork
      body 134.6,290 284.6,230 434.6,230
      wheel first at 0 radius 60
      wheel second at 150 radius 10
      wheel third at 220 radius 60
      wheel fourth at 340 radius 60
      beam inner at 206,370 joins third second travel 0 90
      beam outer at 103,270 joins first inner travel 20 35
      chassis rocker at 284.6,170 joins fourth outer
    """)
  run = drive_over(rover, "0,0 10,0 10,10 10,50 150,50 180,50 300,-10 590,-20")
  expect run.ending is :unsolvable(:retreat)
}

test "short advances beside a joint's limit don't turn the solver's error into a crawl or a stop" {
  // The front beam is nearly vertical, so it magnifies an error.
  rover = rover_of("""
    design Stack
      body 0,1 606,1 0,10
      wheel first at 0 radius 300
      wheel second at 600 radius 100
      wheel third at 912 radius 1
      wheel fourth at 947 radius 300
      beam rear at 300,1 joins first second travel 0 90
      beam front at 930,1 joins third fourth travel 180
      chassis rocker at 615,300 joins rear front
    """)
  run = drive_over(
    rover,
    "900000,-900000 900210,-900000 900510,-899999.99 900510,-900000 900810,-899999.99",
  )
  expect run.ending is not :unsolvable(_) and run.stances.size < 5000
}

// The bogie's small wheel is tucked under its big one, with `gap` to spare in x. With none they
// touch, and its beam is the steepest that's accepted.
fn piggyback(big: F64, small: F64, gap: F64) -> Design {
  rover_of("""
    design Piggyback
      body -20,600 20,600 0,650
      wheel rear at -600 radius {big}
      wheel middle at 0 radius {big}
      wheel front at {2.0 * (big * small).sqrt() + gap} radius {small}
      beam bogie at 0,100 joins middle front travel 0 90
      chassis rocker at -300,400 joins rear bogie
    """)
}

test "a joint's limit is named on a steep beam, and isn't taken for a dead end" {
  rover = piggyback(300.0, each(1.0, 20.0), 0.0)
  run = drive_over(rover, "0,0 250,0 250,25 500,25", each(0.5, 2.0, 10.0))
  expect run.ending is :blocked(:joint_limit(_), _)
}

test "the solver finds a next pose for a steep beam, up or down any step" {
  set_time_limit(120s)
  rover = piggyback(each(100.0, 300.0), each(1.0, 20.0, 50.0), each(0.0, 1.0, 10.0))
  height = each(-50, 25, 100, 200)
  run = drive_over(rover, "0,0 250,0 250,{height} 500,{height}", each(2.0, 10.0))
  expect run.ending is not :unsolvable(:dead_end(_))
}

test "an arm that grazes a ledge just as its wheel lands is stopped there, whatever the step" {
  set_time_limit(120s)
  low_rider = club_rover("Low rider")
  run = drive(low_rider, terrain.generate(229, 8000, 300), F64(each(5..=100)) / 10.0)
  expect run.ending is :blocked(:arm_scrape(0, at), _) and at.x.is_near(3350.8, 0.01)
}

// Returns the furthest that a joint tips one way, which is 1 for up or -1 for down. Around the
// run's own furthest pose, this creeps in advances that are shorter than any that `drive` needs.
fn peak_bend(run: Run, linkage: Solver, joint: Joint, way: F64) -> F64 {
  at = run.stances.find_max_by(stance => way * stance.pose.bend(joint)) else panic("it starts")
  var peak = way * run.stances[at].pose.bend(joint), now = run.stances[max(at - 1, 0)]
  for _ in 0..400 {
    now = linkage.advance(now, 0.0005) else break
    if now.rolled > run.last().rolled { break }
    peak = max(peak, way * now.pose.bend(joint))
  }

  peak
}

test "a joint with 0.001 degrees too little travel stops the rover" (sketch: Sketch, seed: u16) {
  set_time_limit(120s)
  (rover, course) = (samples.design_of(sketch), terrain.generate(Int(seed), 1000, 80))
  (run, linkage) = (drive(rover, course, 10.0), Solver(rover, course))
  for i, joint in rover.joints {
    for way in [1.0, -1.0] {
      travel = peak_bend(run, linkage, joint, way) - 0.001
      if travel < 0.0 { continue }
      var stiff = copy rover
      if way > 0.0 { stiff.joints[i].up = travel } else { stiff.joints[i].down = travel }
      expect drive(stiff, course, 10.0).ending is :blocked(:joint_limit(_), _)
    }
  }
}

test "on any seeded ground, the step doesn't decide how or where a rover ends" (
  sketch: Sketch,
  seed: u16,
) {
  set_time_limit(120s)
  var rover = samples.design_of(Sketch { ..sketch, hull: :high })
  for edit joint in rover.joints { (joint.down, joint.up) = (180.0, 180.0) }
  course = terrain.generate(Int(seed), 1500, 250)
  expect end_alike(drive(rover, course, 2.0), drive(rover, course, 10.0))
}
