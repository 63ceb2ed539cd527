import ./ground
import ./samples { cart, rocker_bogie }

// Advances up to a millimeter at a time, and returns the first pose that passes the test.
fn first_pose(rover: Design, profile: Str, is_wanted: fn(Pose) -> Bool) -> Pose {
  course = ground.parse(profile)
  solver = Solver(rover, course)
  var stance = solver.start(course.start())
  while not is_wanted(stance.pose) {
    stance = solver.advance(stance, 1.0)
      else solver.advance(stance, 0.02)
      else panic("there should be a pose")
    if not stance.pose.is_grounded(rover, course) { panic("a wheel left the ground") }
  }

  stance.pose
}

fn degrees(pose: Pose, beam: Int) -> F64 { pose.angles[beam].to_degrees() }

test "a rover starts level, with its nose just before the line" {
  pose = first_pose(cart(), "1000,30 1000,500 2000,500", _ => true)
  expect pose == Pose {
    axles: [point(540.0, 80.0), point(940.0, 80.0)],
    pivots: [point(740.0, 170.0)],
    angles: [0.0],
  }
}

test "on a long slope, every beam lies along it" {
  pose = first_pose(rocker_bogie(), "0,0 2000,1000", now => now.axles[0].x > 100.0)
  expect degrees(pose, each(0, 1)).is_near(0.5.atan().to_degrees(), 1e-5)
}

test "with one wheel on a step half as high as the wheelbase, a cart tilts by 30 degrees" {
  pose = first_pose(cart(), "0,0 0,200 900,200", now => now.axles[1].x > 10.0)
  expect degrees(pose, 0).is_near(30.0, 1e-5)
}

test "a wheel that's halfway up a wall stays against it" {
  pose = first_pose(cart(), "0,0 0,200 900,200", now => now.axles[1].y > 120.0)
  expect pose.axles[1].x.is_near(-50.0, 1e-4) and pose.axles[1].y < 123.0
}

test "a bogie lifts its pivot by half of the step under its front wheel" {
  pose = first_pose(rocker_bogie(), "0,0 0,100 900,100", now => now.axles[2].x > 10.0)
  expect degrees(pose, 0).is_near(30.0, 1e-5)
  expect degrees(pose, 1).is_near((50.0 / 500.0).asin().to_degrees(), 1e-5)
}

test "the front wheel slips back while the rear one climbs above it" {
  block = "0,0 0,100 60,100 60,0 900,0"
  at_wall = first_pose(cart(), block, now => now.axles[0].y > 51.0)
  higher = first_pose(cart(), block, now => now.axles[0].y > 95.0)
  expect higher.axles[1].x < at_wall.axles[1].x - 2.0
}

test "two wheels get up two walls that are a wheelbase apart" {
  pose = first_pose(
    cart(),
    "0,0 0,90 500,90 500,180 900,180 900,270 1300,270 1300,360",
    now => now.axles[0].x > 1400.0,
  )
  expect degrees(pose, 0).is_near(0.0, 1e-5)
}

test "a long advance isn't allowed to cut a corner" {
  course = ground.parse("0,0 0,200 900,200")
  solver = Solver(cart(), course)
  expect solver.advance(solver.start(course.start()), 9.0) is not none
  expect solver.advance(solver.start(course.start()), 12.0) is none
}
