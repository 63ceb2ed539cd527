import random
import ./geometry { point }
import ./ground
import ./model
import ./samples { Moves, Sketch, cart, rocker_bogie }

fn level() -> Ground { ground.parse("0,0 10,0") }

// The rocker-bogie in mid-air, with its beams at these angles in degrees.
fn bent(bogie: F64, rocker: F64) -> Pose {
  Pose(rocker_bogie(), point(0.0, 2000.0), [bogie.to_radians(), rocker.to_radians()])
}

test "each beam swings what hangs from it" {
  pose = bent(180.0, 90.0)
  expect pose.axles[0].distance_to(point(230.0, 1700.0)) < 1e-9
  expect pose.pivots[0].distance_to(point(230.0, 2200.0)) < 1e-9
  expect pose.axles[2].distance_to(point(130.0, 2200.0)) < 1e-9
  expect pose.on_body(rocker_bogie(), point(120.0, 280.0)).distance_to(point(0.0, 2120.0)) < 1e-9
}

test "a stretched or shrunken arm is noticed" {
  var pose = bent(0.0, 5.0)
  expect pose.keeps_lengths(rocker_bogie())
  pose.axles[each(0..3)].x += each(0.0001, -0.0001, F64.nan())
  expect not pose.keeps_lengths(rocker_bogie())
}

test "a wheel that floats or sinks by more than 0.01 mm is noticed" {
  var pose = Pose(cart(), point(0.0, 140.009), [0.0])
  expect pose.is_grounded(cart(), level())
  pose.axles[each(0, 1)].y = each(50.011, 49.989, -50.0, F64.nan())
  expect not pose.is_grounded(cart(), level())
}

test "a spike scrapes the belly only if it's taller than the clearance" {
  pose = Pose(cart(), point(0.0, 140.0), [0.0])
  expect pose.fault(cart(), ground.parse("-1,0 0,99.9 1,0")) is none
  expect pose.fault(cart(), ground.parse("-1,0 0,100.1 1,0")) == :belly_scrape(point(0.0, 100.0))
}

test "a spike beside the body can scrape either arm" {
  pose = Pose(cart(), point(0.0, 140.0), [0.0])
  x = each(-150.0, 150.0)
  expect pose.fault(cart(), ground.parse("{x - 1.0},0 {x},72 {x},0")) is none
  expect pose.fault(cart(), ground.parse("{x - 1.0},0 {x},73 {x},0"))
    == :arm_scrape(0, point(x, 72.5))
}

test "a joint's travel is measured from the beam above it, each way" {
  rover = rocker_bogie()
  expect bent(each(30.0, 70.0), 40.0).fault(rover, level()) is none
  expect bent(each(29.99, 70.01), 40.0).fault(rover, level()) == :joint_limit(rover.joints[0])
}

test "every edge of the body can scrape, wherever its outline begins" {
  var rover = cart()
  first = each(0..4)
  rover.body = rover.body[first..] + rover.body[..first]
  pose = Pose(rover, point(0.0, 140.0), [0.0])
  spike = ground.parse("-1,0 0,101 1,0")
  expect pose.fault(rover, spike) == :belly_scrape(point(0.0, 100.0))
}

test "a beam that hangs from a bogie is measured from that bogie, and not from the chassis" {
  rover = samples.nested_bogies()
  (inner, is_stopped) = each((0.0, true), (29.0, true), (31.0, false), (69.0, false), (71.0, true))
  pose = Pose(rover, point(0.0, 2000.0), [inner.to_radians(), 40.0.to_radians(), 0.0])
  expect pose.fault(rover, level()) == if is_stopped { :joint_limit(rover.joints[0]) } else { none }
}

test "in any pose of any rover, the cause is the first one that a plain model finds" (
  sketch: Sketch,
  moves: Moves,
  seed: Int,
) {
  (rover, course) = (samples.design_of(sketch), samples.ground_of(moves))
  var rng = random.new(seed)
  for _ in 0..20 {
    origin = point(rng.float() * course.length(), 100.0 + 600.0 * rng.float())
    pose = Pose(rover, origin, rover.beams.map(_ => 1.2 * rng.float() - 0.6))
    belly = model.room_under_body(rover, pose, course)
    arms = List.filled_by(rover.beams.size, i => model.room_under_arms(rover, pose, course, i))
    scrapes_belly = belly < -0.0001
    scraped = arms.find_where(room => room < -0.0001)
    stopped = rover.joints.first_where(joint => model.travel_left(rover, pose, joint) < -0.0001)
    match pose.fault(rover, course) {
      some(:belly_scrape(at)) => expect scrapes_belly and model.room_under(course, at, at) < 0.0
      some(:arm_scrape(beam, at)) =>
        expect not scrapes_belly and scraped == beam and model.room_under(course, at, at) < 0.0
      some(:joint_limit(joint)) => expect not scrapes_belly and scraped is none and stopped == joint
      none => expect not scrapes_belly and scraped is none and stopped is none
    }
  }
}
