import ./geometry { point }
import ./ground
import ./samples { cart, rocker_bogie }

fn level() -> Ground { ground.parse("0,0 10,0") }

// The rocker-bogie in mid-air, with its beams at these angles in degrees.
fn bent(bogie: F64, rocker: F64) -> Pose {
  Pose(rocker_bogie(), point(0.0, 2000.0), [bogie.to_radians(), rocker.to_radians()])
}

test "each beam swings what hangs from it" {
  pose = bent(180.0, 90.0)
  expect pose.axles[0].distance_to(point(230.0, 1700.0)) < 1e-9
  expect pose.pivots[0].distance_to(point(230.0, 2200.0)) < 1e-9
  expect pose.axles[2].distance_to(point(130.0, 2200.0)) < 1e-9
  expect pose.on_body(rocker_bogie(), point(120.0, 280.0)).distance_to(point(0.0, 2120.0)) < 1e-9
}

test "a stretched or shrunken arm is noticed" {
  var pose = bent(0.0, 5.0)
  expect pose.keeps_lengths(rocker_bogie())
  pose.axles[each(0..3)].x += each(0.0001, -0.0001, F64.nan())
  expect not pose.keeps_lengths(rocker_bogie())
}

test "a wheel that floats or sinks by more than 0.01 mm is noticed" {
  var pose = Pose(cart(), point(0.0, 140.009), [0.0])
  expect pose.is_grounded(cart(), level())
  pose.axles[each(0, 1)].y = each(50.011, 49.989, -50.0, F64.nan())
  expect not pose.is_grounded(cart(), level())
}

test "a spike scrapes the belly only if it's taller than the clearance" {
  pose = Pose(cart(), point(0.0, 140.0), [0.0])
  expect pose.fault(cart(), ground.parse("-1,0 0,99.9 1,0")) is none
  expect pose.fault(cart(), ground.parse("-1,0 0,100.1 1,0")) == :belly_scrape(point(0.0, 100.0))
}

test "a spike beside the body can scrape either arm" {
  pose = Pose(cart(), point(0.0, 140.0), [0.0])
  x = each(-150.0, 150.0)
  expect pose.fault(cart(), ground.parse("{x - 1.0},0 {x},72 {x},0")) is none
  expect pose.fault(cart(), ground.parse("{x - 1.0},0 {x},73 {x},0"))
    == :arm_scrape(0, point(x, 72.5))
}

test "a joint's travel is measured from the beam above it, each way" {
  rover = rocker_bogie()
  expect bent(each(30.0, 70.0), 40.0).fault(rover, level()) is none
  expect bent(each(29.99, 70.01), 40.0).fault(rover, level()) == :joint_limit(rover.joints[0])
}
