import math { pi }
import ./ground
import ./samples { Across, Up }

fn is_at(track: Track, travel: F64, x: F64, y: F64) -> Bool {
  track.place(travel).axle.distance_to(point(x, y)) < 1e-4
}

fn lowest_axle(profile: Str, radius: F64) -> F64 {
  track = Track(ground.parse(profile), radius)
  List.filled_by(4000, i => track.place(F64(i) / 4.0).axle.y).min_by(y => y) else panic("4000")
}

test "a wheel rolls to a step, up its wall and around its corner" {
  track = Track(ground.parse("0,0 100,0 100,80 200,80"), 20.0)
  start = track.travel_before_start(-500.0)
  expect is_at(track, start, -500.0, 20.0)
  expect is_at(track, start + 580.0, 80.0, 20.0)
  expect is_at(track, start + 610.0, 80.0, 50.0)
  expect is_at(track, start + 640.0, 80.0, 80.0)
  expect is_at(track, start + 640.0 + 10.0 * pi, 100.0, 100.0)
  expect is_at(track, start + 1640.0 + 10.0 * pi, 1100.0, 100.0)
}

test "a wheel bridges a trench unless it's wider than the wheel" {
  expect lowest_axle("0,0 0,-200 60,-200 60,0", 50.0).is_near(40.0, 0.2)
  expect lowest_axle("0,0 0,-200 100,-200 100,0", 50.0).is_near(0.0, 0.2)
  expect lowest_axle("0,0 0,-200 101,-200 101,0", 50.0).is_near(-150.0, 1e-6)
}

test "the track touches the ground all along, with no break and no way back" (
  moves: List<(Across, Up)>,
  is_small: Bool,
) {
  course = samples.ground_of(moves)
  radius = if is_small { 7.5 } else { 60.0 }
  track = Track(course, radius)
  var travel = -10.0, before = track.place(travel).axle
  while before.x < course.finish().x + 3.0 * radius {
    travel += 1.7
    place = track.place(travel)
    expect course.wheel_gap(place.axle, radius).abs() < 1e-5
    expect place.axle.distance_to(before) < 1.7001 and place.axle.x > before.x - 1e-5
    expect place.heading.length().is_near(1.0, 1e-6)
    before = place.axle
  }
}

test "a wheel doesn't sink through the floor of a slot whose wall leans by a hair" {
  expect lowest_axle("0,0 0,-200 120,-200 120.000001,0", 60.0) > -140.001
}

test "hairline faces in a row don't add up to a gap" {
  course = samples.ground_of(
    List.filled(500, (Across.sliver, Up.dip)) + List.filled(500, (Across.wall, Up.dip))
  )
  expect course.wheel_gap(Track(course, 7.5).place(10_000.0).axle, 7.5).abs() < 1e-5
}
