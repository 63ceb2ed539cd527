import ./drive
import ./geometry { point }
import ./ground
import ./samples { cart }

test "level ground needs only the first and last stances" {
  run = drive.drive(cart(), ground.parse("0,0 5000,0"), 2.0)
  expect choose(cart(), run.stances) == [run.stances[0], run.last()]
  expect choose(cart(), run.stances[..1]) == [run.stances[0]]
}

test "over a step, few stances are kept, and wheels stay down halfway between them" {
  course = ground.parse("0,0 0,60 700,60 700,0 1200,0")
  run = drive.drive(cart(), course, 2.0)
  kept = choose(cart(), run.stances)
  expect kept.size * 10 < run.stances.size and kept.last() == run.last()
  for i in 1..kept.size {
    for axle in blend(cart(), kept[i - 1].pose, kept[i].pose, 0.5).axles {
      expect course.wheel_gap(axle, 50.0).abs() < 0.3
    }
  }
}

test "a tall pivot that strays counts, even if the wheels and the body don't" {
  var rover = samples.stilts()
  rover.body = [point(-9.0, 60.0), point(9.0, 60.0), point(0.0, 70.0)]
  level = Pose(rover, point(0.0, 900.0), [0.0])
  tipped = Pose(rover, point(0.0, 50.0).plus(point(0.0, 850.0).turned(0.001)), [0.001])
  expect tipped.axles[1].distance_to(level.axles[1]) < max_stray
  expect not is_close(rover, level, tipped)
}
