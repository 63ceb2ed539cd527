import ./drive
import ./ground
import ./samples { cart }

test "level ground needs only the first and last stances" {
  run = drive.drive(cart(), ground.parse("0,0 5000,0"), 2.0)
  expect choose(cart(), run.stances) == [run.stances[0], run.last()]
  expect choose(cart(), run.stances[..1]) == [run.stances[0]]
}

test "over a step, few stances are kept, and wheels stay down halfway between them" {
  course = ground.parse("0,0 0,60 700,60 700,0 1200,0")
  run = drive.drive(cart(), course, 2.0)
  kept = choose(cart(), run.stances)
  expect kept.size * 10 < run.stances.size and kept.last() == run.last()
  for i in 1..kept.size {
    for axle in blend(cart(), kept[i - 1].pose, kept[i].pose, 0.5).axles {
      expect course.wheel_gap(axle, 50.0).abs() < 0.3
    }
  }
}
