import random
import ./model
import ./samples { Moves }

const step = "0,0 100,0 100,80 200,80 300,30"

test "a drawn ground keeps its points" {
  expect parse("0,0 10,5 # a slope\n\n10, 20\n").points
    == [point(0.0, 0.0), point(10.0, 5.0), point(10.0, 20.0)]
}

test "a ground that overhangs or has no length is refused" {
  expect parse("0,0 10,0\n9,5") fails Mistake {
    line: 2,
    message: "9,5 is to the left of the point before it",
  }

  expect parse(each("", "0,0", "5,0 5,9")) fails Mistake { line: none, .. }
}

test "the height is a step's top, and stays level beyond the ends" {
  ground = parse(step)
  expect [-50.0, 50.0, 100.0, 250.0, 900.0].map(x => ground.height_at(x))
    == [0.0, 0.0, 80.0, 55.0, 30.0]
}

test "a wheel's gap is to the nearest ground, whether below or beside it" {
  ground = parse(step)
  expect ground.wheel_gap(point(-500.0, 25.0), 20.0) == 5.0
  expect ground.wheel_gap(point(900.0, 45.0), 20.0) == -5.0
  expect ground.wheel_gap(point(80.0, 50.0), 20.0) == 0.0
  expect ground.wheel_gap(point(88.0, 96.0), 20.0) == 0.0
}

test "a buried wheel doesn't count as touching" {
  expect parse(step).wheel_gap(point(50.0, -20.0), 20.0) == -40.0
}

test "an edge's clearance finds a spike between its ends" {
  ground = parse("0,0 50,0 50,30 50,0 100,0")
  (rear, front) = (point(0.0, 20.0), point(100.0, 30.0))
  expect ground.clearance(rear, front) == Clearance { at: point(50.0, 25.0), height: -5.0 }
  expect ground.clearance(front, rear) == ground.clearance(rear, front)
  expect ground.clearance(point(60.0, 9.0), point(60.0, 4.0)).height == 4.0
}

test "an edge that touches a rock's top or a wall's face doesn't scrape, and a deeper one does" {
  block = parse("0,0 50,0 50,30 70,30 70,0 100,0")
  (from, to, into_rock) = each(
    (point(0.0, 30.0), point(100.0, 30.0), point(0.0, -1.0)),
    (point(0.0, 10.0), point(50.0, 10.0), point(1.0, 0.0)),
    (point(70.0, 10.0), point(70.0, 40.0), point(-1.0, 0.0)),
  )
  for (depth, scrapes) in [(0.0, false), (0.00009, false), (0.00011, true)] {
    shift = into_rock.scaled(depth)
    expect (block.scrape(from.plus(shift), to.plus(shift)) is not none) == scrapes
  }
}

test "on any ground, a wheel's gap and an edge's clearance are what a plain model finds" (
  moves: Moves,
  seed: Int,
) {
  course = samples.ground_of(moves)
  var rng = random.new(seed)
  for _ in 0..30 {
    (a, b) = (somewhere_near(edit rng, course), somewhere_near(edit rng, course))
    distance = model.distance_to_ground(course, a).copysign(model.room_under(course, a, a))
    expect course.wheel_gap(a, 20.0).is_near(distance - 20.0, 1e-6)
    expect course.clearance(a, b).height.is_near(model.room_under(course, a, b), 1e-6)
  }
}

// Half of these are straight above or below one of the ground's corners.
fn somewhere_near(edit rng: random.Rng, course: Ground) -> Point {
  aside = if rng.below(2) == 0 { 0.0 } else { 400.0 * rng.float() - 200.0 }
  course.points[rng.below(course.points.size)].plus(point(aside, 400.0 * rng.float() - 150.0))
}
