type Short = Int where 1 <= it <= 20_000

test "any seed gives a ground of the length that was asked for" (
  seed: Int,
  length: Short,
  rocks: RockSize,
) {
  course = generate(seed, length, rocks)
  expect course.start() == point(0.0, 0.0) and course.length() == F64(length)
  expect course.points == generate(seed, length, rocks).points
}

test "another seed gives another ground" {
  expect generate(1, 8000, 150).points != generate(2, 8000, 150).points
}

test "a course has vertical steps, and none is taller than its rocks" {
  points = generate(each(0..20), 8000, 150).points
  steps =
    List.filled_by(points.size - 1, i => points[i + 1].minus(points[i])).filter(p => p.x == 0.0)
  expect steps.size > 0 and steps.all(step => 20.0 < step.y.abs() <= 150.0)
}

test "with no rocks, the ground is level" {
  expect generate(5, 3000, 0).points.all(p => p.y == 0.0)
}
