// Points in the side view. Lengths are in millimeters, x runs forward and y runs up. Angles are in
// radians, and a positive one lifts the nose.

pub data Point { x: F64, y: F64 }

pub fn point(x: F64, y: F64) -> Point { Point { x, y } }

pub fn Point.plus(self, other: Point) -> Point { point(@x + other.x, @y + other.y) }
pub fn Point.minus(self, other: Point) -> Point { point(@x - other.x, @y - other.y) }
pub fn Point.scaled(self, factor: F64) -> Point { point(@x * factor, @y * factor) }
pub fn Point.dot(self, other: Point) -> F64 { @x * other.x + @y * other.y }
pub fn Point.cross(self, other: Point) -> F64 { @x * other.y - @y * other.x }
pub fn Point.length(self) -> F64 { @dot(self).sqrt() }
pub fn Point.distance_to(self, other: Point) -> F64 { @minus(other).length() }

// Returns the point that lies `share` of the way to `other`.
pub fn Point.toward(self, other: Point, share: F64) -> Point {
  @plus(other.minus(self).scaled(share))
}

pub fn Point.quarter_turned(self) -> Point { point(-@y, @x) }

pub fn Point.turned(self, angle: F64) -> Point {
  @scaled(angle.cos()).plus(@quarter_turned().scaled(angle.sin()))
}

// Returns the smallest turn from this direction to the other.
pub fn Point.angle_to(self, other: Point) -> F64 { @cross(other).atan2(@dot(other)) }

pub fn Point.distance_to_segment(self, from: Point, to: Point) -> F64 {
  along = to.minus(from)
  progress = @minus(from).dot(along)
  if progress <= 0.0 { return @distance_to(from) }
  if progress >= along.dot(along) { return @distance_to(to) }
  along.cross(@minus(from)).abs() / along.length()
}

// Returns the distance between the segments from a to b and from c to d, which mustn't cross.
pub fn gap_between(a: Point, b: Point, c: Point, d: Point) -> F64 {
  min(
    min(a.distance_to_segment(c, d), b.distance_to_segment(c, d)),
    min(c.distance_to_segment(a, b), d.distance_to_segment(a, b)),
  )
}

// Returns the lower left and upper right corners of the box around the points.
pub fn bounds(points: [Point]) -> (Point, Point) {
  require points.size > 0

  var low = points[0], high = points[0]
  for p in points {
    low = point(min(low.x, p.x), min(low.y, p.y))
    high = point(max(high.x, p.x), max(high.y, p.y))
  }

  (low, high)
}

expect bounds([point(1.0, 5.0), point(3.0, 2.0)]) == (point(1.0, 2.0), point(3.0, 5.0))
expect point(3.0, 0.0).turned(90.0.to_radians()).distance_to(point(0.0, 3.0)) < 1e-12
expect point(1.0, 1.0).angle_to(point(5.0, 0.0)).to_degrees().is_near(-45.0, 1e-12)

test "the nearest point of a segment is on it or at an end" {
  (from, to) = (point(0.0, 0.0), point(10.0, 0.0))
  expect point(4.0, -2.0).distance_to_segment(from, to) == 2.0
  expect point(-3.0, 4.0).distance_to_segment(from, to) == 5.0
  expect point(13.0, 4.0).distance_to_segment(from, to) == 5.0
  expect point(3.0, 4.0).distance_to_segment(from, from) == 5.0
}
