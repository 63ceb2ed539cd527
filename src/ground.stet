// The ground: a line through points from left to right, which stays level beyond both ends.
import ./geometry { Point, point }
import ./reading { Mistake }

// How many millimeters a part may press into the ground and still be only touching it. Without
// this, rounding would stop a belly that slides over a rock exactly as tall as its clearance.
pub const touch_tolerance = 0.0001

// Two points with the same x make a vertical step. The ground never overhangs.
pub type Ground { pub readonly points: List<Point> }
  claim @points.size >= 2

pub fn Ground.new(take points: List<Point>) -> Ground {
  require points.size >= 2
  require every i in 1..points.size { points[i - 1].x <= points[i].x }
  claim identical(result.points, old points)

  Ground { points }
}

pub fn parse(text: Str) -> Ground {
  var points = List<Point>()
  for line in reading.lines(text) {
    for word in line.words {
      next = line.read_point(word)
      if points.last() is some(previous) and next.x < previous.x {
        fail line.mistake("{word} is to the left of the point before it")
      }

      points.push(next)
    }
  }

  if points.size < 2 or points[points.size - 1].x - points[0].x < 1.0 {
    fail Mistake { line: none, message: "the ground needs two points at least 1 mm apart in x" }
  }

  Ground(points)
}

pub fn Ground.start(self) -> Point { @points[0] }
pub fn Ground.finish(self) -> Point { @points[@points.size - 1] }
pub fn Ground.length(self) -> F64 { @finish().x - @start().x }

pub fn Ground.shifted(self, offset: Point) -> Ground { Ground(@points.map(p => p.plus(offset))) }

// Returns the position of the first point that isn't to the left of x.
fn Ground.first_from(self, x: F64) -> Int { @points.partition_point(p => p.x < x) }

// Returns the height at x. At a vertical step, that's its top.
pub fn Ground.height_at(self, x: F64) -> F64 { @height_before(@first_from(x), x) }

// The same, given the position of the first point that isn't to the left of x.
fn Ground.height_before(self, next: Int, x: F64) -> F64 {
  if next == @points.size { return @finish().y }
  if @points[next].x == x {
    var top = @points[next].y
    for corner in @points[next..] {
      if corner.x > x { break }
      top = max(top, corner.y)
    }

    return top
  }

  if next == 0 { return @start().y }
  (from, to) = (@points[next - 1], @points[next])
  from.toward(to, (x - from.x) / (to.x - from.x)).y
}

// Returns how far a wheel's rim is from the ground, which is negative if it has sunk in.
pub fn Ground.wheel_gap(self, axle: Point, radius: F64) -> F64 {
  height = axle.y - @height_at(axle.x)

  // No ground further to the side than this can be nearer than the ground straight below.
  reach = height.abs()
  var nearest = reach
  first = max(@first_from(axle.x - reach), 1)
  for i in first..@points.size {
    if @points[i - 1].x > axle.x + reach { break }
    nearest = min(nearest, axle.distance_to_segment(@points[i - 1], @points[i]))
  }

  // Beyond the ends, the nearest level ground is straight below, or is the end point itself.
  nearest.copysign(height) - radius
}

// Returns whether any ground is nearer than `reach` to a straight edge that doesn't cut into it.
pub fn Ground.is_within(self, reach: F64, a: Point, b: Point) -> Bool {
  (left, right) = (min(a.x, b.x) - reach, max(a.x, b.x) + reach)
  bottom = min(a.y, b.y) - reach
  first = @first_from(left)
  var from = @points.get(first - 1) else point(left, @start().y)
  for i in first..=@points.size {
    to = @points.get(i) else point(right, @finish().y)
    if max(from.y, to.y) > bottom and geometry.gap_between(a, b, from, to) < reach { return true }
    if to.x > right { break }
    from = to
  }

  false
}

// Returns whether a straight edge touches the ground, or cuts into it.
pub fn Ground.meets(self, a: Point, b: Point) -> Bool {
  @clearance(a, b).height <= 0.0 or @is_within(touch_tolerance, a, b)
}

// A point on the rover, and its height above the ground straight below it.
pub data Clearance { at: Point, height: F64 }

// Returns the point of a straight edge that has the least room under it.
pub fn Ground.clearance(self, one_end: Point, other_end: Point) -> Clearance {
  (left, right) = if one_end.x <= other_end.x { (one_end, other_end) } else { (other_end, one_end) }
  first = @first_from(left.x)
  var least = Clearance { at: left, height: left.y - @height_before(first, left.x) }
  least = least.or_lower(Clearance { at: right, height: right.y - @height_at(right.x) })

  // Both are straight between their corners, so the least room is at a corner of one of them.
  for corner in @points[first..] {
    if corner.x >= right.x { break }
    if corner.x > left.x {
      above = point(corner.x, left.toward(right, (corner.x - left.x) / (right.x - left.x)).y)
      least = least.or_lower(Clearance { at: above, height: above.y - corner.y })
    }
  }

  least
}

// Returns where a straight edge cuts into the ground, if it does more than touch it.
pub fn Ground.scrape(self, one_end: Point, other_end: Point) -> Point? {
  claim if result is not none { not (@clearance(one_end, other_end).height >= -0.0001) }
  claim if result is none {
    @clearance(one_end, other_end).height >= -0.0001
      or is_freed_by(point(-0.0001, 0.0001), self, one_end, other_end)
      or is_freed_by(point(0.0001, 0.0001), self, one_end, other_end)
  }

  least = @clearance(one_end, other_end)
  if least.height >= -touch_tolerance { return none }

  // An edge can also touch a wall from the side. A spike with no width isn't a wall, or a thin part
  // could touch it from behind in one pose and from the front in the next.
  for away in [-touch_tolerance, touch_tolerance] {
    nudge = point(away, touch_tolerance)
    is_wall = @height_at(least.at.x - 3.0 * away) > least.at.y
    if is_wall and @clearance(one_end.plus(nudge), other_end.plus(nudge)).height >= 0.0 {
      return none
    }
  }

  least.at
}

spec fn is_freed_by(nudge: Point, course: Ground, one_end: Point, other_end: Point) -> Bool {
  course.clearance(one_end.plus(nudge), other_end.plus(nudge)).height >= 0.0
}

// The margin keeps rounding from choosing between two rocks that an edge meets at once.
pub fn Clearance.or_lower(self, other: Clearance) -> Clearance {
  if other.height < @height - 1e-8 { other } else { self }
}
