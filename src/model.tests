// Slow, plain measurements of a pose, to check the real ones against. They go by where the axles
// and pivots are, and use none of a pose's angles, a design's `parent`s or a ground's searches.
import ./design { Beam, Design, Joint }
import ./geometry { Point, point }
import ./ground { Ground }
import ./pose { Pose }

fn surface(course: Ground) -> List<Point> {
  far = point(1e5, 0.0)
  [course.start().minus(far)] + course.points + [course.finish().plus(far)]
}

// The distance to the nearest ground, found by trying every stretch of it.
pub fn distance_to_ground(course: Ground, from: Point) -> F64 {
  points = surface(course)
  var nearest = F64.infinity()
  for i in 1..points.size {
    along = points[i].minus(points[i - 1])
    share = from.minus(points[i - 1]).dot(along) / max(along.dot(along), 1e-30)
    nearest = min(nearest, from.distance_to(points[i - 1].toward(points[i], share.clamp(0.0, 1.0))))
  }

  nearest
}

// The lowest and highest that a straight line is at x, which differ if it's vertical.
fn heights(a: Point, b: Point, x: F64) -> (F64, F64) {
  if a.x == b.x { return (min(a.y, b.y), max(a.y, b.y)) }
  y = a.y + (b.y - a.y) * (x - a.x) / (b.x - a.x)
  (y, y)
}

// The least room under a straight edge, found by trying every stretch of ground.
pub fn room_under(course: Ground, a: Point, b: Point) -> F64 {
  points = surface(course)
  var least = F64.infinity()
  for i in 1..points.size {
    (left, right) = (max(min(a.x, b.x), points[i - 1].x), min(max(a.x, b.x), points[i].x))
    if left > right { continue }
    for x in [left, right] {
      least = min(least, heights(a, b, x).0 - heights(points[i - 1], points[i], x).1)
    }
  }

  least
}

// How far a beam has turned from its drawing.
fn turn(rover: Design, now: Pose, beam: Beam) -> F64 {
  [a, b] = beam.ends
  rover.position(b).minus(rover.position(a)).angle_to(now.position(b).minus(now.position(a)))
}

pub fn body_corners(rover: Design, now: Pose) -> List<Point> {
  last = rover.beams.size - 1
  chassis = rover.beams[last]
  rover.body.map(
    p => now.pivots[last].plus(p.minus(chassis.pivot).turned(turn(rover, now, chassis)))
  )
}

// The ground meets a body whose nose and tail are each shorter than they're drawn: by 0.0005 mm for
// each wheelbase above the lowest axle, but at least 0.00005 mm and at most 0.01.
fn a_hair_shorter(rover: Design) -> Design {
  xs = rover.body.map(p => p.x).sorted_by(x => x)
  middle = (xs[0] + xs[xs.size - 1]) / 2.0
  axles = rover.wheels.map(wheel => wheel.axle.x).sorted_by(x => x)
  lowest = rover.wheels.map(wheel => wheel.radius).sorted_by(radius => radius)[0]
  body = rover.body.map(p => {
    cut = min(max(0.0005 * (p.y - lowest) / (axles[axles.size - 1] - axles[0]), 0.00005), 0.01)
    point(if p.x > middle { max(p.x - cut, middle) } else { min(p.x + cut, middle) }, p.y)
  })

  Design { ..rover, body }
}

pub fn room_under_body(rover: Design, now: Pose, course: Ground) -> F64 {
  corners = body_corners(a_hair_shorter(rover), now)
  var least = F64.infinity()
  for i, corner in corners {
    least = min(least, room_under(course, corner, corners[(i + 1) % corners.size]))
  }

  least
}

pub fn room_under_arms(rover: Design, now: Pose, course: Ground, beam: Int) -> F64 {
  [a, b] = rover.beams[beam].ends
  min(
    room_under(course, now.pivots[beam], now.position(a)),
    room_under(course, now.pivots[beam], now.position(b)),
  )
}

// How many degrees a joint has left, which is negative if it's past its travel.
pub fn travel_left(rover: Design, now: Pose, joint: Joint) -> F64 {
  above = rover.beams.first_where(beam => beam.ends.has(:beam(joint.beam))) else panic("it hangs")
  ahead = point(1.0, 0.0)
  bend = ahead.turned(turn(rover, now, above))
    .angle_to(ahead.turned(turn(rover, now, rover.beams[joint.beam])))
    .to_degrees()
  min(bend + joint.down, joint.up - bend)
}
