// A rover's side view, as it's drawn on level ground: wheels that hang from a tree of beams.
import ./geometry { Point }

// The millimeters by which a body's ends are trimmed. The least is more than the solver lets a
// wheel press into a wall. But that also tips the body, which moves a high corner further.
const least_trim = 0.00005
const most_trim = 0.01
const trim_per_wheelbase = 0.0005  // for each wheelbase that a corner is above the lowest axle

pub data Design {
  name: Text,
  drawn_as: Text,     // the name on its `design` line, which a design's variants share
  body: List<Point>,  // its outline, which is fixed to the chassis
  wheels: List<Wheel>,
  beams: List<Beam>,  // Each comes after the beams that hang from it, so the chassis is last.
  joints: List<Joint>,
}

pub data Wheel { name: Text, axle: Point, radius: F64 }

// Wheels that only touch don't overlap. The 1e-9 keeps rounding from refusing a pair that's drawn
// exactly 0.0001 mm too close.
pub fn Wheel.overlaps(self, other: Wheel) -> Bool {
  @radius + other.radius - @axle.distance_to(other.axle) > 0.0001 + 1e-9
}

pub spec fn are_apart(wheels: [Wheel]) -> Bool {
  every later in 0..wheels.size {
    every earlier in 0..later {
      (a, b) = (wheels[earlier], wheels[later])
      not (a.radius + b.radius - a.axle.distance_to(b.axle) > 0.0001 + 1e-9)
    }
  }
}

pub spec fn all_apart(rovers: [Design]) -> Bool {
  every rover in rovers { are_apart(rover.wheels) }
}

// Two rigid arms, which run from a pivot to the parts that hang from them.
pub data Beam { name: Text, pivot: Point, ends: [Part; 2] }

// An index into a design's wheels or beams.
pub type Part = wheel(Int) | beam(Int)

// How many degrees a beam may tip its nose down and up, relative to the beam that it hangs from.
pub data Joint { beam: Int, parent: Int, down: F64, up: F64 }

pub fn Design.chassis(self) -> Int { @beams.size - 1 }

pub fn Design.position(self, part: Part) -> Point {
  match part {
    :wheel(i) => @wheels[i].axle
    :beam(i) => @beams[i].pivot
  }
}

pub fn Design.name_of(self, part: Part) -> Str {
  match part {
    :wheel(i) => @wheels[i].name
    :beam(i) => @beams[i].name
  }
}

pub fn Design.part_called(self, name: Str) -> Part? {
  if @wheels.find_where(wheel => wheel.name == name) is some(i) { return :wheel(i) }
  :beam(try @beams.find_where(beam => beam.name == name))
}

// Returns the pivot of the beam that a part hangs from. The chassis hangs from none.
pub fn Design.pivot_above(self, part: Part) -> Point? {
  @beams.first_where(beam => beam.ends.has(part))?.pivot
}

// Returns the arm from a beam's pivot to one of its ends.
pub fn Design.arm(self, beam: Beam, end: Part) -> Point { @position(end).minus(beam.pivot) }

// Returns the line from a beam's first end to its second.
pub fn Design.span(self, beam: Beam) -> Point {
  @position(beam.ends[1]).minus(@position(beam.ends[0]))
}

// Returns where a beam's pivot is, if it's stretched to put its ends at these places. That's
// linear, so given the ends' velocities, it returns the pivot's.
pub fn Design.pivot_between(self, beam: Beam, first: Point, second: Point) -> Point {
  (drawn, span) = (@span(beam), second.minus(first))
  arm = @arm(beam, beam.ends[0]).scaled(1.0 / drawn.dot(drawn))
  first.minus(span.scaled(drawn.dot(arm)).plus(span.quarter_turned().scaled(drawn.cross(arm))))
}

// Returns the body as it meets the ground, which is a hair shorter at each end than it's drawn.
// Otherwise rounding would decide whether a nose that's flush with a wall's face is over its top.
pub fn Design.outline(self) -> List<Point> {
  (low, high) = geometry.bounds(@body)
  middle = (low.x + high.x) / 2.0
  (first, last) = geometry.bounds(@wheels.map(wheel => wheel.axle))
  @body.map(corner => {
    trim =
      (trim_per_wheelbase * (corner.y - first.y) / (last.x - first.x)).clamp(least_trim, most_trim)
    Point { ..corner, x: middle.clamp(corner.x - trim, corner.x + trim) }
  })
}

// Returns the corners of the smallest upright box that holds the whole rover.
pub fn Design.bounds(self) -> (Point, Point) {
  geometry.bounds(
    @body
      + @beams.map(beam => beam.pivot)
      + @wheels.map(wheel => wheel.axle.minus(Point { x: wheel.radius, y: wheel.radius }))
      + @wheels.map(wheel => wheel.axle.plus(Point { x: wheel.radius, y: wheel.radius }))
  )
}
