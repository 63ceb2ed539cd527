// Where all of a rover's parts are at one moment, and the rules that a pose has to meet.
import ./design { Design, Joint, Part }
import ./geometry { Point }
import ./ground { Ground }

pub const wheel_tolerance = 0.01    // mm between a wheel's rim and the ground
pub const arm_tolerance = 0.000001  // mm, for rounding

// In degrees. Without this, rounding would stop a joint that rests against its limit.
pub const joint_tolerance = 0.0001

// The lists follow the design's wheels and beams. An angle is how far the beam has turned from its
// drawing.
pub data Pose { axles: List<Point>, pivots: List<Point>, angles: List<F64> }

// Hangs every part from the chassis's pivot at `origin`, with each beam at its angle.
pub fn Pose.new(rover: Design, origin: Point, take angles: List<F64>) -> Pose {
  var axles = List.filled(rover.wheels.size, origin), pivots = List.filled(rover.beams.size, origin)
  for i, beam in reverse rover.beams {
    for end in beam.ends {
      at = pivots[i].plus(rover.arm(beam, end).turned(angles[i]))
      match end {
        :wheel(child) => axles[child] = at
        :beam(child) => pivots[child] = at
      }
    }
  }

  Pose { axles, pivots, angles }
}

pub fn Pose.position(self, part: Part) -> Point {
  match part {
    :wheel(i) => @axles[i]
    :beam(i) => @pivots[i]
  }
}

// The body is fixed to the chassis, which is the last beam.
pub fn Pose.origin(self) -> Point { @pivots[@pivots.size - 1] }
pub fn Pose.tilt(self) -> F64 { @angles[@angles.size - 1] }

// Returns where a point of the body's drawing is now.
pub fn Pose.on_body(self, rover: Design, drawn: Point) -> Point {
  @origin().plus(drawn.minus(rover.beams[rover.chassis()].pivot).turned(@tilt()))
}

// Returns how many degrees the joint has tipped its beam's nose up.
pub fn Pose.bend(self, joint: Joint) -> F64 {
  (@angles[joint.beam] - @angles[joint.parent]).to_degrees()
}

pub fn Pose.keeps_lengths(self, rover: Design) -> Bool {
  claim if result {
    every i, beam in rover.beams {
      every end in beam.ends {
        @position(end)
          .distance_to(@pivots[i])
          .is_near(rover.position(end).distance_to(beam.pivot), 0.000001)
      }
    }
  }

  for i, beam in rover.beams {
    for end in beam.ends {
      length = @position(end).distance_to(@pivots[i])
      if not length.is_near(rover.arm(beam, end).length(), arm_tolerance) { return false }
    }
  }

  true
}

// This measures against the ground's own points, and shares nothing with the solver's tracks.
pub fn Pose.is_grounded(self, rover: Design, course: Ground) -> Bool {
  claim if result {
    every i, wheel in rover.wheels { course.wheel_gap(@axles[i], wheel.radius).abs() <= 0.01 }
  }

  for i, wheel in rover.wheels {
    if not (course.wheel_gap(@axles[i], wheel.radius).abs() <= wheel_tolerance) { return false }
  }

  true
}

pub fn Pose.corners(self, rover: Design) -> List<Point> {
  rover.outline().map(drawn => @on_body(rover, drawn))
}

// A straight part that can hit the ground: an arm of a beam, or with no beam, a side of the body.
pub data Edge { beam: Int?, from: Point, to: Point }

// The body's edges come first, since a belly's scrape is named before an arm's.
pub fn Pose.edges(self, rover: Design) -> List<Edge> {
  corners = @corners(rover)
  sides = List.filled_by(corners.size, i => {
    Edge { beam: none, from: corners[i], to: corners[(i + 1) % corners.size] }
  })

  arms = List.filled_by(2 * rover.beams.size, i => {
    Edge { beam: i / 2, from: @pivots[i / 2], to: @position(rover.beams[i / 2].ends[i % 2]) }
  })

  sides + arms
}

// What rules out a pose whose wheels are all on the ground.
pub type Fault = belly_scrape(at: Point) | arm_scrape(beam: Int, at: Point) | joint_limit(Joint)

pub fn Edge.scraped_at(self, at: Point) -> Fault {
  if @beam is some(beam) { :arm_scrape(beam, at) } else { :belly_scrape(at) }
}

// The side of the body from one corner to the next, or from the last back to the first.
spec fn side_scrapes(pose: Pose, rover: Design, course: Ground, corner: Int) -> Bool {
  next = if corner == rover.body.size - 1 { 0 } else { corner + 1 }
  outline = rover.outline()
  course.scrape(pose.on_body(rover, outline[corner]), pose.on_body(rover, outline[next]))
    is not none
}

spec fn arm_scrapes(pose: Pose, rover: Design, course: Ground, beam: Int) -> Bool {
  course.scrape(pose.pivots[beam], pose.position(rover.beams[beam].ends[0])) is not none
    or course.scrape(pose.pivots[beam], pose.position(rover.beams[beam].ends[1])) is not none
}

spec fn is_within_travel(pose: Pose, joint: Joint) -> Bool {
  bend = (pose.angles[joint.beam] - pose.angles[joint.parent]).to_degrees()
  bend >= -joint.down - 0.0001 and bend <= joint.up + 0.0001
}

pub fn Pose.fault(self, rover: Design, course: Ground) -> Fault? {
  claim if result is none {
    (every corner in 0..rover.body.size { not side_scrapes(self, rover, course, corner) })
      and (every beam in 0..rover.beams.size { not arm_scrapes(self, rover, course, beam) })
      and (every joint in rover.joints { is_within_travel(self, joint) })
  }

  claim if result is some(:belly_scrape(_)) {
    any corner in 0..rover.body.size { side_scrapes(self, rover, course, corner) }
  }

  claim if result is some(:arm_scrape(beam, _)) { arm_scrapes(self, rover, course, beam) }
  claim if result is some(:joint_limit(joint)) { not is_within_travel(self, joint) }

  edges = @edges(rover)
  for edge in edges {
    if course.scrape(edge.from, edge.to) is some(at) { return edge.scraped_at(at) }
  }

  prove every beam in 0..rover.beams.size { not arm_scrapes(self, rover, course, beam) } by {
    spec (first, second) =
      (edges[rover.body.size + 2 * beam], edges[rover.body.size + 2 * beam + 1])
    prove course.scrape(first.from, first.to) is none
      and course.scrape(second.from, second.to) is none
  }

  for joint in rover.joints {
    if not (-joint.down - joint_tolerance <= @bend(joint) <= joint.up + joint_tolerance) {
      return :joint_limit(joint)
    }
  }

  none
}
