// Finds the beam angles that put every wheel on the ground.
//
// The unknowns are how far each axle has traveled along its track, so wheels are on the ground from
// the outset. Each beam adds an equation, that its ends stay as far apart as they were drawn.
// That's one too few, and the last says how far the wheels have advanced on average. No single
// wheel could set the pace, since any of them may stand still or slip back while another climbs a
// wall.
import ./design { Beam, Design, Part }
import ./geometry { Point, point }
import ./ground { Ground }
import ./linear
import ./pose { Pose }
import ./track { Track }

const precision = 1e-5     // mm between an axle and its track
const max_iterations = 12  // Newton's method needs two or three, or a few more across a corner.
const run_up = 10.0        // mm from a rover's nose to the start line

// A pose, and how far each axle is along its track.
pub data Stance { pose: Pose, travels: List<F64> }

pub fn Stance.mean_travel(self) -> F64 { @travels.sum() / F64(@travels.size) }

pub type Solver { rover: Design, tracks: List<Track> }

pub fn Solver.new(rover: Design, course: Ground) -> Solver {
  Solver { rover, tracks: rover.wheels.map(wheel => Track(course, wheel.radius)) }
}

// Returns the rover as it was drawn, on the level ground just before the start line.
pub fn Solver.start(self, line: Point) -> Stance {
  shift = point(line.x - run_up - @rover.bounds().1.x, line.y)
  origin = @rover.beams[@rover.chassis()].pivot.plus(shift)
  pose = Pose(@rover, origin, List.filled(@rover.beams.size, 0.0))
  travels = List.filled_by(@tracks.size, i => @tracks[i].travel_before_start(pose.axles[i].x))
  Stance { pose, travels }
}

// Returns the stance after the wheels have advanced by `distance` on average. No wheel may move
// further than `reach`, or the rover could jump to a pose that it has no way of getting to.
pub fn Solver.advance(self, from: Stance, distance: F64, reach: F64) -> Stance? {
  if @refine(from, from.travels.map(travel => travel + distance), reach) is some(found) {
    return found
  }

  // When several wheels are at corners, sharing the advance evenly can guess the wrong side of
  // some.
  for leader in 0..from.travels.size {
    var guess = copy from.travels
    guess[leader] += distance * F64(guess.size)
    if @refine(from, guess, reach) is some(found) { return found }
  }

  none
}

// Improves a guess by Newton's method, without changing its mean.
fn Solver.refine(self, from: Stance, take travels: List<F64>, reach: F64) -> Stance? {
  n = travels.size
  for _ in 0..max_iterations {
    places = List.filled_by(n, i => @tracks[i].place(travels[i]))
    frame = Frame(@rover, places.map(place => place.axle))
    pose = frame.rigid_pose(@rover, from.pose)
    if every i in 0..n { pose.axles[i].distance_to(frame.axles[i]) <= precision } {
      if any i in 0..n { (travels[i] - from.travels[i]).abs() > reach } { return none }
      return Stance { pose, travels }
    }

    // A Frame is linear in its axles, so one that's built from their velocities gives the pivots'.
    motions = List.filled_by(n, moving => {
      Frame(
        @rover,
        List.filled_by(n, i => places[i].heading.scaled(if i == moving { 1.0 } else { 0.0 })),
      )
    })

    var equations = @rover.beams.map(beam => length_equation(@rover, beam, frame, motions))
    equations.push(List.filled(n, 1.0) + [0.0])
    for i, change in try linear.solve(equations) { travels[i] += change }
  }

  none
}

// Returns how each wheel's travel stretches the beam, and then how much it has to stretch.
fn length_equation(rover: Design, beam: Beam, frame: Frame, motions: [Frame]) -> List<F64> {
  span = frame.span(beam)
  motions.map(motion => span.dot(motion.span(beam)) / span.length())
    + [drawn_span(rover, beam).length() - span.length()]
}

fn drawn_span(rover: Design, beam: Beam) -> Point {
  rover.position(beam.ends[1]).minus(rover.position(beam.ends[0]))
}

// The linkage stretched to fit a guess at its axles. Each beam keeps its shape, but not its size.
type Frame { axles: List<Point>, pivots: List<Point> }

fn Frame.new(rover: Design, take axles: List<Point>) -> Frame {
  var frame = Frame { axles, pivots: [] }
  for beam in rover.beams {
    (drawn, span) = (drawn_span(rover, beam), frame.span(beam))
    arm = rover.arm(beam, beam.ends[0]).scaled(1.0 / drawn.dot(drawn))
    stretched = span.scaled(drawn.dot(arm)).plus(span.quarter_turned().scaled(drawn.cross(arm)))
    frame.pivots.push(frame.position(beam.ends[0]).minus(stretched))
  }

  frame
}

fn Frame.position(self, part: Part) -> Point {
  match part {
    :wheel(i) => @axles[i]
    :beam(i) => @pivots[i]
  }
}

fn Frame.span(self, beam: Beam) -> Point { @position(beam.ends[1]).minus(@position(beam.ends[0])) }

// Returns the real rover with its beams at this frame's angles. Those carry on from the previous
// pose's, so that they never jump by a whole turn.
fn Frame.rigid_pose(self, rover: Design, previous: Pose) -> Pose {
  angles = List.filled_by(rover.beams.size, i => {
    (beam, before) = (rover.beams[i], previous.angles[i])
    before + drawn_span(rover, beam).turned(before).angle_to(@span(beam))
  })

  Pose(rover, @pivots[rover.chassis()], angles)
}
