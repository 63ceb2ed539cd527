// Solves one pose by Newton's method.
//
// The unknowns are how far each axle has traveled along its track, so wheels are on the ground from
// the outset. Each beam adds an equation, that its ends stay as far apart as they were drawn. The
// last equation holds one wheel, the leader, where it was put.
import ./design { Beam, Design, Part }
import ./geometry { Point, point }
import ./linear
import ./pose { Pose }
import ./track { Place, Track }

const max_iterations = 12  // It needs two or three, or a few more across a corner.

// Corrects a guess at the wheels' travels, until a real pose has every axle within `tolerance` of
// its track. Returns that pose, which carries on from the previous one, and its tangent.
pub fn correct(
  edit travels: List<F64>,
  rover: Design,
  tracks: [Track],
  leader: Int,
  tolerance: F64,
  previous: Pose,
) -> (Pose, linear.Solution)? {
  for _ in 0..max_iterations {
    places = List.filled_by(tracks.size, i => tracks[i].place(travels[i]))
    pose = Frame(rover, places.map(place => place.axle)).rigid_pose(rover, previous)
    is_solved = every i, place in places { pose.axles[i].distance_to(place.axle) <= tolerance }
    if is_solved { return (pose, try tangent(rover, places, leader)) }

    correction = try linear.solve(equations(rover, places, leader))
    for i, amount in correction.values { travels[i] += amount }
  }

  none
}

// Returns how far each wheel moves for each millimeter that the leader does, just at these places.
pub fn tangent(rover: Design, places: [Place], leader: Int) -> linear.Solution? {
  n = places.size
  var rows = equations(rover, places, leader)
  for i in 0..n {
    rows[i][n] = if i == n - 1 { 1.0 } else { 0.0 }
  }

  linear.solve(rows)
}

// Returns the equations for one step of Newton's method: the changes in travel that bring each
// beam's ends to the right distance apart, and last, that the leader stays where it is.
fn equations(rover: Design, places: [Place], leader: Int) -> List<List<F64>> {
  n = places.size
  frame = Frame(rover, places.map(place => place.axle))

  // How the frame moves as each wheel goes on, while the others stand still.
  motions = List.filled_by(n, moving => {
    Frame(rover, List.filled_by(n, i => if i == moving {
      places[i].heading
    } else {
      point(0.0, 0.0)
    }))
  })

  var rows = rover.beams.map(beam => length_equation(rover, beam, frame, motions))
  rows.push(List.filled_by(n + 1, i => if i == leader { 1.0 } else { 0.0 }))
  rows
}

// Returns how each wheel's travel stretches the beam, and then how much it has to stretch.
fn length_equation(rover: Design, beam: Beam, frame: Frame, motions: [Frame]) -> List<F64> {
  span = frame.span(beam)
  motions.map(motion => span.dot(motion.span(beam)) / span.length())
    + [rover.span(beam).length() - span.length()]
}

// A vector for each axle, and the ones for the pivots that follow from those. If the axles' are
// places, it's the linkage stretched to fit them, with each beam keeping its shape but not its
// size. If they're velocities, it's how that linkage moves.
type Frame { axles: List<Point>, pivots: List<Point> }

fn Frame.new(rover: Design, take axles: List<Point>) -> Frame {
  var frame = Frame { axles, pivots: [] }
  frame.pivots.reserve(rover.beams.size)
  for beam in rover.beams {
    (first, second) = (frame.at(beam.ends[0]), frame.at(beam.ends[1]))
    frame.pivots.push(rover.pivot_between(beam, first, second))
  }

  frame
}

fn Frame.at(self, part: Part) -> Point {
  match part {
    :wheel(i) => @axles[i]
    :beam(i) => @pivots[i]
  }
}

fn Frame.span(self, beam: Beam) -> Point { @at(beam.ends[1]).minus(@at(beam.ends[0])) }

// Returns the real rover with its beams at the angles of a frame of places. Those carry on from the
// previous pose's, so that they never jump by a whole turn.
fn Frame.rigid_pose(self, rover: Design, previous: Pose) -> Pose {
  angles = List.filled_by(rover.beams.size, i => {
    (beam, before) = (rover.beams[i], previous.angles[i])
    before + rover.span(beam).turned(before).angle_to(@span(beam))
  })

  Pose(rover, @pivots[rover.chassis()], angles)
}
