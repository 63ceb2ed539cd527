// Notices where a beam's path forks, so that the solver can keep to its own.
import ./design { Design, Part }
import ./geometry { Point }
import ./pose { Pose }

// A beam is near a fork if both of its pulls are less than this.
const weak_pull = 0.05

// Each end of a beam has a path of its own. An end's pull is how fast going on along that path
// takes it forward along the beam, for each millimeter that its fastest wheel rolls. While one pull
// is negative, the other end has to back up. Where both are 0, the beam's path forks.
pub type Pulls = [F64; 2]

// `headings` are the directions in which the wheels' tracks go on.
pub fn beam_pulls(rover: Design, pose: Pose, headings: [Point]) -> List<Pulls> {
  var found = List.filled(rover.beams.size, [0.0, 0.0]), pivot_velocities = List<Point>()
  for i, beam in rover.beams {
    span = pose.position(beam.ends[1]).minus(pose.position(beam.ends[0]))
    forward = span.scaled(rover.span(beam).x.sign() / span.length())
    first = onward_velocity(beam.ends[0], headings, pivot_velocities)
    second = onward_velocity(beam.ends[1], headings, pivot_velocities)
    pulls = [forward.dot(first), forward.dot(second)]
    found[i] = pulls

    // The beam keeps its length if each end moves in proportion to the other's pull.
    velocity = rover.pivot_between(beam, first.scaled(pulls[1]), second.scaled(pulls[0]))
    pivot_velocities.push(velocity.scaled(1.0 / max(pulls[0].abs(), pulls[1].abs())))
  }

  found
}

// Returns a part's velocity as it goes on along its own path.
fn onward_velocity(part: Part, headings: [Point], pivot_velocities: [Point]) -> Point {
  match part {
    :wheel(i) => headings[i]
    :beam(i) => pivot_velocities[i]
  }
}

pub fn is_near(beams: [Pulls]) -> Bool {
  beams.any(pulls => pulls.all(pull => pull.abs() < weak_pull))
}

// Returns whether some beam has gone straight across a fork. On its own path, its pulls change sign
// one at a time.
pub fn is_crossed(before: [Pulls], after: [Pulls]) -> Bool {
  any i, pulls in before {
    every end in 0..2 { (pulls[end] > 0.0) != (after[i][end] > 0.0) }
  }
}
