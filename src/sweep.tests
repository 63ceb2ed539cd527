import random
import ./geometry { point }
import ./ground
import ./samples { Across, Link, Moves, Sketch, Up, cart }
import ./solver { Solver, Stance }

test "a steady advance is clear, even with a belly that touches and a joint at its limit" {
  var rover = samples.rocker_bogie()
  rover.joints[0].down = 0.0
  (before, after) =
    (Pose(rover, point(0.0, 280.0), [0.0, 0.0]), Pose(rover, point(10.0, 280.0), [0.0, 0.0]))
  expect passage(rover, ground.parse("-1,0 0,250 1,0"), before, after, 0.0) == :clear
}

test "an arm's pivot can't hop over a spike" {
  var rover = cart()
  rover.body = [point(0.0, 500.0), point(9.0, 500.0), point(0.0, 509.0)]
  rover.beams[0].pivot.y = 10.0
  (before, after) = (Pose(rover, point(-5.0, 10.0), [0.0]), Pose(rover, point(5.0, 10.0), [0.0]))
  spike = ground.parse("-1,0 0,10.5 1,0")
  expect before.fault(rover, spike) is none and after.fault(rover, spike) is none
  expect passage(rover, spike, before, after, 0.0) == :scrapes(:arm_scrape(0, point(0.0, 10.0)))
}

// Advances as far as the solver will, up to `distance`.
fn advanced(linkage: Solver, from: Stance, distance: F64) -> Stance? {
  for halvings in 0..14 {
    if linkage.advance(from, distance / F64(1 << halvings)) is some(next) { return next }
  }

  none
}

// Returns some of the poses that a rover really takes in the course of one advance.
fn poses_between(linkage: Solver, from: Stance, to: Stance) -> List<Pose> {
  var poses = List<Pose>(), now = from
  distance = from.distance_to(to)
  while distance > 0.5 and poses.size < 6 {
    now = advanced(linkage, now, distance / 6.0) else break
    if from.distance_to(now) > 0.9 * distance { break }
    poses.push(now.pose)
  }

  poses
}

// Returns the rover and a ground with one trap that this pose springs by a hair: a joint with too
// little travel, or a post that an edge is 0.001 mm inside.
fn trap_for(now: Pose, rover: Design, edit rng: random.Rng) -> (Design, Ground) {
  var trapped = rover
  for edit joint in trapped.joints { (joint.down, joint.up) = (999.0, 999.0) }
  if rover.joints.size > 0 and rng.below(2) == 0 {
    edit joint = trapped.joints[rng.below(rover.joints.size)]
    bend = now.bend(joint)
    if rng.below(2) == 0 { joint.up = bend - 0.001 } else { joint.down = -bend - 0.001 }
    return (trapped, Ground([point(0.0, -1e4), point(1.0, -1e4)]))
  }

  edges = now.edges(rover)
  edge = edges[rng.below(edges.size)]
  hit = edge.from.toward(edge.to, F64(rng.below(3)) / 2.0)
  (left, right) = (hit.plus(point(-0.001, 0.001)), hit.plus(point(0.001, 0.001)))
  (trapped, Ground([point(left.x, -1e4), left, right, point(right.x, -1e4)]))
}

// Returns how many traps the rover passed through in an advance that was called clear.
fn missed_traps(rover: Design, course: Ground, seed: Int) -> Int {
  linkage = Solver(rover, course)
  var here = linkage.start(course.start()), rng = random.new(seed), missed = 0
  for _ in 0..400 {
    next = advanced(linkage, here, 10.0) else break
    for between in poses_between(linkage, here, next) {
      (trapped, trap) = trap_for(between, rover, edit rng)
      is_hidden = [here, next].all(end => end.pose.fault(trapped, trap) is none)
      if is_hidden and passage(trapped, trap, here.pose, next.pose, next.swerve) == :clear {
        missed += 1
      }
    }

    here = next
  }

  missed
}

test "no advance is called clear if a pose along the way has a fault" (
  sketch: Sketch,
  moves: Moves,
  seed: Int,
) {
  set_time_limit(120s)
  expect missed_traps(samples.design_of(sketch), samples.ground_of(moves), seed) == 0
}

test "a bogie that's dragged back and then forward in one advance is allowed for" {
  links: List<Link> = [
    Link { tire: :far, pick: 0, is_flipped: false, pivot: :tall, travel: :free },
    Link { tire: :far, pick: 0, is_flipped: false, pivot: :tall, travel: :free },
    Link { tire: :far, pick: 1, is_flipped: false, pivot: :low, travel: :free },
    Link { tire: :small, pick: 0, is_flipped: false, pivot: :tall, travel: :free },
  ]
  rover = samples.design_of(Sketch { hull: :high, rear: :far, links })
  course = samples.ground_of(List.filled(3, (Across.diameter, Up.odd)) + [(Across.short, Up.cliff)])
  expect missed_traps(rover, course, 0) == 0
}
