// Drives one rover over the ground, until it's across or something stops it.
import ./design { Design }
import ./ground { Ground }
import ./pose { Fault, Pose }
import ./solver { Solver, Stance, max_overrun }
import ./sweep

// How many millimeters the leading wheel advances between poses, at most.
pub type Step = F64 where 0.1 <= it <= 10.0, "has to be between 0.1 and 10"

const resolution = 0.001  // mm of advance, within which a stop is located

// A blocked run keeps the stance that was ruled out, which comes just after its last one.
pub type Ending = finished | blocked(fault: Fault, ruled_out: Stance) | unsolvable

pub data Run { stances: List<Stance>, ending: Ending }

pub fn Run.last(self) -> Stance { @stances[@stances.size - 1] }

pub fn drive(rover: Design, course: Ground, step: Step) -> Run {
  claim result.stances.size > 0
  claim every stance in result.stances { is_allowed(stance.pose, rover, course) }

  claim every i in 1..result.stances.size {
    is_swept(result.stances[i - 1], result.stances[i], rover, course)
  }

  // A cause is only named if it's really there, in or on the way to a pose that's sound otherwise.
  claim if result.ending is :blocked(fault, ruled_out) {
    shows(ruled_out.pose, fault, rover, course)
      or (is_allowed(ruled_out.pose, rover, course)
        and sweep.passage(rover, course, result.last().pose, ruled_out.pose, ruled_out.swerve)
          is :scrapes(found)
        and identical(found, fault))
  }

  // The rover is driven right up to it.
  claim if result.ending is :blocked(_, ruled_out) { result.last().distance_to(ruled_out) < 0.001 }

  // No wheel is left short of the finish line by a rover that's said to have finished.
  claim if result.ending is :finished {
    every axle in result.last().pose.axles { axle.x >= course.finish().x }
  }

  solver = Solver(rover, course)
  start = solver.start(course.start())
  if inspect(start.pose, rover, course) is not none {
    panic("a design is drawn clear of the ground")
  }

  var stances = List.filled(1, start), advance: F64 = step, ahead: Obstacle? = none
  var furthest = 0
  loop {
    invariant 0 <= furthest < stances.size
    invariant every stance in stances { is_allowed(stance.pose, rover, course) }
    invariant every i in 1..stances.size { is_swept(stances[i - 1], stances[i], rover, course) }
    invariant if ahead is some(seen) { shows(seen.stance.pose, seen.fault, rover, course) }

    here = stances[stances.size - 1]
    if is_across(here.pose, course) { return Run { stances, ending: :finished } }

    if here.mean_travel() > stances[furthest].mean_travel() { furthest = stances.size - 1 }
    if here.rolled - stances[furthest].rolled > max_shuffle(rover) {
      stances.truncate(furthest + 1)
      return Run { stances, ending: :unsolvable }
    }

    // Once a fault has been seen, only close in on it. A longer advance might skip over it.
    if ahead is some(obstacle) {
      room = here.distance_to(obstacle.stance)
      if room < resolution {
        return Run { stances, ending: :blocked(obstacle.fault, obstacle.stance) }
      }

      advance = min(advance, room / (max_overrun + 1.0))
    }

    next = solver.advance(here, advance) else {
      if advance < resolution { return Run { stances, ending: :unsolvable } }
      advance /= 2.0
      continue
    }

    if inspect(next.pose, rover, course) is some(fault) {
      ahead = Obstacle { fault, stance: next }
      continue
    }

    // Both poses are clear, but the way between them may not be. Shorter advances will tell.
    passage = sweep.passage(rover, course, here.pose, next.pose, next.swerve)
    if passage is not :clear and not (here.distance_to(next) < resolution) {
      advance /= 2.0
      continue
    }

    if passage is :scrapes(fault) { return Run { stances, ending: :blocked(fault, next) } }
    stances.push(next)
    advance = min(advance * 2.0, step)
  }
}

spec fn is_allowed(pose: Pose, rover: Design, course: Ground) -> Bool {
  pose.keeps_lengths(rover)
    and pose.is_grounded(rover, course)
    and pose.fault(rover, course) is none
}

// An advance that's too close to call is only made if it's shorter than a stop is located to.
spec fn is_swept(from: Stance, to: Stance, rover: Design, course: Ground) -> Bool {
  match sweep.passage(rover, course, from.pose, to.pose, to.swerve) {
    :clear => true
    :too_close => from.distance_to(to) < 0.001
    :scrapes(_) => false
  }
}

spec fn shows(pose: Pose, fault: Fault, rover: Design, course: Ground) -> Bool {
  pose.keeps_lengths(rover)
    and pose.is_grounded(rover, course)
    and pose.fault(rover, course) is some(found)
    and identical(found, fault)
}

// A wheel that climbs a wall can drag the others backward. This is how far they may roll without
// gaining any ground, before that counts as retreating and not as a way on.
fn max_shuffle(rover: Design) -> F64 {
  2.0 * rover.wheels.sum(wheel => wheel.radius) / F64(rover.wheels.size)
}

type Obstacle { fault: Fault, stance: Stance }

// Checks the solver's work, and returns what rules the pose out, if anything does.
fn inspect(pose: Pose, rover: Design, course: Ground) -> Fault? {
  if not pose.keeps_lengths(rover) { panic("the solver changed the length of an arm") }
  if not pose.is_grounded(rover, course) { panic("the solver left a wheel off the ground") }
  pose.fault(rover, course)
}

fn is_across(pose: Pose, course: Ground) -> Bool {
  pose.axles.all(axle => axle.x >= course.finish().x)
}
