// Finds the scrape or joint limit that stops a rover, and chooses which to name if several come at
// once.
import ./design { Design }
import ./ground { Ground }
import ./pose { Fault, Pose, joint_tolerance }
import ./solver { Solver, Stance, pinpoint, resolution }
import ./sweep

// Parts that reach the ground or a limit together don't use up their tolerances together. This is
// how many millimeters of advance the slower one is given to do so.
const max_lag = 0.05

const short_advance = 0.9 * resolution  // The solver takes one this short around any corner.
const max_looks = 100                   // enough of those to cover the lag

const same_place = 0.01  // mm between two sightings of one scrape

// A fault, and the stance that it rules out. The fault is in that stance, or on the way to it.
pub data Obstacle { fault: Fault, stance: Stance }

// Checks the solver's work, and returns what rules the pose out, if anything does.
pub fn inspect(pose: Pose, rover: Design, course: Ground) -> Fault? {
  if not pose.keeps_lengths(rover) { panic("the solver changed the length of an arm") }
  if not pose.is_grounded(rover, course) { panic("the solver left a wheel off the ground") }
  pose.fault(rover, course)
}

// Returns the obstacle to name for a run that got right up to the one that it has seen. Others may
// come at the same moment, and which was seen depends on the step. So this finds the very first,
// and then looks on for any that came with it and outranks it.
pub fn to_name(
  seen: Obstacle,
  last: Stance,
  solver: Solver,
  rover: Design,
  course: Ground,
) -> Obstacle {
  proved require is_just_ahead(seen, last, rover, course)
  claim is_there(result.fault, result.stance, last, rover, course)
  claim last.distance_to(result.stance) < 0.001
    or comes_at_once(result.fault, result.stance, last, rover, course)

  first = earliest(seen, last, solver, rover, course)

  // Pinpointing is only for ties. If it finds the same fault again, the one that was seen is kept,
  // since the other's place is a hair away, which would move the picture's ring by its last digit.
  var named = if is_same_fault(first.fault, seen.fault) { seen } else { first }
  var now = first.stance
  for _ in 0..max_looks {
    next = solver.advance(now, short_advance) else break
    if not (first.stance.distance_to(next) < max_lag) { break }
    now = next
    fault = inspect(now.pose, rover, course) else continue
    outranks = rank(fault, rover) < rank(named.fault, rover)
    if outranks and has_reached(first.stance.pose, fault, rover, course) {
      named = Obstacle { fault, stance: now }
    }
  }

  named
}

// Pinpoints the first obstacle after the last stance, which may come before the one that was seen.
fn earliest(
  seen: Obstacle,
  last: Stance,
  solver: Solver,
  rover: Design,
  course: Ground,
) -> Obstacle {
  proved require is_just_ahead(seen, last, rover, course)
  claim is_just_ahead(result, last, rover, course)

  var found = seen, clear = last, advance = 2.0 * short_advance
  while advance > pinpoint {
    advance /= 2.0
    next = solver.advance(clear, advance) else break
    if not (last.distance_to(next) < resolution) { continue }
    if fault_on_way(last, next, rover, course) is some(fault) {
      found = Obstacle { fault, stance: next }
    } else {
      clear = next
    }
  }

  found
}

fn fault_on_way(from: Stance, to: Stance, rover: Design, course: Ground) -> Fault? {
  if inspect(to.pose, rover, course) is some(fault) { return fault }
  :scrapes(fault) = sweep.passage(rover, course, from.pose, to.pose, to.swerve) else return none
  fault
}

// Returns whether two faults are one and the same, seen a moment apart.
fn is_same_fault(one: Fault, other: Fault) -> Bool {
  match (one, other) {
    (:belly_scrape(a), :belly_scrape(b)) => a.distance_to(b) < same_place
    (:arm_scrape(i, a), :arm_scrape(j, b)) => i == j and a.distance_to(b) < same_place
    else => one == other
  }
}

// Of faults that come at once, the one with the lowest rank is named.
fn rank(fault: Fault, rover: Design) -> (Int, Int) {
  match fault {
    :belly_scrape(_) => (0, 0)
    :arm_scrape(beam, _) => (1, beam)
    :joint_limit(joint) => (2, rover.joints.find(joint) else panic("the joint is the rover's"))
  }
}

// Returns whether the part that a fault names has reached the ground or a limit in this pose.
fn has_reached(pose: Pose, fault: Fault, rover: Design, course: Ground) -> Bool {
  match fault {
    :belly_scrape(_) => {
      corners = rover.body.map(drawn => pose.on_body(rover, drawn))
      any i, corner in corners { course.meets(corner, corners[(i + 1) % corners.size]) }
    }
    :arm_scrape(beam, _) =>
      rover.beams[beam].ends.any(end => course.meets(pose.pivots[beam], pose.position(end)))
    :joint_limit(joint) =>
      not (-joint.down + joint_tolerance < pose.bend(joint) < joint.up - joint_tolerance)
  }
}

pub spec fn is_allowed(pose: Pose, rover: Design, course: Ground) -> Bool {
  pose.keeps_lengths(rover)
    and pose.is_grounded(rover, course)
    and pose.fault(rover, course) is none
}

pub spec fn shows(pose: Pose, fault: Fault, rover: Design, course: Ground) -> Bool {
  pose.keeps_lengths(rover)
    and pose.is_grounded(rover, course)
    and pose.fault(rover, course) is some(found)
    and identical(found, fault)
}

// The fault is in the stance, or on the way to it from the last one.
pub spec fn is_there(
  fault: Fault,
  stance: Stance,
  last: Stance,
  rover: Design,
  course: Ground,
) -> Bool {
  shows(stance.pose, fault, rover, course)
    or (is_allowed(stance.pose, rover, course)
      and sweep.passage(rover, course, last.pose, stance.pose, stance.swerve) is :scrapes(found)
      and identical(found, fault))
}

spec fn is_just_ahead(seen: Obstacle, last: Stance, rover: Design, course: Ground) -> Bool {
  is_there(seen.fault, seen.stance, last, rover, course) and last.distance_to(seen.stance) < 0.001
}

// Its part had already reached the ground or a limit when the first fault came.
pub spec fn comes_at_once(
  fault: Fault,
  stance: Stance,
  last: Stance,
  rover: Design,
  course: Ground,
) -> Bool {
  any first: Obstacle {
    is_just_ahead(first, last, rover, course)
      and has_reached(first.stance.pose, fault, rover, course)
      and first.stance.distance_to(stance) < 0.05
  }
}
