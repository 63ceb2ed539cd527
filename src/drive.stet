// Drives one rover over the ground, until it's across or something stops it.
import ./design { Design }
import ./ground { Ground, touch_tolerance }
import ./obstacle { Obstacle, comes_at_once, inspect, is_allowed, is_there, shows }
import ./pose { Fault, Pose }
import ./retreat { has_gained, is_past_allowance, mean_diameter }
import ./solver { Solver, Stance, max_overrun, resolution }
import ./sweep { Passage }

// How many millimeters the leading wheel advances between poses, at most.
pub type Step = F64 where 0.1 <= it <= 10.0, "has to be between 0.1 and 10"

// An advance of fewer millimeters than this is taken to be straight, unless a wheel turns a corner
// in it. A rover may stay beside a limit for a long way, and at much shorter advances it would
// crawl, and lose its way in rounding.
const near_enough = 0.02

// A blocked run keeps a stance that its fault ruled out, which comes just after its last one.
pub type Ending = finished | blocked(fault: Fault, ruled_out: Stance) | unsolvable(Impasse)

// Why there's no way on from a run's last stance: the solver refused an advance so short that it
// should have managed it, or else the way that it did find gains no ground.
pub type Impasse = dead_end(advance: F64) | retreat

pub data Run {
  stances: List<Stance>,
  ending: Ending,

  // The evidence for a retreat. It isn't in the ending, which has to be small enough to keep for
  // hundreds of runs.
  way_back: List<Stance> = [],
}

pub fn Run.last(self) -> Stance { @stances[@stances.size - 1] }

pub fn drive(rover: Design, course: Ground, step: Step) -> Run {
  // A run begins at the start, and leaves out none of the solver's advances.
  claim result.stances.size > 0
    and identical(result.stances[0], Solver(rover, course).start(course.start()))
  claim is_path(result.stances, Solver(rover, course), step)

  claim every stance in result.stances { is_allowed(stance.pose, rover, course) }

  claim every i in 1..result.stances.size {
    is_swept(result.stances[i - 1], result.stances[i], rover, course)
  }

  // A cause is only named if it's really there, in or on the way to a pose that's sound otherwise.
  claim if result.ending is :blocked(fault, ruled_out) {
    is_there(fault, ruled_out, result.last(), rover, course)
  }

  // The rover is driven right up to it, or up to another that comes at the same moment.
  claim if result.ending is :blocked(fault, ruled_out) {
    result.last().distance_to(ruled_out) < 0.001
      or comes_at_once(fault, ruled_out, result.last(), rover, course)
  }

  // A rover is only called unsolvable if the solver can't move it by even 0.001 mm, or if the way
  // on rolls its wheels more than a diameter and never gains over 0.01 mm.
  claim if result.ending is :unsolvable(:dead_end(tried)) {
    0.0 < tried < 0.001 and Solver(rover, course).advance(result.last(), tried) is none
  }

  claim if result.ending is :unsolvable(:retreat) {
    way = result.way_back
    way.size > 0
      and identical(way[0], result.last())
      and is_path(way, Solver(rover, course), step)
      and (every stance in way { not (stance.mean_travel() > way[0].mean_travel() + 0.01) })
      and way[way.size - 1].rolled - way[0].rolled > mean_diameter(rover) + 0.01
  }

  // No wheel is left short of the finish line by a rover that's said to have finished.
  claim if result.ending is :finished {
    every axle in result.last().pose.axles { axle.x >= course.finish().x }
  }

  solver = Solver(rover, course)
  start = solver.start(course.start())
  if inspect(start.pose, rover, course) is not none {
    panic("a design is drawn clear of the ground")
  }

  var stances = List.filled(1, start), advance: F64 = step, ahead: Obstacle? = none
  var peak = 0  // the position of the stance that has gained the most ground
  loop {
    invariant advance <= step
    invariant if ahead is some(seen) { shows(seen.stance.pose, seen.fault, rover, course) }

    // Nothing since the peak has gained any ground, which is what makes it a retreat.
    invariant every i in peak..stances.size - 1 { not has_gained(stances[peak], stances[i]) }

    here = stances[stances.size - 1]
    if is_across(here.pose, course) { return Run { stances, ending: :finished } }

    if has_gained(stances[peak], here) { peak = stances.size - 1 }

    if is_past_allowance(rover, stances[peak], here) {
      way_back = copy stances[peak..]
      stances.truncate(peak + 1)
      return Run { stances, ending: :unsolvable(:retreat), way_back }
    }

    // Once a fault has been seen, only close in on it. A longer advance might skip over it.
    if ahead is some(seen) {
      room = here.distance_to(seen.stance)
      if room < resolution {
        named = obstacle.to_name(seen, here, solver, rover, course)
        return Run { stances, ending: :blocked(named.fault, named.stance) }
      }

      closing = room / (max_overrun + 1.0)
      if closing < advance { advance = closing }
    }

    next = solver.advance(here, advance) else {
      if advance < resolution {
        return Run { stances, ending: :unsolvable(:dead_end(advance)) }
      }

      advance = halved(advance)
      continue
    }

    if inspect(next.pose, rover, course) is some(fault) {
      ahead = Obstacle { fault, stance: next }
      continue
    }

    // Both poses are clear, but the way between them may not be.
    passage = sweep.passage(rover, course, here.pose, next.pose, next.swerve)
    if is_too_long(stances[peak..], next, passage, rover, course) {
      advance = halved(advance)
      continue
    }

    if passage is :scrapes(fault) {
      named = obstacle.to_name(Obstacle { fault, stance: next }, here, solver, rover, course)
      return Run { stances, ending: :blocked(named.fault, named.stance) }
    }

    prove follows(here, next, solver, step)
    stances.push(next)
    advance = min(advance * 2.0, step)
  }
}

// Returns whether an advance to a clear pose has to be tried again at half the length. `way` runs
// from the peak to the stance that the advance begins at.
fn is_too_long(
  way: [Stance],
  next: Stance,
  passage: Passage,
  rover: Design,
  course: Ground,
) -> Bool {
  length = way[way.size - 1].distance_to(next)

  // It comes too close to a fault to call. A shorter one will tell, unless it's straight already.
  if passage is :too_close and not (length < near_enough and next.swerve < touch_tolerance) {
    return true
  }

  // It ends the run. The finish is located as closely as a stop, so that no tilt beyond it counts.
  if (passage is :scrapes(_) or is_across(next.pose, course)) and not (length < resolution) {
    return true
  }

  // It begins a retreat, or could change the length of one.
  retreat.needed_precision(way, next, rover) is some(precision) and not (length < precision)
}

fn is_across(pose: Pose, course: Ground) -> Bool {
  pose.axles.all(axle => axle.x >= course.finish().x)
}

spec fn is_path(stances: [Stance], solver: Solver, step: F64) -> Bool {
  every i in 1..stances.size { follows(stances[i - 1], stances[i], solver, step) }
}

spec fn follows(from: Stance, to: Stance, solver: Solver, step: F64) -> Bool {
  0.0 < to.stride <= step and solver.advance(from, to.stride) is some(next) and identical(next, to)
}

// An advance that's too close to call is only made if it's very short and straight.
spec fn is_swept(from: Stance, to: Stance, rover: Design, course: Ground) -> Bool {
  match sweep.passage(rover, course, from.pose, to.pose, to.swerve) {
    :clear => true
    :too_close => from.distance_to(to) < 0.02 and to.swerve < 0.0001
    :scrapes(_) => false
  }
}

// This is a function for the sake of its claim. Written in place, the division keeps the prover
// from showing that no advance in `drive` is longer than the step.
fn halved(advance: F64) -> F64 {
  require 0.0 < advance <= 10.0
  claim result <= advance

  advance / 2.0
}
