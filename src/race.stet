// Drives every design over the same ground, and ranks them.
import ./design { Design }
import ./drive { Ending, Run, Step }
import ./ground { Ground }
import ./ranking { Score, Scored, beats, best_first }
import ./solver { Stance }

// The result of one run. It leaves out the poses, which take too much memory to keep for hundreds.
pub data Outcome {
  rover: Design,
  ending: Ending,
  score: Score,
  clearance: F64,  // the least room that there was under the body, in mm
}

pub Outcome is Scored {
  fn ranked_by(self) -> Score { @score }
}

pub fn Outcome.is_finished(self) -> Bool { @ending is :finished }

// An outcome with the poses that led to it, for the picture.
pub data Entry { outcome: Outcome, stances: List<Stance> }

pub Entry is Scored {
  fn ranked_by(self) -> Score { @outcome.score }
}

pub fn Entry.last(self) -> Stance { @stances[@stances.size - 1] }

// The entries go from best to worst. Equal ones are in the order that they were given.
pub data Race { course: Ground, entries: List<Entry> }

pub fn race(rovers: [Design], course: Ground, step: Step) -> Race {
  // Every design is entered, and its run is the one that it would have alone, on the given ground.
  claim identical(result.course, course) and result.entries.size == rovers.size
  claim every rover in rovers {
    any entry in result.entries { identical(entry.outcome.rover, rover) }
  }

  claim every entry in result.entries {
    run = drive.drive(entry.outcome.rover, course, step)
    identical(entry.stances, run.stances)
      and identical(entry.outcome.ending, run.ending)
      and entry.outcome.score == score(run, course)
  }

  claim every entry in result.entries {
    identical(entry.outcome, alone(entry.outcome.rover, course, step))
  }

  claim every entry in result.entries {
    any rover in rovers { identical(entry.outcome.rover, rover) }
  }

  claim every i in 0..result.entries.size {
    every j in i + 1..result.entries.size {
      not beats(result.entries[j].outcome.score, result.entries[i].outcome.score)
    }
  }

  Race { course, entries: best_first(rovers.map(rover => enter(rover, course, step))) }
}

pub fn alone(rover: Design, course: Ground, step: Step) -> Outcome {
  spec run = drive.drive(rover, course, step)
  claim identical(result.rover, rover) and identical(result.ending, run.ending)
  claim result.score == score(run, course)

  enter(rover, course, step).outcome
}

fn enter(rover: Design, course: Ground, step: Step) -> Entry {
  run = drive.drive(rover, course, step)
  clearance = least_clearance(rover, run, course)
  outcome = Outcome { rover, ending: run.ending, score: score(run, course), clearance }
  Entry { outcome, stances: take run.stances }
}

fn least_clearance(rover: Design, run: Run, course: Ground) -> F64 {
  // A belly that runs into a wall had room straight below it until then.
  if run.ending is :blocked(:belly_scrape(_), _) { return 0.0 }

  var least = F64.infinity(), before = run.stances[0].pose.corners(rover)
  for stance in run.stances {
    corners = stance.pose.corners(rover)
    for i, corner in corners {
      least = min(least, course.clearance(corner, corners[(i + 1) % corners.size]).height)

      // A corner is lowest as it passes over a rock's tip, which is seldom at a pose.
      least = min(least, course.clearance(before[i], corner).height)
    }

    before = corners
  }

  // A body that only touches the ground can measure as in it, by a hair or by a wall's height.
  max(least, 0.0)
}

fn score(run: Run, course: Ground) -> Score {
  claim result.finishes == if run.ending is :finished { 1 } else { 0 }

  Score {
    distance: rounded(min(furthest_x(run, course.start().x), course.finish().x) - course.start().x),
    finishes: if run.ending is :finished { 1 } else { 0 },
    tilt: rounded(greatest_tilt(run).to_degrees() * 10.0),
  }
}

fn furthest_x(run: Run, start: F64) -> F64 {
  claim not (result < start)
  claim every stance in run.stances {
    every axle in stance.pose.axles { not (axle.x > result) }
  }

  claim identical(result, start) or any stance in run.stances {
    any axle in stance.pose.axles { axle.x == result }
  }

  var furthest = start
  for stance in run.stances {
    for axle in stance.pose.axles {
      if axle.x > furthest { furthest = axle.x }
    }
  }

  furthest
}

fn greatest_tilt(run: Run) -> F64 {
  claim every stance in run.stances { not (stance.pose.tilt().abs() > result) }
  claim result == 0.0 or any stance in run.stances { stance.pose.tilt().abs() == result }

  var greatest = 0.0
  for stance in run.stances {
    if stance.pose.tilt().abs() > greatest { greatest = stance.pose.tilt().abs() }
  }

  greatest
}

fn rounded(amount: F64) -> Size {
  amount.round().to_int(0, 1 << 56) else panic("distances and tilts are finite")
}
