// Checks what a rover passes through on its way from one pose to the next.
//
// Each corner and pivot moves in nearly a straight line, and each joint turns nearly steadily. This
// estimates generously how far they could stray from that, and clears an advance only if there's so
// much room to spare. The estimate shrinks with the advance, and is nothing on straight ground.
import ./design { Design }
import ./geometry { Point }
import ./ground { Ground, touch_tolerance }
import ./pose { Edge, Fault, Pose, joint_tolerance }

// A wheel that leaves a straight line also pulls the others along theirs, and more so on a slope.
const swerve_margin = 4.0

// `scrapes` goes by straight lines, so it's only to be believed of a very short advance.
pub type Passage = clear | too_close | scrapes(Fault)

// Neither pose may have a fault. `swerve` is the furthest that an axle left a straight line.
pub fn passage(rover: Design, course: Ground, before: Pose, after: Pose, swerve: F64) -> Passage {
  claim if result is :scrapes(fault) {
    any i, end in after.edges(rover) { runs_into(before.edges(rover)[i], end, course, fault) }
  }

  plays = beam_plays(rover, before, after, swerve)
  var is_tight = rover.joints.any(joint => {
    swing = (plays[joint.beam].swing() + plays[joint.parent].swing()).to_degrees()
    (first, last) = (before.bend(joint), after.bend(joint))
    min(min(first, last) + joint.down, joint.up - max(first, last)) + joint_tolerance < swing
  })

  // While any beam turns, it can drag the whole of another one back and forth.
  drag = max(plays[rover.chassis()].strays[0], plays[rover.chassis()].strays[1])
  starts = before.edges(rover)
  for i, end in after.edges(rover) {
    start = starts[i]
    play = plays[end.beam else rover.chassis()]
    margin = max(play.stray(end.from), play.stray(end.to)) + drag - touch_tolerance

    // Nearly every edge is too far from the ground to need a closer look.
    move = max(start.from.distance_to(end.from), start.to.distance_to(end.to))
    if not course.is_within(move + margin + 2.0 * touch_tolerance, end.from, end.to) { continue }

    // The edge's two places and its ends' paths enclose what it sweeps.
    paths = [(start.from, end.from), (start.to, end.to)]
    for (from, to) in paths {
      if course.scrape(from, to) is some(at) { return :scrapes(end.scraped_at(at)) }
    }

    outline = [(start.from, start.to), (end.from, end.to), paths[0], paths[1]]
    if outline.any(((from, to)) => course.is_within(margin, from, to)) { is_tight = true }
  }

  if is_tight { :too_close } else { :clear }
}

// One end of the edge has the fault on the straight line between its two places.
spec fn runs_into(start: Edge, end: Edge, course: Ground, fault: Fault) -> Bool {
  (course.scrape(start.from, end.from) is some(at) and identical(fault, end.scraped_at(at)))
    or (course.scrape(start.to, end.to) is some(at) and identical(fault, end.scraped_at(at)))
}

// Where a beam's two ends are, and how many millimeters each may stray from a steady advance.
type Play { ends: [Point; 2], strays: [F64; 2] }

fn beam_plays(rover: Design, before: Pose, after: Pose, swerve: F64) -> List<Play> {
  var fastest = 0.0
  for i, axle in after.axles { fastest = max(fastest, axle.distance_to(before.axles[i])) }

  var plays = List<Play>()
  for i, beam in rover.beams {
    [a, b] = beam.ends
    ends = [after.position(a), after.position(b)]

    // While the beam turns, either end may get ahead of the other by up to the whole turn. A beam
    // that has hardly moved may have gone out and back, so its turn is scaled to the fastest wheel.
    turn = (after.angles[i] - before.angles[i]).abs() * ends[0].distance_to(ends[1])
    move = max(ends[0].distance_to(before.position(a)), ends[1].distance_to(before.position(b)))
    lead = turn * max(fastest / max(move, 1e-9), 1.0)
    var strays = [lead, lead]
    for side, end in beam.ends {
      strays[side] += match end {
        :wheel(_) => swerve_margin * swerve
        :beam(child) => plays[child].stray(after.pivots[child])
      }
    }

    plays.push(Play { ends, strays })
  }

  plays
}

// Returns how many radians the beam's angle may stray.
fn Play.swing(self) -> F64 { (@strays[0] + @strays[1]) / @ends[0].distance_to(@ends[1]) }

// Returns how far a point that's fixed to the beam may stray. Each end levers it about the other.
fn Play.stray(self, at: Point) -> F64 {
  (@strays[0] * at.distance_to(@ends[1]) + @strays[1] * at.distance_to(@ends[0]))
    / @ends[0].distance_to(@ends[1])
}
