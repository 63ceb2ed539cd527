// A second way to find a rover's path of poses, to check when the solver gives up.
//
// It uses no Newton's method and no leader. A beam's ends each have a path, and a pair of places on
// those is either too close together or too far apart. The beam's own path is the border between
// those two kinds of pair, which this follows from square to square of a grid.
import ./design { Design, Part }
import ./geometry { Point }
import ./ground { Ground }
import ./track { Track }

// A place of an axle or a pivot. The rest is about the wheels below it: their total travel, the
// total that they've rolled either way, and the x of the last one.
type Sample { at: Point, gained: F64, rolled: F64, rearmost: F64 }

// Returns the furthest that the average wheel rolls without gaining ground on the way across, which
// is infinite if the path never gets there. `grain` is the size of the grid, in millimeters.
pub fn longest_retreat(rover: Design, course: Ground, grain: F64) -> F64 {
  path = path_of(:beam(rover.chassis()), rover, course, grain)
  var best = path[0], longest = 0.0
  for sample in path {
    if sample.rearmost >= course.finish().x { return longest / F64(rover.wheels.size) }
    if sample.gained > best.gained + 1e-6 { best = sample }
    longest = max(longest, sample.rolled - best.rolled)
  }

  F64.infinity()
}

fn path_of(part: Part, rover: Design, course: Ground, grain: F64) -> List<Sample> {
  match part {
    :wheel(i) => wheel_path(i, rover, course, grain)
    :beam(i) => {
      [rear, front] = rover.beams[i].ends.sorted_by(end => rover.position(end).x) else panic("two")
      span = rover.position(front).minus(rover.position(rear))
      arm = rover.beams[i].pivot.minus(rover.position(rear))
      beam_path(
        path_of(rear, rover, course, grain),
        path_of(front, rover, course, grain),
        span,
        arm,
      )
    }
  }
}

// The path begins and ends a rover's length from the course.
fn wheel_path(index: Int, rover: Design, course: Ground, grain: F64) -> List<Sample> {
  (wheel, (low, high)) = (rover.wheels[index], rover.bounds())
  rail = Track(course, wheel.radius)
  var travel = rail.travel_before_start(course.start().x + wheel.axle.x - 2.0 * high.x + low.x)
  var path = List<Sample>()
  loop {
    at = rail.place(travel).axle
    if at.x > course.finish().x + 2.0 * (high.x - low.x) { return path }
    path.push(Sample { at, gained: travel, rolled: travel, rearmost: at.x })
    travel += grain
  }
}

fn beam_path(rear: [Sample], front: [Sample], span: Point, arm: Point) -> List<Sample> {
  // These are neighbors on the grid, with the border between them.
  var near = (0, 0), far = (0, 1)
  while excess(rear, front, near, span) >= 0.0 { near.0 += 1 }
  far.0 = near.0
  while excess(rear, front, far, span) < 0.0 { (near, far) = (far, (far.0, far.1 + 1)) }

  var path = List<Sample>(), before = (rear[near.0], front[near.1]), rolled = 0.0
  loop {
    (short, long) = (excess(rear, front, near, span), excess(rear, front, far, span))
    share = short / (short - long)
    (a, b) = (rear[near.0].toward(rear[far.0], share), front[near.1].toward(front[far.1], share))
    rolled += (a.rolled - before.0.rolled).abs() + (b.rolled - before.1.rolled).abs()
    before = (a, b)
    at = a.at.plus(arm.turned(span.angle_to(b.at.minus(a.at))))
    path.push(Sample {
      at,
      gained: a.gained + b.gained,
      rolled,
      rearmost: min(a.rearmost, b.rearmost),
    })

    // The border leaves the square ahead by one of its other three sides.
    (i, j) = (far.1 - near.1, near.0 - far.0)
    ahead = [(near.0 + i, near.1 + j), (far.0 + i, far.1 + j)]
    if not ahead.all(pair => 0 <= pair.0 < rear.size and 0 <= pair.1 < front.size) { return path }
    if excess(rear, front, ahead[0], span) >= 0.0 {
      far = ahead[0]
    } else if excess(rear, front, ahead[1], span) < 0.0 {
      near = ahead[1]
    } else {
      (near, far) = (ahead[0], ahead[1])
    }
  }
}

// Returns how much further apart a pair of places is than the beam's ends are.
fn excess(rear: [Sample], front: [Sample], pair: (Int, Int), span: Point) -> F64 {
  rear[pair.0].at.distance_to(front[pair.1].at) - span.length()
}

fn Sample.toward(self, other: Sample, share: F64) -> Sample {
  Sample {
    at: @at.toward(other.at, share),
    gained: @gained + (other.gained - @gained) * share,
    rolled: @rolled + (other.rolled - @rolled) * share,
    rearmost: @rearmost + (other.rearmost - @rearmost) * share,
  }
}
