// Chooses the stances that an animation needs. A viewer blends the chassis's position and each
// beam's angle between them, which keeps the beams rigid, but lets the wheels stray a little.
import ./design { Design }
import ./pose { Pose }
import ./solver { Stance }

// How many millimeters a blended axle, pivot or corner of the body may be from the solved one.
const max_stray = 0.25

// The first and last stances are always kept.
pub fn choose(rover: Design, stances: [Stance]) -> List<Stance> {
  var kept = List.filled(1, stances[0]), from = 0
  while from < stances.size - 1 {
    var to = from + 1, stride = 1
    while stride > 0 {
      if to + stride < stances.size and blends_well(rover, stances[from..to + stride + 1]) {
        to += stride
        stride *= 2
      } else {
        stride /= 2
      }
    }

    kept.push(stances[to])
    from = to
  }

  kept
}

// Returns the first and last stances, and one about every `spacing` mm, for things that move
// coarsely.
pub fn spaced(stances: [Stance], spacing: F64) -> List<Stance> {
  var kept = List.filled(1, stances[0])
  for stance in stances {
    if stance.rolled > kept[kept.size - 1].rolled + spacing { kept.push(stance) }
  }

  kept + [stances[stances.size - 1]]
}

// Returns whether blending the first and last stances comes close to all of those between.
fn blends_well(rover: Design, stances: [Stance]) -> Bool {
  (first, last) = (stances[0], stances[stances.size - 1])
  stances.all(stance => {
    share = (stance.rolled - first.rolled) / (last.rolled - first.rolled)
    is_close(rover, blend(rover, first.pose, last.pose, share), stance.pose)
  })
}

fn blend(rover: Design, from: Pose, to: Pose, share: F64) -> Pose {
  angles =
    List.filled_by(from.angles.size, i => from.angles[i] + (to.angles[i] - from.angles[i]) * share)
  Pose(rover, from.origin().toward(to.origin(), share), angles)
}

fn is_close(rover: Design, a: Pose, b: Pose) -> Bool {
  (every i, axle in a.axles { axle.distance_to(b.axles[i]) <= max_stray })
    and (every i, pivot in a.pivots { pivot.distance_to(b.pivots[i]) <= max_stray })
    and rover.body.all(p => a.on_body(rover, p).distance_to(b.on_body(rover, p)) <= max_stray)
}
