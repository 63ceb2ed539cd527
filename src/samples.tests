// Inputs that several modules' tests share.
import ./geometry { point }
import ./ground { Ground }

// Round numbers make the awkward cases common: walls, spikes with no width, repeated points, slots
// exactly as wide as a wheel, and two wheels that meet corners at the same moment.
pub table Across | mm: F64 {
  wall           | 0.0
  sliver         | 0.000001
  short          | 20.0
  radius         | 60.0
  diameter       | 120.0
  odd            | 173.3
  long           | 300.0
}

pub table Up | mm: F64 {
  level      | 0.0
  bump       | 20.0
  dip        | -20.0
  step       | 60.0
  drop       | -60.0
  odd        | 37.7
  cliff      | 130.0
  pit        | -130.0
}

pub fn ground_of(moves: [(Across, Up)]) -> Ground {
  var at = point(10.0, 0.0)
  var points = List.filled(1, point(0.0, 0.0)) + [at]
  for (across, up) in moves {
    at = at.plus(point(across.mm, up.mm))
    points.push(at)
  }

  Ground(points)
}
