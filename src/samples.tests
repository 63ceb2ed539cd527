// Inputs that several modules' tests share.
import ./design { Design }
import ./design_file
import ./geometry { point }
import ./ground { Ground }

// Round numbers make the awkward cases common: walls, spikes with no width, repeated points, slots
// exactly as wide as a wheel, and two wheels that meet corners at the same moment.
pub table Across | mm: F64 {
  wall           | 0.0
  sliver         | 0.000001
  short          | 20.0
  radius         | 60.0
  diameter       | 120.0
  odd            | 173.3
  long           | 300.0
}

pub table Up | mm: F64 {
  level      | 0.0
  bump       | 20.0
  dip        | -20.0
  step       | 60.0
  drop       | -60.0
  odd        | 37.7
  cliff      | 130.0
  pit        | -130.0
}

pub fn ground_of(moves: [(Across, Up)]) -> Ground {
  var at = point(10.0, 0.0)
  var points = List.filled(1, point(0.0, 0.0)) + [at]
  for (across, up) in moves {
    at = at.plus(point(across.mm, up.mm))
    points.push(at)
  }

  Ground(points)
}

pub const club: Str = embed "../examples/club.rovers"

// Two wheels on one rigid beam, 400 mm apart, with a belly 100 mm above the ground.
pub fn cart() -> Design {
  design_file.parse("""
    design Cart
      body -120,100 120,100 120,160 -120,160
      wheel rear at -200 radius 50
      wheel front at 200 radius 50
      chassis frame at 0,140 joins rear front
    """)[0]
}

// A rocker and a straight bogie, 200 mm long, that can tip 10 degrees down and 30 up.
pub fn rocker_bogie() -> Design {
  design_file.parse("""
    design Rocker-bogie
      body -120,250 120,250 120,320 -120,320
      wheel rear at -300 radius 50
      wheel middle at 100 radius 50
      wheel front at 300 radius 50
      beam bogie at 200,50 joins middle front travel 10 30
      chassis rocker at 0,280 joins rear bogie
    """)[0]
}

// A cart so tall that it seldom scrapes.
pub fn stilts() -> Design {
  design_file.parse("""
    design Stilts
      body -20,900 20,900 0,950
      wheel rear at -200 radius 50
      wheel front at 200 radius 50
      chassis frame at 0,900 joins rear front
    """)[0]
}
