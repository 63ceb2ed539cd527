// Inputs that several modules' tests share.
import ./design { Design }
import ./geometry { point }
import ./ground { Ground }
import ./lineup

// Round numbers make the awkward cases common: walls, spikes with no width, repeated points, slots
// exactly as wide as a wheel, and two wheels that meet corners at the same moment.
pub table Across | mm: F64 {
  wall           | 0.0
  sliver         | 0.000001
  short          | 20.0
  radius         | 60.0
  diameter       | 120.0
  odd            | 173.3
  long           | 300.0
}

pub table Up | mm: F64 {
  level      | 0.0
  bump       | 20.0
  dip        | -20.0
  step       | 60.0
  drop       | -60.0
  odd        | 37.7
  cliff      | 130.0
  pit        | -130.0
}

pub fn ground_of(moves: [(Across, Up)]) -> Ground {
  var at = point(10.0, 0.0)
  var points = List.filled(1, point(0.0, 0.0)) + [at]
  for (across, up) in moves {
    at = at.plus(point(across.mm, up.mm))
    points.push(at)
  }

  Ground(points)
}

// Returns the rover of a file that has just one.
pub fn rover_of(drawing: Str) -> Design {
  [rover] = lineup.read(drawing).rovers else panic("there should be one rover")
  rover
}

pub const club: Str = embed "../examples/club.rovers"
pub const yard: Str = embed "../examples/yard.ground"

pub fn club_rovers() -> List<Design> { lineup.read(club).rovers }

pub fn club_rover(name: Str) -> Design {
  club_rovers().first_where(rover => rover.name == name) else panic("the club has no {name}")
}

// The club's designs. Each ends with a line feed, so that more can follow, and the first three have
// seven lines.
pub const long_bogie = """
  design Long bogie
  body -190,215 190,215 230,255 230,315 -230,315 -230,255
  wheel rear at -330 radius 62
  wheel middle at -10 radius 62
  wheel front at 330 radius 62
  beam bogie at 160,190 joins middle front travel 45
  chassis rocker at -20,250 joins rear bogie

  """

pub const stiff_bogie = """
  design Stiff bogie
  body -190,215 190,215 230,255 230,315 -230,315 -230,255
  wheel rear at -330 radius 62
  wheel middle at 130 radius 62
  wheel front at 330 radius 62
  beam bogie at 230,160 joins middle front travel 30
  chassis rocker at 20,250 joins rear bogie

  """

pub const low_rider = """
  design Low rider
  body -190,115 190,115 230,155 230,215 -230,215 -230,155
  wheel rear at -330 radius 62
  wheel middle at -10 radius 62
  wheel front at 330 radius 62
  beam bogie at 160,130 joins middle front travel 45
  chassis rocker at -20,160 joins rear bogie

  """

pub const twin_bogies = """
  design Twin bogies
  body -190,215 190,215 230,255 230,315 -230,315 -230,255
  wheel first at -390 radius 55
  wheel second at -120 radius 55
  wheel third at 120 radius 55
  wheel fourth at 390 radius 55
  beam rear at -255,175 joins first second travel 55
  beam front at 255,175 joins third fourth travel 55
  chassis rocker at 0,250 joins rear front

  """

pub const buggy = """
  design Buggy
    body -20,400 20,400 0,450
    wheel rear at -200 radius 80
    wheel front at 200 radius 80
    chassis frame at 0,400 joins rear front
  """

// Two wheels on one rigid beam, 400 mm apart, with a belly 100 mm above the ground.
pub fn cart() -> Design {
  rover_of("""
    design Cart
      body -120,100 120,100 120,160 -120,160
      wheel rear at -200 radius 50
      wheel front at 200 radius 50
      chassis frame at 0,140 joins rear front
    """)
}

// The cart with a belly 40 mm above the ground, which reaches from x = -140 to `nose`.
pub fn low_cart(nose: F64 = 140.0) -> Design {
  Design { ..cart(), body: [point(-140.0, 40.0), point(nose, 40.0), point(0.0, 160.0)] }
}

// A rocker and a straight bogie, 200 mm long, that can tip 10 degrees down and 30 up.
pub fn rocker_bogie() -> Design {
  rover_of("""
    design Rocker-bogie
      body -120,250 120,250 120,320 -120,320
      wheel rear at -300 radius 50
      wheel middle at 100 radius 50
      wheel front at 300 radius 50
      beam bogie at 200,50 joins middle front travel 10 30
      chassis rocker at 0,280 joins rear bogie
    """)
}

// A cart so tall that it seldom scrapes.
pub const stilts_drawing = """
  design Stilts
  body -20,900 20,900 0,950
  wheel rear at -200 radius 50
  wheel front at 200 radius 50
  chassis frame at 0,900 joins rear front
  """

pub fn stilts() -> Design { rover_of(stilts_drawing) }

// Stilts jams here. Its rear wheel meets the first wall as its front one drops down the second.
pub const jam = "0,0 0,170 295,170 295,-300 900,-300"

// A rover with two to five wheels, whose beams can make any tree.
pub data Sketch { hull: Hull, rear: Tire, links: List<Link> } where 1 <= links.size <= 4

// Adds a wheel at the front, and a beam that joins two neighboring parts, which `pick` chooses.
pub data Link { tire: Tire, pick: u8, is_flipped: Bool, pivot: Pivot, travel: Travel }

pub table Tire | radius: Int | gap: Int {
  usual        | 60          | 240
  small        | 25          | 120
  far          | 50          | 346
}

pub table Pivot | height: Int | share: F64 {
  usual         | 190         | 0.5
  low           | 70          | 0.5
  tall          | 300         | 0.3
}

pub table Travel | degrees: Str {
  free           | "180"
  usual          | "45"
  uneven         | "10 30"
  one_way        | "0 60"
}

pub table Hull | outline: Str {
  high         | "-20,900 20,900 0,950"
  slab         | "120,100 120,160 -120,160 -120,100"
  keel         | "-10,160 0,40 10,160"
}

pub fn design_of(sketch: Sketch) -> Design { rover_of(drawing_of(sketch)) }

pub fn drawing_of(sketch: Sketch) -> Text {
  var x = -sketch.links.sum(link => link.tire.gap) / 2
  var text = "design Sketch\nbody {sketch.hull.outline}\nwheel w at {x} radius {sketch.rear.radius}"
  var loose = List<(Text, F64)>()
  loose.push(("w", F64(x)))
  for i, link in sketch.links {
    x += link.tire.gap
    text.add("\nwheel w{i} at {x} radius {link.tire.radius}")
    loose.push(("w{i}", F64(x)))
  }

  for i, link in sketch.links {
    at = Int(link.pick) % (loose.size - 1)
    (front, front_x) = loose.remove(at + 1)
    (rear, rear_x) = loose[at]
    pivot_x = rear_x + (front_x - rear_x) * link.pivot.share
    ends = if link.is_flipped { "{front} {rear}" } else { "{rear} {front}" }
    beam = "b{i} at {pivot_x},{link.pivot.height} joins {ends}"
    text.add(
      if loose.size == 1 {
        "\nchassis {beam}"
      } else {
        "\nbeam {beam} travel {link.travel.degrees}"
      }
    )
    loose[at] = ("b{i}", pivot_x)
  }

  text
}

// The front bogie hangs from another bogie, and can tip 10 degrees down and 30 up from it.
pub fn nested_bogies() -> Design {
  rover_of("""
    design Nested bogies
      body -120,330 120,330 120,400 -120,400
      wheel first at -450 radius 50
      wheel second at -100 radius 50
      wheel third at 200 radius 50
      wheel fourth at 400 radius 50
      beam inner at 300,150 joins third fourth travel 10 30
      beam outer at 150,250 joins second inner travel 60
      chassis rocker at 0,350 joins first outer
    """)
}

pub type Moves = List<(Across, Up)> where it.size <= 12

// A cart whose body is only a keel, with its tip 100 mm above the ground.
pub fn keel(half_width: F64) -> Design {
  rover_of("""
    design Keel
      body {-half_width},160 0,100 {half_width},160
      wheel rear at -200 radius 50
      wheel front at 200 radius 50
      chassis frame at 0,300 joins rear front
    """)
}

// Two wheels under a tall frame, whose arms are steep enough to clear most edges.
pub fn tall_cart(wheelbase: F64, radius: F64) -> Design {
  rover_of("""
    design Tall cart
      body -10,400 10,400 0,410
      wheel rear at {-wheelbase / 2.0} radius {radius}
      wheel front at {wheelbase / 2.0} radius {radius}
      chassis frame at 0,400 joins rear front
    """)
}

// Returns a ground of level stretches, from x = `start` to `end`. Each wall is an x, and the height
// of the ground after it.
pub fn walled(start: F64, walls: [(F64, F64)], end: F64) -> Ground {
  var points = List.filled(1, point(start, 0.0)), height = 0.0
  for (x, next) in walls {
    points.extend([point(x, height), point(x, next)])
    height = next
  }

  Ground(points + [point(end, height)])
}

pub fn trench(width: F64, depth: F64, far_wall: F64) -> Ground {
  walled(0.0, [(100.0, -depth), (100.0 + width, far_wall - depth)], 900.0)
}
