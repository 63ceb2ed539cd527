// The path that a wheel's axle follows over the ground. It runs beside slopes, straight up and down
// walls, swings around corners, and bridges holes that the wheel doesn't fit into.
//
// A place on the track is given by how far the axle has traveled along it, and not by x, which
// stands still while a wheel climbs a step.
import ./geometry { Point, point }
import ./ground { Ground }

// A hole has to be this much wider than a wheel to let it in. Otherwise rounding would decide what
// happens at a trench that's drawn exactly as wide as the wheel.
const hairline = 1e-6

pub type Track { radius: F64, pieces: List<Piece> }

type Piece { start: F64, shape: Shape }

// An arc runs clockwise, and begins at the offset `from` from the corner that it goes around.
type Shape = line(from: Point, heading: Point) | arc(corner: Point, from: Point)

// Where the axle is, and the unit vector along which it's moving.
pub data Place { axle: Point, heading: Point }

pub fn Track.new(ground: Ground, radius: F64) -> Track {
  var track = Track { radius, pieces: [] }, end = End { travel: 0.0, axle: none }
  for span in supporting_spans(faces(ground, radius), radius) {
    if span.right - (end.axle?.x else span.left) > hairline { track.roll_over(span, edit end) }
  }

  track
}

// The first and last pieces are level, and go on forever.
fn Track.piece_at(self, travel: F64) -> Int {
  max(@pieces.partition_point(piece => piece.start <= travel) - 1, 0)
}

// Returns whether one piece gives way to another between two travels, in either order.
pub fn Track.has_corner(self, from: F64, to: F64) -> Bool { @piece_at(from) != @piece_at(to) }

pub fn Track.place(self, travel: F64) -> Place {
  piece = @pieces[@piece_at(travel)]
  along = travel - piece.start
  match piece.shape {
    :line(from, heading) => Place { axle: from.plus(heading.scaled(along)), heading }
    :arc(corner, from) => {
      spoke = from.turned(-along / @radius)
      Place { axle: corner.plus(spoke), heading: spoke.quarter_turned().scaled(-1.0 / @radius) }
    }
  }
}

// Returns the travel at which the axle is at x, on the level ground before the start.
pub fn Track.travel_before_start(self, x: F64) -> F64 { x - @place(0.0).axle.x }

// A straight stretch of ground. A vertical one is kept as just its top, where a wheel can rest.
type Face { from: Point, to: Point }

fn corner_face(corner: Point) -> Face { Face { from: corner, to: corner } }

fn faces(ground: Ground, radius: F64) -> List<Face> {
  level = point(2.0 * radius, 0.0)
  points = [ground.start().minus(level)] + ground.points + [ground.finish().plus(level)]
  List.filled_by(points.size - 1, i => {
    (from, to) = (points[i], points[i + 1])
    top = if from.y > to.y { from } else { to }
    if to.x - from.x > 1e-9 { Face { from, to } } else { corner_face(top) }
  })
}

// Returns the offset from the face to the axle of a wheel that rolls on it.
fn Face.lift(self, radius: F64) -> Point {
  along = @to.minus(@from)
  if along.x == 0.0 { return point(0.0, radius) }
  along.quarter_turned().scaled(radius / along.length())
}

// Returns the axle of a wheel that's lowered onto this face alone, at an x within its reach.
fn Face.axle_at(self, x: F64, radius: F64) -> Point {
  lift = @lift(radius)
  touch = x - lift.x
  if @from.x < touch < @to.x {
    return point(x, @from.toward(@to, (touch - @from.x) / (@to.x - @from.x)).y + lift.y)
  }

  corner = if touch <= @from.x { @from } else { @to }
  aside = x - corner.x
  point(x, corner.y + max(radius * radius - aside * aside, 0.0).sqrt())
}

// The face that carries the wheel while the axle's x is between `left` and `right`.
type Span { face: Face, left: F64, right: F64 }

// Once a later face holds the wheel higher than an earlier one does, it does so from there on. So
// the faces that ever carry the wheel can be found in one pass, like a convex hull.
fn supporting_spans(all: [Face], radius: F64) -> List<Span> {
  var spans = List<Span>()
  for face in all {
    var left = face.from.x
    while spans.pop() is some(last) {
      (before, after) = handover(last.face, face, radius)
      if before >= last.left {
        spans.push(Span { ..last, right: before })
        left = after
        break
      }
    }

    spans.push(Span { face, left, right: face.to.x })
  }

  spans
}

// Returns the axle's x just before and just after the later face takes the wheel from the earlier
// one. Both are needed, since on a steep face the last bit of x makes a difference in height.
fn handover(earlier: Face, later: Face, radius: F64) -> (F64, F64) {
  var before = later.from.x - radius, after = earlier.to.x + radius
  if before >= after { return (after, before) }
  for _ in 0..64 {
    middle = (before + after) / 2.0
    is_taken = later.axle_at(middle, radius).y >= earlier.axle_at(middle, radius).y
    if is_taken { after = middle } else { before = middle }
  }

  (before, after)
}

// The end of a track that's being built.
type End { travel: F64, axle: Point? }

// Adds a span's track: around the face's first corner, along it, and around its last corner,
// leaving out whichever of those the span doesn't reach.
fn Track.roll_over(edit self, span: Span, edit end: End) {
  Span { face, left, right } = span
  shift = face.lift(@radius).x
  edges = [
    left,
    (face.from.x + shift).clamp(left, right),
    (face.to.x + shift).clamp(left, right),
    right,
  ]
  for i, part in [corner_face(face.from), face, corner_face(face.to)] {
    if edges[i] == edges[i + 1] { continue }
    (from, to) = (part.axle_at(edges[i], @radius), part.axle_at(edges[i + 1], @radius))

    // Where the wheel's height jumps, it's rolling on a wall.
    if end.axle is some(previous) { @add(previous, from, none, edit end) }
    @add(from, to, if part.from == part.to { part.from } else { none }, edit end)
  }
}

// Adds a straight piece, or an arc if there's a corner to go around.
fn Track.add(edit self, from: Point, to: Point, around: Point?, edit end: End) {
  end.axle = to
  chord = from.distance_to(to)
  if chord < 1e-9 { return }
  if around is some(corner) {
    spoke = from.minus(corner)
    @pieces.push(Piece { start: end.travel, shape: :arc(corner, spoke) })
    end.travel += spoke.angle_to(to.minus(corner)).abs() * @radius
  } else {
    heading = to.minus(from).scaled(1.0 / chord)
    @pieces.push(Piece { start: end.travel, shape: :line(from, heading) })
    end.travel += chord
  }
}
