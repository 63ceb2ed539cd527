// Makes a ground from a seed: boulders, craters and ledges, with gravel between them. They grow
// along the course, so that a better design gets further.
import random
import ./geometry { Point, point }
import ./ground { Ground }

pub type Length = Int where 1 <= it <= 1_000_000, "has to be between 1 and 1000000"
pub type RockSize = Int where 0 <= it <= 10_000, "has to be between 0 and 10000"

// Outlines of features, in units of their size. Each begins at 0,0.
const boulder = [(0.1, 0.5), (0.45, 0.9), (0.9, 1.0), (1.4, 0.85), (1.75, 0.4), (1.9, 0.0)]

const crater = [
  (0.7, 0.12),
  (1.2, 0.35),
  (1.5, 0.3),
  (1.9, -0.25),
  (2.5, -0.72),
  (3.2, -0.95),
  (3.9, -1.0),
  (4.6, -0.92),
  (5.3, -0.68),
  (5.9, -0.2),
  (6.3, 0.32),
  (6.6, 0.35),
  (7.1, 0.12),
  (7.8, 0.0),
]

table Feature {
  boulder
  crater
  ledge
}

pub fn generate(seed: Int, length: Length, rocks: RockSize) -> Ground {
  var rng = random.new(seed), points = List.filled(1, point(0.0, 0.0)), deck = List<Feature>()
  end = F64(length)
  loop {
    // Dealing from a deck keeps one kind of feature from taking over a short course.
    if deck.is_empty() {
      deck = [:boulder, :boulder, :crater, :ledge]
      rng.shuffle(edit deck)
    }

    feature = deck.pop() else panic("the deck was just filled")
    here = points[points.size - 1]
    size = F64(rocks) * (0.35 + 0.65 * here.x / end) * between(edit rng, 0.8, 1.0)
    stretch = gravel(edit rng, here, size)
    foot = stretch[stretch.size - 1]
    added = stretch + outline(edit rng, feature, foot).map(p => foot.plus(p.scaled(size)))
    if added[added.size - 1].x >= end {
      points.extend(stretch.filter(p => p.x < end).map(rounded))
      points.push(point(end, here.y))
      return Ground(points)
    }

    points.extend(added.map(rounded))
  }
}

fn between(edit rng: random.Rng, low: F64, high: F64) -> F64 { low + (high - low) * rng.float() }

fn rounded(p: Point) -> Point { point(p.x.round_to(1), p.y.round_to(1)) }

fn gravel(edit rng: random.Rng, from: Point, size: F64) -> List<Point> {
  var points = List<Point>(), x = from.x
  for _ in 0..rng.between(5, 9) {
    x += between(edit rng, 40.0, 90.0)
    points.push(point(x, from.y + size * between(edit rng, -0.06, 0.06)))
  }

  points
}

fn outline(edit rng: random.Rng, feature: Feature, foot: Point) -> List<Point> {
  match feature {
    :boulder => roughened(edit rng, boulder)
    :crater => roughened(edit rng, crater)
    // A ledge leads back toward the starting height, so that the course doesn't wander off.
    :ledge => [point(0.0, if foot.y > 0.0 { -0.8 } else { 0.8 })]
  }
}

fn roughened(edit rng: random.Rng, shape: [(F64, F64)]) -> List<Point> {
  width = between(edit rng, 0.8, 1.3)
  shape.map(((x, y)) => point(x * width, y * between(edit rng, 0.82, 1.0)))
}
