// Follows a rover's path of poses, and chooses what to try for each advance.
//
// With every wheel on the ground, a rover has just one way left to move, so its poses form a path.
// The solver follows that by moving one wheel, the leader, and having newton.stet solve for the
// rest. The leader has to change along the way, since any wheel may stand still or slip back while
// another climbs a wall.
//
// At an exact fit, parting.stet leaves paths that only come close where one would have forked. The
// solver takes care not to hop from its own to another.
import ./design { Design }
import ./forks { Pulls, beam_pulls }
import ./geometry { Point, point }
import ./ground { Ground }
import ./newton
import ./parting { parted_track }
import ./pose { Pose }
import ./track { Place, Track }

pub const resolution = 0.001  // mm of advance, within which a stop is located
pub const pinpoint = 1e-6     // mm of advance, within which two things at once are told apart

const precision = 1e-7  // mm between an axle and its track
const max_creeps = 100  // tries for each wheel at the parts of one advance, for a few close corners
const run_up = 10.0     // mm from a rover's nose to the start line

// How many millimeters an axle may stray from a straight line in one advance. This makes advances
// short at corners, where a joint is at its furthest or the belly at its lowest.
const max_swerve = 0.05

// No wheel moves more than this many times as far as the leader.
pub const max_overrun = 4.0

// A wheel's speed changes suddenly if it does so by more than this share of the fastest one's.
const max_jolt = 0.25

// Speeds that add up to less than this share of the leader's cancel out, but for rounding.
const standstill = 1e-6

pub data Stance {
  pose: Pose,
  travels: List<F64>,  // how far each axle is along its track
  speeds: List<F64>,   // how fast each is moving along it, as a share of the fastest
  rolled: F64,         // how far the average wheel has turned since the start, in either direction
  stride: F64,         // the length of the advance that led here
  swerve: F64,         // the furthest that an axle can have left a straight line on its way here
  pulls: List<Pulls>,  // one for each beam
}

// Returns whether the average wheel is moving forward at this very pose.
pub fn Stance.is_gaining(self) -> Bool { @speeds.sum() > standstill }

// Returns whether any wheel turns back between two stances.
pub fn Stance.reverses_by(self, other: Stance) -> Bool {
  any i, speed in @speeds { speed * other.speeds[i] < -standstill * standstill }
}

pub fn Stance.mean_travel(self) -> F64 { @travels.sum() / F64(@travels.size) }

// Returns how many millimeters rounding may put an axle off by. It grows with the coordinates, and
// a long arm levers it.
fn Stance.rounding(self) -> F64 { 1e-13 * (@pose.origin().length() + @rolled + 1e4) }

// Returns the furthest that any wheel has to move between two stances.
pub fn Stance.distance_to(self, other: Stance) -> F64 {
  var furthest = 0.0
  for i, travel in @travels { furthest = max(furthest, (travel - other.travels[i]).abs()) }
  furthest
}

// The sign of the equations' determinant tells the way on from the way back, even around a sharp
// corner. `onward` is that sign when the leader rolls forward on the way on.
pub type Solver { rover: Design, tracks: List<Track>, onward: F64 }

pub fn Solver.new(rover: Design, course: Ground) -> Solver {
  level = rover.wheels.map(wheel => Place { axle: wheel.axle, heading: point(1.0, 0.0) })
  Solver {
    rover,
    tracks: rover.wheels.map(wheel => parted_track(rover, wheel, course)),
    onward: newton.tangent(rover, level, 0)?.determinant_sign else 0.0,
  }
}

// Returns the rover as it was drawn, on the level ground just before the start line.
pub fn Solver.start(self, line: Point) -> Stance {
  shift = point(line.x - run_up - @rover.bounds().1.x, line.y)
  origin = @rover.beams[@rover.chassis()].pivot.plus(shift)
  pose = Pose(@rover, origin, List.filled(@rover.beams.size, 0.0))
  travels = List.filled_by(@tracks.size, i => @tracks[i].travel_before_start(pose.axles[i].x))
  Stance {
    pose,
    travels,
    speeds: List.filled(travels.size, 1.0),
    rolled: 0.0,
    stride: 0.0,
    swerve: 0.0,
    pulls: beam_pulls(@rover, pose, List.filled(travels.size, point(1.0, 0.0))),
  }
}

// Returns the stance after one wheel has moved by `distance`, and no other much further. Returns
// none if the path turns too sharply for so long an advance, or if it ends here.
pub fn Solver.advance(self, from: Stance, distance: F64) -> Stance? {
  require distance > 0.0
  claim if result is some(next) { identical(next.stride, distance) }

  found = @find_next(from, distance)
  if found is some(next) and @is_same_path(from, next) { return next }
  if not (distance < resolution) { return none }

  if @creep(from, distance) is some(next) { return next }

  // The stance that was turned down is sound, and only may have hopped. Refusing so short an
  // advance would make a dead end, and the last resort may hop too, so it's the best that's left.
  if found is some(next) { return next }

  // That last resort is a looser tolerance. A steep beam magnifies the error that it lets in, until
  // no later advance can make up for it.
  @round_corner(from, distance, 100.0 * precision)
}

// Returns a stance about `distance` away that faces onward, on this path or on one close by.
fn Solver.find_next(self, from: Stance, distance: F64) -> Stance? {
  claim if result is some(next) { identical(next.stride, distance) }

  // A short advance is solved more closely, or its error could be as large as its move. So is one
  // near a fork, which magnifies the error many thousand times.
  allowed = if forks.is_near(from.pulls) { 0.0 } else { precision * min(10.0 * distance, 1.0) }
  fastest = try from.speeds.find_max_by(speed => speed.abs())
  usual = Attempt {
    leader: fastest,
    direction: from.speeds[fastest].sign(),
    carry: 1.0,
    tolerance: max(allowed, from.rounding()),
  }

  if @lead_with(from, usual, distance) is some(next) { return next }

  // Only a short advance gets around a sharp corner, so a long one isn't worth more tries.
  if distance > max_swerve { none } else { @round_corner(from, distance, usual.tolerance) }
}

// Returns false if the advance may have hopped to a path that passes close by.
fn Solver.is_same_path(self, from: Stance, next: Stance) -> Bool {
  // The determinant's sign misses two beams that cross forks together, since each one flips it.
  if forks.is_crossed(from.pulls, next.pulls) { return false }

  // A sudden change of speeds is only to be believed if one wheel was heading into a corner, and no
  // other was near one.
  if every i, speed in next.speeds { (speed - from.speeds[i]).abs() <= max_jolt } { return true }
  room = reach(next.stride)
  var near = 0, ahead = 0
  for i, travel in from.travels {
    if @tracks[i].has_corner(travel - room, travel + room) { near += 1 }
    if @tracks[i].has_corner(travel, travel + room * from.speeds[i]) { ahead += 1 }
  }

  near == 1 and ahead == 1
}

// Makes one advance out of parts so short that they take corners a hair apart one at a time.
fn Solver.creep(self, from: Stance, distance: F64) -> Stance? {
  claim if result is some(next) { identical(next.stride, distance) }

  var now = from, part = distance / 2.0
  for _ in 0..max_creeps * @tracks.size {
    if @find_next(now, part) is some(next) and @is_same_path(now, next) {
      if next.rolled - from.rolled > distance / 4.0 {
        return @moved(from, next.pose, next.travels, next.speeds, distance)
      }

      (now, part) = (next, min(part * 2.0, distance / 2.0))
    } else {
      part /= 2.0
      if part < from.rounding() { break }
    }
  }

  none
}

// Tries every leader, both ways. A guess on the wrong side of the corner can lead only to the way
// back, so both sides are tried too.
fn Solver.round_corner(self, from: Stance, distance: F64, tolerance: F64) -> Stance? {
  claim if result is some(next) { identical(next.stride, distance) }

  for carry in [1.0, -1.0] {
    for direction in [1.0, -1.0] {
      for leader in 0..@tracks.size {
        attempt = Attempt { leader, direction, carry, tolerance }
        if @lead_with(from, attempt, distance) is some(next) { return next }
      }
    }
  }

  none
}

type Attempt {
  leader: Int,
  direction: F64,  // 1 to move the leader forward, or -1 for backward
  carry: F64,      // 1 to guess that the others carry on as they were, or -1 that they turn back
  tolerance: F64,  // mm between an axle and its track
}

// Moves the leader, guesses where the others go, and corrects them by Newton's method.
fn Solver.lead_with(self, from: Stance, attempt: Attempt, distance: F64) -> Stance? {
  Attempt { leader, direction, carry, tolerance } = attempt
  var travels =
    List.filled_by(@tracks.size, i => from.travels[i] + carry * from.speeds[i] * distance)
  travels[leader] = from.travels[leader] + direction * distance
  (pose, rates) = try newton.correct(edit travels, @rover, @tracks, leader, tolerance, from.pose)
  if rates.determinant_sign * direction != @onward { return none }
  fastest = (try rates.values.max_by(rate => rate.abs())).abs()
  speeds = rates.values.map(rate => rate * direction / fastest)
  @moved(from, pose, travels, speeds, distance)
}

// Returns how far any wheel may move while the leader moves by `distance`. Around a sharp corner,
// the leader may go back before it goes on, and the others can then cover three times as much.
fn reach(distance: F64) -> F64 {
  distance * if distance > max_swerve { 1.5 } else { max_overrun }
}

// Returns the new stance, unless a wheel would have to jump or cut a corner to get there.
fn Solver.moved(
  self,
  from: Stance,
  pose: Pose,  // A long run takes 5% more memory if this is taken and not copied.
  take travels: List<F64>,
  take speeds: List<F64>,
  distance: F64,
) -> Stance? {
  moves = List.filled_by(travels.size, i => travels[i] - from.travels[i])
  if moves.any(move => move.abs() > reach(distance)) { return none }
  var swerve = 0.0, headings = List.filled(moves.size, point(0.0, 0.0))
  for i, move in moves {
    (before, after) = (@tracks[i].place(from.travels[i]), @tracks[i].place(travels[i]))
    for heading in [before.heading, after.heading] {
      if before.axle.plus(heading.scaled(move)).distance_to(after.axle) > max_swerve { return none }
    }

    swerve = max(swerve, greatest_bulge(move.abs(), before.axle.distance_to(after.axle)))
    headings[i] = after.heading
  }

  Stance {
    pose,
    travels,
    speeds,
    rolled: from.rolled + moves.sum(move => move.abs()) / F64(moves.size),
    stride: distance,
    swerve,
    pulls: beam_pulls(@rover, pose, headings),
  }
}

// Returns how far a path of this length can be from the chord between its ends. That notices a
// pebble which a wheel rolls right over in one advance. A difference of 1e-8 mm is only rounding.
fn greatest_bulge(length: F64, chord: F64) -> F64 {
  (max(length - chord - 1e-8, 0.0) * (length + chord)).sqrt() / 2.0
}
