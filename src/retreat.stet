// A wheel that climbs a wall can drag the others backward. A retreat begins at a peak, where a
// rover has gained the most ground, and lasts until it gains more. One that's longer than the
// allowance isn't a way on.
import ./design { Design }
import ./solver { Stance, pinpoint, resolution }

// A gain of no more millimeters than this may be only rounding. Between a trench's walls, one wheel
// rolls back exactly as fast as another rolls on.
const least_gain = 0.01

// Returns how far the average wheel may roll without gaining any ground.
fn allowance(rover: Design) -> F64 {
  claim identical(result, mean_diameter(rover))

  2.0 * rover.wheels.sum(wheel => wheel.radius) / F64(rover.wheels.size)
}

pub spec fn mean_diameter(rover: Design) -> F64 {
  2.0 * rover.wheels.sum(wheel => wheel.radius) / F64(rover.wheels.size)
}

// The margin keeps rounding from deciding a retreat that's exactly as long as is allowed.
pub fn is_past_allowance(rover: Design, peak: Stance, now: Stance) -> Bool {
  now.rolled - peak.rolled > allowance(rover) + least_gain
}

pub fn has_gained(peak: Stance, now: Stance) -> Bool {
  now.mean_travel() > peak.mean_travel() + least_gain
    or (now.is_gaining() and now.mean_travel() > peak.mean_travel())
}

// If an advance passes a moment that a retreat is measured by, this returns how many millimeters
// that has to be located within. Otherwise the step would decide the retreat's length, and where
// the rover stops. `way` runs from the peak to the stance that the advance begins at.
pub fn needed_precision(way: [Stance], next: Stance, rover: Design) -> F64? {
  (peak, here) = (way[0], way[way.size - 1])

  // The rover turns back. Bogies that keep step can do so again just where a retreat began, and
  // whether that won any ground goes by the hair that parts their walls.
  if here.is_gaining() and not next.is_gaining() {
    return if is_back_at(peak, here) { pinpoint } else { resolution }
  }

  // Within a retreat, a wheel turns back or the allowance runs out.
  if way.size > 1 and (here.reverses_by(next) or is_past_allowance(rover, peak, next)) {
    return resolution
  }

  none
}

fn is_back_at(peak: Stance, now: Stance) -> Bool {
  now.rolled > peak.rolled + least_gain and now.mean_travel() > peak.mean_travel() - least_gain
}
