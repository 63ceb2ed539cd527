// Parts the walls of an exact fit. Where two wheels meet walls at the same moment, the solver's
// path would fork. So each wheel's track is moved by a hair, which parts the fork into paths that
// only come close.
import ./design { Design, Wheel }
import ./geometry { point }
import ./ground { Ground }
import ./track { Track }

// The first and last wheels find the walls this many millimeters further apart than they're drawn.
// It has to be far more than the solver's `precision`, and half of it less than a body's
// `least_trim`.
const hair = 4e-5

// Evenly spaced wheels on a row of obstacles would still fit if those were parted evenly. So the
// gaps grow toward the front, until the front wheel is this share of a hair further on, which lets
// no two bogies keep step. The gaps have to differ by more than rounding, which is how closely a
// pose is solved near a fork. But this also moves the middle wheels out of line, so it has to be
// far less than `swelling`. At 0.2, it fails exact_fits.tests.
const gap_growth = 0.004

// As wheels swing around their corners, parting shows only in that the middle ones stand a little
// further out. That's too little to solve for, so they swell, by up to a quarter of this share of a
// hair. That has to be well over the solver's `precision`, but less than the part of a hair that's
// between two neighbors, or it would close their gap again. Both 0.02 and 2 fail exact_fits.tests.
const swelling = 0.2

// Returns a wheel's track over ground that's moved back by a hair for a rear wheel, and forward for
// a front one. It's moved whole, so that the wheel still bridges the same holes, and it sinks by as
// much as the wheel swells.
pub fn parted_track(rover: Design, wheel: Wheel, course: Ground) -> Track {
  behind = rover.wheels.count(other => other.axle.x < wheel.axle.x)
  share = F64(behind) / F64(rover.wheels.size - 1)
  shift = hair * (share - 0.5 + gap_growth * share * share)
  swell = swelling * hair * share * (1.0 - share)
  Track(course.shifted(point(shift, -swell)), wheel.radius + swell)
}
