// Fits tires to a rover's wheels, and stands it on them.
import ./design { Beam, Design, Wheel }
import ./geometry { Point }

// In millimeters.
pub type Thickness = F64 where 0.0 <= it <= 100.0, "has to be between 0 and 100"

// The result may be no rover at all, since its wheels may now overlap.
pub fn fitted(drawn: Design, thickness: Thickness) -> Design {
  Design {
    ..drawn,
    body: drawn.body.map(corner => raised(corner, thickness)),
    wheels: drawn.wheels.map(wheel => {
      Wheel { ..wheel, axle: raised(wheel.axle, thickness), radius: sum(wheel.radius, thickness) }
    }),
    beams: drawn.beams.map(beam => Beam { ..beam, pivot: raised(beam.pivot, thickness) }),
  }
}

pub fn caption(thickness: Thickness) -> Text { "with {thickness.without_exponent()} mm tires" }

fn raised(at: Point, thickness: Thickness) -> Point { Point { ..at, y: sum(at.y, thickness) } }

// Adds as one would by hand, so that 62.1 and 0.2 make 62.3 and not 62.300000000000004. Even that
// much could tip a figure in the table that lies halfway between two millimeters.
fn sum(size: F64, thickness: Thickness) -> F64 {
  // A drawing's sizes are at least 1, so an F64 holds no more than 16 places of them.
  places = min(max(decimal_places(size), decimal_places(thickness)), 16)
  (size + thickness).to_fixed(places).to_float() else panic("a number was written")
}

fn decimal_places(value: F64) -> Size {
  (_, exponent) = value.decimal_digits() else panic("sizes are finite")
  max(-exponent, 0)
}
