import ./geometry { point }
import ./samples { Sketch, cart }

test "each wheel grows from its own size, and the whole rover stands that much higher" {
  var drawn = cart()
  drawn.wheels[0] = Wheel { name: "rear", axle: point(-200.0, 80.0), radius: 80.0 }
  rover = fitted(drawn, 12.5)
  expect rover.wheels == [
    Wheel { name: "rear", axle: point(-200.0, 92.5), radius: 92.5 },
    Wheel { name: "front", axle: point(200.0, 62.5), radius: 62.5 },
  ]
  expect rover.beams == [Beam { ..drawn.beams[0], pivot: point(0.0, 152.5) }]
  expect rover.body
    == [point(-120.0, 112.5), point(120.0, 112.5), point(120.0, 172.5), point(-120.0, 172.5)]
}

test "tires change no arm and no joint, and leave every wheel on the ground" (
  sketch: Sketch,
  thickness: Thickness,
) {
  drawn = samples.design_of(sketch)
  rover = fitted(drawn, thickness)
  expect rover.joints == drawn.joints and rover.wheels.all(wheel => wheel.axle.y == wheel.radius)
  for i, beam in drawn.beams {
    for end in beam.ends {
      expect rover.arm(rover.beams[i], end).distance_to(drawn.arm(beam, end)) < 1e-12
    }
  }
}

type Microns = Int where 1000 <= it <= 1_000_000_000
type Hundredths = Int where 0 <= it <= 10_000

test "a sum is exactly the number that would be written by hand" (
  size: Microns,
  thickness: Hundredths,
) {
  expect sum(F64.from_decimal(size, -3), F64.from_decimal(thickness, -2))
    == F64.from_decimal(size + 10 * thickness, -3)
}

expect 62.1 + 0.2 != 62.3 and sum(62.1, 0.2) == 62.3

type DrawnSize = F64 where 1.0 <= it <= 1_000_000.0

test "no tire, or one too thin to count, leaves a size exactly as it was" (size: DrawnSize) {
  expect sum(size, 0.0) == size and sum(size, 1e-300) == size
}

expect [caption(14.0), caption(12.5), caption(0.0000001)]
  == ["with 14 mm tires", "with 12.5 mm tires", "with 0.0000001 mm tires"]
