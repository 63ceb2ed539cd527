import ./geometry { point }
import ./samples { Sketch, cart, nested_bogies }

fn xs(rover: Design) -> List<F64> {
  rover.wheels.map(wheel => wheel.axle.x) + rover.beams.map(beam => beam.pivot.x)
}

test "combinations count like an odometer, and are named in the same order" {
  front = [160, 240].map(length => Arm { part: :wheel(1), length })
  rear = [100, 180].map(length => Arm { part: :wheel(0), length })
  expect combinations([front, rear]).map(arms => name(cart(), arms)) == [
    "Cart (front 160, rear 100)",
    "Cart (front 160, rear 180)",
    "Cart (front 240, rear 100)",
    "Cart (front 240, rear 180)",
  ]
}

test "a wheel slides along x, and stays on its own side of the pivot" {
  // The pivot is 90 mm above the axles.
  expect xs(resized(cart(), [Arm { part: :wheel(0), length: 150 }])) == [-120.0, 200.0, 0.0]
  expect xs(resized(cart(), [Arm { part: :wheel(1), length: 410 }])) == [-200.0, 400.0, 0.0]
}

test "a beam takes along all that hangs from it, whichever line comes first" {
  // Each arm spans a height of 100 mm, so one of 260 spans 240 in x, and one of 125 spans 75.
  (outer, third) = (Arm { part: :beam(1), length: 260 }, Arm { part: :wheel(2), length: 125 })
  expect xs(resized(nested_bogies(), [outer])) == [-450.0, -10.0, 290.0, 490.0, 390.0, 240.0, 0.0]
  expect xs(resized(nested_bogies(), each([outer, third], [third, outer])))
    == [-450.0, -10.0, 315.0, 490.0, 390.0, 240.0, 0.0]
}

test "the first arm that's shorter than its height is the one that's out of reach" {
  (rear, front) = (Arm { part: :wheel(0), length: 89 }, Arm { part: :wheel(1), length: 1 })
  expect resized(cart(), [rear, front]) fails OutOfReach { part: :wheel(0) }
  expect resized(cart(), [front, rear]) fails OutOfReach { part: :wheel(1) }
}

test "an arm that's as long as its height stands upright, however that was rounded" {
  (axle, pivot) = each((50.0, 140.0), (50.3, 140.3), (50.2, 140.2), (140.3, 50.3))
  var rover = cart()
  rover.wheels[0].axle.y = axle
  rover.beams[0].pivot.y = pivot
  expect resized(rover, [Arm { part: :wheel(0), length: 90 }]).wheels[0].axle == point(0.0, axle)
}

test "in any design, the varied arms get their lengths and the others stay as they were drawn" (
  sketch: Sketch,
  extras: [u8?; 8],
) {
  drawn = samples.design_of(sketch)
  var arms = List<Arm>()
  for i, beam in drawn.beams {
    for side, end in beam.ends {
      extra = extras[2 * i + side] else continue
      height = drawn.arm(beam, end).y.abs().to_int() else panic("heights are whole")
      arms.push(Arm { part: end, length: max(height, 1) + extra })
    }
  }

  rover = resized(drawn, arms)
  expect rover.body == drawn.body and rover.joints == drawn.joints
  expect rover.beams.last() == drawn.beams.last()
  for i, beam in drawn.beams {
    for end in beam.ends {
      (was, now) = (drawn.arm(beam, end), rover.arm(rover.beams[i], end))
      expect now.y == was.y and now.x * was.x >= 0.0
      expect match arms.first_where(arm => arm.part == end) {
        some(arm) => now.length().is_near(F64(arm.length), 1e-9)
        none => now.x.is_near(was.x, 1e-9)
      }
    }
  }
}

test "the check on a variant finds a wrong length, whether or not that arm is varied" {
  arms = [Arm { part: :wheel(0), length: 150 }]
  var rover = resized(cart(), arms)
  expect measures_up(rover, cart(), arms)
  rover.wheels[each(0, 1)].axle.x += 0.00001
  expect not measures_up(rover, cart(), arms)
}
