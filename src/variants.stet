// Gives some of a design's arms other lengths, by sliding what hangs from them along x.
import ./design { Design, Part }
import ./pose { arm_tolerance }

// In millimeters. It keeps rounding from deciding whether a variant can be built.
pub const slack = 1e-9

// A length for the arm that a part hangs from.
pub data Arm { part: Part, length: Int }

pub data OutOfReach { part: Part }

// Returns every way to take one arm from each list. The first list's changes slowest.
pub fn combinations(choices: [List<Arm>]) -> List<List<Arm>> {
  var found = List.filled(1, List<Arm>())
  for arms in choices {
    found = found.flat_map(earlier => arms.map(arm => earlier + [arm]))
  }

  found
}

pub fn name(drawn: Design, arms: [Arm]) -> Text {
  if arms.is_empty() { return drawn.name }
  lengths = arms.map(arm => "{drawn.name_of(arm.part)} {arm.length}")
  "{drawn.name} ({lengths.join(", ")})"
}

// The result may be no rover at all. For one, its wheels may overlap.
pub fn resized(drawn: Design, arms: [Arm]) -> Design {
  spans = Map.of(arms, arm => (arm.part, span(drawn, arm)))

  // Going down from the chassis puts each pivot in place before what hangs from it.
  var rover = drawn
  for i, beam in reverse drawn.beams {
    pivot = rover.beams[i].pivot
    for end in beam.ends {
      x = match spans.get(end) {
        some(across) => pivot.x + across
        none => drawn.position(end).x + (pivot.x - beam.pivot.x)
      }

      match end {
        :wheel(child) => rover.wheels[child].axle.x = x
        :beam(child) => rover.beams[child].pivot.x = x
      }
    }
  }

  rover
}

// Returns how far in front of its pivot an arm ends, which is on the side where it was drawn.
fn span(drawn: Design, arm: Arm) -> F64 {
  pivot = drawn.pivot_above(arm.part) else panic("the chassis isn't varied")
  offset = drawn.position(arm.part).minus(pivot)
  (length, height) = (F64(arm.length), offset.y.abs())
  if length < height - slack { fail OutOfReach { part: arm.part } }
  if length <= height + slack { return 0.0 }
  ((length - height) * (length + height)).sqrt().copysign(offset.x)
}

// Each varied arm has the length that was asked for, and every other has the one that was drawn.
pub spec fn has_lengths(rover: Design, drawn: Design, arms: [Arm]) -> Bool {
  rover.beams.size == drawn.beams.size and every i, beam in drawn.beams {
    rover.beams[i].ends == beam.ends and every end in beam.ends {
      length = rover.position(end).distance_to(rover.beams[i].pivot)
      (every arm in arms {
        if arm.part == end { length.is_near(F64(arm.length), 0.000001) }
      })
        and ((any arm in arms { arm.part == end })
          or length.is_near(drawn.position(end).distance_to(beam.pivot), 0.000001))
    }
  }
}

// This measures the arms, and shares nothing with the sliding.
pub fn measures_up(rover: Design, drawn: Design, arms: [Arm]) -> Bool {
  claim if result { has_lengths(rover, drawn, arms) }

  if rover.beams.size != drawn.beams.size { return false }
  for i, beam in drawn.beams {
    if rover.beams[i].ends != beam.ends { return false }
    for end in beam.ends {
      length = rover.arm(rover.beams[i], end).length()
      is_right = if arms.any(arm => arm.part == end) {
        arms.all(arm => arm.part != end or length.is_near(F64(arm.length), arm_tolerance))
      } else {
        length.is_near(drawn.arm(beam, end).length(), arm_tolerance)
      }

      if not is_right { return false }
    }
  }

  true
}
