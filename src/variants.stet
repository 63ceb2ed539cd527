// Gives some of a design's arms other lengths, by sliding what hangs from them along x.
import ./design { Design, Part }

// In millimeters. It keeps rounding from deciding whether a variant can be built.
pub const slack = 1e-9

// A length for the arm that a part hangs from.
pub data Arm { part: Part, length: Int }

pub data OutOfReach { part: Part }

// Returns every way to take one arm from each list. The first list's changes slowest.
pub fn combinations(choices: [List<Arm>]) -> List<List<Arm>> {
  var found = List.filled(1, List<Arm>())
  for arms in choices {
    found = found.flat_map(earlier => arms.map(arm => earlier + [arm]))
  }

  found
}

pub fn name(drawn: Design, arms: [Arm]) -> Text {
  lengths = arms.map(arm => "{drawn.name_of(arm.part)} {arm.length}")
  "{drawn.name} ({lengths.join(", ")})"
}

// The result may be no rover at all. For one, its wheels may overlap.
pub fn resized(drawn: Design, arms: [Arm]) -> Design {
  spans = Map.of(arms, arm => (arm.part, span(drawn, arm)))

  // Going down from the chassis puts each pivot in place before what hangs from it.
  var rover = Design { ..drawn, name: name(drawn, arms) }
  for i, beam in reverse drawn.beams {
    pivot = rover.beams[i].pivot
    for end in beam.ends {
      x = match spans.get(end) {
        some(across) => pivot.x + across
        none => drawn.position(end).x + (pivot.x - beam.pivot.x)
      }

      match end {
        :wheel(child) => rover.wheels[child].axle.x = x
        :beam(child) => rover.beams[child].pivot.x = x
      }
    }
  }

  rover
}

// Returns how far in front of its pivot an arm ends, which is on the side where it was drawn.
fn span(drawn: Design, arm: Arm) -> F64 {
  pivot = drawn.pivot_above(arm.part) else panic("the chassis isn't varied")
  offset = drawn.position(arm.part).minus(pivot)
  (length, height) = (F64(arm.length), offset.y.abs())
  if length < height - slack { fail OutOfReach { part: arm.part } }
  if length <= height + slack { return 0.0 }
  ((length - height) * (length + height)).sqrt().copysign(offset.x)
}
