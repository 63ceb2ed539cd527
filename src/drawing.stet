// A design as its file gives it, and the rules on its sizes. Each function for a rule returns the
// message if it's broken. design_file.stet applies those line by line, and `Drawing.check` applies
// them again to a rover with other arms or with tires.
import ./design { Design, Part, Wheel, are_apart }
import ./geometry { Point }
import ./reading { Line, Mistake, max_coordinate }
import ./vary_line { Range }
import ./variants

// In millimeters: the least radius, height above the ground, and width of a beam.
pub const min_size = 1.0

pub data Drawing {
  heading: Line,
  design: Design,
  ranges: List<Range> = [],

  // The numbers of the lines that the parts are drawn on.
  body_line: Int = 0,
  wheel_lines: List<Int> = [],
  beam_lines: List<Int> = [],
}

// Fails with the mistake that this rover's file would have, if it were drawn by hand on the same
// lines. Neither sliding nor tires lower a part, so all are still above the ground.
pub fn Drawing.check(self, rover: Design) {
  claim if succeeds { are_apart(rover.wheels) }

  var broken = List<(Int, Text)>()
  for corner in rover.body {
    if too_far(corner) is some(message) { broken.push((@body_line, message)) }
  }

  for i, wheel in rover.wheels {
    message = outside(wheel.radius, min_size, max_coordinate)
      else too_far(wheel.axle)
      else overlap(wheel, rover.wheels[..i])
      else continue
    broken.push((@wheel_lines[i], message))
  }

  for i, beam in rover.beams {
    message = too_narrow(beam.ends, rover, variants.slack) else too_far(beam.pivot) else continue
    broken.push((@beam_lines[i], message))
  }

  if broken.min_by(((line, _)) => line) is some((line, message)) { fail Mistake { line, message } }
}

pub fn overlap(wheel: Wheel, earlier: [Wheel]) -> Text? {
  other = try earlier.first_where(each => each.overlaps(wheel))
  "'{other.name}' and '{wheel.name}' overlap"
}

// `slack` is how many millimeters rounding may have moved the ends since they were drawn.
pub fn too_narrow(ends: [Part; 2], rover: Design, slack: F64 = 0.0) -> Text? {
  [first, second] = ends
  if (rover.position(first).x - rover.position(second).x).abs() >= min_size - slack { return none }
  "'{rover.name_of(first)}' and '{rover.name_of(second)}' have to be at least {min_size} mm apart in x"
}

fn too_far(at: Point) -> Text? {
  outside(at.x, -max_coordinate, max_coordinate) else outside(at.y, -max_coordinate, max_coordinate)
}

fn outside(value: F64, low: F64, high: F64) -> Text? {
  if low <= value <= high { none } else { reading.out_of_range("{value}", low, high) }
}
