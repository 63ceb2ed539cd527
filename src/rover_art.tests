// These read the SVG back as a viewer would, and check where it puts things.
import ./design_file
import ./drive
import ./ground
import ./keyframes
import ./motion { Timeline }
import ./samples

// A group's own coordinates, within the ground's.
type Axes { origin: Point, angle: F64 }

fn attribute(tag: Str, name: Str) -> Str? { (try tag.cut_text(" {name}='").1).cut('\'').0 }

fn numbers(list: Str) -> List<F64> {
  list.replace(";", ",").split(',').map(word => word.to_float() else panic("not a number: {word}"))
}

// Returns the animation's value at this share of its duration.
fn value_at(tag: Str, time: F64) -> List<F64> {
  times = numbers(attribute(tag, "keyTimes") else panic("no times"))
  values = (attribute(tag, "values") else panic("no values")).split(';').map(numbers)
  if times.size != values.size or not times.is_sorted() { panic("a viewer would ignore {tag}") }
  next = times.find_where(key => key > time) else panic("past the end")
  share = (time - times[next - 1]) / (times[next] - times[next - 1])
  List.filled_by(values[0].size, i => values[next - 1][i] * (1.0 - share) + values[next][i] * share)
}

fn Axes.after(self, kind: Str, by: [F64]) -> Axes {
  match kind {
    "translate" => Axes { ..self, origin: @origin.plus(point(by[0], by[1]).turned(@angle)) }
    "rotate" => Axes { ..self, angle: @angle + by[0].to_radians() }
    else => self
  }
}

// Returns the origin of each element that begins with `wanted`.
fn find_all(svg: Str, wanted: Str, time: F64) -> List<Point> {
  var groups = List.filled(1, Axes { origin: point(0.0, 0.0), angle: 0.0 }), found = List<Point>()
  for tag in svg.split('<') {
    top = groups.size - 1
    if tag.starts_with("g ") {
      (kind, some(by)) = (attribute(tag, "transform") else "").cut('(') else panic("no transform")
      groups.push(groups[top].after(kind, numbers(by.trim_suffix(")"))))
    } else if tag.starts_with("animateTransform") {
      groups[top] = groups[top - 1].after(attribute(tag, "type") else "", value_at(tag, time))
    } else if tag.starts_with("/g>") {
      _ = groups.pop()
    } else if tag.starts_with(wanted) {
      found.push(groups[top].origin)
    }
  }

  found
}

fn drawing(rover: Design, stances: [Stance]) -> Text {
  frames = keyframes.choose(rover, stances)
  cues = Timeline { length: 5000.0, seconds: 9.0 }.cues(frames.map(frame => frame.rolled))
  draw(rover, frames, cues, 1.0).into_text()
}

test "the drawn wheels are where the solver put them, between keyframes too" {
  rover = design_file.parse(samples.club)[each(0, 3)]
  stances = drive.drive(rover, ground.parse("0,0 0,90 200,90 500,-40 700,0"), 5.0).stances
  svg = drawing(rover, stances)
  for at in 0..stances.size by 7 {
    drawn = find_all(svg, "use href='#wheel'", stances[at].rolled / 5000.0)
    expect drawn.size == rover.wheels.size
    for i, axle in stances[at].pose.axles { expect drawn[i].distance_to(axle) < 0.3 }
  }
}

test "the bubble is in the middle on level ground, and floats uphill on a slope" {
  rise = each(400.0, -400.0)
  stances = drive.drive(samples.cart(), ground.parse("0,0 2000,{rise}"), 5.0).stances
  svg = drawing(samples.cart(), stances)
  for (time, is_level) in [(0.0, true), (0.25, false)] {
    (bubble, vial) =
      (find_all(svg, "ellipse", time)[0], find_all(svg, "rect class='vial'", time)[0])
    if is_level { expect bubble == vial } else { expect bubble.y > vial.y + 2.0 }
  }
}
