// Reads an SVG back as a viewer would, to find where it puts things.
import ./geometry { Point, point }

// A group's own coordinates, within the ground's.
type Axes { origin: Point, angle: F64 }

fn attribute(tag: Str, name: Str) -> Str? { (try tag.cut_text(" {name}='").1).cut('\'').0 }

fn numbers(list: Str) -> List<F64> {
  list.replace(";", ",").split(',').map(word => word.to_float() else panic("not a number: {word}"))
}

// Returns the animation's value at this share of its duration.
fn value_at(tag: Str, time: F64) -> List<F64> {
  times = numbers(attribute(tag, "keyTimes") else panic("no times"))
  values = (attribute(tag, "values") else panic("no values")).split(';').map(numbers)
  if times.size != values.size or not times.is_sorted() { panic("a viewer would ignore {tag}") }
  next = times.find_where(key => key > time) else panic("past the end")
  share = (time - times[next - 1]) / (times[next] - times[next - 1])
  List.filled_by(values[0].size, i => values[next - 1][i] * (1.0 - share) + values[next][i] * share)
}

fn Axes.after(self, kind: Str, by: [F64]) -> Axes {
  match kind {
    "translate" => Axes { ..self, origin: @origin.plus(point(by[0], by[1]).turned(@angle)) }
    "rotate" => Axes { ..self, angle: @angle + by[0].to_radians() }
    else => self
  }
}

// Returns the points of each element that begins with `wanted`, or its origin if it has none. It
// reads as far as the end of the group that `svg` begins in.
pub fn find_all(svg: Str, wanted: Str, time: F64) -> List<Point> {
  var groups = List.filled(1, Axes { origin: point(0.0, 0.0), angle: 0.0 }), found = List<Point>()
  for tag in svg.split('<') {
    top = groups.size - 1
    if tag.starts_with("g>") {
      groups.push(groups[top])
    } else if tag.starts_with("g ") {
      (kind, some(by)) = (attribute(tag, "transform") else "").cut('(') else panic("no transform")
      groups.push(groups[top].after(kind, numbers(by.cut(')').0)))
    } else if tag.starts_with("animateTransform") {
      groups[top] = groups[top - 1].after(attribute(tag, "type") else "", value_at(tag, time))
    } else if tag.starts_with("/g>") {
      if top == 0 { break }
      _ = groups.pop()
    } else if tag.starts_with(wanted) {
      for pair in (attribute(tag, "points") else "0,0").words() {
        found.push(groups[top].after("translate", numbers(pair)).origin)
      }
    }
  }

  found
}
