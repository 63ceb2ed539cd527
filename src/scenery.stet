// Draws the ground once, for every lane to refer to.
import markup
import ./geometry { Point, point }
import ./ground { Ground }
import ./motion { coordinates, number }

// Returns the ground in its own coordinates, with `margin` mm to spare all around. `pen` is how
// many millimeters a pixel covers.
pub fn draw(course: Ground, margin: F64, pen: F64) -> Html {
  floor = geometry.bounds(course.points).0.y - margin
  left = course.start().minus(point(margin, 0.0))
  right = course.finish().plus(point(margin, 0.0))

  // These aren't rounded, so they're exactly the points that were raced on.
  exact = course.points.map(p => "{p.x},{p.y}").join(" ")
  outline = "{coordinates(point(left.x, floor))} {coordinates(left)} {exact} {coordinates(right)} {coordinates(point(right.x, floor))}"
  """
    <g id='ground'>{post(course.start(), "#start-flag", pen)}{post(course.finish(), "#finish-flag", pen)}
    <polygon class='soil' points='{outline}' stroke-width='{number(2.0 * pen, 4)}'/>
    {distance_marks(course, pen)}</g>
    """
}

fn post(at: Point, flag: Literal, pen: F64) -> Html { upright(at, pen, "<use href='{flag}'/>") }

// Places content that's drawn in pixels, with y running down.
pub fn upright(at: Point, pen: F64, content: Html) -> Html {
  "<g transform='translate({coordinates(at)}) scale({number(pen, 5)},{number(-pen, 5)})'>{content}</g>\n"
}

// Returns a round number of millimeters that covers from 80 to 400 pixels.
fn mark_spacing(pen: F64) -> F64 {
  power = 10.0.pow((80.0 * pen).log10().ceil())
  if power >= 160.0 * pen { power / 2.0 } else { power }
}

expect [0.1, 1.0, 2.5, 5.1, 7.0].map(mark_spacing) == [10.0, 100.0, 500.0, 500.0, 1000.0]

fn distance_marks(course: Ground, pen: F64) -> List<Html> {
  spacing = mark_spacing(pen)
  var marks = List<Html>()
  var x = (course.start().x / spacing).ceil() * spacing
  while x <= course.finish().x {
    // Going by the lowest ground nearby keeps the label in the soil beside a step.
    lowest = min(
      course.height_at(x),
      min(course.height_at(x - 20.0 * pen), course.height_at(x + 20.0 * pen)),
    )
    marks.push(upright(point(x, lowest), pen, "<text class='mark' y='20'>{number(x)}</text>"))
    x += spacing
  }

  marks
}

pub const definitions: Html = """
  <linearGradient id='sky' x2='0' y2='1'><stop stop-color='#23263f'/><stop offset='.85' stop-color='#7b5560'/></linearGradient>
  <pattern id='hills' width='900' height='400' patternUnits='userSpaceOnUse'>
  <path d='M0 140L70 112 120 122 210 78 260 96 300 90 400 138 470 126 540 98 640 94 690 128 780 110 900 140V400H0Z' fill='#3f3349' fill-opacity='.55'/>
  </pattern>
  <pattern id='checks' width='14' height='14' patternUnits='userSpaceOnUse'><path d='M0 0h14v14H0z' fill='#fff'/><path d='M0 0h7v14h7V7H0z' fill='#14151f'/></pattern>
  <g id='start-flag'><path d='M0 0V-126' stroke='#c9cede' stroke-width='2'/><path d='M0-126l32 12-32 12z' fill='#5fd38d'/></g>
  <g id='finish-flag'><path d='M0 0V-126' stroke='#c9cede' stroke-width='2'/><path d='M0-126h42v28H0z' fill='url(#checks)'/></g>
  """
