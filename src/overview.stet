// A map of the whole course, with a bar for each design that grows as its rover goes.
import markup
import ./geometry { point }
import ./ground { Ground }
import ./keyframes
import ./lettering
import ./motion { Timeline, number, polyline, shifted }
import ./race { Entry, Race }

// In pixels.
const profile_height = 56.0
const row_height = 15.0
const label_width = 330.0

pub fn height(result: Race) -> F64 {
  profile_height + row_height * F64(result.entries.sum(entry => label(entry).size)) + 8.0
}

fn label(entry: Entry) -> List<Text> { lettering.wrap(entry.outcome.rover.name, 12.0, label_width) }

// The map runs from x = 0 to `width`, and the names go to the left of it.
pub fn draw(result: Race, timeline: Timeline, width: F64) -> Html {
  var rows = List<Html>(), above = 0
  for i, entry in result.entries {
    row: Html = "<g class='{color_class(i)}'>{bar(entry, result.course, timeline, width)}</g>"
    rows.push(shifted(point(0.0, profile_height + row_height * (F64(above) + 0.75)), row))
    above += label(entry).size
  }

  "{profile(result.course, width)}{rows}"
}

// Returns the style for the design in this position of the ranking. style.html has six.
pub fn color_class(position: Int) -> Text { "color-{position % 6}" }

// Heights are exaggerated up to three times, or flattened if they wouldn't fit.
fn profile(course: Ground, width: F64) -> Html {
  (low, high) = geometry.bounds(course.points)
  across = width / course.length()
  up = min(3.0 * across, (profile_height - 8.0) / (high.y - low.y))
  surface =
    course.points.map(p => point((p.x - low.x) * across, profile_height - 6.0 - (p.y - low.y) * up))
  "<polygon class='soil' points='0,{profile_height} {polyline(surface)} {width},{profile_height}'/>\n"
}

fn bar(entry: Entry, course: Ground, timeline: Timeline, width: F64) -> Html {
  frames = keyframes.spaced(entry.stances, timeline.length / 200.0)
  cues = timeline.cues(frames.map(frame => frame.rolled))
  tips = frames.map(frame => {
    share = (geometry.bounds(frame.pose.axles).1.x - course.start().x) / course.length()
    point(share.clamp(0.0, 1.0) * width, 0.0)
  })

  stop = shifted(tips[tips.size - 1], "<path class='cross' d='M-5-5L5 5M-5 5L5-5'/>")
  sign: Html = if entry.outcome.is_finished() {
    ""
  } else {
    timeline.shown_from(entry.last().rolled, stop)
  }

  """
    <text class='label' x='-14' y='4'>{lettering.stacked(label(entry), -14.0, row_height)}</text><path class='rail' d='M0 0H{number(width)}'/>
    {cues.stretched(tips.map(tip => tip.x), "<rect y='-1.5' width='1' height='3' fill='currentColor'/>")}
    {cues.moved(tips, "<circle r='5' fill='currentColor'/>")}{sign}
    """
}
