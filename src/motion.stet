// Writes SVG's own animations, which need no script. All of a race's share one clock, on which
// every rover's wheels turn at the same rate.
import markup
import ./geometry { Point }

// A moment is given by how many millimeters the wheels have rolled.
pub data Timeline { length: F64, seconds: F64 }

// The moments at which some values are given, ready for an animation's attributes.
pub type Cues { duration: Text, key_times: Text }

pub fn Timeline.cues(self, moments: [F64]) -> Cues {
  shares = moments.map(moment => number(moment / @length, 8))
  Cues { duration: "{number(@seconds, 2)}s", key_times: "{shares.join(";")};1" }
}

// Each of these wraps its content in a group that takes one value at each cue, and then holds the
// last. A viewer that can't animate shows the last too.
pub fn Cues.moved(self, offsets: [Point], content: Html) -> Html {
  @transformed("translate", offsets.map(coordinates), content)
}

pub fn Cues.turned(self, angles: [F64], content: Html) -> Html {
  @transformed("rotate", angles.map(angle => number(angle.to_degrees(), 3)), content)
}

pub fn Cues.stretched(self, widths: [F64], content: Html) -> Html {
  @transformed("scale", widths.map(width => "{number(width)},1"), content)
}

fn Cues.transformed(self, kind: Literal, values: [Text], content: Html) -> Html {
  target = "animateTransform attributeName='transform' type='{kind}'"
  "<g transform='{kind}({values[values.size - 1]})'>{@animation(target, values)}{content}</g>\n"
}

// Html takes no data in an animation's attributes, so this goes around it. That's safe as long as
// only this module's literals and numbers get here.
fn Cues.animation(self, target: Str, values: [Text]) -> Html {
  timing = "dur='{@duration}' repeatCount='indefinite' keyTimes='{@key_times}'"
  markup.any_html("<{target} {timing} values='{values.join(";")};{values[values.size - 1]}'/>")
}

// Shows the content from a moment until the clock starts again.
pub fn Timeline.shown_from(self, moment: F64, content: Html) -> Html {
  target = "animate attributeName='opacity' calcMode='discrete'"
  "<g>{@cues([0.0, moment]).animation(target, ["0", "1"])}{content}</g>\n"
}

pub fn shifted(offset: Point, content: Html) -> Html {
  "<g transform='translate({coordinates(offset)})'>{content}</g>"
}

pub fn coordinates(p: Point) -> Text { "{number(p.x, 2)},{number(p.y, 2)}" }
pub fn polyline(points: [Point]) -> Text { points.map(coordinates).join(" ") }

// Adding zero turns -0 into 0.
pub fn number(value: F64, places: Int = 2) -> Text {
  (value.round_to(places) + 0.0).without_exponent()
}

expect [number(1.50), number(-0.001), number(120.0), number(0.00000012, 8)]
  == ["1.5", "0", "120", "0.00000012"]

test "an animation holds its last value until the clock starts again" {
  cues = Timeline { length: 200.0, seconds: 4.0 }.cues([0.0, 50.0])
  written = cues.moved([Point { x: 0.0, y: 1.0 }, Point { x: 2.5, y: 3.0 }], "").into_text()
  expect written.starts_with("<g transform='translate(2.5,3)'>")
  expect written.contains(
    "dur='4s' repeatCount='indefinite' keyTimes='0;0.25;1' values='0,1;2.5,3;2.5,3'"
  )
}
