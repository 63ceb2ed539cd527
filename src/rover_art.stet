// Draws a moving rover, in the ground's own coordinates. Each part is drawn once, inside the group
// of the beam that it hangs from, and only turns about its pivot. So no arm can change its length.
import markup
import ./design { Design, Joint }
import ./geometry { Point, point }
import ./motion { Cues, number, polyline, shifted }
import ./solver { Stance }

const bubble_range = 25.0  // the tilt in degrees at which the bubble reaches the end of its vial

// `pen` is how many millimeters a pixel covers. The rover takes the current color.
pub fn draw(rover: Design, frames: [Stance], cues: Cues, pen: F64) -> Html {
  var beams = List<Html>()
  for i, beam in rover.beams {
    var parts = List<Html>()
    if i == rover.chassis() {
      parts.push(shifted(beam.pivot.scaled(-1.0), body(rover, frames, cues, pen)))
    }

    arms = polyline([rover.arm(beam, beam.ends[0]), point(0.0, 0.0), rover.arm(beam, beam.ends[1])])
    parts.push("<polyline class='arm' points='{arms}' stroke-width='{number(4.5 * pen)}'/>\n")
    for end in beam.ends {
      hung = match end {
        :wheel(child) => wheel(rover, child, i, frames, cues)
        :beam(child) => {
          joint =
            rover.joints.first_where(j => j.beam == child) else panic("a hung beam has a joint")
          swings = frames.map(frame => frame.pose.bend(joint).to_radians())
          Html.join([gauge(joint, pen), cues.turned(swings, "{needle(pen)}{beams[child]}")])
        }
      }

      parts.push(shifted(rover.arm(beam, end), hung))
    }

    parts.push("<circle class='pin' r='{number(4.0 * pen)}' stroke-width='{number(2.0 * pen)}'/>")
    beams.push(Html.join(parts))
  }

  chassis = cues.turned(frames.map(frame => frame.pose.tilt()), beams[rover.chassis()])
  cues.moved(frames.map(frame => frame.pose.origin()), chassis)
}

fn body(rover: Design, frames: [Stance], cues: Cues, pen: F64) -> Html {
  (low, high) = geometry.bounds(rover.body)
  vial = shifted(point((low.x + high.x) / 2.0, high.y + 6.0 * pen), level(frames, cues, pen))
  "<polygon class='body' points='{polyline(rover.body)}'/>\n{vial}"
}

// A spirit level, which is drawn in pixels. Its bubble floats to the higher end.
fn level(frames: [Stance], cues: Cues, pen: F64) -> Html {
  offsets = frames.map(frame => {
    point(36.0 * (frame.pose.tilt().to_degrees() / bubble_range).clamp(-1.0, 1.0), 0.0)
  })

  """
    <g transform='scale({number(pen, 5)})'><rect class='vial' x='-46' y='-6' width='92' height='13' rx='6.5'/>
    {cues.moved(offsets, "<ellipse class='bubble' cy='1' rx='7' ry='4'/>")}
    <path class='vial-marks' d='M-9-6v13M9-6v13'/></g>
    """
}

fn wheel(rover: Design, index: Int, parent: Int, frames: [Stance], cues: Cues) -> Html {
  radius = rover.wheels[index].radius

  // It rolls without slipping, however the beam that holds it is turned.
  spins = frames.map(frame => {
    (frames[0].travels[index] - frame.travels[index]) / radius - frame.pose.angles[parent]
  })

  cues.turned(spins, "<use href='#wheel' transform='scale({number(radius, 3)})'/>")
}

// A fan that shows a joint's travel, which its needle sweeps.
fn gauge(joint: Joint, pen: F64) -> Html {
  rim = List.filled_by(13, i => {
    degrees = (joint.down + joint.up) * F64(i) / 12.0 - joint.down
    point(0.0, -17.0 * pen).turned(degrees.to_radians())
  })

  "<polygon class='gauge' points='0,0 {polyline(rim)}'/>"
}

fn needle(pen: F64) -> Html {
  "<path class='needle' d='M0 0V{number(-19.0 * pen)}' stroke-width='{number(1.5 * pen)}'/>"
}

// What the drawings refer to: a wheel of radius 1.
pub const definitions: Html = """
  <g id='wheel' fill='none'><circle r='.88' stroke='#1b1d29' stroke-width='.24'/>
  <circle r='.93' stroke='#8d93a8' stroke-width='.14' pathLength='24' stroke-dasharray='1'/>
  <path d='M-.78 0H.78M-.39-.675L.39.675M-.39.675L.39-.675' stroke='#c9cede' stroke-width='.07'/>
  <circle r='.2' fill='currentColor'/></g>
  """
