// These read the SVG back as a viewer would, and check where it puts things.
import ./drive
import ./ground
import ./keyframes
import ./motion { Timeline }
import ./samples
import ./viewer { find_all }

fn drawing(rover: Design, stances: [Stance]) -> Text {
  frames = keyframes.choose(rover, stances)
  cues = Timeline { length: 5000.0, seconds: 9.0 }.cues(frames.map(frame => frame.rolled))
  draw(rover, frames, cues, 1.0).into_text()
}

test "the drawn wheels are where the solver put them, between keyframes too" {
  rover = samples.club_rover(each("Long bogie", "Twin bogies"))
  stances = drive.drive(rover, ground.parse("0,0 0,90 200,90 500,-40 700,0"), 5.0).stances
  svg = drawing(rover, stances)
  for at in 0..stances.size by 7 {
    drawn = find_all(svg, "use href='#wheel'", stances[at].rolled / 5000.0)
    expect drawn.size == rover.wheels.size
    for i, axle in stances[at].pose.axles { expect drawn[i].distance_to(axle) < 0.3 }
  }
}

test "the bubble is in the middle on level ground, and floats uphill on a slope" {
  rise = each(400.0, -400.0)
  stances = drive.drive(samples.cart(), ground.parse("0,0 2000,{rise}"), 5.0).stances
  svg = drawing(samples.cart(), stances)
  for (time, is_level) in [(0.0, true), (0.25, false)] {
    (bubble, vial) =
      (find_all(svg, "ellipse", time)[0], find_all(svg, "rect class='vial'", time)[0])
    if is_level { expect bubble == vial } else { expect bubble.y > vial.y + 2.0 }
  }
}
