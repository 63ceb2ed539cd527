import server/scenarios { CommandResult }
import ./design { Design }
import ./ground
import ./main { run_on, with_tool }
import ./race
import ./samples { cart, long_bogie, rocker_bogie }

fn ending_of(rover: Design, profile: Str) -> Text {
  ending(race.alone(rover, ground.parse(profile), 2.0))
}

test "each cause is named, with its part" {
  expect ending_of(samples.low_cart(), "70,0 70,41 70,0 900,0") == "scrape: belly at x = 70"
  expect ending_of(cart(), "0,0 700,490 1400,0") == "scrape: arm of frame at x = 700"
  expect ending_of(rocker_bogie(), "0,0 0,150 900,150") == "joint limit: bogie at 30° nose up"
  expect ending_of(rocker_bogie(), "0,0 0,-150 900,-150") == "joint limit: bogie at 10° nose down"
  expect ending_of(samples.stilts(), samples.jam)
    == "unsolvable pose: can't go forward with every wheel down"
}

test "stops go from the commonest to the rarest, and then by the alphabet" {
  counts = Map<Cause, Int>.of_pairs([(:unsolvable, 1), (:limit(0), 2), (:belly, 2), (:arm(1), 10)])
  expect stops(rocker_bogie(), counts)
    == "10 arm of rocker, 2 belly, 2 limit of bogie, 1 unsolvable"
  expect stops(rocker_bogie(), Map()) == "none"
}

test "the alphabet ignores case and accents" {
  (first, second) = each(("bogie", "Rocker"), ("éa", "eb"), ("Arm", "arm"))
  var rover = rocker_bogie()
  rover.beams[0].name = second
  rover.beams[1].name = first
  expect stops(rover, Map<Cause, Int>.of_pairs([(:arm(0), 1), (:arm(1), 1)]))
    == "1 arm of {first}, 1 arm of {second}"
}

test "a jam and a joint's lower limit are named in the table" with scenarios {
  jammed = """
    place  design  distance   tilt  clearance  result
        1  Stilts    345 mm  23.6°     696 mm  unsolvable pose: can't go forward with every wheel down
    Every wheel was within 0.01 mm of the ground in every pose.

    """
  limited = """
    place  design      distance   tilt  clearance  result
        1  Long bogie   2400 mm  12.1°     141 mm  finished
        2  Uneven        732 mm  12.1°     154 mm  joint limit: bogie at 12° nose down
    Every wheel was within 0.01 mm of the ground in every pose.

    """
  uneven = long_bogie.replace("Long bogie", "Uneven").replace("travel 45", "travel 12 60")
  with_tool(() => {
    expect run_on(samples.stilts_drawing, profile: "0,0 0,160 295,160 295,-300 900,-300")
      == CommandResult { stdout: jammed }
    expect run_on("{long_bogie}{uneven}", profile: "0,0 400,0 400,100 1400,100 1400,0 2400,0")
      == CommandResult { stdout: limited }
  })
}
