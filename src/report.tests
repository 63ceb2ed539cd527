import ./design { Design }
import ./ground
import ./race
import ./samples { cart, rocker_bogie }

fn outcome_of(rover: Design, profile: Str) -> Text {
  outcome(race.alone(rover, ground.parse(profile), 2.0))
}

test "each cause is named, with its part" {
  expect outcome_of(samples.low_cart(), "70,0 70,41 70,0 900,0") == "scrape: belly at x = 70"
  expect outcome_of(cart(), "0,0 700,490 1400,0") == "scrape: arm of frame at x = 700"
  expect outcome_of(rocker_bogie(), "0,0 0,150 900,150") == "joint limit: bogie at 30° nose up"
  expect outcome_of(rocker_bogie(), "0,0 0,-150 900,-150") == "joint limit: bogie at 10° nose down"
  expect outcome_of(samples.stilts(), samples.jam)
    == "unsolvable pose: can't go forward with every wheel down"
}

test "stops go from the commonest to the rarest, and then by the alphabet" {
  counts = Map<Cause, Int>.of_pairs([(:unsolvable, 1), (:limit(0), 2), (:belly, 2), (:arm(1), 10)])
  expect stops(rocker_bogie(), counts)
    == "10 arm of rocker, 2 belly, 2 limit of bogie, 1 unsolvable"
  expect stops(rocker_bogie(), Map()) == "none"
}

test "the alphabet ignores case and accents" {
  (first, second) = each(("bogie", "Rocker"), ("éa", "eb"), ("Arm", "arm"))
  var rover = rocker_bogie()
  rover.beams[0].name = second
  rover.beams[1].name = first
  expect stops(rover, Map<Cause, Int>.of_pairs([(:arm(0), 1), (:arm(1), 1)]))
    == "1 arm of {first}, 1 arm of {second}"
}
