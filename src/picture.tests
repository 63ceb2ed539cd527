import ./ground
import ./model
import ./samples { Moves, Sketch, cart }
import ./viewer { find_all }

test "every lane shows the one ground, whose points aren't rounded" {
  course = ground.parse("0,0 200.123456,0 200.123456,110 900,110")
  svg = draw(race.race(samples.club_rovers(), course, 5.0))
  expect svg.count(" 0,0 200.123456,0 200.123456,110 900,110 ") == 1
  expect svg.count("<use href='#ground'/>") == 4 and svg.count("class='bubble'") == 4
}

test "lanes are in the order of the ranking, and a stop is named and ringed" {
  low = Design { ..samples.low_cart(), name: "Low" }
  svg = draw(race.race([low, cart()], ground.parse("70,0 70,41 70,0 900,0"), 2.0))
  (first, some(second)) = svg.cut_text(">2. Low<") else panic("Low should be second")
  expect first.contains(">1. Cart<")
    and first.contains(">finished<")
    and not first.contains("<circle class='spot'")
  expect second.contains(">scrape: belly at x = 70<") and second.contains("<circle class='spot'")
}

test "a design's name can't add markup" {
  svg = draw(race.race([Design { ..cart(), name: "<script>&\u{1}" }], ground.parse("0,0 9,0"), 2.0))
  expect svg.contains("1. &lt;script&gt;&amp;") and not svg.contains("\u{1}")
}

test "a long name goes on in more rows, which push down all that's below them" {
  rover = Design {
    ..cart(),
    name: "Cart with a much longer name (front 160, rear 260, bogie 1000)",
  }

  svg = draw(race.race([rover, cart()], ground.parse("0,0 9,0"), 2.0))
  expect svg.contains(
    "y='36'>1. Cart with a much longer <tspan x='16' dy='22'>name (front 160, rear 260, </tspan><tspan x='16' dy='22'>bogie 1000)</tspan></text>"
  )
  expect svg.contains("y='114'>Distance<")
    and svg.contains("<clipPath id='panel'><rect width='330' height='274'/>")

  // On the map, its label takes two rows of 15 pixels, and the lanes begin below the next label.
  expect svg.contains("(front 160, <tspan x='-14' dy='15'>rear 260, bogie 1000)</tspan>")
  for corner in ["0,67.25", "0,97.25", "20,191", "20,475"] {
    expect svg.contains("<g transform='translate({corner})'><g class='color-")
  }
}

test "the long name of a part isn't cut off either" {
  var rover = samples.rocker_bogie()
  rover.wheels[1].name = "the_wheel_in_the_very_middle"
  svg = draw(race.race([rover], ground.parse("0,0 9,0"), 2.0))
  expect svg.contains(
    "100 to <tspan x='16' dy='18'>the_wheel_in_the_very_middle, 100 to front</tspan>"
  )
  expect svg.contains("y='196'>rocker: ") and svg.contains("<rect width='330' height='248'/>")
}

fn are_near(drawn: [Point], solved: [Point]) -> Bool {
  drawn.size == solved.size
    and solved.all(p => drawn.any(q => p.distance_to(q) < 0.3))
    and drawn.all(p => solved.any(q => p.distance_to(q) < 0.3))
}

test "each lane shows its own rover's wheels, arms and body where they were solved" (
  sketch: Sketch,
  moves: Moves,
) {
  set_time_limit(120s)
  result =
    race.race([samples.design_of(sketch), samples.nested_bogies()], samples.ground_of(moves), 10.0)
  length = Stage(result).timeline.length

  // What follows the ground in a lane is in the ground's own coordinates.
  svg = draw(result)
  lanes = svg.split_text("<use href='#ground'/>").list()[1..]
  for i, entry in result.entries {
    (rover, stances) = (entry.outcome.rover, entry.stances)
    for at in reverse 0..stances.size by stances.size / 8 + 1 {
      (now, time) = (stances[at].pose, stances[at].rolled / length)
      var arms = copy now.pivots
      for beam in rover.beams { arms.extend(beam.ends.map(end => now.position(end))) }
      expect are_near(find_all(lanes[i], "use href='#wheel'", time), now.axles)
      expect are_near(find_all(lanes[i], "polyline class='arm'", time), arms)
      expect are_near(
        find_all(lanes[i], "polygon class='body'", time),
        model.body_corners(rover, now),
      )
    }

    // It stays where it ended until the race starts again.
    expect are_near(find_all(lanes[i], "use href='#wheel'", 0.999), entry.last().pose.axles)
    expect are_near(find_all(lanes[i], "circle class='spot'", 0.999), match entry.outcome.ending {
      :blocked(:belly_scrape(at), _) | :blocked(:arm_scrape(_, at), _) => [at]
      :blocked(:joint_limit(joint), _) => [entry.last().pose.pivots[joint.beam]]
      :finished | :unsolvable(_) => []
    })
  }
}
