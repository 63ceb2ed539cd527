// Tests which cause is named when several come at once.
import server/scenarios
import ./drive { cause, drive, drive_over }
import ./geometry { point }
import ./main { run_on, top_row, with_tool }
import ./samples { rover_of }

test "the belly is named when it reaches a ledge with an arm, whatever the step" with scenarios {
  flat = """
    design Flat
    body 25,50 325,50 325,150 25,150
    wheel rear at 0 radius 50
    wheel middle at 100 radius 50
    wheel front at 350 radius 50
    beam bogie at 225,50 joins middle front travel 45
    chassis rocker at 175,50 joins rear bogie
    """
  long_flat = """
    design Long flat
    body 25,50 425,50 425,150 25,150
    wheel rear at 0 radius 50
    wheel middle at 100 radius 50
    wheel front at 400 radius 50
    beam bogie at 250,50 joins middle front travel 30
    chassis rocker at 200,200 joins rear bogie
    """
  step = each("0.5", "0.7", "2", "5", "7", "10")
  with_tool(() => {
    expect top_row(run_on(flat, "--step {step}", "0,0 50,0 50,100 1000,100"))
      == "1 Flat 165 mm 12.8° 0 mm scrape: belly at x = 50"
    profile = "0,0 150,0 150,100 400,100 400,150 550,150 550,50 1150,50"
    expect top_row(run_on(long_flat, "--step {step}", profile))
      == "1 Long flat 291 mm 11.5° 0 mm scrape: belly at x = 150"
  })
}

test "an arm is named when it reaches a ledge under a belly that's clear of it" with scenarios {
  flat = """
    design Flat
    body 25,90 275,90 100,150
    wheel rear at -400 radius 50
    wheel middle at 0 radius 50
    wheel front at 300 radius 50
    beam bogie at 150,50 joins middle front travel 45
    chassis rocker at 0,50 joins rear bogie
    """
  with_tool(() => {
    expect top_row(run_on(flat, profile: "0,0 50,0 50,100 1000,100"))
      == "1 Flat 191 mm 5.2° 40 mm scrape: arm of bogie at x = 50"
  })
}

test "of parts that reach a ledge at once, the belly is named, then the first beam's arm" {
  set_time_limit(120s)

  // The front wheel gets onto the ledge, and the bogie's pivot then slides level with its corner.
  // The belly runs through that pivot, or is a little higher. So does the arm from the rocker.
  (rear, front) = (each(-100.0, -400.0, -1200.0), each(250.0, 300.0, 400.0))
  (belly, expected) = each((50.0, "belly"), (50.01, "arm of 0"))
  rover = rover_of("""
    design Flat
      body 25,{belly} {front - 25.0},{belly} 100,150
      wheel rear at {rear} radius 50
      wheel middle at 0 radius 50
      wheel front at {front} radius 50
      beam bogie at {front / 2.0},50 joins middle front travel 45
      chassis rocker at 0,50 joins rear bogie
    """)
  run = drive_over(rover, "0,0 50,0 50,100 1000,100", each(0.7, 2.0, 5.0, 7.0))
  expect cause(run) == expected
}

type Rise = Int where 1 <= it <= 60

test "of causes that are set for the same moment, the belly is named, then the first joint" (
  rise: Rise,
  has_nose: Bool,
  is_outer_first: Bool,
) {
  set_time_limit(120s)

  // While the front wheel climbs this ramp, both joints tip up more and more.
  var rover = samples.nested_bogies()
  course = ground.parse("0,0 900,450")
  stances = drive(rover, course, 1.0).stances
  moment = stances.first_where(stance => stance.pose.axles[3].y > 50.0 + F64(rise)) else {
    panic("the front wheel climbs")
  }

  // A joint that has 0.01 degrees less travel isn't in the tie.
  for edit joint in rover.joints { joint.up = moment.pose.bend(joint) }
  if is_outer_first { rover.joints[1].up -= 0.01 }
  if has_nose {
    tip = point(moment.pose.axles[3].x + 300.0, (moment.pose.axles[3].x + 300.0) / 2.0)
    drawn = tip.minus(moment.pose.origin()).turned(-moment.pose.tilt()).plus(rover.beams[2].pivot)
    rover.body = [drawn, point(0.0, 900.0), point(100.0, 900.0)]
  }

  expected = if is_outer_first { "joint of 1" } else if has_nose { "belly" } else { "joint of 0" }
  for step in [0.7, 2.0, 5.0, 10.0] { expect cause(drive(rover, course, step)) == expected }
}

test "of two places where one part scrapes at once, the step doesn't decide which is named" {
  (text, profile) = each(
    (
      """
        body -25,350 300,350 300,450 -25,450
        wheel a at 0 radius 25
        wheel b at 300 radius 25
        chassis frame at 225,100 joins a b
        """,
      "0,0 200,0 200,50 400,50 400,-50 650,-50",
    ),
    (
      """
        body -50,50 350,50 350,150 -50,150
        wheel a at 0 radius 50
        wheel b at 100 radius 50
        wheel c at 350 radius 50
        beam bogie at 50,200 joins a b travel 90
        chassis rocker at 200,200 joins bogie c
        """,
      "0,0 50,0 50,100 150,100 150,200 200,200 200,300 450,300",
    ),
  )
  rover = rover_of("design Twice\n{text}")
  places = [0.7, 2.0, 5.0, 7.0, 10.0].map(step => match drive_over(rover, profile, step).ending {
    :blocked(:belly_scrape(at), _) | :blocked(:arm_scrape(_, at), _) => at.x
    else => panic("it should scrape")
  })

  expect places.all(x => x.is_near(places[0], 0.01))
}
