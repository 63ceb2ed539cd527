// Tests when a rover that has to back up is stopped. exact_fits.tests has the retreats that are
// exactly as long as the allowance.
import ./drive { drive, drive_over, end_alike }
import ./geometry { point }
import ./samples { club_rover, rover_of, stilts, tall_cart, trench }
import ./terrain

test "a rover jams when its rear wheel meets a wall as its front one drops down another" {
  // The rear axle is held at x = -50 and the front at x = 345, so they can only rise or fall
  // together.
  run = drive_over(stilts(), samples.jam)
  expect run.ending is :unsolvable(:retreat)
  expect run.last().pose.axles[0].x.is_near(-50.0, 0.01)
}

test "a rover isn't stopped just because a climbing wheel drags the others back for a moment" {
  run = drive(club_rover("Twin bogies"), terrain.generate(2, 8000, 180), 2.0)
  expect run.ending == :finished
  expect any i in 1..run.stances.size {
    run.stances[i].mean_travel() < run.stances[i - 1].mean_travel()
  }
}

test "rising between a trench's walls gains no ground, whatever the step" {
  // The rear wheel has to roll 75 mm back up one wall while the front one climbs the other.
  run = drive(tall_cart(200.0, 25.0), trench(245.0, 180.0, 100.0), each(0.5, 2.0, 10.0))
  expect run.ending is :unsolvable(:retreat)
  expect run.last().pose.axles[1].distance_to(point(320.0, -155.0)) < 0.1
}

test "in any trench that's too short for it, the step doesn't decide how a rover ends" {
  set_time_limit(120s)
  (wheelbase, radius) = (each(200.0, 300.0), each(20.0, 25.0))
  width = wheelbase + 2.0 * radius - each(5.0, 10.0, 20.0)
  course = trench(width, each(100.0, 140.0, 180.0), each(100.0, 140.0))
  rover = tall_cart(wheelbase, radius)
  expect end_alike(drive(rover, course, 2.0), drive(rover, course, 10.0))
}

test "a retreat just over the allowance stops the rover where it began, whatever the step" {
  rover = rover_of("""
    design Heron
      body 100,100 300,100 300,150 100,150
      wheel rear at 0 radius 60
      wheel middle at 280 radius 60
      wheel front at 400 radius 60
      beam bogie at 225,400 joins rear middle travel 60
      chassis rocker at 312.5,300 joins bogie front
    """)
  run = drive_over(rover, "0,0 500,0 500,100 650,100 650,150 750,150", each(0.5, 2.0, 10.0))
  expect run.ending is :unsolvable(:retreat)
  expect run.last().pose.axles[2].x.is_near(440.0, 0.01)
}

// Each of these rolls within 0.02 mm of the allowance, and its wheels turn back along the way.
test "the step doesn't decide a retreat in which wheels turn back" {
  (text, profile) = each(
    (
      """
        wheel a at 0 radius 62
        wheel b at 300 radius 62
        wheel c at 550 radius 62
        beam bogie at 425,550 joins b c travel 80
        chassis rocker at 212,650 joins a bogie
        """,
      "0,0 100,0 100,-140 774,-140 774,-90 1074,-90",
    ),
    (
      """
        wheel a at 0 radius 20
        wheel b at 340 radius 50
        wheel c at 540 radius 20
        wheel d at 1040 radius 40
        beam inner at 440,550 joins b c travel 45
        beam outer at 220,600 joins a inner travel 80
        chassis rocker at 630,650 joins outer d
        """,
      "0,0 300,0 300,99 400,99 400,0 1200,0",
    ),
  )
  rover = rover_of("design Tall\nbody 265,800 285,800 275,810\n{text}")
  expect end_alike(
    drive_over(rover, profile),
    drive_over(rover, profile, each(0.5, 0.7, 5.0, 10.0)),
  )
}
