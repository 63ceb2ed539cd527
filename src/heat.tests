import server/scenarios { CommandResult, read_file, run_command }
import ./ground
import ./main { refused, run_on, saved_picture, with_tool }
import ./samples { long_bogie, stiff_bogie }

const block = "0,0 400,0 400,110 1300,110 1300,0 2200,0"

test "the rows are those of a race of every rover, whether or not any arm is varied" {
  ranges = each("", "vary middle from 170 to 170 by 1\n", "vary middle from 120 to 450 by 50\n")
  entered = lineup.read("{long_bogie}{ranges}{stiff_bogie}")
  course = ground.parse(block)
  expect hold(entered, course, 10.0).rows
    == race.race(entered.rovers, course, 10.0).entries.map(entry => entry.outcome)
}

test "each design is shown once, by its highest row, which is the earliest if several tie" {
  ranges = "vary front from 160 to 240 by 80\nvary bogie from 100 to 260 by 80\n"
  entered = lineup.read("{long_bogie}{ranges}{stiff_bogie}")
  course = ground.parse(block)
  expect entered.rovers[2].name == "Long bogie (front 160, bogie 260)"
  expect hold(entered, course, 2.0).shown
    == race.race([entered.rovers[2], entered.rovers[6]], course, 2.0)
}

test "a design that's only named like a variant has a lane of its own" {
  namesake = stiff_bogie.replace("Stiff bogie", "Long bogie (front 1)")
  entered = lineup.read("{long_bogie}vary front from 160 to 240 by 80\n{namesake}")
  expect hold(entered, ground.parse("0,0 9,0"), 10.0).shown.entries
      .map(entry => entry.outcome.rover.name)
    == ["Long bogie (front 160)", "Long bogie (front 1)"]
}

test "each length of an arm gets a row, or else a line that says why it's skipped" with scenarios {
  ranking = """
    place  design                   distance   tilt  clearance  result
        1  Long bogie (middle 170)   1500 mm  15.3°     122 mm  finished
        1  Long bogie (middle 220)   1500 mm  15.3°     122 mm  finished
        1  Long bogie (middle 270)   1500 mm  15.3°     122 mm  finished
        4  Long bogie (middle 370)    909 mm   9.6°     134 mm  scrape: arm of bogie at x = 500
        5  Long bogie (middle 320)    869 mm   8.9°     138 mm  scrape: arm of bogie at x = 500
    Every wheel was within 0.01 mm of the ground in every pose.
    Skipped Long bogie (middle 120): 'middle' is out of reach
    Skipped Long bogie (middle 420): 'rear' and 'middle' overlap

    """
  with_tool(() => {
    expect run_on(
      "{long_bogie}vary middle from 120 to 450 by 50",
      profile: "0,0 500,0 500,125 1500,125",
    ) == CommandResult { stdout: ranking }
    expect run_command("d.rovers --ground g.ground").stderr == ranking
  })
}

test "two ranges give every combination, which race the other designs" with scenarios {
  ranking = """
    place  design                             distance   tilt  clearance  result
        1  Long bogie (front 160, bogie 260)   2200 mm  11.5°     130 mm  finished
        1  Long bogie (front 240, bogie 260)   2200 mm  11.5°     130 mm  finished
        1  Stiff bogie                         2200 mm  11.5°     130 mm  finished
        4  Long bogie (front 160, bogie 180)   2200 mm  13.7°     134 mm  finished
        4  Long bogie (front 240, bogie 180)   2200 mm  13.7°     134 mm  finished
        6  Long bogie (front 160, bogie 100)   2200 mm  17.3°     133 mm  finished
        6  Long bogie (front 240, bogie 100)   2200 mm  17.3°     140 mm  finished
    Every wheel was within 0.01 mm of the ground in every pose.

    """
  ranges = "vary front from 160 to 240 by 80\nvary bogie from 100 to 260 by 80\n"
  with_tool(() => {
    expect run_on("{long_bogie}{ranges}{stiff_bogie}", profile: block)
      == CommandResult { stdout: ranking }
    svg = saved_picture()
    expect svg.count("class='bubble'") == 2 and svg.contains(">Long bogie (front 160, bogie 260)<")
  })
}

test "nothing is raced if there are too many variants, or none of a design" with scenarios {
  with_tool(() => {
    expect run_on(
      "{long_bogie}vary middle from 200 to 224 by 1\nvary front from 200 to 220 by 1",
      "--seed 1",
    ) == refused("d.rovers:9: this takes the file beyond 500 variants")
    expect run_on("{stiff_bogie}{long_bogie}vary middle from 100 to 120 by 10", "--seed 1")
      == refused(
        "d.rovers:8: every variant is skipped, starting with Long bogie (middle 100): 'middle' is out of reach"
      )
    expect read_file("race.svg") is none
  })
}
