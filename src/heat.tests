import ./design_file
import ./ground
import ./samples { long_bogie, stiff_bogie }

const block = "0,0 400,0 400,110 1300,110 1300,0 2200,0"

test "the rows are those of a race of every rover, whether or not any arm is varied" {
  ranges = each("", "vary middle from 170 to 170 by 1\n", "vary middle from 120 to 450 by 50\n")
  entered = design_file.parse("{long_bogie}{ranges}{stiff_bogie}")
  course = ground.parse(block)
  expect hold(entered, course, 10.0).rows
    == race.race(entered.rovers, course, 10.0).entries.map(entry => entry.outcome())
}

test "each design is shown once, by its highest row, which is the earliest if several tie" {
  ranges = "vary front from 160 to 240 by 80\nvary bogie from 100 to 260 by 80\n"
  entered = design_file.parse("{long_bogie}{ranges}{stiff_bogie}")
  course = ground.parse(block)
  expect entered.rovers[2].name == "Long bogie (front 160, bogie 260)"
  expect hold(entered, course, 2.0).shown
    == race.race([entered.rovers[2], entered.rovers[6]], course, 2.0)
}

test "a design that's only named like a variant has a lane of its own" {
  namesake = stiff_bogie.replace("Stiff bogie", "Long bogie (front 1)")
  entered = design_file.parse("{long_bogie}vary front from 160 to 240 by 80\n{namesake}")
  expect hold(entered, ground.parse("0,0 9,0"), 10.0).shown.entries.map(entry => entry.rover.name)
    == ["Long bogie (front 160)", "Long bogie (front 1)"]
}
