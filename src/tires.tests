import server/scenarios { CommandResult, read_file, run_command, write_file }
import ./geometry { point }
import ./main { refused, run_on, saved_picture, with_tool }
import ./samples { Sketch, cart, long_bogie, low_rider, stiff_bogie, yard }

test "each wheel grows from its own size, and the whole rover stands that much higher" {
  var drawn = cart()
  drawn.wheels[0] = Wheel { name: "rear", axle: point(-200.0, 80.0), radius: 80.0 }
  rover = fitted(drawn, 12.5)
  expect rover.wheels == [
    Wheel { name: "rear", axle: point(-200.0, 92.5), radius: 92.5 },
    Wheel { name: "front", axle: point(200.0, 62.5), radius: 62.5 },
  ]
  expect rover.beams == [Beam { ..drawn.beams[0], pivot: point(0.0, 152.5) }]
  expect rover.body
    == [point(-120.0, 112.5), point(120.0, 112.5), point(120.0, 172.5), point(-120.0, 172.5)]
}

test "tires change no arm and no joint, and leave every wheel on the ground" (
  sketch: Sketch,
  thickness: Thickness,
) {
  drawn = samples.design_of(sketch)
  rover = fitted(drawn, thickness)
  expect rover.joints == drawn.joints and rover.wheels.all(wheel => wheel.axle.y == wheel.radius)
  for i, beam in drawn.beams {
    for end in beam.ends {
      expect rover.arm(rover.beams[i], end).distance_to(drawn.arm(beam, end)) < 1e-12
    }
  }
}

type Microns = Int where 1000 <= it <= 1_000_000_000
type Hundredths = Int where 0 <= it <= 10_000

test "a sum is exactly the number that would be written by hand" (
  size: Microns,
  thickness: Hundredths,
) {
  expect sum(F64.from_decimal(size, -3), F64.from_decimal(thickness, -2))
    == F64.from_decimal(size + 10 * thickness, -3)
}

expect 62.1 + 0.2 != 62.3 and sum(62.1, 0.2) == 62.3

type DrawnSize = F64 where 1.0 <= it <= 1_000_000.0

test "no tire, or one too thin to count, leaves a size exactly as it was" (size: DrawnSize) {
  expect sum(size, 0.0) == size and sum(size, 1e-300) == size
}

expect [caption(14.0), caption(12.5), caption(0.0000001)]
  == ["with 14 mm tires", "with 12.5 mm tires", "with 0.0000001 mm tires"]

test "every design gets the tires, and the picture shows them and says how thick" with scenarios {
  ranking = """
    place  design       distance   tilt  clearance  result
        1  Long bogie    5800 mm  15.5°     136 mm  finished
        2  Low rider     2549 mm  15.1°      39 mm  scrape: arm of rocker at x = 2000
        3  Stiff bogie   1957 mm   5.1°     193 mm  joint limit: bogie at 30° nose up
    Every wheel was within 0.01 mm of the ground in every pose.

    """
  with_tool(() => {
    expect run_on("{long_bogie}{stiff_bogie}{low_rider}", "--tires 14", yard)
      == CommandResult { stdout: ranking }
    svg = saved_picture()
    expect svg.contains(">One course of 5800 mm, with 14 mm tires, ranked by ")
    expect svg.count("<use href='#wheel' transform='scale(76)'/>") == 9
  })
}

test "tires of 0 mm change neither the table nor the picture" with scenarios {
  ranking = """
    place  design      distance   tilt  clearance  result
        1  Long bogie   5800 mm  15.5°     122 mm  finished
        2  Low rider    2250 mm   9.9°      40 mm  scrape: arm of bogie at x = 2000
    Every wheel was within 0.01 mm of the ground in every pose.

    """
  with_tool(() => {
    write_file("pair", "{long_bogie}{low_rider}")
    bare = run_command("pair --ground yard")
    expect bare.stderr == ranking and not bare.stdout.contains("tires")
    expect run_command("pair --ground yard --tires 0") == bare
  })
}

const odd_cart = """
  design Odd cart
  body -120,130 120,130 120,200 -120,200
  wheel rear at -200 radius 80
  wheel front at 200 radius 45
  chassis frame at 0,160 joins rear front
  """

test "unequal wheels take tires with decimals, and the thickest" with scenarios {
  (profile, thickness, row) = each(
    ("0,0 500,0 500,-150 600,-150 600,0 1200,0", "12.5", "1200 mm  4.2°     119 mm"),
    ("0,0 1000,0", "100", "1000 mm  0.0°     230 mm"),
  )
  with_tool(() => {
    printed = run_on(odd_cart, "--tires {thickness}", profile)
    expect printed.stdout.lines()[1] == "    1  Odd cart   {row}  finished"
    expect saved_picture().contains("with {thickness} mm tires")
  })
}

test "every variant gets the tires, and keeps its name" with scenarios {
  ranking = """
    place  design                  distance   tilt  clearance  result
        1  Low rider (middle 150)   2543 mm  15.1°      35 mm  scrape: arm of rocker at x = 2000
        2  Low rider (middle 240)   2303 mm  10.6°      51 mm  scrape: arm of bogie at x = 2000
    Every wheel was within 0.01 mm of the ground in every pose.
    Skipped Low rider (middle 60): 'middle' is out of reach

    """
  with_tool(() => {
    expect run_on("{low_rider}vary middle from 60 to 240 by 90", "--tires 10", yard)
      == CommandResult { stdout: ranking }
  })
}

test "a variant with no room for the tires is listed as skipped" with scenarios {
  ranking = """
    place  design                    distance  tilt  clearance  result
        1  Stiff bogie (middle 170)   1000 mm  0.0°     260 mm  finished
        1  Stiff bogie (middle 220)   1000 mm  0.0°     260 mm  finished
    Every wheel was within 0.01 mm of the ground in every pose.
    Skipped Stiff bogie (middle 120): 'middle' and 'front' overlap

    """
  with_tool(() => {
    expect run_on("{stiff_bogie}vary middle from 120 to 220 by 50", "--tires 45", "0,0 1000,0")
      == CommandResult { stdout: ranking }
  })
}

test "trials are run on tires too" with scenarios {
  set_time_limit(120s)
  ranking = """
    place  design      finished  distance   tilt  clearance  worst seed  stops
        1  Long bogie       2/3   4809 mm  20.8°      99 mm           5  1 limit of bogie
        2  Low rider        1/3   4593 mm  20.9°       0 mm           4  1 arm of rocker, 1 limit of bogie
    Every wheel was within 0.01 mm of the ground in every pose.

    """
  options = "--seed 4 --trials 3 --length 5000 --rocks 230 --tires 15"
  with_tool(() => {
    expect run_on("{long_bogie}{low_rider}", options) == CommandResult { stdout: ranking }
    svg = saved_picture()
    expect svg.contains("with 15 mm tires") and svg.contains("This race is on seed 5,")
  })
}

test "but for its heading, a race on tires is that of the rover redrawn by hand" with scenarios {
  by_hand = """
    design Odd cart
    body -120,142.3 120,142.3 120,212.3 -120,212.3
    wheel rear at -200 radius 92.3
    wheel front at 200 radius 57.3
    chassis frame at 0,172.3 joins rear front
    """
  options = each("--ground yard", "--seed 4 --length 2000", "--trials 2 --length 2000")
  with_tool(() => {
    write_file("bare", odd_cart)
    write_file("by_hand", by_hand)
    fitted = run_command("bare {options} --step 10 --tires 12.3")
    expect fitted.exit_code == 0 and fitted.stdout.count("with 12.3 mm tires") == 1
    expect CommandResult { ..fitted, stdout: fitted.stdout.replace(", with 12.3 mm tires", "") }
      == run_command("by_hand {options} --step 10")
  })
}

test "nothing is raced or saved if tires make a design's wheels overlap" with scenarios {
  options = each("--ground yard", "--seed 1", "--trials 2")
  with_tool(() => {
    expect run_on("{long_bogie}{stiff_bogie}", "{options} --tires 38.5")
      == refused("d.rovers:12: 'middle' and 'front' overlap with 38.5 mm tires")
    expect read_file("race.svg") is none
  })
}

test "tires are refused unless they're from 0 to 100 mm thick" with scenarios {
  with_tool(() => {
    for thickness in ["-1", "-0.001", "100.5", "nan", "inf", "thick", "12mm", "12,5"] {
      printed = run_on(odd_cart, "--tires {thickness}")
      expect printed.exit_code == 2 and printed.stdout == "" and printed.stderr.contains("--tires")
    }

    expect read_file("race.svg") is none
  })
}
