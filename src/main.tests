// These tests run the real main on a simulated machine, for its options, files and exit codes.
// Other modules' tests use the same helpers to try their own rules through the command.
import tasks
import server/scenarios { CommandResult, read_file, run_command, write_file }
import ./samples { buggy, long_bogie, yard }

const yard_ranking = """
  place  design       distance   tilt  clearance  result
      1  Twin bogies   5800 mm  14.2°     139 mm  finished
      2  Long bogie    5800 mm  15.5°     122 mm  finished
      3  Low rider     2250 mm   9.9°      40 mm  scrape: arm of bogie at x = 2000
      4  Stiff bogie   1962 mm   5.4°     179 mm  joint limit: bogie at 30° nose up
  Every wheel was within 0.01 mm of the ground in every pose.

  """

const bump = "0,0 100,0 150,40 200,0 300,0"

// The machine has the example files, as club and yard.
pub fn with_tool(scene: fn()) {
  scenarios.run(main, autostart: false, files: [("club", samples.club), ("yard", yard)], scene)
}

pub fn refused(message: Str) -> CommandResult {
  CommandResult { exit_code: 2, stderr: "craters: {message}\n" }
}

// Races the designs, over a drawn ground if a profile is given, and saves the picture as race.svg.
pub fn run_on(designs: Str, options: Str = "", profile: Str? = none) -> CommandResult {
  write_file("d.rovers", designs)
  var command = "d.rovers -o race.svg {options}"
  if profile is some(points) {
    write_file("g.ground", points)
    command = "--ground g.ground {command}"
  }

  run_command(command.trim())
}

// Returns the table's first row without its padding, or else the message for what went wrong.
pub fn top_row(printed: CommandResult) -> Text {
  if printed.exit_code != 0 { return printed.stderr }
  printed.stdout.lines()[1].words().list().join(" ")
}

pub fn saved_picture() -> Text { read_file("race.svg") else panic("it should be saved") }

test "the race is saved and the ranking printed, or else the race is printed" with scenarios {
  with_tool(() => {
    expect run_command("club --ground yard -o race.svg") == CommandResult { stdout: yard_ranking }
    saved = saved_picture()
    expect saved.starts_with("<svg ") and saved.ends_with("</svg>\n")
    expect run_command("club --ground yard")
      == CommandResult { stdout: saved, stderr: yard_ranking }
  })
}

test "the picture can't overwrite an input, and a failure to save it is reported" with scenarios {
  with_tool(() => {
    expect run_command("club --ground yard -o club") == refused("--out would overwrite club")
    expect run_command("club --ground yard -o ./yard") == refused("--out would overwrite yard")
    expect read_file("club") == samples.club and read_file("yard") == yard
    unsaved = run_command("club --ground yard -o nowhere/race.svg")
    expect unsaved.exit_code == 3 and unsaved.stdout == ""
    expect unsaved.stderr.contains("nowhere/race.svg")
  })
}

test "a mistake in a file is reported with its line" with scenarios {
  with_tool(() => {
    write_file("bad", "0,0\n5,x\n")
    write_file("empty", "")
    expect run_command("club --ground bad") == refused("bad:2: expected a number, but found 'x'")
    expect run_command("bad --ground yard") == refused("bad:1: expected: design NAME")
    expect run_command("empty --ground yard") == refused("empty: there are no designs")
    expect run_command("nowhere --ground yard") == refused("nowhere: no such file or folder")
  })
}

test "a comment ends at a bare carriage return, and so does a numbered line" with scenarios {
  commented = "# Our first drawing\n{long_bogie}".replace("\n", "\r")
  with_tool(() => {
    for rover in [long_bogie, commented] {
      expect top_row(run_on(rover, profile: "0,0 1000,0 # flat\r1000,400 2000,400\r"))
        == "1 Long bogie 938 mm 10.2° 215 mm joint limit: bogie at 45° nose up"
    }

    expect run_on(commented, profile: "0,0\r\n# a slab\r300,0\n200,40\r")
      == refused("g.ground:4: 200,40 is to the left of the point before it")
  })
}

test "nothing is raced or saved if any design's wheels overlap" with scenarios {
  crowded = """
    design Crowded
    body -190,215 190,215 230,315 -230,315
    wheel first at -390 radius 55
    wheel second at -50 radius 55
    wheel third at 50 radius 55
    wheel fourth at 390 radius 55
    beam rear at -220,175 joins first second travel 55
    beam front at 220,175 joins third fourth travel 55
    chassis rocker at 0,250 joins rear front
    """
  (text, line) = each(("{crowded}", 5), ("{buggy}\n{crowded}", 10))
  with_tool(() => {
    expect run_on(text, profile: yard) == refused("d.rovers:{line}: 'second' and 'third' overlap")
    expect read_file("race.svg") is none
  })
}

test "unequal wheels that just touch are raced, and aren't if they're 1 mm closer" with scenarios {
  touching = """
    design Odd pair
    body -200,300 200,300 0,380
    wheel rear at -300 radius 90
    wheel middle at 100 radius 90
    wheel front at 220 radius 40
    beam bogie at 160,220 joins middle front travel 60
    chassis rocker at -40,300 joins rear bogie
    """
  slab = "0,0 300,0 300,30 900,30"
  with_tool(() => {
    expect top_row(run_on(touching, profile: slab)) == "1 Odd pair 900 mm 3.8° 276 mm finished"
    expect run_on(touching.replace("at 220", "at 219"), profile: slab)
      == refused("d.rovers:5: 'middle' and 'front' overlap")
  })
}

test "a step out of range is refused" with scenarios {
  with_tool(() => {
    for step in ["0", "-1", "10.5", "nan"] {
      expect run_command("club --ground yard --step {step}").exit_code == 2
    }
  })
}

test "a damaged design is refused or raced, and never hangs or panics" (
  position: u16,
  new_byte: u8?,
) {
  var input = copy samples.club.bytes
  index = Int(position) % input.size
  if new_byte is some(byte) { input[index] = byte } else { input.truncate(index) }
  rovers = (lineup.read(input.utf8_lossy()) catch _ { return }).rovers
  course = ground.parse("0,0 0,70 100,70 200,0")
  expect tasks.isolated(
    limits: tasks.Limits { cpu: :total(10s), memory: 1 << 28 },
    () => race.race(rovers, course, 10.0).entries.size,
  ) == rovers.size
}

test "a seed repeats its race, and can't be mixed with a drawn ground" with scenarios {
  with_tool(() => {
    first = run_command("club --seed 7 --length 1500 --step 5")
    expect first.exit_code == 0 and first == run_command("club --seed 7 --length 1500 --step 5")
    expect first != run_command("club --seed 8 --length 1500 --step 5")
    for option in ["--seed 7", "--length 900", "--rocks 50"] {
      expect run_command("club --ground yard {option}").stderr.contains("--ground can't be used")
    }
  })
}

test "each option reaches the race, and has the default that README.md gives" with scenarios {
  (options, course, step) = each(
    ("", terrain.generate(1, 8000, 180), 2.0),
    ("--seed 4 --length 900 --rocks 70 --step 7", terrain.generate(4, 900, 70), 7.0),
    ("--ground bump --step 0.5", ground.parse(bump), 0.5),
  )
  expected = heat.hold(lineup.read(buggy), course, step)
  with_tool(() => {
    write_file("buggy", buggy)
    write_file("bump", bump)
    expect run_command("buggy {options}".trim())
      == CommandResult { stdout: picture.draw(expected.shown), stderr: report.heat_table(expected) }
  })

  // The picture depends on the step, so a wrong one can't pass.
  expect picture.draw(expected.shown)
    != picture.draw(race.race(lineup.read(buggy).rovers, course, 10.0))
}
