import ./design_file { refusal, trike }
import ./samples { Sketch, rover_of }

fn names(text: Str, thickness: Thickness = 0.0) -> List<Text> {
  read(text, thickness).rovers.map(rover => rover.name)
}

fn skips(text: Str, thickness: Thickness = 0.0) -> List<Text> {
  read(text, thickness).skipped.map(variant => "{variant.name}: {variant.reason}")
}

test "variants replace their design, and never go beyond the range's end" {
  range = "vary front from 170 to {each(210, 229)} by 20"
  varied = each("{trike}\n{range}", trike.replace("body", "{range}\nbody"))
  expect names("{trike.replace("Big", "First")}\n{varied}\n{trike.replace("Big", "Last")}") == [
    "First trike",
    "Big trike (front 170)",
    "Big trike (front 190)",
    "Big trike (front 210)",
    "Last trike",
  ]
}

test "a variant is the rover that would be drawn by hand" {
  by_hand = trike
    .replace("Big trike", "Big trike (bogie 104, front 100)")
    .replace("150,130", "96,130")
    .replace("at 0 radius", "at -54 radius")
    .replace("at 300", "at 156")
  expect read("{trike}\nvary bogie from 104 to 104 by 1\nvary front from 100 to 100 by 7").rovers
    == [Design { ..rover_of(by_hand), drawn_as: "Big trike" }]
}

test "a variant that can't be drawn is skipped, with the message for its drawing" {
  expect skips("{trike}\nvary middle from 79 to 479 by 200") == [
    "Big trike (middle 79): 'middle' is out of reach",
    "Big trike (middle 479): 'rear' and 'middle' overlap",
  ]

  // The bogie's pivot is drawn behind the chassis's, and slides back to above the rear wheel.
  upright = trike.replace("at 0,170", "at 195,170").replace("at 0 radius", "at 600 radius")
  expect skips("{upright}\nvary bogie from 50 to 497 by 447")
    == ["Big trike (bogie 497): 'rear' and 'bogie' have to be at least 1 mm apart in x"]

  [far] = skips("{trike}\nvary front from 170 to {Int.max_value()} by {Int.max_value() - 170}")
    else panic("only the longest should be skipped")
  expect far.ends_with(" isn't between -1000000 and 1000000")
}

test "a bad vary line is refused" {
  (line, message) = each(
    ("front from 170 to 190", "expected: vary PART from MM to MM by MM"),
    ("front from 0 to 190 by 5", "expected whole millimeters above 0, but found '0'"),
    ("front from 170 to 190.5 by 5", "expected whole millimeters above 0, but found '190.5'"),
    ("front from 170 to 190 by -5", "expected whole millimeters above 0, but found '-5'"),
    ("front from 171 to 170 by 5", "the range from 171 to 170 runs backward"),
    ("Front from 170 to 190 by 5", "this design has no wheel or beam called 'Front'"),
    ("rocker from 170 to 190 by 5", "'rocker' is the chassis, which hangs from no arm"),
    ("rear from 400 to 400 by 5", "'rear' is already varied"),
    ("front from 1 to {Int.max_value()} by 1", "this takes the file beyond 500 variants"),
  )
  expect refusal("{trike}\nvary rear from 300 to 310 by 10\nvary {line}") == "9: {message}"
}

test "a part that's drawn straight below its pivot can't be varied" {
  expect refusal("{trike.replace("150,130", "300,130")}\nvary front from 90 to 99 by 1")
    == "8: 'front' is drawn at the same x as its arm's pivot, so it could slide either way"
}

test "a file may have 500 variants, skipped or not, and any number of plain designs" {
  first = "{trike}\nvary front from 1 to 200 by 10\nvary rear from 301 to 320 by 1"
  second = "{trike.replace("Big", "Second")}\nvary front from 170 to"
  full = read("{first}\n{second} 269 by 1\n{trike.replace("Big", "Plain")}")
  expect full.rovers.size + full.skipped.size == 501
  expect refusal("{first}\n{second} 270 by 1") == "17: this takes the file beyond 500 variants"
  expect names(List.filled_by(501, i => trike.replace("Big", "{i}")).join("\n")).size == 501
}

test "a varied design has to be valid as drawn, and to have a variant that can be built" {
  expect refusal("{trike.replace("at 300", "at 99")}\nvary front from 170 to 190 by 5")
    == "5: 'middle' and 'front' overlap"
  expect refusal("{trike}\nvary front from 10 to 20 by 5")
    == "1: every variant is skipped, starting with Big trike (front 10): 'front' is out of reach"
}

test "a variant can't share its name with another design" {
  (varied, twin) =
    ("{trike}\nvary front from 170 to 190 by 20", trike.replace("trike", "Trike (front 190)"))
  expect refusal("{varied}\n{twin}") == "9: there's already a design called 'Big Trike (front 190)'"
  expect refusal("{twin}\n{varied}") == "8: there's already a design called 'Big trike (front 190)'"
}

test "a variant's name doesn't clash unless both rovers are raced" {
  varied = "{trike}\nvary front from 70 to 170 by 100"
  expect skips(varied) == ["Big trike (front 70): 'front' is out of reach"]
  twin_of_skipped = trike.replace("trike", "trike (front 70)")
  varied_twin = trike.replace("trike", "trike (front 170)") + "\nvary rear from 330 to 330 by 1"
  expect refusal("{varied}\n{each(twin_of_skipped, varied_twin)}") == "accepted"
}

test "a beam whose ends are exactly 1 mm apart in x can slide anywhere" {
  steep = """
    design Steep
    body -20,900 20,900 0,950
    wheel rear at -900 radius 50
    wheel middle at 0 radius 50
    wheel front at 400 radius 50
    wheel lone at 201 radius 20
    beam inner at 200,150 joins middle front travel 45
    beam outer at 200,250 joins inner lone travel 45
    chassis rocker at 100,350 joins rear outer
    vary outer from 400 to 450 by 1
    """
  expect skips(steep).is_empty()  // At 423, rounding leaves them a little closer.
}

test "a design or a variant with tires is the one that would be redrawn by hand" {
  by_hand = """
    design Big trike
      body -100,162.5 100,162.5 0,212.5
      wheel rear at -300 radius 72.5
      wheel middle at 0 radius 62.5
      wheel front at 300 radius 62.5
      beam bogie at 150,142.5 joins middle front travel 20 35
      chassis rocker at 0,182.5 joins rear bogie
    """
  range = each("", "vary bogie from 30 to 230 by 50\nvary front from 80 to 200 by 40")
  expect read("{trike}\n{range}", 12.5) == read("{by_hand}\n{range}")
}

type Hundredths = Int where 0 <= it <= 10_000

// Adds to every radius and height in the text itself. They have to be whole, and are given 0.1 mm
// more, which no F64 holds exactly.
fn raised_by_hand(text: Str, by: Hundredths) -> Text {
  var redone = ""
  for line in reading.lines(text) {
    for i, word in line.words {
      redone.add(match word.cut(',') {
        (x, some(y)) => "{x},{added_by_hand(y, by + 10)} "
        _ if i > 0 and line.words[i - 1] == "radius" => "{added_by_hand(word, by + 10)} "
        _ => "{word} "
      })
    }

    redone.add("\n")
  }

  redone
}

fn added_by_hand(whole: Str, hundredths: Int) -> Text {
  "{(whole.to_int() else panic("not whole: {whole}")) + hundredths / 100}.{(hundredths % 100).zero_pad(2)}"
}

test "any design with tires is built or refused exactly as its redrawing is" (
  sketch: Sketch,
  by: Hundredths,
) {
  (drawing, thickness) = (samples.drawing_of(sketch), F64.from_decimal(by, -2))
  (bare, by_hand) = (raised_by_hand(drawing, 0), raised_by_hand(drawing, by))
  if refusal(by_hand) != "accepted" {
    expect refusal(bare, thickness) == "{refusal(by_hand)} with {thickness} mm tires"
    return
  }

  expect read(bare, thickness) == read(by_hand)

  range = "vary w from 50 to 650 by 40"
  expect read("{bare}{range}", thickness) == read("{by_hand}{range}")
}

test "tires may make wheels touch, but a design is refused if they make them overlap" {
  close = trike.replace("at 300", "at 124.6")
  expect refusal(close, 12.3) == "accepted"
  expect refusal(close, 12.301) == "5: 'middle' and 'front' overlap with 12.301 mm tires"
}

test "a variant with no room for the tires is skipped, and the others are built" {
  // These arms put the front wheel 60, 150 and 226 mm in front of the pivot.
  varied = "{trike}\nvary front from 100 to 240 by 70"
  expect skips(varied).is_empty()
  expect skips(varied, 60.0) == ["Big trike (front 100): 'middle' and 'front' overlap"]
  expect names(varied, 60.0) == ["Big trike (front 170)", "Big trike (front 240)"]

  // As it's drawn, this one has no room for them either, but only its variants race.
  expect names(varied.replace("at 300", "at 210"), 60.0) == names(varied, 60.0)

  expect refusal(varied, 100.0)
    == "1: every variant is skipped, starting with Big trike (front 100): 'rear' and 'middle' overlap"
}

test "tires can't mend a drawing, or take it beyond a kilometer" {
  expect refusal(trike.replace("radius 60", "radius 0"), 10.0) == "3: 0 isn't between 1 and 1000000"
  expect refusal(trike.replace("0,200", "0,999995"), 5.0) == "accepted"
  expect refusal(trike.replace("0,200", "0,999995"), 6.0)
    == "2: 1000001 isn't between -1000000 and 1000000 with 6 mm tires"
}

test "of several mistakes that tires make, the one on the earliest line is given" {
  (body, parts) = ("body 0,9 9,9 0,999999", "wheel a at 0 radius 50\nwheel b at 100 radius 50")
  chassis = "chassis frame at 0,999998 joins a b"
  expect refusal("design A\n{body}\n{parts}\n{chassis}", 5.0).starts_with("2: 1000004 isn't")
  expect refusal("design A\n{parts}\n{chassis}\n{body}", 5.0).starts_with("3: 'a' and 'b' overlap")
  apart = parts.replace("100", "200")
  expect refusal("design A\n{apart}\n{chassis}\n{body}", 5.0).starts_with("4: 1000003 isn't")
}

test "a design that can't be built is refused before a later one that's unfinished" {
  expect refusal("{trike}\ndesign Unfinished", 100.0)
    == "4: 'rear' and 'middle' overlap with 100 mm tires"
}

// Writes a rover's file, whether or not it meets the rules.
fn drawn_by_hand(rover: Design) -> Text {
  var text = "design {rover.name}\nbody {rover.body.map(p => "{p.x},{p.y}").join(" ")}"
  for wheel in rover.wheels {
    text.add("\nwheel {wheel.name} at {wheel.axle.x} radius {wheel.radius}")
  }

  for i, beam in rover.beams {
    ends = beam.ends.map(end => "{rover.name_of(end)}").join(" ")
    words = "{beam.name} at {beam.pivot.x},{beam.pivot.y} joins {ends}"
    text.add(match rover.joints.first_where(joint => joint.beam == i) {
      some(joint) => "\nbeam {words} travel {joint.down} {joint.up}"
      none => "\nchassis {words}"
    })
  }

  text
}

test "any variant is built or skipped as it would be accepted or refused if drawn by hand" (
  sketch: Sketch,
  pick: u8,
  extra: u8,
  is_far: Bool,
) {
  drawn = samples.design_of(sketch)
  beam = drawn.beams[Int(pick) / 2 % drawn.beams.size]
  part = beam.ends[Int(pick) % 2]
  height = drawn.arm(beam, part).y.abs().to_int() else panic("heights are whole")
  length = max(height, 1) + Int(extra) + if is_far { 999_800 } else { 0 }
  by_hand = drawn_by_hand(variants.resized(drawn, [Arm { part, length }]))
  (part_name, name) = (drawn.name_of(part), "Sketch ({drawn.name_of(part)} {length})")
  varied = "{samples.drawing_of(sketch)}\nvary {part_name} from {length} to {length} by 1"
  match refusal(by_hand).cut_text(": ").1 {
    none => expect rover_of(varied) == Design { ..rover_of(by_hand), name }
    some(reason) =>
      expect refusal(varied) == "1: every variant is skipped, starting with {name}: {reason}"
  }
}
