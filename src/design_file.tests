import ./lineup
import ./tires { Thickness }
import ./samples { rover_of }

pub const trike = """
  design Big trike
    body -100,150 100,150 0,200
    wheel rear at -300 radius 60
    wheel middle at 0 radius 50
    wheel front at 300 radius 50
    beam bogie at 150,130 joins middle front travel 20 35
    chassis rocker at 0,170 joins rear bogie
  """

pub fn refusal(text: Str, thickness: Thickness = 0.0) -> Text {
  _ = lineup.read(text, thickness) catch e { return "{e.line else 0}: {e.message}" }
  "accepted"
}

fn refusal_after(before: Str, after: Str) -> Text { refusal(trike.replace(before, after)) }

test "a design becomes a tree of beams, with its wheels on level ground" {
  expect lineup.read(trike).rovers == [
    Design {
      name: "Big trike",
      drawn_as: "Big trike",
      body: [point(-100.0, 150.0), point(100.0, 150.0), point(0.0, 200.0)],
      wheels: [
        Wheel { name: "rear", axle: point(-300.0, 60.0), radius: 60.0 },
        Wheel { name: "middle", axle: point(0.0, 50.0), radius: 50.0 },
        Wheel { name: "front", axle: point(300.0, 50.0), radius: 50.0 },
      ],
      beams: [
        Beam { name: "bogie", pivot: point(150.0, 130.0), ends: [:wheel(1), :wheel(2)] },
        Beam { name: "rocker", pivot: point(0.0, 170.0), ends: [:wheel(0), :beam(0)] },
      ],
      joints: [Joint { beam: 0, parent: 1, down: 20.0, up: 35.0 }],
    },
  ]
  expect rover_of(trike).bounds() == (point(-360.0, 0.0), point(350.0, 200.0))
}

test "one number is the travel both ways" {
  expect rover_of(trike.replace("20 35", "25")).joints
    == [Joint { beam: 0, parent: 1, down: 25.0, up: 25.0 }]
}

test "parts that don't make one tree are refused" {
  expect refusal_after("rear bogie", "rear front") == "7: 'front' is already joined to a beam"
  expect refusal_after("middle front", "front front") == "6: 'front' is already joined to a beam"
  expect refusal_after("middle front", "middle bogie")
    == "6: no wheel or beam called 'bogie' comes before this line"
  expect refusal_after("wheel rear", "wheel spare at 900 radius 9\nwheel rear")
    == "1: no beam joins 'spare'"
  expect refusal_after("wheel middle", "wheel rear") == "4: there's already a part called 'rear'"
  expect refusal_after("chassis", "#") == "1: this design has no chassis"
  expect refusal("{trike}\nwheel spare at 9 radius 9")
    == "8: no wheel or beam can come after the chassis"
}

test "sizes that make no rover are refused" {
  expect refusal_after("radius 60", "radius 0") == "3: 0 isn't between 1 and 1000000"
  expect refusal_after("20 35", "-20 35") == "6: -20 isn't between 0 and 180"
  expect refusal_after("at 150,130", "at -299.5,130")
    == "7: 'rear' and 'bogie' have to be at least 1 mm apart in x"
  expect refusal_after("0,200", "0,0") == "2: 0,0 has to be at least 1 mm above the ground"
}

test "wheels that overlap are refused at the later one's line, whichever beams they hang from" {
  expect refusal_after("at 300", "at 99") == "5: 'middle' and 'front' overlap"
  expect refusal_after("at 300", "at -400") == "5: 'rear' and 'front' overlap"
  expect refusal_after("at 0 radius 50", "at -300 radius 60") == "4: 'rear' and 'middle' overlap"
}

test "of several wheels that one overlaps, the earliest is named" {
  expect refusal_after("at 300 radius 50", "at -20 radius 900") == "5: 'rear' and 'front' overlap"
}

test "wheels may touch, or be too close by up to 0.0001 mm, wherever they're drawn" {
  // Axles at heights of 90 and 40 are 130 mm apart when they're 120 mm apart in x.
  (big, small, gap, is_accepted) = each(
    (50, 50, 100.0, true),
    (50, 50, 99.9999, true),
    (50, 50, 99.99989, false),
    (90, 40, 120.0, true),
    (90, 40, 119.0, false),
  )
  x = each(0.0, 100.0, 777.0, 999_000.0)
  text = trike
    .replace("at 0 radius 50", "at {x} radius {big}")
    .replace("at 300 radius 50", "at {(x + gap).to_fixed(5)} radius {small}")
  expect refusal(text) == if is_accepted { "accepted" } else { "5: 'middle' and 'front' overlap" }
}

test "a file needs designs, each with its own name and one body" {
  expect refusal("# nothing") == "0: there are no designs"
  expect refusal_after("design", "#") == "2: expected: design NAME"
  expect refusal("{trike}\ndesign BIG  trike") == "8: there's already a design called 'BIG trike'"
  expect refusal_after("body", "#") == "1: this design has no body"
  expect refusal("{trike}\nbody 0,9 9,9 9,20") == "8: this design already has a body"
  expect refusal_after("20 35", "20 35 50").starts_with("6: expected: beam NAME")
}

expect rover_of(trike.replace("Big trike", "Big, red trike # mark 2")).name == "Big, red trike"

test "a beam's joint is with the beam that it hangs from, however deep" {
  expect samples.nested_bogies().joints == [
    Joint { beam: 0, parent: 1, down: 10.0, up: 30.0 },
    Joint { beam: 1, parent: 2, down: 60.0, up: 60.0 },
  ]
}
