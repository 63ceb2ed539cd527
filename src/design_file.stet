// Reads a file of designs. README.md describes the format.
import unicode
import ./design { Beam, Design, Joint, Part, Wheel, are_apart }
import ./geometry { Point, point }
import ./lineup { Lineup, Skipped }
import ./reading { Line, Mistake, max_coordinate }
import ./tires { Thickness }
import ./variants { Arm, OutOfReach }
import ./vary_line { Range }

// In millimeters: the least radius, height above the ground, and width of a beam.
const min_size = 1.0

const max_variants = 500  // in a file, skipped or not

// Every rover gets tires of this thickness.
pub fn parse(text: Str, thickness: Thickness = 0.0) -> Lineup {
  claim if succeeds {
    every rover in result.rovers { are_apart(rover.wheels) }
  }

  var drafts = List<Draft>()
  for line in reading.lines(text) {
    if line.words[0] == "design" {
      name = line.text.words().list()[1..].join(" ")
      if name.is_empty() { fail line.mistake("expected: design NAME") }
      if drafts.any(draft => unicode.name_key(draft.design.name) == unicode.name_key(name)) {
        fail line.mistake("there's already a design called '{name}'")
      }

      drafts.push(Draft(line, name))
    } else {
      if drafts.is_empty() { fail line.mistake("expected: design NAME") }
      drafts[drafts.size - 1].read(line)
    }
  }

  if drafts.is_empty() { fail Mistake { line: none, message: "there are no designs" } }
  line_up(drafts, thickness)
}

fn line_up(drafts: [Draft], thickness: Thickness) -> Lineup {
  claim if succeeds { design.all_apart(result.rovers) }

  // Whatever its tires, each rover has the arms that were drawn, or that its name gives.
  claim if succeeds {
    every rover in result.rovers {
      any draft in drafts { is_built_from(rover, draft.design) }
    }
  }

  var all = Lineup {}, names = Set<Text>(), room = max_variants
  for draft in drafts {
    draft.check_finished()
    own = if draft.ranges.is_empty() {
      Lineup { rovers: [draft.build_plain(thickness)] }
    } else {
      draft.vary(thickness, edit room)
    }

    for rover in own.rovers {
      key = unicode.name_key(rover.name)
      if names.has(key) {
        fail draft.heading.mistake("there's already a design called '{rover.name}'")
      }

      names.add(key)
    }

    all.rovers.extend(own.rovers)
    all.skipped.extend(own.skipped)
  }

  all
}

spec fn is_built_from(rover: Design, drawn: Design) -> Bool {
  any arms: List<Arm> {
    (every arm in arms { is_part_of(arm.part, drawn) })
      and rover.name == variants.name(drawn, arms)
      and variants.has_lengths(rover, drawn, arms)
  }
}

spec fn is_part_of(part: Part, drawn: Design) -> Bool {
  match part {
    :wheel(i) => 0 <= i < drawn.wheels.size
    :beam(i) => 0 <= i < drawn.beams.size
  }
}

type Draft {
  heading: Line,
  design: Design,
  loose: Map<Text, Loose> = Map(),
  has_chassis: Bool = false,
  drawing: List<Line> = [],  // the lines that have been read, apart from those that vary an arm
  ranges: List<Range> = [],
  slack: F64 = 0.0,  // how far rounding may have moved the parts, in mm
}
  claim are_apart(@design.wheels)

fn Draft.new(heading: Line, name: Str) -> Draft {
  Draft {
    heading,
    design: Design { name, drawn_as: name, body: [], wheels: [], beams: [], joints: [] },
  }
}

// A part that no beam has joined yet.
type Loose = wheel(Int) | beam(index: Int, down: F64, up: F64)

fn Draft.read(edit self, line: Line) {
  match line.words[0] {
    "body" => @read_body(line)
    "wheel" => @read_wheel(line)
    "beam" => @read_beam(line)
    "chassis" => @read_chassis(line)
    "vary" => return @read_range(line)
    other =>
      fail line.mistake("expected design, body, wheel, beam, chassis or vary, but found '{other}'")
  }

  @drawing.push(line)
}

fn Draft.read_range(edit self, line: Line) {
  range = vary_line.read(line)
  if @ranges.any(earlier => earlier.name == range.name) {
    fail line.mistake("'{range.name}' is already varied")
  }

  @ranges.push(range)
}

fn Draft.read_body(edit self, line: Line) {
  if not @design.body.is_empty() { fail line.mistake("this design already has a body") }
  if line.words.size < 4 { fail line.mistake("expected: body X,Y X,Y X,Y ...") }
  @design.body = line.words[1..].map(word => read_point_in_air(line, word))
}

fn Draft.read_wheel(edit self, line: Line) {
  [_, name, "at", x, "radius", size] =
    line.words else fail line.mistake("expected: wheel NAME at X radius R")

  @check_new_part(line, name)
  radius = line.read_number(size, min_size, max_coordinate)
  wheel = Wheel { name, axle: point(line.read_coordinate(x), radius), radius }
  if @design.wheels.first_where(earlier => earlier.overlaps(wheel)) is some(other) {
    fail line.mistake("'{other.name}' and '{name}' overlap")
  }

  @loose[name] = :wheel(@design.wheels.size)
  @design.wheels.push(wheel)
}

fn Draft.read_beam(edit self, line: Line) {
  usage = "expected: beam NAME at X,Y joins PART PART travel DEGREES, or travel DOWN UP"
  [_, name, "at", pivot, "joins", first, second, "travel", down, ..] =
    line.words else fail line.mistake(usage)

  if line.words.size > 10 { fail line.mistake(usage) }
  up = line.words[line.words.size - 1]
  @add_beam(line, name, pivot, first, second)
  @loose[name] = :beam(
    @design.beams.size - 1,
    line.read_number(down, 0.0, 180.0),
    line.read_number(up, 0.0, 180.0),
  )
}

fn Draft.read_chassis(edit self, line: Line) {
  [_, name, "at", pivot, "joins", first, second] =
    line.words else fail line.mistake("expected: chassis NAME at X,Y joins PART PART")

  @add_beam(line, name, pivot, first, second)
  @has_chassis = true
}

fn Draft.add_beam(edit self, line: Line, name: Str, pivot: Str, first: Str, second: Str) {
  @check_new_part(line, name)
  ends = [@hang(line, first), @hang(line, second)]
  if (@design.position(ends[0]).x - @design.position(ends[1]).x).abs() < min_size - @slack {
    fail line.mistake("'{first}' and '{second}' have to be at least {min_size} mm apart in x")
  }

  @design.beams.push(Beam { name, pivot: read_point_in_air(line, pivot), ends })
}

// Hangs a part from the beam that's being added. Each can hang only once, so they form a tree.
fn Draft.hang(edit self, line: Line, name: Str) -> Part {
  part = @loose.swap_remove(name) else {
    if @has_part(name) { fail line.mistake("'{name}' is already joined to a beam") }
    fail line.mistake("no wheel or beam called '{name}' comes before this line")
  }

  match part {
    :wheel(index) => :wheel(index)
    :beam(index, down, up) => {
      @design.joints.push(Joint { beam: index, parent: @design.beams.size, down, up })
      :beam(index)
    }
  }
}

fn Draft.has_part(self, name: Str) -> Bool { @design.part_called(name) is not none }

fn Draft.check_new_part(self, line: Line, name: Str) {
  if @has_chassis {
    fail line.mistake("no wheel or beam can come after the chassis")
  }

  if @has_part(name) { fail line.mistake("there's already a part called '{name}'") }
}

fn Draft.check_finished(self) {
  if @design.body.is_empty() { fail @heading.mistake("this design has no body") }
  if not @has_chassis { fail @heading.mistake("this design has no chassis") }
  if @loose.keys().first() is some(name) { fail @heading.mistake("no beam joins '{name}'") }
}

// Returns the rover of a finished design that varies no arm. Only its tires can spoil it.
fn Draft.build_plain(self, thickness: Thickness) -> Design {
  claim if succeeds {
    result.name == @design.name and variants.has_lengths(result, @design, [])
  }

  @build([], thickness) catch e {
    match e {
      OutOfReach(_) => panic("no arm is varied")
      Mistake(mistake) => fail Mistake {
        ..mistake,
        message: "{mistake.message} {tires.caption(thickness)}",
      }
    }
  }
}

// Returns a finished design's variants. `room` is how many more the file may have.
fn Draft.vary(self, thickness: Thickness, edit room: Int) -> Lineup {
  claim if succeeds { design.all_apart(result.rovers) }
  claim if succeeds {
    every rover in result.rovers { is_built_from(rover, @design) }
  }

  var choices = List<List<Arm>>(), count = 1
  for range in @ranges {
    if range.count() > room / count {
      fail range.line.mistake("this takes the file beyond {max_variants} variants")
    }

    count *= range.count()
    choices.push(range.arms(@design))
  }

  room -= count
  var found = Lineup {}
  for arms in variants.combinations(choices) {
    rover = @build(arms, thickness) catch e {
      reason = match e {
        OutOfReach(arm) => "'{@design.name_of(arm.part)}' is out of reach"
        Mistake(mistake) => mistake.message
      }

      found.skipped.push(Skipped { name: variants.name(@design, arms), reason })
      continue
    }

    found.rovers.push(rover)
  }

  if found.rovers.is_empty() {
    first = found.skipped[0]
    fail @heading.mistake("every variant is skipped, starting with {first.name}: {first.reason}")
  }

  found
}

// Returns the design with these arms and tires. It's read from its own drawing, so that it meets
// every rule that one drawn by hand would.
fn Draft.build(self, arms: [Arm], thickness: Thickness) -> Design {
  claim if succeeds { are_apart(result.wheels) }
  claim if succeeds {
    result.name == variants.name(@design, arms) and variants.has_lengths(result, @design, arms)
  }

  resized = variants.resized(tires.fitted(@design, thickness), arms)
  var draft = Draft(@heading, @design.name)
  draft.slack = variants.slack
  for line in @drawing { draft.read(redrawn(line, resized)) }
  rover = Design { ..draft.design, name: variants.name(@design, arms) }
  if not variants.measures_up(rover, @design, arms) { panic("an arm has the wrong length") }

  rover
}

// Returns a line of a drawing, with its body, wheel or pivot as this rover has it.
fn redrawn(take line: Line, rover: Design) -> Line {
  if line.words[0] == "body" {
    for i, corner in rover.body { line.words[i + 1] = written(corner) }
    return line
  }

  match rover.part_called(line.words[1]) else panic("the rover has the same parts") {
    :wheel(i) => {
      line.words[3] = "{rover.wheels[i].axle.x}"
      line.words[5] = "{rover.wheels[i].radius}"
    }
    :beam(i) => line.words[3] = written(rover.beams[i].pivot)
  }

  line
}

fn written(at: Point) -> Text { "{at.x},{at.y}" }

fn read_point_in_air(line: Line, word: Str) -> Point {
  found = line.read_point(word)
  if found.y < min_size {
    fail line.mistake("{word} has to be at least {min_size} mm above the ground")
  }

  found
}
