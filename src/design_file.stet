// Reads a file of designs. README.md describes the format.
import unicode
import ./design { Beam, Design, Joint, Part, Wheel, are_apart }
import ./drawing { Drawing, min_size, overlap, too_narrow }
import ./geometry { Point, point }
import ./lineup { Lineup, Skipped }
import ./reading { Line, Mistake, max_coordinate }
import ./tires { Thickness }
import ./variants { Arm, OutOfReach }
import ./vary_line

const max_variants = 500  // in a file, skipped or not

// Every rover gets tires of this thickness.
pub fn parse(text: Str, thickness: Thickness = 0.0) -> Lineup {
  claim if succeeds {
    every rover in result.rovers { are_apart(rover.wheels) }
  }

  var drafts = List<Draft>()
  for line in reading.lines(text) {
    if line.words[0] == "design" {
      name = line.text.words().list()[1..].join(" ")
      if name.is_empty() { fail line.mistake("expected: design NAME") }
      if drafts.any(
        draft => unicode.name_key(draft.drawing.design.name) == unicode.name_key(name)
      ) {
        fail line.mistake("there's already a design called '{name}'")
      }

      drafts.push(Draft(line, name))
    } else {
      if drafts.is_empty() { fail line.mistake("expected: design NAME") }
      drafts[drafts.size - 1].read(line)
    }
  }

  if drafts.is_empty() { fail Mistake { line: none, message: "there are no designs" } }
  line_up(drafts, thickness)
}

fn line_up(drafts: [Draft], thickness: Thickness) -> Lineup {
  claim if succeeds { design.all_apart(result.rovers) }

  // Whatever its tires, each rover has the arms that were drawn, or that its name gives.
  claim if succeeds {
    every rover in result.rovers {
      any draft in drafts { is_built_from(rover, draft.drawing.design) }
    }
  }

  var all = Lineup {}, names = Set<Text>(), room = max_variants
  for draft in drafts {
    draft.check_finished()
    own = if draft.drawing.ranges.is_empty() {
      Lineup { rovers: [build_plain(draft.drawing, thickness)] }
    } else {
      build_variants(draft.drawing, thickness, edit room)
    }

    for rover in own.rovers {
      key = unicode.name_key(rover.name)
      if names.has(key) {
        fail draft.drawing.heading.mistake("there's already a design called '{rover.name}'")
      }

      names.add(key)
    }

    all.rovers.extend(own.rovers)
    all.skipped.extend(own.skipped)
  }

  all
}

spec fn is_built_from(rover: Design, drawn: Design) -> Bool {
  any arms: List<Arm> {
    (every arm in arms { is_part_of(arm.part, drawn) })
      and rover.name == variants.name(drawn, arms)
      and variants.has_lengths(rover, drawn, arms)
  }
}

spec fn is_part_of(part: Part, drawn: Design) -> Bool {
  match part {
    :wheel(i) => 0 <= i < drawn.wheels.size
    :beam(i) => 0 <= i < drawn.beams.size
  }
}

// A drawing that's being read.
type Draft { drawing: Drawing, loose: Map<Text, Loose> = Map(), has_chassis: Bool = false }
  claim are_apart(@drawing.design.wheels)

// A part that no beam has joined yet.
type Loose = wheel(Int) | beam(index: Int, down: F64, up: F64)

fn Draft.new(heading: Line, name: Str) -> Draft {
  blank = Design { name, drawn_as: name, body: [], wheels: [], beams: [], joints: [] }
  Draft { drawing: Drawing { heading, design: blank } }
}

fn Draft.read(edit self, line: Line) {
  match line.words[0] {
    "body" => @read_body(line)
    "wheel" => @read_wheel(line)
    "beam" => @read_beam(line)
    "chassis" => @read_chassis(line)
    "vary" => @read_range(line)
    other =>
      fail line.mistake("expected design, body, wheel, beam, chassis or vary, but found '{other}'")
  }
}

fn Draft.read_range(edit self, line: Line) {
  range = vary_line.read(line)
  if @drawing.ranges.any(earlier => earlier.name == range.name) {
    fail line.mistake("'{range.name}' is already varied")
  }

  @drawing.ranges.push(range)
}

fn Draft.read_body(edit self, line: Line) {
  if not @drawing.design.body.is_empty() { fail line.mistake("this design already has a body") }
  if line.words.size < 4 { fail line.mistake("expected: body X,Y X,Y X,Y ...") }
  @drawing.design.body = line.words[1..].map(word => read_point_in_air(line, word))
  @drawing.body_line = line.number
}

fn Draft.read_wheel(edit self, line: Line) {
  [_, name, "at", x, "radius", size] =
    line.words else fail line.mistake("expected: wheel NAME at X radius R")

  @check_new_part(line, name)
  radius = line.read_number(size, min_size, max_coordinate)
  wheel = Wheel { name, axle: point(line.read_coordinate(x), radius), radius }
  if overlap(wheel, @drawing.design.wheels) is some(message) { fail line.mistake(message) }

  @loose[name] = :wheel(@drawing.design.wheels.size)
  @drawing.design.wheels.push(wheel)
  @drawing.wheel_lines.push(line.number)
}

fn Draft.read_beam(edit self, line: Line) {
  usage = "expected: beam NAME at X,Y joins PART PART travel DEGREES, or travel DOWN UP"
  [_, name, "at", pivot, "joins", first, second, "travel", down, ..] =
    line.words else fail line.mistake(usage)

  if line.words.size > 10 { fail line.mistake(usage) }
  up = line.words[line.words.size - 1]
  @add_beam(line, name, pivot, first, second)
  @loose[name] = :beam(
    @drawing.design.beams.size - 1,
    line.read_number(down, 0.0, 180.0),
    line.read_number(up, 0.0, 180.0),
  )
}

fn Draft.read_chassis(edit self, line: Line) {
  [_, name, "at", pivot, "joins", first, second] =
    line.words else fail line.mistake("expected: chassis NAME at X,Y joins PART PART")

  @add_beam(line, name, pivot, first, second)
  @has_chassis = true
}

fn Draft.add_beam(edit self, line: Line, name: Str, pivot: Str, first: Str, second: Str) {
  @check_new_part(line, name)
  ends = [@hang(line, first), @hang(line, second)]
  if too_narrow(ends, @drawing.design) is some(message) { fail line.mistake(message) }
  @drawing.design.beams.push(Beam { name, pivot: read_point_in_air(line, pivot), ends })
  @drawing.beam_lines.push(line.number)
}

// Hangs a part from the beam that's being added. Each can hang only once, so they form a tree.
fn Draft.hang(edit self, line: Line, name: Str) -> Part {
  part = @loose.swap_remove(name) else {
    if @has_part(name) { fail line.mistake("'{name}' is already joined to a beam") }
    fail line.mistake("no wheel or beam called '{name}' comes before this line")
  }

  match part {
    :wheel(index) => :wheel(index)
    :beam(index, down, up) => {
      @drawing.design.joints.push(Joint {
        beam: index,
        parent: @drawing.design.beams.size,
        down,
        up,
      })

      :beam(index)
    }
  }
}

fn Draft.has_part(self, name: Str) -> Bool { @drawing.design.part_called(name) is not none }

fn Draft.check_new_part(self, line: Line, name: Str) {
  if @has_chassis {
    fail line.mistake("no wheel or beam can come after the chassis")
  }

  if @has_part(name) { fail line.mistake("there's already a part called '{name}'") }
}

fn Draft.check_finished(self) {
  if @drawing.design.body.is_empty() { fail @drawing.heading.mistake("this design has no body") }
  if not @has_chassis { fail @drawing.heading.mistake("this design has no chassis") }
  if @loose.keys().first() is some(name) { fail @drawing.heading.mistake("no beam joins '{name}'") }
}

fn read_point_in_air(line: Line, word: Str) -> Point {
  found = line.read_point(word)
  if found.y < min_size {
    fail line.mistake("{word} has to be at least {min_size} mm above the ground")
  }

  found
}

// Returns the rover of a drawing that varies no arm. Only its tires can spoil it.
fn build_plain(drawn: Drawing, thickness: Thickness) -> Design {
  claim if succeeds {
    result.name == drawn.design.name and variants.has_lengths(result, drawn.design, [])
  }

  checked(tires.fitted(drawn.design, thickness), drawn, []) catch mistake {
    fail Mistake { ..mistake, message: "{mistake.message} {tires.caption(thickness)}" }
  }
}

// `room` is how many more variants the file may have.
fn build_variants(drawn: Drawing, thickness: Thickness, edit room: Int) -> Lineup {
  claim if succeeds { design.all_apart(result.rovers) }
  claim if succeeds {
    every rover in result.rovers { is_built_from(rover, drawn.design) }
  }

  fitted = tires.fitted(drawn.design, thickness)
  var found = Lineup {}
  for arms in arms_to_try(drawn, edit room) {
    rover = checked(variants.resized(fitted, arms), drawn, arms) catch e {
      reason = match e {
        OutOfReach(arm) => "'{drawn.design.name_of(arm.part)}' is out of reach"
        Mistake(mistake) => mistake.message
      }

      found.skipped.push(Skipped { name: variants.name(drawn.design, arms), reason })
      continue
    }

    found.rovers.push(rover)
  }

  if found.rovers.is_empty() {
    first = found.skipped[0]
    fail drawn.heading.mistake(
      "every variant is skipped, starting with {first.name}: {first.reason}"
    )
  }

  found
}

// Returns the varied arms of each variant, and takes their number off `room`. They're counted
// before they're listed, since a range can be far too long to list.
fn arms_to_try(drawn: Drawing, edit room: Int) -> List<List<Arm>> {
  var choices = List<List<Arm>>(), count = 1
  for range in drawn.ranges {
    if range.count() > room / count {
      fail range.line.mistake("this takes the file beyond {max_variants} variants")
    }

    count *= range.count()
    choices.push(range.arms(drawn.design))
  }

  room -= count
  variants.combinations(choices)
}

// Names a rover that has been given its tires and these arms, if it meets every rule that one drawn
// by hand would.
fn checked(take rover: Design, drawn: Drawing, arms: [Arm]) -> Design {
  claim if succeeds { are_apart(result.wheels) }
  claim if succeeds {
    result.name == variants.name(drawn.design, arms)
      and variants.has_lengths(result, drawn.design, arms)
  }

  rover.name = variants.name(drawn.design, arms)
  drawn.check(rover)
  if not variants.measures_up(rover, drawn.design, arms) { panic("an arm has the wrong length") }

  rover
}
