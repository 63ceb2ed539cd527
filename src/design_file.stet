// Reads a file of designs. README.md describes the format.
import unicode
import ./design { Beam, Design, Joint, Part, Wheel, are_apart }
import ./drawing { Drawing, min_size, overlap, too_narrow }
import ./geometry { Point, point }
import ./reading { Line, Mistake, max_coordinate }
import ./vary_line

// Returns a draft of each design, in the file's order.
pub fn parse(text: Str) -> List<Draft> {
  var drafts = List<Draft>()
  for line in reading.lines(text) {
    if line.words[0] == "design" {
      name = line.text.words().list()[1..].join(" ")
      if name.is_empty() { fail line.mistake("expected: design NAME") }
      key = unicode.name_key(name)
      if drafts.any(draft => unicode.name_key(draft.drawing.design.name) == key) {
        fail line.mistake("there's already a design called '{name}'")
      }

      drafts.push(Draft(line, name))
    } else {
      if drafts.is_empty() { fail line.mistake("expected: design NAME") }
      drafts[drafts.size - 1].read(line)
    }
  }

  if drafts.is_empty() { fail Mistake { line: none, message: "there are no designs" } }
  drafts
}

// A drawing whose lines have each been checked, but which may still lack some.
pub type Draft {
  pub readonly drawing: Drawing,
  loose: Map<Text, Loose> = Map(),
  has_chassis: Bool = false,
}
  claim are_apart(@drawing.design.wheels)

// A part that no beam has joined yet.
type Loose = wheel(Int) | beam(index: Int, down: F64, up: F64)

fn Draft.new(heading: Line, name: Str) -> Draft {
  blank = Design { name, drawn_as: name, body: [], wheels: [], beams: [], joints: [] }
  Draft { drawing: Drawing { heading, design: blank } }
}

fn Draft.read(edit self, line: Line) {
  match line.words[0] {
    "body" => @read_body(line)
    "wheel" => @read_wheel(line)
    "beam" => @read_beam(line)
    "chassis" => @read_chassis(line)
    "vary" => @read_range(line)
    other =>
      fail line.mistake("expected design, body, wheel, beam, chassis or vary, but found '{other}'")
  }
}

fn Draft.read_range(edit self, line: Line) {
  range = vary_line.read(line)
  if @drawing.ranges.any(earlier => earlier.name == range.name) {
    fail line.mistake("'{range.name}' is already varied")
  }

  @drawing.ranges.push(range)
}

fn Draft.read_body(edit self, line: Line) {
  if not @drawing.design.body.is_empty() { fail line.mistake("this design already has a body") }
  if line.words.size < 4 { fail line.mistake("expected: body X,Y X,Y X,Y ...") }
  @drawing.design.body = line.words[1..].map(word => read_point_in_air(line, word))
  @drawing.body_line = line.number
}

fn Draft.read_wheel(edit self, line: Line) {
  [_, name, "at", x, "radius", size] =
    line.words else fail line.mistake("expected: wheel NAME at X radius R")

  @check_new_part(line, name)
  radius = line.read_number(size, min_size, max_coordinate)
  wheel = Wheel { name, axle: point(line.read_coordinate(x), radius), radius }
  if overlap(wheel, @drawing.design.wheels) is some(message) { fail line.mistake(message) }

  @loose[name] = :wheel(@drawing.design.wheels.size)
  @drawing.design.wheels.push(wheel)
  @drawing.wheel_lines.push(line.number)
}

fn Draft.read_beam(edit self, line: Line) {
  usage = "expected: beam NAME at X,Y joins PART PART travel DEGREES, or travel DOWN UP"
  [_, name, "at", pivot, "joins", first, second, "travel", down, ..] =
    line.words else fail line.mistake(usage)

  if line.words.size > 10 { fail line.mistake(usage) }
  up = line.words[line.words.size - 1]
  @add_beam(line, name, pivot, first, second)
  @loose[name] = :beam(
    @drawing.design.beams.size - 1,
    line.read_number(down, 0.0, 180.0),
    line.read_number(up, 0.0, 180.0),
  )
}

fn Draft.read_chassis(edit self, line: Line) {
  [_, name, "at", pivot, "joins", first, second] =
    line.words else fail line.mistake("expected: chassis NAME at X,Y joins PART PART")

  @add_beam(line, name, pivot, first, second)
  @has_chassis = true
}

fn Draft.add_beam(edit self, line: Line, name: Str, pivot: Str, first: Str, second: Str) {
  @check_new_part(line, name)
  ends = [@hang(line, first), @hang(line, second)]
  if too_narrow(ends, @drawing.design) is some(message) { fail line.mistake(message) }
  @drawing.design.beams.push(Beam { name, pivot: read_point_in_air(line, pivot), ends })
  @drawing.beam_lines.push(line.number)
}

// Hangs a part from the beam that's being added. Each can hang only once, so they form a tree.
fn Draft.hang(edit self, line: Line, name: Str) -> Part {
  part = @loose.swap_remove(name) else {
    if @has_part(name) { fail line.mistake("'{name}' is already joined to a beam") }
    fail line.mistake("no wheel or beam called '{name}' comes before this line")
  }

  match part {
    :wheel(index) => :wheel(index)
    :beam(index, down, up) => {
      parent = @drawing.design.beams.size
      @drawing.design.joints.push(Joint { beam: index, parent, down, up })
      :beam(index)
    }
  }
}

fn Draft.has_part(self, name: Str) -> Bool { @drawing.design.part_called(name) is not none }

fn Draft.check_new_part(self, line: Line, name: Str) {
  if @has_chassis {
    fail line.mistake("no wheel or beam can come after the chassis")
  }

  if @has_part(name) { fail line.mistake("there's already a part called '{name}'") }
}

pub fn Draft.check_finished(self) {
  if @drawing.design.body.is_empty() { fail @drawing.heading.mistake("this design has no body") }
  if not @has_chassis { fail @drawing.heading.mistake("this design has no chassis") }
  if @loose.keys().first() is some(name) { fail @drawing.heading.mistake("no beam joins '{name}'") }
}

fn read_point_in_air(line: Line, word: Str) -> Point {
  found = line.read_point(word)
  if found.y < min_size {
    fail line.mistake("{word} has to be at least {min_size} mm above the ground")
  }

  found
}
