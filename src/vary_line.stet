// Reads a line such as `vary middle from 180 to 260 by 20`.
import ./design { Design }
import ./reading { Line }
import ./variants { Arm }

type Length = Int where it > 0

pub type Range {
  pub readonly line: Line,
  pub readonly name: Text,
  from: Length,
  to: Length,
  by: Length,
} where from <= to

pub fn read(line: Line) -> Range {
  [_, name, "from", first, "to", last, "by", stride] =
    line.words else fail line.mistake("expected: vary PART from MM to MM by MM")

  (from, to, by) = (read_length(line, first), read_length(line, last), read_length(line, stride))
  if from > to {
    fail line.mistake("the range from {from} to {to} runs backward")
  }

  Range { line, name, from, to, by }
}

fn read_length(line: Line, word: Str) -> Length {
  if word.to_int() is some(length) and length > 0 { return length }
  fail line.mistake("expected whole millimeters above 0, but found '{word}'")
}

pub fn Range.count(self) -> Int { (@to - @from) / @by + 1 }

pub fn Range.arms(self, rover: Design) -> List<Arm> {
  part = rover.part_called(@name)
    else fail @line.mistake("this design has no wheel or beam called '{@name}'")

  pivot = rover.pivot_above(part)
    else fail @line.mistake("'{@name}' is the chassis, which hangs from no arm")

  if rover.position(part).x == pivot.x {
    fail @line.mistake(
      "'{@name}' is drawn at the same x as its arm's pivot, so it could slide either way"
    )
  }

  List.filled_by(@count(), i => Arm { part, length: @from + i * @by })
}
