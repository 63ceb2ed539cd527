// What the files for designs and for the ground have in common: lines of words, numbers and points.
import ./geometry { Point, point }

// Further out than a kilometer, rounding would begin to eat into the solver's tolerance.
pub const max_coordinate = 1_000_000.0

// Something that's wrong in a file, and its line if it has one.
pub data Mistake { line: Int?, message: Text }

pub data Line { number: Int, text: Text, words: List<Text> }

// Returns the lines that say something. Each ends at LF, CR or CR LF. A # begins a comment, and a
// comma may have spaces around it.
pub fn lines(text: Str) -> List<Line> {
  var found = List<Line>()
  plain = text.trim_prefix("\u{feff}").replace("\r\n", "\n").replace("\r", "\n")
  for index, whole in plain.lines() {
    written = whole.cut('#').0.trim()
    content = written.split(',').map(piece => piece.trim()).join(",")
    words = content.words().map(word => "{word}")
    if not words.is_empty() { found.push(Line { number: index + 1, text: written, words }) }
  }

  found
}

pub fn Line.mistake(self, message: Str) -> Mistake { Mistake { line: @number, message } }

pub fn Line.read_number(self, word: Str, low: F64, high: F64) -> F64 {
  claim if succeeds { low <= result <= high }

  value = word.to_float() else fail @mistake("expected a number, but found '{word}'")
  if not (low <= value <= high) { fail @mistake(out_of_range(word, low, high)) }
  value
}

pub fn out_of_range(word: Str, low: F64, high: F64) -> Text {
  "{word} isn't between {low} and {high}"
}

pub fn Line.read_coordinate(self, word: Str) -> F64 {
  @read_number(word, -max_coordinate, max_coordinate)
}

pub fn Line.read_point(self, word: Str) -> Point {
  (x, some(y)) =
    word.cut(',') else fail @mistake("expected a point such as 120,40, but found '{word}'")

  point(@read_coordinate(x), @read_coordinate(y))
}

expect lines("\u{feff}# a comment\r\n\r\n a  1 , 2 # more\r\n")
  == [Line { number: 3, text: "a  1 , 2", words: ["a", "1,2"] }]

test "a point is two numbers within a kilometer" {
  line = Line { number: 7, text: "", words: [] }
  expect line.read_point("-1.5,1000000") == point(-1.5, 1e6)
  expect line.read_point(
    each("1", "1,", "1,2,3", "nan,0", "0,inf", "1e999,0", "0,-1000001")
  ) fails Mistake { line: 7, .. }
}
