// Breaks a picture's text into rows that fit, since an SVG viewer won't.
import markup
import unicode
import ./motion { number }

// Returns rows that join up to make the text again. It's broken between phrases if they fit, or
// else between words, or else anywhere. The font's size and the room are in pixels.
pub fn wrap(text: Str, font_size: F64, room: F64) -> List<Text> {
  ems = room / font_size
  pieces = split(text.replace(", ", ", \n").replace(" (", " \n("))
    .flat_map(phrase => if fits(phrase, ems) {
      [phrase]
    } else {
      split(phrase.replace(" ", " \n"))
    })
    .flat_map(word => if fits(word, ems) {
      [word]
    } else {
      unicode.graphemes(word).map(letter => "{letter}")
    })

  var rows = List<Text>()
  for piece in pieces {
    if rows.last() is some(row) and fits("{row}{piece}", ems) {
      rows[rows.size - 1].add(piece)
    } else {
      rows.push(piece)
    }
  }

  rows
}

fn split(marked: Str) -> List<Text> { marked.split('\n').map(piece => "{piece}") }

fn fits(text: Str, ems: F64) -> Bool { text.trim_end().char_list().sum(c => width(c)) <= ems }

// The viewer chooses the font, so these are the ems of a very wide one, DejaVu Sans Bold, or more.
fn width(c: Char) -> F64 {
  match c {
    ' ' | 'i' | 'j' | 'l' | '\'' => 0.35
    'I' | 'J' | '.' | ',' | ':' | ';' => 0.4
    'f' | 'r' | 't' | '(' | ')' | '-' | '_' | '!' => 0.5
    'm' | 'w' | 'M' | 'W' | '@' | '%' => 1.11
    'a'..='z' | '0'..='9' => 0.72
    ' '..='~' => 0.88
    else => if unicode.is_lower(c) { 1.11 } else { 1.4 }
  }
}

// Returns the content of a text element at `x`, with each row `pitch` below the one before.
pub fn stacked(rows: [Text], x: F64, pitch: F64) -> Html {
  var later = List<Html>()
  for row in rows[1..] {
    later.push("<tspan x='{number(x)}' dy='{number(pitch)}'>{row}</tspan>")
  }

  "{rows[0]}{later}"
}
