test "text is broken between phrases, or else between words, or else anywhere" {
  name = "Long bogie (front 160, bogie 260)"
  expect wrap(name, 10.0, 300.0) == [name]
  expect wrap(name, 10.0, 180.0) == ["Long bogie (front 160, ", "bogie 260)"]
  expect wrap(name, 10.0, 100.0) == ["Long bogie ", "(front 160, ", "bogie 260)"]
  expect wrap("Long bogie", 10.0, 40.0) == ["Long ", "bogie"]
  expect wrap("WWWWWWW", 10.0, 40.0) == ["WWW", "WWW", "W"]
}

test "no letter is lost, and only a single one can be too wide for its row" (
  words: List<Text>,
  room: u8,
) {
  text = words.join(" ").replace("\n", ", ")  // A name comes from one line of a file.
  rows = wrap(text, 10.0, F64(room))
  expect rows.join("") == text
  for row in rows {
    expect fits(row, F64(room) / 10.0) or unicode.grapheme_count(row) == 1
  }
}

expect stacked(["a ", "<b"], 16.0, 22.0).into_text() == "a <tspan x='16' dy='22'>&lt;b</tspan>"
