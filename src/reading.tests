table Ending | text: Str {
  lf         | "\n"
  cr         | "\r"
  cr_lf      | "\r\n"
}

// What a line has on it, and the part of that which isn't a comment.
table Content | written: Str       | said: Str {
  empty       | ""                 | ""
  blank       | " \t"              | ""
  comment     | "# a slab"         | ""
  points      | "0,0 10,5"         | "0,0 10,5"
  both        | " design A # 20,0" | "design A"
}

test "a file has the same lines and numbers however each one ends" (
  file: List<(Content, Ending)>,
  last: Content,
) {
  var text = ""
  for (content, ending) in file {
    text.add(content.written)

    // An empty line that ends in LF can't follow a CR, since the two would be one ending.
    if ending is :lf and text.ends_with("\r") { text.add(" ") }
    text.add(ending.text)
  }

  var expected = List<(Int, Text)>()
  for i, content in file.map(line => line.0) + [last] {
    if content.said != "" { expected.push((i + 1, content.said)) }
  }

  expect lines(text + last.written).map(line => (line.number, line.text)) == expected
}
