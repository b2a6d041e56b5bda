table Written      | text: Str  | kept: Str? {
  empty            | ""         | none
  spaces           | " \t"      | none
  comment          | "# March"  | none
  indented_comment | " #"       | none
  plain            | "a: 1"     | "a: 1"
  padded           | "\tb # c " | "b # c"
}

table Ending      | text: Str {
  newline         | "\n"
  carriage_return | "\r"
  both            | "\r\n"
}

test "however lines end, each is read with its number, and no comment hides another" (
  drawn: List<(Written, Ending)>,
  last: Written,
) {
  var text = "", expected = List<Line>()
  for at, (written, ending) in drawn + [(last, Ending.newline)] {
    if written.kept is some(kept) { expected.push(Line { number: at + 1, text: kept }) }
    text.add(written.text)
    if at == drawn.size { break }

    // A newline alone would join the last line's ending, and not end an empty line.
    text.add(if ending == :newline and text.ends_with("\r") { "\r\n" } else { ending.text })
  }

  expect lines(each("", byte_order_mark) + text) == expected
}
