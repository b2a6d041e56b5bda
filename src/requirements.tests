test "reads skills in order, past comments, blank lines and Windows line ends" {
  expect parse("\u{feff}# Year 1\r\n\r\n  Pipe bending : 3\r\nUnit 2: Brazing:0") == [
    Requirement { skill: "Pipe bending", need: 3 },
    Requirement { skill: "Unit 2: Brazing", need: 0 },
  ]
}

test "a mistake is reported with its line" {
  expect parse("a: 1\n\nb 2") fails Invalid.line(3, :no_count)
  expect parse("a: 1\na : 2") fails Invalid.line(2, :repeated)
  expect parse("a: {each("", "-1", "+1", "1.5", "two")}") fails Invalid.line(1, :bad_count)
}

test "a count that doesn't fit is refused" {
  count = each("9000000000000000000", "99999999999999999999999")
  expect parse("a: {count}") fails Invalid.line(1, :huge_count)
}

test "a skill can't name anything outside its own folder" {
  expect parse("{each("", ".", "..", "../a", "a/b", "a\0")}: 1") fails Invalid.line(1, :bad_name)
}

expect parse("# nothing yet\n") fails Invalid.no_skills

test "a list that's written out reads back the same" (first: Size, others: List<Size>) {
  needs = [first] + others
  listed = List.filled_by(needs.size, at => Requirement { skill: "Skill #{at}", need: needs[at] })
  expect parse(listed.map(one => "{one.skill}: {one.need}").join("\n")) == listed
}
