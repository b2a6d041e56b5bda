import system { FakeDisk }
import ./allocation
import ./problem { Problem }
import ./requirements
import ./scanning { scan_portfolio }
import ./survey { Item, Skill }

with Fs, Disk, FileInfo, FileControl = FakeDisk.new()

fn skill_with(name: Str, pieces: [Size]) -> Skill {
  Skill { name, items: pieces.map(piece => Item { name: "{name}/{piece}", status: :piece(piece) }) }
}

// One of Brazing's pieces serves Pipe work, which also has a signed one and a duplicate, and whose
// rows aren't in the order of their numbers. Welding is short.
fn surveyed() -> Survey {
  Survey {
    skills: [
      skill_with("Brazing", [0, 1, 2]),
      skill_with("Pipe work", [3, 4, 0, 3]),
      skill_with("Welding", []),
    ],
    problem: Problem {
      needs: [2, 3, 2],
      filed: [[0, 1], [0], [0], [1], [1]],
      max_uses: 1,
      signed: Map.of_pairs([(4, Set.of([1]))]),
    },
    blank_count: 0,
    other_folders: [],
    fingerprints: [0xa0, 0xa1, 0xa2, 0xfedcba9876543210, 0xa4],
  }
}

fn counted_for(skills: [Size]) -> List<SignOff> {
  counted(surveyed(), allocation.allocate(surveyed().problem), skills)
}

test "skills are taken once each, in the list's order, and just as they're written" {
  listed = requirements.parse("Brazing: 1\nPipe work: 2\nWelding: 2")
  expect find_skills(["Welding", "Brazing", "Welding"], listed) == [0, 2]

  name = each("welding", "Pipe", " Welding", "")
  expect find_skills(["Brazing", name], listed) fails CannotSign { why: :unlisted, .. }
}

test "each counted row gets a line, in the report's order" {
  expect with_lines("", surveyed(), counted_for([0, 1])) == """
    sign 00000000000000a1 Brazing
    sign 00000000000000a2 Brazing
    sign fedcba9876543210 Pipe work
    sign 00000000000000a0 Pipe work

    """
}

expect counted_for([0, 2]) fails CannotSign { skill: "Welding", why: :short(2) }

test "what was written stays, and its last line is ended if it has to be" {
  (written, line_end) =
    each(("# a\n", ""), ("\u{feff}# a\r\n\r\n", ""), ("# a", "\n"), ("\r", "\n"))
  expect with_lines(written, surveyed(), [SignOff { skill: 0, piece: 1 }])
    == "{written}{line_end}sign 00000000000000a1 Brazing\n"
}

test "a refused line is blamed on its own skill" {
  sign_offs = counted_for([0, 1])
  (written, line_count) =
    each(("", 0), ("\u{feff}", 1), ("# a\r\n\n", 2), ("\n# a", 2), ("# a\r", 1), ("\r# a\r\r\n", 3))
  (new_line, skill) = each((1, "Brazing"), (2, "Brazing"), (3, "Pipe work"), (4, "Pipe work"))
  invalid = InvalidRuling {
    file_name: "rulings",
    line_number: line_count + new_line,
    mistake: :over_need,
  }

  expect blame(invalid, with_lines(written, surveyed(), sign_offs), surveyed(), sign_offs)
    == CannotSign { skill, why: :refused(:over_need) }
}

test "a portfolio includes what's in it and what its skills link to, empty or not" {
  text = each("", "report")
  included: List<Path> = ["top/loose", "top/.hidden", "top/a/1", "camera/1", "scanner/1"]
  excluded: List<Path> = ["top 2/1", "camera/2", "hard"]
  for path in included + excluded { Fs.write_file(path.display(), text) }
  file_details.make_symlink("../../camera/1", "top/a/2")
  file_details.make_symlink("../../scanner", "top/a/3")
  file_details.make_hard_link("hard", "top/a/4")
  file_details.make_symlink("top/loose", "alias")

  scan = scan_portfolio("top", [Requirement { skill: "a", need: 1 }])
  for path in included + ["alias"] { expect is_in_portfolio(path, scan) }
  for path in excluded { expect not is_in_portfolio(path, scan) }
}

test "a portfolio includes what's in a linked folder that can't be listed" {
  for name in ["top/a/1", "drop box/.r", "office/r"] { Fs.write_file(name, "report") }
  file_details.make_symlink("../../drop box", "top/a/2")
  file_details.make_symlink("1/nothing", "top/a/3")
  io.make_folders("top/a/closed")
  file_details.chmod("drop box", 0o300)
  file_details.chmod("top/a/closed", 0)

  skills = [Requirement { skill: "a", need: 1 }, Requirement { skill: "missing", need: 1 }]
  scan = scan_portfolio("top", skills)
  expect is_in_portfolio("drop box/.r", scan) and not is_in_portfolio("office/r", scan)
}
