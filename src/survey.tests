import sha256
import system { FakeDisk }

with Fs, Disk, FileInfo, FileControl = FakeDisk.new()

test "copies and links are one piece, and blank or unreadable files are none" {
  files = [
    ("a/1", "report"),
    ("a/2", "report"),
    ("a/3", "Job:"),
    ("b/1", "photo"),
    ("b/2", "private"),
    ("c/1", "other"),
    (".git/config", "other"),
    ("loose", "other"),
  ]
  for (name, text) in files { Fs.write_file("top/{name}", text) }
  file_details.chmod("top/b/2", 0)
  file_details.make_symlink("../a/1", "top/b/3")

  requirements = [Requirement { skill: "a", need: 2 }, Requirement { skill: "b", need: 1 }]
  scan = scan_portfolio("top", requirements)
  found = survey(scan, requirements, Set.of([sha256.sha256("Job:")]), 1)
  expect found.problem == Problem { needs: [2, 1], filed: [[0, 1], [1]], max_uses: 1 }
  expect found.skills[0].items.map(item => item.status) == [:piece(0), :piece(0), :blank_form]
  expect found.skills[1].items.map(item => item.status)
    == [:piece(1), :omitted(:unreadable(:denied)), :piece(0)]
  expect found.other_folders == ["c"]
}

test "a portfolio includes what's in it and what its skills link to, empty or not" {
  text = each("", "report")
  included: List<Path> = ["top/loose", "top/.hidden", "top/a/1", "camera/1", "scanner/1"]
  excluded: List<Path> = ["top 2/1", "camera/2", "hard"]
  for path in included + excluded { Fs.write_file(path.display(), text) }
  file_details.make_symlink("../../camera/1", "top/a/2")
  file_details.make_symlink("../../scanner", "top/a/3")
  file_details.make_hard_link("hard", "top/a/4")
  file_details.make_symlink("top/loose", "alias")

  scan = scan_portfolio("top", [Requirement { skill: "a", need: 1 }])
  for path in included + ["alias"] { expect scan.includes(path) }
  for path in excluded { expect not scan.includes(path) }
}

test "a portfolio includes what's in a linked folder that can't be listed" {
  for name in ["top/a/1", "drop box/.r", "office/r"] { Fs.write_file(name, "report") }
  file_details.make_symlink("../../drop box", "top/a/2")
  file_details.make_symlink("1/nothing", "top/a/3")
  io.make_folders("top/a/closed")
  file_details.chmod("drop box", 0o300)
  file_details.chmod("top/a/closed", 0)

  skills = [Requirement { skill: "a", need: 1 }, Requirement { skill: "missing", need: 1 }]
  scan = scan_portfolio("top", skills)
  expect scan.includes("drop box/.r") and not scan.includes("office/r")
}
