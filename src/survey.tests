import file_details
import sha256
import system { FakeDisk }
import ./scanning { scan_portfolio }

with Fs, Disk, FileInfo, FileControl = FakeDisk.new()

test "copies and links are one piece, and blank or unreadable files are none" {
  files = [
    ("a/1", "report"),
    ("a/2", "report"),
    ("a/3", "Job:"),
    ("b/1", "photo"),
    ("b/2", "private"),
    ("c/1", "other"),
    (".git/config", "other"),
    ("loose", "other"),
  ]
  for (name, text) in files { Fs.write_file("top/{name}", text) }
  file_details.chmod("top/b/2", 0)
  file_details.make_symlink("../a/1", "top/b/3")

  requirements = [Requirement { skill: "a", need: 2 }, Requirement { skill: "b", need: 1 }]
  scan = scan_portfolio("top", requirements)
  found = survey(scan, requirements, Set.of([sha256.sha256("Job:")]), 1, Rulings())
  expect found.problem == Problem { needs: [2, 1], filed: [[0, 1], [1]], max_uses: 1 }
  expect found.skills[0].items.map(item => item.status) == [:piece(0), :piece(0), :blank_form]
  expect found.skills[1].items.map(item => item.status)
    == [:piece(1), :omitted(:unreadable(:denied)), :piece(0)]
  expect found.other_folders == ["c"]
}
