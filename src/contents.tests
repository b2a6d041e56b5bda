import system { FakeDisk, FileTime }

with Fs, Disk, FileInfo, FileControl = FakeDisk.new()

fn contents_of_folder() -> List<Contents> {
  tree = Tree.open("top", :portfolio)
  read_each(tree, tree.walk_folder("a")).values()
}

test "a difference in the last byte of a long file is seen" {
  long = "x".repeat(300_000)
  for (name, end) in [("1", "a"), ("2", "b"), ("3", "a")] {
    Fs.write_file("top/a/{name}", "{long}{end}")
  }

  [first, second, third] = contents_of_folder() else panic("there are three files")
  expect first == :read(sha256.sha256("{long}a")) and first == third and first != second
}

test "a file with several names is read once" {
  Fs.write_file("top/a/1", "report")
  file_details.make_hard_link("top/a/1", "top/a/2")
  expect contents_of_folder().size == 1
}

test "a file that can't be opened doesn't stop the others" {
  Fs.write_file("top/a/1", "private")
  Fs.write_file("top/a/2", "report")
  file_details.chmod("top/a/1", 0)
  expect contents_of_folder() == [:unreadable(:denied), :read(sha256.sha256("report"))]
}

test "a file that's replaced after the walk isn't mistaken for the one that was listed" {
  Fs.write_file("top/a/1", "first")
  tree = Tree.open("top", :portfolio)
  entries = tree.walk_folder("a")
  io.save("top/a/1", "second")
  expect read_each(tree, entries).values() == [:unreadable(:changed)]
}

test "a file that's emptied after the walk isn't evidence" {
  Fs.write_file("top/a/1", "first")
  tree = Tree.open("top", :portfolio)
  entries = tree.walk_folder("a")
  io.open_to_write("top/a/1").resize(0)
  expect read_each(tree, entries).values() == [:unreadable(:changed)]
}

test "a copy that has grown since the walk isn't evidence, since it's still being made" {
  Fs.write_file("top/a/copy", "Job: ")
  tree = Tree.open("top", :portfolio)
  entries = tree.walk_folder("a")
  io.open_to_write("top/a/copy").add("boi")
  expect read_each(tree, entries).values() == [:unreadable(:changed)]
}

test "a file that reads short isn't evidence, even if its size and time are then put back" {
  Fs.write_file("top/a/1", "Job: gate")
  stat = io.stat("top/a/1") else panic("it was just written")

  // It's whole when it's opened, short when the read begins, and whole again afterward.
  Disk.stat_file.answer_next(:ok(stat))
  Disk.stat_file.answer_next(:ok(io.Stat { ..stat, size: 4 }))
  expect contents_of_folder() == [:unreadable(:changed)]
}

type Offset = Int where 0 <= it <= 12
type Edit = resize(Offset) | write(Offset) | replace | remove

test "whatever is done to a file after the walk, it's read as it was listed or not at all" (
  edits: List<Edit>,
) {
  path: Path = "top/a/1"
  Fs.write_file("top/a/1", "Job: gate")
  Fs.write_file("top/a/2", "Job: boiler")
  yesterday = FileTime.of(Clock.now() - 24h)
  file_details.set_times(path, yesterday, yesterday)
  tree = Tree.open("top", :portfolio)
  entries = tree.walk_folder("a")

  for change in edits {
    match change {
      :resize(size) => io.open_to_write(path).resize(size)
      :write(at) => io.open_to_write(path).write_at(at, "x")
      :replace => io.save(path, "Job: pump")
      :remove => io.remove(path)
    }
  }

  [edited, untouched] = read_each(tree, entries).values() else panic("there are two files")
  expect untouched == :read(sha256.sha256("Job: boiler"))
  expect edited == :read(sha256.sha256("Job: gate"))
    or (edited is :unreadable(_) and not edits.is_empty())
}

fn only_blank(path: Path) -> List<Digest> { blank_forms(path, [path]) }

test "blank forms come from a file, or from all of a folder" {
  Fs.write_file("forms/job", "Job:")
  Fs.write_file("forms/old/job", "Task:")
  expect only_blank("forms/job") == [sha256.sha256("Job:")]
  expect only_blank("forms") == [sha256.sha256("Job:"), sha256.sha256("Task:")]
}

test "a blank form that can't be read is a failure" {
  Fs.write_file("forms/old/job", "Task:")
  expect only_blank("nowhere") fails io.Error { reason: :missing, .. }
  file_details.chmod("forms/old/job", 0)
  expect only_blank("forms") fails io.Error { reason: :denied, .. }
  file_details.chmod("forms/old", 0)
  expect only_blank("forms") fails UnreadableBlank { why: :unreadable_folder(:denied), .. }
}

test "a folder of blank forms may have hidden and empty files, but not a broken link" {
  Fs.write_file("forms/job", "Job:")
  Fs.write_file("forms/.DS_Store", "clutter")
  Fs.write_file("forms/empty", "")
  expect only_blank("forms") == [sha256.sha256("Job:")]
  file_details.make_symlink("gone", "forms/task")
  expect only_blank("forms") fails UnreadableBlank { why: :broken_link("gone"), .. }
}
