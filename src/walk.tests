import system { FakeDisk }

with Fs, Disk, FileInfo, FileControl = FakeDisk.new()

fn add_files(names: [Str]) {
  for name in names { Fs.write_file("top/{name}", name) }
}

fn listing(folder: Str) -> List<(Text, Omission?)> {
  Tree.open("top", :portfolio).walk_folder(folder).map(entry => {
    omission: Omission? = if entry.found is :omitted(why) { why } else { none }
    (entry.name, omission)
  })
}

test "lists files at any depth, and says why others don't count" {
  add_files(["a/z", "a/week/1", "a/.git/config", "b/other"])
  Fs.write_file("top/a/nothing", "")
  file_details.make_pipe("top/a/pipe", 0o600)
  expect listing("a") == [
    ("a/.git", :hidden),
    ("a/nothing", :empty),
    ("a/pipe", :special),
    ("a/week/1", none),
    ("a/z", none),
  ]
}

test "a name that's nearly clutter is listed as a file" {
  name = each("thumbs.d", "xthumbs.db", "desktop.ini ", "des\u{212a}top.ini", "$~a", "a~$", "~a")
  add_files(["a/{name}"])
  expect listing("a") == [("a/{name}", none)]
}

test "a name that's nearly a shortcut or a download's mark is listed as a file" {
  name = each("lnk", "a.lnk ", "a.ln\u{212a}", "a.link", "zone identifier", "zone.identifiers")
  add_files(["a/{name}"])
  expect listing("a") == [("a/{name}", none)]
}

test "a link with an ordinary name is followed, even to clutter" {
  add_files(["a/1~", "a/old~/2", "a/old~/2~"])
  file_details.make_symlink("1~", "top/a/1")
  file_details.make_symlink("old~", "top/a/to old")
  expect listing("a") == [
    ("a/1", none),
    ("a/1~", :clutter),
    ("a/old~", :clutter),
    ("a/to old/2", none),
    ("a/to old/2~", :clutter),
  ]
}

test "hard and symbolic links are the file that they lead to" {
  add_files(["a/1"])
  file_details.make_hard_link("top/a/1", "top/a/2")
  file_details.make_symlink("1", "top/a/3")
  entries = Tree.open("top", :portfolio).walk_folder("a")
  expect entries.size == 3 and entries[0].found is :file(_)
  expect entries.all(entry => entry.found == entries[0].found)
}

test "a linked folder is listed once, and loops end" {
  add_files(["a/1", "b/2"])
  file_details.make_symlink("../b", "top/a/b")
  file_details.make_symlink("../b", "top/a/b again")
  file_details.make_symlink("../a", "top/b/back")
  file_details.make_symlink("..", "top/a/up")
  expect listing("a") == [("a/1", none), ("a/b/2", none), ("a/up", :link_to_top)]
}

test "a link that leads nowhere is named with its target" {
  add_files(["a/1"])
  file_details.make_symlink("gone", "top/a/broken")
  file_details.make_symlink("self", "top/a/self")
  expect listing("a") == [
    ("a/1", none),
    ("a/broken", :broken_link("gone")),
    ("a/self", :unreadable_link("self", :invalid)),
  ]
}

test "the walk goes on past a folder that it can't list or can't enter" {
  add_files(["a/closed/1", "a/names only/2", "a/open/3"])
  file_details.chmod("top/a/closed", 0)
  file_details.chmod("top/a/names only", 0o400)
  expect listing("a") == [
    ("a/closed", :unreadable_folder(:denied)),
    ("a/names only/2", :unreadable(:denied)),
    ("a/open/3", none),
  ]
}

test "a skill's folder may be missing, or be a file" {
  add_files(["file"])
  name = each("file", "missing")
  expect listing(name) == [(name, :no_folder)]
}

test "files on two disks are different, even if they have one inode number" {
  add_files(["a/1"])
  stat = io.stat("top/a/1") else panic("it was just written")
  expect FileId.of(io.Stat { ..stat, device: stat.device + 1 }) != FileId.of(stat)
  expect FileId.of(io.Stat { ..stat, inode: stat.inode + 1 }) != FileId.of(stat)
  expect FileId.of(io.Stat { ..stat, size: stat.size + 1 }) == FileId.of(stat)
}
