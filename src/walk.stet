// Lists what's in a folder and below it, following links. It opens no file.
import file_details
import io
import system { FsError }

// Identifies a folder, whichever of its names or links it was reached by.
pub data FileId { device: Int, inode: Int }

// Why a name holds no evidence, or none that could be seen.
pub type Omission =
  | no_folder
  | hidden
  | clutter  // such as a backup or a thumbnail cache
  | empty
  | special  // a pipe, a socket or a device
  | link_to_top
  | broken_link(target: Text)
  | unreadable_link(target: Text, FsError)
  | unreadable_folder(FsError)
  | unreadable(FsError)

// A file's Stat is the same under all of its names, until the file changes.
pub type Found = file(io.Stat) | omitted(Omission)

// `name` is relative to the top folder, as in `Welding/week 1/joint.jpg`.
pub data Entry { name: Text, found: Found }

// What a tree holds, which decides how it's walked.
pub type Kind =
  // Clutter is skipped, and a link may lead anywhere that package.stet allows.
  | portfolio
  // Clutter is listed, since a form may have such a name, and its copies would count if it were
  // skipped. A link out has to lead to or into what a --blank supplied, or it could make a blank
  // form of real evidence.
  | forms(supplied: List<Path>)

// A folder that the coordinator named.
pub type Tree { pub readonly top: Path, id: FileId, kind: Kind }

type Visit = folder(FileId) | leaf(Found)

pub fn FileId.of(stat: io.Stat) -> FileId { FileId { device: stat.device, inode: stat.inode } }

// Two names get one id exactly when the system says that they're the same file.
pub proof fn ids_tell_files_apart(a: io.Stat, b: io.Stat) {
  claim (FileId.of(a) == FileId.of(b)) == a.is_same_file(b)
}

// Whether there may be evidence behind this that the survey couldn't see.
pub fn Omission.may_hide_evidence(self) -> Bool {
  // The report's claims rely on this, so it's stated apart from the cases below.
  claim result or self is :hidden | :clutter | :empty | :special | :link_to_top

  match self {
    :hidden | :clutter | :empty | :special | :link_to_top => false
    :no_folder
      | :broken_link(_)
      | :unreadable_link(_, _)
      | :unreadable_folder(_)
      | :unreadable(_) => true
  }
}

// Fails unless there's a folder at this path.
pub fn folder_id(path: Path) -> FileId {
  stat = io.stat(path) else fail io.error(path, :missing)
  if stat.kind != :folder { fail io.error(path, :not_folder) }
  FileId.of(stat)
}

pub fn Tree.open(top: Path, take kind: Kind) -> Tree { Tree { top, id: folder_id(top), kind } }

// The runtime lets this path follow links to anything that the coordinator named. That's too wide
// for the forms, so `visit` also asks `may_follow`.
pub fn Tree.path_of(self, name: Str) -> Path {
  (@top.inside(name) else panic("a name comes from a listing or a checked skill")).any_links()
}

// Returns the names directly in the top folder, apart from hidden ones.
pub fn Tree.names(self) -> List<Text> { io.list_names(@top).filter(name => not is_hidden(name)) }

pub fn Tree.is_folder(self, name: Str) -> Bool { @visit(name) is :folder(_) }

// Returns all that's in a skill's folder, or else the reason that it can't.
pub fn Tree.walk_folder(self, name: Str) -> List<Entry> {
  omission: Omission = match @visit(name) {
    :folder(_) => return @walk([name])
    :leaf(:file(_) | :omitted(:empty | :special | :unreadable(:missing))) => :no_folder
    :leaf(:omitted(other)) => other
  }

  [Entry { name, found: :omitted(omission) }]
}

// Returns all that's at or below these names, sorted. A folder is listed once however many links
// lead to it, which also ends any loop. Going breadth first gives it its shallowest name.
pub fn Tree.walk(self, names: [Text]) -> List<Entry> {
  var entries = List<Entry>(), listed = Set<FileId>(), waiting = Deque<Text>()
  for name in names { waiting.push_back(name) }

  while waiting.pop_front() is some(name) {
    match @visit(name) {
      :leaf(found) => entries.push(Entry { name, found })
      :folder(id) => {
        if listed.has(id) { continue }
        children = io.list_names(@path_of(name)) catch e {
          entries.push(Entry { name, found: :omitted(:unreadable_folder(e.reason)) })
          continue
        }

        listed.add(id)
        for child in children {
          below = "{name}/{child}"
          if is_hidden(child) {
            entries.push(Entry { name: below, found: :omitted(:hidden) })
          } else if @kind is :portfolio and is_clutter(child) {
            entries.push(Entry { name: below, found: :omitted(:clutter) })
          } else {
            waiting.push_back(below)
          }
        }
      }
    }
  }

  entries.sorted_by(entry => entry.name[..])
}

fn Tree.visit(self, name: Str) -> Visit {
  path = @path_of(name)
  followed = io.stat(path) catch e { return :leaf(:omitted(explain(path, e.reason))) }
  stat = followed else return :leaf(:omitted(explain(path, :missing)))
  may_follow = @may_follow(path) catch e { return :leaf(:omitted(explain(path, e.reason))) }

  // The runtime says :denied of a link that leaves all that the coordinator named. One that leaves
  // just the forms is mended in the same way, by a --blank for its target, so it's told the same.
  if not may_follow { return :leaf(:omitted(explain(path, :denied))) }

  id = FileId.of(stat)
  match stat.kind {
    // Following this link would file the whole portfolio under one skill.
    :folder if id == @id => :leaf(:omitted(:link_to_top))
    :folder => :folder(id)
    :file if stat.size == 0 => :leaf(:omitted(:empty))
    :file => :leaf(:file(stat))
    :link | :pipe | :socket | :char_device | :block_device | :unknown => :leaf(:omitted(:special))
  }
}

// Whether this kind of tree may go where the path's links lead.
fn Tree.may_follow(self, path: Path) -> Bool {
  match @kind {
    :portfolio => true
    :forms(supplied) => io.is_within(path, @top) or supplied.any(blank => io.is_within(path, blank))
  }
}

// Says why `path` couldn't be looked up, with its target if it's a link.
fn explain(path: Path, reason: FsError) -> Omission {
  written = file_details.link_target(path) catch _ { return :unreadable(reason) }
  target = system.decode_file_name(written)
  if reason == :missing { :broken_link(target) } else { :unreadable_link(target, reason) }
}

fn is_hidden(name: Str) -> Bool { name.starts_with(".") }

// Editors and Windows leave these behind, so they aren't something that the apprentice filed.
fn is_clutter(name: Str) -> Bool {
  is_made_by_windows(name) or name.starts_with("~$") or name.ends_with("~")
}

// Windows may put these in any folder, even one that has nothing else in it.
pub fn is_made_by_windows(name: Str) -> Bool {
  lower = name.lower_ascii()
  lower is "thumbs.db" | "ehthumbs.db" | "desktop.ini"
    or lower.ends_with("zone.identifier")  // the mark on a download
    or lower.ends_with(".lnk")             // a shortcut
}
