// Reads files, to find out which are the same.
import cores
import file_details
import io
import sha256
import system { FsError }
import ./pieces { Digest }
import ./walk { Entry, FileId, Omission, Tree }

pub type Contents = read(Digest) | unreadable(FsError)

// A blank form that can't be read could be counted as evidence, so that stops the survey.
pub data UnreadableBlank { path: Text, why: Omission }

const empty_digest: Digest = sha256.sha256("")

// Reads each file once, however many names it has, on all cores.
pub fn read_each(tree: Tree, entries: [Entry]) -> Map<FileId, Contents> {
  var first_names = Map<FileId, Text>()
  for entry in entries {
    if entry.found is :file(id) and not first_names.has(id) { first_names[id] = entry.name }
  }

  Map.of_pairs(cores.map(first_names.entry_list(), file => {
    (file.key, contents_of(tree.path_of(file.value), file.key))
  }))
}

fn contents_of(path: Path, id: FileId) -> Contents {
  digest = digest_of(path, id) catch e { return :unreadable(e.reason) }

  // The walk leaves out empty files, so this one was emptied since, as it is when a save begins.
  if digest == empty_digest { :unreadable(:changed) } else { :read(digest) }
}

// Returns the contents of a blank form, or of all those in a folder.
pub fn blank_forms(path: Path) -> List<Digest> {
  stat = io.stat(path) else fail io.error(path, :missing)
  if stat.kind != :folder { return [digest_of(path, FileId.of(stat))] }

  tree = Tree.open(path)
  var digests = List<Digest>()
  for entry in tree.walk(tree.names()) {
    match entry.found {
      :file(id) => digests.push(digest_of(tree.path_of(entry.name), id))
      :omitted(why) => if why.may_hide_evidence() {
        fail UnreadableBlank { path: tree.path_of(entry.name).display(), why }
      }
    }
  }

  digests
}

// Fails with `changed` if the name now leads to another file, or the file is written meanwhile. A
// copy that's caught half made would otherwise look like a separate piece.
fn digest_of(path: Path, id: FileId) -> Digest {
  file = file_details.open_regular_file(path)
  if FileId.of(file.stat()) != id { fail file.error(:changed) }

  file.fail_if_changed(() => {
    var hash = sha256.Sha256.new()
    file.read_with(chunk => hash.add(chunk))
    hash.digest()
  })
}
