// Reads files, to find out which are the same.
import cores
import file_details
import io
import sha256
import system { FsError }
import ./pieces { Digest }
import ./walk { Entry, Omission, Tree }

pub type Contents = read(Digest) | unreadable(FsError)

// A blank form that can't be read could be counted as evidence, so that stops the survey.
pub data UnreadableBlank { path: Text, why: Omission }

// So does a folder with no forms in it, which may be a shared drive that isn't mounted. Nor is
// it enough to have just the files that Windows leaves in a folder.
pub data NoBlankForms { folder: Text }

// Reads each file once, however many names it has, on all cores.
pub fn read_each(tree: Tree, entries: [Entry]) -> Map<io.Stat, Contents> {
  var first_names = Map<io.Stat, Text>()
  for entry in entries {
    if entry.found is :file(stat) and not first_names.has(stat) { first_names[stat] = entry.name }
  }

  Map.of_pairs(cores.map(first_names.entry_list(), file => {
    (file.key, contents_of(tree.path_of(file.value), file.key))
  }))
}

fn contents_of(path: Path, listed: io.Stat) -> Contents {
  digest = hash_file(path, listed) catch e { return :unreadable(e.reason) }
  :read(digest)
}

// Returns the contents of all the forms that these --blank paths supply.
pub fn all_blank_forms(supplied: [Path]) -> Set<Digest> {
  // Rule 9: every --blank supplies at least one form, and all of its forms are in the result.
  claim if succeeds {
    every blank in supplied {
      any blank_forms(path, _) returned digests {
        path == blank and not digests.is_empty() and every digest in digests { result.has(digest) }
      }
    }
  }

  // Nothing else is.
  claim if succeeds {
    every digest in result {
      any blank_forms(_, _) returned digests { digests.has(digest) }
    }
  }

  claim before blank_forms(path, others) { supplied.has(path) and others == supplied }

  var blanks = Set<Digest>()
  for path in supplied { blanks.extend(blank_forms(path, supplied)) }
  blanks
}

// Returns the contents of a blank form, or of all those in a folder. `supplied` has the path of
// every --blank, since the folder's links may lead to those.
fn blank_forms(path: Path, supplied: [Path]) -> List<Digest> {
  claim if succeeds { not result.is_empty() }

  stat = io.stat(path) else fail io.error(path, :missing)
  if stat.kind == :file and stat.size == 0 {
    fail UnreadableBlank { path: path.display(), why: :empty }
  }

  if stat.kind != :folder { return [hash_file(path, stat)] }

  // One that's missing is reported in its own turn, and mustn't get a link blamed here.
  tree = Tree.open(path, :forms(supplied.filter(other => io.exists(other))))
  var digests = List<Digest>(), has_real_form = false
  for entry in tree.walk(tree.names()) {
    match entry.found {
      :file(listed) => {
        digests.push(hash_file(tree.path_of(entry.name), listed))
        own_name = entry.name.cut_last('/').1 else entry.name
        if not walk.is_made_by_windows(own_name) { has_real_form = true }
      }
      :omitted(why) => if why.may_hide_evidence() {
        fail UnreadableBlank { path: tree.path_of(entry.name).display(), why }
      }
    }
  }

  if not has_real_form { fail NoBlankForms { folder: path.display() } }
  digests
}

// Fails with `changed` unless the file stays as it was listed until all of it has been read. A copy
// that's caught half made would otherwise look like a separate piece.
fn hash_file(path: Path, listed: io.Stat) -> Digest {
  file = file_details.open_regular_file(path)
  var hash = sha256.Sha256.new(), size = 0
  file.read_with(chunk => {
    hash.add(chunk)
    size += chunk.size
  })

  // `cp -p` puts the size and the time back, so a short read may be the only sign of it.
  if file.stat() != listed or size != listed.size { fail file.error(:changed) }
  hash.digest()
}
