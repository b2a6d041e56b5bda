// Works out what each name in each skill's folder is: a piece, a blank form, or neither.
import ./contents { Contents }
import ./pieces { Digest, Filing }
import ./problem { MaxUses, Problem }
import ./requirements { Requirement }
import ./walk { Entry, FileId, Found, Omission, Tree }

pub type Status = piece(Size) | blank_form | omitted(Omission)
pub data Item { name: Text, status: Status }
pub data Skill { name: Text, items: List<Item> }

pub data Survey {
  skills: List<Skill>,
  problem: Problem,
  blank_count: Size,
  other_folders: List<Text>,  // those that aren't named for any listed skill
}

// What's on the disk: the entries in each skill's folder, and the contents of those that are files.
data Scan { folders: List<List<Entry>>, contents: Map<FileId, Contents> }

pub fn survey(
  portfolio: Path,
  requirements: [Requirement],
  blanks: Set<Digest>,
  max_uses: MaxUses,
) -> Survey {
  tree = Tree.open(portfolio)
  listed = Set.of(requirements.map(requirement => requirement.skill))
  other_folders = tree.names().filter(name => not listed.has(name) and tree.is_folder(name))

  scan = scan_folders(tree, requirements)
  merged = pieces.merge(scan.filings(), blanks)
  skills = List.filled_by(requirements.size, skill => Skill {
    name: requirements[skill].skill,
    items: scan.folders[skill].map(entry => Item {
      name: entry.name,
      status: scan.status_of(entry.found, merged),
    }),
  })

  needs = requirements.map(requirement => requirement.need)
  problem = Problem { needs, filed: merged.values(), max_uses }
  Survey { skills, problem, blank_count: blanks.size, other_folders }
}

fn scan_folders(tree: Tree, requirements: [Requirement]) -> Scan {
  folders = requirements.map(requirement => tree.walk_folder(requirement.skill))
  contents_by_file = contents.read_each(tree, folders.join([]))
  Scan { folders, contents: contents_by_file }
}

fn Scan.filings(self) -> List<Filing> {
  var filings = List<Filing>()
  for skill, entries in @folders {
    for entry in entries {
      if entry.found is :file(id) and @contents[id] is :read(digest) {
        filings.push(Filing { skill, digest })
      }
    }
  }

  filings
}

// The merge has already decided what's a piece. The only files that it leaves out are blank forms.
fn Scan.status_of(self, found: Found, merged: Map<Digest, List<Size>>) -> Status {
  match found {
    :omitted(why) => :omitted(why)
    :file(id) => match @contents[id] {
      :unreadable(reason) => :omitted(:unreadable(reason))
      :read(digest) => if merged.position(digest) is some(piece) {
        :piece(piece)
      } else {
        :blank_form
      }
    }
  }
}
