// Works out what each name in each skill's folder is: a piece, a blank form, or neither.
import ./contents
import ./pieces { Digest, Filing }
import ./problem { MaxUses, Problem }
import ./requirements { Requirement }
import ./walk { Omission, Tree }

pub type Status = piece(Size) | blank_form | omitted(Omission)
pub data Item { name: Text, status: Status }
pub data Skill { name: Text, items: List<Item> }

pub data Survey {
  skills: List<Skill>,
  problem: Problem,
  blank_count: Size,
  other_folders: List<Text>,  // those that aren't named for any listed skill
}

pub fn survey(
  portfolio: Path,
  requirements: [Requirement],
  blanks: Set<Digest>,
  max_uses: MaxUses,
) -> Survey {
  tree = Tree.open(portfolio)
  listed = Set.of(requirements.map(requirement => requirement.skill))
  other_folders = tree.names().filter(name => not listed.has(name) and tree.is_folder(name))

  folders = requirements.map(requirement => tree.walk_folder(requirement.skill))
  contents_by_file = contents.read_each(tree, folders.join([]))

  var filings = List<Filing>()
  for skill, entries in folders {
    for entry in entries {
      if entry.found is :file(id) and contents_by_file[id] is :read(digest) {
        filings.push(Filing { skill, digest })
      }
    }
  }

  merged = pieces.merge(filings, blanks)
  var positions = Map<Digest, Size>()
  for position, digest in merged.keys() { positions[digest] = position }

  var skills = List<Skill>()
  for skill, entries in folders {
    items = entries.map(entry => {
      status: Status = match entry.found {
        :omitted(why) => :omitted(why)
        :file(id) => match contents_by_file[id] {
          :unreadable(reason) => :omitted(:unreadable(reason))
          :read(digest) => if blanks.has(digest) { :blank_form } else { :piece(positions[digest]) }
        }
      }

      Item { name: entry.name, status }
    })

    skills.push(Skill { name: requirements[skill].skill, items })
  }

  needs = requirements.map(requirement => requirement.need)
  problem = Problem { needs, filed: merged.values(), max_uses }
  Survey { skills, problem, blank_count: blanks.size, other_folders }
}
