// Reads the portfolio from the disk. What that amounts to as evidence is left to survey.stet.
import io
import ./contents { Contents }
import ./requirements { Requirement }
import ./walk { Entry, Tree }

// What's on the disk: the entries in each skill's folder, and the contents of those that are files.
pub type Scan {
  pub readonly tree: Tree,
  pub readonly folders: List<List<Entry>>,
  pub readonly contents: Map<io.Stat, Contents>,
  pub readonly other_folders: List<Text>,
}

// Reads the portfolio. One scan can be surveyed under different rulings.
pub fn scan_portfolio(portfolio: Path, requirements: [Requirement]) -> Scan {
  // Each skill gets what's in its own folder, in that portfolio.
  claim if succeeds { result.folders.size == requirements.size }
  claim if succeeds {
    last Tree.open(top, kind) returned tree
      and top == portfolio
      and kind is :portfolio
      and every skill, entries in result.folders {
        any Tree.walk_folder(walked_tree, name) returned walked {
          walked_tree == tree and name == requirements[skill].skill and walked == entries
        }
      }
  }

  claim if succeeds {
    last contents.read_each returned hashed and hashed == result.contents
  }

  tree = Tree.open(portfolio, :portfolio)
  listed = Set.of(requirements.map(requirement => requirement.skill))
  other_folders = tree.names().filter(name => not listed.has(name) and tree.is_folder(name))

  folders = requirements.map(requirement => tree.walk_folder(requirement.skill))
  contents_by_file = contents.read_each(tree, folders.join([]))
  Scan { tree, folders, contents: contents_by_file, other_folders }
}
