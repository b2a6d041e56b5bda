// Turns the files that were found into separate pieces of evidence.

// The SHA-256 of a file, which stands for its contents.
pub type Digest = [u8; 32]

// One file in one skill's folder. A skill is known by its position in the coordinator's list.
pub data Filing { skill: Size, digest: Digest }

// Returns the skills that each separate piece was filed under.
pub fn merge(filings: [Filing], blanks: Set<Digest>) -> Map<Digest, List<Size>> {
  // A blank form is never a piece.
  claim every digest, _ in result { not blanks.has(digest) }

  // Every other file belongs to the one piece that has its contents.
  claim every filing in filings {
    blanks.has(filing.digest)
      or (result.get(filing.digest) is some(skills) and skills.has(filing.skill))
  }

  // Every piece was filed under some skill, so none is made up.
  claim every _, skills in result { not skills.is_empty() }

  // A piece has only the skills that it was filed under, and has each of them once.
  claim every digest, skills in result {
    every skill in skills { filings.has(Filing { skill, digest }) }
  }

  claim every _, skills in result { skills.all_distinct(skill => skill) }

  var pieces = Map<Digest, List<Size>>()
  for filing in filings {
    if blanks.has(filing.digest) { continue }
    pieces.get_or_insert(filing.digest, []).push_unique(filing.skill)
  }

  pieces
}
