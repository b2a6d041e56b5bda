// Works out what each name in each skill's folder is: a piece, a blank form, rejected, or none of
// those. It goes by a scan, and doesn't touch the disk.
import ./list_file { Line }
import ./pieces { Digest, Filing }
import ./problem { MaxUses, Problem }
import ./requirements { Requirement }
import ./rulings { Fingerprint, Rulings, fingerprint_of }
import ./scanning { Scan }
import ./walk { Entry, Found, Omission }

pub type Status = piece(Size) | blank_form | rejected(Fingerprint) | omitted(Omission)
pub data Item { name: Text, status: Status }
pub data Skill { name: Text, items: List<Item> }

pub data Survey {
  skills: List<Skill>,
  problem: Problem,
  blank_count: Size,
  other_folders: List<Text>,             // those that aren't named for any listed skill
  fingerprints: List<Fingerprint> = [],  // for each piece
  unmatched: List<Line> = [],            // the rulings that match nothing
}

pub fn survey(
  scan: Scan,
  requirements: [Requirement],
  blanks: Set<Digest>,
  max_uses: MaxUses,
  ruled: Rulings,
) -> Survey {
  require scan.folders.size == requirements.size

  // The allocation and the report get the coordinator's skills, needs and limit.
  claim if succeeds {
    result.problem.max_uses == max_uses
      and result.problem.needs == requirements.map(requirement => requirement.need)
      and result.skills.size == requirements.size
      and every at, skill in result.skills { skill.name == requirements[at].skill }
  }

  // Rules 1, 2 and 10, for what the scan found.
  claim if succeeds { accounts_for_each_entry(result, scan, blanks, ruled) }
  claim if succeeds { merges_just_the_copies(result, scan) }

  // Rule 3: a piece is signed for a skill that lists it exactly when a ruling says so.
  claim if succeeds { signs_as_ruled(result, scan, ruled) }
  claim if succeeds { signs_only_what_it_files(result.problem) }

  // The allocation works from the same pieces that the report lists.
  claim if succeeds { files_what_it_lists(result) }

  var filings = filings_in(scan)
  unmatched = ruled.unmatched_lines(filings, blanks)
  filings.retain(filing => not ruled.rejects(fingerprint_of(filing.digest), filing.skill))
  merged = pieces.merge(filings, blanks)
  skills = List.filled_by(requirements.size, skill => Skill {
    name: requirements[skill].skill,
    items: scan.folders[skill].map(entry => Item {
      name: entry.name,
      status: status_of(scan, entry.found, skill, blanks, ruled, merged),
    }),
  })

  prove every skill, listed_skill in skills {
    every at, item in listed_skill.items {
      if item.status is :piece(piece) {
        scanned_digest(scan, scan.folders[skill][at]) is some(digest)
          and filings.has(Filing { skill, digest })
          and piece < merged.size
          and merged.key_at(piece) == digest
          and merged.value_at(piece).has(skill)
      }
    }
  }

  needs = requirements.map(requirement => requirement.need)
  problem = Problem {
    needs,
    filed: merged.values(),
    max_uses,
    signed: signed_skills(merged, ruled),
  }

  Survey {
    skills,
    problem,
    blank_count: blanks.size,
    other_folders: scan.other_folders,
    fingerprints: merged.keys().map(digest => fingerprint_of(digest)),
    unmatched,
  }
}

// Returns the skills that each piece is signed for. A ruling only takes effect where its contents
// are a piece.
fn signed_skills(merged: Map<Digest, List<Size>>, ruled: Rulings) -> Map<Size, Set<Size>> {
  claim every piece, skills in result {
    piece < merged.size and every skill in skills {
      merged.value_at(piece).has(skill) and ruled.signs(fingerprint_of(merged.key_at(piece)), skill)
    }
  }

  claim every piece in 0..merged.size {
    every skill in merged.value_at(piece) {
      if ruled.signs(fingerprint_of(merged.key_at(piece)), skill) {
        result.get(piece) is some(skills) and skills.has(skill)
      }
    }
  }

  var signed = Map<Size, Set<Size>>()
  for piece in 0..merged.size {
    fingerprint = fingerprint_of(merged.key_at(piece))
    skills = merged.value_at(piece).filter(skill => ruled.signs(fingerprint, skill))
    if not skills.is_empty() { signed[piece] = Set.of(skills) }
  }

  signed
}

fn filings_in(scan: Scan) -> List<Filing> {
  claim every skill, entries in scan.folders {
    every entry in entries {
      if scanned_digest(scan, entry) is some(digest) { result.has(Filing { skill, digest }) }
    }
  }

  claim every filing in result {
    filing.skill < scan.folders.size
      and any entry in scan.folders[filing.skill] { scanned_digest(scan, entry) == filing.digest }
  }

  var filings = List<Filing>()
  for skill, entries in scan.folders {
    for entry in entries {
      if entry.found is :file(stat) and scan.contents[stat] is :read(digest) {
        filings.push(Filing { skill, digest })
      }
    }
  }

  filings
}

fn status_of(
  scan: Scan,
  found: Found,
  skill: Size,
  blanks: Set<Digest>,
  ruled: Rulings,
  merged: Map<Digest, List<Size>>,
) -> Status {
  claim if result is :piece(piece) {
    found is :file(stat)
      and scan.contents.get(stat) is some(:read(digest))
      and merged.position(digest) == piece
      and not blanks.has(digest)
      and not ruled.rejects(fingerprint_of(digest), skill)
  }

  match found {
    :omitted(why) => :omitted(why)
    :file(stat) => match scan.contents[stat] {
      :unreadable(reason) => :omitted(:unreadable(reason))
      :read(digest) if blanks.has(digest) => :blank_form
      :read(digest) if ruled.rejects(fingerprint_of(digest), skill) =>
        :rejected(fingerprint_of(digest))
      :read(digest) => :piece(merged.position(digest) else panic("every other file was merged"))
    }
  }
}

// The rest of this file has the terms that the claims use. None of it is run.

// The entry's contents, if it's a file that could be read.
spec fn scanned_digest(scan: Scan, entry: Entry) -> Digest? {
  if entry.found is :file(stat) and scan.contents.get(stat) is some(:read(digest)) {
    digest
  } else {
    none
  }
}

// A file that was read is a blank form if it has a blank's contents. If not, it's rejected if a
// ruling says so for this skill, and otherwise a piece. Anything else keeps the reason that it
// wasn't read.
spec fn is_true_of(
  status: Status,
  scan: Scan,
  entry: Entry,
  skill: Size,
  blanks: Set<Digest>,
  ruled: Rulings,
) -> Bool {
  match status {
    :piece(_) => scanned_digest(scan, entry) is some(digest)
      and not blanks.has(digest)
      and not ruled.rejects(fingerprint_of(digest), skill)
    :rejected(fingerprint) => scanned_digest(scan, entry) is some(digest)
      and not blanks.has(digest)
      and fingerprint == fingerprint_of(digest)
      and ruled.rejects(fingerprint, skill)
    :blank_form => scanned_digest(scan, entry) is some(digest) and blanks.has(digest)
    :omitted(why) => match entry.found {
      :omitted(found_why) => why == found_why
      :file(stat) =>
        scan.contents.get(stat) is some(:unreadable(reason)) and why == :unreadable(reason)
    }
  }
}

// Each skill has one item for each of its folder's entries, with its name and its true status.
spec fn accounts_for_each_entry(
  survey: Survey,
  scan: Scan,
  blanks: Set<Digest>,
  ruled: Rulings,
) -> Bool {
  survey.skills.size == scan.folders.size and every skill, entries in scan.folders {
    survey.skills[skill].items.size == entries.size
      and every at, item in survey.skills[skill].items {
        item.name == entries[at].name
          and is_true_of(item.status, scan, entries[at], skill, blanks, ruled)
      }
  }
}

// Two files are the same piece exactly when they have the same contents.
spec fn merges_just_the_copies(survey: Survey, scan: Scan) -> Bool {
  every one: Position {
    every other: Position {
      if piece_at(survey, one) is some(piece) and piece_at(survey, other) is some(other_piece) {
        (piece == other_piece) == (digest_at(scan, one) == digest_at(scan, other))
      }
    }
  }
}

spec fn signs_as_ruled(survey: Survey, scan: Scan, ruled: Rulings) -> Bool {
  every position: Position {
    if piece_at(survey, position) is some(piece) and Size.of(position.skill) is some(skill) {
      digest_at(scan, position) is some(digest)
        and survey.problem.is_signed(piece, skill) == ruled.signs(fingerprint_of(digest), skill)
    }
  }
}

// So a sign-off that matches nothing takes no use.
spec fn signs_only_what_it_files(problem: Problem) -> Bool {
  every piece, skills in problem.signed {
    piece < problem.filed.size and every skill in skills { problem.filed[piece].has(skill) }
  }
}

// An index into one skill's items, or in its folder's entries.
spec data Position { skill: Int, at: Int }

spec fn piece_at(survey: Survey, position: Position) -> Size? {
  skill = try survey.skills.get(position.skill)
  item = try skill.items.get(position.at)
  if item.status is :piece(piece) { piece } else { none }
}

spec fn digest_at(scan: Scan, position: Position) -> Digest? {
  entries = try scan.folders.get(position.skill)
  scanned_digest(scan, try entries.get(position.at))
}

// A piece is filed once under each skill that lists it, and under no other. Some skill lists it.
spec fn files_what_it_lists(survey: Survey) -> Bool {
  filed = survey.problem.filed
  lists_only_filed = every skill, listed in survey.skills {
    every item in listed.items {
      if item.status is :piece(piece) { piece < filed.size and filed[piece].has(skill) }
    }
  }

  files_only_listed = every piece, skills in filed {
    not skills.is_empty() and skills.all_distinct(skill => skill) and every skill in skills {
      skill < survey.skills.size
        and any item in survey.skills[skill].items { item.status == :piece(piece) }
    }
  }

  lists_only_filed and files_only_listed
}
