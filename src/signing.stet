// Works out the lines that --sign adds to the file of rulings.
import ./allocation { Allocation }
import ./list_file
import ./requirements { Requirement }
import ./rulings { InvalidRuling, Mistake }
import ./survey { Survey }

pub data SignOff { skill: Size, piece: Size }

// `refused` is what a survey would say of one of the skill's new lines.
pub type Obstacle = unlisted | short(by: Int) | refused(Mistake)
pub data CannotSign { skill: Text, why: Obstacle }

pub fn Obstacle.message(self) -> Text {
  match self {
    :unlisted => "{Mistake.unlisted_skill.message}"
    :short(count) => "this skill is short by {count}"
    :refused(mistake) => "{mistake.message}"
  }
}

// Returns the positions of the named skills, each once and in the report's order.
pub fn find_skills(names: [Text], requirements: [Requirement]) -> List<Size> {
  claim fails == any name in names {
    every listed in requirements { listed.skill != name }
  }

  claim if succeeds {
    every skill: Size {
      result.has(skill) == (skill < requirements.size and names.has(requirements[skill].skill))
    }
  }

  for name in names {
    if not requirements.any(requirement => requirement.skill == name) {
      fail CannotSign { skill: name, why: :unlisted }
    }
  }

  skills: List<Size> = List.filled_by(requirements.size, skill => skill)
  skills.filter(skill => names.has(requirements[skill].skill))
}

// Returns a sign-off for each row that the report would call "counted" under these skills.
pub fn counted(found: Survey, allocated: Allocation, skills: [Size]) -> List<SignOff> {
  // Rule 12, and no counted piece is left out.
  claim if succeeds {
    every sign_off in result {
      skills.has(sign_off.skill) and is_counted(found, allocated, sign_off.skill, sign_off.piece)
    }
  }

  claim if succeeds {
    every skill in skills {
      every item in found.skills[skill].items {
        if item.status is :piece(piece) and is_counted(found, allocated, skill, piece) {
          result.has(SignOff { skill, piece })
        }
      }
    }
  }

  // It refuses just when one of the skills is short.
  claim if succeeds {
    every skill in skills { not is_short(found, allocated, skill) }
  }

  claim if fails {
    any skill in skills { is_short(found, allocated, skill) }
  }

  var sign_offs = Set<SignOff>()
  for skill in skills {
    lack = found.problem.needs[skill] - allocated.given[skill]
    if lack > 0 {
      fail CannotSign { skill: found.skills[skill].name, why: :short(lack) }
    }

    for item in found.skills[skill].items {
      :piece(piece) = item.status else continue
      if allocated.served[piece].has(skill) and not found.problem.is_signed(piece, skill) {
        sign_offs.add(SignOff { skill, piece })
      }
    }
  }

  sign_offs.keys()
}

// Returns the file of rulings with a line added for each sign-off.
pub fn with_lines(written: Str, found: Survey, sign_offs: [SignOff]) -> Text {
  claim result.starts_with(written)

  fingerprints = found.fingerprints else panic("--sign needs --rulings")
  line_end = if written.is_empty() or written.ends_with("\n") { "" } else { "\n" }
  lines = sign_offs.map(sign_off => {
    "sign {fingerprints[sign_off.piece].hex(16)} {found.skills[sign_off.skill].name}\n"
  })

  written + line_end + lines.join("")
}

// Names the skill whose line in `text` was refused. The lines that were there before have already
// been accepted, so it's one of the sign-offs at the end.
pub fn blame(invalid: InvalidRuling, text: Str, found: Survey, sign_offs: [SignOff]) -> CannotSign {
  from_end = list_file.lines(text).count(line => line.number >= invalid.line_number)
  sign_off = sign_offs[sign_offs.size - from_end]
  CannotSign { skill: found.skills[sign_off.skill].name, why: :refused(invalid.mistake) }
}

// The rest of this file has the terms that the claims use. None of it is run.

spec fn is_counted(found: Survey, allocated: Allocation, skill: Size, piece: Size) -> Bool {
  allocated.served.get(piece) is some(served)
    and served.has(skill)
    and not found.problem.is_signed(piece, skill)
}

spec fn is_short(found: Survey, allocated: Allocation, skill: Size) -> Bool {
  (allocated.given.get(skill) else 0) < (found.problem.needs.get(skill) else 0)
}
