// Works out the lines that --sign adds to the file of rulings.
import ./allocation { Allocation }
import ./requirements { Requirement }
import ./rulings { InvalidRuling, Mistake }
import ./survey { Survey }

pub data SignOff { skill: Size, piece: Size }

// `refused` is what a survey would say of one of the skill's new lines.
pub type Obstacle = unlisted | short(by: Int) | refused(Mistake)
pub data CannotSign { skill: Text, why: Obstacle }

pub fn Obstacle.message(self) -> Text {
  match self {
    :unlisted => "{Mistake.unlisted_skill.message}"
    :short(count) => "this skill is short by {count}"
    :refused(mistake) => "{mistake.message}"
  }
}

// Returns the positions of the named skills, each once and in the report's order.
pub fn find_skills(names: [Text], requirements: [Requirement]) -> List<Size> {
  for name in names {
    if not requirements.any(requirement => requirement.skill == name) {
      fail CannotSign { skill: name, why: :unlisted }
    }
  }

  skills: List<Size> = List.filled_by(requirements.size, skill => skill)
  skills.filter(skill => names.has(requirements[skill].skill))
}

// Returns a sign-off for each row that the report would call "counted" under these skills.
pub fn counted(found: Survey, allocated: Allocation, skills: [Size]) -> List<SignOff> {
  var sign_offs = Set<SignOff>()
  for skill in skills {
    lack = found.problem.needs[skill] - allocated.given[skill]
    if lack > 0 {
      fail CannotSign { skill: found.skills[skill].name, why: :short(lack) }
    }

    for item in found.skills[skill].items {
      :piece(piece) = item.status else continue
      if allocated.served[piece].has(skill) and not found.problem.is_signed(piece, skill) {
        sign_offs.add(SignOff { skill, piece })
      }
    }
  }

  sign_offs.keys()
}

// Returns the file of rulings with a line added for each sign-off.
pub fn with_lines(written: Str, found: Survey, sign_offs: [SignOff]) -> Text {
  fingerprints = found.fingerprints else panic("--sign needs --rulings")
  line_end = if written.is_empty() or written.ends_with("\n") { "" } else { "\n" }
  lines = sign_offs.map(sign_off => {
    "sign {fingerprints[sign_off.piece].hex(16)} {found.skills[sign_off.skill].name}\n"
  })

  written + line_end + lines.join("")
}

// Names the skill whose line in `text` was refused. The lines that were there before have already
// been accepted, so it's one of the sign-offs at the end.
pub fn blame(invalid: InvalidRuling, text: Str, found: Survey, sign_offs: [SignOff]) -> CannotSign {
  first_line_number = text.lines().size - sign_offs.size + 1
  sign_off = sign_offs[invalid.line_number - first_line_number]
  CannotSign { skill: found.skills[sign_off.skill].name, why: :refused(invalid.mistake) }
}
