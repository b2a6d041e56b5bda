// Carries out --sign: picks the pieces, words their lines, and saves those in the file of rulings.
import file_changes { Snapshot }
import file_details
import io
import ./allocation { Allocation }
import ./assessing { Assessment, Inputs, assess }
import ./list_file
import ./requirements { Requirement }
import ./rulings { InvalidRuling, Mistake, RulingsFile }
import ./scanning { Scan }
import ./survey { Survey }
import ./walk { Found }

data SignOff { skill: Size, piece: Size }

// `refused` is what a survey would say of one of the skill's new lines.
pub type Obstacle = unlisted | short(by: Int) | refused(Mistake)
pub data CannotSign { skill: Text, why: Obstacle }
pub data CannotSave { reason: Text }

pub fn Obstacle.message(self) -> Text {
  match self {
    :unlisted => "{Mistake.unlisted_skill.message}"
    :short(count) => "this skill is short by {count}"
    :refused(mistake) => "{mistake.message}"
  }
}

// Returns the positions of the named skills, each once and in the report's order.
pub fn find_skills(names: [Text], requirements: [Requirement]) -> List<Size> {
  claim fails == any name in names {
    every listed in requirements { listed.skill != name }
  }

  claim if succeeds {
    every skill: Size {
      result.has(skill) == (skill < requirements.size and names.has(requirements[skill].skill))
    }
  }

  for name in names {
    if not requirements.any(requirement => requirement.skill == name) {
      fail CannotSign { skill: name, why: :unlisted }
    }
  }

  var skills = List<Size>()
  for skill, requirement in requirements {
    if names.has(requirement.skill) { skills.push(skill) }
  }

  skills
}

// Signs what counts for the named skills, and returns what the next survey would find. `file` is
// the one that the inputs' rulings came from.
pub fn sign(inputs: Inputs, file: RulingsFile) -> Assessment {
  // Rule 12: the lines are for the named skills' counted pieces, in the survey that was just made.
  claim before with_lines(written, found, sign_offs) {
    written == file.text
      and last assess(given, ruled) returned made
      and identical(given, inputs)
      and identical(ruled, inputs.rulings)
      and identical(made.survey, found)
      and last counted(found, made.allocation, inputs.skills_to_sign) returned picked
      and picked == sign_offs
  }

  // Rule 11: only that file is saved, only if it's as it was read, and with all of that.
  claim before Snapshot.replace_if_unchanged(seen, path, saved) {
    path == file.path
      and seen.bytes is some(was)
      and was == file.text.bytes
      and saved.starts_with(was)
  }

  // Rule 13: what's saved is the text with those lines, and a survey has accepted it.
  claim before Snapshot.replace_if_unchanged(_, _, saved) {
    last with_lines returned extended and extended.bytes == saved and was_assessed(inputs, extended)
  }

  // The result is the last survey, which has any new lines, and those have been saved.
  claim if succeeds {
    last assess(given, ruled) returned made
      and identical(given, inputs)
      and identical(made, result)
      and ((with_lines never called and identical(ruled, inputs.rulings))
        or (last with_lines returned extended
          and was_assessed(inputs, extended)
          and replace_text returned _))
  }

  unsigned = assess(inputs, inputs.rulings)
  sign_offs = counted(unsigned.survey, unsigned.allocation, inputs.skills_to_sign)
  if sign_offs.is_empty() { return unsigned }

  // Signing can change how the other skills are served, so the survey is made again. Saving comes
  // last, so that a refusal leaves the file as it was.
  extended = RulingsFile { ..file, text: with_lines(file.text, unsigned.survey, sign_offs) }
  signed = {
    with_sign_offs = rulings.parse(extended, inputs.requirements, inputs.max_uses)
    assess(inputs, with_sign_offs)
  } catch invalid {
    fail blame(invalid, extended.text, unsigned.survey, sign_offs)
  }

  save(inputs, file, extended.text)
  signed
}

// Returns a sign-off for each row that the report would call "counted" under these skills.
fn counted(found: Survey, allocated: Allocation, skills: [Size]) -> List<SignOff> {
  // Rule 12, and no counted piece is left out.
  claim if succeeds {
    every sign_off in result {
      skills.has(sign_off.skill) and is_counted(found, allocated, sign_off.skill, sign_off.piece)
    }
  }

  claim if succeeds {
    every skill in skills {
      every item in found.skills[skill].items {
        if item.status is :piece(piece) and is_counted(found, allocated, skill, piece) {
          result.has(SignOff { skill, piece })
        }
      }
    }
  }

  // It refuses just when one of the skills is short.
  claim if succeeds {
    every skill in skills { not is_short(found, allocated, skill) }
  }

  claim if fails {
    any skill in skills { is_short(found, allocated, skill) }
  }

  var sign_offs = Set<SignOff>()
  for skill in skills {
    lack = found.problem.needs[skill] - allocated.given[skill]
    if lack > 0 {
      fail CannotSign { skill: found.skills[skill].name, why: :short(lack) }
    }

    for item in found.skills[skill].items {
      :piece(piece) = item.status else continue
      if allocated.served[piece].has(skill) and not found.problem.is_signed(piece, skill) {
        sign_offs.add(SignOff { skill, piece })
      }
    }
  }

  sign_offs.keys()
}

// Returns the file of rulings with a line added for each sign-off.
fn with_lines(written: Str, found: Survey, sign_offs: [SignOff]) -> Text {
  claim result.starts_with(written)

  line_end = if written.is_empty() or written.ends_with("\n") { "" } else { "\n" }
  lines = sign_offs.map(sign_off => {
    "sign {found.fingerprints[sign_off.piece].hex(16)} {found.skills[sign_off.skill].name}\n"
  })

  written + line_end + lines.join("")
}

// Names the skill whose line in `text` was refused. The lines that were there before have already
// been accepted, so it's one of the sign-offs at the end.
fn blame(invalid: InvalidRuling, text: Str, found: Survey, sign_offs: [SignOff]) -> CannotSign {
  from_end = list_file.lines(text).count(line => line.number >= invalid.line_number)
  sign_off = sign_offs[sign_offs.size - from_end]
  CannotSign { skill: found.skills[sign_off.skill].name, why: :refused(invalid.mistake) }
}

// Saves the longer text, unless the file is one that mustn't be changed.
fn save(inputs: Inputs, file: RulingsFile, extended: Str) {
  path = file.path
  {
    if io.stat(path)?.kind != :file { fail CannotSave { reason: "it isn't an ordinary file" } }
    if is_in_portfolio(path, inputs.scan) {
      fail CannotSave { reason: "it's part of the portfolio" }
    }

    for blank_path in inputs.blank_paths {
      if io.is_within(path, blank_path) { fail CannotSave { reason: "it's among the blank forms" } }
    }

    replace_text(path, file.text, extended)
  } catch io.Error(failure) {
    fail CannotSave { reason: failure.unquoted() }
  }
}

// Whether saving this file would change the portfolio, including what its skills' folders link to.
fn is_in_portfolio(file: Path, scan: Scan) -> Bool {
  if io.is_within(file, scan.tree.top) { return true }

  // The names that may lead to the file, or to a folder above it.
  var names = Set<Text>()
  stat = io.stat(file) else fail io.error(file, :missing)
  for entries in scan.folders {
    for entry in entries {
      if may_lead_to(entry.found, stat) { names.add(entry.name) }

      // A folder that was listed has no entry of its own, so it's known by the names below it. The
      // file's is one of those, or is below one, even if it's hidden or clutter.
      var below = entry.name[..]
      while below.cut_last('/') is (folder, some(_)) and not names.has(folder) {
        names.add(folder)
        below = folder
      }
    }
  }

  // Only a symbolic link leads out of the portfolio. A hard link keeps its contents through a save.
  names.any(name => {
    path = scan.tree.path_of(name)
    file_details.metadata(path, follow: false)?.kind == :link and io.is_within(file, path)
  })
}

// Whether what the walk found could be this file, or a folder that has it. This saves asking the
// disk about every name.
fn may_lead_to(found: Found, file: io.Stat) -> Bool {
  match found {
    :file(listed) => listed.is_same_file(file)
    // The walk keeps no Stat for an empty file, so if the rulings are empty, it could be them.
    :omitted(:empty) => file.size == 0
    // The walk also says this of a skill whose own name is a link to a file, such as the rulings.
    :omitted(:no_folder) => true
    // It couldn't be listed, so no name below it was found.
    :omitted(:unreadable_folder(_)) => true
    :omitted(_) => false
  }
}

// Replaces the whole file, since a crash while appending could leave some of the lines. It has to
// be as it was read, or a ruling that was made meanwhile would be lost.
fn replace_text(path: Path, written: Str, extended: Str) {
  Snapshot { bytes: copy written.bytes }.replace_if_unchanged(path, extended) catch failure {
    // The last step, which syncs the folder, can fail with the lines saved. Another run may have
    // seen them by now, so they aren't taken back.
    now = io.read(path) catch _ { fail failure }
    if not now.starts_with(extended) { fail failure }
    io.sync_parent(path) catch e {
      io.print_error(
        "evidence: the lines were added, but a power cut could undo that: {e.unquoted()}"
      )
    }
  }
}

// The rest of this file has the terms that the claims use. None of it is run.

// The last assessment was of these inputs, under the rulings in this text.
spec fn was_assessed(inputs: Inputs, text: Str) -> Bool {
  last rulings.parse(file, inputs.requirements, inputs.max_uses) returned parsed
    and file.text == text
    and last assess(given, ruled) returned _
    and identical(given, inputs)
    and identical(ruled, parsed)
}

spec fn is_counted(found: Survey, allocated: Allocation, skill: Size, piece: Size) -> Bool {
  allocated.served.get(piece) is some(served)
    and served.has(skill)
    and not found.problem.is_signed(piece, skill)
}

spec fn is_short(found: Survey, allocated: Allocation, skill: Size) -> Bool {
  (allocated.given.get(skill) else 0) < (found.problem.needs.get(skill) else 0)
}
