// Reads the coordinator's list of skills, which has a line such as `Pipe bending: 3` for each.
import ./list_file

// `skill` is also the name of the skill's folder.
pub data Requirement { skill: Text, need: Size }

pub table Mistake | message: LogLine {
  no_count        | "expected a skill, a colon and a number of pieces, as in `Welding: 3`"
  bad_count       | "the number of pieces has to be a whole number, 0 or more"
  huge_count      | "the number of pieces is too large"
  bad_name        | "a skill has to be the name of one folder"
  repeated        | "this skill is already listed"
}

pub type Invalid = line(number: Int, Mistake) | no_skills

pub fn parse(text: Str) -> List<Requirement> {
  var requirements = List<Requirement>(), listed = Set<Text>()
  for line in list_file.lines(text) {
    requirement = parse_line(line.text) catch mistake { fail Invalid.line(line.number, mistake) }
    if listed.has(requirement.skill) { fail Invalid.line(line.number, :repeated) }
    listed.add(requirement.skill)
    requirements.push(requirement)
  }

  // Any portfolio would pass an empty list, so that's taken for a mistake.
  if requirements.is_empty() { fail Invalid.no_skills }
  requirements
}

fn parse_line(line: Str) -> Requirement {
  (name, some(count)) = line.cut_last(':') else fail Mistake.no_count
  skill = name.trim()
  if not is_folder_name(skill) { fail Mistake.bad_name }

  Requirement { skill, need: parse_count(count.trim()) }
}

fn parse_count(digits: Str) -> Size {
  if digits.is_empty() or not digits.bytes.all(byte => byte.is_digit()) { fail Mistake.bad_count }
  number = digits.to_int() else fail Mistake.huge_count
  Size.of(number) else fail Mistake.huge_count
}

fn is_folder_name(name: Str) -> Bool {
  name is not "" | "." | ".." and not name.has('/') and not name.has(0)
}
