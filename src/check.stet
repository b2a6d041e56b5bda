// Checks an answer from scratch, so that nothing has to be proved about how it was found.
import ./definitions
import ./problem { Problem }

pub fn is_allowed(problem: Problem, served: [List<Size>]) -> Bool {
  claim result == definitions.is_allowed(problem, served)

  if served.size != problem.filed.size { return false }
  for piece, skills in served {
    if skills.size > problem.max_uses or has_repeat(skills) { return false }
    if not skills.all(skill => problem.filed[piece].has(skill)) { return false }
  }

  true
}

// Returns how many pieces serve each skill.
pub fn tally(problem: Problem, served: [List<Size>]) -> List<Size> {
  claim result.size == problem.needs.size
  claim every skill in 0..result.size { result[skill] == definitions.given(served, skill) }

  List.filled_by(problem.needs.size, skill => served.count(skills => skills.has(skill)))
}

pub fn is_starved(problem: Problem, served: [List<Size>], group: [Size]) -> Bool {
  claim if result { definitions.is_starved(problem, served, group) }

  if has_repeat(group) or group.any(skill => skill >= problem.needs.size) { return false }
  given = group.sum(skill => served.count(skills => skills.has(skill)))
  supply =
    problem.filed.sum(skills => min(problem.max_uses, group.count(skill => skills.has(skill))))
  given == supply and supply < total_need(problem, group)
}

pub fn total_need(problem: Problem, group: [Size]) -> i128 {
  require group.all(skill => skill < problem.needs.size)
  claim result == definitions.need_of_group(problem, group)

  var total: i128 = 0
  for skill in group { total += problem.needs[skill] }
  total
}

fn has_repeat(skills: [Size]) -> Bool {
  claim result == not skills.all_distinct(skill => skill)

  for at, skill in skills {
    if skills[..at].has(skill) { return true }
  }

  false
}
