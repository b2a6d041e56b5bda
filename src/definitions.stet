// The spec's rules about allocations, in the words that claims use. None of this is run.
//
// An allocation is written as `served`, which lists the skills that each piece serves.
import ./problem { Problem }

// No piece exceeds its reuse limit, serves one skill twice, or serves one that it wasn't filed
// under.
pub spec fn is_allowed(problem: Problem, served: [List<Size>]) -> Bool {
  served.size == problem.filed.size and every piece in 0..served.size {
    served[piece].size <= problem.max_uses
      and served[piece].all_distinct(skill => skill)
      and every skill in served[piece] { problem.filed[piece].has(skill) }
  }
}

// The number of separate pieces that serve the skill.
pub spec fn given(served: [List<Size>], skill: Size) -> Int {
  served.count(skills => skills.has(skill))
}

pub spec fn need(problem: Problem, skill: Size) -> Int { problem.needs.get(skill) else 0 }

pub spec fn fills_everything(problem: Problem, served: [List<Size>]) -> Bool {
  every skill in 0..problem.needs.size { given(served, skill) >= problem.needs[skill] }
}

pub spec fn given_to_group(served: [List<Size>], group: [Size]) -> Int {
  group.sum(skill => given(served, skill))
}

pub spec fn need_of_group(problem: Problem, group: [Size]) -> Int {
  group.sum(skill => need(problem, skill))
}

pub spec fn members_among(group: [Size], skills: [Size]) -> Int {
  group.count(skill => skills.has(skill))
}

// Each piece can serve the members that it was filed under, up to the reuse limit.
pub spec fn supply(problem: Problem, group: [Size]) -> Int {
  problem.filed.sum(skills => min(problem.max_uses, members_among(group, skills)))
}

// The group needs more than its supply, and `served` already gives it all of that.
pub spec fn is_starved(problem: Problem, served: [List<Size>], group: [Size]) -> Bool {
  group.all_distinct(skill => skill)
    and given_to_group(served, group) == supply(problem, group)
    and supply(problem, group) < need_of_group(problem, group)
}

// No allocation gives a group more than its supply. This is the easy half of Hall's theorem.
pub proof fn supply_is_a_ceiling(problem: Problem, served: [List<Size>], group: [Size]) {
  require is_allowed(problem, served), group.all_distinct(skill => skill)
  claim given_to_group(served, group) <= supply(problem, group)

  // Count the group's uses piece by piece, instead of skill by skill.
  sum_by_rows_or_columns(
    group,
    served,
    (skill, skills) => Int(skills.has(skill)),
    skill => given(served, skill),
    skills => members_among(group, skills),
  )

  prove every piece in 0..served.size {
    members_among(group, served[piece])
      <= min(problem.max_uses, members_among(group, problem.filed[piece]))
  } by {
    pigeonhole(group.filter(skill => served[piece].has(skill)), skill => skill, served[piece])
  }
}

// One starved group rules out every allocation that would fill all of the requirements.
pub proof fn starved_group_stays_short(
  problem: Problem,
  served: [List<Size>],
  group: [Size],
  other: [List<Size>],
) {
  require is_starved(problem, served, group), is_allowed(problem, other)
  claim given_to_group(other, group) <= given_to_group(served, group)
  claim not fills_everything(problem, other)

  supply_is_a_ceiling(problem, other, group)
}
