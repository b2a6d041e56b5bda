// The spec's rules about allocations, in the words that claims use. None of this is run.
//
// An allocation is written as `served`, which lists the skills that each piece serves.
import ./problem { Problem }

// No piece exceeds its reuse limit, serves one skill twice, or serves one that it wasn't filed
// under.
pub spec fn is_allowed(problem: Problem, served: [List<Size>]) -> Bool {
  served.size == problem.filed.size and every piece in 0..served.size {
    served[piece].size <= problem.max_uses
      and served[piece].all_distinct(skill => skill)
      and every skill in served[piece] { problem.filed[piece].has(skill) }
  }
}

// The number of separate pieces that serve the skill.
pub spec fn given(served: [List<Size>], skill: Size) -> Int {
  served.count(skills => skills.has(skill))
}

pub spec fn all_skills(problem: Problem) -> List<Size> {
  claim result.size == problem.needs.size and every at, skill in result { skill == at }

  range_list(0, problem.needs.size).map(skill => Size.of(skill) else 0)
}

pub spec fn need(problem: Problem, skill: Size) -> Int { problem.needs.get(skill) else 0 }

pub spec fn fills_everything(problem: Problem, served: [List<Size>]) -> Bool {
  every skill in 0..problem.needs.size { given(served, skill) >= problem.needs[skill] }
}

// The places that an allocation fills. Pieces beyond a skill's need fill none.
pub spec fn places(problem: Problem, served: [List<Size>]) -> Int {
  opaque
  all_skills(problem).sum(skill => min(given(served, skill), need(problem, skill)))
}

pub spec fn given_to_group(served: [List<Size>], group: [Size]) -> Int {
  group.sum(skill => given(served, skill))
}

pub spec fn need_of_group(problem: Problem, group: [Size]) -> Int {
  group.sum(skill => need(problem, skill))
}

pub spec fn members_among(group: [Size], skills: [Size]) -> Int {
  group.count(skill => skills.has(skill))
}

// Each piece can serve the members that it was filed under, up to the reuse limit.
pub spec fn supply(problem: Problem, group: [Size]) -> Int {
  problem.filed.sum(skills => min(problem.max_uses, members_among(group, skills)))
}

pub spec fn is_set_of_skills(problem: Problem, group: [Size]) -> Bool {
  group.all_distinct(skill => skill) and every skill in group { skill < problem.needs.size }
}

// No skill has more than it needs or is in two groups, and every skill that's short is in one.
pub spec fn groups_each_shortfall_once(
  problem: Problem,
  served: [List<Size>],
  groups: [List<Size>],
) -> Bool {
  every skill in 0..problem.needs.size {
    given(served, skill) <= need(problem, skill)
      and groups_with(groups, skill) <= 1
      and (given(served, skill) == need(problem, skill) or groups_with(groups, skill) == 1)
  }
}

pub spec fn groups_with(groups: [List<Size>], skill: Size) -> Int {
  groups.count(group => group.has(skill))
}

// The group needs more than its supply, and `served` already gives it all of that.
pub spec fn is_starved(problem: Problem, served: [List<Size>], group: [Size]) -> Bool {
  is_set_of_skills(problem, group)
    and given_to_group(served, group) == supply(problem, group)
    and supply(problem, group) < need_of_group(problem, group)
}

// No allocation gives a group more than its supply. This is the easy half of Hall's theorem.
pub proof fn supply_is_a_ceiling(problem: Problem, served: [List<Size>], group: [Size]) {
  require is_allowed(problem, served), group.all_distinct(skill => skill)
  claim given_to_group(served, group) <= supply(problem, group)

  // Count the group's uses piece by piece, instead of skill by skill.
  sum_by_rows_or_columns(
    group,
    served,
    (skill, skills) => Int(skills.has(skill)),
    skill => given(served, skill),
    skills => members_among(group, skills),
  )

  prove every piece in 0..served.size {
    members_among(group, served[piece])
      <= min(problem.max_uses, members_among(group, problem.filed[piece]))
  } by {
    pigeonhole(group.filter(skill => served[piece].has(skill)), skill => skill, served[piece])
  }
}

// One starved group rules out every allocation that would fill all of the requirements.
pub proof fn starved_group_stays_short(
  problem: Problem,
  served: [List<Size>],
  group: [Size],
  other: [List<Size>],
) {
  require is_starved(problem, served, group), is_allowed(problem, other)
  claim given_to_group(other, group) <= given_to_group(served, group)
  claim not fills_everything(problem, other)

  supply_is_a_ceiling(problem, other, group)
}

// A sum over a group's members can be taken over all of the skills instead.
proof fn sum_over_members(problem: Problem, group: [Size], amount: fn(Size) -> Int) {
  require is_set_of_skills(problem, group)
  decreases group.size
  claim group.sum(skill => amount(skill))
    == all_skills(problem).sum(skill => if group.has(skill) { amount(skill) } else { 0 })

  if group.last() is some(last) {
    others = group[..group.size - 1]
    sum_over_members(problem, others, amount)
    sum_differs_at(
      all_skills(problem),
      last,
      skill => if group.has(skill) { amount(skill) } else { 0 },
      skill => if others.has(skill) { amount(skill) } else { 0 },
    )
  }
}

// So can a sum over several groups, if each skill counts as often as it's in one.
proof fn sum_over_groups(problem: Problem, groups: [List<Size>], amount: fn(Size) -> Int) {
  require every group in groups { is_set_of_skills(problem, group) }
  decreases groups.size
  claim groups.sum(group => group.sum(skill => amount(skill)))
    == all_skills(problem).sum(skill => groups_with(groups, skill) * amount(skill))

  if groups.last() is some(last) {
    others = groups[..groups.size - 1]
    sum_over_groups(problem, others, amount)
    sum_over_members(problem, last, amount)
    prove every skill in all_skills(problem) {
      groups_with(groups, skill) * amount(skill)
        == groups_with(others, skill) * amount(skill)
          + if last.has(skill) { amount(skill) } else { 0 }
    }
  }
}

// Another allocation gains nothing within a starved group, and outside them every skill is full.
pub proof fn no_more_places(
  problem: Problem,
  served: [List<Size>],
  groups: [List<Size>],
  other: [List<Size>],
) {
  require groups_each_shortfall_once(problem, served, groups), is_allowed(problem, other)
  require every group in groups { is_starved(problem, served, group) }
  claim places(problem, other) <= places(problem, served)

  sum_over_groups(problem, groups, skill => gain(served, other, skill))
  prove every group in groups { group.sum(skill => gain(served, other, skill)) <= 0 } by {
    group_gains_nothing(problem, served, group, other)
  }

  prove groups.sum(group => group.sum(skill => gain(served, other, skill))) <= 0
  prove all_skills(problem).sum(skill => groups_with(groups, skill) * gain(served, other, skill))
    <= 0
  sum_le(
    all_skills(problem),
    skill => min(given(other, skill), need(problem, skill))
      - min(given(served, skill), need(problem, skill)),
    skill => groups_with(groups, skill) * gain(served, other, skill),
  )
  prove places(problem, other) - places(problem, served) == all_skills(problem).sum(
    skill => min(given(other, skill), need(problem, skill))
      - min(given(served, skill), need(problem, skill))
  )
}

spec fn gain(served: [List<Size>], other: [List<Size>], skill: Size) -> Int {
  given(other, skill) - given(served, skill)
}

proof fn group_gains_nothing(
  problem: Problem,
  served: [List<Size>],
  group: [Size],
  other: [List<Size>],
) {
  require is_starved(problem, served, group), is_allowed(problem, other)
  claim group.sum(skill => gain(served, other, skill)) <= 0

  supply_is_a_ceiling(problem, other, group)
  prove group.sum(skill => gain(served, other, skill))
    == given_to_group(other, group) - given_to_group(served, group)
}

// If no skill has more than it needs, the places are just the total of the skills' counts.
pub proof fn places_add_up(problem: Problem, served: [List<Size>], counts: [Size]) {
  require counts.size == problem.needs.size
  require every skill, count in counts {
    count == given(served, skill) and count <= need(problem, skill)
  }

  claim places(problem, served) == counts.sum()

  prove all_skills(problem).map(skill => min(given(served, skill), need(problem, skill)))
    == counts.map(count => Int(count))
}
