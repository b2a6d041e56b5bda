// The spec's rules about allocations, in the words that claims use. None of this is run.
//
// An allocation is written as `served`, which lists the skills that each piece serves.
import ./problem { Problem, Rivalry }

// No piece exceeds its reuse limit, serves one skill twice, or serves one that it wasn't filed
// under. Each serves all that it's signed for.
pub spec fn is_allowed(problem: Problem, served: [List<Size>]) -> Bool {
  served.size == problem.filed.size and every piece in 0..served.size {
    served[piece].size <= problem.max_uses
      and served[piece].all_distinct(skill => skill)
      and every skill in served[piece] { problem.filed[piece].has(skill) }
      and every skill in signed(problem, piece) { served[piece].has(skill) }
  }
}

// The skills that the piece is signed for.
pub spec fn signed(problem: Problem, piece: Int) -> [Size] {
  claim result.all_distinct(skill => skill)

  if Size.of(piece) is some(key) and problem.signed.get(key) is some(skills) {
    skills.keys()
  } else {
    []
  }
}

// The number of separate pieces that serve the skill.
pub spec fn given(served: [List<Size>], skill: Size) -> Int {
  served.count(skills => skills.has(skill))
}

pub spec fn all_skills(problem: Problem) -> List<Size> {
  claim result.size == problem.needs.size and every at, skill in result { skill == at }

  range_list(0, problem.needs.size).map(skill => Size.of(skill) else 0)
}

pub spec fn need(problem: Problem, skill: Size) -> Int { problem.needs.get(skill) else 0 }

pub spec fn fills_everything(problem: Problem, served: [List<Size>]) -> Bool {
  every skill in 0..problem.needs.size { given(served, skill) >= problem.needs[skill] }
}

pub spec fn can_fill_everything(problem: Problem) -> Bool {
  any served: List<List<Size>> {
    is_allowed(problem, served) and fills_everything(problem, served)
  }
}

// The places that an allocation fills. Pieces beyond a skill's need fill none.
pub spec fn places(problem: Problem, served: [List<Size>]) -> Int {
  opaque
  all_skills(problem).sum(skill => min(given(served, skill), need(problem, skill)))
}

pub spec fn given_to_group(served: [List<Size>], group: [Size]) -> Int {
  group.sum(skill => given(served, skill))
}

pub spec fn need_of_group(problem: Problem, group: [Size]) -> Int {
  group.sum(skill => need(problem, skill))
}

pub spec fn members_among(group: [Size], skills: [Size]) -> Int {
  group.count(skill => skills.has(skill))
}

pub spec fn outsiders_among(group: [Size], skills: [Size]) -> Int {
  skills.count(skill => not group.has(skill))
}

// A piece can serve the members that it was filed under, up to the reuse limit, less the uses that
// are signed to other skills.
pub spec fn supply_from(problem: Problem, group: [Size], piece: Int) -> Int {
  min(
    problem.max_uses - outsiders_among(group, signed(problem, piece)),
    members_among(group, problem.filed.get(piece) else []),
  )
}

pub spec fn supply(problem: Problem, group: [Size]) -> Int {
  range_list(0, problem.filed.size).sum(piece => supply_from(problem, group, piece))
}

pub spec fn is_set_of_skills(problem: Problem, group: [Size]) -> Bool {
  group.all_distinct(skill => skill) and every skill in group { skill < problem.needs.size }
}

// No skill has more than it needs or is in two groups, and every skill that's short is in one.
pub spec fn groups_each_shortfall_once(
  problem: Problem,
  served: [List<Size>],
  groups: [List<Size>],
) -> Bool {
  every skill in 0..problem.needs.size {
    given(served, skill) <= need(problem, skill)
      and groups_with(groups, skill) <= 1
      and (given(served, skill) == need(problem, skill) or groups_with(groups, skill) == 1)
  }
}

pub spec fn groups_with(groups: [List<Size>], skill: Size) -> Int {
  groups.count(group => group.has(skill))
}

// The group needs more than its supply, and `served` already gives it all of that.
pub spec fn is_starved(problem: Problem, served: [List<Size>], group: [Size]) -> Bool {
  is_set_of_skills(problem, group)
    and given_to_group(served, group) == supply(problem, group)
    and supply(problem, group) < need_of_group(problem, group)
}

// How far short these skills would be if they had all of their pieces to themselves.
pub spec fn shortfall(problem: Problem, group: [Size]) -> Int {
  max(need_of_group(problem, group) - supply(problem, group), 0)
}

pub spec fn is_split(group: [Size], one: [Size], other: [Size]) -> Bool {
  not one.is_empty() and not other.is_empty() and is_permutation(one + other, group)
}

// However the group is split in two, the parts are less short apart than they are together.
pub spec fn is_indivisible(problem: Problem, group: [Size]) -> Bool {
  opaque
  every one: List<Size> {
    every other: List<Size> {
      if is_split(group, one, other) {
        shortfall(problem, one) + shortfall(problem, other) < shortfall(problem, group)
      }
    }
  }
}

pub spec fn is_real(problem: Problem, served: [List<Size>], rivalry: Rivalry) -> Bool {
  problem.filed.get(rivalry.piece) is some(filed)
    and served.get(rivalry.piece) is some(holders)
    and filed.has(rivalry.taker)
    and not holders.has(rivalry.taker)
    and holders.has(rivalry.holder)
    and not signed(problem, rivalry.piece).has(rivalry.holder)
}

// One of these skills could use a piece that serves a skill that isn't one of them.
pub spec fn wants_from_outside(problem: Problem, served: [List<Size>], part: [Size]) -> Bool {
  any rivalry: Rivalry {
    is_real(problem, served, rivalry) and part.has(rivalry.taker) and not part.has(rivalry.holder)
  }
}

pub spec fn has_short_skill(problem: Problem, served: [List<Size>], part: [Size]) -> Bool {
  any skill in part { given(served, skill) < need(problem, skill) }
}

pub spec fn is_held_back(problem: Problem, served: [List<Size>], part: [Size]) -> Bool {
  has_short_skill(problem, served, part) and wants_from_outside(problem, served, part)
}

// However the group is split in two, a part that has a short skill wants a piece from outside it.
pub spec fn is_linked(problem: Problem, served: [List<Size>], group: [Size]) -> Bool {
  opaque
  every one: List<Size> {
    every other: List<Size> {
      if is_split(group, one, other) {
        is_held_back(problem, served, one) or is_held_back(problem, served, other)
      }
    }
  }
}
