// Allocates the pieces, and checks the answer before anyone sees it.
import ./check
import ./definitions {
  fills_everything, given, given_to_group, is_allowed, is_indivisible, is_linked,
  groups_each_shortfall_once, is_set_of_skills, is_starved, need_of_group, places,
}
import ./matching { Matching }
import ./problem { Problem, Rivalry }
import ./search
import ./theorems

pub data Allocation {
  served: List<List<Size>>,       // for each piece, the skills that it serves
  given: List<Size>,              // for each skill, how many pieces serve it
  groups: List<List<Size>>,       // the groups of skills that compete for too little evidence
  rivalries: List<Rivalry> = [],  // what ties each group together, for the check
  completes_most: Bool = true,    // false if another allocation might complete more skills
}

// Keeps the sign-offs, completes as many skills as it can find a way to in about `max_steps`, and
// then fills as many of the other places as any allocation could. The claims hold however early the
// search stops.
pub fn allocate(problem: Problem, max_steps: Int? = none) -> Allocation {
  claim is_allowed(problem, result.served)

  // Whatever else is filed, a signed piece serves its skill, and stays within the reuse limit.
  claim every piece, skills in result.served {
    skills.size <= problem.max_uses and every skill: Size {
      if problem.is_signed(piece, skill) { skills.has(skill) }
    }
  }

  // The counts are true, and no allocation fills more places than they add up to.
  claim result.given.size == problem.needs.size
  claim every skill in 0..problem.needs.size { result.given[skill] == given(result.served, skill) }
  claim every other: List<List<Size>> {
    if is_allowed(problem, other) { places(problem, other) <= result.given.sum() }
  }

  // Every skill that's short is in a group, and no shortfall is reported twice.
  claim groups_each_shortfall_once(problem, result.served, result.groups)
  claim every group in result.groups { is_set_of_skills(problem, group) }

  // Each group has less than it needs, and no other allocation would give it more.
  claim every group in result.groups {
    given_to_group(result.served, group) < need_of_group(problem, group)
  }

  claim every other: List<List<Size>> {
    if is_allowed(problem, other) {
      every group in result.groups {
        given_to_group(other, group) <= given_to_group(result.served, group)
      }
    }
  }

  // All of a group's members compete. None is a bystander, and no two shortfalls are run together.
  claim every group in result.groups { is_indivisible(problem, group) }

  // With no limit, the search is never cut short.
  claim if max_steps is none { result.completes_most }

  // Nobody passes without enough evidence, and nobody is short who could have passed.
  claim if result.groups.is_empty() { fills_everything(problem, result.served) }
  claim every other: List<List<Size>> {
    if is_allowed(problem, other) and fills_everything(problem, other) { result.groups.is_empty() }
  }

  allocation = propose(problem, max_steps)
  if not is_right(problem, allocation) { panic("the allocation failed its check") }

  // What the check has shown. Stating it keeps the proofs below quick.
  prove groups_each_shortfall_once(problem, allocation.served, allocation.groups)
  prove every group in allocation.groups { is_starved(problem, allocation.served, group) }
  prove every group in allocation.groups { is_linked(problem, allocation.served, group) }

  prove every other: List<List<Size>> {
    every group in allocation.groups {
      if is_allowed(problem, other) {
        given_to_group(other, group) <= given_to_group(allocation.served, group)
          and not fills_everything(problem, other)
      }
    }
  } by {
    theorems.starved_group_stays_short(problem, allocation.served, group, other)
  }

  prove every group in allocation.groups { is_indivisible(problem, group) } by {
    theorems.linked_group_is_indivisible(problem, allocation.served, group)
  }

  proof theorems.places_add_up(problem, allocation.served, allocation.given)
  prove every other: List<List<Size>> {
    if is_allowed(problem, other) { places(problem, other) <= places(problem, allocation.served) }
  } by {
    theorems.no_more_places(problem, allocation.served, allocation.groups, other)
  }

  allocation
}

// Returns the most places that could be filled if nothing were signed. That takes no search, since
// any choice of skills to complete fills as many.
pub fn places_without_sign_offs(problem: Problem) -> Int {
  claim every other: List<List<Size>> {
    if is_allowed(Problem { ..problem, signed: Map() }, other) { places(problem, other) <= result }
  }

  claim any served: List<List<Size>> {
    is_allowed(Problem { ..problem, signed: Map() }, served) and places(problem, served) == result
  }

  unsigned = allocate(Problem { ..problem, signed: Map() }, max_steps: 0)
  proof theorems.places_add_up(problem, unsigned.served, unsigned.given)
  unsigned.given.sum()
}

fn propose(problem: Problem, max_steps: Int?) -> Allocation {
  skills = problem.skills()
  choice = search.most_skills(problem, max_steps)
  var matching = Matching(problem.remainder())
  for skill in choice.skills + skills { matching.fill(skill) }

  competition = matching.competition(skills)
  var served = matching.served, counts = matching.given
  for piece, signed_skills in problem.signed {
    for skill in signed_skills {
      served[piece].push(skill)
      counts[skill] += 1
    }
  }

  Allocation {
    served,
    given: counts,
    groups: competition.groups,
    rivalries: competition.rivalries,
    completes_most: choice.is_most,
  }
}

fn is_right(problem: Problem, allocation: Allocation) -> Bool {
  if not check.is_allowed(problem, allocation.served) { return false }
  if allocation.given != check.tally(problem, allocation.served) { return false }
  for skill, need in problem.needs {
    group_count = allocation.groups.count(group => group.has(skill))
    if allocation.given[skill] > need or group_count > 1 { return false }
    if allocation.given[skill] < need and group_count == 0 { return false }
  }

  allocation.groups.all(group => {
    check.is_starved(problem, allocation.served, group)
      and check.is_linked(problem, allocation.served, allocation.given, allocation.rivalries, group)
  })
}
