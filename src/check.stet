// Checks an answer from scratch, so that nothing has to be proved about how it was found.
import ./definitions { has_short_skill, is_held_back, is_split, supply_from, wants_from_outside }
import ./problem { Problem, Rivalry }
import ./theorems

pub fn is_allowed(problem: Problem, served: [List<Size>]) -> Bool {
  claim result == definitions.is_allowed(problem, served)

  if served.size != problem.filed.size { return false }
  for piece, skills in served {
    if skills.size > problem.max_uses or has_repeat(skills) { return false }
    if not skills.all(skill => problem.filed[piece].has(skill)) { return false }
    if not problem.signed_for(piece).all(skill => skills.has(skill)) { return false }
  }

  true
}

// Returns how many pieces serve each skill.
pub fn tally(problem: Problem, served: [List<Size>]) -> List<Size> {
  claim result.size == problem.needs.size
  claim every skill in 0..result.size { result[skill] == definitions.given(served, skill) }

  List.filled_by(problem.needs.size, skill => served.count(skills => skills.has(skill)))
}

pub fn is_starved(problem: Problem, served: [List<Size>], group: [Size]) -> Bool {
  claim if result { definitions.is_starved(problem, served, group) }

  if has_repeat(group) or group.any(skill => skill >= problem.needs.size) { return false }
  given = group.sum(skill => served.count(skills => skills.has(skill)))
  var supply = 0
  for piece, skills in problem.filed {
    invariant supply == range_list(0, piece).sum(earlier => supply_from(problem, group, earlier))

    signed_elsewhere = problem.signed_for(piece).count(skill => not group.has(skill))
    supply += min(problem.max_uses - signed_elsewhere, group.count(skill => skills.has(skill)))
  }

  given == supply and supply < total_need(problem, group)
}

// Every member has to be reached from a short skill by going from takers to holders, and from the
// first member by going either way.
pub fn is_linked(
  problem: Problem,
  served: [List<Size>],
  given: [Size],
  rivalries: [Rivalry],
  group: [Size],
) -> Bool {
  require given.size == problem.needs.size, group.all(skill => skill < given.size)
  proved require every skill, count in given { count == definitions.given(served, skill) }
  proved require group.all_distinct(skill => skill)
  claim if result { definitions.is_linked(problem, served, group) }

  own = rivalries.filter(rivalry => group.has(rivalry.taker) and group.has(rivalry.holder))
  if not own.all(rivalry => is_real(problem, served, rivalry)) { return false }

  short = group.filter(skill => given[skill] < problem.needs[skill])
  if not reaches_all(short, own, group, either_way: false) { return false }
  if not reaches_all(group.first_items(1), own, group, either_way: true) { return false }

  prove every one: List<Size> {
    every other: List<Size> {
      if is_split(group, one, other) {
        is_held_back(problem, served, one) or is_held_back(problem, served, other)
      }
    }
  } by {
    theorems.split_has_each_once(group, one, other)
    prove group.has(one[0]) and group.has(other[0])
    prove leaves(own, one, true) or leaves(own, other, true)
    prove leaves(own, one, false) or leaves(own, other, false)
    prove if not has_short_skill(problem, served, other) { leaves(own, one, false) }
    prove if not has_short_skill(problem, served, one) { leaves(own, other, false) }
    prove has_short_skill(problem, served, one) or has_short_skill(problem, served, other)
    prove if leaves(own, one, false) { wants_from_outside(problem, served, one) }
    prove if leaves(own, other, false) { wants_from_outside(problem, served, other) }
  }

  true
}

fn is_real(problem: Problem, served: [List<Size>], rivalry: Rivalry) -> Bool {
  claim result == definitions.is_real(problem, served, rivalry)

  filed = problem.filed.get(rivalry.piece) else return false
  holders = served.get(rivalry.piece) else return false
  filed.has(rivalry.taker)
    and not holders.has(rivalry.taker)
    and holders.has(rivalry.holder)
    and not problem.is_signed(rivalry.piece, rivalry.holder)
}

// Whether the rivalries lead from `starts` to each of the group.
fn reaches_all(starts: [Size], rivalries: [Rivalry], group: [Size], either_way: Bool) -> Bool {
  claim if result and not group.is_empty() { not starts.is_empty() }
  claim every part: List<Size> {
    if result and is_within(starts, part) and not leaves(rivalries, part, either_way) {
      is_within(group, part)
    }
  }

  var reached = copy starts, next: Size = 0
  while next < reached.size {
    invariant every part: List<Size> {
      if is_within(starts, part) and not leaves(rivalries, part, either_way) {
        is_within(reached, part)
      }
    }

    skill = reached[next]
    next += 1
    for rivalry in rivalries {
      if rivalry.taker == skill { reached.push_unique(rivalry.holder) }
      if either_way and rivalry.holder == skill { reached.push_unique(rivalry.taker) }
    }
  }

  group.all(skill => reached.has(skill))
}

spec fn is_within(skills: [Size], part: [Size]) -> Bool {
  every skill in skills { part.has(skill) }
}

// Some rivalry leads out of this part.
spec fn leaves(rivalries: [Rivalry], part: [Size], either_way: Bool) -> Bool {
  any rivalry in rivalries {
    part.has(rivalry.taker) != part.has(rivalry.holder) and (either_way or part.has(rivalry.taker))
  }
}

pub fn total_need(problem: Problem, group: [Size]) -> i128 {
  require group.all(skill => skill < problem.needs.size)
  claim result == definitions.need_of_group(problem, group)

  var total: i128 = 0
  for skill in group { total += problem.needs[skill] }
  total
}

fn has_repeat(skills: [Size]) -> Bool {
  claim result == not skills.all_distinct(skill => skill)

  for at, skill in skills {
    if skills[..at].has(skill) { return true }
  }

  false
}
