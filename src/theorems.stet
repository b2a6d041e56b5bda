// Why an allocation that passes its check is as good as any other. None of this is run.
import ./definitions {
  all_skills, fills_everything, given, given_to_group, groups_each_shortfall_once, groups_with,
  has_short_skill, is_allowed, is_held_back, is_indivisible, is_linked, is_real, is_split,
  need_of_group, shortfall, is_set_of_skills, is_starved, members_among, need, places, supply,
  supply_from, signed, outsiders_among,
}
import ./problem { Problem, Rivalry }

// No allocation gives a group more than its supply. This is the easy half of Hall's theorem.
pub proof fn supply_is_a_ceiling(problem: Problem, served: [List<Size>], group: [Size]) {
  require is_allowed(problem, served), group.all_distinct(skill => skill)
  claim given_to_group(served, group) <= supply(problem, group)

  // Count the group's uses piece by piece, instead of skill by skill.
  sum_by_rows_or_columns(
    group,
    served,
    (skill, skills) => Int(skills.has(skill)),
    skill => given(served, skill),
    skills => members_among(group, skills),
  )

  prove every piece in 0..served.size {
    members_among(group, served[piece]) <= supply_from(problem, group, piece)
  } by {
    uses_add_up(group, signed(problem, piece), served[piece])
  }
}

// The members that a piece serves, and the outsiders that it's signed for, each take one of its
// uses.
proof fn uses_add_up(group: [Size], signed_for: [Size], holders: [Size]) {
  require group.all_distinct(skill => skill), signed_for.all_distinct(skill => skill)
  require every skill in signed_for { holders.has(skill) }
  claim members_among(group, holders) + outsiders_among(group, signed_for) <= holders.size

  pigeonhole(
    group.filter(skill => holders.has(skill)),
    skill => skill,
    holders.filter(skill => group.has(skill)),
  )
  pigeonhole(
    signed_for.filter(skill => not group.has(skill)),
    skill => skill,
    holders.filter(skill => not group.has(skill)),
  )
}

// One starved group rules out every allocation that would fill all of the requirements.
pub proof fn starved_group_stays_short(
  problem: Problem,
  served: [List<Size>],
  group: [Size],
  other: [List<Size>],
) {
  require is_starved(problem, served, group), is_allowed(problem, other)
  claim given_to_group(other, group) <= given_to_group(served, group)
  claim not fills_everything(problem, other)

  supply_is_a_ceiling(problem, other, group)
}

// A sum over a group's members can be taken over all of the skills instead.
proof fn sum_over_members(problem: Problem, group: [Size], amount: fn(Size) -> Int) {
  require is_set_of_skills(problem, group)
  decreases group.size
  claim group.sum(skill => amount(skill))
    == all_skills(problem).sum(skill => if group.has(skill) { amount(skill) } else { 0 })

  if group.last() is some(last) {
    others = group[..group.size - 1]
    sum_over_members(problem, others, amount)
    sum_differs_at(
      all_skills(problem),
      last,
      skill => if group.has(skill) { amount(skill) } else { 0 },
      skill => if others.has(skill) { amount(skill) } else { 0 },
    )
  }
}

// So can a sum over several groups, if each skill counts as often as it's in one.
proof fn sum_over_groups(problem: Problem, groups: [List<Size>], amount: fn(Size) -> Int) {
  require every group in groups { is_set_of_skills(problem, group) }
  decreases groups.size
  claim groups.sum(group => group.sum(skill => amount(skill)))
    == all_skills(problem).sum(skill => groups_with(groups, skill) * amount(skill))

  if groups.last() is some(last) {
    others = groups[..groups.size - 1]
    sum_over_groups(problem, others, amount)
    sum_over_members(problem, last, amount)
    prove every skill in all_skills(problem) {
      groups_with(groups, skill) * amount(skill)
        == groups_with(others, skill) * amount(skill)
          + if last.has(skill) { amount(skill) } else { 0 }
    }
  }
}

// Another allocation gains nothing within a starved group, and outside them every skill is full.
pub proof fn no_more_places(
  problem: Problem,
  served: [List<Size>],
  groups: [List<Size>],
  other: [List<Size>],
) {
  require groups_each_shortfall_once(problem, served, groups), is_allowed(problem, other)
  require every group in groups { is_starved(problem, served, group) }
  claim places(problem, other) <= places(problem, served)

  sum_over_groups(problem, groups, skill => gain(served, other, skill))
  prove every group in groups { group.sum(skill => gain(served, other, skill)) <= 0 } by {
    group_gains_nothing(problem, served, group, other)
  }

  sum_le(
    all_skills(problem),
    skill => min(given(other, skill), need(problem, skill))
      - min(given(served, skill), need(problem, skill)),
    skill => groups_with(groups, skill) * gain(served, other, skill),
  )
}

spec fn gain(served: [List<Size>], other: [List<Size>], skill: Size) -> Int {
  given(other, skill) - given(served, skill)
}

proof fn group_gains_nothing(
  problem: Problem,
  served: [List<Size>],
  group: [Size],
  other: [List<Size>],
) {
  require is_starved(problem, served, group), is_allowed(problem, other)
  claim group.sum(skill => gain(served, other, skill)) <= 0

  supply_is_a_ceiling(problem, other, group)
  prove group.sum(skill => gain(served, other, skill))
    == given_to_group(other, group) - given_to_group(served, group)
}

// If no skill has more than it needs, the places are just the total of the skills' counts.
pub proof fn places_add_up(problem: Problem, served: [List<Size>], counts: [Size]) {
  require counts.size == problem.needs.size
  require every skill, count in counts {
    count == given(served, skill) and count <= need(problem, skill)
  }

  claim places(problem, served) == counts.sum()
}

pub proof fn split_has_each_once(group: [Size], one: [Size], other: [Size]) {
  require is_split(group, one, other), group.all_distinct(skill => skill)
  claim one.all_distinct(skill => skill) and other.all_distinct(skill => skill)
  claim every skill in group { one.has(skill) != other.has(skill) }
  claim every skill in one { group.has(skill) }
  claim every skill in other { group.has(skill) }
}

// A part that wants a piece from outside it could have more than it was given.
proof fn rivalry_leaves_room(
  problem: Problem,
  served: [List<Size>],
  part: [Size],
  rivalry: Rivalry,
) {
  require is_allowed(problem, served), part.all_distinct(skill => skill)
  require is_real(problem, served, rivalry), part.has(rivalry.taker), not part.has(rivalry.holder)
  claim given_to_group(served, part) < supply(problem, part)

  // Passing the piece to the taker would be allowed too, and would give the part one more.
  holders = served[rivalry.piece]
  if holders.find(rivalry.holder) is some(at) {
    swapped = served.with_item_at(rivalry.piece, holders.with_item_at(at, rivalry.taker))
    supply_is_a_ceiling(problem, swapped, part)
    prove every skill in part {
      given(swapped, skill) == given(served, skill) + Int(skill == rivalry.taker)
    }
  }
}

// A part's own shortfall is at most what it lacks here, and is less if it's held back.
proof fn part_is_no_shorter(problem: Problem, served: [List<Size>], part: [Size]) {
  require is_allowed(problem, served), part.all_distinct(skill => skill)
  require every skill in part { given(served, skill) <= need(problem, skill) }
  claim shortfall(problem, part) <= need_of_group(problem, part) - given_to_group(served, part)
  claim if is_held_back(problem, served, part) {
    shortfall(problem, part) < need_of_group(problem, part) - given_to_group(served, part)
  }

  supply_is_a_ceiling(problem, served, part)

  prove every rivalry: Rivalry {
    if is_real(problem, served, rivalry)
        and part.has(rivalry.taker)
        and not part.has(rivalry.holder) {
      given_to_group(served, part) < supply(problem, part)
    }
  } by {
    rivalry_leaves_room(problem, served, part, rivalry)
  }
}

// What a starved group's two parts lack adds up to its shortfall, and one would do better alone.
pub proof fn linked_group_is_indivisible(problem: Problem, served: [List<Size>], group: [Size]) {
  require is_allowed(problem, served),
    is_starved(problem, served, group),
    is_linked(problem, served, group)
  require every skill in group { given(served, skill) <= need(problem, skill) }
  claim is_indivisible(problem, group)

  prove every one: List<Size> {
    every other: List<Size> {
      if is_split(group, one, other) {
        shortfall(problem, one) + shortfall(problem, other) < shortfall(problem, group)
      }
    }
  } by {
    part_is_no_shorter(problem, served, one)
    part_is_no_shorter(problem, served, other)
  }
}
