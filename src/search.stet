// Chooses which skills to complete when they can't all be. That's NP-hard, since it includes set
// packing, so this is a branch-and-bound search that can be told when to give up.
//
// The matching holds pieces for just the skills that the current branch has decided to complete.
// A skill is `open` if the branch hasn't decided about it yet.
import ./matching { Matching }
import ./problem { Problem }
import ./scarcity { Scarcity }

// Skills that can all be completed together. `is_most` is false if the search gave up before it
// had ruled out a longer list.
pub data Choice { skills: List<Size>, is_most: Bool }

// Open skills that can each be completed, but not all together. At most `bound` of them can be.
data Contest { skills: List<Size>, bound: Int }

// Open skills, divided into those that can be completed at no cost to the rest, and contests that
// have no effect on each other.
data Division { safe: List<Size>, contests: List<Contest> }

type Search { matching: Matching, scarcity: Scarcity, max_steps: Int?, has_given_up: Bool = false }
  claim @max_steps is not none or not @has_given_up

// A bound adds up fractions of skills, in these units.
const whole_skill = 1 << 20

pub fn most_skills(problem: Problem, max_steps: Int?) -> Choice {
  claim if max_steps is none { result.is_most }

  remainder = problem.remainder()
  var search = Search { matching: Matching(remainder), scarcity: Scarcity(remainder), max_steps }
  by_need = problem.skills().sorted_by(skill => remainder.needs_left[skill])
  division = search.divide(by_need)

  var chosen = division.safe
  for contest in division.contests {
    // Where the skills all share the same pieces, the quick answer meets this bound.
    bound = min(contest.bound, search.scarcity.most_if_pooled(contest.skills))
    greedy = search.quick_answer(contest.skills)
    chosen += search.best_of_contest(Contest { ..contest, bound }, to_beat: greedy.size) else greedy
  }

  Choice { skills: chosen, is_most: not search.has_given_up }
}

// Returns the most of the contest's skills that can be completed, if that's more than `to_beat`.
fn Search.best_of_contest(edit self, contest: Contest, to_beat: Int) -> List<Size>? {
  if contest.bound <= to_beat { return none }
  if @max_steps is some(limit) and @matching.steps >= limit {
    @has_given_up = true
    return none
  }

  // Deciding about the neediest skill first, and trying without it, prunes far more than the
  // reverse.
  rest = contest.skills[..contest.skills.size - 1]
  neediest = contest.skills[rest.size]
  without_it = @best_of(rest, to_beat)
  best_so_far = without_it?.size else to_beat
  if contest.bound <= best_so_far { return without_it }

  @matching.fill(neediest)
  with_it = @best_of(rest, best_so_far - 1)
  @matching.release(neediest)
  if with_it is some(others) { others + [neediest] } else { without_it }
}

// The same, for any open skills.
fn Search.best_of(edit self, open: [Size], to_beat: Int) -> List<Size>? {
  division = @divide(open)
  var chosen = division.safe, still_possible = division.contests.sum(contest => contest.bound)
  for contest in division.contests {
    still_possible -= contest.bound
    chosen += try @best_of_contest(contest, to_beat - chosen.size - still_possible)
  }

  if chosen.size > to_beat { chosen } else { none }
}

// Leaves out the skills that can no longer be completed, and puts the smallest contest first.
//
// Each contest keeps the order of `open`. A scarce piece is worth the largest fraction of a skill
// to the one that wants fewest, so filling in that order makes the sum of the fractions as large as
// any allocation's, and that's the bound.
fn Search.divide(edit self, open: [Size]) -> Division {
  var possible = List<Size>()
  for skill in open {
    if @try_to_complete(skill) { possible.push(skill) }
    @matching.release(skill)
  }

  for skill in @scarcity.in_order(possible) { @matching.fill(skill) }
  var group_of = Map<Size, Size>()
  for number, group in @matching.competition(possible).groups {
    for skill in group { group_of[skill] = number }
  }

  var safe = List<Size>(), rivals = Map<Size, List<Size>>()
  for skill in possible {
    if group_of.get(skill) is some(number) {
      rivals.get_or_insert(number, []).push(skill)
    } else {
      safe.push(skill)
    }
  }

  contests = rivals.map((_, skills) => Contest {
    skills,
    bound: skills.sum(skill => @fraction_filled(skill)) / whole_skill,
  })

  for skill in possible { @matching.release(skill) }
  Division { safe, contests: contests.sorted_by(contest => contest.skills.size) }
}

// How much a skill in a contest has of the scarce pieces that it wants. This rounds up, so that a
// bound is never too low.
fn Search.fraction_filled(self, skill: Size) -> Int {
  lack = @matching.needs_left[skill] - @matching.given[skill]
  whole_skill - lack * whole_skill / @scarcity.wants[skill]
}

// This is often the best. It prefers the order that's given, unless the order of wants does better.
fn Search.quick_answer(edit self, skills: [Size]) -> List<Size> {
  preferred = @first_that_fit(skills)
  thrifty = @first_that_fit(@scarcity.in_order(skills))
  if thrifty.size > preferred.size { thrifty } else { preferred }
}

// Takes each skill in turn if it can still be completed.
fn Search.first_that_fit(edit self, skills: [Size]) -> List<Size> {
  var chosen = List<Size>()
  for skill in skills {
    if @try_to_complete(skill) { chosen.push(skill) } else { @matching.release(skill) }
  }

  for skill in chosen { @matching.release(skill) }
  chosen
}

fn Search.try_to_complete(edit self, skill: Size) -> Bool {
  @matching.fill(skill)
  @matching.is_met(skill)
}
