import random

// The best that any allocation does, by each measure.
data Best { places: Int = 0, skills_met: Int = 0 }

// Tries every way to use each piece from `piece` on. This is the model, so it shares no code.
fn try_everything(problem: Problem, piece: Int, counts: [Int], edit best: Best) {
  if piece == problem.filed.size {
    var places = 0, skills_met = 0
    for skill, need in problem.needs {
      places += min(counts[skill], need)
      if counts[skill] >= need { skills_met += 1 }
    }

    best = Best { places: max(best.places, places), skills_met: max(best.skills_met, skills_met) }
    return
  }

  skills = problem.filed[piece]
  for subset in 0..(1 << skills.size) {
    var next = copy counts, use_count = 0, keeps_sign_offs = true
    for at, skill in skills {
      if (subset >> at) % 2 == 0 {
        if problem.signed.get(piece) is some(signed) and signed.has(skill) {
          keeps_sign_offs = false
        }

        continue
      }

      next[skill] += 1
      use_count += 1
    }

    // Using a piece less than it could be never does better.
    if keeps_sign_offs and use_count == min(skills.size, problem.max_uses) {
      try_everything(problem, piece + 1, next, edit best)
    }
  }
}

fn small_problem(seed: u32) -> Problem {
  var rng = random.new(Int(seed))
  skill_count = 1 + rng.below(6)
  var problem = Problem { needs: [], filed: [], max_uses: 1 + rng.below(2) }
  for _ in 0..skill_count { problem.needs.push(rng.below(4)) }
  for _ in 0..rng.below(8) {
    var skills = List<Size>()
    for _ in 0..=rng.below(4) { skills.push_unique(rng.below(skill_count)) }
    problem.filed.push(skills)
  }

  problem
}

// Signs about a third of what could be signed.
fn with_sign_offs(problem: Problem, seed: u32) -> Problem {
  var rng = random.new(Int(seed) + 1), room = copy problem.needs, signed = Map<Size, Set<Size>>()
  for piece, skills in problem.filed {
    var chosen = Set<Size>()
    for skill in skills {
      if rng.below(3) == 0 and room[skill] > 0 and chosen.size < problem.max_uses {
        chosen.add(skill)
        room[skill] -= 1
      }
    }

    if not chosen.is_empty() { signed[piece] = chosen }
  }

  Problem { ..problem, signed }
}

fn count_met(problem: Problem, allocation: Allocation) -> Int {
  List
    .filled_by(problem.needs.size, skill => Int(allocation.given[skill] == problem.needs[skill]))
    .sum()
}

test "does as well as trying every allocation" (seed: u32) { expect_the_best(small_problem(seed)) }

test "does as well as trying every allocation that keeps the sign-offs" (seed: u32) {
  expect_the_best(with_sign_offs(small_problem(seed), seed))
}

fn expect_the_best(problem: Problem) {
  var best = Best {}
  try_everything(problem, 0, List.filled(problem.needs.size, 0), edit best)

  allocation = allocate(problem)
  expect allocation.given.sum() == best.places
  expect count_met(problem, allocation) == best.skills_met and allocation.completes_most
  expect allocation.groups.is_empty() == (best.skills_met == problem.needs.size)
  for skill in 0..problem.needs.size {
    expect allocation.groups.count(group => group.has(skill)) <= 1
  }

  for piece, skills in problem.signed {
    served = allocation.served[piece]
    expect skills.all(skill => served.has(skill)) and served.size <= problem.max_uses
  }
}

fn signing(piece: Size, skill: Size) -> Map<Size, Set<Size>> {
  Map.of_pairs([(piece, Set.of([skill]))])
}

test "a signed piece isn't swapped for another, though that would complete every skill" {
  problem = Problem { needs: [1, 1], filed: [[0, 1], [0]], max_uses: 1, signed: signing(0, 0) }
  expect allocate(problem) == Allocation { served: [[0], []], given: [1, 0], groups: [[1]] }
}

test "the skill with the fewest places left is preferred" {
  filed: List<List<Size>> = [[1], [1], [0, 1], [0]]
  signed = Map.of_pairs<Size, Set<Size>>([(0, Set.of([1])), (1, Set.of([1]))])
  expect allocate(Problem { needs: [2, 3], filed, max_uses: 1, signed }).given == [1, 3]
}

test "one skill is completed, rather than two left half done" {
  expect allocate(Problem { needs: [3, 2], filed: [[0, 1], [0, 1]], max_uses: 1 }).given == [0, 2]
}

test "a search that's cut short says so, and still fills every place that it can" {
  // Skill 0 would take a piece from each of the others, and none has a piece to itself.
  filed: List<List<Size>> = [[0, 1, 3], [0, 2], [1, 3], [2, 3]]
  problem = Problem { needs: [2, 2, 2, 3], filed, max_uses: 1 }
  hurried = allocate(problem, max_steps: 0)
  expect hurried.given == [2, 1, 1, 0] and not hurried.completes_most
  expect allocate(problem).given == [0, 2, 2, 0]
}

test "skills that are nearly complete with their own pieces are found without a search" {
  problem = Problem { needs: [2, 2, 2], filed: [[0, 1], [0, 2], [1], [2]], max_uses: 1 }
  hurried = allocate(problem, max_steps: 0)
  expect hurried.given == [0, 2, 2] and hurried.completes_most
}

test "a skill with no evidence is a group by itself, and one that needs none is met" {
  expect allocate(Problem { needs: [2, 0], filed: [], max_uses: 1 }).groups == [[0]]
}

test "needs too large to add up in an Int are still just short" {
  needs: List<Size> = List.filled(200, 1 << 56)
  skills: List<Size> = List.filled_by(200, skill => skill)
  expect allocate(Problem { needs, filed: [skills], max_uses: 1 }).groups == [skills]
}

test "the check refuses wrong answers" {
  problem = Problem { needs: [1, 2], filed: [[0, 1], [1]], max_uses: 1 }
  rivalries: List<Rivalry> = [Rivalry { taker: 1, piece: 0, holder: 0 }]
  right = Allocation { served: [[0], [1]], given: [1, 1], groups: [[0, 1]], rivalries }
  expect is_right(problem, right)

  wrong = each(
    Allocation { served: [[0, 1], [1]], given: [1, 2], groups: [] },  // over the limit
    Allocation { ..right, served: [[1], [0]] },                       // not filed there
    Allocation { ..right, served: [[0], []], given: [1, 0] },         // a piece is wasted
    Allocation { ..right, given: [1, 2], groups: [] },                // miscounted
    Allocation { ..right, groups: [] },                               // a shortfall is hidden
    Allocation { ..right, groups: [[1]] },                            // enough for that group
    Allocation { ..right, served: [[0]] },                            // a piece is missing
    Allocation { ..right, groups: [[0, 1], [0, 1]] },                 // reported twice
    Allocation { ..right, groups: [[0, 1, 1]] },                      // a member twice
    Allocation { ..right, groups: [[0, 1, 2]] },                      // no such skill
  )

  expect not is_right(problem, wrong)
}

test "the check refuses groups that overlap, though each of them is starved" {
  problem = Problem { needs: [1, 2], filed: [[0, 1]], max_uses: 1 }
  rivalries: List<Rivalry> = [Rivalry { taker: 0, piece: 0, holder: 1 }]
  right = Allocation { served: [[1]], given: [0, 1], groups: [[0, 1]], rivalries }
  expect is_right(problem, right)
  expect not is_right(problem, Allocation { ..right, groups: [[0, 1], [1]] })
}

test "the check refuses a piece that serves a skill twice, or one that has enough" {
  problem = Problem { needs: [1], filed: [[0], [0]], max_uses: 2 }
  expect is_right(problem, Allocation { served: [[0], []], given: [1], groups: [] })
  expect not is_right(problem, Allocation { served: [[0, 0], []], given: [1], groups: [] })
  expect not is_right(problem, Allocation { served: [[0], [0]], given: [2], groups: [] })
}

test "the check refuses to join two shortfalls that have nothing to do with each other" {
  problem = Problem { needs: [2, 2], filed: [[0, 1]], max_uses: 2 }
  right = Allocation { served: [[0, 1]], given: [1, 1], groups: [[0], [1]] }
  expect is_right(problem, right)
  expect not is_right(problem, Allocation { ..right, groups: [[0, 1]] })

  // Piece 0 serves them both, and there's no piece 1.
  made_up = Rivalry { taker: 0, piece: each(0, 1), holder: 1 }
  expect not is_right(problem, Allocation { ..right, groups: [[0, 1]], rivalries: [made_up] })
}

test "the check refuses a bystander, which has enough without the piece that it shares" {
  problem = Problem { needs: [2, 1], filed: [[0, 1], [1]], max_uses: 1 }
  rivalries: List<Rivalry> = [Rivalry { taker: 1, piece: 0, holder: 0 }]
  right = Allocation { served: [[0], [1]], given: [1, 1], groups: [[0]], rivalries }
  expect is_right(problem, right)
  expect not is_right(problem, Allocation { ..right, groups: [[0, 1]] })
}

test "the check refuses to drop a sign-off, or to have a skill compete for a signed use" {
  problem = Problem { needs: [1, 1], filed: [[0, 1]], max_uses: 1, signed: signing(0, 0) }
  right = Allocation { served: [[0]], given: [1, 0], groups: [[1]] }
  expect is_right(problem, right)

  wrong = each(
    Allocation {
      served: [[1]],
      given: [0, 1],
      groups: [[0, 1]],
      rivalries: [Rivalry { taker: 0, piece: 0, holder: 1 }],
    },
    Allocation {
      ..right,
      groups: [[0, 1]],
      rivalries: [Rivalry { taker: 1, piece: 0, holder: 0 }],
    },
  )

  expect not is_right(problem, wrong)
}
