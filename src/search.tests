import random

// Hall's condition, for a set of skills given as bits: their pieces can fill what they need.
fn has_enough(problem: Problem, set: Int) -> Bool {
  var need = 0
  for skill, count in problem.needs { need += count * ((set >> skill) % 2) }
  need
    <= problem.filed.sum(skills => min(problem.max_uses, skills.sum(skill => (set >> skill) % 2)))
}

// For each set of skills, whether they can all be completed. That's so if it and all of its subsets
// have enough. This is the model, and it finds no matching.
fn completable_sets(problem: Problem) -> List<Bool> {
  var is_completable = List<Bool>()
  for set in 0..(1 << problem.needs.size) {
    var holds = true
    for skill in 0..problem.needs.size {
      if (set >> skill) % 2 == 1 and not is_completable[set - (1 << skill)] { holds = false }
    }

    is_completable.push(holds and has_enough(problem, set))
  }

  is_completable
}

// Each skill has just enough pieces or one more, so that taking skills greedily is often wrong.
fn tight_problem(seed: Int, skill_count: Size) -> Problem {
  var rng = random.new(seed)
  max_uses = 1 + rng.below(2)
  piece_count = 5 + rng.below(2 * skill_count / max_uses)
  var problem = Problem { needs: [], filed: List.filled(piece_count, List<Size>()), max_uses }
  for skill in 0..skill_count {
    need = 1 + rng.below(4)
    problem.needs.push(need)
    var pieces = List.filled_by(piece_count, piece => piece)
    rng.shuffle(edit pieces)
    for piece in pieces[..need + rng.below(2)] { problem.filed[piece].push(skill) }
  }

  problem
}

fn size_of_largest(is_completable: [Bool]) -> Int {
  var most = 0
  for set, holds in is_completable {
    if holds { most = max(most, Int(u64(set).count_ones())) }
  }

  most
}

test "chooses as many skills as trying every set of them" {
  var improved = 0
  for seed in 0..1000 {
    problem = tight_problem(seed, 11)
    is_completable = completable_sets(problem)
    most = size_of_largest(is_completable)

    full = most_skills(problem, none)
    expect full.is_most and full.skills.size == most

    hurried = most_skills(problem, seed % 3 * 300)
    expect hurried.skills.size == most or not hurried.is_most
    if hurried.skills.size < most { improved += 1 }

    for choice in [full, hurried] {
      expect Set.of(choice.skills).size == choice.skills.size
      expect is_completable[choice.skills.sum(skill => 1 << skill)]
    }
  }

  // Otherwise these problems would be too easy to test the search.
  expect improved >= 30
}

test "many skills that share one pool need no search" {
  skills: List<Size> = List.filled_by(100, skill => skill)
  problem = Problem { needs: List.filled(100, 3), filed: List.filled(50, skills), max_uses: 2 }
  choice = most_skills(problem, 0)
  expect choice.is_most and choice.skills.size == 33
}

// The first `shared_count` pieces are filed under every skill, and each of the rest under just one.
fn pool_problem(edit rng: random.Rng, skill_count: Size, shared_count: Size) -> Problem {
  skills: List<Size> = List.filled_by(skill_count, skill => skill)
  max_uses = 1 + rng.below(1 + rng.below(skill_count))
  var problem = Problem { needs: [], filed: List.filled(shared_count, skills), max_uses }
  highest_need = rng.below(shared_count + 8)
  for skill in skills {
    problem.needs.push(highest_need - rng.below(1 + rng.below(highest_need + 1)))
    for _ in 0..rng.below(6) { problem.filed.push([skill]) }
  }

  problem
}

// Hall's condition again. Where skills can all use the same pieces, those that lack the fewest are
// the ones to complete, and of any number of them, those that lack the most are the hardest.
fn most_in_pool(problem: Problem, shared_count: Size) -> Int {
  lacks = List
    .filled_by(problem.needs.size, skill => {
      own = problem.filed[shared_count..].count(skills => skills == [skill])
      signed = problem.signed.count((_, skills) => skills.has(skill))
      max(problem.needs[skill] - own - signed, 0)
    })
    .sorted()

  left = List.filled_by(shared_count, piece => {
    problem.max_uses - (problem.signed.get(piece)?.size else 0)
  })

  for last in 0..lacks.size {
    for first in 0..=last {
      if lacks[first..last + 1].sum() > left.sum(count => min(count, last + 1 - first)) {
        return last
      }
    }
  }

  lacks.size
}

test "up to 50 skills with their own pieces and the same shared ones need no search" (seed: u32) {
  var rng = random.new(Int(seed))
  shared_count = 1 + rng.below(40)
  var problem = pool_problem(edit rng, 50 - rng.below(1 + rng.below(50)), shared_count)

  // Skills that have been signed off leave some pieces with fewer uses than others.
  for skill in 0..min(rng.below(2) * rng.below(problem.max_uses + 1), problem.needs.size) {
    problem.needs[skill] = rng.below(shared_count + 1)
    for piece in 0..problem.needs[skill] { problem.signed.get_or_insert(piece, Set()).add(skill) }
  }

  choice = most_skills(problem, 0)
  expect choice.is_most and Set.of(choice.skills).size == most_in_pool(problem, shared_count)

  var matching = Matching(problem.remainder())
  for skill in choice.skills { matching.fill(skill) }
  expect choice.skills.all(skill => matching.is_met(skill))
}

test "skills that share nearly the same pieces get as many as trying every set of them" (
  seed: u32,
) {
  var rng = random.new(Int(seed))
  var problem = pool_problem(edit rng, 9, 1 + rng.below(10))
  for _ in 0..rng.below(20) {
    edit skills = problem.filed[rng.below(problem.filed.size)]
    skill = rng.below(9)
    if skills.has(skill) { skills.retain(other => other != skill) } else { skills.push(skill) }
  }

  is_completable = completable_sets(problem)
  choice = most_skills(problem, none)
  expect choice.skills.size == size_of_largest(is_completable)
  expect is_completable[choice.skills.sum(skill => 1 << skill)]
}
