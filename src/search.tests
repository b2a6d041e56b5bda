import random

// Hall's condition, for a set of skills given as bits: their pieces can fill what they need.
fn has_enough(problem: Problem, set: Int) -> Bool {
  var need = 0
  for skill, count in problem.needs { need += count * ((set >> skill) % 2) }
  need
    <= problem.filed.sum(skills => min(problem.max_uses, skills.sum(skill => (set >> skill) % 2)))
}

// For each set of skills, whether they can all be completed. That's so if it and all of its subsets
// have enough. This is the model, and it finds no matching.
fn completable_sets(problem: Problem) -> List<Bool> {
  var is_completable = List<Bool>()
  for set in 0..(1 << problem.needs.size) {
    var holds = true
    for skill in 0..problem.needs.size {
      if (set >> skill) % 2 == 1 and not is_completable[set - (1 << skill)] { holds = false }
    }

    is_completable.push(holds and has_enough(problem, set))
  }

  is_completable
}

// Each skill has just enough pieces or one more, so that taking skills greedily is often wrong.
fn tight_problem(seed: Int, skill_count: Size) -> Problem {
  var rng = random.new(seed)
  max_uses = 1 + rng.below(2)
  piece_count = 5 + rng.below(2 * skill_count / max_uses)
  var problem = Problem { needs: [], filed: List.filled(piece_count, List<Size>()), max_uses }
  for skill in 0..skill_count {
    need = 1 + rng.below(4)
    problem.needs.push(need)
    var pieces = List.filled_by(piece_count, piece => piece)
    rng.shuffle(edit pieces)
    for piece in pieces[..need + rng.below(2)] { problem.filed[piece].push(skill) }
  }

  problem
}

test "chooses as many skills as trying every set of them" {
  var improved = 0
  for seed in 0..1000 {
    problem = tight_problem(seed, 11)
    is_completable = completable_sets(problem)
    var most = 0
    for set, holds in is_completable {
      if holds { most = max(most, Int(u64(set).count_ones())) }
    }

    full = most_skills(problem, none)
    expect full.is_most and full.skills.size == most

    hurried = most_skills(problem, seed % 3 * 300)
    expect hurried.skills.size == most or not hurried.is_most
    if hurried.skills.size < most { improved += 1 }

    for choice in [full, hurried] {
      expect Set.of(choice.skills).size == choice.skills.size
      expect is_completable[choice.skills.sum(skill => 1 << skill)]
    }
  }

  // Otherwise these problems would be too easy to test the search.
  expect improved >= 30
}

test "many skills that share one pool need no search" {
  skills: List<Size> = List.filled_by(100, skill => skill)
  problem = Problem { needs: List.filled(100, 3), filed: List.filled(50, skills), max_uses: 2 }
  choice = most_skills(problem, 0)
  expect choice.is_most and choice.skills.size == 33
}
