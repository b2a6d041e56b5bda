import random
import ./problem { Problem }

fn filled_in_order(problem: Problem) -> Matching {
  var matching = Matching(problem.remainder())
  for skill in 0..problem.needs.size { matching.fill(skill) }
  matching
}

test "earlier skills swap pieces to make room for a later one" {
  matching =
    filled_in_order(Problem { needs: [1, 1, 1], filed: [[0, 2], [0, 1], [1, 2]], max_uses: 1 })
  expect matching.given == [1, 1, 1]

  chain =
    filled_in_order(Problem { needs: [1, 1, 1, 0], filed: [[0, 2], [0, 1], [1, 3]], max_uses: 1 })
  expect chain.served == [[2], [0], [1]]
}

test "a piece serves no more skills than the limit" {
  expect filled_in_order(Problem { needs: [1, 1, 1], filed: [[0, 1, 2]], max_uses: 2 }).given
    == [1, 1, 0]
}

test "a piece doesn't serve one skill twice, however high the limit" {
  expect filled_in_order(Problem { needs: [2], filed: [[0]], max_uses: 9 }).served == [[0]]
}

test "a released skill's pieces can go to another" {
  var matching = filled_in_order(Problem { needs: [1, 1], filed: [[0, 1]], max_uses: 1 })
  matching.release(0)
  matching.fill(1)
  expect matching.given == [0, 1] and matching.served == [[1]]
}

test "skills compete only through a piece that can't serve them all" {
  // Piece 0 can't serve skills 0, 1 and 2. Piece 1 serves both of its skills, so they're no rivals.
  problem = Problem { needs: [1, 1, 2, 2, 1], filed: [[0, 1, 2], [2, 3], [4]], max_uses: 2 }
  var matching = filled_in_order(problem)
  expect matching.competition([0, 1, 2, 3, 4]).groups == [[0, 1, 2], [3]]
}

test "a skill that lacks many pieces gets those that a search for each would find" (seed: u32) {
  var rng = random.new(Int(seed))
  var problem = Problem { needs: [], filed: [], max_uses: 1 + rng.below(3) }
  for _ in 0..6 { problem.needs.push(rng.below(40)) }
  for _ in 0..30 + rng.below(60) {
    var skills = List<Size>()
    for _ in 0..=rng.below(12) { skills.push_unique(rng.below(6)) }
    problem.filed.push(skills)
  }

  var slow = Matching(problem.remainder())
  for skill in 0..6 {
    while not slow.is_met(skill) and slow.find_room(skill) is some(last) {
      slow.pass_along(last, skill)
    }
  }

  expect filled_in_order(problem).served == slow.served
}

test "thousands of swaps in one pool take only a few looks at each piece" {
  skills: List<Size> = List.filled_by(10, skill => skill)
  problem = Problem { needs: List.filled(10, 1600), filed: List.filled(2000, skills), max_uses: 8 }
  matching = filled_in_order(problem)
  expect matching.given == problem.needs and matching.steps <= 5 * 10 * 2000
}
