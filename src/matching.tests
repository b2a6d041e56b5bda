fn filled_in_order(problem: Problem) -> Matching {
  var matching = Matching(problem)
  for skill in 0..problem.needs.size { matching.fill(skill) }
  matching
}

test "earlier skills swap pieces to make room for a later one" {
  matching =
    filled_in_order(Problem { needs: [1, 1, 1], filed: [[0, 2], [0, 1], [1, 2]], max_uses: 1 })
  expect matching.given == [1, 1, 1]

  chain =
    filled_in_order(Problem { needs: [1, 1, 1, 0], filed: [[0, 2], [0, 1], [1, 3]], max_uses: 1 })
  expect chain.served == [[2], [0], [1]]
}

test "a piece serves no more skills than the limit" {
  expect filled_in_order(Problem { needs: [1, 1, 1], filed: [[0, 1, 2]], max_uses: 2 }).given
    == [1, 1, 0]
}

test "a piece doesn't serve one skill twice, however high the limit" {
  expect filled_in_order(Problem { needs: [2], filed: [[0]], max_uses: 9 }).served == [[0]]
}

test "a released skill's pieces can go to another" {
  var matching = filled_in_order(Problem { needs: [1, 1], filed: [[0, 1]], max_uses: 1 })
  matching.release(0)
  matching.fill(1)
  expect matching.given == [0, 1] and matching.served == [[1]]
}

test "skills compete only through a piece that can't serve them all" {
  // Piece 0 can't serve skills 0, 1 and 2. Piece 1 serves both of its skills, so they're no rivals.
  problem = Problem { needs: [1, 1, 2, 2, 1], filed: [[0, 1, 2], [2, 3], [4]], max_uses: 2 }
  var matching = filled_in_order(problem)
  expect matching.competition([0, 1, 2, 3, 4]).groups == [[0, 1, 2], [3]]
}
