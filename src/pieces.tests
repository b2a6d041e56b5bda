const report: Digest = [1; 32]
const photo: Digest = [2; 32]
const form: Digest = [3; 32]

test "copies are one piece, within a skill and across skills" {
  filings = [(0, report), (0, report), (1, photo), (1, report), (0, report)].map(
    ((skill, digest)) => Filing { skill, digest }
  )
  pieces = merge(filings, Set())
  expect pieces.keys() == [report, photo] and pieces.values() == [[0, 1], [1]]
}

test "a blank form is no piece, wherever it's filed" {
  filings = [(0, form), (1, photo), (1, form)].map(((skill, digest)) => Filing { skill, digest })
  expect merge(filings, Set.of([form])).keys() == [photo]
}
