test "an answer sets back the files that it contradicts, and no others" {
  var ranking = Ranking([0, 0, 0])
  ranking.hear(:yes, [:no, :either, :yes], 3)
  expect ranking.order() == [1, 2, 0]
  expect ranking.weights() == [0.125, 1.0, 1.0]

  ranking.hear(:no, [:no, :either, :yes], 4)
  expect ranking.order() == [1, 0, 2]
}

test "two right answers bring a file back after the costliest mistake" {
  var ranking = Ranking([0, 0])
  ranking.hear(:yes, [:yes, :no], 5)
  expect ranking.order() == [0, 1]

  ranking.hear(:no, [:yes, :no], 3)
  ranking.hear(:yes, [:no, :yes], 3)
  expect ranking.order() == [1, 0]
}

test "not knowing leaves the ranking unchanged" (files: List<(u8, Truth)>, penalty: Penalty) {
  before = Ranking(files.map(file => Int(file.0)))
  var after = copy before
  after.hear(:dont_know, files.map(file => file.1), penalty)
  expect after.order() == before.order() and after.weights() == before.weights()
}

test "a file stays in the ranking when its weight is too small to hold" {
  ranking = Ranking([5000, 0])
  expect ranking.weights() == [0.0, 1.0]
  expect ranking.order() == [1, 0]
}
