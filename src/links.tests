expect Links([[1], [2], []]).circles() == []
expect Links([[0]]).circles() == [[0, 0]]
expect Links([[1], [2], [3], [1]]).circles() == [[1, 2, 3, 1]]

test "circles that share a definition are each shown" {
  expect Links([[1, 2], [0], [3], [0]]).circles() == [[0, 1, 0], [2, 3, 0, 2]]
}

test "a very long circle is shown once, and whole" {
  circles = Links(List.filled_by(20_000, at => [(at + 1) % 20_000])).circles()
  expect circles.size == 1 and circles[0].size == 20_001
}

type Node = Size where it < 6

test "circles are found among any links" (pairs: List<(Node, Node)>) {
  var targets: List<List<Size>> = List.filled(6, [])
  for (source, target) in pairs { targets[source].push(target) }
  circles = Links(targets).circles()
  for (source, target) in pairs {
    if pairs.has((target, source)) { expect circles.any(circle => circle.has(source)) }
  }
}
