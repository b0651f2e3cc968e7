test "only what frees reused blocks, and what that needs, goes early" {
  var graph = Graph.new()
  _ = graph.add([])
  _ = graph.add([])
  _ = graph.add([Need { on: 2, reason: :contents }])
  _ = graph.add([Need { on: 1, reason: :contents }, Need { on: 3, reason: :reused_blocks }])
  _ = graph.add([Need { on: 4, reason: :contents }, Need { on: 4, reason: :reused_blocks }])

  expect split(graph, []) == []
  expect split(graph, [1, 2, 3]) == [[1, 2, 3]]
  expect split(graph, [1, 2, 3, 4, 5]) == [[2, 3], [1, 4], [5]]

  graph.remove(2)
  graph.remove(3)
  expect split(graph, [1, 4]) == [[1, 4]]
}

test "rounds that keep their order begin where they're told to, and where blocks are reused" {
  var graph = Graph.new()
  for _ in 0..3 { _ = graph.add([]) }
  _ = graph.add([Need { on: 3, reason: :contents }, Need { on: 2, reason: :reused_blocks }])

  expect split_in_order(graph, [], []) == []
  expect split_in_order(graph, [1, 2, 3, 4], []) == [[1, 2, 3], [4]]
  expect split_in_order(graph, [1, 2, 3, 4], [3]) == [[1, 2], [3, 4]]

  graph.remove(2)
  expect split_in_order(graph, [1, 3, 4], []) == [[1, 3, 4]]
}
