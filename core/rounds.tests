test "only what frees reused blocks, and what that needs, goes early" {
  var graph = Graph.new()
  _ = graph.add([])
  _ = graph.add([])
  _ = graph.add([Need { on: 2, reason: :contents }])
  _ = graph.add([Need { on: 1, reason: :contents }, Need { on: 3, reason: :reused_blocks }])
  _ = graph.add([Need { on: 4, reason: :contents }, Need { on: 4, reason: :reused_blocks }])

  expect split(graph, []) == []
  expect split(graph, [1, 2, 3]) == [[1, 2, 3]]
  expect split(graph, [1, 2, 3, 4, 5]) == [[2, 3], [1, 4], [5]]

  graph.remove(2)
  graph.remove(3)
  expect split(graph, [1, 4]) == [[1, 4]]
}
