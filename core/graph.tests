fn after(on: OpId) -> Need { Need { on, reason: :contents } }

fn graph_of(all_needs: List<List<Need>>) -> Graph {
  var graph = Graph.new()
  for needs in all_needs { _ = graph.add(needs) }
  graph
}

test "the closure follows needs backward, and says what pulled each operation in" {
  found =
    graph_of([[], [], [after(1)], [after(3), after(2)]]).closure([Need { on: 3, reason: :name }])
  expect found.keys().sorted() == [1, 3]
  expect found[3] == Cause { needed_by: none, reason: :name }
  expect found[1] == Cause { needed_by: 3, reason: :contents }
}

test "an operation that has been saved isn't pulled in again" {
  var graph = graph_of([[], [after(1)]])
  graph.remove(1)
  expect graph.closure([after(1), after(2)]).keys() == [2]
}

test "an operation is the only need if all that it needs has been saved" {
  var graph = graph_of([[], [after(1)], []])
  expect graph.only_need([after(1), Need { on: 1, reason: :name }]) == after(1)
  expect graph.only_need([after(1), after(3)]) is none and graph.only_need([after(2)]) is none
  graph.remove(1)
  expect graph.only_need([after(2)]) == after(2) and graph.only_need([after(1)]) is none
}
