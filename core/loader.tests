import ./samples

fn create(id: NodeId, name: Str) -> Record {
  Record { node: id, change: :create(Link { folder: root, name }, :file) }
}

test "a record is refused if its id is unknown, or is taken by another node" {
  var loader = Loader.new(), freed = List<Block>()
  samples.apply(edit loader, [create(7, "a")])
  before = copy loader
  expect loader.apply(Record { node: 99, change: :remove }, edit freed) fails :missing
  expect loader.apply(create(each(7, root), "b"), edit freed) fails :exists
  expect loader == before
}

test "a node that a move replaces is reported, and its id finds nothing after that" {
  var loader = Loader.new(), freed = List<Block>()
  samples.apply(edit loader, [create(7, "a"), create(8, "b")])
  over = Record { node: 8, change: :move(Link { folder: root, name: "a" }) }
  expect loader.apply(over, edit freed) == 7 and loader.apply(over, edit freed) is none

  samples.apply(edit loader, [create(9, "c")])
  expect loader.apply(Record { node: 7, change: :remove }, edit freed) fails :missing
}
