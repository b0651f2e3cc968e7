import ./samples
import ./contents { Write }
import ./disk { block_size }
import ./tree { Place, Record, root }

// Its data blocks are 7 to 11.
const small = Layout { block_count: 12, log_blocks: 2, name_blocks: 1 }

const heavy = Holder { pages_to_write: 100, op: 1 }
const light = Holder { pages_to_write: 0, op: 2 }

fn tree_using(blocks: [Block]) -> Tree {
  var tree = Tree.new()
  write = Write { size: blocks.size * block_size, first: 0, blocks }
  samples.apply(edit tree, Record {
    node: 1,
    change: :create(Place { folder: root, name: "a" }, :file),
  })

  samples.apply(edit tree, Record { node: 1, change: :write(write) })
  tree
}

test "the blocks that no file uses are free" {
  var space = Space.left_by(tree_using([9, 7]), small), needs = List<Need>()
  expect space.free_blocks == 3
  expect space.take_blocks(3, edit needs) == [8, 10, 11] and needs == []
}

test "a block that's used twice, or isn't a data block, is damage" {
  expect Space.left_by(tree_using([9, each(9, 6, 12)]), small) fails :damaged
}

test "held blocks go last, starting with those that are cheapest to free" {
  var space = Space.left_by(tree_using([7, 8, 9, 10]), small), needs = List<Need>()
  space.hold(heavy, [7, 8], 0)
  space.hold(light, [9, 10], 0)
  expect space.take_blocks(2, edit needs) == [11, 10]
  expect needs == [Need { on: light.op, reason: :reused_blocks }]

  needs.clear()
  space.release(light)
  expect space.take_blocks(2, edit needs) == [9, 8]
  expect needs == [Need { on: heavy.op, reason: :reused_blocks }]
}

test "held room for names goes last too" {
  var space = Space.left_by(Tree.new(), small), needs = List<Need>()
  space.take_name_room(4090, edit needs)
  space.hold(light, [], 40)
  space.take_name_room(6, edit needs)
  expect needs == []

  space.take_name_room(10, edit needs)
  space.release(light)
  space.take_name_room(30, edit needs)
  expect needs == [Need { on: light.op, reason: :reused_name_room }] and space.free_name_room == 0
}
