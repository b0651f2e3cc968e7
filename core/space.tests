import ./samples
import ./contents { Write }
import ./disk { block_size }
import ./records { Link, Record }
import ./tree { root }

// Its data blocks are 7 to 11.
const small = Layout { block_count: 12, log_blocks: 2, name_blocks: 1 }

// Its operations free things, and do nothing else.
data Scene { space: Space, pending: Pending = Pending.new(), needs: List<Need> = [] }

const heavy: OpId = 1
const light: OpId = 2

fn Scene.hold(edit self, op: OpId, blocks: [Block], name_room: Size) {
  facts = Facts {
    verb: :remove,
    node: 1,
    pages_to_write: if op == heavy { 100 } else { 0 },
    held_blocks: u32(blocks.size),
    held_name_room: name_room,
  }

  @space.hold(facts)
  @pending.push(op, facts, "", (edit _) => {}, [], [], blocks)
}

fn Scene.release(edit self, id: OpId) {
  op = @pending.remove(id)
  @space.release(op.facts, @pending.freed(op))
}

fn Scene.take_blocks(edit self, count: Size) -> List<Block> {
  var blocks = List<Block>()
  @space.take_blocks(count, edit @pending, edit @needs, edit blocks)
  blocks
}

fn Scene.take_name_room(edit self, size: Size) {
  @space.take_name_room(size, edit @pending, edit @needs)
}

fn tree_using(blocks: [Block]) -> Tree {
  write = Write { size: blocks.size * block_size, first: 0, blocks }
  samples.tree_of([
    Record { node: 1, change: :create(Link { folder: root, name: "a" }, :file) },
    Record { node: 1, change: :write(write) },
  ])
}

test "the blocks that no file uses are free" {
  var scene = Scene { space: Space.left_by(tree_using([9, 7]), small) }
  expect scene.space.free_blocks == 3
  expect scene.take_blocks(3) == [8, 10, 11] and scene.needs == []
}

test "a block that's used twice, or isn't a data block, is damage" {
  expect Space.left_by(tree_using([9, each(9, 6, 12)]), small) fails :damaged
}

test "held blocks go last, starting with those that are cheapest to free" {
  var scene = Scene { space: Space.left_by(tree_using([7, 8, 9, 10]), small) }
  scene.hold(heavy, [7, 8], 0)
  scene.hold(light, [9, 10], 0)
  expect scene.take_blocks(2) == [11, 10]
  expect scene.needs == [Need { on: light, reason: :reused_blocks }]

  scene.needs.clear()
  scene.release(light)
  expect scene.take_blocks(2) == [9, 8]
  expect scene.needs == [Need { on: heavy, reason: :reused_blocks }]
}

test "held room for names goes last too" {
  var scene = Scene { space: Space.left_by(Tree.new(), small) }
  scene.take_name_room(4090)
  scene.hold(light, [], 40)
  scene.take_name_room(6)
  expect scene.needs == []

  scene.take_name_room(10)
  scene.release(light)
  scene.take_name_room(30)
  expect scene.needs == [Need { on: light, reason: :reused_name_room }]
    and scene.space.free_name_room == 0
}
