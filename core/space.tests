import ./contents { Write }
import ./disk { block_size }
import ./records { Link, Record }
import ./samples
import ./tally { Growth }
import ./tree { root }

// Its data blocks are 7 to 11.
const small = Layout { block_count: 12, log_blocks: 2, name_blocks: 1 }

// Each of its operations writes some pages of a file of its own, and frees things.
data Scene {
  space: Space,
  graph: Graph = Graph.new(),
  pending: Pending = Pending.new(),
  needs: List<Need> = [],
}

fn Scene.hold(edit self, pages: u32, blocks: [Block], name_room: Size) -> OpId {
  op = @graph.add([])
  facts = Facts {
    verb: :write,
    node: op,
    growth: Growth { whole_pages: pages, blocks_left: pages },
    held_blocks: u32(blocks.size),
    held_name_room: name_room,
  }

  record = samples.encode([Record { node: op, change: :write(Write.cut_to(0)) }])
  @space.hold(facts)
  @pending.push(op, facts, "", (edit out) => out.extend(record), [], [], blocks)
  op
}

fn Scene.release(edit self, id: OpId) {
  op = @pending.remove(id)
  @space.release(id, op.facts, @pending.freed(op))
}

fn Scene.take_blocks(edit self, count: Size) -> List<Block> {
  var blocks = List<Block>()
  @space.take_blocks(count, @graph.next_id, @graph, edit @pending, edit @needs, edit blocks)
  blocks
}

fn Scene.take_name_room(edit self, size: Size) {
  @space.take_name_room(size, @graph, edit @pending, edit @needs)
}

fn tree_using(blocks: [Block]) -> Tree {
  write = Write { size: blocks.size * block_size, first: 0, blocks }
  samples.tree_of([
    Record { node: 1, change: :create(Link { folder: root, name: "a" }, :file) },
    Record { node: 1, change: :write(write) },
  ])
}

test "the blocks that no file uses are free" {
  var scene = Scene { space: Space.left_by(tree_using([9, 7]), small) }
  expect scene.space.free_blocks == 3
  expect scene.take_blocks(3) == [8, 10, 11] and scene.needs == []
}

test "a block that's used twice, or isn't a data block, is damage" {
  expect Space.left_by(tree_using([9, each(9, 6, 12)]), small) fails :damaged
}

test "held blocks go last, starting with those that are cheapest to free" {
  var scene = Scene { space: Space.left_by(tree_using([7, 8, 9, 10]), small) }
  heavy = scene.hold(100, [7, 8], 0)
  light = scene.hold(0, [9, 10], 0)
  expect scene.take_blocks(2) == [11, 10]
  expect scene.needs == [Need { on: light, reason: :reused_blocks }]
  expect scene.space.loans.made_by(light).map(loan => (loan.from, loan.to)) == [(1, 2)]

  scene.needs.clear()
  scene.release(light)
  expect scene.space.loans.made_by(light) == []
  expect scene.take_blocks(2) == [9, 8]
  expect scene.needs == [Need { on: heavy, reason: :reused_blocks }]
}

test "held room for names goes last too" {
  var scene = Scene { space: Space.left_by(Tree.new(), small) }
  scene.take_name_room(4090)
  light = scene.hold(0, [], 40)
  scene.take_name_room(6)
  expect scene.needs == []

  scene.take_name_room(10)
  scene.release(light)
  scene.take_name_room(30)
  expect scene.needs == [Need { on: light, reason: :reused_name_room }]
    and scene.space.free_name_room == 0
}
