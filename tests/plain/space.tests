// Hands out blocks, and room in the table for names.
//
// What a pending operation frees is still in use on the disk, so it's held back. It's handed out
// only when nothing else is left, and whoever gets it then needs that operation.
import bitset { BitSet }
import ./disk { Block }
import ./graph { Need, OpId }
import ./layout { Layout }
import ./problem { Problem }
import ./table { names_size }
import ./tree { Tree }

// The pages behind each pending operation. Those with the fewest are drawn on first.
pub type Costs = Map<OpId, Int>

pub type Space {
  // The blocks from untouched to block_count are free, as are the recycled ones.
  recycled: List<Block>,
  untouched: Size,
  block_count: Size,
  held_blocks: Map<OpId, List<Block>>,
  unused_name_room: Size,
  held_name_room: Map<OpId, Size>,

  // These two include what's held.
  pub readonly free_blocks: Size,
  pub readonly free_name_room: Size,
}

pub fn Space.left_by(tree: Tree, layout: Layout) -> Space fails Problem {
  var used = BitSet.new()
  for _, node in tree.nodes {
    :file(contents) = node.body else continue
    for block in contents.blocks {
      if not layout.data_start() <= block < layout.block_count { fail :damaged }
      if not used.add(block) { fail :damaged }
    }
  }

  untouched = if used.last() is some(last) { last + 1 } else { layout.data_start() }
  var recycled = List<Block>()
  for block in layout.data_start()..untouched {
    if not used.has(block) { recycled.push(u32(block)) }
  }

  name_room = Size.of(layout.name_room() - names_size(tree.totals)) else fail :damaged
  Space {
    recycled,
    untouched,
    block_count: layout.block_count,
    held_blocks: Map(),
    unused_name_room: name_room,
    held_name_room: Map(),
    free_blocks: layout.block_count - layout.data_start() - tree.totals.blocks,
    free_name_room: name_room,
  }
}

pub fn Space.take_blocks(
  edit self,
  count: Size,
  costs: fn() -> Costs,
  edit needs: List<Need>,
) -> List<Block> {
  require count <= @free_blocks

  @free_blocks -= count
  var blocks = take_up_to(count, edit @recycled)
  while blocks.size < count and @untouched < @block_count {
    blocks.push(u32(@untouched))
    @untouched += 1
  }

  while blocks.size < count {
    op = cheapest(@held_blocks.keys(), costs())
    needs.push(Need { on: op, reason: :reused_blocks })
    blocks.append(take_up_to(count - blocks.size, edit @held_blocks[op]))
    if @held_blocks[op].is_empty() { @held_blocks.swap_remove(op) }
  }

  blocks
}

fn cheapest(holders: [OpId], costs: Costs) -> OpId {
  holders.min_by(op => (costs[op], op)) else panic("the rest of what's free is held")
}

fn take_up_to(count: Size, edit blocks: List<Block>) -> List<Block> {
  blocks.split_off(max(blocks.size - count, 0))
}

pub fn Space.take_name_room(edit self, size: Size, costs: fn() -> Costs, edit needs: List<Need>) {
  require size <= @free_name_room

  @free_name_room -= size
  var missing = size - @unused_name_room
  @unused_name_room = max(-missing, 0)
  while missing > 0 {
    op = cheapest(@held_name_room.keys(), costs())
    needs.push(Need { on: op, reason: :reused_name_room })
    missing -= @held_name_room[op]
    if missing < 0 { @held_name_room[op] = -missing } else { @held_name_room.swap_remove(op) }
  }
}

pub fn Space.hold(edit self, holder: OpId, blocks: [Block], name_room: Size) {
  if not blocks.is_empty() { _ = @held_blocks.put(holder, blocks) }
  if name_room > 0 { _ = @held_name_room.put(holder, name_room) }
  @free_blocks += blocks.size
  @free_name_room += name_room
}

// The operation has been saved, so what's left of what it freed comes with no need.
pub fn Space.release(edit self, holder: OpId) {
  if @held_blocks.swap_remove(holder) is some(blocks) { @recycled.extend(blocks) }
  if @held_name_room.swap_remove(holder) is some(size) { @unused_name_room += size }
}

// A discard uses these, and ends with set_held, which counts the free blocks again.

pub fn Space.recycle(edit self, blocks: [Block]) { @recycled.extend(blocks) }

fn Space.unused(self) -> Size { @recycled.size + @block_count - @untouched }

pub fn Space.take_unused(edit self, count: Size) -> List<Block> fails Problem {
  @set_held(Map())
  if count > @free_blocks { fail :volume_full }
  var needs = List<Need>()
  @take_blocks(count, () => Costs(), edit needs)
}

pub fn Space.set_held(edit self, held: Map<OpId, List<Block>>) {
  @held_blocks = held.filter((_, blocks) => not blocks.is_empty())
  @free_blocks = @unused() + held.values().sum(blocks => blocks.size)
}
