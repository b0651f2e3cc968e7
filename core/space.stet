// Hands out blocks, and room in the table for names.
//
// What a pending operation frees is still in use on the disk, so it's held back. It's handed out
// only when nothing else is left, and whoever gets it then needs that operation.
import bitset { BitSet }
import ./disk { Block }
import ./graph { Graph, Need, OpId }
import ./holders { Holders }
import ./layout { Layout }
import ./loans { Loans }
import ./pending { Facts, Op, Pending }
import ./problem { Problem }
import ./table { names_size }
import ./tree { NodeId, Tree }
import ./undo { Undo }

pub type Space {
  // The blocks from untouched to block_count are free, as are the recycled ones.
  recycled: List<Block>,
  untouched: Size,
  block_count: Size,
  unused_name_room: Size,
  holders: Holders = Holders.new(),
  pub readonly loans: Loans = Loans.new(),
  pub readonly lender_count: Size = 0,

  // These two include what's held.
  pub readonly free_blocks: Size,
  pub readonly free_name_room: Size,
}

// A lender is a pending operation that freed a block which has since been reused.
pub inline fn has_lent(facts: Facts, freed: [Block]) -> Bool { facts.held_blocks < freed.size }

pub fn is_lender(pending: Pending, id: OpId) -> Bool {
  op = pending.ops.at(id)
  has_lent(op.facts, pending.freed(op))
}

// A file's writes are discarded together, so what they lend each other is never among the loans.
inline fn is_write_to(pending: Pending, op: Op, file: NodeId) -> Bool {
  op.facts.verb.is_write() and pending.node_of(op) == file
}

pub fn Space.left_by(tree: Tree, layout: Layout) -> Space fails Problem {
  var used = BitSet.new()
  for node in tree.nodes {
    some(:file(contents)) = node?.body else continue
    for block in contents.blocks {
      if not layout.data_start() <= block < layout.block_count { fail :damaged }
      if not used.add(block) { fail :damaged }
    }
  }

  untouched = if used.last() is some(last) { last + 1 } else { layout.data_start() }
  var recycled = List<Block>()
  for block in layout.data_start()..untouched {
    if not used.has(block) { recycled.push(u32(block)) }
  }

  name_room = Size.of(layout.name_room() - names_size(tree.totals)) else fail :damaged
  Space {
    recycled,
    untouched,
    block_count: layout.block_count,
    unused_name_room: name_room,
    free_blocks: layout.block_count - layout.data_start() - tree.totals.blocks,
    free_name_room: name_room,
  }
}

// Each block was unused, or comes with a need for the operation that freed it. Each need is for one
// that freed some of the blocks.
spec fn Space.accounts_for(self, pending: Pending, blocks: [Block], needs: [Need]) -> Bool {
  (every block in blocks {
    @recycled.has(block)
      or @untouched <= block < @block_count
      or any need in needs { pending.has_freed(need.on, block) }
  })
    and every need in needs {
      need.reason is :reused_blocks and any block in blocks { pending.has_freed(need.on, block) }
    }
}

pub inline fn Space.unused_blocks(self) -> Int { @recycled.size + @block_count - @untouched }

pub inline fn Space.take_unused(edit self, count: Size, edit blocks: List<Block>) {
  require count <= @unused_blocks()

  @free_blocks -= count
  end = blocks.size + count
  kept = max(@recycled.size - count, 0)
  blocks.extend(@recycled[kept..])
  @recycled.truncate(kept)
  while blocks.size < end {
    blocks.push(u32(@untouched))
    @untouched += 1
  }
}

// The blocks are for the next operation that's added to the graph, which writes to this file.
pub fn Space.take_blocks(
  edit self,
  count: Size,
  file: NodeId,
  graph: Graph,
  edit pending: Pending,
  edit needs: List<Need>,
  edit blocks: List<Block>,
) {
  require count <= @free_blocks
  claim (old blocks).is_prefix_of(blocks)
    and blocks.size == old blocks.size + count
    and (old needs).is_prefix_of(needs)
  claim (old self).accounts_for(old pending, blocks[old blocks.size..], needs[old needs.size..])
  claim if count <= old @recycled.size + old @block_count - old @untouched { needs == old needs }
  claim pending.has_same_ops(old pending)

  end = blocks.size + count
  blocks.reserve(count)
  @take_unused(min(count, @unused_blocks()), edit blocks)
  @free_blocks -= end - blocks.size
  while blocks.size < end {
    invariant every id: OpId {
      every block: Block {
        pending.has_freed(id, block) == (old pending).has_freed(id, block)
      }
    }

    invariant (old self).accounts_for(
      old pending,
      blocks[old blocks.size..],
      needs[old needs.size..],
    )

    id = @holders.cheapest(:blocks, graph, pending)
    needs.push(Need { on: id, reason: :reused_blocks })
    op = pending.ops.at(id)
    if not has_lent(op.facts, pending.freed(op)) { @lender_count += 1 }
    lent = u32(min(op.facts.held_blocks, end - blocks.size))
    spec taken = blocks[old blocks.size..]
    borrower: OpId? = if is_write_to(pending, op, file) { none } else { graph.next_id }
    positions = @loans.lend(id, borrower, op.facts.held_blocks, lent)
    blocks.extend(positions.map(at => pending.freed(op)[at]))
    prove (old pending).has_freed(id, blocks[old blocks.size..][taken.size])
    pending.facts(id).held_blocks -= lent
    if pending.facts(id).held_blocks == 0 { @holders.note_blocks_spent() }
  }
}

spec fn holds_name_room(pending: Pending, id: OpId) -> Bool {
  pending.ops.get(id) is some(op) and op.facts.held_name_room > 0
}

pub fn Space.take_name_room(
  edit self,
  size: Size,
  graph: Graph,
  edit pending: Pending,
  edit needs: List<Need>,
) {
  require size <= @free_name_room
  claim (old needs).is_prefix_of(needs)
    and (needs.size == old needs.size) == (size <= old @unused_name_room)
  claim every need in needs[old needs.size..] {
    need.reason is :reused_name_room and holds_name_room(old pending, need.on)
  }

  claim pending.has_same_ops(old pending)

  @free_name_room -= size
  var missing = size - @unused_name_room
  @unused_name_room = max(-missing, 0)
  while missing > 0 {
    invariant if needs.size == old needs.size {
      missing == size - old @unused_name_room
    } else {
      size > old @unused_name_room
    }

    invariant pending.has_same_ops(old pending)
    invariant every id: OpId {
      not holds_name_room(pending, id) or holds_name_room(old pending, id)
    }

    id = @holders.cheapest(:name_room, graph, pending)
    needs.push(Need { on: id, reason: :reused_name_room })
    missing -= pending.facts(id).held_name_room
    pending.facts(id).held_name_room = max(-missing, 0)
  }
}

// Counts what a new operation has freed.
pub inline fn Space.hold(edit self, facts: Facts) {
  @free_blocks += facts.held_blocks
  @free_name_room += facts.held_name_room
}

// Pages that are written ahead no longer count in choosing whose space is reused.
pub fn Space.note_written_ahead(edit self, id: OpId) { @holders.note_written_ahead(id) }

// Call this just before a file's writes are dropped.
pub fn Space.undo(edit self, ops: [OpId], undo: Undo, graph: Graph, edit pending: Pending) {
  claim pending.has_same_ops(old pending)

  for id in ops {
    op = pending.ops.at(id)
    @free_blocks -= op.facts.held_blocks
    if has_lent(op.facts, pending.freed(op)) { @lender_count -= 1 }
    @loans.forget(id)
    for need in graph.needs.at(id) {
      if need.reason is :reused_blocks { @loans.cancel(need.on, id) }
    }
  }

  @holders.drop(ops, graph, has_borrowed: not undo.borrowed.is_empty())
  @recycled.extend(undo.unused)
  @free_blocks += undo.unused.size
  for block in undo.borrowed {
    if block.next is some(borrower) {
      file = pending.node_of(pending.ops.at(borrower))
      if is_write_to(pending, pending.ops.at(block.lender), file) { continue }
      @loans.pass_on(block.lender, block.at, borrower)
    } else {
      @give_back(block.lender, block.at, edit pending)
    }
  }
}

fn Space.give_back(edit self, lender: OpId, at: u32, edit pending: Pending) {
  @loans.give_back(lender, at)
  @free_blocks += 1
  pending.facts(lender).held_blocks += 1
  op = pending.ops.at(lender)
  if op.facts.held_blocks == 1 { @holders.note_blocks_returned(lender) }
  if not has_lent(op.facts, pending.freed(op)) { @lender_count -= 1 }
}

// Call this when a discard has given an operation a new need.
pub fn Space.note_need(edit self, id: OpId, on: OpId) { @holders.note_need(id, on) }

// The operation has been saved, so what's left of what it freed comes with no need.
pub inline fn Space.release(edit self, id: OpId, facts: Facts, freed: [Block]) {
  @recycle(id, facts, freed)
  @holders.forget(id)
  if not freed.is_empty() { @loans.forget(id) }
}

// The same, for all the operations that were still pending.
pub fn Space.release_all(edit self, ids: [OpId], pending: Pending) {
  for id in ids {
    op = pending.ops.at(id)
    @recycle(id, op.facts, pending.freed(op))
  }

  @holders = Holders.new()
  @loans = Loans.new()
}

inline fn Space.recycle(edit self, id: OpId, facts: Facts, freed: [Block]) {
  if facts.held_blocks > 0 {
    returned = @loans.returned_to(id)
    @recycled.extend(freed[..facts.held_blocks - returned.size])
    if not returned.is_empty() { @recycled.extend(returned.sorted().map(at => freed[at])) }
  }

  if has_lent(facts, freed) { @lender_count -= 1 }
  @unused_name_room += facts.held_name_room
}
