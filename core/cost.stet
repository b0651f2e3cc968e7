// What a round costs, in blocks written: its pages, and then a commit or a new table.
//
// A plan, a step's forecast and the count of a checkpoint's early rounds have to agree on that, so
// they all go by what's here.
import ./disk { Block, blocks_for }
import ./graph { OpId }
import ./log { CommitLog, frame_blocks }
import ./pending { Pending }
import ./table { table_size }
import ./tree { Tree }

// How many blocks the log would have left, after the rounds that have been placed so far.
pub type LogRoom { capacity: u32, left: Int }

// A commit writes this many blocks of the log. For what a compaction writes, see table_cost.
pub type Route = commit(Size) | compaction

pub inline fn LogRoom.of(log: CommitLog) -> LogRoom {
  LogRoom { capacity: log.capacity, left: log.capacity - log.used }
}

// A round's records go in the log if they fit. Otherwise they're merged with what's saved into a
// new table, which empties the log.
pub inline fn LogRoom.place(edit self, record_bytes: Size) -> Route {
  blocks = frame_blocks(record_bytes)
  if blocks > @left {
    @left = @capacity
    return :compaction
  }

  @left -= blocks
  :commit(blocks)
}

// A table of this many bytes is written along with the tails that it leaves out, and the header.
pub fn table_cost(size: Size, tails: Size) -> Int { tails + blocks_for(size) + 1 }

// What a checkpoint's last round writes, apart from its pages.
pub fn tree_cost(tree: Tree) -> Int { table_cost(table_size(tree.totals), tree.totals.tails) }

// The size of a table that has just what's saved now.
pub fn saved_table_size(tree: Tree, pending: Pending) -> Size {
  table_size(tree.totals) - pending.table_growth
}

// A page whose block is freed in the same round is never written.
pub fn count_pages(pending: Pending, ops: [OpId]) -> Size {
  var count: Size = 0
  for id in ops {
    op = pending.ops.at(id)
    if op.facts.frees_unsaved { return count_surviving_pages(pending, ops) }
    count += pending.blocks_of(op).size
  }

  count
}

fn count_surviving_pages(pending: Pending, ops: [OpId]) -> Size {
  var blocks = Set<Block>()
  for id in ops {
    op = pending.ops.at(id)
    for block in pending.freed(op) { blocks.swap_remove(block) }
    blocks.extend(pending.blocks_of(op))
  }

  blocks.size
}
