// The size of a round's records, kept up to date as operations join the round.
//
// It merges the same writes as a plan does, but keeps none of their bytes.
import ./contents { Write }
import ./disk { Block }
import ./pending { Op, Pending }
import ./records { number_size, with_write }
import ./tree { NodeId }

pub type BatchSize { open_runs: Map<NodeId, Run> = Map(), pub readonly bytes: Size = 0 }

// Writes at the end of a file, which share one record of this many bytes.
data Run { first: Size, extents: List<Extent> = [], tail_start: Size? = none, bytes: Size = 0 }

// Pages that are in adjacent blocks, and how many bytes it takes to list those before them.
data Extent { page: Size, block: Block, length: Size, bytes_before: Size }

pub fn BatchSize.new() -> BatchSize { BatchSize {} }

pub fn BatchSize.add(edit self, pending: Pending, op: Op) {
  record = pending.record(op)
  node = records.node_of(record)
  if not op.facts.reaches_last_page {
    if op.facts.verb is :write { @open_runs.swap_remove(node) }
    @bytes += record.size
    return
  }

  with_write(record, write => {
    edit run = @open_runs.get_or_insert(node, Run { first: write.first })
    @bytes -= run.bytes
    run.absorb(node, write)
    @bytes += run.bytes
  })
}

fn Run.absorb(edit self, node: NodeId, write: Write) {
  @first = min(@first, write.first)
  @cut_before(write.first)
  for i, block in write.blocks { @place(write.first + i, block) }
  @tail_start = write.tail_start_after(@tail_start)

  tail = write.size - (@tail_start else write.size)
  numbers = [node, write.size, @first, tail].sum(number => number_size(number))
  @bytes = 2 + numbers + @extent_bytes() + tail  // The 2 are its tag, and the 0 after its blocks.
}

fn Run.cut_before(edit self, page: Size) {
  @extents.truncate(@extents.partition_point(extent => extent.page < page))
  if edit @extents.last() is some(last) { last.length = page - last.page }
}

fn Run.place(edit self, page: Size, block: Block) {
  if edit @extents.last() is some(last) and block == last.block + last.length {
    last.length += 1
  } else {
    @extents.push(Extent { page, block, length: 1, bytes_before: @extent_bytes() })
  }
}

fn Run.extent_bytes(self) -> Size {
  last = @extents.last() else return 0
  last.bytes_before + number_size(last.length) + number_size(last.block)
}
