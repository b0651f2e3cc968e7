// The size of a round's records, kept up to date as operations join the round.
//
// It merges the same writes as a Batch does, and leaves out the same tails, but keeps no bytes.
import ./contents { Outline }
import ./disk { Block }
import ./pending { Op, Pending }
import ./records { number_size, with_write }
import ./tree { NodeId }

pub type BatchSize {
  open_runs: Map<NodeId, Run> = Map(),
  closed_tails: Map<NodeId, Size> = Map(),  // What each file's earlier runs spend on their tails.
  pub readonly bytes: Size = 0,
}

// Writes at the end of a file, which share one record of this many bytes.
data Run {
  first: Size,
  extents: List<Extent> = [],
  tail_start: Size? = none,
  bytes: Size = 0,
  tail_bytes: Size = 0,  // It would be this much shorter without its tail.
}

// Pages that are in adjacent blocks, and how many bytes it takes to list those before them.
data Extent { page: Size, block: Block, length: Size, bytes_before: Size }

pub fn BatchSize.new() -> BatchSize { BatchSize {} }

pub fn BatchSize.add(edit self, pending: Pending, op: Op) {
  record = pending.record(op)
  node = pending.file_changed_by(op)
  if op.facts.growth.reaches_last_page {
    with_write(record, write => {
      edit run = @open_runs.get_or_insert(node, Run { first: write.first })
      @bytes -= run.bytes
      run.absorb(node, pending.outline(op), write.blocks)
      @bytes += run.bytes
    })
  } else {
    if op.facts.verb is :write or op.facts.replaces_tail() { @close_run(node) }
    @bytes += record.size
  }

  if op.facts.replaces_tail() { @bytes -= @closed_tails.swap_remove(node) else 0 }
}

fn BatchSize.close_run(edit self, node: NodeId) {
  run = @open_runs.swap_remove(node) else return
  if run.tail_bytes > 0 { @closed_tails.get_or_insert(node, 0) += run.tail_bytes }
}

fn Run.absorb(edit self, node: NodeId, write: Outline, blocks: [Block]) {
  @first = min(@first, write.first)
  @cut_before(write.first)
  for i, block in blocks { @place(write.first + i, block) }
  @tail_start = write.tail_start_after(@tail_start)

  tail = write.size - (@tail_start else write.size)
  numbers = [node, write.size, @first, tail].sum(number => number_size(number))
  @bytes = 2 + numbers + @extent_bytes() + tail  // The 2 are its tag, and the 0 after its blocks.
  bare_size = if @extents.is_empty() { write.size - tail } else { write.size }
  @tail_bytes = tail + number_size(tail) - 1 + number_size(write.size) - number_size(bare_size)
}

fn Run.cut_before(edit self, page: Size) {
  @extents.truncate(@extents.partition_point(extent => extent.page < page))
  if edit @extents.last() is some(last) { last.length = page - last.page }
}

fn Run.place(edit self, page: Size, block: Block) {
  if edit @extents.last() is some(last) and block == last.block + last.length {
    last.length += 1
  } else {
    @extents.push(Extent { page, block, length: 1, bytes_before: @extent_bytes() })
  }
}

fn Run.extent_bytes(self) -> Size {
  last = @extents.last() else return 0
  last.bytes_before + number_size(last.length) + number_size(last.block)
}
