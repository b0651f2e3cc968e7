// The size of a round's records, kept up to date as operations join the round.
//
// It merges the same writes as a Batch does, and leaves out the same tails, but keeps no bytes.
import ./block_list_size { BlockListSize }
import ./contents { Outline }
import ./graph { OpId }
import ./pending { Op, Pending }
import ./records { number_size }
import ./tree { NodeId }

pub type BatchSize {
  open_runs: Map<NodeId, Run> = Map(),
  closed_tails: Map<NodeId, Size> = Map(),  // What each file's earlier runs spend on their tails.
  pub readonly bytes: Size = 0,
}

// Writes at the end of a file, which share one record of this many bytes.
data Run {
  first: Size,
  parts: List<Part> = [],
  block_list: BlockListSize = BlockListSize.new(),
  tail_start: Size? = none,
  bytes: Size = 0,
  tail_bytes: Size = 0,  // It would be this much shorter without its tail.
}

// A write that places some of a run's pages, and the size of the list of those before them.
data Part { op: OpId, before: BlockListSize }

pub fn BatchSize.new() -> BatchSize { BatchSize {} }

pub fn BatchSize.add(edit self, pending: Pending, id: OpId) {
  op = pending.ops.at(id)
  node = pending.file_changed_by(op)
  if op.facts.growth.reaches_last_page {
    write = pending.outline(op)
    edit run = @open_runs.get_or_insert_by(node, () => Run { first: write.first })
    @bytes -= run.bytes
    run.absorb(node, id, op, write, pending)
    @bytes += run.bytes
  } else {
    if op.facts.verb is :write or op.facts.replaces_tail() { @close_run(node) }
    @bytes += pending.record(op).size
  }

  if op.facts.replaces_tail() { @bytes -= @closed_tails.swap_remove(node) else 0 }
}

fn BatchSize.close_run(edit self, node: NodeId) {
  run = @open_runs.swap_remove(node) else return
  if run.tail_bytes > 0 { @closed_tails.get_or_insert(node, 0) += run.tail_bytes }
}

fn Run.absorb(edit self, node: NodeId, id: OpId, op: Op, write: Outline, pending: Pending) {
  @first = min(@first, write.first)
  @cut_to(write.first - @first, pending)
  if write.end > write.first {
    @parts.push(Part { op: id, before: @block_list })
    @block_list = @block_list.then(pending.block_list_size(id, op, write.end - write.first))
  }

  @tail_start = write.tail_start_after(@tail_start)
  tail = write.size - (@tail_start else write.size)
  numbers = [node, write.size, @first, tail].sum(number => number_size(number))
  @bytes = 2 + numbers + @block_list.bytes + tail  // The 2 are its tag, and the 0 after its blocks.
  bare_size = if @block_list.pages == 0 { write.size - tail } else { write.size }
  @tail_bytes = tail + number_size(tail) - 1 + number_size(write.size) - number_size(bare_size)
}

fn Run.cut_to(edit self, pages: Size, pending: Pending) {
  if pages == @block_list.pages { return }
  @parts.truncate(@parts.partition_point(part => part.before.pages < pages))
  @block_list = if @parts.last() is some(Part { op, before }) {
    before.then(pending.block_list_size(op, pending.ops.at(op), pages - before.pages))
  } else {
    BlockListSize.new()
  }
}
