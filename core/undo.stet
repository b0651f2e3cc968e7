// Works out what dropping a file's pending writes would do to its blocks, and changes nothing.
//
// Each block goes back to where the file got it. If another file has taken it since, it's as though
// that file had got it from there.
import ./contents { Contents }
import ./disk { Block, blocks_for }
import ./graph { Graph, OpId }
import ./loans { Loans }
import ./pending { Pending }
import ./records { with_write }

// A borrowed block goes by its lender, and its position among those that the lender freed.
type Source = saved | unused | borrowed(OpId, u32)

// A block that the file borrowed, and any other file's operation that took it next.
pub data Borrowed { lender: OpId, at: u32, next: OpId? }

pub data Undo {
  pages: Map<Size, Block>,  // The saved blocks of the pages that were replaced or cut off.
  unused: List<Block> = [],
  borrowed: List<Borrowed> = [],
  reclaimed: List<(OpId, Block)> = [],  // Saved blocks, and the operations that took them.
}

// The operations are all of the file's pending writes, from the oldest.
pub fn Undo.of(
  ops: [OpId],
  file: Contents,
  saved_size: Size,
  graph: Graph,
  pending: Pending,
  loans: Loans,
) -> Undo {
  var undo = Undo { pages: lost_pages(ops, blocks_for(saved_size), pending) }
  var sources = Map.of(undo.pages.values(), block => (block, Source.saved))

  // An append names the last saved block without taking it.
  if Size.of(blocks_for(saved_size) - 1) is some(last) and not undo.pages.has(last) {
    sources[file.blocks[last]] = :saved
  }

  for id in ops {
    note_taken(edit sources, id, graph, pending, loans)
    freed = pending.freed(pending.ops.at(id))
    for loan in loans.made_by(id) {
      for block in freed[loan.from..loan.to] {
        source = sources.swap_remove(block) else panic("a file only frees blocks that it has")
        undo.add(block, source, loan.borrower)
      }
    }
  }

  for block, source in sources { undo.add(block, source, none) }
  undo.unused.sort()
  undo.borrowed.sort_by(it => (it.lender, it.next else 0))
  undo.reclaimed.sort()
  undo
}

// A write frees the blocks of a run of pages, which begins at its first.
fn lost_pages(ops: [OpId], saved_pages: Size, pending: Pending) -> Map<Size, Block> {
  var pages = Map<Size, Block>()
  for id in ops {
    op = pending.ops.at(id)
    with_write(pending.record(op), write => {
      for i, block in pending.freed(op).first_items(max(saved_pages - write.first, 0)) {
        _ = pages.get_or_insert(write.first + i, block)
      }
    })
  }

  pages
}

fn note_taken(
  edit sources: Map<Block, Source>,
  id: OpId,
  graph: Graph,
  pending: Pending,
  loans: Loans,
) {
  for need in graph.needs.at(id) {
    if need.reason is not :reused_blocks { continue }
    for loan in loans.made_by(need.on, to: id) {
      freed = pending.freed(pending.ops.at(need.on))
      for at in loan.from..loan.to { sources[freed[at]] = :borrowed(need.on, u32(at)) }
    }
  }

  with_write(pending.record(pending.ops.at(id)), write => {
    for block in write.blocks { _ = sources.get_or_insert(block, :unused) }
  })
}

fn Undo.add(edit self, block: Block, source: Source, next: OpId?) {
  match source {
    :saved => if next is some(taker) { @reclaimed.push((taker, block)) }
    :unused => if next is none { @unused.push(block) }
    :borrowed(lender, at) => @borrowed.push(Borrowed { lender, at, next })
  }
}
