// Drops a file's pending writes, and gives it back what it last saved.
part of live

pub spec fn Live.is_pending_write(self, node: Index, id: OpId) -> Bool {
  @history.has(:bytes(node), id) and @pending.is_write(id)
}

// The file's pending writes are gone, and no other operation has come or gone.
pub spec fn Live.has_dropped(self, before: Live, node: Index) -> Bool {
  @graph.next_id == before.graph.next_id and every id: OpId {
    @pending.ops.has(id) == (before.pending.ops.has(id) and not before.is_pending_write(node, id))
  }
}

// Drops a file's pending writes, and returns how many there were.
pub fn Live.discard(edit self, path: Str) -> Size fails Problem {
  claim if fails { identical(self, old self) }
  claim if succeeds { @has_dropped(old self, (old @tree).find(path)) }
  claim if succeeds { result == old @pending.ops.size - @pending.ops.size }

  node = @tree.find(path)
  file = @tree.contents(node)
  (ops, create) = @pending_writes(node)
  oldest = ops.first() else return 0
  var end = @saved_ends.find(oldest, node, file, @pending.record(@pending.ops.at(oldest)))
  undo = Undo.of(ops, file, end.size, @graph, @pending, @space.loans)
  if undo.reclaimed.size > @space.unused_blocks() + undo.unused.size { fail :volume_full }

  @space.undo(ops, undo, @graph, edit @pending)
  @drop_writes(node, ops, create)
  @pass_on_needs(undo.borrowed)
  @reclaim(undo.reclaimed)
  @early_rounds.note_dropped(ops, undo.borrowed, @graph, @pending)
  if not @logged_tails.belongs_in_tree(node) { end.tail.clear() }
  @tree.restore(node, end.size, undo.pages, take end.tail)
  @saved_ends.forget(node)
  @cut_short.swap_remove(node)
  ops.size
}

spec fn Live.are_unsaved(self, node: Index, writes: [OpId], create: OpId?) -> Bool {
  every id: OpId {
    writes.has(id) == @is_pending_write(node, id)
      and (create == id) == (@history.is_unsaved(@graph, node, id) and not @pending.is_write(id))
  }
}

// Returns a file's pending writes from the oldest, and its create if that's pending too.
fn Live.pending_writes(self, node: Index) -> (List<OpId>, OpId?) {
  claim @are_unsaved(node, result.0, result.1)

  var writes = List<OpId>(), next = @latest.last_write(node)
  while next is some(id) and @pending.ops.get(id) is some(op) {
    invariant next is not some(at) or @history.has(:bytes(node), at)
    invariant every write in writes { @is_pending_write(node, write) }
    invariant every other: OpId {
      if @history.is_unsaved(@graph, node, other) {
        writes.has(other) or is_reached(@graph, other, next)
      }
    }

    if not op.facts.verb.is_write() { return (writes.reversed(), id) }
    writes.push(id)
    next = @graph.previous_write(id)
  }

  (writes.reversed(), none)
}

fn Live.drop_writes(edit self, node: Index, ops: [OpId], create: OpId?) {
  proved require @are_unsaved(node, ops, create)
  claim @has_dropped(old self, node) and @pending.ops.size == old @pending.ops.size - ops.size

  for at, id in ops {
    invariant @graph.is_left_of(old @graph, ops[..at])
      and @pending.ops.size == old @pending.ops.size - at

    op = @pending.remove(id)
    @graph.remove(id)
    @cache.drop(id, @pending.blocks_of(op))
    if op.facts.omits_tail() { @tail_versions.forget(@pending.node_of(op), id) }
  }

  @latest.rewind(node, create)
  @pending.tidy()
  @graph.tidy()
  prove every id: OpId {
    if ops.has(id) {
      not @graph.needs.has(id)
    } else {
      @graph.needs.has(id) == (old @graph).needs.has(id)
        and @graph.previous_write(id) == (old @graph).previous_write(id)
        and @pending.is_write(id) == (old @pending).is_write(id)
    }
  }
}

// Whoever took a borrowed block from the dropped writes now needs its lender.
fn Live.pass_on_needs(edit self, borrowed: [Borrowed]) {
  claim identical(@pending, old @pending) and @graph.next_id == old @graph.next_id

  for run in borrowed.chunks_by(it => (it.lender, it.next)) {
    borrower = run[0].next else continue
    @graph.add_need(borrower, Need { on: run[0].lender, reason: :reused_blocks })
    @space.note_need(borrower, run[0].lender)
  }
}

// Moves other files out of these blocks, given the operation that first took each. None has been
// written yet, since what freed it was never saved.
fn Live.reclaim(edit self, taken: [(OpId, Block)]) {
  claim @pending.has_same_ops(old @pending) and identical(@graph, old @graph)

  (first, _) = taken.first() else return
  var moves = Moves(), unused = List<Block>()
  @space.take_unused(taken.size, edit unused)
  for i, (_, block) in taken { moves[block] = unused[i] }

  @pending.move_blocks(first, moves, (id, node, write) => {
    @cache.move_blocks(id, write.blocks, moves)
    @tree.move_blocks(node, write.first, write.blocks.size, moves)
  })
}
