// Gives up the pages of the operations that are being saved, and then retires them.
part of live

// Gives up the pages that have to be written to save these operations.
pub fn Live.take_pages(edit self, disk: Disk, ops: [OpId]) -> Pages {
  proved require can_go_next(@graph, ops)
  claim identical(self, Live { ..old self, cache: @cache })

  var collected = Collected {}
  for id in ops {
    op = @pending.ops.at(id)
    (blocks, freed) = (@pending.blocks_of(op), @pending.freed(op))
    @cache.collect(id, blocks, @pending.patches(op), freed, disk, edit collected)
  }

  collected.pages()
}

// Gives up an operation's lowest pages, to be written before it's saved. All that it needs has been
// saved, so the only saved bytes in their blocks are those that an append writes as they were.
pub fn Live.take_pages_ahead(edit self, disk: Disk, id: OpId, count: Size) -> Pages {
  proved require can_go_next(@graph, [id])
  claim identical(@graph, old @graph)

  op = @pending.ops.at(id)
  (blocks, patches) = (@pending.blocks_of(op)[..count], @pending.first_patches(op, count))
  pages = @cache.take_ahead(id, blocks, patches, disk)
  @early_rounds.note_written_ahead(id, @pending.node_of(op))
  @pending.drop_first_pages(id, u32(count))
  @pending.tidy()
  @space.note_written_ahead(id)
  pages
}

// Drops operations that have been saved.
pub fn Live.retire(edit self, ops: [OpId]) {
  proved require is_rising(ops) and @graph.is_closed(ops)
  claim @graph.is_left_of(old @graph, ops)

  for at, op in ops {
    invariant @graph.is_left_of(old @graph, ops[..at])

    @retire_one(op, ops)
  }

  @pending.tidy()
  @graph.tidy()
}

fn Live.retire_one(edit self, id: OpId, round: [OpId]) {
  proved require @graph.is_closed([id])
  claim @graph.is_left_of(old @graph, [id])

  op = @pending.remove(id)
  node = op.facts.node
  @graph.remove(id)
  @space.release(id, op.facts, @pending.freed(op))
  @latest.forget_write(id, node)
  @logged_tails.note_saved(op, @pending, @tree)
  @early_rounds.note_saved(id, op, @pending)
  if op.facts.verb.is_write() {
    if @saved_ends.has(node) {
      if @latest.last_write(node) is some(last) and position(round, last) is none {
        omitted = @tail_versions.omitted_by(id, op, @pending, @tree)
        @saved_ends.note_saved(id, node, @pending.record(op), omitted)
      } else {
        @saved_ends.forget(node)
      }
    }

    if op.facts.omits_tail() { @tail_versions.forget(@pending.node_of(op), id) }
    if op.facts.verb is :resize and @cut_short.get(node) == id { @cut_short.swap_remove(node) }
    return
  }

  if op.facts.verb is :rename | :remove {
    name = last_name(@pending.paths(op).0)
    @latest.forget_departure(id, Place { folder: op.facts.vacated_folder, name })
  }

  @latest.forget_arrival(id, @tree, node)
}

// Call this when a checkpoint has saved everything. These are the operations that were left.
pub fn Live.retire_all(edit self, ops: [OpId]) {
  proved require every id: OpId { ops.has(id) == @graph.needs.has(id) }
  claim every id: OpId { not @graph.needs.has(id) }

  @tree.drop_tails()
  @space.release_all(ops, @pending)
  @graph.clear()  // It still has the next operation's number.
  self = Live { tree: @tree, space: @space, graph: @graph, history: @history }
}

// Call this after retiring a round that was saved by a compaction.
pub fn Live.note_compaction(edit self, ends_plan: Bool) {
  @logged_tails.note_compaction(ends_plan, edit @tree, @latest)
}
