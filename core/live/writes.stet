// Makes the operations that change a file's bytes. In each, nothing can fail once the tree has
// accepted the change.
part of live

spec fn Live.has_written(self, before: Live, node: Index) -> Bool {
  @has_recorded(before, Reliance.of_write(node), Effect.of_write(before.graph.next_id, node))
}

pub fn Live.append(edit self, disk: Disk, path: Str, bytes: [u8]) fails Problem {
  claim if fails and not fails :damaged { identical(self, old self) }
  claim if succeeds and not bytes.is_empty() { @has_written(old self, (old @tree).find(path)) }

  node = @tree.find(path)
  size = @tree.contents(node).size
  if not bytes.is_empty() {
    @put(disk, Facts { verb: :append, node, size: bytes.size }, path, size, bytes)
  }
}

pub fn Live.write(edit self, disk: Disk, path: Str, offset: Size, bytes: [u8]) fails Problem {
  claim if fails and not fails :damaged { identical(self, old self) }
  claim if succeeds and not bytes.is_empty() { @has_written(old self, (old @tree).find(path)) }

  node = @tree.find(path)
  _ = @tree.contents(node)
  if not bytes.is_empty() {
    @put(disk, Facts { verb: :write, node, size: bytes.size }, path, offset, bytes)
  }
}

pub fn Live.resize(edit self, disk: Disk, path: Str, size: Size) fails Problem {
  claim if fails and not fails :damaged { identical(self, old self) }
  claim if succeeds {
    node = (old @tree).find(path)
    (old @tree).contents(node).size == size or @has_written(old self, node)
  }

  node = @tree.find(path)
  old_size = @tree.contents(node).size
  facts = Facts { verb: :resize, node, size }
  if size > old_size { @put(disk, facts, path, size, []) }
  if size < old_size {
    op = @change_contents(facts, path, Write.cut_to(size))
    @cut_short[node] = op
  }
}

// Saved bytes are never written over. An append fills up the file's last block, and every other
// page that's touched goes in a new one.
fn Live.put(edit self, disk: Disk, facts: Facts, path: Str, offset: Size, bytes: [u8])
    fails Problem {
  proved require facts.verb.is_write()
  claim if fails and not fails :damaged { identical(self, old self) }
  claim if succeeds { @has_written(old self, facts.node) }

  file = @tree.contents(facts.node)
  end = Size.of(offset + bytes.size) else fail :volume_full
  size = max(file.size, end)
  first = min(offset, file.size) / block_size
  keeps_block =
    offset >= file.size and file.size % block_size != 0 and not @cut_short.has(facts.node)
  if keeps_block and end / block_size == first {
    gap = List.filled(offset - file.size, u8(0))
    tail = if gap.is_empty() { bytes } else { (gap + bytes)[..] }
    @change_contents(facts, path, Write { size, first: first + 1, tail })
    return
  }

  var blocks: List<Block> = if keeps_block { [file.blocks[first]] } else { [] }
  wanted = blocks_for(end) - first - blocks.size
  if wanted > @space.free_blocks { fail :volume_full }

  var reuses = List<Need>(), patches = List<u8>()
  file_id = @tree.node(facts.node).id
  @space.take_blocks(wanted, file_id, @graph, edit @pending, edit reuses, edit blocks)
  tail = @cache.write(@graph.next_id, disk, file, offset, bytes, blocks, edit patches)
  write = Write { size, first, blocks, tail }
  if write.reaches_last_page() { @cut_short.swap_remove(facts.node) }
  whole = blocks[..blocks.size - Int(not tail.is_empty())]
  @change_contents(facts, path, write, whole, patches, reuses)
}

// Applies a write and makes it pending. The blocks are those that it has whole pages for.
fn Live.change_contents(
  edit self,
  call: Facts,
  path: Str,
  write: Write,
  blocks: [Block] = [],
  patches: [u8] = [],
  reuses: [Need] = [],
) -> ignorable OpId fails Problem {
  proved require call.verb.is_write() and are_reuses(reuses)
  claim if fails { identical(self, old self) }
  claim if succeeds { @has_written(old self, call.node) }

  var facts = call, freed = List<Block>()
  blocks_before = @tree.totals.blocks
  file = @tree.contents(call.node)
  end = @saved_ends.at_risk(@graph.next_id, call.node, file, write)
  facts.tail = tail_change(write, file.size)
  at_risk: Index? = if write.only_adds_to(file.size) { none } else { call.node }
  @tail_versions.keep_through(
    edit @tree,
    at_risk,
    (edit it) => it.write(call.node, write, edit freed),
  )
  if take end is some(kept) { @saved_ends.keep(call.node, kept) }
  facts.table_growth = (@tree.totals.blocks - blocks_before) * block_number_size
  facts.growth = Growth {
    first_page: u32(write.first),
    whole_pages: u32(blocks.size),
    tail_size: u16(write.tail.size),
    reaches_last_page: write.reaches_last_page(),
    blocks_left: u32(blocks_for(write.size)),
  }

  recorded = Write { ..write, tail: if facts.omits_tail() { [] } else { write.tail } }
  record = Record { node: @tree.node(call.node).id, change: :write(recorded) }
  needs = @latest.needs_of_write(call.node)
  op = @add(
    proof_only(old self),
    :write,
    edit facts,
    path,
    record,
    needs,
    reuses,
    freed,
    blocks,
    patches,
  )
  if facts.omits_tail() { @tail_versions.add(record.node, op) }
  op
}
