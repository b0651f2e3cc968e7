// Where a file's bytes are, and the one kind of record that changes that.
//
// Whole pages are stored in blocks. What's written to a file's last, partial page is its tail,
// which travels inside the record, so that a small append needs no write but the record's own.
import ./disk { Block, block_size, blocks_for }
import ./proofs/logged { Placement, numbers }

// The tail is the file's last bytes, if they haven't been written to its last block yet.
pub data Contents { size: Size = 0, blocks: List<Block> = [], tail: List<u8> = [] }

// Gives a file this size, puts its pages from `first` on in these blocks, and makes `tail` its last
// bytes. An append, an overwrite and a resize are each one of these.
pub data Write { size: Size, first: Size, blocks: [Block] = [], tail: [u8] = [] }

// Contents, as claims see them.
pub spec data Shape { size: Int = 0, blocks: List<Int> = [], tail: List<u8> = [] }

pub spec fn Contents.shape(self) -> Shape {
  Shape { size: @size, blocks: numbers(@blocks), tail: @tail }
}

// Each page stays in its block unless the write places it or cuts it off. So does the old tail, as
// far as it comes before the new one.
pub spec fn Shape.after(self, write: Placement) -> Shape {
  pages = write.size.ceil_div(block_size)
  end = write.first + write.blocks.size
  blocks =
    range_list(0, pages).map(at => write.blocks.get(at - write.first) else @blocks.get(at) else 0)
  keeps_tail = @size.ceil_div(block_size) == pages and (write.blocks.is_empty() or end != pages)
  kept = if keeps_tail { write.size - write.tail.size - (@size - @tail.size) } else { 0 }
  Shape { size: write.size, blocks, tail: @tail[..max(min(kept, @tail.size), 0)] + write.tail }
}

// The file has a block for each page, and the write leaves no bytes unaccounted for.
spec fn Shape.is_ready_for(self, write: Placement) -> Bool {
  @blocks.size == @size.ceil_div(block_size)
    and @tail.size <= @size % block_size
    and write.first <= @blocks.size
    and write.tail.size <= write.size % block_size
    and (write.size - write.tail.size <= @size or write.first * block_size <= @size)
}

spec fn Shape.has_tail_at(self, start: Size?) -> Bool {
  if start is some(at) { at == @size - @tail.size and at < @size } else { @tail.is_empty() }
}

pub fn Write.cut_to(size: Size) -> Write { Write { size, first: blocks_for(size) } }

// The index of the page after those that this write places.
fn Write.end(self) -> Int { @first + @blocks.size }

pub inline fn Write.reaches_last_page(self) -> Bool { @end() == blocks_for(@size) }

// Whether a file of this size would still end in the same partial block after the write.
fn Write.keeps_last_block(self, old_size: Size) -> Bool { @outline().keeps_last_block(old_size) }

fn Outline.keeps_last_block(self, old_size: Size) -> Bool {
  blocks_for(old_size) == blocks_for(@size) and (@first == @end or @end != blocks_for(@size))
}

// Whether all that it does to the end of a file of this size is to add its tail. A write that
// leaves the last page alone adds an empty one.
pub inline fn Write.only_adds_to(self, old_size: Size) -> Bool { @size - @tail.size == old_size }

// Whether a file of this size has a partial last page that the write fills, moves or cuts off.
pub fn Write.replaces_tail(self, old_size: Size) -> Bool {
  // Then it makes no difference what tail the file had.
  claim every file: Contents {
    if result and file.size == old_size {
      file.shape().after(Placement.of(self))
        == Shape { ..file.shape(), tail: [] }.after(Placement.of(self))
    }
  }

  old_size % block_size != 0 and not @keeps_last_block(old_size)
}

// It places the same blocks. One that places none can only lengthen its file by its tail.
pub fn Write.without_tail(self) -> Write {
  size = if @blocks.is_empty() { @size - @tail.size } else { @size }
  Write { size, first: @first, blocks: @blocks }
}

// A write's numbers, which can be had without listing its blocks or its tail.
pub data Outline { size: Size, first: Size, end: Int, tail_size: Size }

pub fn Write.outline(self) -> Outline {
  Outline { size: @size, first: @first, end: @end(), tail_size: @tail.size }
}

// Where the file's tail begins after the write, given where it did before. An empty one has none.
pub fn Outline.tail_start_after(self, before: Size?) -> Size? {
  own = @size - @tail_size
  if before is some(start) and start < own and @keeps_last_block(start + 1) { return start }
  if @tail_size == 0 { none } else { own }
}

pub proof fn tail_start_is_right(write: Write, file: Contents, before: Size?) {
  // No call's write leaves a gap.
  spec leaves_gap = write.keeps_last_block(file.size) and write.size - write.tail.size > file.size
  claim if file.shape().is_ready_for(Placement.of(write))
      and not leaves_gap
      and file.shape().has_tail_at(before) {
    file.shape().after(Placement.of(write)).has_tail_at(write.outline().tail_start_after(before))
  }
}

// Whether the write leaves the file with a block for each page, and no bytes unaccounted for.
pub inline fn Contents.accepts(self, write: Write) -> Bool {
  write.first <= @blocks.size
    and write.end() <= blocks_for(write.size) <= max(@blocks.size, write.end())
    and write.tail.size <= write.size % block_size
    and (write.size - write.tail.size <= @size or write.first * block_size <= @size)
}

// Adds the blocks that the file no longer uses to `freed`.
pub fn Contents.apply(edit self, write: Write, edit freed: List<Block>) {
  require @accepts(write)
  claim @shape() == (old self).shape().after(Placement.of(write))

  kept = blocks_for(write.size)
  if kept < @blocks.size {
    freed.extend(@blocks[kept..])
    @blocks.truncate(kept)
  }

  replaced = min(write.blocks.size, @blocks.size - write.first)
  for i, block in write.blocks[..replaced] {
    previous = replace(edit @blocks[write.first + i], block)
    if previous != block { freed.push(previous) }
  }

  if replaced < write.blocks.size { @blocks.extend(write.blocks[replaced..]) }
  update_tail(edit @tail, @size, write)
  @size = write.size
}

// Writes at the end of a file that have been merged, so that a run of appends takes one record, and
// that record carries no bytes of the pages that they filled.
pub data Merged { size: Size, first: Size, blocks: List<Block>, tail: List<u8> }

pub fn Merged.of(write: Write) -> Merged {
  Merged { size: write.size, first: write.first, blocks: write.blocks, tail: write.tail }
}

pub fn Merged.write(self) -> Write {
  Write { size: @size, first: @first, blocks: @blocks, tail: @tail }
}

spec fn Merged.placement(self) -> Placement {
  Placement { size: @size, first: @first, blocks: numbers(@blocks), tail: @tail }
}

pub fn Merged.absorb(edit self, next: Write) {
  require @write().reaches_last_page(), next.reaches_last_page(), next.first <= @write().end()

  // The merged write does to any file what the two would have done in turn.
  claim every file: Contents {
    between = file.shape().after((old self).placement())
    if file.shape().is_ready_for((old self).placement())
        and between.is_ready_for(Placement.of(next)) {
      file.shape().after(@placement()) == between.after(Placement.of(next))
    }
  }

  @first = min(@first, next.first)
  @blocks.truncate(next.first - @first)
  @blocks.extend(next.blocks)
  update_tail(edit @tail, @size, next)
  @size = next.size
}

pub fn update_tail(edit tail: List<u8>, old_size: Size, write: Write) {
  old_start = old_size - tail.size
  new_start = write.size - write.tail.size
  tail.truncate(if write.keeps_last_block(old_size) { max(new_start - old_start, 0) } else { 0 })
  tail.extend(write.tail)
}
