// Where a file's bytes are, and the one kind of record that changes that.
//
// Whole pages are stored in blocks. What's written to a file's last, partial page is its tail,
// which travels inside the record, so that a small append needs no write but the record's own.
import ./disk { Block, block_size, blocks_for }

// The tail is the file's last bytes, if they haven't been written to its last block yet.
pub data Contents { size: Size = 0, blocks: List<Block> = [], tail: List<u8> = [] }

// Gives a file this size, puts its pages from `first` on in these blocks, and makes `tail` its last
// bytes. An append, an overwrite and a resize are each one of these.
pub data Write { size: Size, first: Size, blocks: List<Block> = [], tail: List<u8> = [] }

pub fn Write.cut_to(size: Size) -> Write { Write { size, first: blocks_for(size) } }

// The index of the page after those that this write places.
fn Write.end(self) -> Int { @first + @blocks.size }

pub fn Write.reaches_last_page(self) -> Bool { @end() == blocks_for(@size) }

// Whether a file of this size would still end in the same partial block after the write.
pub fn Write.keeps_last_block(self, old_size: Size) -> Bool {
  blocks_for(old_size) == blocks_for(@size) and (@blocks.is_empty() or not @reaches_last_page())
}

// Whether the write leaves the file with a block for each page, and no bytes unaccounted for.
pub fn Contents.accepts(self, write: Write) -> Bool {
  write.first <= @blocks.size
    and write.end() <= blocks_for(write.size) <= max(@blocks.size, write.end())
    and write.tail.size <= write.size % block_size
    and (write.size - write.tail.size <= @size or write.first * block_size <= @size)
}

// Returns the blocks that the file no longer uses.
pub fn Contents.apply(edit self, write: Write) -> List<Block> {
  require @accepts(write)

  var freed = @blocks.split_off(min(blocks_for(write.size), @blocks.size))
  replaced = min(write.blocks.size, @blocks.size - write.first)
  for i, block in write.blocks[..replaced] {
    previous = replace(edit @blocks[write.first + i], block)
    if previous != block { freed.push(previous) }
  }

  @blocks.extend(write.blocks[replaced..])
  update_tail(edit @tail, @size, write)
  @size = write.size
  freed
}

// Makes this write do the work of the next one too, so that a run of appends takes one record, and
// that record carries no bytes of the pages that they filled.
pub fn Write.absorb(edit self, next: Write) {
  require @reaches_last_page(), next.reaches_last_page(), next.first <= @end()

  @first = min(@first, next.first)
  @blocks.truncate(next.first - @first)
  @blocks.extend(next.blocks)
  update_tail(edit @tail, @size, next)
  @size = next.size
}

fn update_tail(edit tail: List<u8>, old_size: Size, write: Write) {
  old_start = old_size - tail.size
  new_start = write.size - write.tail.size
  tail.truncate(if write.keeps_last_block(old_size) { max(new_start - old_start, 0) } else { 0 })
  tail.extend(write.tail)
}
