// What's saved: a table, and the commits that were logged after it. Each change takes effect in one
// last write, which comes after a flush of everything that it refers to.
import crc
import ./contents { Contents }
import ./disk { Block, Disk, Page, block_size, blocks_for, page_of }
import ./layout { Header, Layout, header_block, log_start }
import ./log { CommitLog }
import ./problem { Problem }
import ./replay { Saved }
import ./table { decode, encode, table_size }
import ./tree { Tree }

pub type Store {
  pub readonly disk: Disk,
  pub readonly header: Header,
  pub readonly log: CommitLog,
  pub readonly last_commit: Size,
}

pub fn Store.format(layout: Layout) -> Store fails Problem {
  if not layout.is_possible() { fail :bad_layout }
  header = Header { layout, slot: 0, table_size: 0, table_crc: 0, last_commit: 0 }
  var disk = Disk.new(layout.block_count)
  disk.write(header_block, header.page())
  disk.flush()
  Store { disk, header, log: CommitLog.new(log_start, layout.log_blocks), last_commit: 0 }
}

pub fn Store.mount(take disk: Disk) -> (Store, Tree) fails Problem {
  header = Header.read(disk)
  var saved = read_table(disk, header), log = CommitLog.new(log_start, header.layout.log_blocks)
  saved.replay(log.recover(edit disk, header.last_commit))
  (Store { disk, header, log, last_commit: saved.last_commit }, saved.tree)
}

// Reads what a mount would find.
pub fn Store.read_back(self) -> Saved fails Problem {
  var saved = read_table(@disk, @header)
  saved.replay(@log.read_after(@disk, @header.last_commit).0)
  saved
}

fn read_table(disk: Disk, header: Header) -> Saved fails Problem {
  start = header.layout.table_start(header.slot)
  var bytes = List<u8>()
  for i in 0..blocks_for(header.table_size) { bytes.extend(disk.read(u32(start + i)).value) }
  bytes.truncate(header.table_size)
  if crc.crc32c(0, bytes) != header.table_crc { fail :damaged }
  Saved { tree: decode(bytes), last_commit: header.last_commit }
}

// Saves the next commit, given as a frame for the log, and the pages that its records refer to.
pub fn Store.commit(edit self, pages: Map<Block, Page>, frame: [Page]) fails Problem {
  for block, page in pages { @disk.write(block, page) }
  if not pages.is_empty() { @disk.flush() }
  @log.append(edit @disk, frame)
  @last_commit += 1
}

pub fn Store.write_ahead(edit self, pages: [(Block, Page)]) fails Problem {
  for (block, page) in pages { @disk.write(block, page) }
  @disk.flush()
}

// How many blocks save_tree writes, apart from the pages that it's given.
pub fn tree_cost(tree: Tree) -> Int { tree.totals.tails + blocks_for(table_size(tree.totals)) + 1 }

// Replaces all that's saved with this tree, and empties the log. That counts as the next commit.
pub fn Store.save_tree(edit self, pages: Map<Block, Page>, tree: Tree) fails Problem {
  for block, page in pages { @disk.write(block, page) }
  for _, node in tree.nodes {
    if node.body is :file(contents) and not contents.tail.is_empty() { @write_tail(contents) }
  }

  bytes = encode(tree)
  header = Header {
    layout: @header.layout,
    slot: 1 - @header.slot,
    table_size: bytes.size,
    table_crc: crc.crc32c(0, bytes),
    last_commit: @last_commit + 1,
  }

  start = header.layout.table_start(header.slot)
  for i, piece in bytes.chunks(block_size) { @disk.write(u32(start + i), page_of(piece)) }
  @disk.flush()
  @disk.write(header_block, header.page())
  @disk.flush()
  @header = header
  @log.restart()
  @last_commit += 1
}

// This is safe to tear: any saved bytes in the block are written again as they were. That includes
// those past the file's end, which are still in use on the disk until the cut is saved.
fn Store.write_tail(edit self, contents: Contents) fails Problem {
  block = contents.blocks[contents.blocks.size - 1]
  end = contents.size % block_size
  var bytes = copy @disk.read(block).value
  bytes[end - contents.tail.size..end].copy_from(contents.tail)
  @disk.write(block, page_of(bytes))
}

pub fn Store.cut_power_after(edit self, steps: Size) { @disk.cut_power_after(steps) }
