// What's saved: a table, and the commits that were logged after it. Each change takes effect in one
// last write, which comes after a flush of everything that it refers to.
import crc
import ./cache { Pages }
import ./compaction { Compaction }
import ./contents { Contents }
import ./disk { Disk, block_size, blocks_for }
import ./layout { Header, Layout, header_block, log_start }
import ./loader { Loader }
import ./log { CommitLog }
import ./problem { Problem }
import ./proofs/rows { is_whole }
import ./replay { Saved }
import ./table { Table, decode }
import ./tree { Tree }

pub type Store {
  pub readonly disk: Disk,
  pub readonly header: Header,
  pub readonly log: CommitLog,
  pub readonly last_commit: Size,

  // The current table and the log's records, so that a compaction needn't read them back.
  pub readonly table: Table = Table {},
  pub readonly logged: List<u8> = [],
}
  claim @table.is_sound()

pub fn Store.format(layout: Layout) -> Store fails Problem {
  if not layout.is_possible() { fail :bad_layout }
  header = Header { layout, slot: 0, table_size: 0, table_crc: 0, last_commit: 0 }
  var disk = Disk.new(layout.block_count)
  disk.put(header_block, header.page())
  disk.flush()
  Store { disk, header, log: CommitLog.new(log_start, layout.log_blocks), last_commit: 0 }
}

pub fn Store.mount(take disk: Disk) -> (Store, Tree) fails Problem {
  claim if succeeds { result.0.disk.is_flushed() }

  // All that's found here counts as saved from now on, even if it was only just written.
  disk.check_power()
  if not disk.is_flushed() { disk.flush() }

  header = Header.read(disk)
  start = header.layout.table_start(header.slot)
  table = Table {
    pages: List.filled_by(blocks_for(header.table_size), i => disk.page(u32(start + i))),
    size: header.table_size,
    crc: header.table_crc,
  }

  var saved = Saved {
    loader: check_and_decode(table),
    last_commit: header.last_commit,
    block_count: disk.block_count,
  }

  var log = CommitLog.new(log_start, header.layout.log_blocks)
  saved.replay(log.recover(edit disk, header.last_commit))
  Saved { loader, last_commit, applied, .. } = take saved
  (Store { disk, header, log, last_commit, table, logged: applied }, take loader.tree)
}

fn check_and_decode(table: Table) -> Loader fails Problem {
  claim if succeeds { is_whole(table.content()) }

  bytes = table.bytes(0, table.size)
  if crc.crc32c(0, bytes) != table.crc { fail :damaged }
  decode(bytes)
}

// Saves the next commit, and the pages that its records refer to. The removals are of the nodes
// that its moves replace, which the log leaves unsaid and a compaction has to be told.
pub fn Store.commit(edit self, take pages: Pages, records: [u8], removals: [u8]) fails Problem {
  claim if succeeds { @last_commit == old @last_commit + 1 and @disk.is_flushed() }
  claim if fails { @disk.is_off() }
  claim if succeeds { @logged == old @logged + records + removals }
  claim before CommitLog.append(_, target, _, _) {
    target.traffic.writes == old @disk.traffic.writes + old pages.size
      and ((old pages).is_empty() or target.is_flushed())
  }

  if not pages.is_empty() {
    for (block, page) in take pages { @disk.put(block, page) }
    @disk.flush()
  }

  @log.append(edit @disk, @last_commit + 1, records)
  @logged.extend(records)
  if not removals.is_empty() { @logged.extend(removals) }
  @last_commit += 1
}

// Writes pages that no commit refers to yet.
pub fn Store.write_ahead(edit self, take pages: Pages) fails Problem {
  claim if succeeds { @disk.is_flushed() } else { @disk.is_off() }
  claim identical(self, Store { ..old self, disk: @disk })

  for (block, page) in take pages { @disk.put(block, page) }
  @disk.flush()
}

pub fn Store.compact(edit self, take pages: Pages, compaction: Compaction) fails Problem {
  claim if succeeds { @last_commit == old @last_commit + 1 and @disk.is_flushed() }
  claim if fails { @disk.is_off() }
  claim before Store.save_table(store, _) {
    store.disk.traffic.writes
      == old @disk.traffic.writes + old pages.size + compaction.with_tails.size
  }

  for (block, page) in take pages { @disk.put(block, page) }
  for contents in compaction.with_tails { @write_tail(contents) }
  @save_table(compaction.table)
}

pub fn Store.save_tree(edit self, take pages: Pages, tree: Tree) fails Problem {
  claim if succeeds { @last_commit == old @last_commit + 1 and @disk.is_flushed() }
  claim if fails { @disk.is_off() }
  claim before Store.save_table(store, _) {
    store.disk.traffic.writes >= old @disk.traffic.writes + old pages.size
  }

  for (block, page) in take pages { @disk.put(block, page) }
  for node in tree.nodes {
    if node?.body is some(:file(contents)) and not contents.tail.is_empty() {
      @write_tail(contents)
    }
  }

  @save_table(Table.of(tree))
}

// Replaces all that's saved with this table, and empties the log. That counts as the next commit.
fn Store.save_table(edit self, take table: Table) fails Problem {
  require table.pages.size <= @header.layout.table_blocks()
  proved require table.is_sound()
  claim if succeeds { @last_commit == old @last_commit + 1 and @disk.is_flushed() }
  claim if fails { @disk.is_off() }

  // The header waits until the table is flushed, and all else goes in the slot that isn't in use.
  spec spare = (old @header).layout.table_start(1 - (old @header).slot)
  claim before Disk.put(target, block, _) {
    if block == header_block {
      target.is_flushed()
        and target.traffic.writes == old @disk.traffic.writes + old table.pages.size
    } else {
      spare <= block < spare + (old @header).layout.table_blocks()
    }
  }

  header = Header {
    layout: @header.layout,
    slot: 1 - @header.slot,
    table_size: table.size,
    table_crc: table.crc,
    last_commit: @last_commit + 1,
  }

  start = header.layout.table_start(header.slot)
  for i, page in table.pages { @disk.put(u32(start + i), page) }
  @disk.flush()
  @disk.put(header_block, header.page())
  @disk.flush()
  @header = header
  @table = table
  @logged.clear()
  @log.restart()
  @last_commit += 1
}

// This is safe to tear: any saved bytes in the block are written again as they were. That includes
// those past the file's end, which are still in use on the disk until the cut is saved.
fn Store.write_tail(edit self, contents: Contents) fails Problem {
  block = contents.blocks[contents.blocks.size - 1]
  end = contents.size % block_size
  @disk.rewrite(block, (edit bytes) => {
    bytes.reserve_exact(max(end - bytes.size, 0))
    bytes.grow_to(max(bytes.size, end), 0)
    bytes[end - contents.tail.size..end].copy_from(contents.tail)
  })
}

pub fn Store.cut_power_after(edit self, steps: Size) { @disk.cut_power_after(steps) }
