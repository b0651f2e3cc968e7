// The pages that pending writes have made, and reading a file through them.
//
// A sync may need any version of a page, even one that has since been replaced. To keep those
// small, a write that changes little of an unsaved page changes it in place, and keeps a patch.
import ./block_map { BlockMap, Moves, moved }
import ./contents { Contents }
import ./disk { Block, Disk, Page, block_size, prefetch }
import ./graph { OpId }
import ./patch { Patch, is_patch, patched }

// A page that patches have made has one owner, so that the next can change it where it is.
type Version = written(Page) | patched(Box<[u8; block_size]>)

fn Version.bytes(self) -> [u8] {
  match self {
    :written(page) => page.value
    :patched(bytes) => bytes.value
  }
}

fn Version.into_page(take self) -> Page {
  claim result.value[..] == (old self).bytes()

  match take self {
    :written(page) => page
    :patched(bytes) => Frozen.of(bytes.value)
  }
}

fn Version.patched_by(take self, changes: Patch) -> Version {
  claim result.bytes() == patched((old self).bytes(), changes.pieces)

  var bytes = match take self {
    :written(page) => Box.of(page.value)
    :patched(own) => own
  }

  changes.apply(edit bytes.value)
  :patched(bytes)
}

data Unsaved { op: OpId, version: Version }

pub type Pages = List<(Block, Page)>

pub type Cache {
  unsaved: BlockMap<Unsaved> = BlockMap.new(),

  // Pages whose blocks have been freed, and which no patch can make again, by who wrote them.
  replaced: Map<OpId, Pages> = Map(),

  // Those move here when their operation is written ahead, since that takes a few at a time.
  replaced_by_block: Map<(OpId, Block), Page> = Map(),
}

pub fn Cache.new() -> Cache { Cache {} }
pub fn Cache.page_count(self) -> Size { @unsaved.size }

// Whether the page that a pending operation wrote to the block is still part of its file.
pub fn Cache.is_current(self, block: Block, op: OpId) -> Bool { @unsaved.get(block)?.op == op }

// Call this when a block is freed. Returns whether it had a page here.
pub fn Cache.set_aside(edit self, block: Block) -> Bool { @take_replaced(block) is not none }

fn Cache.take_replaced(edit self, block: Block) -> Version? {
  Unsaved { op, version } = try @unsaved.remove(block)
  if version is :written(page) { @replaced.get_or_insert(op, []).push((block, page)) }
  version
}

// Drops every page of an operation that's been discarded, given the blocks that it wrote.
pub fn Cache.drop(edit self, op: OpId, blocks: [Block]) {
  @replaced.swap_remove(op)
  for block in blocks {
    if @is_current(block, op) { @unsaved.remove(block) }
    @replaced_by_block.swap_remove((op, block))
  }
}

// Moves an operation's pages, given the blocks that it wrote. It has none written ahead.
pub fn Cache.move_blocks(edit self, op: OpId, blocks: [Block], moves: Moves) {
  if edit @replaced.get(op) is some(pages) {
    for edit pair in pages { pair.0 = moved(pair.0, moves) }
  }

  for block in blocks {
    to = moves.get(block) else continue
    if @is_current(block, op) and @unsaved.remove(block) is some(page) { @unsaved.put(to, page) }
  }
}

// Collects the pages that a round has to write. Those that are replaced in it are left out.
pub data Collected { current: Pages = [], replaced: Map<Block, Version> = Map() }

pub fn Collected.pages(take self) -> Pages {
  for (block, version) in take replace(edit @replaced, Map()).into_list() {
    @current.push((block, version.into_page()))
  }

  @current
}

// Makes a page again, from its patch and the version before it.
inline fn Collected.remake(edit self, changes: Patch, disk: Disk) {
  spec base = (old @replaced).get(changes.base)?.bytes() else disk.page(changes.base).value[..]
  claim @replaced.get(changes.block) is some(page) and page.bytes() == patched(base, changes.pieces)
  claim every other: Block {
    other == changes.block
      or other == changes.base
      or identical(@replaced.get(other), (old @replaced).get(other))
  }

  before = @replaced.swap_remove(changes.base) else :written(disk.page(changes.base))
  @replaced[changes.block] = before.patched_by(changes)
}

// Gives up the pages of the next operation in a round. The rounds before have been saved, so a
// patch's base is in this round or on the disk. Nothing has reused its block, since it's this
// operation that frees it.
pub fn Cache.collect(
  edit self,
  op: OpId,
  blocks: [Block],
  patches: [u8],
  freed: [Block],
  disk: Disk,
  edit out: Collected,
) {
  // The operation's pages that are still current are handed over, and everyone else's stay.
  claim (old out.current).is_prefix_of(out.current)
  claim every block: Block {
    if blocks.has(block) and (old @unsaved).get(block) is some(unsaved) and unsaved.op == op {
      @unsaved.get(block) is none and is_among(out.current, block, unsaved.version.bytes())
    } else {
      identical(@unsaved.get(block), (old @unsaved).get(block))
    }
  }

  var rest = patches
  while not rest.is_empty() {
    (next, after) = Patch.read(rest)
    rest = after
    if @is_current(next.block, op) { continue }
    out.remake(next, disk)
  }

  if not out.replaced.is_empty() {
    for block in freed { out.replaced.swap_remove(block) }
  }

  if not @replaced.is_empty() and @replaced.swap_remove(op) is some(pages) {
    for (block, page) in take pages { out.replaced[block] = :written(page) }
  }

  if not @replaced_by_block.is_empty() {
    for block in blocks {
      page = @replaced_by_block.swap_remove((op, block)) else continue
      out.replaced[block] = :written(page)
    }
  }

  // A block may have been freed and reused since, and then its new page has to stay.
  for block in blocks {
    if @is_current(block, op) and @unsaved.remove(block) is some(unsaved) {
      out.current.push((block, (take unsaved.version).into_page()))
    }
  }
}

// Gives up some pages of the oldest operation, given their blocks and any patches that make them.
pub fn Cache.take_ahead(edit self, op: OpId, blocks: [Block], patches: [u8], disk: Disk) -> Pages {
  if @replaced.swap_remove(op) is some(pages) {
    for (block, page) in take pages { @replaced_by_block[(op, block)] = page }
  }

  var collected = Collected {}
  @collect(op, blocks, patches, [], disk, edit collected)
  collected.pages()
}

spec fn is_among(pages: [(Block, Page)], block: Block, bytes: [u8]) -> Bool {
  any pair in pages { pair.0 == block and pair.1.value[..] == bytes }
}

spec fn Cache.holds(self, block: Block, op: OpId, page: [u8]) -> Bool {
  @unsaved.get(block) is some(unsaved) and unsaved.op == op and unsaved.version.bytes() == page
}

// A file's byte is in its tail, in an unsaved page or on the disk. Past its end, it's 0.
pub spec fn Cache.byte_at(self, disk: Disk, file: Contents, at: Int) -> u8 {
  tail_start = file.size - file.tail.size
  if at >= tail_start { return file.tail.get(at - tail_start) else 0 }
  block = file.blocks.get(at / block_size) else return 0
  unsaved = @unsaved.get(block) else return disk.byte_at(block, at % block_size)
  unsaved.version.bytes().get(at % block_size) else 0
}

// The bytes are those of the file, from this offset on.
pub spec fn Cache.shows(self, disk: Disk, file: Contents, from: Int, bytes: [u8]) -> Bool {
  every i, byte in bytes { byte == @byte_at(disk, file, from + i) }
}

fn Cache.bytes(self, disk: Disk, block: Block) -> [u8] {
  if @unsaved.get(block) is some(unsaved) { unsaved.version.bytes() } else { disk.bytes(block) }
}

// Reads part of one block of a file that has no pending write. The bytes are asked for first, so
// that they're on their way while the list is made.
pub inline fn read_saved(disk: Disk, file: Contents, from: Size, to: Size) -> List<u8>? {
  claim if result is some(bytes) {
    bytes.size == to - from and every i, byte in bytes {
      byte == disk.byte_at(file.blocks[(from + i) / block_size], (from + i) % block_size)
    }
  }

  if from == to or to > file.size - file.tail.size { return none }
  start = from % block_size
  part = try disk.bytes(file.blocks[from / block_size]).slice(start, start + to - from)
  prefetch(part)
  copy part
}

pub fn Cache.read(self, disk: Disk, file: Contents, from: Size, to: Size) -> List<u8> {
  claim result.size == to - from and @shows(disk, file, from, result)

  var out = List<u8>()
  out.reserve_exact(to - from)
  @read_each(disk, file, from, to, (part, zeros) => {
    invariant @shows(disk, file, from, out)

    out.extend(part)
    out.grow_by(zeros, 0)
  })

  out
}

// Visits a range of a file in order, as pieces that are each followed by some zeros.
inline fn Cache.read_each(
  self,
  disk: Disk,
  file: Contents,
  from: Size,
  to: Size,
  visit: fn([u8], Size),
) {
  require from <= to <= file.size

  tail_start = file.size - file.tail.size
  stored_end = min(to, tail_start)
  var done: Size = 0
  while from + done < stored_end {
    at = from + done
    bytes = @bytes(disk, file.blocks[at / block_size])
    start = at % block_size
    end = min(start + stored_end - at, block_size)
    part = bytes[min(start, bytes.size)..min(end, bytes.size)]
    prefetch(part)
    visit(part, end - start - part.size)
    done += end - start
  }

  at = from + done
  if at < to { visit(file.tail[at - tail_start..to - tail_start], 0) }
}

// A write, and the file as it was before. Its pages count from the first that it touches.
spec data Change { cache: Cache, disk: Disk, file: Contents, offset: Int, bytes: List<u8> }

spec fn Change.first(self) -> Int { min(@offset, @file.size) / block_size }
spec fn Change.end(self) -> Int { @offset + @bytes.size }

spec fn Change.size_of(self, page: Int) -> Int {
  min(max(@file.size, @end()) - (@first() + page) * block_size, block_size)
}

spec fn Change.is_whole(self, page: Int) -> Bool { @size_of(page) == block_size }

// The page has the bytes that were written, and around those, what the file had.
spec fn Change.leaves(self, page: Int, found: [u8]) -> Bool {
  found.size == @size_of(page) and every i, byte in found {
    at = (@first() + page) * block_size + i
    byte
      == if @offset <= at < @end() {
        @bytes[at - @offset]
      } else {
        @cache.byte_at(@disk, @file, at)
      }
  }
}

// There's a block for each page, and no two pages share one, before the write or after it.
spec fn Change.fits(self, blocks: [Block]) -> Bool {
  @first() + blocks.size == @end().ceil_div(block_size) and every later in 0..blocks.size {
    every page in 0..later {
      blocks[page] != blocks[later]
        and if @file.blocks.get(@first() + later) is some(replaced) {
          blocks[page] != replaced and @file.blocks.get(@first() + page) != replaced
        }
    }
  }
}

spec fn Cache.has_page(self, block: Block, op: OpId, change: Change, page: Int) -> Bool {
  @unsaved.get(block) is some(unsaved)
    and unsaved.op == op
    and change.leaves(page, unsaved.version.bytes())
}

// Keeps what a write leaves in each page that it touches, given a block for each, and returns the
// bytes of a partial last one. If the write starts past the file's end, it also touches the gap,
// which gets zeros.
pub fn Cache.write(
  edit self,
  op: OpId,
  disk: Disk,
  file: Contents,
  offset: Size,
  bytes: [u8],
  blocks: [Block],
  edit patches: List<u8>,
) -> List<u8> {
  spec change = Change { cache: old self, disk, file, offset, bytes }
  claim if change.fits(blocks) {
    every i, block in blocks {
      if change.is_whole(i) { @has_page(block, op, change, i) } else { change.leaves(i, result) }
    }
  }

  end = offset + bytes.size
  first = min(offset, file.size) / block_size
  if file.size % block_size == 0 and offset == file.size and bytes.size < block_size {
    return bytes  // They start a new page, and don't fill it.
  }

  var page = [u8(0); block_size]
  for i, block in blocks {
    invariant if change.fits(blocks) {
      every done in 0..i {
        change.is_whole(done) and @has_page(blocks[done], op, change, done)
      }
    }

    invariant if change.fits(blocks) {
      every later in first + i..min(first + blocks.size, file.blocks.size) {
        identical(@unsaved.get(file.blocks[later]), (old @unsaved).get(file.blocks[later]))
      }
    }

    from = (first + i) * block_size
    to = min(from + block_size, max(file.size, end))
    if file.size <= from and from + block_size <= offset {
      @unsaved.put(block, Unsaved { op, version: :written(disk.zeros) })
      continue
    }

    (low, high) = (max(from, offset), min(to, end))
    is_moved = from < file.size and file.blocks[first + i] != block
    base: Block? = if is_moved { file.blocks[first + i] } else { none }
    if high - low == block_size {
      whole = bytes[low - offset..high - offset]
      if @patch(op, block, base, whole, edit patches) { continue }
      page.copy_from(whole)
    } else {
      @read_into(edit page[..to - from], disk, file, from)
      if low < high {
        page[low - from..high - from].copy_from(bytes[low - offset..high - offset])
      }

      if to - from < block_size { return page[..to - from] }
      if @patch(op, block, base, page, edit patches) { continue }
    }

    // One page of zeros is shared, so preallocating a file takes little memory.
    is_zeros = page.load_le64(0) == 0 and page == disk.zeros.value
    version: Version = :written(if is_zeros { disk.zeros } else { Frozen.of(page) })
    @unsaved.put(block, Unsaved { op, version })
  }

  []
}

// What lies past the file's end is read as zeros.
fn Cache.read_into(self, edit out: [u8], disk: Disk, file: Contents, from: Size) {
  claim @shows(disk, file, from, out)

  var filled: Size = 0
  @read_each(disk, file, min(from, file.size), min(from + out.size, file.size), (part, zeros) => {
    invariant filled <= out.size and @shows(disk, file, from, out[..filled])

    out[filled..][..part.size].copy_from(part)
    out[filled + part.size..][..zeros].fill(0)
    filled += part.size + zeros
  })

  out[filled..].fill(0)
}

// If the replaced page is unsaved and much like the new one, changes it and moves it to the block.
inline fn Cache.patch(
  edit self,
  op: OpId,
  block: Block,
  replaced: Block?,
  page: [u8],
  edit patches: List<u8>,
) -> Bool {
  claim if result {
    replaced is some(base)
      and (old @unsaved).get(base) is some(before)
      and (old patches).is_prefix_of(patches)
      and is_patch(patches[old patches.size..], block, base, before.version.bytes(), page)
  } else {
    identical(self, old self) and patches == old patches
  }

  claim if result { @holds(block, op, page) }
  claim every other: Block {
    other == block or other == replaced or identical(@unsaved.get(other), (old @unsaved).get(other))
  }

  base = replaced else return false
  start = patches.size
  before = @unsaved.get(base) else return false
  if not patch.put(edit patches, block, base, before.version.bytes(), page) { return false }
  version = @take_replaced(base) else panic("it was just found")
  @unsaved.put(block, Unsaved { op, version: version.patched_by(Patch.read(patches[start..]).0) })
  true
}
