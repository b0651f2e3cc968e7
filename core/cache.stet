// The pages that pending writes have made, and reading a file through them.
import ./block_map { BlockMap }
import ./contents { Contents }
import ./disk { Block, Disk, Page, block_size, copy_part, page_of, prefetch }
import ./graph { OpId }
import ./patch { Patch }

// What a pending write keeps of a page that it made. A later sync may need any version of a page,
// so one that replaces another unsaved page is kept as a patch on what that one's block gets.
pub type Draft = whole(Page) | patched(Box<Revision>)
pub data Revision { base: Block, patch: Patch }

data Unsaved { op: OpId, page: Page }

pub type Cache { unsaved: BlockMap<Unsaved> = BlockMap.new() }

pub fn Cache.new() -> Cache { Cache {} }
pub fn Cache.page_count(self) -> Size { @unsaved.size }

// Returns whether the block had a page here.
pub fn Cache.drop_freed(edit self, block: Block) -> Bool { @unsaved.remove(block) is not none }

// The block may have been freed and reused since, and then its new page has to stay.
pub fn Cache.drop_saved(edit self, op: OpId, block: Block) {
  if @unsaved.get(block)?.op == op { @unsaved.remove(block) }
}

fn Cache.bytes(self, disk: Disk, block: Block) -> [u8] {
  if @unsaved.get(block) is some(unsaved) { unsaved.page.value } else { disk.bytes(block) }
}

pub fn Cache.read(self, disk: Disk, file: Contents, from: Size, to: Size) -> List<u8> {
  var out = List<u8>()
  out.reserve_exact(to - from)
  @read_into(edit out, disk, file, from, to)
  out
}

// `out` starts empty.
fn Cache.read_into(self, edit out: List<u8>, disk: Disk, file: Contents, from: Size, to: Size) {
  require from <= to <= file.size

  tail_start = file.size - file.tail.size
  stored_end = min(to, tail_start)
  var at = from
  while at < stored_end {
    bytes = @bytes(disk, file.blocks[at / block_size])
    start = at % block_size
    end = min(start + stored_end - at, block_size)
    if end <= bytes.size { prefetch(bytes[start..end]) }
    copy_part(bytes, start, end, edit out)
    at = from + out.size
  }

  if at < to { out.extend(file.tail[at - tail_start..to - tail_start]) }
}

// Makes what a write leaves in each page that it touches, given a block for each. It keeps and
// returns the whole ones, and then returns the bytes of a partial last one. If the write starts
// past the file's end, it also touches the gap, which gets zeros.
pub fn Cache.write(
  edit self,
  op: OpId,
  disk: Disk,
  file: Contents,
  offset: Size,
  bytes: [u8],
  blocks: [Block],
) -> (List<Draft>, List<u8>) {
  end = offset + bytes.size
  first = min(offset, file.size) / block_size
  var drafts = List<Draft>(), rest = List<u8>()
  drafts.reserve_exact(min(blocks.size, max(file.size, end) / block_size - first))
  for i, block in blocks {
    from = (first + i) * block_size
    to = min(from + block_size, max(file.size, end))
    base: Block? = if to <= file.size { file.blocks[first + i] } else { none }
    if offset <= from and from + block_size <= end {
      page = bytes[from - offset..to - offset]
      drafts.push(@revise(op, base, block, page) else @keep(op, block, copy_of(page, disk)))
      continue
    }

    if file.size <= from and from + block_size <= offset {
      drafts.push(@keep(op, block, disk.zeros))
      continue
    }

    var page = List<u8>()
    page.reserve_exact(to - from)
    @read_into(edit page, disk, file, min(from, file.size), min(to, file.size))
    page.grow_to(to - from, 0)
    (low, high) = (max(from, offset), min(to, end))
    if low < high {
      page[low - from..high - from].copy_from(bytes[low - offset..high - offset])
    }

    if page.size < block_size {
      rest = page
    } else {
      drafts.push(@revise(op, base, block, page) else @keep(op, block, page_of(page)))
    }
  }

  (drafts, rest)
}

// One page of zeros is shared, so preallocating a file takes little memory.
fn copy_of(page: [u8], disk: Disk) -> Page {
  if page.load_le64(0) == 0 and page == disk.zeros.value[..] { disk.zeros } else { page_of(page) }
}

fn Cache.keep(edit self, op: OpId, block: Block, take page: Page) -> Draft {
  @unsaved.put(block, Unsaved { op, page })
  :whole(page)
}

// If the page that's being replaced is unsaved, and little of it changes, moves it to the new block
// and changes it there.
fn Cache.revise(edit self, op: OpId, replaced: Block?, block: Block, after: [u8]) -> Draft? {
  base = try replaced
  changes = try patch.between((try @unsaved.get(base)).page.value, after)
  var page = (try @unsaved.remove(base)).page
  page.edit_value(bytes => patch.apply(changes, edit bytes))
  @unsaved.put(block, Unsaved { op, page })
  :patched(Box.of(Revision { base, patch: changes }))
}
