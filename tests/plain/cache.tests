// The pages that pending writes have made, and reading a file through them.
import ./contents { Contents }
import ./disk { Block, Disk, Page, block_size, blocks_for, page_of }
import ./graph { OpId }

data Unsaved { op: OpId, page: Page }

pub type Cache { unsaved: Map<Block, Unsaved> = Map() }

pub fn Cache.new() -> Cache { Cache {} }
pub fn Cache.page_count(self) -> Size { @unsaved.size }

pub fn Cache.put(edit self, op: OpId, block: Block, take page: Page) {
  @unsaved[block] = Unsaved { op, page }
}

pub fn Cache.drop_freed(edit self, block: Block) { @unsaved.swap_remove(block) }

// The block may have been freed and reused since, and then its new page has to stay.
pub fn Cache.drop_saved(edit self, op: OpId, block: Block) {
  if @unsaved.get(block)?.op == op { @unsaved.swap_remove(block) }
}

pub fn Cache.move_page(edit self, from: Block, to: Block) {
  if @unsaved.swap_remove(from) is some(page) { @unsaved[to] = page }
}

pub fn Cache.read(self, disk: Disk, file: Contents, from: Size, to: Size) -> List<u8> {
  require from <= to <= file.size

  tail_start = file.size - file.tail.size
  stored_end = min(to, tail_start)
  var out = List<u8>(), at = from
  out.reserve(to - from)
  while at < stored_end {
    block = file.blocks[at / block_size]
    page = @unsaved.get(block)?.page else disk.read(block)
    out.extend(page.value[at % block_size..].first_items(stored_end - at))
    at = from + out.size
  }

  if at < to { out.extend(file.tail[at - tail_start..to - tail_start]) }
  out
}

// Returns what a write makes of each page that it touches: the whole ones, and then the bytes of a
// partial last one. If it starts past the file's end, it also touches the gap, which gets zeros.
pub fn Cache.pages_after(
  self,
  disk: Disk,
  file: Contents,
  offset: Size,
  bytes: [u8],
) -> (List<Page>, List<u8>) {
  end = offset + bytes.size
  var pages = List<Page>()
  for index in min(offset, file.size) / block_size..blocks_for(end) {
    from = index * block_size
    to = min(from + block_size, max(file.size, end))
    if offset <= from and from + block_size <= end {
      pages.push(page_of(bytes[from - offset..to - offset]))
      continue
    }

    if file.size <= from and from + block_size <= offset {
      pages.push(disk.blank)  // It's shared, so preallocating a file takes little memory.
      continue
    }

    var page = @read(disk, file, min(from, file.size), min(to, file.size))
    page.grow_to(to - from, 0)
    (low, high) = (max(from, offset), min(to, end))
    if low < high {
      page[low - from..high - from].copy_from(bytes[low - offset..high - offset])
    }

    if page.size < block_size { return (pages, page) }
    pages.push(page_of(page))
  }

  (pages, [])
}
