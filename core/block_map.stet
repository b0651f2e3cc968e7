// A map whose keys are blocks. Neighbors are kept together in chunks, which a copy shares until it
// changes them.

// A block is a place on the disk.
pub type Block = u32

const chunk_size = 256

pub type BlockMap<T: Copy + Owned> {
  chunks: Map<u32, Frozen<[T?; chunk_size]>> = Map(),
  pub readonly size: Size = 0,
}

pub fn BlockMap.new() -> BlockMap<T> { BlockMap {} }

pub fn BlockMap.get(self, block: Block) -> read T? {
  (try @chunks.get(block / chunk_size)).value[block % chunk_size]
}

// Returns what was there.
pub fn BlockMap.put(edit self, block: Block, take item: T) -> ignorable T? {
  edit chunk = @chunks.get_or_insert_by(block / chunk_size, () => empty_chunk<T>())
  var found: T? = item
  chunk.edit_value(items => swap(edit items[block % chunk_size], edit found))
  if found is none { @size += 1 }
  found
}

fn empty_chunk<T: Copy + Owned>() -> Frozen<[T?; chunk_size]> { Frozen.of([none; chunk_size]) }

pub fn BlockMap.remove(edit self, block: Block) -> ignorable T? {
  edit chunk = try @chunks.get(block / chunk_size)
  found = chunk.edit_value(items => items[block % chunk_size].take())
  if found is not none { @size -= 1 }
  found
}
