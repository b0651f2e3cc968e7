// A map whose keys are blocks. Neighbors are kept together in chunks, which a copy shares until it
// changes them.

// A block is a place on the disk.
pub type Block = u32

// Blocks that have to be given up, and the one that takes the place of each.
pub type Moves = Map<Block, Block>

pub fn moved(block: Block, moves: Moves) -> Block { moves.get(block) else block }

const chunk_size = 256

// Without the Box, each edit would move the whole array out of the Frozen and back.
type Chunk<T: Copy + Owned> = Frozen<Box<[T?; chunk_size]>>

pub type BlockMap<T: Copy + Owned> {
  chunks: Map<u32, Chunk<T>> = Map(),
  pub readonly size: Size = 0,
}

pub fn BlockMap.new() -> BlockMap<T> { BlockMap {} }

pub fn BlockMap.get(self, block: Block) -> read T? {
  (try @chunks.get(block / chunk_size))[block % chunk_size]
}

// Returns what was there.
pub fn BlockMap.put(edit self, block: Block, take item: T) -> ignorable T? {
  claim identical(result, (old self).get(block)) and identical(@get(block), some(old item))
  claim every other: Block {
    other == block or identical(@get(other), (old self).get(other))
  }

  var found: T? = item
  @edit_slot(block, (edit slot) => swap(edit slot, edit found))
  found
}

pub fn BlockMap.remove(edit self, block: Block) -> ignorable T? {
  claim identical(result, (old self).get(block)) and @get(block) is none
  claim every other: Block {
    other == block or identical(@get(other), (old self).get(other))
  }

  var found: T? = none
  if @get(block) is not none {
    @edit_slot(block, (edit slot) => swap(edit slot, edit found))
  }

  found
}

pub inline fn BlockMap.edit_slot(edit self, block: Block, change: nonblocking fn(edit T?)) {
  edit chunk = @chunks.get_or_insert_by(block / chunk_size, () => empty_chunk<T>())
  growth = chunk.edit_value(items => {
    edit slot = items[block % chunk_size]
    was_full = slot is not none
    change(edit slot)
    Int(slot is not none) - Int(was_full)
  })

  @size += growth
}

fn empty_chunk<T: Copy + Owned>() -> Chunk<T> { Frozen.of(Box.of([none; chunk_size])) }
