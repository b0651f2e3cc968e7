// How many bytes a record takes to list some blocks, found without going through them all.
import ./records { next_number, number_size }

// A long record is marked at every so many extents, so that any part of it is quick to measure.
pub const extents_per_mark = 16

// Pages that are in adjacent blocks.
data Extent { block: Size = 0, length: Size = 0 }

fn Extent.bytes(self) -> Size { number_size(@length) + number_size(@block) }

pub type BlockListSize {
  pub readonly pages: Size = 0,
  pub readonly bytes: Size = 0,
  first: Extent = Extent {},
  last: Extent = Extent {},
}

pub fn BlockListSize.new() -> BlockListSize { BlockListSize {} }

// These blocks and then those. The extents where they meet may become one.
pub inline fn BlockListSize.then(self, next: BlockListSize) -> BlockListSize {
  if @pages == 0 { return next }
  if next.pages == 0 { return self }
  (pages, bytes) = (@pages + next.pages, @bytes + next.bytes)
  if @last.block + @last.length != next.first.block {
    return BlockListSize { pages, bytes, first: @first, last: next.last }
  }

  joined = Extent { block: @last.block, length: @last.length + next.first.length }
  BlockListSize {
    pages,
    bytes: bytes + joined.bytes() - @last.bytes() - next.first.bytes(),
    first: if @last.length == @pages { joined } else { @first },
    last: if next.first.length == next.pages { joined } else { next.last },
  }
}

// Measures the first pages of a write's record, given its marks.
pub fn BlockListSize.of(record: [u8], pages: Size, marks: [BlockListSize]) -> BlockListSize {
  var measured = marks.get(marks.partition_point(mark => mark.pages <= pages) - 1)
    else BlockListSize {}
  extents = record[records.head_of(record).2..]
  while measured.pages < pages {
    measured = measured.then(read_extent(extents[measured.bytes..], most: pages - measured.pages))
  }

  measured
}

pub fn marks_of(record: [u8]) -> List<BlockListSize> {
  var marks = List<BlockListSize>(), measured = BlockListSize {}
  extents = record[records.head_of(record).2..]
  loop {
    for _ in 0..extents_per_mark {
      if extents[measured.bytes] == 0 { return marks }
      measured = measured.then(read_extent(extents[measured.bytes..], most: Size.largest()))
    }

    marks.push(measured)
  }
}

inline fn read_extent(bytes: [u8], most: Size) -> BlockListSize {
  var at = 0
  length = min(next_number(bytes, edit at), most)
  extent = Extent { block: next_number(bytes, edit at), length }
  BlockListSize { pages: length, bytes: extent.bytes(), first: extent, last: extent }
}
