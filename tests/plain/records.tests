// How records are written as bytes. Numbers are LEB128, and names and tails follow their sizes.
//
//   record   a tag byte, the node's id, and then a place, a write or nothing
//   place    the folder's id, the name
//   write    the size, the first page, the blocks, the tail
//   blocks   a length and a first block for each run of adjacent blocks, and then 0
import cursor { Cursor }
import leb128
import ./contents { Write }
import ./disk { Block }
import ./problem { Problem }
import ./tree { Change, Place, Record }

// A tag's byte is its position here.
type Tag = create_file | create_folder | move | remove | write

table tag_of(change: Change) -> Tag {
  :create(_, :file)   => :create_file
  :create(_, :folder) => :create_folder
  :move(_)            => :move
  :remove             => :remove
  :write(_)           => :write
}

pub fn encode(records: [Record]) -> List<u8> {
  var out = List<u8>()
  for record in records {
    out.push(u8(Int(tag_of(record.change))))
    leb128.put(edit out, u64(record.node))
    match record.change {
      :create(place, _) | :move(place) => {
        leb128.put(edit out, u64(place.folder))
        cursor.put_length_prefixed(edit out, place.name)
      }
      :remove => {}
      :write(write) => {
        leb128.put(edit out, u64(write.size))
        leb128.put(edit out, u64(write.first))
        put_blocks(edit out, write.blocks)
        cursor.put_length_prefixed(edit out, write.tail)
      }
    }
  }

  out
}

fn put_blocks(edit out: List<u8>, blocks: [Block]) {
  var start = 0
  for end in 1..=blocks.size {
    if end < blocks.size and blocks[end] == Int(blocks[end - 1]) + 1 { continue }
    leb128.put(edit out, u64(end - start))
    leb128.put(edit out, blocks[start])
    start = end
  }

  out.push(0)
}

// The disk's block count keeps a few bad bytes from asking for a huge list of blocks.
pub fn decode(bytes: [u8], block_count: u32) -> List<Record> fails Problem {
  var input = cursor.new(bytes), records = List<Record>()
  while not input.is_at_end() {
    records.push(read_record(edit input, block_count) catch _ { fail :damaged })
  }

  records
}

fn read_record(edit input: Cursor, block_count: u32) -> Record {
  tag = Tag.all.get(input.u8()) else fail Problem.damaged
  node = input.varint_size()
  change: Change = match tag {
    :create_file => :create(read_place(edit input), :file)
    :create_folder => :create(read_place(edit input), :folder)
    :move => :move(read_place(edit input))
    :remove => :remove
    :write => :write(read_write(edit input, block_count))
  }

  Record { node, change }
}

fn read_place(edit input: Cursor) -> Place {
  folder = input.varint_size()
  name = input.length_prefixed().utf8() else fail Problem.damaged
  Place { folder, name }
}

fn read_write(edit input: Cursor, block_count: u32) -> Write {
  size = input.varint_size()
  first = input.varint_size()
  var blocks = List<Block>()
  loop {
    length = input.varint_size()
    if length == 0 { break }
    start = input.varint_size()
    if max(start, blocks.size) + length > block_count { fail Problem.damaged }
    for block in start..start + length { blocks.push(u32(block)) }
  }

  Write { size, first, blocks, tail: input.length_prefixed() }
}
