// Records, and their bytes. Numbers are LEB128, and names and tails follow their sizes.
//
//   record   a tag byte, the node's id, and then a link, a write or nothing
//   link     the folder's id, the name
//   write    the size, the first page, the blocks, the tail
//   blocks   a length and a first block for each run of adjacent blocks, and then 0
import cursor { Cursor }
import leb128
import ./contents { Write }
import ./disk { Block }
import ./problem { Problem }
import ./proofs/logged {
  Logged, Spot, encoded, encoded_blocks, first_blocks, first_bytes, first_number, first_record,
  first_spot, numbers, run_size,
}
import ./tree { Kind, NodeId }

// Records name files by id and not by path, so a write doesn't depend on the renames before it.
pub data Link { folder: NodeId, name: Str }
pub type Change = create(Link, Kind) | move(Link) | remove | write(Write)
pub data Record { node: NodeId, change: Change }

// A tag's byte is its position here.
type Tag = create_file | create_folder | move | remove | write

table tag_of(change: Change) -> Tag {
  :create(_, :file)   => :create_file
  :create(_, :folder) => :create_folder
  :move(_)            => :move
  :remove             => :remove
  :write(_)           => :write
}

pub fn put(edit out: List<u8>, record: Record) {
  claim out == old out + encoded(record)

  out.push(u8(Int(tag_of(record.change))))
  leb128.put(edit out, u64(record.node))
  match record.change {
    :create(link, _) | :move(link) => {
      leb128.put(edit out, u64(link.folder))
      cursor.put_length_prefixed(edit out, link.name)
    }
    :remove => {}
    :write(write) => {
      leb128.put(edit out, u64(write.size))
      leb128.put(edit out, u64(write.first))
      put_blocks(edit out, write.blocks)
      cursor.put_length_prefixed(edit out, write.tail)
    }
  }
}

// Puts a write's record as far as the bytes of its tail, of which there will be this many.
pub fn put_until_tail(edit out: List<u8>, node: NodeId, write: Write, tail_size: Size) {
  put(edit out, Record { node, change: :write(Write { ..write, tail: [] }) })
  out.truncate(out.size - number_size(0))
  leb128.put(edit out, u64(tail_size))
}

pub fn number_size(number: Size) -> Size { max(number.bit_width(), 1).ceil_div(7) }

fn put_blocks(edit out: List<u8>, blocks: [Block]) {
  claim out == old out + encoded_blocks(blocks)

  var start = 0
  for end in 1..=blocks.size {
    invariant start < end and (start == blocks.size or run_size(blocks[start..]) >= end - start)
    invariant out + encoded_blocks(blocks[start..]) == old out + encoded_blocks(blocks)

    if end < blocks.size and blocks[end] == Int(blocks[end - 1]) + 1 { continue }
    leb128.put(edit out, u64(end - start))
    leb128.put(edit out, blocks[start])
    start = end
  }

  out.push(0)
}

pub fn read_each<E>(bytes: [u8], block_count: u32, visit: fn(Record) fails E) fails Problem | E {
  var input = cursor.new(bytes), blocks = List<Block>()
  while not input.is_at_end() { read_next(edit input, block_count, edit blocks, visit) }
}

// A write's blocks are kept in the list. The disk's block count keeps a few bad bytes from asking
// for a huge one.
inline fn read_next<E>(
  edit input: Cursor,
  block_count: u32,
  edit blocks: List<Block>,
  visit: fn(Record) fails E,
) fails Problem | E {
  claim if succeeds {
    first_record(old input.rest) is some((_, rest)) and rest == input.rest
  }

  tag = Tag.all.get(input.u8() catch _ { fail Problem.damaged }) else fail Problem.damaged
  node = read_size(edit input)
  change: Change = match tag {
    :create_file => :create(read_link(edit input), :file)
    :create_folder => :create(read_link(edit input), :folder)
    :move => :move(read_link(edit input))
    :remove => :remove
    :write => {
      size = read_size(edit input)
      first = read_size(edit input)
      read_blocks(edit input, block_count, edit blocks)
      :write(Write { size, first, blocks, tail: read_bytes(edit input) })
    }
  }

  // What's visited is the first record in the input.
  record = Record { node, change }
  prove first_record(old input.rest) == (Logged.of(record), input.rest)
  visit(record)
}

inline fn read_size(edit input: Cursor) -> Size fails Problem {
  claim if succeeds { first_number(old input.rest) == (Int(result), input.rest) }

  input.varint_size() catch _ { fail :damaged }
}

inline fn read_bytes(edit input: Cursor) -> [u8] fails Problem {
  claim if succeeds { first_bytes(old input.rest) == (result, input.rest) }

  input.length_prefixed() catch _ { fail :damaged }
}

fn read_link(edit input: Cursor) -> Link fails Problem {
  claim if succeeds {
    first_spot(old input.rest)
      == (Spot { folder: result.folder, name: result.name.bytes }, input.rest)
  }

  folder = read_size(edit input)
  Link { folder, name: read_bytes(edit input).utf8() else fail :damaged }
}

inline fn read_blocks(edit input: Cursor, block_count: u32, edit blocks: List<Block>)
    fails Problem {
  claim if succeeds {
    first_blocks([], old input.rest) == (numbers(blocks), input.rest)
  }

  blocks.clear()
  loop {
    invariant first_blocks([], old input.rest) == first_blocks(numbers(blocks), input.rest)

    length = read_size(edit input)
    if length == 0 { return }
    start = read_size(edit input)
    if max(start, blocks.size) + length > block_count { fail :damaged }
    spec earlier = numbers(blocks)
    for block in start..start + length {
      invariant numbers(blocks) == earlier + range_list(start, block)

      blocks.push(u32(block))
    }
  }
}

// For records that this program wrote, or has already accepted.
pub fn read_own(bytes: [u8], visit: fn(Record)) {
  read_each(bytes, u32.max_value(), visit) catch _ { panic("these records are sound") }
}

// Visits the write in the record of an append, a write or a resize.
pub fn with_write(record: [u8], visit: fn(Write)) {
  read_own(record, it => {
    :write(write) = it.change else panic("the record is a write's")
    visit(write)
  })
}

pub inline fn read_next_own(edit input: Cursor, edit blocks: List<Block>, visit: fn(Record)) {
  read_next(edit input, u32.max_value(), edit blocks, visit) catch _ {
    panic("this record is sound")
  }
}

// These read parts of a record of this program's own.

pub fn node_of(record: [u8]) -> NodeId {
  var at = 1
  next_number(record, edit at)
}

// A write's size and first page, and where its blocks begin in the record.
pub inline fn head_of(record: [u8]) -> (Size, Size, Size) {
  var at = 1
  _ = next_number(record, edit at)
  size = next_number(record, edit at)
  first = next_number(record, edit at)
  (size, first, at)
}

pub inline fn next_number(bytes: [u8], edit at: Int) -> Size {
  Size.of(leb128.read(bytes, edit at) else panic("the record is sound"))
    else panic("so are its numbers")
}

pub fn is_write(record: [u8]) -> Bool { record[0] == Int(Tag.write) }
