// Records, and their bytes. Numbers are LEB128, and names and tails follow their sizes.
//
//   record   a tag byte, the node's id, and then a link, a write or nothing
//   link     the folder's id, the name
//   write    the size, the first page, the blocks, the tail
//   blocks   a length and a first block for each run of adjacent blocks, and then 0
import cursor { Cursor }
import leb128
import ./contents { Write }
import ./disk { Block }
import ./problem { Problem }
import ./tree { Kind, NodeId }

// Records name files by id and not by path, so a write doesn't depend on the renames before it.
pub data Link { folder: NodeId, name: Str }
pub type Change = create(Link, Kind) | move(Link) | remove | write(Write)
pub data Record { node: NodeId, change: Change }

// A tag's byte is its position here.
type Tag = create_file | create_folder | move | remove | write

table tag_of(change: Change) -> Tag {
  :create(_, :file)   => :create_file
  :create(_, :folder) => :create_folder
  :move(_)            => :move
  :remove             => :remove
  :write(_)           => :write
}

pub fn put(edit out: List<u8>, record: Record) {
  out.push(u8(Int(tag_of(record.change))))
  leb128.put(edit out, u64(record.node))
  match record.change {
    :create(link, _) | :move(link) => {
      leb128.put(edit out, u64(link.folder))
      cursor.put_length_prefixed(edit out, link.name)
    }
    :remove => {}
    :write(write) => {
      leb128.put(edit out, u64(write.size))
      leb128.put(edit out, u64(write.first))
      put_blocks(edit out, write.blocks)
      cursor.put_length_prefixed(edit out, write.tail)
    }
  }
}

fn put_blocks(edit out: List<u8>, blocks: [Block]) {
  var start = 0
  for end in 1..=blocks.size {
    if end < blocks.size and blocks[end] == Int(blocks[end - 1]) + 1 { continue }
    leb128.put(edit out, u64(end - start))
    leb128.put(edit out, blocks[start])
    start = end
  }

  out.push(0)
}

// The disk's block count keeps a few bad bytes from asking for a huge list of blocks.
pub fn read_each<E>(bytes: [u8], block_count: u32, visit: fn(Record) fails E) fails Problem | E {
  var input = cursor.new(bytes), blocks = List<Block>()
  while not input.is_at_end() {
    tag = Tag.all.get(input.u8() catch _ { fail Problem.damaged }) else fail Problem.damaged
    node = read_size(edit input)
    change: Change = match tag {
      :create_file => :create(read_link(edit input), :file)
      :create_folder => :create(read_link(edit input), :folder)
      :move => :move(read_link(edit input))
      :remove => :remove
      :write => {
        size = read_size(edit input)
        first = read_size(edit input)
        read_blocks(edit input, block_count, edit blocks)
        :write(Write { size, first, blocks, tail: read_bytes(edit input) })
      }
    }

    visit(Record { node, change })
  }
}

inline fn read_size(edit input: Cursor) -> Size fails Problem {
  input.varint_size() catch _ { fail :damaged }
}

inline fn read_bytes(edit input: Cursor) -> [u8] fails Problem {
  input.length_prefixed() catch _ { fail :damaged }
}

fn read_link(edit input: Cursor) -> Link fails Problem {
  folder = read_size(edit input)
  Link { folder, name: read_bytes(edit input).utf8() else fail :damaged }
}

inline fn read_blocks(edit input: Cursor, block_count: u32, edit blocks: List<Block>)
    fails Problem {
  blocks.clear()
  loop {
    length = read_size(edit input)
    if length == 0 { return }
    start = read_size(edit input)
    if max(start, blocks.size) + length > block_count { fail :damaged }
    for block in start..start + length { blocks.push(u32(block)) }
  }
}

// For records that this program wrote, or has already accepted.
pub fn read_own(bytes: [u8], visit: fn(Record)) {
  read_each(bytes, u32.max_value(), visit) catch _ { panic("these records are sound") }
}

// The id of the node that a record of this program's own is about.
pub fn node_of(record: [u8]) -> NodeId {
  var at = 1
  NodeId.of(leb128.read(record, edit at) else panic("the record is sound"))
    else panic("so is its id")
}
