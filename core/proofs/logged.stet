// What the bytes of records mean, for the claims about them. None of this runs.
import leb128
import ../contents { Write }
import ../disk { Block }
import ../records { Link, Record }
import ../tree { Kind }

pub spec data Logged { node: Int, change: LoggedChange }

pub spec type LoggedChange = create(Spot, Kind) | move(Spot) | remove | write(Placement)

pub spec data Spot { folder: Int, name: List<u8> }
pub spec data Placement { size: Int, first: Int, blocks: List<Int>, tail: List<u8> }

pub spec fn Logged.of(record: Record) -> Logged {
  change: LoggedChange = match record.change {
    :create(link, kind) => :create(Spot { folder: link.folder, name: link.name.bytes }, kind)
    :move(link) => :move(Spot { folder: link.folder, name: link.name.bytes })
    :remove => :remove
    :write(write) => :write(Placement.of(write))
  }

  Logged { node: record.node, change }
}

pub spec fn Placement.of(write: Write) -> Placement {
  Placement {
    size: write.size,
    first: write.first,
    blocks: numbers(write.blocks),
    tail: write.tail,
  }
}

pub spec fn numbers(blocks: [Block]) -> [Int] { blocks.map(block => Int(block)) }

pub spec fn records_in(bytes: [u8]) -> [Logged] {
  decreases bytes.size

  (record, rest) = first_record(bytes) else return []
  [record] + records_in(rest)
}

// Each of these returns what the bytes begin with, and the rest of them.

pub spec fn first_record(bytes: [u8]) -> (Logged, [u8])? {
  claim if result is some((_, rest)) { rest.size < bytes.size }

  tag = try bytes.first()
  (node, body) = try first_number(bytes[1..])
  if tag == 3 { return (Logged { node, change: :remove }, body) }
  if tag == 4 {
    (placement, rest) = try first_placement(body)
    return (Logged { node, change: :write(placement) }, rest)
  }

  (spot, rest) = try first_spot(body)
  match tag {
    0 => (Logged { node, change: :create(spot, :file) }, rest)
    1 => (Logged { node, change: :create(spot, :folder) }, rest)
    2 => (Logged { node, change: :move(spot) }, rest)
    else => none
  }
}

pub spec fn first_spot(bytes: [u8]) -> (Spot, [u8])? {
  claim if result is some((_, rest)) { rest.size < bytes.size }

  (folder, after_folder) = try first_number(bytes)
  (name, rest) = try first_bytes(after_folder)
  (Spot { folder, name }, rest)
}

pub spec fn first_placement(bytes: [u8]) -> (Placement, [u8])? {
  claim if result is some((_, rest)) { rest.size < bytes.size }

  (size, after_size) = try first_number(bytes)
  (first, after_first) = try first_number(after_size)
  (blocks, after_blocks) = try first_blocks([], after_first)
  (tail, rest) = try first_bytes(after_blocks)
  (Placement { size, first, blocks, tail }, rest)
}

pub spec fn first_blocks(earlier: [Int], bytes: [u8]) -> ([Int], [u8])? {
  claim if result is some((_, rest)) { rest.size < bytes.size }
  decreases bytes.size

  (length, after_length) = try first_number(bytes)
  if length == 0 { return (earlier, after_length) }
  (start, rest) = try first_number(after_length)
  first_blocks(earlier + range_list(start, start + length), rest)
}

pub spec fn first_bytes(bytes: [u8]) -> ([u8], [u8])? {
  claim if result is some((_, rest)) { rest.size < bytes.size }

  (size, rest) = try first_number(bytes)
  if size <= rest.size { (rest[..size], rest[size..]) } else { none }
}

pub spec fn first_number(bytes: [u8]) -> (Int, [u8])? {
  claim if result is some((number, rest)) { number >= 0 and rest.size < bytes.size }

  end = leb128.end(bytes, 0)
  if end > 0 { (Int(leb128.first(bytes)), bytes[end..]) } else { none }
}

pub spec fn encoded(record: Record) -> [u8] {
  (tag, body): (u8, [u8]) = match record.change {
    :create(link, kind) => (if kind is :file { 0 } else { 1 }, encoded_link(link))
    :move(link) => (2, encoded_link(link))
    :remove => (3, [])
    :write(write) => (4, encoded_write(write))
  }

  [tag] + leb128.encoding(record.node) + body
}

spec fn encoded_link(link: Link) -> [u8] { leb128.encoding(link.folder) + encoded_bytes(link.name) }
spec fn encoded_bytes(bytes: [u8]) -> [u8] { leb128.encoding(bytes.size) + bytes }

spec fn encoded_write(write: Write) -> [u8] {
  leb128.encoding(write.size)
    + leb128.encoding(write.first)
    + encoded_blocks(write.blocks)
    + encoded_bytes(write.tail)
}

pub spec fn encoded_blocks(blocks: [Block]) -> [u8] {
  decreases blocks.size

  if blocks.is_empty() { return [0] }
  size = run_size(blocks)
  leb128.encoding(size) + leb128.encoding(blocks[0]) + encoded_blocks(blocks[size..])
}

// How many of the first blocks are adjacent.
pub spec fn run_size(blocks: [Block]) -> Int {
  claim min(blocks.size, 1) <= result <= blocks.size
  claim every i in 0..result { blocks[i] == blocks[0] + i }
  claim result == blocks.size or blocks[result] != blocks[0] + result

  if blocks.size > 1 and blocks[1] == blocks[0] + 1 {
    1 + run_size(blocks[1..])
  } else {
    min(blocks.size, 1)
  }
}

// What's read is the record that was written, whatever follows it.
pub proof fn record_reads_back(record: Record, rest: [u8]) {
  claim first_record(encoded(record) + rest) == (Logged.of(record), rest)

  after_tag = (encoded(record) + rest)[1..]
  match record.change {
    :create(link, _) | :move(link) => {
      after_folder = encoded_bytes(link.name) + rest
      after_node = leb128.encoding(link.folder) + after_folder
      prove after_tag == leb128.encoding(record.node) + after_node
      number_reads_back(record.node, after_node)
      number_reads_back(link.folder, after_folder)
      bytes_read_back(link.name, rest)
    }
    :remove => {
      prove after_tag == leb128.encoding(record.node) + rest
      number_reads_back(record.node, rest)
    }
    :write(write) => {
      after_blocks = encoded_bytes(write.tail) + rest
      after_first = encoded_blocks(write.blocks) + after_blocks
      after_size = leb128.encoding(write.first) + after_first
      after_node = leb128.encoding(write.size) + after_size
      prove after_tag == leb128.encoding(record.node) + after_node
      number_reads_back(record.node, after_node)
      number_reads_back(write.size, after_size)
      number_reads_back(write.first, after_first)
      blocks_read_back([], write.blocks, after_blocks)
      bytes_read_back(write.tail, rest)
    }
  }
}

// Each part of a record reads back.

proof fn number_reads_back(number: Int, rest: [u8]) {
  require 0 <= number < 1 << 64
  claim first_number(leb128.encoding(number) + rest) == (number, rest)
}

proof fn bytes_read_back(bytes: [u8], rest: [u8]) {
  require bytes.size < 1 << 64
  claim first_bytes(encoded_bytes(bytes) + rest) == (bytes, rest)
}

proof fn blocks_read_back(earlier: [Int], blocks: [Block], rest: [u8]) {
  require blocks.size < 1 << 64
  claim first_blocks(earlier, encoded_blocks(blocks) + rest) == (earlier + numbers(blocks), rest)
  decreases blocks.size

  if blocks.is_empty() {
    number_reads_back(0, rest)
  } else {
    size = run_size(blocks)
    after_run = encoded_blocks(blocks[size..]) + rest
    number_reads_back(size, leb128.encoding(blocks[0]) + after_run)
    number_reads_back(blocks[0], after_run)
    run = range_list(blocks[0], blocks[0] + size)
    blocks_read_back(earlier + run, blocks[size..], rest)
  }
}
