import ./samples { encode }

const block_count = u32.max_value()

// A record that owns its parts, so that it can be generated and kept.
type Sample =
  | create(Size, Size, Text, Kind)
  | move(Size, Size, Text)
  | remove(Size)
  | write(Size, Size, Size, List<Block>, List<u8>)

fn Sample.record(self) -> Record {
  match self {
    :create(node, folder, name, kind) => Record {
      node,
      change: :create(Link { folder, name }, kind),
    }
    :move(node, folder, name) => Record { node, change: :move(Link { folder, name }) }
    :remove(node) => Record { node, change: :remove }
    :write(node, size, first, blocks, tail) => Record {
      node,
      change: :write(Write { size, first, blocks, tail }),
    }
  }
}

fn owned(record: Record) -> Sample {
  match record.change {
    :create(link, kind) => :create(record.node, link.folder, link.name, kind)
    :move(link) => :move(record.node, link.folder, link.name)
    :remove => :remove(record.node)
    :write(write) => :write(record.node, write.size, write.first, write.blocks, write.tail)
  }
}

fn decode(bytes: [u8], blocks: u32) -> List<Sample> {
  var found = List<Sample>()
  read_each(bytes, blocks, record => found.push(owned(record)))
  found
}

fn is_on_disk(record: Sample) -> Bool {
  not (record is :write(_, _, _, blocks, _) and blocks.has(block_count))
}

test "records read back, unless they name a block past the disk's end" (records: List<Sample>) {
  bytes = encode(records.map(it => it.record()))
  if records.all(is_on_disk) {
    expect decode(bytes, block_count) == records
  } else {
    expect decode(bytes, block_count) fails :damaged
  }
}

test "a write of 4 MB in two runs has a record of 17 bytes" {
  blocks = List.filled_by(1000, i => u32(if i < 500 { 200 + i } else { 900 + i }))
  record = Record { node: 1, change: :write(Write { size: 4_096_000, first: 0, blocks }) }
  expect encode([record]).size == 17
  expect decode(encode([record]), 1900) == [owned(record)]
  expect decode(encode([record]), 1899) fails :damaged
}

test "bytes that are cut short, or have an unknown tag, are damage" {
  bytes = encode([Record { node: 300, change: :move(Link { folder: 2, name: "log" }) }])
  expect bytes == [2, 172, 2, 2, 3, 'l', 'o', 'g']
  expect decode(bytes[..each(1..8)], 100) fails :damaged
  expect decode([5, 1], 100) fails :damaged
}
