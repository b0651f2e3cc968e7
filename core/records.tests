const block_count = u32.max_value()

fn is_on_disk(record: Record) -> Bool {
  not (record.change is :write(write) and write.blocks.has(block_count))
}

test "records read back, unless they name a block past the disk's end" (records: List<Record>) {
  if records.all(is_on_disk) {
    expect decode(encode(records), block_count) == records
  } else {
    expect decode(encode(records), block_count) fails :damaged
  }
}

test "a write of 4 MB in two runs has a record of 17 bytes" {
  blocks = List.filled_by(1000, i => u32(if i < 500 { 200 + i } else { 900 + i }))
  record = Record { node: 1, change: :write(Write { size: 4_096_000, first: 0, blocks }) }
  expect encode([record]).size == 17
  expect decode(encode([record]), 1900) == [record]
  expect decode(encode([record]), 1899) fails :damaged
}

test "bytes that are cut short, or have an unknown tag, are damage" {
  bytes = encode([Record { node: 300, change: :move(Place { folder: 2, name: "log" }) }])
  expect bytes == [2, 172, 2, 2, 3, 'l', 'o', 'g']
  expect decode(bytes[..each(1..8)], 100) fails :damaged
  expect decode([5, 1], 100) fails :damaged
}
