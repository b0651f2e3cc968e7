// What a table's bytes mean, for the claims about tables. None of this runs.
import ../tree { Body }

// It's a file if it has blocks, even none.
pub spec data Row { id: Int, folder: Int, name: List<u8>, size: Int, blocks: List<u32>? }

pub spec fn Row.of(id: Int, folder: Int, name: [u8], body: Body) -> Row {
  match body {
    :file(contents) => Row { id, folder, name, size: contents.size, blocks: contents.blocks }
    :folder(_) => Row { id, folder, name, size: 0, blocks: none }
  }
}

// The size of the entry that the bytes begin with, if they have all of it.
pub spec fn first_size(bytes: [u8]) -> Int? {
  claim if result is some(size) { 33 <= size <= bytes.size }

  if bytes.size < 33 { return none }
  size = 33 + bytes.load_le64(25) + Int(bytes.load_le64(17)).ceil_div(4096) * 4
  if size <= bytes.size { size } else { none }
}

pub spec fn is_entry(bytes: [u8]) -> Bool { first_size(bytes) == bytes.size }

pub spec fn row_of(entry: [u8]) -> Row {
  require is_entry(entry)

  name_end = 33 + entry.load_le64(25)
  blocks = range_list(0, (entry.size - name_end) / 4).map(i => entry.load_le32(name_end + 4 * i))
  Row {
    id: entry.load_le64(1),
    folder: entry.load_le64(9),
    name: entry[33..name_end],
    size: entry.load_le64(17),
    blocks: if entry[0] == 1 { blocks } else { none },
  }
}

// The bytes are entries, with none left over.
pub spec fn is_whole(bytes: [u8]) -> Bool {
  size = first_size(bytes) else return bytes.is_empty()
  is_whole(bytes[size..])
}

pub spec fn rows_in(bytes: [u8]) -> [Row] {
  size = first_size(bytes) else return []
  [row_of(bytes[..size])] + rows_in(bytes[size..])
}

pub proof fn rows_join(first: [u8], second: [u8]) {
  require is_whole(first)
  claim is_whole(first + second) == is_whole(second)
  claim rows_in(first + second) == rows_in(first) + rows_in(second)

  if first_size(first) is some(size) { rows_join(first[size..], second) }
}
