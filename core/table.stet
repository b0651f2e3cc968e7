// A whole tree as bytes. Each node has an entry, which comes after its folder's:
//
//   1 byte         1 for a file, or 0 for a folder
//   8 bytes each   its id, its folder's id, its size, and the size of its name
//   the name
//   4 bytes each   its blocks
//
// The widths are fixed so that each sync can tell what a table would cost without making one.
import bitset { BitSet }
import crc
import cursor { Cursor }
import ./contents { Contents }
import ./disk { Page, block_size, blocks_for, page_of }
import ./loader { Loader }
import ./problem { Problem }
import ./records { Link }
import ./tree { Body, Index, NodeId, Totals, Tree, root }

pub const entry_size = 33
pub const block_number_size = 4

// The part of a table that isn't lists of blocks.
pub fn names_size(totals: Totals) -> Size { totals.nodes * entry_size + totals.name_bytes }

pub fn table_size(totals: Totals) -> Size { names_size(totals) + totals.blocks * block_number_size }

// A table's pages, and marks that let the next table share them up to the first entry that changes.
// One that was read from a disk has no marks.
pub data Table {
  pages: List<Page> = [],
  size: Size = 0,
  crc: u32 = 0,
  marks: List<Frozen<Mark>> = [],
}

// The entries that start in one page: where the first does, and the CRC of the pages before.
pub data Mark { start: Size = 0, crc: u32 = 0, ids: List<NodeId> = [] }

// Tails are left out, so they have to be written to their blocks.
pub fn Table.of(tree: Tree) -> Table {
  var out = Writer {}, done = BitSet.of([root]), lineage = List<Index>()
  for start, slot in tree.nodes {
    if slot is none { continue }
    var at: Index = start
    while done.add(at) {
      lineage.push(at)
      at = tree.node(at).folder
    }

    while lineage.pop() is some(next) {
      node = tree.node(next)
      out.put_node(
        node.id,
        Link { folder: tree.node(node.folder).id, name: tree.name(next) },
        node.body,
      )
    }
  }

  out.finish()
}

pub fn Table.bytes(self, from: Size, to: Size) -> List<u8> {
  var out = List<u8>()
  out.reserve(to - from)
  while from + out.size < to {
    at = from + out.size
    out.extend(@pages[at / block_size].value[at % block_size..].first_items(to - at))
  }

  out
}

// Returns a writer that has a first part of the table, which has none of these nodes' entries, and
// the bytes of the rest. The nodes are all in the table.
pub fn Table.reopen_before(self, ids: Set<NodeId>) -> (Writer, List<u8>) {
  var missing = ids.size
  for at, mark in reverse @marks {
    missing -= mark.ids.count(id => ids.has(id))
    if missing > 0 { continue }

    kept = mark.start / block_size
    table = Table {
      pages: @pages[..kept],
      size: kept * block_size,
      crc: mark.crc,
      marks: @marks[..at],
    }

    return (Writer { table, rest: @bytes(table.size, mark.start) }, @bytes(mark.start, @size))
  }

  (Writer {}, @bytes(0, @size))
}

// The table has the pages that are full. The mark is for the next one, whose bytes are in `rest`.
pub type Writer { table: Table = Table {}, rest: List<u8> = [], mark: Mark = Mark {} }

pub fn Writer.put_node(edit self, id: NodeId, link: Link, body: Body) {
  @begin_entry(id)
  var head = [u8(0); entry_size]
  head.store_le64(1, u64(id))
  head.store_le64(9, u64(link.folder))
  head.store_le64(25, u64(link.name.size))
  if body is :file(contents) {
    head[0] = 1
    head.store_le64(17, u64(contents.size))
  }

  @rest.extend(head)
  @rest.extend(link.name)
  if body is :file(contents) { @rest.put_le32s(contents.blocks, block => block) }
}

pub fn Writer.put_entry(edit self, entry: Entry) {
  @begin_entry(entry.id)
  @rest.extend(entry.bytes)
}

fn Writer.begin_entry(edit self, id: NodeId) {
  if @rest.size >= block_size { @add_pages(@rest.size - @rest.size % block_size) }
  if @mark.ids.is_empty() {
    (@mark.start, @mark.crc) = (@table.size + @rest.size, @table.crc)
  }

  @mark.ids.push(id)
}

fn Writer.add_pages(edit self, size: Size) {
  for piece in @rest[..size].chunks(block_size) { @table.pages.push(page_of(piece)) }
  @table.size += size
  @table.crc = crc.crc32c(@table.crc, @rest[..size])
  @rest.remove_range(0, size)
  if not @mark.ids.is_empty() { @table.marks.push(Frozen.of(copy @mark)) }
  @mark.ids.clear()
}

pub fn Writer.finish(take self) -> Table {
  @add_pages(@rest.size)
  @table
}

// An entry as it lies in a table. Its name hasn't been checked yet.
pub data Entry { bytes: [u8], id: NodeId, folder: NodeId, size: Size, name: [u8], blocks: [u8] }

pub fn Entry.read(edit input: Cursor) -> Entry fails Problem {
  all = input.rest
  if all.size < entry_size { fail :damaged }
  size = read_size(all, 17)
  name_end = entry_size + read_size(all, 25)
  bytes = input.bytes(name_end + blocks_for(size) * block_number_size) catch _ { fail :damaged }
  Entry {
    bytes,
    id: read_size(all, 1),
    folder: read_size(all, 9),
    size,
    name: bytes[entry_size..name_end],
    blocks: bytes[name_end..],
  }
}

fn read_size(bytes: [u8], at: Size) -> Size fails Problem {
  Size.of(bytes.load_le64(at)) else fail :damaged
}

pub fn Entry.link(self) -> Link fails Problem {
  Link { folder: @folder, name: @name.utf8() else fail :damaged }
}

// A folder comes without the names in it.
pub fn Entry.body(self) -> Body fails Problem {
  if @bytes[0] == 1 {
    return :file(Contents { size: @size, blocks: @blocks.load_le32s(block => block) })
  }

  if @size > 0 { fail :damaged }
  Body.empty(:folder)
}

pub fn decode(bytes: [u8]) -> Loader fails Problem {
  var input = cursor.new(bytes), loader = Loader.new()
  while not input.is_at_end() {
    entry = Entry.read(edit input)
    loader.add(entry.id, entry.link(), entry.body()) catch _ { fail :damaged }
  }

  loader
}
