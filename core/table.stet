// A whole tree as bytes. Each node has an entry, which comes after its folder's:
//
//   1 byte         1 for a file, or 0 for a folder
//   8 bytes each   its id, its folder's id, its size, and the size of its name
//   the name
//   4 bytes each   its blocks
//
// The widths are fixed so that each sync can tell what a table would cost without making one.
part proofs/table

import bitset { BitSet }
import crc
import cursor { Cursor }
import ./contents { Contents }
import ./disk { Page, block_size, blocks_for, page_of }
import ./loader { Loader }
import ./problem { Problem }
import ./proofs/rows { Row, first_size, is_entry, is_whole, row_of, rows_in, rows_join }
import ./records { Link }
import ./tree { Body, Index, NodeId, Totals, Tree, root }

pub const entry_size = 33
pub const block_number_size = 4

// The part of a table that isn't lists of blocks.
pub fn names_size(totals: Totals) -> Size { totals.nodes * entry_size + totals.name_bytes }

pub fn table_size(totals: Totals) -> Size { names_size(totals) + totals.blocks * block_number_size }

// A table's pages, and marks that let the next table share them up to the first entry that changes.
// One that was read from a disk has no marks.
pub data Table {
  pages: List<Page> = [],
  size: Size = 0,
  crc: u32 = 0,
  marks: List<Frozen<Mark>> = [],
}

// The entries that start in one page: where the first does, and the CRC of the pages before.
pub data Mark { start: Size = 0, crc: u32 = 0, ids: List<NodeId> = [] }

pub spec fn Table.content(self) -> [u8] {
  claim result.size == @size

  range_list(0, @size).map(at => @pages.get(at / block_size)?.value[at % block_size] else 0)
}

pub spec fn Table.rows(self) -> [Row] { rows_in(@content()) }

// Its bytes are whole entries, and any marks say truly where they are.
pub spec fn Table.is_sound(self) -> Bool {
  is_whole(@content()) and (@marks.is_empty() or are_marks_of(@marks, @content()))
}

spec fn are_marks_of(marks: [Frozen<Mark>], bytes: [u8]) -> Bool {
  last = marks.last() else return bytes.is_empty()
  is_last_mark(last.value, bytes) and are_marks_of(marks[..marks.size - 1], bytes[..last.start])
}

spec fn is_last_mark(mark: Mark, bytes: [u8]) -> Bool {
  mark.start <= bytes.size
    and is_whole(bytes[..mark.start])
    and is_whole(bytes[mark.start..])
    and rows_in(bytes[mark.start..]).map(row => row.id) == mark.ids.map(id => Int(id))
}

// Tails are left out, so they have to be written to their blocks.
pub fn Table.of(tree: Tree) -> Table {
  claim result.is_sound()

  var out = Writer {}, done = BitSet.of([root]), lineage = List<Index>()
  for start, slot in tree.nodes {
    if slot is none { continue }
    var at: Index = start
    while done.add(at) {
      lineage.push(at)
      at = tree.node(at).folder
    }

    while lineage.pop() is some(next) {
      node = tree.node(next)
      out.put_node(
        node.id,
        Link { folder: tree.node(node.folder).id, name: tree.name(next) },
        node.body,
      )
    }
  }

  out.finish()
}

pub fn Table.bytes(self, from: Size, to: Size) -> List<u8> {
  claim if from <= to <= @size { result == @content()[from..to] }

  var out = List<u8>()
  out.reserve(to - from)
  while from + out.size < to {
    at = from + out.size
    out.extend(@pages[at / block_size].value[at % block_size..].first_items(to - at))
  }

  out
}

// Returns a writer that has a first part of the table, which has none of these nodes' entries, and
// the bytes of the rest. The nodes are all in the table.
pub fn Table.reopen_before(self, ids: Set<NodeId>) -> (Writer, List<u8>) {
  proved require @is_sound()
  claim result.0.is_sound() and is_whole(result.1)
  claim result.0.rows() + rows_in(result.1) == @rows()
  claim if @rows().all_distinct(row => row.id) {
    every row in result.0.rows() {
      every id in ids { row.id != id }
    }
  }

  var missing = ids.size
  for at, mark in reverse @marks {
    invariant missing == ids.size - ids_of(@marks[at..]).count(id => ids.has(id))

    missing -= mark.ids.count(id => ids.has(id))
    if missing > 0 { continue }

    proof cut_at_mark(@marks, @content(), at)
    proof rows_join(@content()[..mark.start], @content()[mark.start..])
    prove @content()[..mark.start] + @content()[mark.start..] == @content()
    proof none_comes_earlier(
      rows_in(@content()[..mark.start]),
      rows_in(@content()[mark.start..]),
      ids_of(@marks[at..]),
      ids,
    )
    kept = mark.start / block_size
    table = Table {
      pages: @pages[..kept],
      size: kept * block_size,
      crc: mark.crc,
      marks: @marks[..at],
    }

    out = Writer { table, rest: @bytes(table.size, mark.start) }
    prove out.content() == @content()[..mark.start]
    return (out, @bytes(mark.start, @size))
  }

  (Writer {}, @bytes(0, @size))
}

// The table has the pages that are full. The mark is for the next one, whose bytes are in `rest`.
pub type Writer { table: Table = Table {}, rest: List<u8> = [], mark: Mark = Mark {} }

spec fn Writer.content(self) -> [u8] { @table.content() + @rest }
pub spec fn Writer.rows(self) -> [Row] { rows_in(@content()) }

pub spec fn Writer.is_sound(self) -> Bool {
  @table.size == @table.pages.size * block_size
    and is_whole(@content())
    and if @mark.ids.is_empty() {
      are_marks_of(@table.marks, @content())
    } else {
      is_last_mark(@mark, @content()) and are_marks_of(@table.marks, @content()[..@mark.start])
    }
}

pub fn Writer.put_node(edit self, id: NodeId, link: Link, body: Body) {
  require body is not :file(contents) or contents.blocks.size == blocks_for(contents.size)
  proved require @is_sound()
  claim @is_sound() and @rows() == (old self).rows() + [Row.of(id, link.folder, link.name, body)]

  @begin_entry(id)
  spec begun = self
  var head = [u8(0); entry_size]
  head.store_le64(1, u64(id))
  head.store_le64(9, u64(link.folder))
  head.store_le64(25, u64(link.name.size))
  if body is :file(contents) {
    head[0] = 1
    head.store_le64(17, u64(contents.size))
  }

  @rest.extend(head)
  @rest.extend(link.name)
  if body is :file(contents) { @rest.put_le32s(contents.blocks, block => block) }
  spec added = @rest[begun.rest.size..]
  proof entry_reads_back(added, id, link.folder, link.name, body)
  proof entry_is_added(begun, self, id, added)
}

pub fn Writer.put_entry(edit self, entry: Entry) {
  proved require @is_sound() and entry.is_sound()
  claim @is_sound() and @rows() == (old self).rows() + [row_of(entry.bytes)]

  @begin_entry(entry.id)
  spec begun = self
  @rest.extend(entry.bytes)
  proof entry_is_added(begun, self, entry.id, entry.bytes)
}

fn Writer.begin_entry(edit self, id: NodeId) {
  proved require @is_sound()
  claim @content() == (old self).content() and @awaits(id)

  if @rest.size >= block_size { @add_pages(@rest.size - @rest.size % block_size) }
  if @mark.ids.is_empty() {
    (@mark.start, @mark.crc) = (@table.size + @rest.size, @table.crc)
  }

  @mark.ids.push(id)
}

// The mark already has the id of the entry that comes next.
spec fn Writer.awaits(self, id: NodeId) -> Bool {
  @table.size == @table.pages.size * block_size
    and @mark.ids.last() == id
    and is_last_mark(Mark { ..@mark, ids: @mark.ids[..@mark.ids.size - 1] }, @content())
    and are_marks_of(@table.marks, @content()[..@mark.start])
}

fn Writer.add_pages(edit self, size: Size) {
  proved require @is_sound()
  claim @content() == (old self).content()
    and @mark.ids.is_empty()
    and are_marks_of(@table.marks, @content())
  claim @table.size == old @table.size + size and @table.pages.size == blocks_for(@table.size)

  for i, piece in @rest[..size].chunks(block_size) {
    invariant @table.pages.size == old @table.pages.size + i
      and (old @table.pages).is_prefix_of(@table.pages)
    invariant every at in 0..min(i * block_size, size) {
      @table.pages[old @table.pages.size + at / block_size].value[at % block_size] == @rest[at]
    }

    @table.pages.push(page_of(piece))
  }

  @table.size += size
  @table.crc = crc.crc32c(@table.crc, @rest[..size])
  @rest.remove_range(0, size)
  if not @mark.ids.is_empty() { @table.marks.push(Frozen.of(copy @mark)) }
  @mark.ids.clear()
}

pub fn Writer.finish(take self) -> Table {
  proved require @is_sound()
  claim result.is_sound() and result.rows() == (old self).rows()

  @add_pages(@rest.size)
  @table
}

// An entry as it lies in a table. Its name hasn't been checked yet.
pub data Entry { bytes: [u8], id: NodeId, folder: NodeId, size: Size, name: [u8], blocks: [u8] }

pub spec fn Entry.is_sound(self) -> Bool {
  if not is_entry(@bytes) { return false }
  row = row_of(@bytes)
  row.id == @id
    and row.folder == @folder
    and row.size == @size
    and row.name == @name
    and @blocks == @bytes[entry_size + @name.size..]
}

pub fn Entry.read(edit input: Cursor) -> Entry fails Problem {
  claim if succeeds {
    result.is_sound() and is_whole(old input.rest) == is_whole(input.rest)
  }

  claim if succeeds {
    rows_in(old input.rest) == [row_of(result.bytes)] + rows_in(input.rest)
  }

  all = input.rest
  if all.size < entry_size { fail :damaged }
  size = read_size(all, 17)
  name_end = entry_size + read_size(all, 25)
  bytes = input.bytes(name_end + blocks_for(size) * block_number_size) catch _ { fail :damaged }
  Entry {
    bytes,
    id: read_size(all, 1),
    folder: read_size(all, 9),
    size,
    name: bytes[entry_size..name_end],
    blocks: bytes[name_end..],
  }
}

fn read_size(bytes: [u8], at: Size) -> Size fails Problem {
  Size.of(bytes.load_le64(at)) else fail :damaged
}

pub fn Entry.link(self) -> Link fails Problem {
  Link { folder: @folder, name: @name.utf8() else fail :damaged }
}

// A folder comes without the names in it.
pub fn Entry.body(self) -> Body fails Problem {
  claim if succeeds and @is_sound() { Row.of(@id, @folder, @name, result) == row_of(@bytes) }

  if @bytes[0] == 1 {
    return :file(Contents { size: @size, blocks: @blocks.load_le32s(block => block) })
  }

  if @size > 0 { fail :damaged }
  Body.empty(:folder)
}

pub fn decode(bytes: [u8]) -> Loader fails Problem {
  claim if succeeds { is_whole(bytes) }

  var input = cursor.new(bytes), loader = Loader.new()
  while not input.is_at_end() {
    entry = Entry.read(edit input)
    loader.add(entry.id, entry.link(), entry.body()) catch _ { fail :damaged }
  }

  loader
}
