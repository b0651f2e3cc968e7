// Lemmas about a table's marks and entries.
part of table

spec fn ids_of(marks: [Frozen<Mark>]) -> [NodeId] { marks.flat_map(mark => mark.ids) }

// A table can be cut at any of its marks.
proof fn cut_at_mark(marks: [Frozen<Mark>], bytes: [u8], at: Int) {
  require are_marks_of(marks, bytes), 0 <= at < marks.size

  spec start = marks[at].start
  claim start <= bytes.size and is_whole(bytes[..start]) and is_whole(bytes[start..])
  claim are_marks_of(marks[..at], bytes[..start])
  claim rows_in(bytes[start..]).map(row => row.id) == ids_of(marks[at..]).map(id => Int(id))

  last = marks.size - 1
  if at < last {
    end = marks[last].start
    cut_at_mark(marks[..last], bytes[..end], at)
    prove bytes[..end][start..] + bytes[end..] == bytes[start..]
    rows_join(bytes[..end][start..], bytes[end..])
    prove ids_of(marks[at..]) == ids_of(marks[..last][at..]) + marks[last].ids
  }
}

// If the later rows have as many of the ids as there are, the earlier ones have none.
proof fn none_comes_earlier(earlier: [Row], later: [Row], later_ids: [NodeId], ids: Set<NodeId>) {
  require later.map(row => row.id) == later_ids.map(id => Int(id))
  require later_ids.count(id => ids.has(id)) >= ids.size
  claim if (earlier + later).all_distinct(row => row.id) {
    every row in earlier {
      every id in ids { row.id != id }
    }
  }

  if (earlier + later).all_distinct(row => row.id) {
    prove later_ids.all_distinct(id => id)
    found = later_ids.filter(id => ids.has(id))
    pigeonhole(found, id => id, ids.keys())
  }
}

proof fn entry_reads_back(entry: [u8], id: Int, folder: Int, name: [u8], body: Body) {
  spec row = Row.of(id, folder, name, body)
  spec blocks = row.blocks else []
  spec name_end = entry_size + name.size

  require blocks.size == row.size.ceil_div(block_size), entry.size == name_end + 4 * blocks.size
  require (entry[0] == 1) == (row.blocks is not none)
  require entry.load_le64(1) == id, entry.load_le64(9) == folder
  require entry.load_le64(17) == row.size, entry.load_le64(25) == name.size
  require entry[entry_size..name_end] == name
  require every i, block in blocks { entry.load_le32(name_end + 4 * i) == block }

  claim is_entry(entry) and row_of(entry) == row
}

proof fn entry_is_added(before: Writer, after: Writer, id: NodeId, entry: [u8]) {
  require before.awaits(id), is_entry(entry), row_of(entry).id == id
  require identical(after.table, before.table),
    identical(after.mark, before.mark),
    after.rest == before.rest + entry
  claim after.is_sound() and after.rows() == before.rows() + [row_of(entry)]

  (earlier, marked) = (before.content()[..before.mark.start], before.content()[before.mark.start..])
  prove entry[..entry.size] == entry and is_whole(entry) and rows_in(entry) == [row_of(entry)]
  prove earlier + marked == before.content() and after.content() == before.content() + entry
  rows_join(earlier, marked)
  rows_join(before.content(), entry)
  rows_join(marked, entry)
  prove after.content()[..before.mark.start] == earlier
    and after.content()[before.mark.start..] == marked + entry
}
