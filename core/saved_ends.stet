// The size and the tail that each file had when it was last saved.
//
// Most writes only add to a tail, or leave it alone, and then their records say what was there. So
// a file's end is only copied before the first pending write that does more.
import ./contents { Contents, Write, update_tail }
import ./graph { OpId }
import ./records { with_write }
import ./tree { Index }

// A file's end, just before an operation.
pub data End { before: OpId, size: Size, tail: List<u8> }

pub type SavedEnds { kept: Map<Index, End> = Map() }

pub fn SavedEnds.new() -> SavedEnds { SavedEnds {} }

// Returns the end that has to be kept if the write is made.
pub inline fn SavedEnds.at_risk(self, op: OpId, node: Index, file: Contents, write: Write) -> End? {
  if write.only_adds_to(file.size) or @kept.has(node) { return none }
  End { before: op, size: file.size, tail: file.tail }
}

pub fn SavedEnds.keep(edit self, node: Index, take end: End) { @kept[node] = end }

pub inline fn SavedEnds.has(self, node: Index) -> Bool { @kept.has(node) }
pub inline fn SavedEnds.forget(edit self, node: Index) { @kept.swap_remove(node) }

// Call this when a write has been saved, and later ones are still pending. Pass any tail that its
// record was kept without.
pub fn SavedEnds.note_saved(edit self, op: OpId, node: Index, record: [u8], omitted: [u8]) {
  edit end = @kept.get(node) else return
  if op < end.before { return }
  with_write(record, write => {
    update_tail(edit end.tail, end.size, write)
    end.tail.extend(omitted)
    (end.before, end.size) = (op + 1, write.size)
  })
}

// The file's end before its oldest pending write.
pub fn SavedEnds.find(self, oldest: OpId, node: Index, file: Contents, record: [u8]) -> End {
  var end = @kept.get(node) else End { before: OpId.largest(), size: file.size, tail: file.tail }
  if end.before <= oldest { return end }
  with_write(record, write => {
    size = write.size - write.tail.size
    end.tail.truncate(end.tail.size - (end.size - size))
    (end.before, end.size) = (oldest, size)
  })

  end
}
