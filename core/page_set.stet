// A set of files' pages. It keeps them as spans, so a write of 1 GiB costs no more than one page.
import sorted { SortedMap }
import ./tree { NodeId }

pub type PageSet {
  ends: SortedMap<(NodeId, Size), Size> = SortedMap(),  // By each span's file and first page.
  pub readonly size: Size = 0,
}

pub fn PageSet.new() -> PageSet { PageSet {} }

pub fn PageSet.add(edit self, file: NodeId, from: Size, to: Size) {
  @remove(file, from, to)
  @put(file, from, to)
}

// By default it goes to the file's end.
pub fn PageSet.remove(edit self, file: NodeId, from: Size, to: Size = Size.largest()) {
  if from >= to { return }
  while @last_span_before(file, to) is some((start, end)) and end > from {
    _ = @ends.remove((file, start))
    @size -= end - start
    @put(file, start, from)
    @put(file, to, end)
  }
}

pub fn PageSet.has_any(self, file: NodeId, from: Size, to: Size) -> Bool {
  from < to and @last_span_before(file, to) is some((_, end)) and end > from
}

fn PageSet.last_span_before(self, file: NodeId, page: Size) -> (Size, Size)? {
  span = try @ends.iter().less_than((file, page)).descending().first()
  if span.key.0 == file { (span.key.1, span.value) } else { none }
}

fn PageSet.put(edit self, file: NodeId, from: Size, to: Size) {
  if from >= to { return }
  _ = @ends.put((file, from), to)
  @size += to - from
}
