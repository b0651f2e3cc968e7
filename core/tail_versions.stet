// The tails of pending writes that moved a file's last, partial page to a new block.
//
// Such a tail is the whole of that page, however little changed, so the write's record is kept
// without it. It starts out as the file's own tail, and is only copied here when that's about to
// be lost. Earlier versions are then kept as the words that changed.
import sorted { SortedMap }
import ./contents { Write }
import ./disk { block_size }
import ./graph { OpId }
import ./pending { Op, Pending, TailChange }
import ./problem { Problem }
import ./tree { Index, Node, NodeId, Tree }

// A tail up to this size stays in its record, since its changes would take about as much memory.
const short_tail_size = 64

// These keep the making of an old version quick, and let a series go once it has been saved.
const max_versions = 256
const max_changes_size = 4 * block_size

// Most of a tail is unchanged, so its words are first compared in groups.
const word_size = 8
const group_size = 256

pub type TailVersions {
  in_file: Map<NodeId, OpId> = Map(),  // The file's tail still begins with this write's.
  series: SortedMap<(NodeId, OpId), Series> = SortedMap(),  // By file and first write.
}

// The changes that turn it into the version before begin here.
data Version { op: OpId, changes_at: Size }

// A version may be followed by bytes that aren't part of it, since the newest never gets shorter.
data Series { versions: List<Version>, newest: List<u8>, changes: List<u8> = [] }

// What a write does to the tail of a file of this size.
pub inline fn tail_change(write: Write, old_size: Size) -> TailChange {
  if not write.replaces_tail(old_size) { return :kept }
  has_old_bytes = write.size - write.tail.size < old_size
  if has_old_bytes and write.tail.size > short_tail_size { :omitted } else { :replaced }
}

pub fn TailVersions.new() -> TailVersions { TailVersions {} }

// Call this when a write has given the file a tail that its record leaves out.
pub fn TailVersions.add(edit self, file: NodeId, op: OpId) { @in_file[file] = op }

// Makes a change to the tree that may take this node's tail, and keeps the tail if a write needs
// it. If the change is refused, nothing is kept.
pub inline fn TailVersions.keep_through(
  edit self,
  edit tree: Tree,
  node: Index?,
  change: fn(edit Tree) fails Problem,
) fails Problem {
  tail = if node is some(at) { @at_risk(tree.node(at)) } else { none }
  change(edit tree)
  if take tail is some(lost) { @keep(lost) }
}

// A write's tail, and any bytes that were appended to it.
data Tail { file: NodeId, op: OpId, bytes: List<u8> }

// Returns what has to be kept if the node is removed, or its tail changes other than by growing.
inline fn TailVersions.at_risk(self, node: Node) -> Tail? {
  if @in_file.is_empty() { return none }
  :file(contents) = node.body else return none
  Tail { file: node.id, op: try @in_file.get(node.id), bytes: contents.tail }
}

fn TailVersions.keep(edit self, take tail: Tail) {
  var Tail { file, op, bytes } = take tail
  bytes.reserve_exact(word_size)
  bytes.grow_to(bytes.size.round_up(word_size), 0)
  @in_file.swap_remove(file)
  if @key_of(file, op) is some(key) and @at(key).push(op, bytes) { return }
  _ = @series.put((file, op), Series { versions: [Version { op, changes_at: 0 }], newest: bytes })
}

// The last of the file's series to begin with this write or an earlier one.
fn TailVersions.key_of(self, file: NodeId, op: OpId) -> (NodeId, OpId)? {
  found = try @series.iter().at_most((file, op)).descending().first()
  if found.key.0 == file { found.key } else { none }
}

fn TailVersions.at(self, key: (NodeId, OpId)) -> edit Series {
  @series.get(key) else panic("the key was just found")
}

// Returns false if the series is full, or too much has changed. The tail is a whole number of
// words.
fn Series.push(edit self, op: OpId, tail: [u8]) -> Bool {
  changes_at = @changes.size
  @newest.grow_to(max(@newest.size, tail.size), 0)
  put_changes(edit @changes, tail, @newest[..tail.size])
  is_full = @versions.size == max_versions or @changes.size > max_changes_size
  if is_full or @changes.size - changes_at > tail.size / 2 {
    @changes.truncate(changes_at)
    @changes.shrink_to_fit()
    return false
  }

  @versions.push(Version { op, changes_at })
  @newest[..tail.size].copy_from(tail)
  true
}

// Each run of words that differ is given by where it starts and ends, and then its new bytes.
fn put_changes(edit out: List<u8>, before: [u8], after: [u8]) {
  for group in 0..before.size by group_size {
    end = min(group + group_size, before.size)
    if before[group..end] == after[group..end] { continue }
    var at = group
    while at < end {
      start = at
      while at < end and before.load_le64(at) != after.load_le64(at) { at += word_size }
      if at > start {
        out.put_le16(u16(start))
        out.put_le16(u16(at))
        out.extend(after[start..at])
      }

      at += word_size
    }
  }
}

fn apply_changes(changes: [u8], edit tail: [u8]) {
  var rest = changes
  while not rest.is_empty() {
    (start, end) = (Int(rest.load_le16(0)), Int(rest.load_le16(2)))
    tail[start..end].copy_from(rest[4..][..end - start])
    rest = rest[4 + end - start..]
  }
}

// The bytes that a write's record is kept without.
pub fn TailVersions.omitted_by(self, id: OpId, op: Op, pending: Pending, tree: Tree) -> List<u8> {
  if not op.facts.omits_tail() { return [] }
  if take @get(pending.node_of(op), id, op.facts.growth.tail_size) is some(tail) { return tail }
  :file(contents) = tree.node(op.facts.node).body else panic("only a file has a tail")
  contents.tail[..op.facts.growth.tail_size]
}

// Returns none if the write's file still has its tail.
fn TailVersions.get(self, file: NodeId, op: OpId, size: Size) -> List<u8>? {
  if @in_file.get(file) == op { return none }
  series = @at(@key_of(file, op) else panic("a tail is kept until its write is forgotten"))
  var tail = copy series.newest, end = series.changes.size
  for version in reverse series.versions {
    if version.op == op { return tail[..size] }
    apply_changes(series.changes[version.changes_at..end], edit tail)
    end = version.changes_at
  }

  panic("that series has it")
}

// Call this when one of these writes is saved or discarded. A file's go from the oldest.
pub fn TailVersions.forget(edit self, file: NodeId, op: OpId) {
  if @in_file.get(file) == op {
    @in_file.swap_remove(file)
  } else if @key_of(file, op) is some(key) and @at(key).versions.last()?.op == op {
    _ = @series.remove(key)
  }
}
