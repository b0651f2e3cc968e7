// Which files have a saved tail that's in the log, and has yet to be written to its block.
//
// That's kept for the disk and for the live tree, since counts of writes depend on each, and
// neither can be told from the other:
//
// - A compaction writes just the tails that are in the log. A step has to know their number
//   exactly. They go by id, because a file whose removal is pending has one too, and has no index.
// - A checkpoint writes every tail that the live tree holds. The tree only drops those that a
//   compaction wrote if that ends its plan, since a plan that goes on to a checkpoint has already
//   counted them. So the tree can hold a tail that's no longer in the log.
import ./dependencies { Latest }
import ./pending { Op, Pending }
import ./tree { Index, NodeId, Tree }

pub type LoggedTails {
  starts: Map<NodeId, Size> = Map(),  // Where each tail that's in the log begins.

  // Files whose saved tail the tree may hold. Each saved write adds its file, with a tail or not.
  // Any other file's saved tail is in its block.
  in_tree: Set<Index> = Set(),
}

pub fn LoggedTails.new() -> LoggedTails { LoggedTails {} }

// A mount has found this tree, so all of its tails came from the log.
pub fn LoggedTails.found_in(tree: Tree) -> LoggedTails {
  var found = LoggedTails {}
  for at, slot in tree.nodes {
    if slot is some(node) and node.body is :file(contents) and not contents.tail.is_empty() {
      found.in_tree.add(at)
      found.starts[node.id] = contents.size - contents.tail.size
    }
  }

  found
}

// Whether a file that goes back to what was last saved has to get its saved tail back too.
pub fn LoggedTails.belongs_in_tree(self, node: Index) -> Bool { @in_tree.has(node) }

// How many of these files have a tail in the log.
pub fn LoggedTails.count(self, is_wanted: fn(NodeId) -> Bool) -> Size {
  @starts.count((file, _) => is_wanted(file))
}

pub inline fn LoggedTails.note_saved(edit self, op: Op, pending: Pending, tree: Tree) {
  node = op.facts.node
  if op.facts.verb.is_write()
      and not @in_tree.has(node)
      and tree.nodes[node]?.id == pending.node_of(op) {
    @in_tree.add(node)
  }

  if not may_change_tail(op) { return }
  file = pending.file_changed_by(op)
  before = @starts.get(file)
  after = start_after(pending, op, before)
  if after == before { return }
  if after is some(start) { @starts[file] = start } else { @starts.swap_remove(file) }
}

// A compaction has put every saved tail in its block. A file with a pending write keeps its tail in
// the tree, since some of that may not be saved.
pub fn LoggedTails.note_compaction(edit self, ends_plan: Bool, edit tree: Tree, latest: Latest) {
  @starts = Map()
  if not ends_plan { return }
  for node in replace(edit @in_tree, Set()) {
    if latest.last_write(node) is none { tree.drop_tail(node) }
  }
}

inline fn may_change_tail(op: Op) -> Bool {
  op.facts.growth.has_tail() or op.facts.replaces_tail() or op.facts.verb is :resize
}

inline fn start_after(pending: Pending, op: Op, before: Size?) -> Size? {
  kept = if op.facts.replaces_tail() { none } else { before }

  // Adding to a tail doesn't move its start, and only a write with a tail can begin one.
  if (kept is not none) == op.facts.growth.has_tail() { return kept }
  pending.outline(op).tail_start_after(kept)
}

// The tails that would be in the log if some more operations were saved.
pub type LaterTails {
  was_compacted: Bool,
  changed: Map<NodeId, Size?> = Map(),
  pub readonly count: Size,
}

pub fn LaterTails.from(now: LoggedTails) -> LaterTails {
  LaterTails { was_compacted: false, count: now.starts.size }
}

pub fn LaterTails.from_compaction() -> LaterTails { LaterTails { was_compacted: true, count: 0 } }

pub fn LaterTails.add(edit self, pending: Pending, op: Op, now: LoggedTails) {
  if not may_change_tail(op) { return }
  file = pending.file_changed_by(op)
  edit start =
    @changed.get_or_insert(file, if @was_compacted { none } else { now.starts.get(file) })
  after = start_after(pending, op, start)
  @count += Int(after is not none) - Int(start is not none)
  start = after
}
