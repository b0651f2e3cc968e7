// Where each tail that's in the log begins. A compaction has to write every one to its block.
import ./pending { Op, Pending }
import ./tree { NodeId }

pub type TailStarts { starts: Map<NodeId, Size> = Map() }

pub fn TailStarts.new() -> TailStarts { TailStarts {} }

// Call this for each tail that a mount finds.
pub fn TailStarts.add(edit self, file: NodeId, start: Size) { @starts[file] = start }

pub fn TailStarts.count(self, is_wanted: fn(NodeId) -> Bool) -> Size {
  @starts.count((file, _) => is_wanted(file))
}

pub inline fn TailStarts.note_saved(edit self, pending: Pending, op: Op) {
  if not may_change_tail(op) { return }
  file = pending.file_changed_by(op)
  before = @starts.get(file)
  after = start_after(pending, op, before)
  if after == before { return }
  if after is some(start) { @starts[file] = start } else { @starts.swap_remove(file) }
}

inline fn may_change_tail(op: Op) -> Bool {
  op.facts.growth.has_tail() or op.facts.replaces_tail() or op.facts.verb is :resize
}

inline fn start_after(pending: Pending, op: Op, before: Size?) -> Size? {
  kept = if op.facts.replaces_tail() { none } else { before }

  // Adding to a tail doesn't move its start, and only a write with a tail can begin one.
  if (kept is not none) == op.facts.growth.has_tail() { return kept }
  pending.outline(op).tail_start_after(kept)
}

// The tails that would be in the log if some more operations were saved.
pub type LaterTails {
  was_compacted: Bool,
  changed: Map<NodeId, Size?> = Map(),
  pub readonly count: Size,
}

pub fn LaterTails.from(now: TailStarts) -> LaterTails {
  LaterTails { was_compacted: false, count: now.starts.size }
}

pub fn LaterTails.from_compaction() -> LaterTails { LaterTails { was_compacted: true, count: 0 } }

pub fn LaterTails.add(edit self, pending: Pending, op: Op, now: TailStarts) {
  if not may_change_tail(op) { return }
  file = pending.file_changed_by(op)
  edit start =
    @changed.get_or_insert(file, if @was_compacted { none } else { now.starts.get(file) })
  after = start_after(pending, op, start)
  @count += Int(after is not none) - Int(start is not none)
  start = after
}
