// Chooses whose space is reused: that of the pending operation with the fewest pages behind it, and
// then that of the oldest.
import ./graph { Graph, OpId }
import ./pending { Pending }
import ./tallies { Tallies }

pub type Resource = blocks | name_room

// Whether the operation is pending, and freed some of this that hasn't been reused.
pub fn holds(pending: Pending, id: OpId, resource: Resource) -> Bool {
  facts = pending.ops.get(id)?.facts else return false
  if resource is :blocks { facts.held_blocks > 0 } else { facts.held_name_room > 0 }
}

data Holder { pages_behind: Size, op: OpId }

Holder is Ordered

// An operation is queued again whenever its count changes. What's out of date is dropped as it
// comes up.
pub type Holders {
  tallies: Tallies = Tallies.new(),
  of_blocks: Heap<Holder> = Heap(),
  of_name_room: Heap<Holder> = Heap(),
}

pub fn Holders.new() -> Holders { Holders {} }

// Call this when an operation has been saved.
pub inline fn Holders.forget(edit self, id: OpId) { @tallies.forget(id) }

pub fn Holders.note_written_ahead(edit self, id: OpId) { @tallies.note_written_ahead(id) }

pub fn Holders.drop(edit self, ops: [OpId], graph: Graph, has_borrowed: Bool) {
  @tallies.drop(ops, graph, has_borrowed)
}

pub fn Holders.note_need(edit self, id: OpId, on: OpId) { @tallies.note_need(id, on) }

// The cheapest holder has just lent its last block. It leaves the queue at once, so that it isn't
// there twice if a discard gives it some back.
pub fn Holders.note_blocks_spent(edit self) { @of_blocks.pop((a, b) => a < b) }

pub fn Holders.note_blocks_returned(edit self, op: OpId) {
  @of_blocks.push(Holder { pages_behind: @tallies.pages_behind(op), op }, (a, b) => a < b)
}

pub fn Holders.cheapest(edit self, resource: Resource, graph: Graph, pending: Pending) -> OpId {
  claim holds(pending, result, resource)

  changed = @tallies.update(graph, pending)
  enqueue(edit @of_blocks, :blocks, changed, @tallies, pending)
  enqueue(edit @of_name_room, :name_room, changed, @tallies, pending)
  edit queue = if resource is :blocks { @of_blocks } else { @of_name_room }
  loop {
    first = queue.peek() else panic("the rest of what's free is held")
    if first.is_current(resource, @tallies, pending) { return first.op }
    queue.pop((a, b) => a < b)
  }
}

fn enqueue(
  edit queue: Heap<Holder>,
  resource: Resource,
  ops: [OpId],
  tallies: Tallies,
  pending: Pending,
) {
  if queue.size > 2 * pending.ops.size {
    queue.retain(holder => holder.is_current(resource, tallies, pending), (a, b) => a < b)
  }

  for op in ops {
    if holds(pending, op, resource) {
      queue.push(Holder { pages_behind: tallies.pages_behind(op), op }, (a, b) => a < b)
    }
  }
}

fn Holder.is_current(self, resource: Resource, tallies: Tallies, pending: Pending) -> Bool {
  holds(pending, @op, resource) and tallies.pages_behind(@op) == @pages_behind
}
