// What each stage of a compaction does, and why they add up to its claim.
part of compaction

spec fn Node.state(self) -> State {
  file: Shape? = if @body is :file(contents) { contents.shape() } else { none }
  State { spot: Spot { folder: @folder, name: @name.bytes }, file }
}

spec fn state_at(nodes: Nodes, id: NodeId) -> State? { (try nodes.get(id)).state() }

spec fn are_uses(all: [Logged], seen: Set<NodeId>, changed: Set<NodeId>) -> Bool {
  every id: NodeId {
    seen.has(id) == (first_use(all, id) is not :unused)
      and changed.has(id) == (first_use(all, id) is :changes)
  }
}

spec fn follows(nodes: Nodes, before: Nodes, all: [Logged]) -> Bool {
  every id: NodeId {
    state_at(nodes, id) == replayed(state_at(before, id), id, all)
  }
}

// Each of the rows is kept or has become a node, but not both, and there's nothing else.
spec fn is_shared_out(all_rows: [Row], kept: [Row], nodes: Nodes) -> Bool {
  kept.all_distinct(row => row.id)
    and (every row in kept {
      all_rows.has(row) and every id, _ in nodes { id != row.id }
    })
    and (every id, node in nodes {
      any row in all_rows { row.id == id and state_of(row) == node.state() }
    })
    and every row in all_rows {
      kept.has(row) or any id, _ in nodes { id == row.id }
    }
}

// Each node is in just one place: the rows after the first, the lineage, or those that are left.
spec fn are_added(
  first: [Row],
  all_rows: [Row],
  with_tails: [Contents],
  nodes: Nodes,
  lineage: [(NodeId, Node)],
  left: Nodes,
) -> Bool {
  if not first.is_prefix_of(all_rows) { return false }
  added = all_rows[first.size..]
  added.all_distinct(row => row.id)
    and lineage.all_distinct(pair => pair.0)
    and (every id, node in left { identical(nodes.get(id), some(node)) })
    and (every pair in lineage {
      identical(nodes.get(pair.0), some(pair.1)) and not left.has(pair.0)
    })
    and (every row in added {
      (any id, _ in nodes { id == row.id and not left.has(id) })
        and every pair in lineage { pair.0 != row.id }
    })
    and every id, node in nodes {
      left.has(id)
        or (any pair in lineage { pair.0 == id })
        or is_stored(node.state(), id, added, with_tails)
    }
}

proof fn unused_is_unchanged(first: State?, id: Int, all: [Logged]) {
  claim if first_use(all, id) is :unused { replayed(first, id, all) == first }
}

proof fn nothing_is_lost(
  before: [Row],
  all: [Logged],
  kept: [Row],
  first: Nodes,
  last: Nodes,
  after: [Row],
  with_tails: [Contents],
) {
  require has_distinct_ids(before, all), is_shared_out(before, kept, first)
  require every row in kept {
    every id: NodeId {
      if id == row.id { first_use(all, id) is not :changes }
    }
  }

  require follows(last, first, all), are_added(kept, after, with_tails, last, [], Nodes())
  claim after.all_distinct(row => row.id)
  claim every id: NodeId {
    is_stored(replayed(state_in(before, id), id, all), id, after, with_tails)
  }

  added = after[kept.size..]
  prove every id: NodeId {
    if any row in kept { row.id == id } {
      not last.has(id)
        and replayed(state_in(before, id), id, all) == state_in(before, id)
        and is_stored(state_in(before, id), id, kept, with_tails)
    } else {
      state_in(before, id) == state_at(first, id)
        and is_stored(state_at(last, id), id, added, with_tails)
    }
  } by {
    unused_is_unchanged(none, id, all)
  }
}
