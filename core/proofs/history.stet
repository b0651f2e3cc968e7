// Which operations have changed which things, for the claims that the right dependencies are
// recorded. The program only keeps the latest for each thing, and none of this runs.
import ../dependencies { Latest }
import ../graph { Graph, Need, OpId, is_on }
import ../pending { Pending }
import ../tree { Index, Tree, root }
import ./things { Effect, Levels, Reliance, Thing, above }

pub spec data History { changes: List<(Thing, OpId)> = [] }

pub spec fn History.has(self, thing: Thing, op: OpId) -> Bool { @changes.has((thing, op)) }

pub spec fn History.after(self, effect: Effect) -> History {
  claim every thing: Thing {
    every op: OpId {
      result.has(thing, op)
        == ((@has(thing, op) and not effect.ends(thing))
          or (op == effect.op and effect.changed.has(thing)))
    }
  }

  kept = @changes.filter(change => not effect.ends(change.0))
  History { changes: kept + effect.changed.map(thing => (thing, effect.op)) }
}

// Whether the operation changed anything that's relied on.
pub spec fn History.affects(self, tree: Tree, reliance: Reliance, op: OpId) -> Bool {
  (any thing in reliance.things { @has(thing, op) }) or any levels: Levels {
    folder = above(tree, reliance.folder, levels.count)
    levels.count >= 0 and folder != root and @has(:place(folder), op)
  }
}

// Each need is for an operation that changed something that's relied on, and the needs lead to
// every pending one that did.
pub spec fn History.are_right(
  self,
  graph: Graph,
  tree: Tree,
  reliance: Reliance,
  needs: [Need],
) -> Bool {
  (every need in needs { @affects(tree, reliance, need.on) }) and every op: OpId {
    if graph.needs.has(op) and @affects(tree, reliance, op) { graph.is_needed(needs, op) }
  }
}

// The same, but needs for reused space may follow.
pub spec fn History.are_right_with_reuse(
  self,
  graph: Graph,
  tree: Tree,
  reliance: Reliance,
  needs: [Need],
) -> Bool {
  any count in 0..=needs.size {
    @are_right(graph, tree, reliance, needs[..count]) and are_reuses(needs[count..])
  }
}

pub spec fn are_reuses(needs: [Need]) -> Bool {
  every need in needs { need.reason is :reused_blocks | :reused_name_room }
}

// A pending operation that changed a thing is the latest to do so, or is needed by a later one that
// did. So it's enough to need the latest.
pub spec fn History.is_chained(self, graph: Graph, latest: Latest) -> Bool {
  every thing: Thing {
    every op: OpId {
      if @has(thing, op) {
        op < graph.next_id
          and (not graph.needs.has(op) or latest.has(thing, op) or @has_follower(graph, thing, op))
      } else {
        not latest.has(thing, op)
      }
    }
  }
}

spec fn History.has_follower(self, graph: Graph, thing: Thing, op: OpId) -> Bool {
  any later: OpId {
    @has(thing, later) and graph.needs.get(later) is some(needs) and is_on(needs, op)
  }
}

// The operation is pending, and made or wrote the file.
pub spec fn History.is_unsaved(self, graph: Graph, node: Index, op: OpId) -> Bool {
  @has(:bytes(node), op) and graph.needs.has(op)
}

// Those form a line, from the latest back through each write's previous one. Only the oldest can be
// anything but a write, and a write changes nothing else.
pub spec fn History.is_in_line(self, graph: Graph, latest: Latest, pending: Pending) -> Bool {
  every node: Index {
    every op: OpId {
      if @is_unsaved(graph, node, op) {
        is_reached(graph, op, latest.last_write(node))
          and (not pending.is_write(op) or @only_writes(graph, node, op))
          and every earlier: OpId {
            if earlier < op and @is_unsaved(graph, node, earlier) {
              pending.is_write(op) and is_reached(graph, earlier, graph.previous_write(op))
            }
          }
      }
    }
  }
}

pub spec fn is_reached(graph: Graph, op: OpId, from: OpId?) -> Bool {
  from is some(start) and op <= start and graph.needs.has(start)
}

spec fn History.only_writes(self, graph: Graph, node: Index, op: OpId) -> Bool {
  (graph.previous_write(op) is not some(previous) or @has(:bytes(node), previous))
    and every thing: Thing { thing == :bytes(node) or not @has(thing, op) }
}

pub proof fn latest_are_enough(
  history: History,
  graph: Graph,
  latest: Latest,
  tree: Tree,
  reliance: Reliance,
  needs: [Need],
) {
  require history.is_chained(graph, latest), latest.are_needs(tree, reliance, needs)
  claim history.are_right(graph, tree, reliance, needs)

  prove every op: OpId {
    if graph.needs.has(op) and history.affects(tree, reliance, op) { graph.is_needed(needs, op) }
  } by {
    prove every thing in reliance.things {
      if history.has(thing, op) { graph.is_needed(needs, op) }
    } by {
      chain_is_followed(history, graph, latest, needs, thing, op)
    }

    prove every levels: Levels {
      folder = above(tree, reliance.folder, levels.count)
      if levels.count >= 0 and folder != root and history.has(:place(folder), op) {
        graph.is_needed(needs, op)
      }
    } by {
      chain_is_followed(
        history,
        graph,
        latest,
        needs,
        :place(above(tree, reliance.folder, levels.count)),
        op,
      )
    }
  }
}

proof fn chain_is_followed(
  history: History,
  graph: Graph,
  latest: Latest,
  needs: [Need],
  thing: Thing,
  op: OpId,
) {
  require history.is_chained(graph, latest)
  require every other: OpId {
    if latest.has(thing, other) { is_on(needs, other) }
  }

  claim if graph.needs.has(op) and history.has(thing, op) { graph.is_needed(needs, op) }
  decreases graph.next_id - op

  prove every later in op + 1..graph.next_id {
    if graph.needs.has(later) and history.has(thing, later) { graph.is_needed(needs, later) }
  } by {
    chain_is_followed(history, graph, latest, needs, thing, later)
  }
}

// The graph and the latest operations, at one time.
pub spec data Books { history: History, graph: Graph, latest: Latest, pending: Pending, tree: Tree }

// A new operation has been recorded, whose needs are the latest for all that it relies on, and
// then any for reuse.
pub proof fn effect_is_right(
  before: Books,
  graph: Graph,
  latest: Latest,
  reliance: Reliance,
  effect: Effect,
  own: [Need],
) {
  require before.history.is_chained(before.graph, before.latest)
  require before.latest.are_needs(before.tree, reliance, own)
  require latest.follows(before.latest, effect, reliance.things)
  require effect.op == before.graph.next_id, graph.has_added(before.graph)
  require graph.needs.get(effect.op) is some(needs)
    and own.is_prefix_of(needs)
    and are_reuses(needs[own.size..])
  claim before.history.after(effect).is_chained(graph, latest)
  claim graph.needs.get(effect.op) is some(needs)
    and before.history.are_right_with_reuse(before.graph, before.tree, reliance, needs)

  latest_are_enough(before.history, before.graph, before.latest, before.tree, reliance, own)
  prove graph.needs.get(effect.op) is some(needs) and needs[..own.size] == own
}

// A write joins its file's line. Any other operation that changes a file's bytes begins a new one.
pub proof fn effect_keeps_lines(
  before: Books,
  graph: Graph,
  latest: Latest,
  pending: Pending,
  reliance: Reliance,
  effect: Effect,
) {
  require before.history.is_chained(before.graph, before.latest)
  require before.history.is_in_line(before.graph, before.latest, before.pending)
  require latest.follows(before.latest, effect, reliance.things)
  require effect.op == before.graph.next_id, graph.has_added(before.graph)
  require every op: OpId {
    op == effect.op or pending.is_write(op) == before.pending.is_write(op)
  }

  require every node: Index {
    if effect.changed.has(:bytes(node)) {
      if pending.is_write(effect.op) {
        effect == Effect.of_write(effect.op, node)
          and graph.previous_write(effect.op) == before.latest.last_write(node)
      } else {
        effect.ends(:bytes(node))
      }
    }
  }

  claim before.history.after(effect).is_in_line(graph, latest, pending)

  prove every node: Index {
    every op: OpId {
      before.latest.has(:bytes(node), op) == (before.latest.last_write(node) == op)
        and latest.has(:bytes(node), op) == (latest.last_write(node) == op)
    }
  }

  prove every op: OpId {
    op == effect.op or graph.previous_write(op) == before.graph.previous_write(op)
  }
}
