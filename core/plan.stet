// Lays out the rounds that will save some operations, and then writes them.
import ./batch { Batch }
import ./compaction { Compaction }
import ./cost { LogRoom, count_pages, tree_cost }
import ./graph { Graph, OpId }
import ./id_list { is_rising }
import ./live { Live }
import ./log { frame_blocks }
import ./problem { Problem }
import ./rounds { are_apart, is_before, is_in_time }
import ./store { Store }

// How a round's records are saved. Only a checkpoint saves unrelated operations too.
//
// Only a plan's first compaction keeps its table. A later one makes it again when its turn comes,
// and a checkpoint makes one from the live tree, so those hold how many writes that takes.
pub type Ending =
  | commit(Batch)
  | compaction(Compaction)
  | later_compaction(Batch, Int)
  | checkpoint(Int)

pub data Round { ops: List<OpId>, page_count: Size, ending: Ending }
pub data Plan { rounds: List<Round> }

pub spec fn Plan.groups(self) -> [List<OpId>] { @rounds.map(round => round.ops) }

pub spec fn Plan.has(self, id: OpId) -> Bool {
  any round in @rounds { round.ops.has(id) }
}

pub spec fn Plan.is_checkpoint(self) -> Bool {
  any round in @rounds { round.ending is :checkpoint(_) }
}

// No operation comes twice, or before one that it needs. A checkpoint comes last, and leaves none.
pub spec fn Plan.is_sound(self, graph: Graph) -> Bool {
  are_apart(@groups())
    and is_in_time(graph, @groups())
    and (every at in 0..@rounds.size - 1 { @rounds[at].ending is not :checkpoint(_) })
    and (not @is_checkpoint() or every id: OpId { @has(id) == graph.needs.has(id) })
}

// Saves every pending operation.
pub fn Plan.full(live: Live, store: Store) -> Plan fails Problem {
  claim if succeeds { result.is_sound(live.graph) and result.is_checkpoint() }

  var groups = rounds.split(live.graph, live.pending.ops.keys())
  ops = groups.pop() else []

  // With only one round, the pages are just those that the live files have.
  page_count = if groups.is_empty() {
    live.cache.page_count()
  } else {
    count_pages(live.pending, ops)
  }

  var plan = plan_commits(live, store, groups)
  plan.rounds.push(Round { ops, page_count, ending: :checkpoint(tree_cost(live.tree)) })
  plan
}

// Saves just these operations.
pub fn Plan.short(live: Live, store: Store, ops: [OpId]) -> Plan fails Problem {
  proved require is_rising(ops) and live.graph.is_closed(ops)
  claim if succeeds { result.is_sound(live.graph) and not result.is_checkpoint() }
  claim if succeeds {
    every id: OpId { result.has(id) == ops.has(id) }
  }

  plan_commits(live, store, rounds.split(live.graph, ops))
}

// The same, but strictly from the oldest, with a round beginning at each of the starts.
pub fn Plan.in_order(live: Live, store: Store, ops: [OpId], starts: [OpId]) -> Plan fails Problem {
  proved require is_rising(ops) and live.graph.is_closed(ops)
  claim if succeeds { result.is_sound(live.graph) and not result.is_checkpoint() }
  claim if succeeds { result.rounds.flat_map(round => round.ops) == ops }
  claim if succeeds {
    every id: OpId { result.has(id) == ops.has(id) }
  }

  plan = plan_commits(live, store, rounds.split_in_order(live.graph, ops, starts))
  proof groups_have_the_ops(plan.rounds)
  plan
}

proof fn groups_have_the_ops(all: [Round]) {
  claim all.map(round => round.ops).flat_map(ops => ops) == all.flat_map(round => round.ops)

  if not all.is_empty() { groups_have_the_ops(all[..all.size - 1]) }
}

fn plan_commits(live: Live, store: Store, take groups: List<List<OpId>>) -> Plan fails Problem {
  claim if succeeds { result.groups() == old groups and not result.is_checkpoint() }

  // A table grows with the volume, so a plan holds at most one, however many rounds it has.
  claim if succeeds {
    result.rounds.count(round => round.ending is :compaction(_)) <= 1
  }

  var plan = Plan { rounds: [] }, room = LogRoom.of(store.log)
  var newest: Compaction? = none
  for ops in take groups {
    batch = Batch.of(live.pending, ops)
    page_count = count_pages(live.pending, ops)
    if room.place(batch.size()) is :commit(_) {
      plan.rounds.push(Round { ops, page_count, ending: :commit(batch) })
    } else {
      compaction = plan.compaction(live, store, newest, batch)
      if plan.rounds.any(round => round.ending is :compaction(_)) {
        ending: Ending = :later_compaction(batch, compaction.writes())
        plan.rounds.push(Round { ops, page_count, ending })
        newest = compaction
      } else {
        plan.rounds.push(Round { ops, page_count, ending: :compaction(compaction) })
      }
    }
  }

  plan
}

// Merges a batch with all that will be saved once the rounds so far have been. If any of those is
// a later compaction, `newest` is what the last such one made.
fn Plan.compaction(self, live: Live, store: Store, newest: Compaction?, last: Batch) -> Compaction
    fails Problem {
  previous = @rounds.find_last_where(round => round.ending is not :commit(_))
  var added = List<u8>()
  for round in @rounds[(previous else -1) + 1..] {
    if round.ending is :commit(batch) { batch.put_all(edit added, live) }
  }

  last.put_all(edit added, live)
  at = previous else return Compaction.of(store.table, [store.logged[..], added[..]])
  if @rounds[at].ending is :compaction(first) { return Compaction.of(first.table, [added[..]]) }
  earlier = newest else panic("the newest compaction is kept")
  Compaction.of(earlier.table, [added[..]])
}

pub fn Plan.writes(self) -> Int {
  @rounds.sum(round => round.page_count + round.ending.writes())
}

fn Ending.writes(self) -> Int {
  match self {
    :commit(batch) => frame_blocks(batch.size())
    :compaction(compaction) => compaction.writes()
    :later_compaction(_, writes) | :checkpoint(writes) => writes
  }
}

// If the power fails, the pages of that round are lost, but nothing can read them after that.
pub fn Plan.carry_out(self, edit live: Live, edit store: Store) fails Problem {
  proved require @is_sound(live.graph) and store.disk.is_flushed()
  claim if succeeds {
    every id: OpId {
      live.graph.needs.has(id) == ((old live.graph).needs.has(id) and not @has(id))
    }
  }

  claim if succeeds { store.last_commit == old store.last_commit + @rounds.size }
  claim if succeeds { store.disk.is_flushed() } else { store.disk.is_off() }

  for at, round in @rounds {
    invariant store.last_commit == old store.last_commit + at and store.disk.is_flushed()
    invariant every id: OpId {
      if is_before(@groups(), id, at) {
        not live.graph.needs.has(id)
      } else {
        identical(live.graph.needs.get(id), (old live.graph).needs.get(id))
      }
    }

    pages = live.take_pages(store.disk, round.ops)
    match round.ending {
      :commit(batch) if batch.gaps.is_empty() => store.commit(pages, batch.records, batch.removals)
      :commit(batch) => store.commit(pages, batch.filled(live), batch.removals)
      :compaction(compaction) => store.compact(pages, compaction)
      :later_compaction(batch, _) => store.compact(pages, compact_again(live, store, batch))
      :checkpoint(_) => store.save_tree(pages, live.tree)
    }

    if round.ending is :checkpoint(_) { live.retire_all(round.ops) } else { live.retire(round.ops) }
    if round.ending is :compaction(_) | :later_compaction(_, _) {
      live.note_compaction(ends_plan: at == @rounds.size - 1)
    }
  }
}

fn compact_again(live: Live, store: Store, batch: Batch) -> Compaction {
  filled = batch.filled(live)
  Compaction.of(store.table, [store.logged[..], filled[..], batch.removals[..]]) catch _ {
    panic("it succeeded when it was planned")
  }
}
