// Decides what a sync will write, and then writes it.
import ./disk { Block, Page }
import ./graph { OpId }
import ./live { Live }
import ./log { frame }
import ./problem { Problem }
import ./replay { Commit, Saved }
import ./rounds
import ./store { Store, tree_cost }
import ./tree { NodeId, Record, Tree }

// A commit goes in the log if it fits. Otherwise it's merged with what's saved into a new table,
// which empties the log and still leaves unrelated operations in memory. A checkpoint makes its
// table from the live tree, so it only holds how many writes that takes.
pub type Ending = commit(List<Page>) | compaction(Tree) | checkpoint(Int)

pub data Round { ops: List<OpId>, pages: Map<Block, Page>, ending: Ending }
pub data Plan { rounds: List<Round> }

// Saves these operations, or all that are pending if that takes fewer writes.
pub fn Plan.cheapest(live: Live, store: Store, ops: [OpId]) -> Plan fails Problem {
  short = Plan.short(live, store, ops)

  // No checkpoint writes less than this, so most syncs never look at the other operations.
  if short.writes() <= live.cache.page_count() + tree_cost(live.tree) { return short }
  full = Plan.full(live, store)
  if full.writes() < short.writes() { full } else { short }
}

// Saves every pending operation.
pub fn Plan.full(live: Live, store: Store) -> Plan fails Problem {
  var groups = rounds.split(live.graph, live.pending.keys().sorted())
  ops = groups.pop() else []
  var plan = plan_commits(live, store, groups)
  plan.rounds.push(Round {
    pages: pages_of(live, ops),
    ops,
    ending: :checkpoint(tree_cost(live.tree)),
  })

  plan
}

// Saves just these operations, which are in order and include all that they need.
pub fn Plan.short(live: Live, store: Store, ops: [OpId]) -> Plan fails Problem {
  plan_commits(live, store, rounds.split(live.graph, ops))
}

// Saves this many of the oldest operations. If one reuses blocks that its round frees, that round
// ends with the last operation to free any.
pub fn Plan.oldest(live: Live, store: Store, count: Size) -> Plan fails Problem {
  var groups = List<List<OpId>>(), round = List<OpId>()
  for op in live.pending.keys().sorted()[..count] {
    if live.graph.needs[op].any(need => need.reason is :reused_blocks and round.has(need.on)) {
      last = round.find_last_where(other => not live.pending[other].freed.is_empty())
      rest = round.split_off(1 + (last else panic("one of them freed its blocks")))
      groups.push(replace(edit round, rest))
    }

    round.push(op)
  }

  if count > 0 { groups.push(round) }
  plan_commits(live, store, groups)
}

fn plan_commits(live: Live, store: Store, take groups: List<List<OpId>>) -> Plan fails Problem {
  var plan = Plan { rounds: [] }, logged = List<Commit>(), compacted: Saved? = none
  var room = store.log.capacity - store.log.used
  for i, ops in take groups {
    commit = Commit { number: store.last_commit + i + 1, records: records_of(live, ops) }
    blocks = frame(commit)
    pages = pages_of(live, ops)
    logged.push(commit)
    if blocks.size <= room {
      room -= blocks.size
      plan.rounds.push(Round { ops, pages, ending: :commit(blocks) })
      continue
    }

    var saved = compacted.take() else store.read_back()
    saved.replay(logged)
    plan.rounds.push(Round { ops, pages, ending: :compaction(saved.tree) })
    saved.tree.drop_tails(_ => true)
    compacted = saved
    logged.clear()
    room = store.log.capacity
  }

  plan
}

// A run of writes at the end of one file becomes one record. No record carries the tail of a page
// that a later one fills, moves, cuts off or removes.
fn records_of(live: Live, ops: [OpId]) -> List<Record> {
  var records = List<Record>(), open_runs = Map<NodeId, Size>()
  for op in ops {
    record = live.pending[op].record
    if live.pending[op].removed is some(node) { drop_tails(edit records, node) }
    if record.change is :write(write) {
      if live.pending[op].before is some(file) and not write.keeps_last_block(file.size) {
        drop_tails(edit records[..(open_runs.get(record.node) else records.size)], record.node)
      }

      if not write.reaches_last_page() {
        open_runs.swap_remove(record.node)
      } else if open_runs.get(record.node) is some(at) and edit records[at].change is :write(run) {
        run.absorb(write)
        continue
      } else {
        open_runs[record.node] = records.size
      }
    }

    records.push(record)
  }

  records
}

fn drop_tails(edit records: [Record], node: NodeId) {
  for edit record in records {
    if record.node == node and edit record.change is :write(write) {
      if write.blocks.is_empty() { write.size -= write.tail.size }
      write.tail = []
    }
  }
}

// A page whose block is freed in the same round is never written.
fn pages_of(live: Live, ops: [OpId]) -> Map<Block, Page> {
  var pages = Map<Block, Page>()
  for op in ops {
    pending = live.pending[op]
    for block in pending.freed { pages.swap_remove(block) }
    for (block, page) in pending.pages { pages[block] = page }
  }

  pages
}

pub fn Plan.writes(self) -> Int {
  @rounds.sum(round => round.pages.size + round.ending.writes())
}

fn Ending.writes(self) -> Int {
  match self {
    :commit(blocks) => blocks.size
    :compaction(tree) => tree_cost(tree)
    :checkpoint(writes) => writes
  }
}

pub fn Plan.carry_out(self, edit live: Live, edit store: Store) fails Problem {
  for round in @rounds {
    match round.ending {
      :commit(blocks) => store.commit(round.pages, blocks)
      :compaction(tree) => store.save_tree(round.pages, tree)
      :checkpoint(_) => store.save_tree(round.pages, live.tree)
    }

    for op in round.ops { live.retire(op) }
  }

  if @rounds.last()?.ending is some(:compaction(_) | :checkpoint(_)) { live.drop_saved_tails() }
}
