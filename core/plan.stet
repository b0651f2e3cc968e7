// Decides what a sync will write, and then writes it.
import ./compaction { Compaction }
import ./disk { Block, Disk, Page }
import ./graph { OpId }
import ./live { Live }
import ./log { frame }
import ./patch
import ./problem { Problem }
import ./replay { Commit }
import ./rounds
import ./store { Store, tree_cost }
import ./tree { NodeId, Record }

// A commit goes in the log if it fits. Otherwise it's merged with what's saved into a new table,
// which empties the log and still leaves unrelated operations in memory. A checkpoint makes its
// table from the live tree, so it only holds how many writes that takes.
pub type Ending = commit(List<List<u8>>, List<Record>) | compaction(Compaction) | checkpoint(Int)

pub data Round { ops: List<OpId>, page_count: Size, ending: Ending }
pub data Plan { rounds: List<Round> }

// Saves these operations, or all that are pending if that takes fewer writes.
pub fn Plan.cheapest(live: Live, store: Store, ops: [OpId]) -> Plan fails Problem {
  short = Plan.short(live, store, ops)

  // No checkpoint writes less than this, so most syncs never look at the other operations.
  if short.writes() <= live.cache.page_count() + tree_cost(live.tree) { return short }
  full = Plan.full(live, store)
  if full.writes() < short.writes() { full } else { short }
}

// Saves every pending operation.
pub fn Plan.full(live: Live, store: Store) -> Plan fails Problem {
  var groups = rounds.split(live.graph, live.pending.keys())
  ops = groups.pop() else []
  var plan = plan_commits(live, store, groups)
  plan.rounds.push(Round {
    page_count: count_pages(live, ops),
    ops,
    ending: :checkpoint(tree_cost(live.tree)),
  })

  plan
}

// Saves just these operations, which are in order and include all that they need.
pub fn Plan.short(live: Live, store: Store, ops: [OpId]) -> Plan fails Problem {
  plan_commits(live, store, rounds.split(live.graph, ops))
}

fn plan_commits(live: Live, store: Store, take groups: List<List<OpId>>) -> Plan fails Problem {
  var plan = Plan { rounds: [] }, room = store.log.capacity - store.log.used
  for i, ops in take groups {
    commit = Commit { number: store.last_commit + i + 1, records: records_of(live, ops) }
    blocks = frame(commit)
    var records = take commit.records
    for op in ops {
      if live.pending.at(op).replaced is some(node) {
        records.push(Record { node, change: :remove })
      }
    }

    page_count = count_pages(live, ops)
    if blocks.size <= room {
      room -= blocks.size
      plan.rounds.push(Round { ops, page_count, ending: :commit(blocks, records) })
    } else {
      room = store.log.capacity
      plan.rounds.push(Round {
        ops,
        page_count,
        ending: :compaction(plan.compaction(store, records)),
      })
    }
  }

  plan
}

// Merges these records with all that will be saved once the rounds so far have been.
fn Plan.compaction(self, store: Store, records: [Record]) -> Compaction fails Problem {
  var batches: List<[Record]> = [records]
  for round in reverse @rounds {
    match round.ending {
      :commit(_, logged) => batches.push(logged)
      :compaction(earlier) => return Compaction.of(earlier.table, batches.reversed())
      :checkpoint(_) => panic("a checkpoint is the last round")
    }
  }

  batches.push(store.logged)
  Compaction.of(store.table, batches.reversed())
}

// A run of writes at the end of one file becomes one record.
fn records_of(live: Live, ops: [OpId]) -> List<Record> {
  var records = List<Record>(), open_runs = Map<NodeId, Size>()
  for op in ops {
    record = live.pending.at(op).record
    if record.change is :write(write) {
      if not write.reaches_last_page() {
        open_runs.swap_remove(record.node)
      } else if open_runs.get(record.node) is some(at) and edit records[at].change is :write(run) {
        run.absorb(write)
        continue
      } else {
        open_runs[record.node] = records.size
      }
    }

    records.push(record)
  }

  records
}

// A page whose block is freed in the same round is never written.
fn count_pages(live: Live, ops: [OpId]) -> Size {
  if not frees_own_pages(live, ops) { return ops.sum(op => live.pending.at(op).drafts.size) }
  var blocks = Set<Block>()
  for op in ops {
    pending = live.pending.at(op)
    for block in pending.freed { blocks.swap_remove(block) }
    blocks.extend(pending.blocks())
  }

  blocks.size
}

// This may say yes when the page is from an earlier round.
fn frees_own_pages(live: Live, ops: [OpId]) -> Bool {
  ops.any(op => live.pending.at(op).frees_unsaved)
}

// The rounds before this one have been saved, so a patch's base is in this round or on the disk.
// Nothing has reused its block, since it's the patch's own operation that frees it.
fn pages_of(live: Live, disk: Disk, ops: [OpId]) -> List<(Block, Page)> {
  var pages = List<(Block, Page)>(), latest = Map<Block, Page>()
  is_plain = not frees_own_pages(live, ops)
  for op in ops {
    pending = live.pending.at(op)
    for i, block in pending.blocks() {
      page = match pending.drafts[i] {
        :whole(whole) => copy whole
        :patched(revision) => {
          var base = latest.swap_remove(revision.base) else disk.page(revision.base)
          base.edit_value(bytes => patch.apply(revision.patch, edit bytes))
          base
        }
      }

      if is_plain { pages.push((block, page)) } else { latest[block] = page }
    }

    for block in pending.freed { latest.swap_remove(block) }
  }

  if is_plain { pages } else { latest.into_list() }
}

pub fn Plan.writes(self) -> Int {
  @rounds.sum(round => round.page_count + round.ending.writes())
}

fn Ending.writes(self) -> Int {
  match self {
    :commit(blocks, _) => blocks.size
    :compaction(compaction) => compaction.writes()
    :checkpoint(writes) => writes
  }
}

pub fn Plan.carry_out(self, edit live: Live, edit store: Store) fails Problem {
  for round in @rounds {
    pages = pages_of(live, store.disk, round.ops)
    match round.ending {
      :commit(blocks, records) => store.commit(pages, blocks, records)
      :compaction(compaction) => store.compact(pages, compaction)
      :checkpoint(_) => store.save_tree(pages, live.tree)
    }

    live.retire(round.ops)
  }

  if @rounds.last()?.ending is some(:compaction(_) | :checkpoint(_)) { live.drop_saved_tails() }
}
