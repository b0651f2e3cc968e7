import random { Rng }
import ./disk { block_size }
import ./layout { Layout }
import ./plan { Plan }
import ./store { tree_cost }
import ./tree { Tree }
import ./write_back { Step, least_budget }

fn act(edit live: Live, edit store: Store, edit rng: Rng) {
  paths = List.filled_by(5, i => "/{"n".repeat(500 * (i + 1))}")
  (path, other) = (paths[rng.below(5)], paths[rng.below(5)])
  size = [20, 4000, block_size, rng.below(4 * block_size)][rng.below(4)]
  live.create(path, :file) catch :exists {}
  match rng.below(27) {
    0..=4 => live.append(store.disk, path, "a".repeat(size))
    5..=11 => live.write(store.disk, path, rng.below(2 * block_size), "w".repeat(size))
    12..=15 => live.resize(store.disk, path, size)
    16 | 17 => live.rename(path, other)
    18..=20 => live.remove(path)
    21..=24 => _ = live.discard(path)
    25 => Step.within(least_budget(live, store), live, store).carry_out(edit live, edit store)
    else => {
      (needed, _) = live.graph.needed(live.latest.needs_of_sync(live.tree, live.tree.find(path)))
      Plan.short(live, store, needed).carry_out(edit live, edit store)
    }
  }
}

test "the count is a checkpoint's own, or less by some of a compaction's tails" (seed: Int) {
  var rng = random.new(seed)
  (log_blocks, data_blocks) = ([1, 4, 400][rng.below(3)], [6, 12, 30][rng.below(3)])
  block_count = u32(7 + log_blocks + data_blocks)
  layout = Layout { block_count, log_blocks: u32(log_blocks), name_blocks: 2 }
  var store = Store.format(layout), live = Live.new(Tree.new(), layout)
  for _ in 0..60 {
    for _ in 0..rng.below(6) {
      act(edit live, edit store, edit rng) catch :volume_full {}
    }

    (full, found) = (Plan.full(live, store), live.early_rounds.recount(live))
    expect live.early_rounds.least_count() < full.rounds.size
    expect found.rounds.op_counts.reversed()
      == full.rounds[..full.rounds.size - 1].map(round => round.ops.size)
    expect found.rounds == EarlyRounds.new().recount(live).rounds

    counted = found.least_writes(live, store) + live.cache.page_count() + tree_cost(live.tree)
    compactions = full.rounds.count(it => it.ending is :compaction(_) | :later_compaction(_, _))
    expect counted <= full.writes() <= counted + 5 * compactions
    if rng.chance(0.7) { live.keep_recount(found) }
  }
}
