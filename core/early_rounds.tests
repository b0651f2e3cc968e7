import random
import ./cost { tree_cost }
import ./plan { Plan }
import ./workloads { Workload, pick_volume }

const workload = Workload {
  file_count: 5,
  name_size: 500,
  weights: [
    (:append, 5),
    (:write, 7),
    (:resize, 4),
    (:rename, 2),
    (:remove, 3),
    (:discard, 4),
    (:step, 1),
    (:sync, 1),
  ],
}

test "the count is a checkpoint's own, or less by some of a compaction's tails" (seed: Int) {
  var rng = random.new(seed)
  var (live, store) = pick_volume(edit rng, log_sizes: [1, 4, 400], data_sizes: [6, 12, 30])
  for _ in 0..60 {
    for _ in 0..rng.below(6) {
      workload.act(edit live, edit store, edit rng) catch :volume_full {}
    }

    (full, found) = (Plan.full(live, store), live.early_rounds.recount(live))
    expect live.early_rounds.least_count() < full.rounds.size
    expect found.rounds.op_counts.reversed()
      == full.rounds[..full.rounds.size - 1].map(round => round.ops.size)
    expect found.rounds == EarlyRounds.new().recount(live).rounds

    counted = found.least_writes(live, store) + live.cache.page_count() + tree_cost(live.tree)
    compactions = full.rounds.count(it => it.ending is :compaction(_) | :later_compaction(_, _))
    expect counted <= full.writes() <= counted + 5 * compactions
    if rng.chance(0.7) { live.keep_recount(found) }
  }
}
