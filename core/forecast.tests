import random
import ./plan { Plan }
import ./workloads { Workload, pick_volume }

const workload = Workload {
  file_count: 4,
  name_size: 660,
  weights: [(:append, 4), (:write, 4), (:resize, 2), (:rename, 1), (:remove, 2), (:sync, 1)],
}

test "a forecast is the plan's own count, and no longer run beats its floor" (seed: Int) {
  var rng = random.new(seed)
  var (live, store) = pick_volume(edit rng, log_sizes: [1, 3, 40], data_sizes: [6, 12, 200])
  for _ in 0..4 {
    for _ in 0..15 {
      workload.act(edit live, edit store, edit rng) catch :volume_full {}
    }

    limit = [rng.below(20), 1000][rng.below(2)]
    var forecast = Forecast.new(live, store, limit), floor = 0
    for id in live.pending.ops.keys() {
      floor = max(floor, forecast.floor())
      predicted = forecast.add(id, live)
      plan = Plan.in_order(live, store, forecast.ops, forecast.starts)
      expect plan.rounds[1..].map(round => round.ops[0]) == forecast.starts
      if plan.rounds.last()?.ending is some(:compaction(compaction)) {
        expect compaction.table.size == forecast.table_size
      }

      expect floor <= plan.writes()
      expect if plan.writes() <= limit { predicted == plan.writes() } else { predicted is none }
    }
  }
}
