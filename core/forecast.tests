import random { Rng }
import ./disk { block_size }
import ./layout { Layout }
import ./plan { Plan }
import ./tree { Tree }

// The names are long, so that a few of them change how many blocks the table takes.
fn act(edit live: Live, edit store: Store, edit rng: Rng) {
  paths = List.filled_by(4, i => "/{"n".repeat(660 * (i + 1))}")
  (path, other) = (paths[rng.below(4)], paths[rng.below(4)])
  size = [20, 4000, block_size, rng.below(4 * block_size)][rng.below(4)]
  live.create(path, :file) catch :exists {}
  match rng.below(14) {
    0..=3 => live.append(store.disk, path, "a".repeat(size))
    4..=7 => live.write(store.disk, path, rng.below(2 * block_size), "w".repeat(size))
    8 | 9 => live.resize(store.disk, path, size)
    10 => live.rename(path, other)
    11 | 12 => live.remove(path)
    else => {
      (needed, _) = live.graph.needed(live.latest.needs_of_sync(live.tree, live.tree.find(path)))
      Plan.short(live, store, needed).carry_out(edit live, edit store)
    }
  }
}

test "a forecast is the plan's own count, and no longer run beats its floor" (seed: Int) {
  var rng = random.new(seed)
  (log_blocks, data_blocks) = ([1, 3, 40][rng.below(3)], [6, 12, 200][rng.below(3)])
  block_count = u32(7 + log_blocks + data_blocks)
  layout = Layout { block_count, log_blocks: u32(log_blocks), name_blocks: 2 }
  var store = Store.format(layout), live = Live.new(Tree.new(), layout)
  for _ in 0..4 {
    for _ in 0..15 {
      act(edit live, edit store, edit rng) catch :volume_full {}
    }

    limit = [rng.below(20), 1000][rng.below(2)]
    var forecast = Forecast.new(live, store, limit), floor = 0
    for id in live.pending.ops.keys() {
      floor = max(floor, forecast.floor())
      predicted = forecast.add(id, live, store)
      plan = Plan.in_order(live, store, forecast.ops, forecast.starts)
      expect plan.rounds[1..].map(round => round.ops[0]) == forecast.starts
      if plan.rounds.last()?.ending is some(:compaction(compaction)) {
        expect compaction.table.size == forecast.table_size
      }

      expect floor <= plan.writes()
      expect if plan.writes() <= limit { predicted == plan.writes() } else { predicted is none }
    }
  }
}
