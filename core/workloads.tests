// Volumes and random calls, for the tests in this folder that look inside a Live and a Store.
import random { Rng }
import ./disk { block_size }
import ./layout { Layout }
import ./live { Live }
import ./plan { Plan }
import ./store { Store }
import ./tree { Tree }
import ./write_back { Step, least_budget }

pub fn blank_volume(layout: Layout) -> (Live, Store) {
  (Live.new(Tree.new(), layout), Store.format(layout))
}

// One file fills all but a block of the volume, so each overwrite reuses the block that the last
// one freed, and is a round of its own.
pub fn nearly_full(layout: Layout) -> (Live, Store) {
  var (live, store) = blank_volume(layout)
  live.create("/db", :file)
  live.resize(store.disk, "/db", (live.space.free_blocks - 1) * block_size)
  Plan.full(live, store).carry_out(edit live, edit store)
  (live, store)
}

// Its log and its data each have one of these numbers of blocks.
pub fn pick_volume(edit rng: Rng, log_sizes: [u32], data_sizes: [u32]) -> (Live, Store) {
  log_blocks = log_sizes[rng.below(log_sizes.size)]
  data_blocks = data_sizes[rng.below(data_sizes.size)]
  blank_volume(Layout { block_count: 7 + log_blocks + data_blocks, log_blocks, name_blocks: 2 })
}

// A sync's plan, if it doesn't fall back to a checkpoint.
pub fn short_plan(live: Live, store: Store, path: Str) -> Plan {
  (needed, _) = live.graph.needed(live.latest.needs_of_sync(live.tree, live.tree.find(path)))
  Plan.short(live, store, needed)
}

pub type Action = append | write | resize | rename | remove | discard | step | sync

// The files' names are multiples of `name_size`. If that's large, a few of them change how many
// blocks the table takes. Each action is chosen in proportion to its weight.
pub data Workload { file_count: Size, name_size: Size, weights: List<(Action, Size)> }

// Takes one random action, which may be refused for lack of space.
pub fn Workload.act(self, edit live: Live, edit store: Store, edit rng: Rng) {
  (path, other) = (@pick_path(edit rng), @pick_path(edit rng))
  size = [20, 4000, block_size, rng.below(4 * block_size)][rng.below(4)]
  live.create(path, :file) catch :exists {}
  match @pick_action(edit rng) {
    :append => live.append(store.disk, path, "a".repeat(size))
    :write => live.write(store.disk, path, rng.below(2 * block_size), "w".repeat(size))
    :resize => live.resize(store.disk, path, size)
    :rename => live.rename(path, other)
    :remove => live.remove(path)
    :discard => _ = live.discard(path)
    :step => Step.within(least_budget(live, store), live, store).carry_out(edit live, edit store)
    :sync => short_plan(live, store, path).carry_out(edit live, edit store)
  }
}

fn Workload.pick_path(self, edit rng: Rng) -> Text {
  "/{"n".repeat(@name_size * (rng.below(@file_count) + 1))}"
}

fn Workload.pick_action(self, edit rng: Rng) -> Action {
  actions = @weights.flat_map(((action, weight)) => List.filled(weight, action))
  actions[rng.below(actions.size)]
}
