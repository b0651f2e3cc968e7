import random
import tasks
import ./batch_size { BatchSize }
import ./choice { cheapest_plan }
import ./disk { block_size }
import ./early_rounds { Recount }
import ./layout { Layout }
import ./workloads { blank_volume, nearly_full }

test "a sync that compacts a thousand times doesn't keep a thousand tables in memory" {
  tasks.isolated(limits: tasks.Limits { memory: 24 << 20 }, () => {
    var (live, store) = nearly_full(Layout { block_count: 32_768, log_blocks: 1, name_blocks: 1 })
    for i in 0..2000 { live.write(store.disk, "/db", 0, "{i}") }
    var recount: Recount? = none
    plan = cheapest_plan(live, store, live.pending.ops.keys(), edit recount)
    before = store.disk.traffic.writes
    plan.carry_out(edit live, edit store)
    expect store.disk.traffic.writes == before + plan.writes()
  })
}

test "a sync that ends with a later compaction leaves no tail for a checkpoint to write" {
  var (live, store) = nearly_full(Layout { block_count: 20, log_blocks: 1, name_blocks: 1 })
  for i in 0..4 { live.write(store.disk, "/db", 0, "{i}") }
  live.resize(store.disk, "/db", 0)
  live.append(store.disk, "/db", "x".repeat(live.space.free_blocks * block_size))
  live.resize(store.disk, "/db", 0)
  live.append(store.disk, "/db", "tail")
  plan = Plan.short(live, store, live.pending.ops.keys())
  expect plan.rounds.last()?.ending is some(:later_compaction(_, _))
  plan.carry_out(edit live, edit store)
  expect live.tree.totals.tails == 0 and live.read(store.disk, "/db", 0, 9) == "tail"
}

test "a batch's size is known without making it" (seed: Int) {
  var (live, store) = blank_volume(Layout { block_count: 100_000, log_blocks: 1, name_blocks: 1 })
  var size = BatchSize.new(), rng = random.new(seed)
  for _ in 0..60 {
    (path, next) = ("/{rng.below(2)}", live.graph.next_id)
    count = [1 + rng.below(200), rng.below(2 * block_size), block_size][rng.below(3)]
    live.create(path, :file) catch :exists {}
    near_end = max(live.tree.contents(live.tree.find(path)).size - rng.below(3) * count, 0)
    match rng.below(12) {
      0..=4 => live.append(store.disk, path, rng.bytes(count))
      5..=7 => live.write(store.disk, path, near_end, rng.bytes(count))
      8 | 9 => live.resize(store.disk, path, near_end)
      10 => live.resize(store.disk, path, rng.below(200) * count)
      else => live.remove(path)
    }

    for id in live.pending.ops.keys_from(next) { size.add(live.pending, id) }
    expect size.bytes == Batch.of(live.pending, live.pending.ops.keys()).filled(live).size
  }
}

test "that's so for scattered blocks that are cut, and after a discard has moved them" {
  var (live, store) = nearly_full(Layout { block_count: 400, log_blocks: 1, name_blocks: 1 })
  live.resize(store.disk, "/db", 200 * block_size)
  Plan.full(live, store).carry_out(edit live, edit store)
  for i in 0..live.space.free_blocks {
    live.write(store.disk, "/db", i * 7 % 200 * block_size, "x")
  }

  live.create("/upload", :file)
  for pages in [100, each(0..100)] { live.resize(store.disk, "/upload", pages * block_size) }
  if each(true, false) { _ = live.discard("/db") }
  var size = BatchSize.new()
  for id in live.pending.ops.keys() { size.add(live.pending, id) }
  expect size.bytes == Batch.of(live.pending, live.pending.ops.keys()).filled(live).size
}
