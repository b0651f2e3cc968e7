import ./disk { block_size }
import ./layout { Layout }
import ./plan { Plan }
import ./workloads { blank_volume, short_plan }

test "the tree holds a tail that has left the log, until a compaction ends a plan" {
  var (live, store) = blank_volume(Layout { block_count: 20, log_blocks: 1, name_blocks: 1 })
  for path in ["/a", "/old", "/new"] { live.create(path, :file) }
  live.resize(store.disk, "/old", (live.space.free_blocks - 1) * block_size)
  Plan.full(live, store).carry_out(edit live, edit store)
  live.append(store.disk, "/a", "tail")
  short_plan(live, store, "/a").carry_out(edit live, edit store)
  expect live.logged_tails.count(_ => true) == 1 and live.tree.totals.tails == 1

  // The log is full, so the removal takes a compaction. The write into its block is then logged.
  live.remove("/old")
  live.resize(store.disk, "/new", block_size)
  short_plan(live, store, "/new").carry_out(edit live, edit store)
  expect live.logged_tails.count(_ => true) == 0 and live.tree.totals.tails == 1

  live.create("/b", :file)
  short_plan(live, store, "/b").carry_out(edit live, edit store)
  expect live.tree.totals.tails == 0 and live.read(store.disk, "/a", 0, 9) == "tail"
}
