import random
import ./disk { block_size }
import ./layout { Layout }
import ./workloads { nearly_full, short_plan }

test "no checkpoint is cheaper than the floor that a sync is compared with" (seed: Int) {
  var rng = random.new(seed)
  var (live, store) = nearly_full(Layout { block_count: 100, log_blocks: 80, name_blocks: 1 })
  live.resize(store.disk, "/db", (8 + rng.below(4)) * block_size)
  live.create("/other", :file)
  for _ in 0..40 {
    path = if rng.chance(0.5) { "/db" } else { "/other" }
    for _ in 0..rng.below(6) {
      at = rng.below(3 * block_size)
      live.write(store.disk, path, at, rng.bytes(rng.below(2000))) catch :volume_full {}
    }

    expect live.space.lender_count
      == live.pending.ops.keys().count(id => is_lender(live.pending, id))
    short = short_plan(live, store, path)
    bound = max(bound_from_round_count(live), bound_from_own_rounds(short, live))
    expect checkpoint_floor(live) + bound <= Plan.full(live, store).writes()
    if rng.chance(0.3) { short.carry_out(edit live, edit store) }
  }
}
