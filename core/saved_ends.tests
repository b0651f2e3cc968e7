import random
import ./disk { block_size }
import ./graph { Need }
import ./layout { Layout }
import ./plan { Plan }
import ./workloads { blank_volume }

test "a file's saved end is found, however many of its writes are saved" (seed: Int) {
  var (live, store) = blank_volume(Layout { block_count: 2000, log_blocks: 1000, name_blocks: 1 })
  var unsaved = List<(OpId, Contents)>(), rng = random.new(seed)
  live.create("/a", :file)
  node = live.tree.find("/a")
  for _ in 0..100 {
    (op, before) = (live.graph.next_id, copy live.tree.contents(node))
    bytes = rng.bytes([1, 20, 2000, block_size][rng.below(4)])
    match rng.below(12) {
      0..=3 => live.append(store.disk, "/a", bytes)
      4 | 5 => live.write(store.disk, "/a", rng.below(before.size + 20), bytes)
      6 | 7 => live.resize(store.disk, "/a", rng.below(7) * block_size / 2)
      8 => {
        live.remove("/a")
        live.create("/a", :file)  // It gets the same index.
        unsaved.clear()
      }
      else => if rng.choice(live.pending.ops.keys()) is some(on) {
        needed = live.graph.needed([Need { on, reason: :contents }]).0
        Plan.short(live, store, needed).carry_out(edit live, edit store)
      }
    }

    if live.graph.next_id == op + 1 { unsaved.push((op, before)) }
    unsaved.retain(((id, _)) => live.pending.ops.has(id))
    (oldest, saved) = unsaved.first() else continue
    record = live.pending.record(live.pending.ops.at(oldest))
    end = live.saved_ends.find(oldest, node, live.tree.contents(node), record)
    expect end.size == saved.size and end.tail == saved.tail
  }
}
