import random { Rng }
import ./disk { Block, block_size }
import ./layout { Layout }
import ./live { Live }
import ./plan { Plan }
import ./store { Store }
import ./workloads { blank_volume }
import ./write_back { Step, least_budget }

data Scene { live: Live, store: Store, tallies: Tallies = Tallies.new() }

fn Scene.new(data_blocks: u32) -> Scene {
  layout = Layout { block_count: 105 + data_blocks, log_blocks: 100, name_blocks: 1 }
  (live, store) = blank_volume(layout)
  Scene { live, store }
}

fn Scene.update(edit self) { _ = @tallies.update(@live.graph, @live.pending) }
fn Scene.last_op(self) -> OpId { @live.graph.next_id - 1 }

fn Scene.plan_for(self, id: OpId) -> Plan {
  Plan.short(@live, @store, @live.graph.needed([Need { on: id, reason: :contents }]).0)
}

fn Scene.save(edit self, id: OpId) {
  plan = @plan_for(id)
  plan.carry_out(edit @live, edit @store)
  for saved in plan.rounds.flat_map(round => round.ops) { @tallies.forget(saved) }
}

fn Scene.take_step(edit self, extra_budget: Size) {
  step = Step.within(least_budget(@live, @store) + extra_budget, @live, @store)
  step.carry_out(edit @live, edit @store)
  for saved in step.plan.rounds.flat_map(round => round.ops) { @tallies.forget(saved) }
  if step.pages_ahead > 0 and @live.pending.ops.first_key() is some(oldest) {
    @tallies.note_written_ahead(oldest)
  }
}

fn Scene.discard(edit self, path: Str) {
  before = copy @live.graph
  _ = @live.discard(path)
  dropped = before.needs.keys().filter(id => not @live.graph.needs.has(id))
  @tallies.drop(dropped, before, has_borrowed: true)
  for id in @live.graph.needs.keys() {
    for need in @live.graph.needs.at(id)[before.needs.at(id).size..] {
      @tallies.note_need(id, need.on)
    }
  }
}

fn Scene.act(edit self, edit rng: Rng, file_count: Size) {
  (path, other) = ("/{rng.below(file_count)}", "/{rng.below(file_count)}")
  size = [0, 20, block_size, 3 * block_size][rng.below(4)]
  @live.create(path, :file) catch :exists {}
  match rng.below(13) {
    0..=2 => @live.append(@store.disk, path, "a".repeat(size))
    3..=6 => @live.write(@store.disk, path, 0, "w".repeat(size))
    7 => @live.resize(@store.disk, path, size)
    8 | 9 => @live.rename(path, other)
    10 => @live.remove(path)
    11 => @discard(path)
    else => if rng.choice(@live.pending.ops.keys()) is some(id) { @save(id) }
  }
}

// The most pages that saving the operation writes for one file in one round.
fn Scene.largest_write(self, id: OpId) -> Size {
  var largest: Size = 0
  for round in @plan_for(id).rounds {
    var owners = Map<Block, NodeId>()
    for saved in round.ops {
      op = @live.pending.ops.at(saved)
      for block in @live.pending.freed(op) { owners.swap_remove(block) }
      for block in @live.pending.blocks_of(op) { owners[block] = @live.pending.node_of(op) }
    }

    for _, file in owners { largest = max(largest, owners.count((_, it) => it == file)) }
  }

  largest
}

// It calls `check` now and then, just after an update.
fn play<E>(
  seed: Int,
  file_count: Size,
  is_rationed: Bool,
  takes_steps: Bool,
  check: fn(Scene) fails E,
) {
  var scene = Scene.new(u32(3 * file_count)), rng = random.new(seed)
  for step in 1..=200 {
    scene.act(edit rng, file_count) catch :volume_full {}
    if takes_steps and step % 5 == 0 { scene.take_step(rng.below(3)) }
    if is_rationed { scene.tallies.spare_recounts = 0 }
    if step % 2 == 0 { scene.update() }
    if step % 50 == 0 { check(scene) }
  }
}

// That's both fewer and more than a tally keeps apart.
type FileCount = Int where 2 <= it <= 24

test "no count hides a large write, even when recounts are rationed" (
  seed: Int,
  file_count: FileCount,
  is_rationed: Bool,
) {
  play(seed, file_count, is_rationed, each(false, true), scene => {
    for id in scene.live.pending.ops.keys() {
      expect scene.tallies.pages_behind(id) >= scene.largest_write(id)
    }
  })
}

test "counts that were kept through syncs are the same as new ones" (
  seed: Int,
  file_count: FileCount,
) {
  play(seed, file_count, is_rationed: false, takes_steps: each(false, true), check: scene => {
    var fresh = Tallies.new()
    for id in fresh.update(scene.live.graph, scene.live.pending) {
      expect scene.tallies.pages_behind(id) == fresh.pages_behind(id)
    }
  })
}

test "a count falls to 0 when the pages behind it are saved, however far back they are" {
  var scene = Scene.new(200)
  for path in ["/upload", "/tmp"] { scene.live.create(path, :file) }
  scene.live.resize(scene.store.disk, "/tmp", 150 * block_size)
  scene.live.resize(scene.store.disk, "/upload", 49 * block_size)
  scene.live.write(scene.store.disk, "/upload", 0, "u")
  upload = scene.last_op()
  for _ in 0..1000 { scene.live.append(scene.store.disk, "/tmp", "t") }
  scene.live.remove("/tmp")
  scene.update()
  expect scene.tallies.pages_behind(scene.last_op()) == 49

  scene.save(upload)
  scene.tallies.spare_recounts = 0
  scene.update()
  expect scene.tallies.pages_behind(scene.last_op()) == 0
}

test "a count that rises after a discard is passed on, even when recounts are rationed" {
  var scene = Scene.new(3)
  for path in ["/upload", "/wal", "/tmp"] { scene.live.create(path, :file) }
  scene.live.resize(scene.store.disk, "/tmp", 1)
  scene.live.resize(scene.store.disk, "/upload", 2 * block_size)
  scene.live.rename("/upload", "/wal")
  scene.live.rename("/wal", "/upload")
  scene.live.create("/wal", :file)

  // The log depends on the upload for its name, but only on the cut by way of /tmp.
  scene.live.resize(scene.store.disk, "/upload", 0)
  scene.live.write(scene.store.disk, "/tmp", 0, "t")
  scene.live.resize(scene.store.disk, "/tmp", block_size + 1)
  for _ in 0..2 { scene.live.append(scene.store.disk, "/wal", "w") }
  scene.update()
  expect scene.tallies.pages_behind(scene.last_op()) == 2

  scene.discard("/tmp")
  scene.tallies.spare_recounts = 0
  scene.update()
  expect scene.tallies.pages_behind(scene.last_op()) == 3
}
