// Makes the same random calls on the package and on its plain version. They have to give the same
// answers and reports, leave the same bytes in the log and the data blocks, and mount each other's
// disks. Only the order of a table's entries is free to differ.
import justsync { Crash, Disk, Volume, block_size }
import random { Rng }
import ./driver { pick_file_call }
import ./model { Call }
import ./plain/disk as plain_disk
import ./plain/layout { Layout }
import ./plain/volume as plain

table Shape  | block_count: u32 | log_blocks: u32 | name_blocks: u32 | name_size: Size {
  roomy      | 700              | 40              | 1                | 1
  short_log  | 300              | 1               | 1                | 1
  few_blocks | 40               | 8               | 1                | 1
  wide_table | 300              | 3               | 12               | 900
  few_names  | 60               | 4               | 1                | 500
  cramped    | 14               | 2               | 1                | 1
}

fn Shape.layout(self) -> Layout {
  Layout { block_count: @block_count, log_blocks: @log_blocks, name_blocks: @name_blocks }
}

data Pair { fast: Volume, slow: plain.Volume, shape: Shape, rng: Rng }

fn Pair.new(shape: Shape, seed: Int) -> Pair {
  Pair {
    fast: Volume.format(shape.block_count, shape.log_blocks, shape.name_blocks),
    slow: plain.Volume.format(shape.block_count, shape.log_blocks, shape.name_blocks),
    shape,
    rng: random.new(seed),
  }
}

test "the package gives the plain version's answers" (shape: Shape, seed: Int) {
  var pair = Pair.new(shape, seed)
  for _ in 0..120 {
    for _ in 0..pair.rng.below(6) { pair.make_call(pair.pick_call()) }
    match pair.rng.below(30) {
      0 => pair.save(none)
      1 => pair.crash()
      2 => pair.compare_disks()
      3 => pair.compare_files("/")
      4..=7 => pair.edit_pages()
      else => pair.save(pair.pick_path())
    }
  }

  pair.compare_disks()
  pair.compare_files("/")
}

test "so do its steps, and all that follows them" (shape: Shape, seed: Int) {
  var pair = Pair.new(shape, seed)
  for _ in 0..60 {
    for _ in 0..pair.rng.below(12) { pair.make_call(pair.pick_call()) }
    match pair.rng.below(30) {
      0 => pair.save(none)
      1 => pair.crash()
      2 => pair.compare_disks()
      3..=5 => pair.compare_files("/")
      6..=9 => pair.edit_pages()
      10..=14 => pair.save(pair.pick_path())
      else => pair.take_step(pair.rng.below(if pair.rng.chance(0.8) { 4 } else { 20 }))
    }
  }

  pair.compare_disks()
  pair.compare_files("/")
}

test "so do discards, among files that take each other's blocks" (shape: Shape, seed: Int) {
  var pair = Pair.new(shape, seed)
  for _ in 0..30 {
    for _ in 0..pair.rng.below(30) { pair.make_call(pick_file_call(edit pair.rng)) }
    pair.compare_files("/")
    match pair.rng.below(12) {
      0 => pair.save(none)
      1 => pair.crash()
      2..=4 => pair.edit_pages()
      5..=7 => pair.take_step(pair.rng.below(4))
      else => pair.save(pair.pick_path())
    }
  }

  pair.compare_disks()
}

test "so do many steps in a row, through large writes that were partly undone" (seed: Int) {
  var pair = Pair.new(each(Shape.roomy, :short_log, :few_blocks), seed)
  for _ in 0..12 {
    (path, size) = ("/{pair.rng.below(3)}", pair.rng.below(20) * block_size)
    pair.make_call(:create(path))
    pair.make_call(
      if pair.rng.chance(0.4) { :resize(path, size) } else { pick_file_call(edit pair.rng) }
    )
  }

  while pair.fast.pending_count() > 0 {
    pair.take_step(max(pair.fast.least_budget(), 1 + pair.rng.below(4)))
  }

  pair.compare_disks()
}

// What a call returned, or why it failed, in a form that both versions share.
fn outcome<E: Shown>(call: fn() -> Text fails E) -> Text {
  call() catch problem { "{problem}" }
}

fn Pair.make_call(edit self, call: Call) {
  expect outcome(() => run_fast(edit @fast, call)) == outcome(() => run_slow(edit @slow, call))
  @compare_counts()
}

fn run_fast(edit volume: Volume, call: Call) -> Text {
  match call {
    :make_folder(path) => volume.make_folder(path)
    :create(path) => volume.create(path)
    :append(path, bytes) => volume.append(path, bytes)
    :write(path, offset, bytes) => volume.write(path, offset, bytes)
    :resize(path, size) => volume.resize(path, size)
    :rename(from, to) => volume.rename(from, to)
    :remove(path) => volume.remove(path)
    :discard(path) => return "{volume.discard(path)} dropped"
  }

  "done"
}

fn run_slow(edit volume: plain.Volume, call: Call) -> Text {
  match call {
    :make_folder(path) => volume.make_folder(path)
    :create(path) => volume.create(path)
    :append(path, bytes) => volume.append(path, bytes)
    :write(path, offset, bytes) => volume.write(path, offset, bytes)
    :resize(path, size) => volume.resize(path, size)
    :rename(from, to) => volume.rename(from, to)
    :remove(path) => volume.remove(path)
    :discard(path) => return "{volume.discard(path)} dropped"
  }

  "done"
}

// Syncs the path, or with none, makes a checkpoint.
fn Pair.save(edit self, path: Text?) {
  if path is some(synced) {
    expect outcome(() => "{@fast.explain(synced)}") == outcome(() => "{@slow.explain(synced)}")
    expect outcome(() => "{@fast.sync(synced)}") == outcome(() => "{@slow.sync(synced)}")
  } else {
    expect outcome(() => "{@fast.checkpoint()}") == outcome(() => "{@slow.checkpoint()}")
  }

  @compare_counts()
}

fn Pair.take_step(edit self, budget: Size) {
  expect @fast.least_budget() == @slow.least_budget()
  expect outcome(() => "{@fast.write_back(budget)}") == outcome(() => "{@slow.write_back(budget)}")
  @compare_counts()
}

// Changes a few bytes of the same pages again and again, as a database does.
fn Pair.edit_pages(edit self) {
  path = @pick_path()
  for _ in 0..@rng.below(12) {
    offset = @rng.below(2) * block_size
    var page = @slow.read(path, offset, block_size) catch _ { return }
    expect @fast.read(path, offset, block_size) == page
    page.grow_to(block_size, 0)
    for _ in 0..@rng.below(4) { page[@rng.below(block_size)] = u8(@rng.below(256)) }
    @make_call(:write(path, offset, page))
  }
}

// Cuts the power in a save. Both go on from the disk that the plain version left.
fn Pair.crash(edit self) {
  steps = @rng.below(8)
  @fast.cut_power_after(steps)
  @slow.cut_power_after(steps)
  @save(if @rng.chance(0.3) { none } else { @pick_path() })

  seed = @rng.below(1 << 30)
  (fast_crash, slow_crash): (Crash, plain.Crash) = match @rng.below(3) {
    0 => (:lose_all, :lose_all)
    1 => (:keep_all, :keep_all)
    else => (:scramble(seed), :scramble(seed))
  }

  (fast_disk, slow_disk) = (@fast.after_crash(fast_crash), @slow.after_crash(slow_crash))
  @fast = Volume.mount(fast_disk)
  @slow = plain.Volume.mount(slow_disk)
  @compare_files("/")

  @fast = Volume.mount(to_fast(slow_disk))
  @slow = plain.Volume.mount(to_slow(fast_disk))
  @compare_files("/")
  @slow = plain.Volume.mount(slow_disk)
}

fn to_fast(disk: plain.Disk) -> Disk {
  var other = Disk.new(disk.block_count)
  for block in 0..disk.block_count { other.write(u32(block), disk.read(u32(block))) }
  other.flush()
  other.after_crash(:lose_all)
}

fn to_slow(disk: Disk) -> plain.Disk {
  var other = plain_disk.Disk.new(disk.block_count)
  for block in 0..disk.block_count { other.write(u32(block), disk.read(u32(block))) }
  other.flush()
  other
}

fn Pair.compare_counts(self) {
  expect @fast.pending_count() == @slow.pending_count()
  expect @fast.free_blocks() == @slow.free_blocks()
  expect @fast.traffic().writes == @slow.traffic().writes
  expect @fast.traffic().flushes == @slow.traffic().flushes
}

fn Pair.compare_files(self, path: Str) {
  if @slow.kind(path) == :file {
    expect @fast.read(path) == @slow.read(path)
    for offset in 0..@slow.file_size(path) + 1500 by 1500 {
      expect @fast.read(path, offset, 2000) == @slow.read(path, offset, 2000)
    }

    return
  }

  expect @fast.list(path) == @slow.list(path)
  for name in @slow.list(path) { @compare_files("{path}/{name}") }
}

fn Pair.compare_disks(self) {
  (fast, slow) = (@fast.after_crash(), @slow.after_crash())
  layout = @shape.layout()
  for block in 1..layout.block_count {
    if layout.table_start(0) <= block < layout.data_start() { continue }
    expect fast.read(u32(block)) == slow.read(u32(block))
  }

  Pair { ..self, fast: Volume.mount(fast), slow: plain.Volume.mount(slow) }.compare_files("/")
}

fn Pair.pick_call(edit self) -> Call {
  match @rng.below(21) {
    0 | 1 => :make_folder(@pick_place())
    2..=5 => :create(@pick_place())
    6..=9 => :append(@pick_path(), @pick_bytes())
    10..=12 => :write(@pick_path(), @pick_size(), @pick_bytes())
    13 | 14 => :resize(@pick_path(), @pick_size())
    15..=17 => :rename(@pick_path(), @pick_place())
    18 | 19 => :remove(@pick_path())
    else => :discard(@pick_path())
  }
}

// Walks down from the root, usually to a file. A few paths are spelled oddly, or are refused.
fn Pair.pick_path(edit self) -> Text {
  var path = "/"
  while @rng.chance(0.9) {
    names = @slow.list(path) catch _ { break }
    name = @rng.choice(names) else break
    path = if path == "/" { "/{name}" } else { "{path}/{name}" }
  }

  match @rng.below(60) {
    0 => "/{path}//"
    1 => "{path}/.."
    2 => "{path}/./a"
    3 => "{path}/x/."
    4 => path[1..]
    else => path
  }
}

fn Pair.pick_place(edit self) -> Text {
  path = @pick_path()
  if @rng.chance(0.15) { return path }
  folder = if @rng.chance(0.6) { path.cut_last('/').0 } else { path[..] }
  "{folder}/{["a", "b", "cc", "d", "é"][@rng.below(5)].repeat(@shape.name_size)}"
}

fn Pair.pick_size(edit self) -> Size {
  match @rng.below(4) {
    0 | 1 => @rng.below(200)
    2 => (1 + @rng.below(2)) * block_size - 1 + @rng.below(3)
    else => @rng.below(3 * block_size)
  }
}

fn Pair.pick_bytes(edit self) -> List<u8> {
  size = @pick_size()
  if @rng.chance(0.1) { List.filled(size, u8(0)) } else { @rng.bytes(size) }
}
