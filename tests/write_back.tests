// Saving the backlog in steps.
import justsync { Crash, Report, Volume, block_size }
import tasks
import ./helpers { Cost, add, checked_sync, cost_of, numbered_pages, pages, restarted }

fn use_temporary_file(edit volume: Volume) {
  add(edit volume, "/tmp", pages(16))
  volume.remove("/tmp")
}

fn step(edit volume: Volume, budget: Size) -> ignorable Cost {
  before = volume.traffic().writes
  report = volume.write_back(budget)
  expect volume.traffic().writes == before + report.writes
  cost_of(report)
}

test "with nothing pending, any budget writes nothing" {
  var volume = Volume.format(4096)
  before = volume.traffic()
  expect volume.least_budget() == 0
  expect volume.write_back(each(0, 1, Size.largest()))
    == Report { method: :nothing, pulled: [], writes: 0, left_pending: 0 }
  expect volume.traffic() == before
}

test "a step doesn't write the pages of temporary files" {
  var volume = Volume.format(4096)
  for _ in 0..100 { use_temporary_file(edit volume) }
  expect volume.pending_bytes() == 6_553_600
  expect step(edit volume, each(8, 1, Size.largest())) == Cost { saved: 300, writes: 1, left: 0 }
}

test "a step writes only the last version of a page" {
  var volume = Volume.format(4096)
  add(edit volume, "/db", pages(1))
  volume.checkpoint()
  for i in 1..=50 { volume.write("/db", 0, List.filled(block_size, u8(i))) }
  expect step(edit volume, 2) == Cost { saved: 50, writes: 2, left: 0 }
  expect restarted(volume).read("/db") == List.filled(block_size, u8(50))
}

fn with_large_table() -> Volume {
  var volume = Volume.format(4096, 1, 64)
  for i in 0..1000 { volume.create("/f{i.zero_pad(3)}") }
  volume.checkpoint()
  volume.append("/f000", "x".repeat(4095))
  volume
}

test "a record that's too long for the log needs a compaction's budget" {
  var volume = with_large_table()
  volume.append("/f001", pages(100))
  before = volume.traffic()
  expect volume.least_budget() == 12
  expect volume.write_back(11) fails :budget_too_small
  expect volume.traffic() == before and volume.pending_count() == 2

  report = volume.write_back(12)
  expect report.method == :compaction and cost_of(report) == Cost { saved: 1, writes: 12, left: 1 }
}

test "the least budget can be that of a longer run, which leaves a smaller table" {
  var volume = with_large_table()
  for name in volume.list("/") { volume.remove("/{name}") }
  expect volume.least_budget() == 1
  expect step(edit volume, 1) == Cost { saved: 1001, writes: 1, left: 0 }
}

test "that's so even if the long record's file stays, and with it the record's tail" {
  var volume = with_large_table()
  for name in volume.list("/")[1..] { volume.remove("/{name}") }
  expect volume.least_budget() == 3
  expect step(edit volume, 3) == Cost { saved: 1000, writes: 3, left: 0 }
}

test "a step's rounds keep the operations in order, where a sync's needn't" {
  var volume = Volume.format(12, log_blocks: 4)
  add(edit volume, "/old", pages(3))
  volume.checkpoint()
  volume.create("/new")
  volume.remove("/old")
  volume.append("/new", pages(2))
  expect "{volume.write_back(4)}" == """
    short commit: 3 operations in 4 writes, 0 left in memory
      round 1: #3 create /new
      round 1: #4 remove /old
      round 2: #5 append 8,192 bytes to /new
    """
}

test "a step looks 1,024 operations past the longest run that fits" {
  var volume = Volume.format(4096)
  (appends, saved) = each((1023, 1025), (1024, 1))
  volume.create("/tmp")
  for _ in 0..appends { volume.append("/tmp", pages(1)) }
  volume.remove("/tmp")
  expect step(edit volume, 1).saved == saved
}

test "a step stops at 1,024 operations for each block of its budget" {
  var volume = Volume.format(4096)
  volume.create("/wal")
  for _ in 0..3000 { volume.append("/wal", "x") }
  expect step(edit volume, 2) == Cost { saved: 2048, writes: 1, left: 953 }
}

test "once the power fails, so do steps" {
  var volume = Volume.format(4096)
  volume.create("/a")
  volume.cut_power_after(0)
  for budget in [1, 0] { expect volume.write_back(budget) fails :power_lost }
  expect volume.least_budget() fails :power_lost
}

fn upload_after(steps: Size) -> Volume {
  var volume = Volume.format(4096)
  add(edit volume, "/upload", numbered_pages(1000))
  for _ in 0..steps { volume.write_back(100) }
  volume
}

fn sync(edit volume: Volume, path: Str) -> Cost { cost_of(checked_sync(edit volume, path)) }

test "a large write is written ahead, and isn't found after a crash until it's saved" {
  var volume = upload_after(steps: 0)
  upload = numbered_pages(1000)
  for i in 0..10 {
    saved = Int(i == 0)
    expect step(edit volume, 100) == Cost { saved, writes: 100, left: 1, ahead: 100 - saved }
    expect volume.pending_bytes() == 4_096_000 and volume.least_budget() == 1
    expect volume.write_back(0) fails :budget_too_small
    expect volume.read("/upload") == upload and restarted(volume).read("/upload") == ""
  }

  expect step(edit volume, 100) == Cost { saved: 1, writes: 2, left: 0 }
  expect volume.pending_bytes() == 0 and volume.least_budget() == 0
  expect volume.write_back(0) succeeds
  expect restarted(volume).read("/upload") == upload
}

test "a report says how many pages were written ahead" {
  var volume = upload_after(steps: 0)
  expect "{volume.write_back(100)}" == """
    short commit: 1 operation in 100 writes, 1 left in memory, 99 pages written ahead
      #1 create /upload
    """
  expect "{volume.write_back(1)}"
    == "nothing saved yet: 0 operations in 1 write, 1 left in memory, 1 page written ahead"
}

test "no sync or checkpoint writes those pages again" {
  var volume = upload_after(steps: 3), without_steps = upload_after(steps: 0)
  add(edit volume, "/wal", "x")
  expect sync(edit volume, "/wal") == Cost { saved: 2, writes: 1, left: 1 }

  var other = copy volume
  expect other.checkpoint().writes == 701 + 3  // The log's tail, the table and the header.
  expect sync(edit volume, "/upload").writes == 702
  expect sync(edit without_steps, "/upload").writes == 1001
  for saved in [volume, other] {
    expect restarted(saved).read("/upload") == numbered_pages(1000)
  }
}

test "a page that changes after it's written ahead is written again" {
  var volume = upload_after(steps: 1)
  volume.write("/upload", 0, "y")
  volume.resize("/upload", 50 * block_size)
  expect sync(edit volume, "/upload") == Cost { saved: 3, writes: 2, left: 0 }
  expect restarted(volume).read("/upload") == "y" + numbered_pages(50)[1..]
}

test "each version of some pages is written ahead as it was, however little the next changes" {
  var volume = Volume.format(4096), versions: List<List<u8>> = [[]]
  volume.create("/db")
  for i in 0..4 {
    var bytes = numbered_pages(5).into_bytes()
    for page in 0..5 { bytes[page * block_size + 100 * i] = 'x' }
    bytes[i * block_size..][..block_size].fill(u8(i))  // This one is kept whole.
    volume.write("/db", 0, bytes)
    versions.push(bytes)
  }

  budget = each(1, 2, 3)
  var found = List<List<u8>>()
  while volume.pending_count() > 0 {
    step(edit volume, budget)
    expect volume.read("/db") == versions[4]
    found.push_unique(restarted(volume).read("/db"))
  }

  expect found == versions
}

test "a step that stops for its count of operations doesn't stop just before a removal" {
  var volume = Volume.format(40_000, log_blocks: 1)
  for i in 0..each(0..3) { volume.create("/{i}") }
  for _ in 0..1100 { use_temporary_file(edit volume) }
  cost = step(edit volume, 3)
  expect 3072 <= cost.saved <= 3074 and cost.ahead == 0
}

test "pages only go ahead into a removed file's blocks once the removal is saved" {
  var volume = Volume.format(4096)
  old_bytes = pages(3895, "o")
  add(edit volume, "/old", old_bytes)
  expect volume.free_blocks() == 0
  volume.checkpoint()
  volume.remove("/old")
  add(edit volume, "/new", pages(10, "n"))
  for steps in 0..7 {
    var cut = copy volume
    cut.cut_power_after(steps)
    expect cut.write_back(5) fails :power_lost
    for crash in [Crash.lose_all, :keep_all, :scramble(steps)] {
      found = Volume.mount(cut.after_crash(crash))
      is_before = found.list("/") == ["old"] and found.read("/old") == old_bytes
      is_after = found.list("/") == ["new"] and found.read("/new") == ""
      expect is_before or is_after
    }
  }

  volume.cut_power_after(7)
  expect step(edit volume, 5) == Cost { saved: 2, writes: 5, left: 1, ahead: 4 }
  volume.cut_power_after(100)
  expect sync(edit volume, "/new").writes == 7
  expect restarted(volume).read("/new") == pages(10, "n")
}

test "steps keep ten thousand temporary files within 60 MB" {
  tasks.isolated(limits: tasks.Limits { memory: 60_000_000 }, () => {
    var volume = Volume.format(4096)
    for _ in 0..10_000 {
      use_temporary_file(edit volume)
      while volume.pending_bytes() > 4 << 20 { expect step(edit volume, 64).writes == 1 }
    }
  })
}

test "a tail that was filled out and cut again in one commit costs a compaction nothing" {
  var volume = Volume.format(64, log_blocks: 2)
  add(edit volume, "/a", "tail")
  volume.sync("/a")
  volume.append("/a", pages(1))
  volume.resize("/a", 100)
  volume.sync("/a")
  volume.create("/b")
  expect volume.least_budget() == 2
  expect volume.write_back(2).method == :compaction
}

test "a page that's written ahead over a saved tail survives a compaction, and so does the tail" {
  var volume = Volume.format(64, log_blocks: 1)
  add(edit volume, "/wal", "synced")
  volume.sync("/wal")
  volume.append("/wal", pages(3))
  expect step(edit volume, 1).ahead == 1
  volume.create("/other")
  expect volume.sync("/other").method == :compaction

  var found = restarted(volume)
  found.resize("/wal", 8)
  expect found.read("/wal") == concat(["synced", [0, 0]])
  volume.sync("/wal")
  expect restarted(volume).read("/wal") == "synced" + pages(3)
}
