// Saving the backlog in steps.
import justsync { Report, Volume, block_size }

fn pages(count: Size, letter: Str = "p") -> Text { letter.repeat(count * block_size) }
fn restarted(volume: Volume) -> Volume { Volume.mount(volume.after_crash()) }

fn add(edit volume: Volume, path: Str, bytes: [u8]) {
  volume.create(path)
  volume.append(path, bytes)
}

fn use_temporary_file(edit volume: Volume) {
  add(edit volume, "/tmp", pages(16))
  volume.remove("/tmp")
}

data Cost { saved: Size, writes: Int, left: Size }

fn cost_of(report: Report) -> Cost {
  Cost { saved: report.pulled.size, writes: report.writes, left: report.left_pending }
}

fn step(edit volume: Volume, budget: Size) -> ignorable Cost {
  before = volume.traffic().writes
  report = volume.write_back(budget)
  expect volume.traffic().writes == before + report.writes
  cost_of(report)
}

test "with nothing pending, any budget writes nothing" {
  var volume = Volume.format(4096)
  before = volume.traffic()
  expect volume.least_budget() == 0
  expect volume.write_back(each(0, 1, Size.largest()))
    == Report { method: :nothing, pulled: [], writes: 0, left_pending: 0 }
  expect volume.traffic() == before
}

test "a step doesn't write the pages of temporary files" {
  var volume = Volume.format(4096)
  for _ in 0..100 { use_temporary_file(edit volume) }
  expect volume.pending_bytes() == 6_553_600
  expect step(edit volume, each(8, 1, Size.largest())) == Cost { saved: 300, writes: 1, left: 0 }
}

test "a step writes only the last version of a page" {
  var volume = Volume.format(4096)
  add(edit volume, "/db", pages(1))
  volume.checkpoint()
  for i in 1..=50 { volume.write("/db", 0, List.filled(block_size, u8(i))) }
  expect step(edit volume, 2) == Cost { saved: 50, writes: 2, left: 0 }
  expect restarted(volume).read("/db") == List.filled(block_size, u8(50))
}

fn with_large_table() -> Volume {
  var volume = Volume.format(4096, 1, 64)
  for i in 0..1000 { volume.create("/f{i.zero_pad(3)}") }
  volume.checkpoint()
  volume.append("/f000", "x".repeat(4095))
  volume
}

test "a record that's too long for the log needs a compaction's budget" {
  var volume = with_large_table()
  volume.append("/f001", pages(100))
  before = volume.traffic()
  expect volume.least_budget() == 12
  expect volume.write_back(11) fails :budget_too_small
  expect volume.traffic() == before and volume.pending_count() == 2

  report = volume.write_back(12)
  expect report.method == :compaction and cost_of(report) == Cost { saved: 1, writes: 12, left: 1 }
}

test "the least budget can be that of a longer run, which leaves a smaller table" {
  var volume = with_large_table()
  for name in volume.list("/") { volume.remove("/{name}") }
  expect volume.least_budget() == 1
  expect step(edit volume, 1) == Cost { saved: 1001, writes: 1, left: 0 }
}

test "a step's rounds keep the operations in order, where a sync's needn't" {
  var volume = Volume.format(12, log_blocks: 4)
  add(edit volume, "/old", pages(3))
  volume.checkpoint()
  volume.create("/new")
  volume.remove("/old")
  volume.append("/new", pages(2))
  expect "{volume.write_back(4)}" == """
    short commit: 3 operations in 4 writes, 0 left in memory
      round 1: #3 create /new
      round 1: #4 remove /old
      round 2: #5 append 8,192 bytes to /new
    """
}

test "a step looks 1,024 operations past the longest run that fits" {
  var volume = Volume.format(4096)
  (appends, saved) = each((1023, 1025), (1024, 1))
  volume.create("/tmp")
  for _ in 0..appends { volume.append("/tmp", pages(1)) }
  volume.remove("/tmp")
  expect step(edit volume, 1).saved == saved
}

test "a step stops at 1,024 operations for each block of its budget" {
  var volume = Volume.format(4096)
  volume.create("/wal")
  for _ in 0..3000 { volume.append("/wal", "x") }
  expect step(edit volume, 2) == Cost { saved: 2048, writes: 1, left: 953 }
}

test "once the power fails, so do steps" {
  var volume = Volume.format(4096)
  volume.create("/a")
  volume.cut_power_after(0)
  for budget in [1, 0] { expect volume.write_back(budget) fails :power_lost }
  expect volume.least_budget() fails :power_lost
}
