// Steps and syncs stay quick beside pending writes to files that have been removed, cut or
// replaced.
import justsync { Volume, block_size }
import tasks

type Fate = removed | cut | halved | replaced

fn cancel(edit volume: Volume, path: Str, fate: Fate) {
  match fate {
    :removed => volume.remove(path)
    :cut => volume.resize(path, 0)
    :halved => volume.resize(path, volume.file_size(path) / 2)
    :replaced => {
      volume.create("{path}.new")
      volume.rename("{path}.new", path)
    }
  }
}

// Their records are too long for one step, so none can reach what comes after them.
fn add_small_files(edit volume: Volume) {
  for i in 0..10 {
    volume.create("/f{i}")
    volume.append("/f{i}", "x".repeat(3000))
  }
}

// If the volume is busy, no step can go by what the last one found.
fn expect_quick_steps(volume: Volume, is_busy: Bool = false) {
  expect tasks.isolated(limits: tasks.Limits { cpu: :total(5s) }, () => {
    var stepped = copy volume
    while stepped.pending_count() > 0 {
      stepped.write_back(max(4, stepped.least_budget()))
      if is_busy {
        stepped.append("/busy", "x")
        stepped.discard("/busy")
      }
    }
  }) succeeds
}

test "steps past a canceled upload are quick" {
  var volume = Volume.format(400_000)
  volume.create("/upload")
  pieces = each(1, 200)
  for i in 1..=pieces { volume.resize("/upload", 100_000 * i / pieces * block_size) }
  add_small_files(edit volume)
  cancel(edit volume, "/upload", each(Fate.all))
  expect_quick_steps(volume)
}

// Each of these is large, and could be gone through by every step that looks ahead.
type Past = scattered_blocks | full_log | many_lenders | discarded_operations

fn volume_after(past: Past, count: Size) -> Volume {
  var volume = Volume.format(u32(3 * count), log_blocks: 150, name_blocks: 1)
  for path in ["/upload", "/other", "/wal", "/busy"] { volume.create(path) }
  volume.append("/busy", "x")
  volume.checkpoint()
  match past {
    :scattered_blocks => {
      for i in 1..=count {
        for path in ["/upload", "/other"] { volume.resize(path, i * block_size) }
      }

      for path in ["/other", "/upload"] { volume.discard(path) }
    }
    :full_log => for _ in 0..150 {
      for _ in 0..300 {
        volume.create("/a")
        volume.remove("/a")
      }

      expect volume.sync("/").writes == 1
    }
    :many_lenders => {
      volume.resize("/other", volume.free_blocks() * block_size)
      volume.checkpoint()
      for _ in 0..count + 20 {
        volume.resize("/other", volume.file_size("/other") - block_size)
      }
    }
    :discarded_operations => {}
  }

  volume
}

test "they're quick whatever came before it" {
  (past, count) = (each(Past.all), 60_000)
  var volume = volume_after(past, count)
  for pages in [count / 2, count] { volume.resize("/upload", pages * block_size) }
  add_small_files(edit volume)
  appends = if past is :discarded_operations { 2 * count } else { 0 }
  for _ in 0..appends { volume.append("/other", "x") }
  cancel(edit volume, "/upload", each(Fate.all))
  volume.resize("/wal", 5 * block_size)
  for _ in 0..appends { volume.append("/wal", "x") }
  if appends > 0 { volume.discard("/other") }
  expect_quick_steps(volume, is_busy: true)
}

// Several times as many pages as the volume has are written, so they reuse each other's blocks.
fn with_temporary_files(fate: Fate, size: Size = block_size, log_blocks: u32 = 1000) -> Volume {
  var volume = Volume.format(8000 + log_blocks, log_blocks, name_blocks: 500)
  for path in ["/tmp", "/spool"] { volume.make_folder(path) }
  volume.checkpoint()
  for i in 0..30_000 { use_temporary_file(edit volume, i, fate, size) }
  volume
}

fn use_temporary_file(edit volume: Volume, number: Size, fate: Fate, size: Size) {
  path = "/tmp/t{number % if fate is :replaced { 20 } else { 30_000 }}"
  volume.create(path) catch :exists {}
  volume.resize(path, size)
  cancel(edit volume, path, fate)
  if fate is :cut { volume.remove(path) }
}

fn use_locks(edit volume: Volume, count: Size) {
  for i in 0..count {
    path = "/spool/lock-for-job-number-{i}".pad_end(250, '-')
    volume.create(path)
    volume.remove(path)
  }
}

test "syncs of a folder are quick beside someone else's temporary files" {
  before = with_temporary_files(:removed)
  tasks.isolated(limits: tasks.Limits { cpu: :total(3s) }, () => {
    var volume = copy before
    for _ in 0..200 {
      use_locks(edit volume, 40)
      expect volume.sync("/spool").writes == 3
    }
  })
}

test "so are longer ones and their previews, however those files went, and while more go by" {
  (fate, size, log_blocks, lock_count) = each(
    (Fate.removed, block_size, 1000, 150),
    (Fate.removed, 3000, 20, 80),
    (Fate.cut, block_size, 1000, 80),
    (Fate.replaced, 5000, 1000, 150),
  )

  before = with_temporary_files(fate, size, u32(log_blocks))
  is_busy = each(false, true)
  tasks.isolated(limits: tasks.Limits { cpu: :total(3s) }, () => {
    var volume = copy before
    for i in 0..100 {
      if is_busy {
        use_temporary_file(edit volume, 30_000 + i, fate, size)
        volume.create("/spool/{i}")
        volume.resize("/spool/{i}", block_size)
        if i % 2 == 1 { volume.discard("/spool/{i - 1}") }
      }

      use_locks(edit volume, lock_count)
      preview = volume.explain("/spool")
      expect volume.sync("/spool") == preview and preview.left_pending > 50_000
    }
  })
}
