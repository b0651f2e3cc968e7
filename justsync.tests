import random
import tasks
import ./tests/helpers { add, pages, restarted }

// Someone else has a large write pending.
fn busy_volume(log_blocks: u32 = 64) -> Volume {
  var volume = Volume.format(1024, log_blocks)
  add(edit volume, "/video", pages(200))
  volume
}

test "a synced file survives a crash, with its folders and nothing else" {
  var volume = busy_volume()
  volume.make_folder("/db")
  add(edit volume, "/db/wal", "synced")
  add(edit volume, "/db/other", "lost")
  volume.sync("/db/wal")
  volume.append("/db/wal", ", and lost")
  expect volume.read("/db/wal", 8, 3) == "and" and volume.pending_count() == 5

  found = restarted(volume)
  expect found.list("/") == ["db"] and found.list("/db") == ["wal"]
  expect found.read("/db/wal") == "synced"
  expect found.kind("/db") == :folder and found.kind("/db/wal") == :file
  expect found.kind("/video") is none
}

test "a small append takes one write, and one more if it fills a block" {
  var volume = busy_volume()
  volume.create("/wal")
  for i in 0..50 {
    before = volume.traffic()
    volume.append("/wal", "x".repeat(500))
    volume.sync("/wal")
    cost = if (i + 1) * 500 / block_size > i * 500 / block_size { 2 } else { 1 }
    expect volume.traffic()
      == Traffic { writes: before.writes + cost, flushes: before.flushes + cost }
  }

  expect restarted(volume).read("/wal") == "x".repeat(25_000)
}

test "many appends take a write for each block that they fill, and one more" {
  var volume = busy_volume()
  volume.create("/wal")
  for _ in 0..2000 { volume.append("/wal", "twenty bytes of log\n") }
  before = volume.traffic().writes
  volume.sync("/wal")
  expect volume.traffic().writes - before == 40_000 / block_size + 1
  expect restarted(volume).read("/wal") == "twenty bytes of log\n".repeat(2000)
}

test "a full log doesn't make a sync wait for someone else's write" {
  var volume = busy_volume(log_blocks: 2)
  volume.create("/wal")
  for i in 1..10 {
    volume.append("/wal", "x")
    volume.sync("/wal")
    expect restarted(volume).read("/wal") == "x".repeat(i)
  }

  expect restarted(volume).list("/") == ["wal"]
}

test "syncing a folder saves a removal from it" {
  var volume = busy_volume()
  volume.make_folder("/db")
  add(edit volume, "/db/lock", "held")
  volume.sync("/db/lock")
  volume.remove("/db/lock")
  expect restarted(volume).list("/db") == ["lock"]
  volume.sync("/db")
  expect restarted(volume).list("/db") == []
}

test "once the power fails, so does every call" {
  var volume = busy_volume()
  volume.cut_power_after(100)
  expect volume.sync("/video") fails :power_lost
  expect volume.sync("/") fails :power_lost
  expect volume.create("/a") fails :power_lost
  expect volume.read("/video") fails :power_lost
  expect restarted(volume).list("/") == []
}

test "a sync explains a new folder and a vacated name, and leaves the renamed file's bytes" {
  var volume = busy_volume()
  volume.make_folder("/old")
  volume.rename("/video", "/old/video")
  add(edit volume, "/video", "new")

  preview = volume.explain("/video")
  expect restarted(volume).list("/") == []
  expect volume.sync("/video") == preview
  expect "{preview}" == """
    short commit: 5 operations in 1 write, 1 left in memory
      #1 create /video (for #4: gave it its name)
      #3 make folder /old (for #4: made or moved a folder above it)
      #4 rename /video to /old/video (for #5: vacated its name)
      #5 create /video (for the sync: gave it its name)
      #6 append 3 bytes to /video (for the sync: made or changed the file)
    """

  expect volume.sync("/video")
    == Report { method: :nothing, pulled: [], writes: 0, left_pending: 1 }
}

test "a removed file that a crash brings back hasn't lost its blocks to another" {
  var volume = Volume.format(12, log_blocks: 4)
  add(edit volume, "/old", pages(3, "o"))
  volume.sync("/old")
  volume.remove("/old")
  add(edit volume, "/new", pages(2, "n"))
  cause = Cause { needed_by: 5, reason: :reused_blocks }
  expect volume.explain("/new").pulled[0]
    == Pulled { id: 3, operation: :remove("/old"), cause, round: 1 }

  steps = each(0..=6)
  volume.cut_power_after(steps)
  expect volume.sync("/new") fails :power_lost
  found = Volume.mount(volume.after_crash(:keep_all))
  match steps {
    0 => expect found.list("/") == ["old"] and found.read("/old") == pages(3, "o")
    6 => expect found.list("/") == ["new"] and found.read("/new") == pages(2, "n")
    else => expect found.list("/") == []
  }
}

test "the pages of a file that's removed before it's saved are never written" {
  var volume = busy_volume()
  volume.remove("/video")
  volume.create("/video")
  synced = volume.sync("/video")
  expect synced.pulled.size == 4 and synced.writes == 1
}

// It takes four blocks of the log to record this.
fn Volume.shuffle(edit self, path: Str) {
  other = "/" + "n".repeat(200)
  for _ in 0..70 {
    @rename(path, other)
    @rename(other, path)
  }
}

test "a sync falls back to a checkpoint when that takes fewer writes" {
  var volume = Volume.format(1024)
  add(edit volume, "/a", "needed")
  volume.create("/b")
  volume.shuffle("/a")
  synced = volume.sync("/a")
  expect synced.method == :checkpoint and synced.writes == 3 and synced.left_pending == 0
  expect synced.pulled.filter(it => it.cause is none).map(it => it.operation) == [:create("/b")]
  expect restarted(volume).list("/") == ["a", "b"] and restarted(volume).read("/a") == "needed"
}

test "a tie goes to the short commit" {
  var volume = Volume.format(1024)
  add(edit volume, "/a", "needed")
  add(edit volume, "/b", "one more write")
  volume.shuffle("/a")
  var other = copy volume
  expect other.checkpoint().writes == 4
  synced = volume.sync("/a")
  expect synced.method == :short_commit and synced.writes == 4
}

test "an interrupted checkpoint spares synced bytes that were cut off and rewritten" (
  crash: Crash,
) {
  var volume = Volume.format(64)
  add(edit volume, "/a", "synced bytes")
  volume.checkpoint()
  volume.resize("/a", 3)
  volume.append("/a", "tax")

  volume.cut_power_after(each(0..=3))
  expect volume.checkpoint() fails :power_lost
  expect Volume.mount(volume.after_crash(crash)).read("/a") == "synced bytes"
}

test "a round that's logged after a compaction in the same sync is recovered" {
  var volume = Volume.format(14, log_blocks: 1)
  add(edit volume, "/old", "old")
  volume.sync("/old")
  add(edit volume, "/video", pages(volume.free_blocks()))
  volume.remove("/old")
  add(edit volume, "/new", "new")
  expect volume.sync("/new").method == :compaction
  expect restarted(volume).list("/") == ["new"]
}

test "a file that's replaced in a sync's second compaction stays replaced" {
  var volume = Volume.format(14, log_blocks: 1)
  volume.create("/old")
  add(edit volume, "/new", pages(volume.free_blocks() - 1))
  volume.checkpoint()
  volume.create("/unrelated")
  for i in 0..4 { volume.write("/new", 0, "{i}") }
  volume.rename("/new", "/old")
  expect volume.sync("/old").method == :compaction
  expect restarted(volume).list("/") == ["old"] and restarted(volume).read("/old", 0, 2) == "3p"
}

test "a damaged byte in the log is refused, unless it could be a torn last commit" {
  var volume = Volume.format(1024)
  volume.create("/a")
  for text in ["first", "last"] {
    volume.append("/a", text)
    volume.sync("/a")
  }

  // Bytes 5 to 12 of a block are its commit's number, and this can only raise it.
  (block, at) = (u32(each(1, 2)), each(0..30))
  var found = volume.after_crash(), bytes = copy found.read(block).value
  bytes[at] ^= 0x40
  found.write(block, Frozen.of(bytes))
  if block == 1 or 5 <= at <= 12 {
    expect Volume.mount(found) fails :damaged
  } else {
    expect Volume.mount(found).read("/a") == "first"
  }
}

test "the largest volume works, with a file that's been extended to 256 MiB" {
  var volume = Volume.format(u32.max_value())
  volume.create("/table")
  volume.write("/table", 1 << 28, "end")
  volume.sync("/table")
  expect restarted(volume).read("/table", (1 << 28) - 1, 1 << 56) == [0, 'e', 'n', 'd']
  expect volume.resize("/table", 1 << 56) fails :volume_full
}

test "an impossible rename isn't blamed on the room for names" {
  var volume = Volume.format(64)
  volume.make_folder("/d")
  too_long = "n".repeat(5000)
  expect volume.rename("/d", "/d/{too_long}") fails :into_itself
  expect volume.rename("/", "/{too_long}") fails :is_root
  expect volume.rename("/d", "/{too_long}") fails :names_full
}

test "a path with .. in it is refused, even after a name that's missing" {
  var volume = Volume.format(64)
  volume.create("/a")
  expect volume.kind("/gone/../a") fails :bad_path
}

test "a disk that was never formatted doesn't mount" {
  expect Volume.mount(Disk.new(each(0, 1, 100))) fails :damaged
  expect "{Problem.damaged}" == "the disk is damaged in a way that no crash explains"
}

// A copy of a disk that has /a, made block by block and not flushed.
fn restored_disk() -> Disk {
  var volume = Volume.format(64), restored = Disk.new(64)
  add(edit volume, "/a", "synced")
  volume.sync("/a")
  backup = volume.after_crash()
  for block in 0..backup.block_count { restored.write(u32(block), backup.read(u32(block))) }
  restored
}

test "a synced file survives even if the disk hadn't been flushed before it was mounted" {
  var volume = Volume.mount(restored_disk())
  volume.sync("/a")
  expect restarted(volume).read("/a") == "synced"
}

test "a disk that has lost power doesn't mount" {
  var found = restored_disk()
  if each(true, false) { found.flush() }
  found.cut_power_after(0)
  expect found.flush() fails :power_lost
  expect Volume.mount(found) fails :power_lost
}

test "each version of a page that's overwritten while pending can still be saved" {
  var volume = Volume.format(14, log_blocks: 4), page = pages(1).into_bytes()
  add(edit volume, "/db", pages(volume.free_blocks() - 1))

  // Each write takes the block that the last one freed, so each is a round of its own.
  var versions = List<List<u8>>()
  for i in 0..6 {
    page[i * 700] = 'y'
    volume.write("/db", 0, page)
    versions.push(page)
  }

  var found = List<List<u8>>()
  for steps in 0..100 {
    var cut = copy volume
    cut.cut_power_after(steps)
    _ = cut.sync("/db") catch :power_lost {}
    mounted = restarted(cut)
    if mounted.kind("/db") == :file { found.push_unique(mounted.read("/db", 0, block_size)) }
  }

  expect found == versions
}

// Someone else's pending overwrites have used up the unused blocks, though few blocks are in use.
fn with_hot_file(hot_pages: Size = 1) -> Volume {
  var volume = Volume.format(65_536)
  add(edit volume, "/db", pages(16))
  add(edit volume, "/hot", pages(hot_pages))
  volume.checkpoint()
  for i in 0..volume.free_blocks() { volume.write("/hot", i % hot_pages * block_size, "1") }
  volume
}

test "a sync in rounds doesn't take longer for someone else's pending operations" {
  tasks.isolated(limits: tasks.Limits { cpu: :total(5s) }, () => {
    var volume = with_hot_file()
    for i in 0..1000 {
      for _ in 0..10 { volume.write("/hot", 0, "2") }
      for page in 0..10 { volume.write("/db", page * block_size, "{i}") }
      expect volume.sync("/db").left_pending > 60_000
    }
  })
}

test "nor does a transaction of writes to single pages, however many and however often" {
  // With more hot pages, the writes themselves take longer.
  (hot_pages, limit) = each((1, 5s), (30, 12s))
  tasks.isolated(limits: tasks.Limits { cpu: :total(limit) }, () => {
    var volume = with_hot_file(hot_pages), rng = random.new(1)
    for _ in 0..1000 {
      (count, spread) = (1 + rng.below(30), 1 + rng.below(16))
      for i in 0..count { volume.write("/hot", i % hot_pages * block_size, "2") }
      for _ in 0..count {
        volume.write("/db", rng.below(spread) * block_size, rng.bytes(8))
      }

      expect volume.sync("/db").left_pending > 60_000
    }
  })
}

test "pending bytes are those passed to appends and writes, until those are saved" {
  var volume = Volume.format(64)
  add(edit volume, "/a", "12345")
  volume.write("/a", 9000, "678")
  volume.resize("/a", 20_000)
  volume.remove("/a")
  add(edit volume, "/b", "90")
  expect volume.pending_bytes() == 10
  volume.sync("/b")
  expect volume.pending_bytes() == 8
  volume.checkpoint()
  expect volume.pending_bytes() == 0
}
