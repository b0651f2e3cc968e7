// Times tiny volumes, and loads that miss each of the package's shortcuts.
import justsync { Volume, block_size }
import random

const line = "x".repeat(100)

fn main() {
  measure("format, sync a file, crash and mount, 20,000 times", tiny_volumes)
  measure("sync changes to random files among 100,000, with a short log", scattered_changes)
  measure("rename a folder of 100,000 files between compactions", folder_moves)
  measure("sync 100,000 pending files, oldest first", oldest_first)
  measure("append to 1,000 files in turn, and sync each now and then", interleaved)
  measure("replace all of a hot page's bytes, 50,000 times", whole_overwrites)
  measure("overwrite and sync on a full volume, 100,000 times", full_volume)
  measure("crash and mount after each of 200 syncs, with 10,000 files", many_crashes)
}

fn measure<E>(title: Str, work: fn() -> Int fails E) fails E {
  start = Clock.monotonic()
  writes = work()
  Console.print("{title}: {Clock.monotonic() - start}, {writes.with_commas()} writes")
}

fn with_files(count: Size, log_blocks: u32 = 256) -> Volume {
  var volume = Volume.format(1 << 18, log_blocks)
  volume.make_folder("/d")
  for i in 0..count {
    volume.create("/d/{i}")
    volume.append("/d/{i}", line)
  }

  volume
}

fn tiny_volumes() -> Int {
  var writes = 0
  for _ in 0..20_000 {
    var volume = Volume.format(64)
    volume.create("/a")
    volume.append("/a", line)
    writes += volume.sync("/a").writes
    _ = Volume.mount(volume.after_crash()).read("/a")
  }

  writes
}

fn scattered_changes() -> Int {
  var volume = with_files(100_000), rng = random.new(1)
  volume.checkpoint()
  for _ in 0..20_000 {
    path = "/d/{rng.below(100_000)}"
    volume.append(path, line)
    volume.sync(path)
  }

  volume.traffic().writes
}

fn folder_moves() -> Int {
  var volume = with_files(100_000, log_blocks: 4)
  volume.checkpoint()
  for _ in 0..50 {
    for (from, to) in [("/d", "/e"), ("/e", "/d")] {
      volume.rename(from, to)
      volume.sync("/")
    }
  }

  volume.traffic().writes
}

fn oldest_first() -> Int {
  var volume = with_files(100_000, log_blocks: 8192)
  for i in 0..100_000 { volume.sync("/d/{i}") }
  volume.traffic().writes
}

fn interleaved() -> Int {
  var volume = with_files(1000), rng = random.new(2)
  for i in 0..500_000 {
    volume.append("/d/{i % 1000}", line)
    if i % 100 == 0 { volume.sync("/d/{rng.below(1000)}") }
  }

  volume.traffic().writes
}

fn whole_overwrites() -> Int {
  var volume = with_files(1), rng = random.new(3)
  noise = rng.bytes(2 * block_size)
  for i in 0..50_000 {
    volume.write("/d/0", 0, noise[i % block_size..][..block_size])
  }

  volume.sync("/d/0")
  volume.traffic().writes
}

fn full_volume() -> Int {
  var volume = Volume.format(4096)
  volume.create("/table")
  volume.resize("/table", (volume.free_blocks() - 1) * block_size)
  for i in 0..100_000 {
    volume.write("/table", i * 7919 % 3000 * block_size, line)
    if i % 3 == 0 { volume.sync("/table") }
  }

  volume.traffic().writes
}

fn many_crashes() -> Int {
  var volume = with_files(10_000), writes = 0
  volume.checkpoint()
  for i in 0..200 {
    volume.append("/d/{i}", line)
    writes += volume.sync("/d/{i}").writes
    volume = Volume.mount(volume.after_crash())
  }

  writes
}
