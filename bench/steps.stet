// Times steps beside a million pending operations, and partway through a write of 1 GiB.
import justsync { Volume, block_size }

const million = 1_000_000
const gib = 1 << 30

fn main() {
  measure("a write of 1 GiB, a page at a time", 1, upload)
  measure("a write of 1 GiB that's all been overwritten", 64, rewritten_upload)
  measure("1,024 writes of 1 MiB that are removed too late", 64, removed_upload)
  measure("a write of 1 GiB, and then a million overwrites of a page", 64, upload_and_hot_page)
  measure("a million appends of a byte", 64, small_appends)
  measure("a million scattered overwrites", 64, scattered_overwrites)
  measure("half a million small files", 64, small_files)
  measure("a third of a million temporary files", 64, temporary_files)
  measure("a million overwrites through one spare block", 64, cramped_overwrites)
}

// It takes steps until nothing is pending. The times go to standard error, so that two builds have
// the same output.
fn measure<E>(title: Str, budget: Size, prepare: fn(edit Volume) fails E) {
  var volume = Volume.format(u32(2 * million))
  prepare(edit volume)
  (before, start) = (volume.traffic().writes, Clock.monotonic())
  var steps = 0, slowest = 0s
  while volume.pending_count() > 0 {
    began = Clock.monotonic()
    volume.write_back(max(budget, volume.least_budget()))
    slowest = max(slowest, Clock.monotonic() - began)
    steps += 1
  }

  Log.line("{(Clock.monotonic() - start) / steps} for each step, and {slowest} for the slowest")
  writes = volume.traffic().writes - before
  Console.print("{title}: {steps.with_commas()} steps, {writes.with_commas()} writes")
}

fn upload(edit volume: Volume) {
  volume.create("/upload")
  volume.resize("/upload", gib)
}

// The second version of each page is only kept as a patch.
fn rewritten_upload(edit volume: Volume) {
  upload(edit volume)
  bytes = List.filled(gib, u8(0))
  for _ in 0..2 { volume.write("/upload", 0, bytes) }
}

fn removed_upload(edit volume: Volume) {
  for path in ["/upload", "/other"] { volume.create(path) }
  for i in 1..=1024 { volume.resize("/upload", i << 20) }
  volume.resize("/other", 1 << 20)
  volume.remove("/upload")
}

fn upload_and_hot_page(edit volume: Volume) {
  upload(edit volume)
  for i in 0..million { volume.write("/upload", 0, "{i}") }
}

fn small_appends(edit volume: Volume) {
  volume.create("/wal")
  for _ in 0..million { volume.append("/wal", "x") }
}

fn scattered_overwrites(edit volume: Volume) {
  upload(edit volume)
  volume.checkpoint()
  for i in 0..million {
    volume.write("/upload", i * 7919 % 100_000 * block_size, [0])
  }
}

fn small_files(edit volume: Volume) {
  for i in 0..million / 2 {
    volume.create("/{i}")
    volume.append("/{i}", "x".repeat(100))
  }
}

fn temporary_files(edit volume: Volume) {
  for _ in 0..million / 3 {
    volume.create("/tmp")
    volume.resize("/tmp", 16 * block_size)
    volume.remove("/tmp")
  }
}

fn cramped_overwrites(edit volume: Volume) {
  volume.create("/db")
  volume.resize("/db", (volume.free_blocks() - 1) * block_size)
  volume.checkpoint()
  for i in 0..million { volume.write("/db", 0, "{i}") }
}
