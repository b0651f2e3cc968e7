// Times a volume of 4 GiB that several databases share, beside large writes that are left pending.
import justsync { Volume, block_size }
import random

const gib = 1 << 30
const database_pages = 10_000

fn main() {
  start = Clock.monotonic()
  var volume = Volume.format(4 * gib / block_size)
  measure(edit volume, "leave a write of 1 GiB pending", (edit it) => upload(edit it, "/upload"))
  measure(edit volume, "make 200,000 small files", make_files)
  measure(edit volume, "append and sync 200,000 times", (edit it) => keep_log(edit it, "/log"))
  measure(edit volume, "checkpoint", (edit it) => { it.checkpoint() })
  measure(edit volume, "leave another 1 GiB pending", (edit it) => upload(edit it, "/upload2"))
  measure(edit volume, "append and sync 200,000 more", (edit it) => keep_log(edit it, "/log"))
  measure(edit volume, "replace a small file 50,000 times", replace_settings)
  measure(edit volume, "make a database of 10,000 pages", make_database)
  measure(edit volume, "run 20,000 transactions", run_transactions)
  measure(edit volume, "write and sync along a log 100,000 times", fill_preallocated_log)
  measure(edit volume, "overwrite hot pages 300,000 times", overwrite_hot_pages)
  measure(edit volume, "read 1,000,000 scattered pages", read_pages)
  measure(edit volume, "crash and mount", (edit it) => {
    found = Volume.mount(it.after_crash())
    Console.print("{found.free_blocks()} blocks are free, and / has {found.list("/").join(" ")}")
  })

  Log.line("in all: {Clock.monotonic() - start}")
}

// The times go to standard error, so that two builds have the same output.
fn measure<E>(edit volume: Volume, title: Str, work: fn(edit Volume) fails E) fails E {
  before = volume.traffic().writes
  start = Clock.monotonic()
  work(edit volume)
  Log.line("{title}: {Clock.monotonic() - start}")
  Console.print("{title}: {(volume.traffic().writes - before).with_commas()} writes")
}

fn noise(size: Size) -> List<u8> {
  var rng = random.new(size)
  rng.bytes(size)
}

fn upload(edit volume: Volume, path: Str) {
  chunk = noise(1 << 20)
  volume.create(path)
  for _ in 0..gib / chunk.size { volume.append(path, chunk) }
}

fn make_files(edit volume: Volume) {
  line = noise(100)
  volume.make_folder("/mail")
  for i in 0..100 { volume.make_folder("/mail/{i}") }
  for i in 0..200_000 {
    path = "/mail/{i % 100}/{i}"
    volume.create(path)
    volume.append(path, line)
  }
}

fn keep_log(edit volume: Volume, path: Str) {
  var line = noise(100)
  if volume.kind(path) is none { volume.create(path) }
  for i in 0..200_000 {
    line.store_le32(0, u32(i))
    volume.append(path, line)
    volume.sync(path)
  }
}

fn replace_settings(edit volume: Volume) {
  var line = noise(100)
  volume.make_folder("/etc")
  for i in 0..50_000 {
    line.store_le32(0, u32(i))
    volume.create("/etc/settings.tmp")
    volume.append("/etc/settings.tmp", line)
    volume.sync("/etc/settings.tmp")
    volume.rename("/etc/settings.tmp", "/etc/settings")
    volume.sync("/etc")
  }
}

fn make_database(edit volume: Volume) {
  volume.make_folder("/db")
  volume.create("/db/main")
  volume.append("/db/main", noise(database_pages * block_size))
  volume.sync("/db/main")
}

fn run_transactions(edit volume: Volume) {
  var page = noise(block_size), rng = random.new(1)
  for i in 0..20_000 {
    page.store_le32(0, u32(i))
    volume.create("/db/journal")
    for _ in 0..3 { volume.append("/db/journal", page) }
    volume.sync("/db/journal")
    for _ in 0..3 {
      volume.write("/db/main", rng.below(database_pages) * block_size, page)
    }

    volume.sync("/db/main")
    volume.remove("/db/journal")
    volume.sync("/db")
  }
}

fn fill_preallocated_log(edit volume: Volume) {
  var line = noise(100)
  volume.create("/db/wal")
  volume.resize("/db/wal", 16 << 20)
  volume.sync("/db/wal")
  for i in 0..100_000 {
    line.store_le32(0, u32(i))
    volume.write("/db/wal", i * line.size, line)
    volume.sync("/db/wal")
  }
}

fn overwrite_hot_pages(edit volume: Volume) {
  var page = noise(block_size)
  for i in 0..300_000 {
    page.store_le32(0, u32(i))
    volume.write("/db/main", i % 100 * 97 * block_size, page)
  }

  volume.sync("/db/main")
}

fn read_pages(edit volume: Volume) {
  var rng = random.new(2), sum = 0
  for _ in 0..1_000_000 {
    page = volume.read("/db/main", rng.below(database_pages) * block_size, block_size)
    sum += page[0] + Int(page[block_size - 1])
  }

  Console.print("the pages' first and last bytes add up to {sum}")
}
