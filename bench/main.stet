// Times some large workloads, and counts the blocks that they write.
import justsync { Volume, block_size }

const gib = 1 << 30
const line = "x".repeat(100)

fn main() {
  var volume = Volume.format(3 * gib / block_size)
  measure(edit volume, "leave a write of 1 GiB pending", write_upload)
  measure(edit volume, "beside it, append 100 bytes and sync, 1,000,000 times", sync_each_append)
  measure(edit volume, "append 100 bytes 1,000,000 times, and sync once", sync_all_appends)
  measure(edit volume, "overwrite a page and sync, 200,000 times", sync_each_overwrite)
  measure(edit volume, "create a small file and sync, 200,000 times", sync_each_file)
  measure(edit volume, "sync the 1 GiB", (edit it) => { it.sync("/upload") })

  start = Clock.monotonic()
  found = Volume.mount(volume.after_crash())
  Console.print("crash and mount: {Clock.monotonic() - start}, {found.free_blocks()} blocks free")

  var full = Volume.format(4096)
  measure(edit full, "overwrite a page 200,000 times on a full volume, and sync", churn)
}

fn measure<E>(edit volume: Volume, title: Str, work: fn(edit Volume) fails E) fails E {
  before = volume.traffic().writes
  start = Clock.monotonic()
  work(edit volume)
  writes = volume.traffic().writes - before
  Console.print("{title}: {Clock.monotonic() - start}, {writes.with_commas()} writes")
}

fn write_upload(edit volume: Volume) {
  chunk = List.filled(1 << 20, u8(1))
  volume.create("/upload")
  for _ in 0..gib / chunk.size { volume.append("/upload", chunk) }
}

fn sync_each_append(edit volume: Volume) {
  volume.make_folder("/db")
  volume.create("/db/wal")
  for _ in 0..1_000_000 {
    volume.append("/db/wal", line)
    volume.sync("/db/wal")
  }
}

fn sync_all_appends(edit volume: Volume) {
  volume.create("/db/table")
  for _ in 0..1_000_000 { volume.append("/db/table", line) }
  volume.sync("/db/table")
}

fn sync_each_overwrite(edit volume: Volume) {
  page = List.filled(block_size, u8(2))
  for i in 0..200_000 {
    volume.write("/db/table", i * 7919 % 20_000 * block_size, page)
    volume.sync("/db/table")
  }
}

fn sync_each_file(edit volume: Volume) {
  volume.make_folder("/mail")
  for i in 0..200_000 {
    path = "/mail/{i}"
    volume.create(path)
    volume.append(path, line)
    volume.sync(path)
  }
}

// Each write reuses the block that the one before it freed, so each is a round of its own.
fn churn(edit volume: Volume) {
  page = List.filled(block_size, u8(3))
  volume.create("/table")
  volume.resize("/table", (volume.free_blocks() - 1) * block_size)
  for i in 0..200_000 { volume.write("/table", i % 1000 * block_size, page) }
  volume.sync("/table")
}
