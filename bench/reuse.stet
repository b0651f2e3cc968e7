// Times the choice of whose space to reuse, beside a million pending operations.
import justsync { Volume, block_size }

const million = 1_000_000
const page = "x".repeat(block_size)
const syncs = 10_000

fn main() {
  measure("overwrites of one page", hot_page, keep_log)
  measure("overwrites of every page of a file", rewritten_file, keep_log)
  measure("removals that all depend on an upload", removals_behind_upload, keep_log)
  measure("appends that depend on what the log's syncs save", appends_behind_file, keep_log)
  measure("files that each took the last one's block", line_of_files, sync_oldest_files)
  measure("files that all gave a block to one write", wide_write, sync_newest_files)
}

// The times go to standard error, so that two builds have the same output.
fn measure<E>(title: Str, prepare: fn() -> Volume fails E, step: fn(edit Volume, Int) fails E)
    fails E {
  start = Clock.monotonic()
  var volume = prepare()
  (before, prepared) = (volume.traffic().writes, Clock.monotonic())
  step(edit volume, 0)
  counted = Clock.monotonic()
  for i in 1..syncs { step(edit volume, i) }
  each = (Clock.monotonic() - counted) / (syncs - 1)
  Log.line("{prepared - start} to prepare, {counted - prepared} for the first, then {each} each")
  Console.print("{title}: {(volume.traffic().writes - before).with_commas()} writes")
}

fn keep_log(edit volume: Volume, _step: Int) {
  volume.append("/wal", page)
  volume.sync("/wal")
}

fn sync_oldest_files(edit volume: Volume, step: Int) {
  volume.sync("/{step}")
  volume.write("/{step}", 0, [0])
}

fn sync_newest_files(edit volume: Volume, step: Int) {
  volume.sync("/{million - 1 - step}")
  volume.append("/wal", page)
}

fn new_volume() -> Volume {
  var volume =
    Volume.format(u32(2 * million + 100_000), log_blocks: u32(3 * syncs), name_blocks: 12_000)
  volume.create("/wal")
  volume
}

fn add(edit volume: Volume, path: Str, pages: Size) {
  volume.create(path)
  volume.resize(path, pages * block_size)
}

fn checkpoint_leaving(edit volume: Volume, free_blocks: Size) {
  add(edit volume, "/ballast", volume.free_blocks() - free_blocks)
  volume.checkpoint()
}

fn hot_page() -> Volume {
  var volume = new_volume()
  add(edit volume, "/hot", 1)
  checkpoint_leaving(edit volume, million)
  for _ in 0..million { volume.write("/hot", 0, "1") }
  volume
}

// Each of the log's syncs saves one overwrite, which lowers the counts of all the rest.
fn rewritten(pages: Size) -> Volume {
  var volume = new_volume()
  add(edit volume, "/db", pages)
  volume.append("/db", "x")
  checkpoint_leaving(edit volume, pages)
  for at in 0..pages { volume.write("/db", at * block_size, [0]) }
  volume
}

fn rewritten_file() -> Volume { rewritten(million) }

fn appends_behind_file() -> Volume {
  var volume = rewritten(syncs + million / block_size)
  for _ in 0..million { volume.append("/db", "x") }
  volume
}

// The one cheap removal comes last.
fn removals_behind_upload() -> Volume {
  var volume = new_volume()
  count = million / 3
  for (path, pages) in [("/old", syncs), ("/data", count)] { add(edit volume, path, pages) }
  checkpoint_leaving(edit volume, count)
  add(edit volume, "/upload", count)
  volume.rename("/upload", "/data")
  for _ in 0..count {
    add(edit volume, "/tmp", 1)
    volume.remove("/tmp")
  }

  volume.remove("/old")
  volume
}

fn overwritten_files(free_blocks: Size) -> Volume {
  var volume = new_volume()
  for i in 0..million { add(edit volume, "/{i}", 1) }
  checkpoint_leaving(edit volume, free_blocks)
  for i in 0..million { volume.write("/{i}", 0, [0]) }
  volume
}

fn line_of_files() -> Volume { overwritten_files(1) }

fn wide_write() -> Volume {
  var volume = overwritten_files(million)
  add(edit volume, "/tmp", million)
  volume.remove("/tmp")
  volume
}
