// Times discards beside a million pending operations, and some that drop a great deal.
import justsync { Volume, block_size }

const million = 1_000_000
const gib = 1 << 30
const many = 10_000
const page = "x".repeat(block_size)
const upload = page.repeat(16)

fn main() {
  measure("16 pages, beside a million appends", many, small_appends, cancel_upload)
  measure("a write that's older than a million appends", many, older_writes, discard_numbered)
  measure("16 blocks that a million overwrites lent", many, overwrites, cancel_upload)
  measure("an overwrite whose block a log took", many, one_spare_block, abort_transaction)
  measure("the same, a million appends later", 1, lent_long_ago, discard_numbered)
  measure("a million appends", 1, small_appends, (edit it, _) => it.discard("/other"))
  measure("1 GiB that was overwritten into a removed file's blocks", 1, rewritten, discard_numbered)
}

// The times go to standard error, so that two builds have the same output.
fn measure<E>(
  title: Str,
  count: Size,
  prepare: fn(edit Volume) fails E,
  step: fn(edit Volume, Int) -> Size fails E,
) {
  var volume = Volume.format(u32(2 * million)), dropped = 0
  for path in ["/0", "/tmp", "/other"] { volume.create(path) }
  prepare(edit volume)
  start = Clock.monotonic()
  for i in 0..count { dropped += step(edit volume, i) }
  Log.line("{Clock.monotonic() - start} for {count}")
  left = volume.pending_count()
  Console.print("{title}: {dropped.with_commas()} dropped, {left.with_commas()} left")
}

fn cancel_upload(edit volume: Volume, _step: Int) -> Size {
  volume.append("/tmp", upload)
  volume.discard("/tmp")
}

fn discard_numbered(edit volume: Volume, step: Int) -> Size { volume.discard("/{step}") }

fn abort_transaction(edit volume: Volume, _step: Int) -> Size {
  volume.write("/0", 0, page)
  volume.append("/tmp", page)
  volume.discard("/0") + volume.discard("/tmp")
}

fn small_appends(edit volume: Volume) {
  for _ in 0..million { volume.append("/other", "x") }
}

fn older_writes(edit volume: Volume) {
  for i in 1..many { volume.create("/{i}") }
  for i in 0..many { volume.append("/{i}", page) }
  small_appends(edit volume)
}

fn checkpoint_leaving(edit volume: Volume, free_blocks: Size) {
  volume.resize("/0", (volume.free_blocks() - free_blocks) * block_size)
  volume.checkpoint()
}

fn overwrites(edit volume: Volume) {
  checkpoint_leaving(edit volume, million)
  for i in 0..million { volume.write("/0", i % 1000 * block_size, [0]) }
}

fn one_spare_block(edit volume: Volume) {
  checkpoint_leaving(edit volume, million.ceil_div(block_size) + 1)
  small_appends(edit volume)
}

fn lent_long_ago(edit volume: Volume) {
  pages = million.ceil_div(block_size)
  checkpoint_leaving(edit volume, pages)
  volume.write("/0", 0, page.repeat(pages))
  small_appends(edit volume)
}

fn rewritten(edit volume: Volume) {
  volume.resize("/other", gib)
  checkpoint_leaving(edit volume, 0)
  volume.remove("/other")
  volume.write("/0", 0, List.filled(gib, u8(0)))
}
