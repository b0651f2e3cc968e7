// Whose space is reused, once there's none that's unused.
import justsync { Crash, Volume, block_size }
import random { Rng }
import ./driver { interrupted }
import ./helpers { Cost, add, checked_sync, cost_of, pages, restarted }

fn with_wal_and_old() -> Volume {
  var volume = Volume.format(4096)
  volume.create("/wal")
  add(edit volume, "/old", pages(1, "o"))
  volume.checkpoint()
  volume
}

fn upload(edit volume: Volume, spare_blocks: Size) {
  volume.create("/upload")
  volume.resize("/upload", (volume.free_blocks() - spare_blocks) * block_size)
}

// The last free block goes to /tmp, by way of /upload.
fn fill_up(edit volume: Volume) {
  upload(edit volume, spare_blocks: 1)
  volume.write("/upload", 0, "u")
  add(edit volume, "/tmp", pages(1))
}

fn sync_wal(edit volume: Volume) -> Cost {
  report = checked_sync(edit volume, "/wal")
  expect report.method == :short_commit
  cost_of(report)
}

fn log_a_byte(edit volume: Volume) -> Cost {
  volume.append("/wal", "x")
  cost = sync_wal(edit volume)
  expect restarted(volume).read("/wal") == "x"
  cost
}

test "a saved file's block is reused before one that came from an upload" {
  var volume = with_wal_and_old()
  fill_up(edit volume)
  volume.remove("/tmp")
  volume.remove("/old")
  expect log_a_byte(edit volume) == Cost { saved: 2, writes: 2, left: 6 }
  expect restarted(volume).list("/") == ["wal"]
}

test "three pages are saved rather than the upload that's behind a cut" {
  var volume = with_wal_and_old()
  add(edit volume, "/new", pages(3))
  fill_up(edit volume)
  volume.resize("/tmp", 0)
  volume.rename("/new", "/old")
  expect log_a_byte(edit volume) == Cost { saved: 4, writes: 5, left: 6 }
}

test "an upload counts when it's behind a vacated name" {
  var volume = with_wal_and_old()
  volume.create("/data")
  volume.checkpoint()
  upload(edit volume, spare_blocks: 1)
  volume.rename("/upload", "/data")
  volume.rename("/data", "/data.1")
  add(edit volume, "/data", pages(1))
  volume.remove("/data")
  volume.remove("/old")
  expect log_a_byte(edit volume) == Cost { saved: 2, writes: 2, left: 7 }
}

test "a removed file's own pages don't count" {
  var volume = with_wal_and_old()
  add(edit volume, "/new", pages(3))
  upload(edit volume, spare_blocks: 0)
  volume.rename("/new", "/old")
  volume.remove("/upload")
  expect log_a_byte(edit volume) == Cost { saved: 4, writes: 2, left: 3 }
}

test "pages that have since been saved don't count" {
  var volume = with_wal_and_old()
  add(edit volume, "/new", pages(1000))
  fill_up(edit volume)
  volume.remove("/tmp")
  volume.rename("/new", "/old")
  volume.sync("/upload")
  expect log_a_byte(edit volume) == Cost { saved: 4, writes: 2, left: 3 }
}

test "a costly block is used if there's no other" {
  var volume = with_wal_and_old()
  fill_up(edit volume)
  volume.remove("/tmp")
  expect log_a_byte(edit volume) == Cost { saved: 7, writes: 3896, left: 0 }
}

test "a saved file's room for names is reused before room that came from an upload" {
  var volume = Volume.format(4096, 64, 1)
  for path in ["/old", "/data", "/{"n".repeat(3951)}"] { volume.create(path) }
  volume.checkpoint()
  volume.create("/upload")
  volume.resize("/upload", 3000 * block_size)
  volume.rename("/upload", "/data")
  volume.create("/tmp")
  volume.remove("/tmp")
  volume.remove("/old")
  volume.create("/wal")
  expect sync_wal(edit volume) == Cost { saved: 2, writes: 1, left: 5 }
}

test "a file that's moved into a vacated name only has its bytes if it was synced" {
  var volume = Volume.format(4096)
  add(edit volume, "/config", "old")
  volume.sync("/config")
  add(edit volume, "/new", "new")
  is_synced = each(false, true)
  if is_synced { volume.sync("/new") }
  volume.rename("/config", "/config.bak")
  volume.rename("/new", "/config")
  volume.sync("/")
  expect restarted(volume).read("/config.bak") == "old"
  expect restarted(volume).read("/config") == if is_synced { "new" } else { "" }
}

test "a count that was made before the pages were saved isn't kept" {
  var volume = with_wal_and_old()
  add(edit volume, "/old2", pages(1))
  volume.checkpoint()
  add(edit volume, "/new", pages(1000))
  fill_up(edit volume)
  for path in ["/tmp", "/old2"] { volume.remove(path) }
  volume.rename("/new", "/old")
  add(edit volume, "/other", "o")  // To choose its block, every operation is counted.
  volume.sync("/upload")
  expect log_a_byte(edit volume).writes == 2
}

test "a removed upload counts if it reused its own block, since it's then written after all" {
  var volume = with_wal_and_old()
  upload(edit volume, spare_blocks: 1)
  for text in ["u", "v"] { volume.write("/upload", 0, text) }
  volume.remove("/upload")
  var without_choice = copy volume
  expect log_a_byte(edit without_choice).writes > 3000

  volume.remove("/old")
  expect log_a_byte(edit volume) == Cost { saved: 2, writes: 2, left: 5 }
}

test "an upload doesn't count once it has been cut off or replaced" {
  var volume = with_wal_and_old()
  volume.create("/data")
  add(edit volume, "/new", pages(1000))
  upload(edit volume, spare_blocks: 0)
  volume.rename("/new", "/old")
  volume.rename("/upload", "/data")
  if each(true, false) {
    volume.resize("/data", 0)
  } else {
    volume.create("/upload")
    volume.rename("/upload", "/data")
  }

  expect log_a_byte(edit volume).writes == 2
}

test "an upload counts even if it's of many files that are each less than a page" {
  var volume = with_wal_and_old()
  for i in 0..1000 { add(edit volume, "/{i}", "old") }
  upload(edit volume, spare_blocks: 1)
  volume.checkpoint()
  for i in 0..1000 { volume.write("/{i}", 0, "n".repeat(4000)) }
  volume.remove("/old")
  expect log_a_byte(edit volume) == Cost { saved: 2, writes: 2, left: 1000 }
}

test "wherever the power fails, a file whose block is reused has its own bytes or is replaced" (
  crash: Crash,
) {
  var volume = with_wal_and_old()
  add(edit volume, "/new", pages(3))
  fill_up(edit volume)
  volume.remove("/tmp")
  volume.rename("/new", "/old")
  volume.append("/wal", pages(1, "w"))
  for found in interrupted(volume, "/wal", [crash]) {
    (old_bytes, wal) = (found.read("/old"), found.read("/wal"))
    expect found.list("/") == ["old", "wal"]
    expect old_bytes == pages(1, "o") or old_bytes == pages(3)
    expect wal == "" or (wal == pages(1, "w") and old_bytes == pages(3))
  }
}

// A few of these fill the room for names.
fn long_path(letter: Str) -> Text { "/{letter.repeat(700)}" }

// Other people write, move, remove and sync their files.
fn act(edit volume: Volume, edit rng: Rng) {
  paths = ["a", "b", "c", "d"].map(letter => long_path(letter))
  (path, other) = (paths[rng.below(4)], paths[rng.below(4)])
  size = [0, 20, block_size, 3 * block_size][rng.below(4)]
  if volume.kind(path) is none { volume.create(path) }
  match rng.below(12) {
    0..=2 => volume.append(path, rng.bytes(size))
    3..=5 => volume.write(path, 0, rng.bytes(size))
    6 => volume.resize(path, size)
    7 | 8 => volume.rename(path, other)
    9 | 10 => volume.remove(path)
    else => volume.sync(path)
  }
}

fn all_bytes(volume: Volume) -> List<List<u8>> {
  volume.list("/").map(name => volume.read("/{name}"))
}

// This looks only at the disk, so it doesn't rely on any count of pages.
test "a sync saves no one else's bytes for space that a saved file's removal could give it" (
  seed: Int,
) {
  var volume = Volume.format(1000, 800, 1), rng = random.new(seed)
  add(edit volume, long_path("o"), pages(1))
  volume.checkpoint()
  upload(edit volume, spare_blocks: 8)
  for _ in 0..40 {
    act(edit volume, edit rng) catch :volume_full {}

    var mine = copy volume
    mine.remove(long_path("o"))
    add(edit mine, long_path("w"), "x")
    allowed = all_bytes(restarted(mine)) + [copy "x".bytes]
    var states = interrupted(mine, long_path("w"), [:keep_all])
    mine.sync(long_path("w"))
    expect restarted(mine).read(long_path("w")) == "x"
    states.push(restarted(mine))
    for bytes in states.flat_map(found => all_bytes(found)) {
      was_already_saved = allowed.any(earlier => earlier.starts_with(bytes))
      expect was_already_saved
    }
  }
}

// The oldest pending operation is a write of 1,000 pages to /big, and no block is unused.
fn with_big_write() -> Volume {
  var volume = with_wal_and_old()
  volume.create("/big")
  for path in ["/old2", "/old3"] { add(edit volume, path, pages(1)) }
  upload(edit volume, spare_blocks: 1003)
  volume.checkpoint()
  volume.append("/big", pages(1000))
  add(edit volume, "/new", pages(3))
  volume.rename("/new", "/old")
  volume
}

// To choose this block, every operation is counted.
fn count_all(edit volume: Volume) {
  volume.remove("/old3")
  add(edit volume, "/other", "o")
}

test "pages that were written ahead don't count" {
  var volume = with_big_write()
  volume.rename("/big", "/old2")
  if each(false, true) { count_all(edit volume) }
  expect volume.write_back(999).pages_ahead == 999
  expect log_a_byte(edit volume).writes == 3
}

test "nor do they count when they're all that a cut keeps" {
  var volume = with_big_write()
  volume.resize("/big", 50 * block_size)
  if each(false, true) { count_all(edit volume) }
  (ahead, writes) = each((99, 2), (48, 4), (10, 5))
  for _ in 0..ahead { expect volume.write_back(1).pages_ahead == 1 }
  expect log_a_byte(edit volume).writes == writes
}
