// What small writes cost in a file that doesn't end at a page's end.
import justsync { Problem, Volume, block_size }
import random
import tasks
import ./helpers { add, restarted }

fn with_db(size: Size, block_count: u32 = 65_536) -> Volume {
  var volume = Volume.format(block_count)
  add(edit volume, "/db", "d".repeat(size))
  volume
}

test "writes by turns at a file's end and its start take a short commit" {
  var volume = with_db(8000)
  volume.checkpoint()
  volume.create("/upload")
  volume.resize("/upload", each(3000, 500) * block_size)
  (pairs, most_writes) = each((1000, 12), (10, 3))
  for i in 1..=pairs {
    for offset in [7900, 0] { volume.write("/db", offset, i.zero_pad(8)) }
  }

  report = volume.sync("/db")
  expect report.writes <= most_writes and report.method == :short_commit
  expect report.pulled.size == 2 * pairs and report.left_pending == 2
  (found, last) = (restarted(volume), pairs.zero_pad(8))
  expect found.list("/") == ["db"]
  expect found.read("/db") == last + "d".repeat(7892) + last + "d".repeat(92)
}

// Makes a random mix of small changes, at places that count from the file's start or its end.
fn change_a_little(edit volume: Volume, count: Size, seed: Int) {
  var rng = random.new(seed)
  kinds = List.filled_by(3, _ => rng.below(6))
  for _ in 0..count {
    (size, bytes) = (volume.file_size("/db"), rng.bytes(8))
    match kinds[rng.below(3)] {
      0 => volume.write("/db", rng.below(1000), bytes)
      1 => volume.write("/db", size - 100, bytes)
      2 => volume.write("/db", size - 8 - rng.below(5000), bytes)
      3 => volume.write("/db", size - 7, bytes)
      4 => volume.append("/db", bytes)
      else => {
        volume.resize("/db", size - 8)
        volume.append("/db", bytes)
      }
    }
  }
}

type Fate = kept | cut | removed | replaced

fn writes_to_sync(size: Size, fate: Fate, seed: Int) -> Int {
  var volume = with_db(size)
  volume.checkpoint()
  for path in ["/upload", "/new"] { volume.create(path) }
  volume.resize("/upload", 1000 * block_size)
  change_a_little(edit volume, 400, seed)
  match fate {
    :kept => {}
    :cut => volume.resize("/db", 0)
    :removed => {
      volume.remove("/db")
      volume.create("/db")
    }
    :replaced => volume.rename("/new", "/db")
  }

  writes = volume.sync("/db").writes
  expect restarted(volume).read("/db") == volume.read("/db")
  writes
}

test "small changes take about as many writes wherever the file ends" (fate: Fate, seed: Int) {
  size = 3 * block_size - 1 - seed.floor_mod(block_size - 1)
  expect (writes_to_sync(size, fate, seed) - writes_to_sync(3 * block_size, fate, seed)).abs() <= 2
}

test "a counter near a file's end takes under 450 bytes for each count" {
  (size, count) = (each(4000, 1_003_000), 65_000)
  var volume = tasks.isolated(limits: tasks.Limits { memory: 450 * count }, () => {
    var counted = with_db(size, block_count: 2_000_000)
    counted.sync("/db")
    for i in 1..=count { counted.write("/db", size - 100, i.zero_pad(8)) }
    counted
  })

  expect volume.pending_bytes() == 8 * count
  volume.sync("/db")
  expect restarted(volume).read("/db")
    == "d".repeat(size - 100) + count.zero_pad(8) + "d".repeat(92)
}

// One limit has to do for a file of whole pages and for one that's this much shorter.
fn expect_same_memory(limit: Size, short_by: Size, work: fn(Size) fails Problem) {
  for size in [3 * block_size, 3 * block_size - short_by] {
    expect tasks.isolated(limits: tasks.Limits { memory: limit }, () => work(size)) succeeds
  }
}

test "small changes take about as much memory wherever the file ends" (seed: Int) {
  expect_same_memory(1_500_000, 1 + seed.floor_mod(2000), size => {
    var volume = with_db(size)
    change_a_little(edit volume, 1000, seed)
  })
}

test "so do a few in each of many files" {
  (count, limit) = each((1, 4_000_000), (3, 5_600_000))
  expect_same_memory(limit, 96, size => {
    var volume = Volume.format(4096)
    for i in 0..200 {
      add(edit volume, "/{i}", "d".repeat(size))
      volume.checkpoint()
    }

    for i in 0..200 * count { volume.write("/{i % 200}", size - 100, "{i}") }
  })
}

test "so does a sync that has to save each one in a round of its own" {
  expect_same_memory(3_000_000, 96, size => {
    var volume = with_db(size, block_count: 64)
    volume.create("/ballast")
    volume.resize("/ballast", (volume.free_blocks() - 1) * block_size)
    for i in 0..2000 { volume.write("/db", size - 100, "{i}") }
    expect volume.sync("/db").pulled.last()?.round == 2000
  })
}

test "so do appends that keep filling a page, if each is cut off again" {
  expect_same_memory(1_500_000, 4, size => {
    var volume = with_db(size)
    for i in 0..1000 {
      volume.append("/db", i.zero_pad(8))
      volume.resize("/db", size)
    }
  })
}

test "each version of a tail can still be saved, and a discard then goes back to it" (seed: Int) {
  var volume = with_db(2 * block_size + seed.floor_mod(300) - 100, block_count: 200)
  volume.create("/ballast")
  volume.resize("/ballast", (volume.free_blocks() - 4) * block_size)
  volume.sync("/db")
  volume.sync("/ballast")
  var versions = Map.of_pairs([(0, volume.read("/db"))])
  for i in 0..30 {
    change_a_little(edit volume, 1, seed ^ i)
    versions[volume.pending_count()] = volume.read("/db")
  }

  count = volume.pending_count()
  while volume.pending_count() > 0 {
    volume.write_back(volume.least_budget())
    saved = versions.get(count - volume.pending_count()) else continue
    var aborted = copy volume
    aborted.discard("/db")
    expect aborted.read("/db") == saved and restarted(volume).read("/db") == saved
  }
}
