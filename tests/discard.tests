// Discarding a file's unsaved writes.
import justsync { Volume, block_size }
import tasks
import ./driver { interrupted }
import ./helpers { Cost, add, cost_of, ids_of, numbered_pages, pages, restarted }

test "a discard goes back to what was synced, and writes nothing" {
  var volume = Volume.format(4096)
  add(edit volume, "/wal", "set a=1;")
  volume.sync("/wal")
  volume.append("/wal", "set b=2;")
  volume.write("/wal", 0, "X")
  before = volume.traffic()
  expect volume.discard("/wal") == 2
  expect volume.traffic() == before and volume.read("/wal") == "set a=1;"
  expect volume.pending_count() == 0 and volume.pending_bytes() == 0

  volume.append("/wal", "set c=3;")
  report = volume.sync("/wal")
  expect ids_of(report) == [5]
  expect cost_of(report) == Cost { saved: 1, writes: 1, left: 0 }
  expect restarted(volume).read("/wal") == "set a=1;set c=3;"
}

test "pages that were overwritten or cut off come back" {
  var volume = Volume.format(4096)
  saved = numbered_pages(1000)
  add(edit volume, "/db", saved)
  volume.checkpoint()
  volume.write("/db", 0, pages(500))
  volume.resize("/db", 10 * block_size)
  expect volume.free_blocks() == 3885
  expect volume.discard("/db") == 2
  expect volume.read("/db") == saved and volume.free_blocks() == 2895

  volume.append("/db", "x")
  expect volume.sync("/db").writes == 1
}

test "pages that were only written ahead aren't saved" {
  var volume = Volume.format(4096)
  add(edit volume, "/upload", pages(1000))
  for _ in 0..3 { volume.write_back(100) }
  expect volume.discard("/upload") == 1
  expect volume.read("/upload") == ""
  expect volume.free_blocks() == 3895 and volume.least_budget() == 0
}

test "a file's create and renames stay pending, and keep their numbers" {
  var volume = Volume.format(4096)
  volume.make_folder("/d")
  add(edit volume, "/d/a", "abc")
  volume.rename("/d/a", "/d/b")
  add(edit volume, "/other", "xyz")
  expect volume.discard("/d/b") == 1
  volume.append("/d/b", "q")
  report = volume.sync("/d/b")
  expect ids_of(report) == [1, 2, 4, 7]
  expect cost_of(report) == Cost { saved: 4, writes: 1, left: 2 }
  expect volume.read("/other") == "xyz" and restarted(volume).read("/d/b") == "q"
}

test "a discard keeps what a step saved, and is refused as a resize is" {
  var volume = Volume.format(4096)
  add(edit volume, "/f", "one")
  volume.write_back(1)
  volume.append("/f", "two")
  expect volume.discard("/f") == 1
  expect volume.read("/f") == "one"
  expect volume.discard("/f") == 0
  expect volume.discard("/nope") fails :missing
  expect volume.discard("/") fails :not_a_file
  expect volume.discard("/f/g") fails :not_a_folder
  expect volume.discard("f") fails :bad_path

  volume.cut_power_after(0)
  expect volume.checkpoint() fails :power_lost
  expect volume.discard("/f") fails :power_lost
}

test "a file that was replaced doesn't come back" {
  var volume = Volume.format(4096)
  add(edit volume, "/config", "old")
  volume.sync("/config")
  add(edit volume, "/new", "new")
  volume.rename("/new", "/config")
  expect volume.discard("/config") == 1
  expect volume.read("/config") == "" and volume.pending_count() == 2
  expect restarted(volume).read("/config") == "old"

  report = volume.sync("/")
  expect ids_of(report) == [3, 5]
  expect cost_of(report) == Cost { saved: 2, writes: 1, left: 0 }
  expect restarted(volume).read("/config") == ""
}

test "a canceled upload costs one write" {
  var volume = Volume.format(4096)
  volume.create("/upload")
  for _ in 0..3000 { volume.append("/upload", pages(1)) }
  expect volume.discard("/upload") == 3000
  volume.remove("/upload")
  report = volume.write_back(64)
  expect ids_of(report) == [1, 3002]
  expect cost_of(report) == Cost { saved: 2, writes: 1, left: 0 }
}

test "ten thousand discarded appends stay within 60 MB" {
  tasks.isolated(limits: tasks.Limits { memory: 60_000_000 }, () => {
    var volume = Volume.format(4096)
    volume.create("/tmp")
    for _ in 0..10_000 {
      volume.append("/tmp", pages(16))
      expect volume.discard("/tmp") == 1
    }
  })
}

// All that's free is what a pending removal of /old has freed.
fn with_old_removed(old_pages: Size) -> Volume {
  var volume = Volume.format(200, log_blocks: 50)
  for path in ["/tmp", "/wal", "/ballast"] { volume.create(path) }
  add(edit volume, "/old", pages(old_pages, "o"))
  volume.resize("/ballast", volume.free_blocks() * block_size)
  volume.checkpoint()
  volume.remove("/old")
  volume
}

test "a block that's given back is still not written until the removal that freed it is saved" {
  var volume = with_old_removed(1)
  volume.append("/tmp", pages(1))
  if each(true, false) {
    volume.discard("/tmp")
    volume.append("/wal", pages(1, "w"))
  } else {
    volume.resize("/tmp", 0)
    volume.append("/wal", pages(1, "w"))
    volume.discard("/tmp")
  }

  for found in interrupted(volume, "/wal", [:keep_all]) {
    expect found.kind("/old") is none or found.read("/old") == pages(1, "o")
  }

  expect volume.sync("/wal").pulled.map(it => it.operation)
    == [:remove("/old"), :append("/wal", block_size)]
}

test "saving that removal frees the blocks that were given back, and not those still lent" {
  var volume = with_old_removed(2)
  volume.append("/tmp", pages(1))
  volume.append("/wal", pages(1, "w"))
  volume.discard("/tmp")
  if each(true, false) { volume.sync("/wal") } else { volume.checkpoint() }
  volume.append("/tmp", pages(1, "t"))
  volume.sync("/tmp")
  expect restarted(volume).read("/wal") == pages(1, "w")
}

// /db has four saved pages, and /old has two.
fn nearly_full(spare_blocks: Size) -> Volume {
  var volume = Volume.format(400, log_blocks: 50)
  for path in ["/wal", "/ballast"] { volume.create(path) }
  add(edit volume, "/db", pages(4, "d"))
  add(edit volume, "/old", pages(2, "o"))
  volume.resize("/ballast", (volume.free_blocks() - spare_blocks) * block_size)
  volume.checkpoint()
  volume
}

test "a write that took an overwritten page's block gets the discarded page's instead" {
  var volume = nearly_full(spare_blocks: 2)
  volume.write("/db", 0, pages(2))
  volume.append("/wal", pages(1, "w") + "tail")
  before = volume.traffic()
  expect volume.discard("/db") == 1
  expect volume.traffic() == before and volume.free_blocks() == 0
  expect volume.read("/db") == pages(4, "d") and volume.read("/wal") == pages(1, "w") + "tail"

  report = volume.sync("/wal")
  expect ids_of(report) == [9]
  expect cost_of(report) == Cost { saved: 1, writes: 2, left: 0 }
  found = restarted(volume)
  expect found.read("/db") == pages(4, "d") and found.read("/wal") == pages(1, "w") + "tail"
}

test "a discard that has no room for the file is refused, until a removal is saved" {
  var volume = nearly_full(spare_blocks: 0)
  volume.resize("/db", 0)
  volume.append("/wal", pages(2, "w"))
  expect volume.discard("/db") fails :volume_full
  expect volume.read("/db") == "" and volume.pending_count() == 2 and volume.free_blocks() == 2

  volume.remove("/old")
  expect volume.discard("/db") fails :volume_full
  volume.sync("/")
  expect volume.discard("/db") == 1
  volume.checkpoint()
  found = restarted(volume)
  expect found.read("/db") == pages(4, "d") and found.read("/wal") == pages(2, "w")
}

test "every version of a page is moved, however it was kept" {
  var volume = nearly_full(spare_blocks: 3), versions = List<List<u8>>()
  volume.write("/db", 0, pages(3))
  for bytes in [pages(1, "w"), "a", "bb", pages(1, "x"), "c", "dd"] {
    volume.write("/wal", 0, bytes)
    versions.push(volume.read("/wal"))
  }

  volume.discard("/db")
  while volume.pending_count() > 0 {
    volume.write_back(volume.least_budget())
    found = restarted(volume)
    expect found.read("/wal") == (versions.get(5 - volume.pending_count()) else [])
    expect found.read("/db") == pages(4, "d")
  }
}

test "a block that went to another file and back survives a discard of each" {
  var volume = nearly_full(spare_blocks: 0)
  volume.resize("/db", 3 * block_size)
  volume.append("/wal", pages(1, "w"))
  volume.resize("/wal", 0)
  volume.append("/db", pages(1))
  for path in ["/wal", "/db"] { expect volume.discard(path) == 2 }
  expect volume.read("/db") == pages(4, "d") and volume.free_blocks() == 0
}

test "a saved tail comes back after a compaction, and after a page was written ahead over it" {
  var volume = Volume.format(64, log_blocks: 1)
  add(edit volume, "/wal", "synced")
  volume.sync("/wal")
  volume.append("/wal", pages(3))
  if each(true, false) { expect volume.write_back(1).pages_ahead == 1 }
  volume.create("/other")
  is_compacted = each(true, false)
  if is_compacted { expect volume.sync("/other").method == :compaction }

  expect volume.discard("/wal") == 1
  expect volume.read("/wal") == "synced"
  expect volume.checkpoint().writes == if is_compacted { 2 } else { 3 }
  volume.resize("/wal", 8)
  volume.sync("/wal")
  expect restarted(volume).read("/wal") == concat(["synced", [0, 0]])
}

test "discards leave nothing in memory when they borrow and lend blocks" {
  tasks.isolated(limits: tasks.Limits { memory: 400_000 }, () => {
    var volume = nearly_full(spare_blocks: 0)
    volume.resize("/db", 3 * block_size)
    for _ in 0..30_000 {
      volume.append("/wal", "w")
      volume.resize("/wal", 0)
      volume.append("/old", "o")
      expect volume.discard("/wal") + volume.discard("/old") == 3
    }
  })
}
