// Follows README.md's advice for a discard that's refused.
import justsync { Volume, block_size }
import ./driver { Driver, Setup, pick_file_call, view_of }
import ./helpers { add, ids_of, pages, restarted }

// Whether a sync of `synced`, made now, might save a pending write to the file at `path`.
fn might_save(volume: Volume, synced: Str, path: Str) -> Bool {
  saved = Set.of(volume.explain(synced).pulled.map(it => it.id))
  volume.explain(path).pulled.any(it => {
    is_write = it.operation is :append(_, _) | :write(_, _) | :resize(_, _)
    is_write and it.cause is not none and saved.has(it.id)
  })
}

// The spares are other files, whose bytes you can afford to lose.
fn discard_making_room(edit volume: Volume, path: Str, spares: [Text]) -> Size {
  for spare in spares {
    if try_discard(edit volume, path) is some(count) { return count }
    _ = try_discard(edit volume, spare)
  }

  for spare in spares {
    if try_discard(edit volume, path) is some(count) { return count }
    volume.resize(spare, 0)
    if might_save(volume, spare, path) {
      _ = try_discard(edit volume, spare)  // This takes the cut back.
    } else {
      volume.sync(spare)
    }
  }

  volume.discard(path)
}

fn try_discard(edit volume: Volume, path: Str) -> Size? {
  volume.discard(path) catch :volume_full { none }
}

const readme: Str = embed "../README.md"
const this_file: Str = embed "remedy.tests"

test "that's just the code that README.md gives" {
  name = each("fn might_save", "fn discard_making_room")
  code = readme.split_text("```").first_where(it => it.contains(name)) else panic("it's there")
  expect this_file.contains(code.trim_prefix("stet"))
}

// /db is cut to nothing by #5, and an upload takes some of its blocks in #7.
fn refused() -> Volume {
  var volume = Volume.format(4096)
  add(edit volume, "/db", pages(2000, "d"))
  add(edit volume, "/old", pages(1000))
  volume.checkpoint()
  volume.resize("/db", 0)
  add(edit volume, "/upload", pages(1000))
  expect volume.discard("/db") fails :volume_full
  volume
}

fn has_db(volume: Volume) -> Bool { volume.read("/db") == pages(2000, "d") }

test "giving up either file brings the database back" {
  var volume = refused()
  expect discard_making_room(edit volume, "/db", [each("/upload", "/old")]) == 1
  expect has_db(volume) and has_db(restarted(volume))
}

test "so does removing the file that took none of its blocks, and syncing the folder" {
  var volume = refused()
  volume.remove("/old")
  expect not might_save(volume, "/", "/db")
  volume.sync("/")
  expect volume.discard("/db") == 1
  expect has_db(volume) and has_db(restarted(volume))
}

test "no saved bytes are given up if dropping unsaved ones is enough" {
  var volume = refused()
  before = volume.traffic()
  expect discard_making_room(edit volume, "/db", ["/old", "/upload"]) == 1
  expect volume.traffic() == before and volume.read("/old") == pages(1000)
}

test "once the upload is removed, its folder isn't synced, and another file makes the room" {
  var volume = refused()
  volume.remove("/upload")
  expect volume.discard("/db") fails :volume_full
  expect ids_of(volume.explain("/")) == [5, 6, 7, 8] and might_save(volume, "/", "/db")
  expect discard_making_room(edit volume, "/db", ["/old"]) == 1
  expect ids_of(volume.explain("/")) == [6, 7, 8]
  expect has_db(volume) and has_db(restarted(volume))
}

test "a write is known under the path that its file has since been given" {
  var volume = refused()
  volume.rename("/db", "/moved")
  expect might_save(volume, "/upload", "/moved") and not might_save(volume, "/", "/moved")
}

test "the remedy stops where its sync would be a checkpoint" {
  var volume = Volume.format(8000, log_blocks: 1)
  add(edit volume, "/old", pages(1))
  volume.create("/db")
  size = volume.free_blocks() * block_size
  volume.resize("/db", size)
  volume.checkpoint()
  volume.create("/upload")
  volume.sync("/upload")  // This fills the log.
  volume.resize("/db", 0)
  volume.append("/upload", pages(1))
  var careless = copy volume
  careless.resize("/old", 0)
  expect careless.sync("/old").method == :checkpoint

  expect discard_making_room(edit volume, "/db", ["/old"]) fails :volume_full
  expect volume.pending_count() == 2 and restarted(volume).file_size("/db") == size
  expect volume.read("/old") == pages(1)
}

test "it can be told beforehand when an unrelated sync would save a transaction" {
  var volume = Volume.format(4096)
  add(edit volume, "/db", pages(2000, "d"))
  volume.create("/wal")
  volume.checkpoint()
  volume.resize("/db", 0)
  for count in 1..=65 {
    volume.append("/wal", "x")
    expect might_save(volume, "/wal", "/db") == (count == 65)
    expect volume.sync("/wal").left_pending == Int(count < 65)
  }
}

// Whichever files are given up, every write to this one is dropped, or else none is saved.
fn expect_safe_remedy(driver: Driver, path: Str, spares: [Text]) {
  var volume = copy driver.volume, wanted = driver.model.with_endless_room()
  wanted.run(:discard(path))
  (saved, count) = (wanted.bytes_at(path), volume.pending_count() - wanted.pending_ids().size)
  dropped = discard_making_room(edit volume, path, spares) catch :volume_full {
    expect volume.read(path) == driver.volume.read(path)
    expect view_of(restarted(volume)).values().has(:file(saved))
    return
  }

  expect dropped == count and volume.read(path) == saved
}

fn is_refused(take volume: Volume, path: Str) -> Bool {
  _ = volume.discard(path) catch :volume_full { return true }
  false
}

test "the remedy never saves a write that it's meant to drop" (seed: Int) {
  var driver = Driver.new(each(Setup.few_blocks, :cramped), seed)
  for _ in 0..150 {
    _ = driver.try_call(pick_file_call(edit driver.rng))
    if driver.rng.chance(0.15) { driver.save(driver.pick_path()) }
    var paths = driver.model.live_view().keys()
    driver.rng.shuffle(edit paths)
    for path in paths.filter(it => is_refused(driver.volume, it)) {
      expect_safe_remedy(driver, path, paths.filter(it => it != path))
    }
  }
}
