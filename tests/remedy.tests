// Follows README.md's advice for a discard that's refused.
import justsync { Volume, block_size }
import ./driver { Driver, Setup, pick_file_call, view_of }

fn discard_making_room(edit volume: Volume, path: Str, spares: [Text]) -> Size {
  for spare in spares {
    volume.remove(spare)
    volume.sync("/")
  }

  volume.discard(path)
}

fn pages(count: Size, letter: Str = "p") -> Text { letter.repeat(count * block_size) }
fn restarted(volume: Volume) -> Volume { Volume.mount(volume.after_crash()) }

fn add(edit volume: Volume, path: Str, bytes: [u8]) {
  volume.create(path)
  volume.append(path, bytes)
}

// /db is cut to nothing by #5, and an upload takes some of its blocks in #7.
fn refused() -> Volume {
  var volume = Volume.format(4096)
  add(edit volume, "/db", pages(2000, "d"))
  add(edit volume, "/old", pages(1000))
  volume.checkpoint()
  volume.resize("/db", 0)
  add(edit volume, "/upload", pages(1000))
  expect volume.discard("/db") fails :volume_full
  volume
}

fn has_db(volume: Volume, path: Str = "/db") -> Bool { volume.read(path) == pages(2000, "d") }

test "giving up either file brings the database back" {
  var volume = refused()
  expect discard_making_room(edit volume, "/db", [each("/upload", "/old")]) == 1
  expect has_db(volume) and has_db(restarted(volume))
}

// Whichever files are given up, every write to this one is dropped, or else none is saved.
fn expect_safe_remedy(driver: Driver, path: Str, spares: [Text]) {
  var volume = copy driver.volume, wanted = driver.model.with_endless_room()
  wanted.run(:discard(path))
  (saved, count) = (wanted.bytes_at(path), volume.pending_count() - wanted.pending_ids().size)
  dropped = discard_making_room(edit volume, path, spares) catch :volume_full {
    expect volume.read(path) == driver.volume.read(path)
    expect view_of(restarted(volume)).values().has(:file(saved))
    return
  }

  expect dropped == count and volume.read(path) == saved
}

fn is_refused(take volume: Volume, path: Str) -> Bool {
  _ = volume.discard(path) catch :volume_full { return true }
  false
}

test "the remedy never saves a write that it's meant to drop" (seed: Int) {
  var driver = Driver.new(each(Setup.few_blocks, :cramped), seed)
  for _ in 0..150 {
    _ = driver.try_call(pick_file_call(edit driver.rng))
    if driver.rng.chance(0.15) { driver.save(driver.pick_path()) }
    var paths = driver.model.live_view().keys()
    driver.rng.shuffle(edit paths)
    for path in paths.filter(it => is_refused(driver.volume, it)) {
      expect_safe_remedy(driver, path, paths.filter(it => it != path))
    }
  }
}
