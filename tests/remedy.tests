// Follows README.md's advice for a discard that's refused.
import justsync { Volume, block_size }

fn discard_making_room(edit volume: Volume, path: Str, spares: [Text]) -> Size {
  for spare in spares {
    volume.remove(spare)
    volume.sync("/")
  }

  volume.discard(path)
}

fn pages(count: Size, letter: Str = "p") -> Text { letter.repeat(count * block_size) }
fn restarted(volume: Volume) -> Volume { Volume.mount(volume.after_crash()) }

fn add(edit volume: Volume, path: Str, bytes: [u8]) {
  volume.create(path)
  volume.append(path, bytes)
}

// /db is cut to nothing by #5, and an upload takes some of its blocks in #7.
fn refused() -> Volume {
  var volume = Volume.format(4096)
  add(edit volume, "/db", pages(2000, "d"))
  add(edit volume, "/old", pages(1000))
  volume.checkpoint()
  volume.resize("/db", 0)
  add(edit volume, "/upload", pages(1000))
  expect volume.discard("/db") fails :volume_full
  volume
}

fn has_db(volume: Volume, path: Str = "/db") -> Bool { volume.read(path) == pages(2000, "d") }

test "giving up either file brings the database back" {
  var volume = refused()
  expect discard_making_room(edit volume, "/db", [each("/upload", "/old")]) == 1
  expect has_db(volume) and has_db(restarted(volume))
}
