// Short runs through the ordinary calls, with every answer and count of writes spelled out.
import justsync { Traffic, Volume }
import ./helpers { Cost, add, cost_of, ids_of, pages, restarted }

test "the smallest volume has one block, which a cut only frees for appends once it's saved" {
  expect Volume.format(6) fails :bad_layout
  var volume = Volume.format(7)
  expect volume.free_blocks() == 1
  add(edit volume, "/a", pages(1, "x"))
  volume.sync("/a")
  expect volume.append("/a", "y") fails :volume_full
  expect volume.write("/a", 0, "y") fails :volume_full

  volume.resize("/a", 3)
  expect volume.append("/a", "y") fails :volume_full
  volume.sync("/a")
  volume.append("/a", "y")
  volume.sync("/a")
  expect restarted(volume).read("/a") == "xxxy"
}

fn after_calls_that_change_nothing() -> Volume {
  var volume = Volume.format(4096)
  add(edit volume, "/a", "abc")
  volume.append("/a", "")
  volume.write("/a", 9000, "")
  volume.resize("/a", 3)
  volume.rename("/a", "//a/")
  volume
}

test "a call that changes nothing isn't an operation" {
  var volume = after_calls_that_change_nothing()
  expect volume.file_size("/a") == 3 and volume.pending_count() == 2
  volume.append("/a", "d")
  report = volume.sync("/a")
  expect ids_of(report) == [1, 2, 3] and report.writes == 1
}

test "the traffic and the operations' numbers begin again after a mount" {
  var volume = after_calls_that_change_nothing()
  volume.append("/a", "d")
  volume.sync("/a")
  volume = restarted(volume)
  expect volume.traffic() == Traffic { writes: 0, flushes: 0 }

  volume.append("/a", "e")
  report = volume.sync("/a")
  expect ids_of(report) == [1] and report.writes == 1
  expect restarted(volume).read("/a") == "abcde"
}

test "syncing a folder saves its move and its names, and not its files' bytes" {
  var volume = Volume.format(4096)
  volume.make_folder("/d")
  add(edit volume, "/d/a", "abc")
  volume.sync("/d/a")
  volume.append("/d/a", "def")
  volume.rename("/d", "/e")
  expect restarted(volume).read("/d/a") == "abc"

  add(edit volume, "/e/b", "xyz")
  report = volume.sync("/e")
  expect ids_of(report) == [5, 6] and cost_of(report) == Cost { saved: 2, writes: 1, left: 2 }
  found = restarted(volume)
  expect found.read("/e/a") == "abc" and found.read("/e/b") == "" and found.kind("/d") is none
}

test "with nothing pending, a checkpoint still writes a table, and a sync writes nothing" {
  var volume = Volume.format(4096)
  first = volume.checkpoint()
  expect first.method == :checkpoint and cost_of(first) == Cost { saved: 0, writes: 1, left: 0 }

  add(edit volume, "/a", "abc")
  volume.sync("/a")
  expect cost_of(volume.checkpoint()) == Cost { saved: 0, writes: 3, left: 0 }
  expect cost_of(volume.checkpoint()) == Cost { saved: 0, writes: 2, left: 0 }
  last = volume.sync("/a")
  expect last.method == :nothing and last.writes == 0
}

test "names go by their bytes, and only . and .. are special" {
  var volume = Volume.format(4096)
  for name in ["a", "B", "A", ".a", "...", "a."] { volume.create("/{name}") }
  expect volume.list("/") == ["...", ".a", "A", "B", "a", "a."]
  expect volume.create("//a/") fails :exists
  expect volume.create(each("/.", "/a./..")) fails :bad_path
}
