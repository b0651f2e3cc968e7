// A database shares a volume with someone's large upload, and never waits for it.
import justsync { Volume, block_size }

fn main() {
  var volume = Volume.format(4096)  // 16 MiB
  volume.create("/upload")
  volume.resize("/upload", 12_000_000)

  Console.print("A 12 MB upload is pending. A new file needs only its folder.")
  volume.make_folder("/db")
  volume.create("/db/wal")
  volume.append("/db/wal", "set a=1;")
  sync_and_show(edit volume, "/db/wal")

  Console.print("An ordinary append takes one write.")
  volume.append("/db/wal", "set b=2;")
  sync_and_show(edit volume, "/db/wal")

  Console.print("A new log needs the rename that vacated its name.")
  volume.rename("/db/wal", "/db/wal.1")
  volume.create("/db/wal")
  volume.append("/db/wal", "set c=3;")
  sync_and_show(edit volume, "/db/wal")

  Console.print("The upload fills the volume, so a new file reuses the old log's block.")
  volume.resize("/upload", volume.file_size("/upload") + volume.free_blocks() * block_size)
  volume.remove("/db/wal.1")
  volume.create("/db/table")
  volume.append("/db/table", "a=1,b=2")
  sync_and_show(edit volume, "/db/table")

  Console.print("The machine crashes. The synced files are there, and the upload isn't.")
  volume = Volume.mount(volume.after_crash())
  Console.print("  / has {volume.list("/").join(", ")}")
  for name in volume.list("/db") {
    Console.print("  /db/{name} holds {volume.read("/db/{name}").utf8_lossy()}")
  }

  Console.print("\nAfter 2,000 renames, it's cheaper to save the result than the steps.")
  for _ in 0..1000 {
    volume.rename("/db/table", "/db/table.locked")
    volume.rename("/db/table.locked", "/db/table")
  }

  report = volume.sync("/db/table")
  Console.print("sync /db/table -> {report.method.title} in {report.writes} writes")
}

fn sync_and_show(edit volume: Volume, path: Str) {
  report = volume.sync(path)
  Console.print("sync {path} -> {report}\n")
}
