// README.md's first example.
import justsync { Volume }

fn main() {
  var volume = Volume.format(4096)  // 4,096 blocks of 4 KiB
  volume.create("/upload")
  volume.resize("/upload", 12_000_000)  // Someone else's large write.

  volume.make_folder("/db")
  volume.create("/db/wal")
  volume.append("/db/wal", "set a=1;")
  report = volume.sync("/db/wal")
  Console.print("{report}")

  restarted = Volume.mount(volume.after_crash())
  Console.print("/db/wal holds {restarted.read("/db/wal").utf8_lossy()}")
  Console.print("/ has only {restarted.list("/").join(", ")}")
}
