// What small writes cost in a file that doesn't end at a page's end.
import justsync { Volume, block_size }

fn restarted(volume: Volume) -> Volume { Volume.mount(volume.after_crash()) }

fn with_db(size: Size, block_count: u32 = 65_536) -> Volume {
  var volume = Volume.format(block_count)
  volume.create("/db")
  volume.append("/db", "d".repeat(size))
  volume
}

test "writes by turns at a file's end and its start take a short commit" {
  var volume = with_db(8000)
  volume.checkpoint()
  volume.create("/upload")
  volume.resize("/upload", each(3000, 500) * block_size)
  (pairs, most_writes) = each((1000, 12), (10, 3))
  for i in 1..=pairs {
    for offset in [7900, 0] { volume.write("/db", offset, i.zero_pad(8)) }
  }

  report = volume.sync("/db")
  expect report.writes <= most_writes and report.method == :short_commit
  expect report.pulled.size == 2 * pairs and report.left_pending == 2
  (found, last) = (restarted(volume), pairs.zero_pad(8))
  expect found.list("/") == ["db"]
  expect found.read("/db") == last + "d".repeat(7892) + last + "d".repeat(92)
}
