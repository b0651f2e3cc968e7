// Times 500 syncs of a busy folder, beside 300,000 of someone else's temporary files.
import justsync { Volume, block_size }

const page = "x".repeat(block_size)
const temporary_files = 300_000

fn main() {
  measure("300 locks for each", 300, (edit _it, _) => {})
  measure("1,500 locks for each", 1500, (edit _it, _) => {})
  measure("and a job that reuses a block, as more files go by", 1500, (edit it, i) => {
    use_temporary_file(edit it, temporary_files + i)
    it.create("/spool/job{i}")
    it.append("/spool/job{i}", page)
  })
}

// The times go to standard error, so that two builds have the same output.
fn measure<E>(title: Str, lock_count: Size, before_sync: fn(edit Volume, Int) fails E) {
  var volume = Volume.format(65_536)
  for path in ["/tmp", "/spool"] { volume.make_folder(path) }
  volume.checkpoint()
  for i in 0..temporary_files { use_temporary_file(edit volume, i) }

  (before, start) = (volume.traffic().writes, Clock.monotonic())
  var slowest = 0s
  for i in 0..500 {
    before_sync(edit volume, i)
    for job in 0..lock_count {
      path = "/spool/lock-for-job-number-{job}"
      volume.create(path)
      volume.remove(path)
    }

    began = Clock.monotonic()
    volume.sync("/spool")
    slowest = max(slowest, Clock.monotonic() - began)
  }

  Log.line("{Clock.monotonic() - start} in all, and {slowest} for the slowest sync")
  (writes, left) = (volume.traffic().writes - before, volume.pending_count())
  Console.print("{title}: {writes.with_commas()} writes, {left.with_commas()} left")
}

fn use_temporary_file(edit volume: Volume, number: Size) {
  path = "/tmp/t{number}"
  volume.create(path)
  volume.append(path, page)
  volume.remove(path)
}
