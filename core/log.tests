import ./contents { Write }
import ./disk { Crash, image_of }
import ./samples
import ./records { Record }

fn commit_with(number: Size, tail: [u8]) -> Commit {
  write = Write { size: tail.size, first: 1, tail }
  Commit { number, records: samples.encode([Record { node: 1, change: :write(write) }]) }
}

fn short(number: Size) -> Commit { commit_with(number, "x") }
fn long(number: Size) -> Commit { commit_with(number, "x".repeat(4090)) }
fn new_log() -> CommitLog { CommitLog.new(1, 4) }

fn CommitLog.add(edit self, edit disk: Disk, commit: Commit) {
  @append(edit disk, commit.number, commit.records)
}

fn disk_with(commits: [Commit]) -> Disk {
  var disk = Disk.new(8), log = new_log()
  for commit in commits { log.add(edit disk, commit) }
  disk
}

test "commits read back, up to the log's last block" {
  commits = [short(1), long(2), short(3)]
  (found, used) = new_log().read_after(disk_with(commits), 0)
  expect found == commits and used == 4
}

test "frames from before a restart are ignored" {
  var disk = disk_with([short(1), short(2), short(3)]), log = new_log()
  expect log.recover(edit disk, 3) == []
  log.add(edit disk, short(4))
  expect log.recover(edit disk, 3) == [short(4)]
}

test "an interrupted commit is whole or gone" (crash: Crash) {
  var disk = disk_with([short(1)]), log = new_log()
  _ = log.recover(edit disk, 0)
  disk.cut_power_after(each(0..=2))
  expect log.add(edit disk, long(2)) fails :power_lost

  disk = disk.after_crash(crash)
  found = log.recover(edit disk, 0)
  expect found == [short(1)] or found == [short(1), long(2)]
}

test "a torn commit doesn't come back when a later attempt supplies its missing part" {
  var disk = disk_with([]), log = new_log()
  whole = disk_with([long(1)])
  disk.write(1, whole.read(1))
  expect log.recover(edit disk, 0) == []
  disk.write(2, whole.read(2))
  expect log.recover(edit disk, 0) == []
}

test "a file's bytes can't pass for a frame" {
  forged = disk_with([short(3)]).read(1).value[..40]
  for padding in 4050..4080 {
    var disk = disk_with([commit_with(1, concat(["x".repeat(padding), forged]))]), log = new_log()
    log.add(edit disk, short(2))
    expect log.recover(edit disk, 1) == [short(2)]
  }
}

test "a bad frame before a good one is damage, and not a crash" {
  var disk = disk_with([short(1), short(2), short(3)]), log = new_log()
  disk.write(2, image_of([]))
  expect log.recover(edit disk, 0) fails :damaged
}
