import crc
import random { Rng }
import xxh
import ./contents { Write }
import ./disk { Crash, image_of, sector_size }
import ./records { Record }
import ./samples

fn commit_with(number: Size, tail: [u8]) -> Commit {
  write = Write { size: tail.size, first: 1, tail }
  Commit { number, records: samples.encode([Record { node: 1, change: :write(write) }]) }
}

fn short(number: Size) -> Commit { commit_with(number, "x") }
fn long(number: Size) -> Commit { commit_with(number, "x".repeat(4090)) }
fn new_log() -> CommitLog { CommitLog.new(1, 4) }

fn CommitLog.add(edit self, edit disk: Disk, commit: Commit) {
  @append(edit disk, commit.number, commit.records)
}

fn disk_with(commits: [Commit]) -> Disk {
  var disk = Disk.new(8), log = new_log()
  for commit in commits { log.add(edit disk, commit) }
  disk
}

test "commits read back, up to the log's last block" {
  commits = [short(1), long(2), short(3)]
  (found, used) = new_log().read_after(disk_with(commits), 0)
  expect found == commits and used == 4
}

test "frames from before a restart are ignored" {
  var disk = disk_with([short(1), short(2), short(3)]), log = new_log()
  expect log.recover(edit disk, 3) == []
  log.add(edit disk, short(4))
  expect log.recover(edit disk, 3) == [short(4)]
}

test "an interrupted commit is whole or gone" (crash: Crash) {
  var disk = disk_with([short(1)]), log = new_log()
  _ = log.recover(edit disk, 0)
  disk.cut_power_after(each(0..=2))
  expect log.add(edit disk, long(2)) fails :power_lost

  disk = disk.after_crash(crash)
  found = log.recover(edit disk, 0)
  expect found == [short(1)] or found == [short(1), long(2)]
}

// The checksums that a file's own format may end each row with.
type RowCheck = crc32c | crc32 | xxh32 | sum | parity

fn RowCheck.of(self, row: [u8]) -> u32 {
  var sum: u32 = 0, parity: u32 = 0
  for word in row.load_le32s(word => word) { (sum, parity) = (sum -% word, parity ^ word) }
  match self {
    :crc32c => crc.crc32c(0, row)
    :crc32 => crc.crc32(0, row)
    :xxh32 => xxh.xxh32(row)
    :sum => sum
    :parity => parity
  }
}

// Its rows line up with the sectors of the frame's first block.
fn commit_of_rows(number: Size, check: RowCheck, row_size: Size, edit rng: Rng) -> Commit {
  var bytes = rng.bytes(sector_size - 1 - header_size)
  for _ in 0..3 * sector_size / row_size {
    row = rng.bytes(row_size - 4)
    bytes.extend(row)
    bytes.put_le32(check.of(row))
  }

  Commit { number, records: bytes }
}

test "a commit is only found if all its sectors landed, whatever it and the old one hold" (
  check: RowCheck,
  seed: Int,
) {
  var rng = random.new(seed)
  row_size = sector_size >> rng.below(7)
  stale = commit_of_rows(1, check, row_size, edit rng)
  fresh = commit_of_rows(3, check, row_size, edit rng)
  (before, after) = (disk_with([stale]).read(1), disk_with([fresh]).read(1))
  for landed in 0..=0b1111 {
    var disk = Disk.new(8), log = new_log()
    torn = List.filled_by(block_size, at => {
      if (landed >> (at / sector_size)) & 1 == 1 { after.value[at] } else { before.value[at] }
    })

    disk.write(1, image_of(torn))
    expect log.recover(edit disk, 2).map(commit => commit == fresh)
      == if landed == 0b1111 { [true] } else { [] }
  }
}

test "a torn commit doesn't come back when a later attempt supplies its missing part" {
  var disk = disk_with([]), log = new_log()
  whole = disk_with([long(1)])
  disk.write(1, whole.read(1))
  expect log.recover(edit disk, 0) == []
  disk.write(2, whole.read(2))
  expect log.recover(edit disk, 0) == []
}

test "a file's bytes can't pass for a frame" {
  forged = disk_with([short(3)]).read(1).value[..40]
  for padding in 4050..4080 {
    var disk = disk_with([commit_with(1, concat(["x".repeat(padding), forged]))]), log = new_log()
    log.add(edit disk, short(2))
    expect log.recover(edit disk, 1) == [short(2)]
  }
}

test "a bad frame before a good one is damage, and not a crash" {
  var disk = disk_with([short(1), short(2), short(3)]), log = new_log()
  disk.write(2, image_of([]))
  expect log.recover(edit disk, 0) fails :damaged
}
