// The blocks where commits are appended, until a new table makes them unnecessary.
//
// Each commit is a frame that starts in a new block, so writing one can't tear an earlier one. The
// first byte of each block says whether a frame starts there, so a file's bytes that are left over
// from an old frame can't pass for a new one. Without those bytes, a frame is:
//
//   4 bytes   the XXH32 of the records, whose seed is that of the next 16 bytes
//   8 bytes   the commit's number
//   8 bytes   the size of its records
//   the records
import xxh
import ./disk { Block, Disk, Page, block_size, page_of }
import ./problem { Problem }
import ./records
import ./replay { Commit }

const starts_frame: u8 = 1
const continues_frame: u8 = 2
const header_size = 20
const room_in_block = block_size - 1

pub type CommitLog { start: Block, pub readonly capacity: u32, pub readonly used: Size = 0 }

pub fn CommitLog.new(start: Block, capacity: u32) -> CommitLog { CommitLog { start, capacity } }

fn checksum(bytes: [u8]) -> u32 {
  xxh.xxh32(bytes[header_size..], xxh.xxh32(bytes[4..header_size]))
}

pub fn frame(commit: Commit) -> List<Page> {
  body = records.encode(commit.records)
  var bytes = List.filled(header_size, u8(0))
  bytes.store_le64(4, u64(commit.number))
  bytes.store_le64(12, u64(body.size))
  bytes.extend(body)
  bytes.store_le32(0, checksum(bytes))

  var pages = List<Page>()
  for piece in bytes.chunks(room_in_block) {
    var page = List.filled(block_size, u8(0))
    page[0] = if pages.is_empty() { starts_frame } else { continues_frame }
    page[1..=piece.size].copy_from(piece)
    pages.push(page_of(page))
  }

  pages
}

pub fn CommitLog.append(edit self, edit disk: Disk, pages: [Page]) fails Problem {
  require @used + pages.size <= @capacity

  for i, page in pages { disk.write(@block(@used + i), page) }
  disk.flush()
  @used += pages.size
}

// The old frames stay on the disk, where their numbers show that they're old.
pub fn CommitLog.restart(edit self) { @used = 0 }

// Returns the commits that follow the one with this number, and how many blocks they take.
pub fn CommitLog.read_after(self, disk: Disk, number: Size) -> (List<Commit>, Size) fails Problem {
  var commits = List<Commit>(), at: Size = 0
  while at < @capacity and @number_at(disk, at) == u64(number + commits.size + 1) {
    bytes = @read_frame(disk, at) else break
    decoded = records.decode(bytes[header_size..], disk.block_count)
    commits.push(Commit { number: number + commits.size + 1, records: decoded })
    at += bytes.size.ceil_div(room_in_block)
  }

  (commits, at)
}

// Like read_after, but also gets the log ready for more commits after a crash.
pub fn CommitLog.recover(edit self, edit disk: Disk, number: Size) -> List<Commit> fails Problem {
  (commits, used) = @read_after(disk, number)
  @used = used
  next = u64(number + commits.size + 1)

  // A crash can only tear the last frame, so a later one means that a synced commit was lost.
  for at in used..@capacity {
    if @number_at(disk, at) is some(found) and found > next { fail :damaged }
  }

  // A torn frame is erased, or sectors from a later attempt could make it whole.
  if used < @capacity and @number_at(disk, used) == next {
    disk.write(@block(used), page_of([]))
    disk.flush()
  }

  commits
}

fn CommitLog.block(self, at: Int) -> Block { u32(@start + at) }

fn CommitLog.number_at(self, disk: Disk, at: Int) -> u64? {
  page = disk.read(@block(at))
  if page.value[0] == starts_frame { page.value[1..].load_le64(4) } else { none }
}

// Returns none if the frame is torn.
fn CommitLog.read_frame(self, disk: Disk, at: Int) -> List<u8>? {
  size = header_size + try Size.of(disk.read(@block(at)).value[1..].load_le64(12))
  count = size.ceil_div(room_in_block)
  if at + count > @capacity { return none }

  var bytes = List<u8>()
  for i in at..at + count {
    bytes.extend(disk.read(@block(i)).value[1..].first_items(size - bytes.size))
  }

  if bytes.load_le32(0) == checksum(bytes) { bytes } else { none }
}
