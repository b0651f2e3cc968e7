// The blocks where commits are appended, until a new table makes them unnecessary.
//
// Each commit is a frame that starts in a new block, so writing one can't tear an earlier one. The
// first byte of each block says whether a frame starts there, so a file's bytes that are left over
// from an old frame can't pass for a new one. Without those bytes, a frame is:
//
//   4 bytes   the checksum of the rest
//   8 bytes   the commit's number
//   8 bytes   the size of its records
//   the records
import xxh
import ./disk { Block, Disk, block_size, copy_part }
import ./problem { Problem }
import ./replay { Commit }

const starts_frame: u8 = 1
const continues_frame: u8 = 2
const header_size = 20
const room_in_block = block_size - 1

pub type CommitLog { start: Block, pub readonly capacity: u32, pub readonly used: Size = 0 }

pub fn CommitLog.new(start: Block, capacity: u32) -> CommitLog { CommitLog { start, capacity } }

// How many blocks the frame for this many bytes of records takes.
pub fn frame_blocks(size: Size) -> Size { (header_size + size).ceil_div(room_in_block) }

// This mustn't be a CRC. Records hold files' bytes, and a CRC can't tell apart any two rows that
// end with their own, so a torn frame could pass with an old frame's rows in it.
fn checksum(number_and_size: [u8], records: [u8]) -> u32 {
  xxh.xxh32(records, seed: xxh.xxh32(number_and_size))
}

pub fn CommitLog.append(edit self, edit disk: Disk, number: Size, records: [u8]) fails Problem {
  require @used + frame_blocks(records.size) <= @capacity
  claim if succeeds {
    disk.is_flushed() and @used == old @used + frame_blocks(records.size)
  }

  claim if fails { disk.is_off() }

  // It never writes over an earlier frame, or outside the log.
  claim before Disk.rewrite(_, block, _) {
    old @start + old @used <= block < old @start + old @capacity
  }

  var head = [starts_frame; 1 + header_size]
  head.store_le64(5, u64(number))
  head.store_le64(13, u64(records.size))
  head.store_le32(1, checksum(head[5..], records))
  first = records.first_items(room_in_block - header_size)
  rest = records[first.size..]
  disk.rewrite(@block(@used), (edit bytes) => {
    bytes.clear()
    bytes.reserve_exact(head.size + first.size)
    bytes.extend(head)
    bytes.extend(first)
  })

  for i, piece in rest.chunks(room_in_block) {
    disk.rewrite(@block(@used + 1 + i), (edit bytes) => {
      bytes = concat([[continues_frame], piece])
    })
  }

  disk.flush()
  @used += frame_blocks(records.size)
}

// The old frames stay on the disk, where their numbers show that they're old.
pub fn CommitLog.restart(edit self) { @used = 0 }

// Returns the commits that follow the one with this number, and how many blocks they take.
pub fn CommitLog.read_after(self, disk: Disk, number: Size) -> (List<Commit>, Size) {
  var commits = List<Commit>(), at: Size = 0
  while at < @capacity and @number_at(disk, at) == u64(number + commits.size + 1) {
    bytes = @read_frame(disk, at) else break
    commits.push(Commit { number: number + commits.size + 1, records: bytes[header_size..] })
    at += bytes.size.ceil_div(room_in_block)
  }

  (commits, at)
}

// Like read_after, but also gets the log ready for more commits after a crash.
pub fn CommitLog.recover(edit self, edit disk: Disk, number: Size) -> List<Commit> fails Problem {
  (commits, used) = @read_after(disk, number)
  @used = used
  next = u64(number + commits.size + 1)

  // A crash can only tear the last frame, so a later one means that a synced commit was lost.
  for at in used..@capacity {
    if @number_at(disk, at) is some(found) and found > next { fail :damaged }
  }

  // A torn frame is erased, or sectors from a later attempt could make it whole.
  if used < @capacity and @number_at(disk, used) == next {
    disk.put(@block(used), disk.zeros)
    disk.flush()
  }

  commits
}

fn CommitLog.block(self, at: Int) -> Block { u32(@start + at) }

fn CommitLog.number_at(self, disk: Disk, at: Int) -> u64? {
  if disk.bytes(@block(at)).first() == starts_frame {
    @header_at(disk, at).load_le64(4)
  } else {
    none
  }
}

fn CommitLog.header_at(self, disk: Disk, at: Int) -> List<u8> {
  var header = List<u8>()
  copy_part(disk.bytes(@block(at)), 1, 1 + header_size, edit header)
  header
}

// Returns none if the frame is torn.
fn CommitLog.read_frame(self, disk: Disk, at: Int) -> List<u8>? {
  size = header_size + try Size.of(@header_at(disk, at).load_le64(12))
  count = size.ceil_div(room_in_block)
  if at + count > @capacity { return none }

  var bytes = List<u8>()
  for i in at..at + count {
    copy_part(disk.bytes(@block(i)), 1, 1 + min(size - bytes.size, room_in_block), edit bytes)
  }

  expected = checksum(bytes[4..header_size], bytes[header_size..])
  if bytes.load_le32(0) == expected { bytes } else { none }
}
