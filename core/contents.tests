fn sample() -> Contents {
  Contents { size: 2 * block_size + 3, blocks: [5, 6, 7], tail: [2, 3] }
}

// Returns the blocks that were freed.
fn Contents.applied(edit self, write: Write) -> List<Block> {
  var freed = List<Block>()
  @apply(write, edit freed)
  freed
}

test "a small append only adds to the tail" {
  var file = sample()
  expect file.applied(Write { size: file.size + 1, first: 3, tail: [4] }) == []
  expect file.blocks == [5, 6, 7] and file.tail == [2, 3, 4]
}

test "an overwrite frees the blocks that it replaces, and leaves the tail" {
  var file = sample()
  expect file.applied(Write { size: file.size, first: 1, blocks: [9] }) == [6]
  expect file.blocks == [5, 9, 7] and file.tail == [2, 3]
}

test "an append that fills the last block keeps it, and starts a new tail" {
  var file = sample()
  expect file.applied(Write { size: 3 * block_size + 1, first: 2, blocks: [7, 8], tail: [9] }) == []
  expect file.blocks == [5, 6, 7, 8] and file.tail == [9]
}

test "a cut drops the bytes and the blocks past the new end" {
  var file = sample()
  expect file.applied(Write.cut_to(file.size - 1)) == [] and file.tail == [2]
  expect file.applied(Write.cut_to(10)) == [6, 7]
  expect file == Contents { size: 10, blocks: [5] }
}

test "a write that would leave a gap isn't accepted" {
  file = sample()
  expect not file.accepts(Write { size: 5 * block_size, first: 4, blocks: [9] })
  expect not file.accepts(Write { size: 5 * block_size, first: 3, blocks: [9] })
  expect not file.accepts(Write { size: file.size + 2, first: 3, tail: [4] })
  expect not file.accepts(Write { size: 4 * block_size, first: 3, blocks: [9] })
}

// Every write that reaches the last page, for files of up to four pages. Its blocks and its tail
// are marked, to tell them from another write's.
fn small_writes(mark: u8) -> List<Merged> {
  var writes = List<Merged>()
  for shape in 0..4 * 5 {
    size = shape / 5 * block_size + shape % 5
    for first in 0..=blocks_for(size) {
      blocks = List.filled_by(blocks_for(size) - first, i => u32(mark + i))
      for tail_size in 0..=size % block_size {
        writes.push(Merged { size, first, blocks, tail: List.filled(tail_size, mark) })
      }
    }
  }

  writes
}

test "a write that has absorbed the next does what the two did" {
  seconds = small_writes(20)
  for first in small_writes(10).filter(write => sample().accepts(write.write())) {
    var between = sample()
    _ = between.applied(first.write())
    for second in seconds.filter(write => between.accepts(write.write())) {
      var apart = copy between, together = sample(), both = copy first
      _ = apart.applied(second.write())
      both.absorb(second.write())
      _ = together.applied(both.write())
      expect together == apart
    }
  }
}
