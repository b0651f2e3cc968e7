import ./disk { block_size }

test "rounds fill the log to its last block, and the one that doesn't fit empties it" {
  var room = LogRoom.of(CommitLog.new(1, capacity: 3))
  expect room.place(block_size) == :commit(2)
  expect room.place(1) == :commit(1)
  expect room.place(1) == :compaction
  expect room.place(3 * block_size) == :compaction
  expect room.place(2 * block_size) == :commit(3)
}
