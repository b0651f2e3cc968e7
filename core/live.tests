// It has five data blocks.
const small = Layout { block_count: 12, log_blocks: 2, name_blocks: 1 }

fn blank() -> Live { Live.new(Tree.new(), small) }

test "an operation is pending until it's retired, unless it was refused or did nothing" {
  var live = blank()
  live.create("/d", :folder)
  live.create("/d/a", :file)
  live.rename("/d/a", "/d/a")
  expect live.remove("/d") fails :not_empty
  expect live.pending.map((_, it) => it.operation) == [:make_folder("/d"), :create("/d/a")]

  live.retire(1)
  expect live.pending.keys() == [2] and live.graph.needs.keys() == [2]
}

test "a name that only fits in room that was freed needs the operation that freed it" {
  var live = blank()
  longest = "/" + "n".repeat(4096 - entry_size)
  live.create(longest, :file)
  expect live.create("/a", :file) fails :names_full
  expect live.rename(longest, longest + "n") fails :names_full

  live.rename(longest, "/short")
  live.create("/a", :file)
  expect live.graph.needs[3] == [Need { on: 2, reason: :reused_name_room }]
}
