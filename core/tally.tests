// The tally of an operation that needs these others in its own round.
fn after(needed: [Tally]) -> Tally {
  var tally = Tally.new()
  for other in needed { tally.include(other, in_earlier_round: false) }
  tally
}

fn Tally.reusing(take self, other: Tally) -> Tally {
  @include(other, in_earlier_round: true)
  self
}

fn Tally.changing(take self, op: OpId, file: NodeId, growth: Growth) -> Tally {
  @change(op, file, growth)
  @trim(file, none)
  self
}

fn writes(count: Size) -> Growth { Growth { whole_pages: u32(count), blocks_left: 1000 } }

const removal = Growth {}

test "different files' pages add up, and those that are reached twice count once" {
  first = after([]).changing(1, 1, writes(10))
  second = after([first]).changing(2, 1, writes(5))
  other = after([first]).changing(3, 2, writes(3))
  expect after([second, other]).pages() == 18 and after([other, second]).pages() == 18
  expect after([second, other]).pages(without: 1) == 3
}

test "pages that are cut off or removed don't count, even if another file leads to them" {
  written = after([]).changing(1, 1, writes(100))
  other = after([written]).changing(2, 2, writes(3))
  left = each(0, 7)
  cut = after([written]).changing(3, 1, Growth { blocks_left: u32(left) })
  expect after([cut, other]).pages() == left + 3 and after([other, cut]).pages() == left + 3
}

test "a removed file's pages do count if an earlier round has to write them" {
  written = after([]).changing(1, 1, writes(100))
  overwritten = after([written]).reusing(written).changing(2, 1, writes(1))
  expect overwritten.pages() == 101
  expect after([overwritten]).changing(3, 1, removal).pages() == 100
}

test "tails count as one page between them" {
  tail = Growth { tail_size: 1, blocks_left: 5 }
  expect after([]).changing(1, 1, tail).changing(2, 1, tail).pages() == 1
}

test "a long line of files that each reuse the last one's block is counted in full" {
  var tally = Tally.new()
  for file in 1..=100 {
    tally = after([]).reusing(tally).changing(file, file, writes(2))
  }

  expect tally.pages() == 200 and tally.shares.size == max_files
}

test "a dropped share still counts once the larger ones have been removed" {
  var tally = Tally.new()
  for file in 1..=20 { tally = tally.changing(file, file, writes(10 * file)) }
  for file in 13..=20 { tally = tally.changing(20 + file, file, removal) }
  expect tally.pages() == 120
}
