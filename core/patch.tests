import random

test "a patch turns one page into the other" (seed: Int, edits: List<(u16, u8)>) {
  var rng = random.new(seed)
  before = rng.bytes(block_size)
  var after = copy before, patched = copy before
  for (at, byte) in edits.first_items(max_pieces) { after[at % block_size] = byte }
  patch = between(before, after) else panic("few pieces changed")
  apply(patch, edit patched)
  expect patched == after and patch.size <= edits.size * (1 + piece_size)
}

test "a page that has mostly changed gets no patch" {
  var after = [u8(0); block_size]
  after[..block_size / 2].fill(1)
  expect between([u8(0); block_size], after) is not none
  after[block_size - 1] = 1
  expect between([u8(0); block_size], after) is none
}
