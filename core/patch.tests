import random

test "a patch turns one page into the other" (seed: Int, edits: List<(u16, u8)>) {
  var rng = random.new(seed)
  before = rng.bytes(block_size)
  var after = copy before, patched = copy before
  for (at, byte) in edits.first_items(max_pieces) { after[at % block_size] = byte }
  var out = List<u8>()
  expect put(edit out, 7, 8, before, after)
  (patch, rest) = Patch.read(out)
  expect patch.block == 7 and patch.base == 8 and rest.is_empty()
  patch.apply(edit patched)
  expect patched == after and patch.pieces.size <= edits.size * (1 + piece_size)
}

test "a page that has mostly changed gets no patch" {
  var after = [u8(0); block_size], out = List<u8>()
  after[..block_size / 2].fill(1)
  expect put(edit out, 7, 8, [u8(0); block_size], after)
  out.clear()
  after[block_size - 1] = 1
  expect not put(edit out, 7, 8, [u8(0); block_size], after) and out.is_empty()
}
