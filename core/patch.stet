// The difference between two versions of a page, as the pieces that changed. Each piece is its
// position, in one byte, and then its new bytes.
import ./disk { block_size }

const piece_size = 32

// A page that changes more than this is kept whole.
const max_pieces = block_size / piece_size / 2

pub type Patch = List<u8>

// Returns none if too much has changed.
pub simd fn between(before: [u8], after: [u8]) -> Patch? {
  require before.size == block_size, after.size == block_size

  var changed = [u8(0); block_size / piece_size], count: Size = 0
  for index in 0..block_size / piece_size {
    var difference: u64 = 0
    for at in 0..piece_size by 8 {
      difference |= before.load_le64(index * piece_size + at)
        ^ after.load_le64(index * piece_size + at)
    }

    if difference == 0 { continue }
    if count == max_pieces { return none }
    changed[count] = u8(index)
    count += 1
  }

  var patch = Patch()
  patch.reserve_exact(count * (1 + piece_size))
  for index in changed[..count] {
    patch.push(index)
    patch.extend(after.chunk(index, piece_size))
  }

  patch
}

pub fn apply(patch: [u8], edit page: [u8]) {
  for piece in patch.chunks(1 + piece_size) {
    page.chunk(piece[0], piece_size).copy_from(piece[1..])
  }
}
