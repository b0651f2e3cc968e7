// The difference between two versions of a page, as the pieces that changed:
//
//   4 bytes each    the new version's block, and the old one's
//   1 byte          how many pieces there are
//   33 bytes each   a piece's position, and its new bytes
import ./disk { Block, block_size }

const piece_size = 32

// Most of a page is unchanged, so it's first compared in larger groups.
const group_size = 256

// A page that changes more than this is kept whole.
const max_pieces = block_size / piece_size / 2

const head_size = 9

pub data Patch { block: Block, base: Block, pieces: [u8] }

// Adds a patch to `out`, unless too much has changed. Returns whether it did.
pub simd fn put(edit out: List<u8>, block: Block, base: Block, before: [u8], after: [u8]) -> Bool {
  require before.size == block_size, after.size == block_size

  var changed = [u8(0); block_size / piece_size], count: Size = 0
  for group in 0..block_size / group_size {
    if is_same<group_size>(before, after, group * group_size) { continue }
    for at in group * group_size..(group + 1) * group_size by piece_size {
      if is_same<piece_size>(before, after, at) { continue }
      if count == max_pieces { return false }
      changed[count] = u8(at / piece_size)
      count += 1
    }
  }

  out.reserve(head_size + count * (1 + piece_size))
  out.put_le32(block)
  out.put_le32(base)
  out.push(u8(count))
  for index in changed[..count] {
    out.push(index)
    out.extend(after.chunk(index, piece_size))
  }

  true
}

inline fn is_same<n>(before: [u8], after: [u8], at: Int) -> Bool {
  (a, b) = (before[at..][..n], after[at..][..n])
  var difference: u64 = 0
  for word in 0..n / 8 { difference |= a.load_le64(word * 8) ^ b.load_le64(word * 8) }
  difference == 0
}

// Returns the first patch in the bytes, and the rest of them.
pub fn Patch.read(bytes: [u8]) -> (Patch, [u8]) {
  end = head_size + Int(bytes[8]) * (1 + piece_size)
  patch = Patch {
    block: bytes.load_le32(0),
    base: bytes.load_le32(4),
    pieces: bytes[head_size..end],
  }

  (patch, bytes[end..])
}

pub fn Patch.apply(self, edit page: [u8]) {
  for piece in @pieces.chunks(1 + piece_size) {
    page.chunk(piece[0], piece_size).copy_from(piece[1..])
  }
}
