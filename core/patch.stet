// The difference between two versions of a page, as the pieces that changed:
//
//   4 bytes each    the new version's block, and the old one's
//   1 byte          how many pieces there are
//   33 bytes each   a piece's position, and its new bytes
import ./block_map { Moves, moved }
import ./disk { Block, block_size }

const piece_size = 32

// Most of a page is unchanged, so it's first compared in larger groups.
const group_size = 256

// A page that changes more than this is kept whole.
const max_pieces = block_size / piece_size / 2

const head_size = 9

pub data Patch { block: Block, base: Block, pieces: [u8] }

// The page that some pieces make of another.
pub spec fn patched(page: [u8], pieces: [u8]) -> [u8] {
  claim result.size == page.size

  last = pieces.size - (1 + piece_size)
  if last < 0 { return page }
  earlier = patched(page, pieces[..last])
  at = pieces[last] * piece_size
  if at + piece_size > page.size { return earlier }
  earlier[..at] + pieces[last + 1..] + earlier[at + piece_size..]
}

// The bytes are one whole patch, between these blocks, which makes `after` of `before`.
pub spec fn is_patch(bytes: [u8], block: Block, base: Block, before: [u8], after: [u8]) -> Bool {
  bytes.size >= head_size
    and bytes.size == head_size + bytes[8] * (1 + piece_size)
    and bytes.load_le32(0) == block
    and bytes.load_le32(4) == base
    and patched(before, bytes[head_size..]) == after
}

// Adds a patch to `out`, unless too much has changed. Returns whether it did.
pub simd fn put(edit out: List<u8>, block: Block, base: Block, before: [u8], after: [u8]) -> Bool {
  require before.size == block_size, after.size == block_size
  claim if result {
    (old out).is_prefix_of(out) and is_patch(out[old out.size..], block, base, before, after)
  } else {
    out == old out
  }

  var changed = [u8(0); block_size / piece_size], count: Size = 0
  for group in 0..block_size / group_size {
    invariant count <= max_pieces
      and has_changes(changed[..count], before, after, group * group_size)

    if is_same<group_size>(before, after, group * group_size) { continue }
    for at in group * group_size..(group + 1) * group_size by piece_size {
      if is_same<piece_size>(before, after, at) { continue }
      if count == max_pieces { return false }
      changed[count] = u8(at / piece_size)
      count += 1
    }
  }

  out.reserve(head_size + count * (1 + piece_size))
  out.put_le32(block)
  out.put_le32(base)
  out.push(u8(count))
  spec head = out
  for done, index in changed[..count] {
    invariant out == head + pieces_of(changed[..done], after)

    out.push(index)
    out.extend(after.chunk(index, piece_size))
  }

  proof pieces_restore(changed[..count], before, after)
  true
}

inline fn is_same<n>(before: [u8], after: [u8], at: Int) -> Bool {
  claim result == every i in at..at + n { before[i] == after[i] }

  (a, b) = (before[at..][..n], after[at..][..n])
  var difference: u64 = 0
  for word in 0..n / 8 { difference |= a.load_le64(word * 8) ^ b.load_le64(word * 8) }

  difference == 0
}

// Returns the first patch in the bytes, and the rest of them.
pub fn Patch.read(bytes: [u8]) -> (Patch, [u8]) {
  end = head_size + Int(bytes[8]) * (1 + piece_size)
  patch = Patch {
    block: bytes.load_le32(0),
    base: bytes.load_le32(4),
    pieces: bytes[head_size..end],
  }

  (patch, bytes[end..])
}

pub fn move_blocks(edit patches: [u8], moves: Moves) {
  var start: Size = 0
  while start < patches.size {
    for at in [start, start + 4] { patches.store_le32(at, moved(patches.load_le32(at), moves)) }
    start = patches.size - Patch.read(patches[start..]).1.size
  }
}

pub fn Patch.apply(self, edit page: [u8]) {
  claim page == patched(old page, @pieces)

  for done, piece in @pieces.chunks(1 + piece_size) {
    invariant done * (1 + piece_size) <= @pieces.size
      and page == patched(old page, @pieces[..done * (1 + piece_size)])

    page.chunk(piece[0], piece_size).copy_from(piece[1..])
  }
}

// Each byte before `end` that differs is in one of these pieces.
spec fn has_changes(indexes: [u8], before: [u8], after: [u8], end: Int) -> Bool {
  end <= block_size
    and before.size == block_size
    and after.size == block_size
    and (every index in indexes { index < block_size / piece_size })
    and every i in 0..end {
      before[i] == after[i] or any index in indexes { index == i / piece_size }
    }
}

spec fn pieces_of(indexes: [u8], page: [u8]) -> [u8] {
  require every index in indexes { (index + 1) * piece_size <= page.size }
  claim result.size == indexes.size * (1 + piece_size)

  index = indexes.last() else return []
  pieces_of(indexes[..indexes.size - 1], page) + [index] + page[index * piece_size..][..piece_size]
}

proof fn pieces_restore(indexes: [u8], before: [u8], after: [u8]) {
  require before.size == block_size, after.size == block_size
  require every index in indexes { index < block_size / piece_size }
  claim every i in 0..block_size {
    patched(before, pieces_of(indexes, after))[i]
      == if any index in indexes { index == i / piece_size } { after[i] } else { before[i] }
  }

  if indexes.size > 0 { pieces_restore(indexes[..indexes.size - 1], before, after) }
}
