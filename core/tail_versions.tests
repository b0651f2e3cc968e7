import random

test "each version of a tail is found until it's forgotten, and then nothing is left" (seed: Int) {
  var rng = random.new(seed), versions = TailVersions.new()
  var tails = [List<u8>(), List<u8>()], plain = List<(NodeId, List<u8>)>()
  most = [0, 8, 1500, block_size][rng.below(4)]
  for op in 0..[20, 3 * max_versions][rng.below(2)] {
    file = rng.below(2)
    edit tail = tails[file]
    if versions.in_file.get(file) is some(last) {
      versions.keep(Tail { file, op: last, bytes: tail })
    }

    if rng.chance(0.1) { tail.truncate(rng.below(block_size)) }
    at = rng.below(tail.size + 1)
    end = min(at + rng.below(most + 1), block_size - 1)
    tail.grow_to(max(max(tail.size, end), rng.below(block_size)), 0)
    tail[at..end].fill(u8.wrap(op))
    versions.add(file, op)
    plain.push((file, tail))
  }

  for op, (file, tail) in plain {
    expect (versions.get(file, op, tail.size) else tails[file]) == tail
    versions.forget(file, op)
  }

  expect versions.series.is_empty() and versions.in_file.is_empty()
}
