type Action = push(Text, List<u8>, List<Block>) | remove(u8) | tidy

test "an operation keeps its parts, whichever others are removed" (actions: List<Action>) {
  var pending = Pending.new(), plain = Map<OpId, (Text, List<u8>, List<Block>)>()
  for i, action in actions {
    match action {
      :push(path, bytes, blocks) => {
        (facts, half) = (Facts { verb: :create, node: 1 }, blocks.size / 2)
        record = bytes.reversed()
        pending.push(
          i,
          facts,
          path,
          (edit out) => out.extend(record),
          bytes,
          blocks[..half],
          blocks[half..],
        )
        plain[i] = (path, bytes, blocks)
      }
      :remove(pick) => if not plain.is_empty() {
        id = plain.key_at(pick % plain.size)
        _ = pending.remove(id)
        plain.swap_remove(id)
      }
      :tidy => {
        pending.tidy()
        expect pending.bytes.size + pending.blocks.size <= 2 * pending.in_use
      }
    }

    for id, (path, bytes, blocks) in plain {
      op = pending.ops.at(id)
      expect pending.operation(op) == :create(path)
      expect pending.record(op) == bytes.reversed() and pending.patches(op) == bytes
      expect pending.blocks_of(op) + pending.freed(op) == blocks
    }
  }
}
