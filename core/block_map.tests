test "a block map agrees with a Map, and a copy of it doesn't change" (steps: List<(u8, Int?)>) {
  var blocks = BlockMap<Int>.new(), plain = Map<Block, Int>()
  for (key, item) in steps {
    block = u32.max_value() - u32(key) * 7
    (earlier, before) = (copy blocks, plain.get(block))
    if item is some(number) {
      expect blocks.put(block, number) == plain.put(block, number)
    } else {
      expect blocks.remove(block) == plain.swap_remove(block)
    }

    expect blocks.size == plain.size and plain.all((it, number) => blocks.get(it) == number)
    expect blocks.get(block) == item and earlier.get(block) == before
  }
}
