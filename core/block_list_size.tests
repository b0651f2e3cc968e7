import random
import ./contents { Write }
import ./disk { Block }
import ./records { Record }
import ./samples { encode }

fn record_of(blocks: [Block]) -> List<u8> {
  encode([Record { node: 1, change: :write(Write { size: 0, first: 0, blocks }) }])
}

fn size_of(blocks: [Block], pages: Size) -> BlockListSize {
  BlockListSize.of(record_of(blocks), pages, marks_of(record_of(blocks)))
}

test "a list of blocks measures what it takes in a record, however it's cut or joined" (seed: Int) {
  var rng = random.new(seed), blocks: List<Block> = [100]
  chance_of_jump = [0.002, 0.3, 1.0][rng.below(3)]
  for i in 0..rng.below(400) {
    blocks.push(if rng.chance(chance_of_jump) { u32(rng.below(20_000)) } else { blocks[i] + 1 })
  }

  at = rng.below(blocks.size + 1)
  start = size_of(blocks, at)
  expect start.pages == at and start.bytes == record_of(blocks[..at]).size - record_of([]).size
  expect start.then(size_of(blocks[at..], blocks.size - at)) == size_of(blocks, blocks.size)
}
