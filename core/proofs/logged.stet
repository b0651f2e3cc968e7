// Each part of a record reads back.
part of logged

proof fn number_reads_back(number: Int, rest: [u8]) {
  require 0 <= number < 1 << 64
  claim first_number(leb128.encoding(number) + rest) == (number, rest)
}

proof fn bytes_read_back(bytes: [u8], rest: [u8]) {
  require bytes.size < 1 << 64
  claim first_bytes(encoded_bytes(bytes) + rest) == (bytes, rest)
}

proof fn blocks_read_back(earlier: [Int], blocks: [Block], rest: [u8]) {
  require blocks.size < 1 << 64
  claim first_blocks(earlier, encoded_blocks(blocks) + rest) == (earlier + numbers(blocks), rest)
  decreases blocks.size

  if blocks.is_empty() {
    number_reads_back(0, rest)
  } else {
    size = run_size(blocks)
    after_run = encoded_blocks(blocks[size..]) + rest
    number_reads_back(size, leb128.encoding(blocks[0]) + after_run)
    number_reads_back(blocks[0], after_run)
    run = range_list(blocks[0], blocks[0] + size)
    blocks_read_back(earlier + run, blocks[size..], rest)
  }
}
