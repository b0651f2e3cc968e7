fn filled(byte: u8) -> Image { image_of(List.filled(block_size, byte)) }

test "a flushed write survives any crash" (crash: Crash) {
  var disk = Disk.new(4)
  disk.write(1, filled(7))
  disk.flush()
  expect disk.after_crash(crash).read(1) == filled(7)
  expect disk.traffic == Traffic { writes: 1, flushes: 1 }
}

test "an unflushed write can be read, but a crash may lose it" {
  var disk = Disk.new(4)
  disk.write(1, filled(7))
  expect disk.read(1) == filled(7)
  expect disk.after_crash(:lose_all).read(1) == filled(0)
  expect disk.after_crash(:keep_all).read(1) == filled(7)
}

test "a scrambled write is lost, kept or torn between sectors" {
  var disk = Disk.new(4), landed = Set<Int>()
  disk.write(1, filled(7))
  for seed in 0..40 {
    landed.add(disk.after_crash(:scramble(seed)).read(1).value.count(byte => byte == 7))
  }

  expect landed.has(0) and landed.has(block_size) and landed.size > 2
  expect landed.all(count => count % sector_size == 0)
}

test "nothing reaches the disk once the power is cut" {
  var disk = Disk.new(4)
  disk.cut_power_after(1)
  disk.write(1, filled(7))
  expect disk.flush() fails :power_lost
  expect disk.write(2, filled(7)) fails :power_lost
  expect disk.after_crash(:lose_all).read(1) == filled(0)
  expect disk.after_crash(:keep_all).read(2) == filled(0)
}

test "a short page is read, and torn, as if it had zeros to its end" (crash: Crash) {
  var short = Disk.new(4), whole = Disk.new(4)
  short.rewrite(1, (edit bytes) => bytes.extend([7, 7]))
  whole.write(1, image_of([7, 7]))
  short.flush()
  whole.flush()
  expect short.read(1) == whole.read(1)

  short.write(1, filled(8))
  whole.write(1, filled(8))
  expect short.after_crash(crash).read(1) == whole.after_crash(crash).read(1)
}
