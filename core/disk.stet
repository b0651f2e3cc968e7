// A simulated disk with a write cache. A write is safe only once it has been flushed. In a crash,
// each sector of an unflushed write either lands whole or keeps what it had.
import random
import ./block_map { BlockMap }
import ./problem { Problem }

pub const block_size = 4096
pub const sector_size = 512

pub type Block = block_map.Block

// A page is what a block holds. Pages are shared, so neither a write nor a copy of the disk copies
// their bytes.
pub type Page = Frozen<[u8; block_size]>

// A block's bytes, in the form that the package's users read and write.
pub type Image = Frozen<List<u8>>

// What a crash does to the writes that weren't flushed. With `scramble`, the seed decides for each
// one whether it's lost, kept or torn.
pub type Crash = lose_all | keep_all | scramble(Int)

pub data Traffic { writes: Int = 0, flushes: Int = 0 }

pub type Disk {
  pub readonly block_count: u32,
  pub readonly traffic: Traffic = Traffic {},
  pub readonly blank: Image = image_of([]),
  internal readonly zeros: Page = page_of([]),

  // A block is in at most one of these. A short one, such as a small file's, has zeros to its end.
  whole: BlockMap<Page> = BlockMap.new(),
  short: BlockMap<List<u8>> = BlockMap.new(),

  flushed: Map<Block, Page> = Map(),  // What blocks held before the writes that a crash could lose.
  steps_until_cut: Size? = none,
  has_power: Bool = true,
  writes_at_flush: Int = 0,
}
  claim every byte in @zeros.value { byte == 0 }
  claim every block: Block { (@short.get(block)?.size else 0) <= block_size }

// Pads the bytes with zeros to fill a block.
pub fn page_of(bytes: [u8]) -> Page {
  require bytes.size <= block_size

  var page = [u8(0); block_size]
  if bytes.size == block_size { page.copy_from(bytes) } else { page[..bytes.size].copy_from(bytes) }
  Frozen.of(page)
}

pub fn image_of(take bytes: List<u8>) -> Image {
  require bytes.size <= block_size

  bytes.grow_to(block_size, 0)
  Frozen.of(bytes)
}

pub fn blocks_for(byte_count: Size) -> Size { byte_count.ceil_div(block_size) }

// Adds a part of a block to `out`, given the block's bytes, which may stop short.
pub inline fn copy_part(bytes: [u8], from: Size, to: Size, edit out: List<u8>) {
  require from <= to <= block_size

  end = out.size + to - from
  if from < bytes.size { out.extend(bytes[from..min(to, bytes.size)]) }
  if out.size < end { out.grow_to(end, 0) }
}

// Asks for all of the bytes at once, which makes a copy of cold ones about a fifth faster.
pub inline fn prefetch(bytes: [u8]) {
  for at in 0..bytes.size by 64 { bytes.prefetch(at) }
}

pub fn Disk.new(block_count: u32) -> Disk { Disk { block_count } }

pub fn Disk.read(self, block: Block) -> Image { image_of(@bytes(block)) }

pub spec fn Disk.byte_at(self, block: Block, at: Int) -> u8 {
  if @whole.get(block) is some(page) { return page.value.get(at) else 0 }
  @short.get(block)?.get(at) else 0
}

// These may stop short of the block's end.
internal fn Disk.bytes(self, block: Block) -> [u8] {
  require block < @block_count

  if @whole.get(block) is some(page) { return page.value }
  if @short.get(block) is some(bytes) { bytes } else { [] }
}

internal fn Disk.page(self, block: Block) -> Page { @whole.get(block) else page_of(@bytes(block)) }

pub fn Disk.write(edit self, block: Block, take page: Image) fails Problem {
  require block < @block_count, page.value.size == block_size

  @write_losable(block, page_of(page.value))
}

// Keeps what the block held, in case a crash comes before the flush.
fn Disk.write_losable(edit self, block: Block, take page: Page) fails Problem {
  @take_step()
  if not @flushed.has(block) { @flushed[block] = @page(block) }
  @store(block, page)
  @traffic.writes += 1
}

fn Disk.store(edit self, block: Block, take page: Page) {
  if @whole.put(block, page) is none { @short.remove(block) }
}

// The package flushes its own writes before it returns, so only a power cut could lose one.
internal fn Disk.put(edit self, block: Block, take page: Page) fails Problem {
  require block < @block_count

  if @steps_until_cut is not none { return @write_losable(block, page) }
  @store(block, page)
  @traffic.writes += 1
}

// Like put, but changes the block's bytes, which may stop short both before and after.
internal inline fn Disk.rewrite(edit self, block: Block, change: nonblocking fn(edit List<u8>))
    fails Problem {
  require block < @block_count

  if @steps_until_cut is not none {
    var bytes = copy @bytes(block)
    change(edit bytes)
    return @write_losable(block, page_of(bytes))
  }

  @short.edit_slot(block, (edit slot) => {
    if slot is none {
      slot = if @whole.remove(block) is some(page) { page.value[..] } else { [] }
    }

    if edit slot is some(bytes) { change(edit bytes) }
  })

  @traffic.writes += 1
}

pub fn Disk.flush(edit self) fails Problem {
  @take_step()
  if not @flushed.is_empty() { @flushed = Map() }
  @traffic.flushes += 1
  @writes_at_flush = @traffic.writes
}

// Nothing has been written since the last flush.
pub fn Disk.is_flushed(self) -> Bool { @writes_at_flush == @traffic.writes }

// Lets this many more writes and flushes succeed. The power fails at the next one.
pub fn Disk.cut_power_after(edit self, steps: Size) { @steps_until_cut = steps }

pub spec fn Disk.is_off(self) -> Bool { not @has_power }

pub fn Disk.check_power(self) fails Problem {
  if not @has_power { fail :power_lost }
}

fn Disk.take_step(edit self) fails Problem {
  if @steps_until_cut is some(steps) {
    if steps == 0 { @has_power = false } else { @steps_until_cut = steps - 1 }
  }

  @check_power()
}

// Returns the disk that a restart would find if the machine crashed now.
pub fn Disk.after_crash(self, crash: Crash) -> Disk {
  var found = Disk {
    block_count: @block_count,
    blank: @blank,
    zeros: @zeros,
    whole: copy @whole,
    short: copy @short,
  }

  for block, before in @flushed {
    match crash {
      :lose_all => found.store(block, before)
      :keep_all => {}
      :scramble(seed) => found.store(block, scrambled(before, @page(block), seed, block))
    }
  }

  found
}

fn scrambled(before: Page, after: Page, seed: Int, block: Block) -> Page {
  var rng = random.stream(seed, block)
  match rng.below(3) {
    0 => before
    1 => after
    else => {
      var torn = List<u8>()
      for at in 0..block_size by sector_size {
        source = if rng.chance(0.5) { before } else { after }
        torn.extend(source.value[at..at + sector_size])
      }

      page_of(torn)
    }
  }
}
