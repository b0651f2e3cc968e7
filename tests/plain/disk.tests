// A simulated disk with a write cache. A write is safe only once it has been flushed. In a crash,
// each sector of an unflushed write either lands whole or keeps what it had.
import random
import ./problem { Problem }

pub const block_size = 4096
pub const sector_size = 512

// A block is a place on the disk, and a page is what one holds. Pages are shared and never changed,
// so neither a write nor a copy of the disk copies their bytes.
pub type Block = u32
pub type Page = Frozen<List<u8>>

// What a crash does to the writes that weren't flushed. With `scramble`, the seed decides for each
// one whether it's lost, kept or torn.
pub type Crash = lose_all | keep_all | scramble(Int)

pub data Traffic { writes: Int = 0, flushes: Int = 0 }

pub type Disk {
  pub readonly block_count: u32,
  pub readonly traffic: Traffic = Traffic {},
  pub readonly blank: Page,
  flushed: Map<Block, Page> = Map(),
  cached: Map<Block, Page> = Map(),
  steps_until_cut: Size? = none,
  has_power: Bool = true,
}

// Pads the bytes with zeros to fill a block.
pub fn page_of(take bytes: List<u8>) -> Page {
  require bytes.size <= block_size

  bytes.grow_to(block_size, 0)
  Frozen.of(bytes)
}

pub fn blocks_for(byte_count: Size) -> Size { byte_count.ceil_div(block_size) }

pub fn Disk.new(block_count: u32) -> Disk { Disk { block_count, blank: page_of([]) } }

pub fn Disk.read(self, block: Block) -> Page {
  require block < @block_count

  @cached.get(block) else @flushed.get(block) else @blank
}

pub fn Disk.write(edit self, block: Block, take page: Page) fails Problem {
  require block < @block_count, page.value.size == block_size

  @take_step()
  @cached[block] = page
  @traffic.writes += 1
}

pub fn Disk.flush(edit self) fails Problem {
  @take_step()
  for (block, page) in replace(edit @cached, Map()).into_list() { @flushed[block] = page }
  @traffic.flushes += 1
}

// Lets this many more writes and flushes succeed. The power fails at the next one.
pub fn Disk.cut_power_after(edit self, steps: Size) { @steps_until_cut = steps }

pub fn Disk.check_power(self) fails Problem {
  if not @has_power { fail :power_lost }
}

fn Disk.take_step(edit self) fails Problem {
  if @steps_until_cut is some(steps) {
    if steps == 0 { @has_power = false } else { @steps_until_cut = steps - 1 }
  }

  @check_power()
}

// Returns the disk that a restart would find if the machine crashed now.
pub fn Disk.after_crash(self, crash: Crash) -> Disk {
  var found = Disk { block_count: @block_count, blank: @blank, flushed: copy @flushed }
  for block, page in @cached {
    match crash {
      :lose_all => {}
      :keep_all => found.flushed[block] = page
      :scramble(seed) => found.flushed[block] = scrambled(found.read(block), page, seed, block)
    }
  }

  found
}

fn scrambled(before: Page, after: Page, seed: Int, block: Block) -> Page {
  var rng = random.stream(seed, block)
  match rng.below(3) {
    0 => before
    1 => after
    else => {
      var torn = List<u8>()
      for at in 0..block_size by sector_size {
        source = if rng.chance(0.5) { before } else { after }
        torn.extend(source.value[at..at + sector_size])
      }

      page_of(torn)
    }
  }
}
