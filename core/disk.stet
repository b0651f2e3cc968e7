// A simulated disk with a write cache. A write is safe only once it has been flushed. In a crash,
// each sector of an unflushed write either lands whole or keeps what it had.
import random
import ./block_map { BlockMap }
import ./problem { Problem }

pub const block_size = 4096
pub const sector_size = 512

pub type Block = block_map.Block

// A page is what a block holds. Pages are shared, so neither a write nor a copy of the disk copies
// their bytes. Inside the package, a page may stop short of the block's end, and the rest is zeros.
pub type Page = Frozen<List<u8>>

// What a crash does to the writes that weren't flushed. With `scramble`, the seed decides for each
// one whether it's lost, kept or torn.
pub type Crash = lose_all | keep_all | scramble(Int)

pub data Traffic { writes: Int = 0, flushes: Int = 0 }

pub type Disk {
  pub readonly block_count: u32,
  pub readonly traffic: Traffic = Traffic {},
  pub readonly blank: Page,
  empty: Page = Frozen.of([]),
  pages: BlockMap<Page> = BlockMap.new(),
  flushed: Map<Block, Page> = Map(),  // What blocks held before the writes that a crash could lose.
  steps_until_cut: Size? = none,
  has_power: Bool = true,
}

// Pads the bytes with zeros to fill a block.
pub fn page_of(take bytes: List<u8>) -> Page {
  require bytes.size <= block_size

  bytes.grow_to(block_size, 0)
  Frozen.of(bytes)
}

pub fn blocks_for(byte_count: Size) -> Size { byte_count.ceil_div(block_size) }

pub fn Disk.new(block_count: u32) -> Disk { Disk { block_count, blank: page_of([]) } }

// Adds a part of a page to `out`, with any zeros that it leaves out.
pub fn copy_part(page: Page, from: Size, to: Size, edit out: List<u8>) {
  require from <= to <= block_size

  end = out.size + to - from
  if from < page.size { out.extend(page.value[from..min(to, page.size)]) }
  if out.size < end { out.grow_to(end, 0) }
}

// Returns a whole block's bytes.
pub fn Disk.read(self, block: Block) -> Page {
  page = @page(block)
  if page.size == block_size { page } else { page_of(page.value) }
}

// Returns the page as it was written, which may be short.
internal fn Disk.page(self, block: Block) -> read Page {
  require block < @block_count

  @pages.get(block) else @empty
}

pub fn Disk.write(edit self, block: Block, take page: Page) fails Problem {
  require block < @block_count, page.value.size == block_size

  @take_step()
  _ = @flushed.get_or_insert(block, @page(block))
  @pages.put(block, page)
  @traffic.writes += 1
}

// Writes a page, which may be short. The caller has to flush it before returning to the user, so
// only a power cut could lose it.
internal fn Disk.put(edit self, block: Block, take page: Page) fails Problem {
  require block < @block_count, page.value.size <= block_size

  if @steps_until_cut is not none { return @write(block, page_of(page.into_owned())) }
  @pages.put(block, page)
  @traffic.writes += 1
}

pub fn Disk.flush(edit self) fails Problem {
  @take_step()
  if not @flushed.is_empty() { @flushed = Map() }
  @traffic.flushes += 1
}

// Lets this many more writes and flushes succeed. The power fails at the next one.
pub fn Disk.cut_power_after(edit self, steps: Size) { @steps_until_cut = steps }

pub fn Disk.check_power(self) fails Problem {
  if not @has_power { fail :power_lost }
}

fn Disk.take_step(edit self) fails Problem {
  if @steps_until_cut is some(steps) {
    if steps == 0 { @has_power = false } else { @steps_until_cut = steps - 1 }
  }

  @check_power()
}

// Returns the disk that a restart would find if the machine crashed now.
pub fn Disk.after_crash(self, crash: Crash) -> Disk {
  var found = Disk { block_count: @block_count, blank: @blank, pages: copy @pages }
  for block, before in @flushed {
    found.pages.put(block, match crash {
      :lose_all => before
      :keep_all => @page(block)
      :scramble(seed) => scrambled(before, @page(block), seed, block)
    })
  }

  found
}

fn scrambled(before: Page, after: Page, seed: Int, block: Block) -> Page {
  var rng = random.stream(seed, block)
  match rng.below(3) {
    0 => before
    1 => after
    else => {
      var torn = List<u8>()
      for at in 0..block_size by sector_size {
        source = if rng.chance(0.5) { before } else { after }
        copy_part(source, at, at + sector_size, edit torn)
      }

      page_of(torn)
    }
  }
}
