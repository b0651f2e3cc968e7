// Where things are on the disk:
//
//   header | log | table 0 | table 1 | data
//
// The header says which table is current. It fits in one sector, so a crash can't tear it.
import crc
import ./disk { Block, Disk, Page, block_size, blocks_for, page_of }
import ./problem { Problem }
import ./table { block_number_size }

pub const header_block: Block = 0
pub const log_start: Block = 1

const magic = "justsync 2\n\n"
const header_size = 41

pub data Layout { block_count: u32, log_blocks: u32, name_blocks: u32 }

pub type Slot = u8 where it <= 1

pub data Header { layout: Layout, slot: Slot, table_size: Size, table_crc: u32, last_commit: Size }

pub fn Layout.name_room(self) -> Size { Int(@name_blocks) * block_size }

// A table has room to list every block, so that only names can fill it.
fn Layout.table_blocks(self) -> Int {
  @name_blocks + blocks_for(Int(@block_count) * block_number_size)
}

pub fn Layout.table_start(self, slot: Slot) -> Int {
  Int(log_start) + @log_blocks + slot * @table_blocks()
}

pub fn Layout.data_start(self) -> Int { @table_start(1) + @table_blocks() }

pub fn Layout.is_possible(self) -> Bool {
  @log_blocks > 0 and @name_blocks > 0 and @data_start() < @block_count
}

pub fn Header.page(self) -> Page {
  var out = copy magic.bytes
  out.put_le32(@layout.log_blocks)
  out.put_le32(@layout.name_blocks)
  out.put_le64(u64(@last_commit))
  out.put_le64(u64(@table_size))
  out.put_le32(@table_crc)
  out.push(@slot)
  out.put_le32(crc.crc32c(0, out))
  page_of(out)
}

pub fn Header.read(disk: Disk) -> Header fails Problem {
  if disk.block_count == 0 { fail :damaged }
  page = disk.read(header_block)
  bytes = page.value[..header_size]
  if not bytes.starts_with(magic) { fail :damaged }
  if page.value.load_le32(header_size) != crc.crc32c(0, bytes) { fail :damaged }

  layout = Layout {
    block_count: disk.block_count,
    log_blocks: bytes.load_le32(12),
    name_blocks: bytes.load_le32(16),
  }

  last_commit = Size.of(bytes.load_le64(20)) else fail :damaged
  table_size = Size.of(bytes.load_le64(28)) else fail :damaged
  slot = Slot.of(bytes[40]) else fail :damaged
  if not layout.is_possible() or blocks_for(table_size) > layout.table_blocks() { fail :damaged }
  Header { layout, slot, table_size, table_crc: bytes.load_le32(36), last_commit }
}
