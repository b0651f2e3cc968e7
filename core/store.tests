import ./contents { Write }
import ./cost { tree_cost }
import ./disk { Crash, image_of, page_of }
import ./records { Link, Record }
import ./samples
import ./tree { root }

const small = Layout { block_count: 20, log_blocks: 2, name_blocks: 1 }

// Adds /a, which has a page in block 10 and a tail that belongs in block 11.
fn Store.add_file(edit self) {
  write = Write { size: block_size + 2, first: 0, blocks: [10, 11], tail: [1, 2] }
  records: List<Record> = [
    Record { node: 1, change: :create(Link { folder: root, name: "a" }, :file) },
    Record { node: 1, change: :write(write) },
  ]

  @commit([(u32(10), page_of([7]))], samples.encode(records), [])
}

fn Store.saved_tree(self) -> Tree { Store.mount(@disk).1 }

// Saves a new table, in each of the two ways.
fn Store.empty_log(edit self) {
  if each(true, false) {
    @save_tree([], @saved_tree())
  } else {
    @compact([], Compaction.of(@table, [@logged]))
  }
}

test "a layout needs room for a log, names and data" {
  expect Store.format(Layout { ..small, block_count: 8 }) succeeds
  expect Store.format(Layout { ..small, block_count: 7 }) fails :bad_layout
  expect Store.format(Layout { ..small, log_blocks: each(0, u32.max_value()) }) fails :bad_layout
  expect Store.format(Layout { ..small, name_blocks: 0 }) fails :bad_layout
}

test "a commit is never found without its pages" (crash: Crash) {
  var store = Store.format(small), is_done = true
  store.cut_power_after(each(0..=4))
  store.add_file() catch :power_lost { is_done = false }

  (found, tree) = Store.mount(store.disk.after_crash(crash))
  if is_done { expect samples.nodes_of(tree).has(1) }
  if samples.nodes_of(tree).has(1) { expect found.disk.read(10) == image_of([7]) }
}

test "a tail is in the log or in its block, wherever saving the tree stops" (crash: Crash) {
  var store = Store.format(small)
  store.add_file()
  store.cut_power_after(each(0..=5))
  store.empty_log() catch :power_lost {}

  (found, tree) = Store.mount(store.disk.after_crash(crash))
  expect tree.contents(1).tail == [1, 2] or found.disk.read(11) == image_of([1, 2])
}

test "saving a tree costs what was predicted, and empties the log" {
  var store = Store.format(small)
  store.add_file()
  tree = store.saved_tree()
  before = store.disk.traffic.writes
  store.empty_log()
  expect store.disk.traffic.writes - before == tree_cost(tree)
  expect store.log.used == 0 and Store.mount(store.disk).0.log.used == 0
}

test "a flipped bit in the header or the table is noticed" {
  var store = Store.format(small)
  store.add_file()
  store.empty_log()

  block = each(header_block, u32(small.table_start(1)))
  var disk = copy store.disk, bytes = copy disk.read(block).value
  bytes[each(0..42)] ^= 1
  disk.write(block, image_of(bytes))
  expect Store.mount(disk) fails :damaged
}

// Its log would look torn, and a synced commit would be dropped.
test "a disk in another version of the format is refused" {
  var disk = Store.format(small).disk, bytes = copy disk.read(header_block).value
  version = each("1", "2", "3")
  bytes[..10].copy_from("justsync {version}")
  bytes.store_le32(41, crc.crc32c(0, bytes[..41]))
  disk.write(header_block, image_of(bytes))
  if version == "2" {
    expect Store.mount(disk) succeeds
  } else {
    expect Store.mount(disk) fails :damaged
  }
}
