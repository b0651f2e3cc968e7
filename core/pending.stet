// The operations that haven't been saved.
//
// There can be millions, so none owns any memory. Their paths, records and blocks lie in two lists,
// in the order that they were made.
import ./block_list_size { BlockListSize, extents_per_mark, marks_of }
import ./block_map { Moves, moved }
import ./contents { Outline, Write }
import ./disk { Block }
import ./graph { OpId }
import ./id_list { IdList, cut_to }
import ./patch { Patch }
import ./records { Record, with_write }
import ./tally { Growth }
import ./tree { Index, NodeId }

// An operation as its caller put it, with the paths that it had at the time. The sizes say how
// many bytes were written, or what size the file was given.
pub type Operation =
  | make_folder(Text)
  | create(Text)
  | rename(Text, Text)
  | remove(Text)
  | append(Text, Size)
  | write(Text, Size)
  | resize(Text, Size)

Operation is Shown {
  fn text(self) -> Text {
    match self {
      :make_folder(path) => "make folder {path}"
      :create(path) => "create {path}"
      :rename(from, to) => "rename {from} to {to}"
      :remove(path) => "remove {path}"
      :append(path, size) => "append {size.with_noun("byte", "bytes")} to {path}"
      :write(path, size) => "write {size.with_noun("byte", "bytes")} in {path}"
      :resize(path, size) => "resize {path} to {size.with_noun("byte", "bytes")}"
    }
  }
}

pub type Verb = make_folder | create | rename | remove | append | write | resize

pub inline fn Verb.is_write(self) -> Bool { self is :append | :write | :resize }

// What an operation does to a file's last, partial page. To replace it is to fill, move or remove
// it. A write that moves it is `omitted` if its record is kept without the new tail.
pub type TailChange = kept | replaced | omitted

// What's known about an operation, apart from its lists.
pub data Facts {
  verb: Verb,
  node: Index,
  size: Size = 0,             // The Operation's size. For a rename, it's that of the first path.
  vacated_folder: Index = 0,  // For a rename or a removal.
  replaced: NodeId? = none,
  tail: TailChange = :kept,
  growth: Growth = Growth {},
  table_growth: Int = 0,  // The bytes that saving it adds to a table.

  // Whether an operation that was still pending had a page for a block that this one freed.
  frees_unsaved: Bool = false,

  // How much of what it freed hasn't been reused. Blocks are reused from the last.
  held_blocks: u32 = 0,
  held_name_room: Size = 0,
}

pub inline fn Facts.replaces_tail(self) -> Bool { @tail is not :kept }
pub inline fn Facts.omits_tail(self) -> Bool { @tail is :omitted }

fn Facts.bytes_passed(self) -> Size {
  if @verb is :append | :write { @size } else { 0 }
}

pub type Op {
  pub facts: Facts,
  at: Size,
  paths_size: Size,
  record_size: Size,
  patches_size: Size,
  blocks_at: Size,
  page_count: u32,
  freed_count: u32,
}

fn Op.byte_count(self) -> Size { @paths_size + @record_size + @patches_size }
fn Op.block_count(self) -> Size { Int(@page_count) + @freed_count }

pub type Pending {
  pub readonly ops: IdList<Op> = IdList.new(),
  pub readonly bytes_passed: Size = 0,  // To the appends and writes among them.
  pub readonly table_growth: Int = 0,   // From the table of what's saved to that of the live tree.
  bytes: List<u8> = [],
  blocks: List<Block> = [],
  in_use: Size = 0,  // How many items of those two lists belong to operations that are still here.
  marks: Map<OpId, List<BlockListSize>> = Map(),  // For the writes whose blocks are scattered.
}

pub fn Pending.new() -> Pending { Pending {} }

// The blocks are those that it has whole pages for.
pub inline fn Pending.push(
  edit self,
  id: OpId,
  facts: Facts,
  paths: Str,
  put_record: fn(edit List<u8>),
  patches: [u8],
  blocks: [Block],
  freed: [Block],
) {
  (at, blocks_at) = (@bytes.size, @blocks.size)
  @bytes.extend(paths)
  put_record(edit @bytes)
  op = Op {
    facts,
    at,
    paths_size: paths.size,
    record_size: @bytes.size - at - paths.size,
    patches_size: patches.size,
    blocks_at,
    page_count: u32(blocks.size),
    freed_count: u32(freed.size),
  }

  if not patches.is_empty() { @bytes.extend(patches) }
  if not blocks.is_empty() { @blocks.extend(blocks) }
  if not freed.is_empty() { @blocks.extend(freed) }
  @in_use += op.byte_count() + op.block_count()
  @bytes_passed += facts.bytes_passed()
  @table_growth += facts.table_growth
  @ops.push(id, op)
  if facts.growth.whole_pages > extents_per_mark {
    mark(edit @marks, id, @bytes[at + paths.size..])
  }
}

fn mark(edit all: Map<OpId, List<BlockListSize>>, id: OpId, record: [u8]) {
  marks = marks_of(record)
  if marks.is_empty() { all.swap_remove(id) } else { all[id] = marks }
}

pub spec fn Pending.is_write(self, id: OpId) -> Bool {
  @ops.get(id) is some(op) and op.facts.verb is :append | :write | :resize
}

// The same operations are pending, and each is of the same kind.
pub spec fn Pending.has_same_ops(self, before: Pending) -> Bool {
  @ops.size == before.ops.size and every id: OpId {
    @ops.has(id) == before.ops.has(id) and @is_write(id) == before.is_write(id)
  }
}

pub fn Pending.facts(self, id: OpId) -> edit Facts { @ops.at(id).facts }

// The parts of an operation. One that has been removed keeps them until the list is tidied. A page
// that has been written ahead is no longer among its blocks or its patches.
pub inline fn Pending.record(self, op: Op) -> [u8] {
  @bytes[op.at + op.paths_size..][..op.record_size]
}

pub inline fn Pending.node_of(self, op: Op) -> NodeId { records.node_of(@record(op)) }

pub inline fn Pending.outline(self, write: Op) -> Outline {
  (size, first, _) = records.head_of(@record(write))
  growth = write.facts.growth
  end: Int = if growth.reaches_last_page {
    growth.blocks_left
  } else {
    growth.first_page + growth.whole_pages
  }

  Outline { size, first, end, tail_size: growth.tail_size }
}

// Measures the first pages that a write places, including any that were written ahead.
pub fn Pending.block_list_size(self, id: OpId, write: Op, pages: Size) -> BlockListSize {
  BlockListSize.of(
    @record(write),
    pages,
    if @marks.get(id) is some(marks) { marks[..] } else { [] },
  )
}

// The only file whose bytes it can change. For a rename, that's the one that it replaces.
pub inline fn Pending.file_changed_by(self, op: Op) -> NodeId {
  op.facts.replaced else @node_of(op)
}

pub fn Pending.patches(self, op: Op) -> [u8] {
  @bytes[op.at + op.paths_size + op.record_size..][..op.patches_size]
}

pub fn Pending.blocks_of(self, op: Op) -> [Block] { @blocks[op.blocks_at..][..op.page_count] }

pub inline fn Pending.freed(self, op: Op) -> [Block] {
  @blocks[op.blocks_at + op.page_count..][..op.freed_count]
}

pub spec fn Pending.has_freed(self, id: OpId, block: Block) -> Bool {
  op = @ops.get(id) else return false
  start = op.blocks_at + op.page_count
  any at in start..min(start + op.freed_count, @blocks.size) { @blocks[at] == block }
}

// A rename has two paths, and for anything else the second is empty.
pub inline fn Pending.paths(self, op: Op) -> (Str, Str) {
  both = @bytes[op.at..][..op.paths_size].utf8() else panic("paths are stored as they came")
  split = if op.facts.verb is :rename { op.facts.size } else { both.size }
  (both[..split], both[split..])
}

pub inline fn Pending.operation(self, op: Op) -> Operation {
  (path, to) = @paths(op)
  match op.facts.verb {
    :make_folder => :make_folder(path)
    :create => :create(path)
    :rename => :rename(path, to)
    :remove => :remove(path)
    :append => :append(path, op.facts.size)
    :write => :write(path, op.facts.size)
    :resize => :resize(path, op.facts.size)
  }
}

// The patches for this many of its lowest pages.
pub fn Pending.first_patches(self, op: Op, page_count: Size) -> [u8] {
  all = @patches(op)
  var rest = all
  for block in @blocks_of(op)[..page_count] {
    if rest.is_empty() { break }
    (next, after) = Patch.read(rest)
    if next.block == block { rest = after }
  }

  all[..all.size - rest.size]
}

// Drops an operation's lowest pages, which are being written ahead.
pub fn Pending.drop_first_pages(edit self, id: OpId, count: u32) {
  claim @has_same_ops(old self)

  patches_size = @first_patches(@ops.at(id), count).size
  edit op = @ops.at(id)
  if patches_size > 0 {
    @bytes.copy_items(op.at, op.at + patches_size, op.paths_size + op.record_size)
  }

  (op.at, op.patches_size) = (op.at + patches_size, op.patches_size - patches_size)
  (op.blocks_at, op.page_count) = (op.blocks_at + count, op.page_count - count)
  op.facts.growth.write_ahead(count)
  @in_use -= patches_size + count
}

// Moves blocks in each operation from `first` on, and visits the writes that placed any, as they
// were. A record's size depends on its blocks, so all their bytes are laid out again.
pub fn Pending.move_blocks(edit self, first: OpId, moves: Moves, visit: fn(OpId, Index, Write)) {
  claim @has_same_ops(old self)

  start = @ops.at(first).at
  var bytes = List<u8>()
  for id in @ops.keys_from(first) {
    edit op = @ops.at(id)
    for edit block in @blocks[op.blocks_at..][..op.block_count()] { block = moved(block, moves) }

    parts = @bytes[op.at..][..op.byte_count()]
    record = parts[op.paths_size..][..op.record_size]
    op.at = start + bytes.size
    bytes.extend(parts[..op.paths_size + record.size])
    if not op.facts.verb.is_write() { continue }
    with_write(record, write => if write.blocks.any(block => moves.has(block)) {
      visit(id, op.facts.node, write)
      blocks = write.blocks.map(block => moved(block, moves))
      bytes.truncate(bytes.size - record.size)
      records.put(edit bytes, Record {
        node: records.node_of(record),
        change: :write(Write { ..write, blocks }),
      })

      mark(edit @marks, id, bytes[op.at - start + op.paths_size..])
    })

    op.record_size = start + bytes.size - op.at - op.paths_size
    @in_use += op.record_size - record.size
    bytes.extend(parts.last_items(op.patches_size))
    patch.move_blocks(edit bytes[bytes.size - op.patches_size..], moves)
  }

  @bytes.truncate(start)
  @bytes.extend(bytes)
}

pub inline fn Pending.remove(edit self, id: OpId) -> Op {
  op = @ops.remove(id) else panic("only a pending operation is removed")
  @in_use -= op.byte_count() + op.block_count()
  @bytes_passed -= op.facts.bytes_passed()
  @table_growth -= op.facts.table_growth
  if not @marks.is_empty() { @marks.swap_remove(id) }
  op
}

// Call this after a batch of removals. It drops what they left at the end of the lists, and the
// rest once that's more than is in use.
pub fn Pending.tidy(edit self) {
  claim @has_same_ops(old self)

  @ops.tidy()
  var byte_count: Size = 0, block_count: Size = 0
  if @ops.last() is some(op) {
    (byte_count, block_count) = (op.at + op.byte_count(), op.blocks_at + op.block_count())
  }

  if byte_count + block_count > 2 * @in_use { (byte_count, block_count) = @close_gaps() }
  cut_to(edit @bytes, byte_count)
  cut_to(edit @blocks, block_count)
}

pub fn Pending.note_holes_passed(edit self, count: Size) {
  claim @has_same_ops(old self)

  @ops.note_holes_passed(count)
}

// Returns how many bytes and blocks are left.
fn Pending.close_gaps(edit self) -> (Size, Size) {
  claim @has_same_ops(old self)

  var at: Size = 0, blocks_at: Size = 0
  for id in @ops.keys() {
    edit op = @ops.at(id)
    @bytes.copy_items(op.at, at, op.byte_count())
    @blocks.copy_items(op.blocks_at, blocks_at, op.block_count())
    (op.at, op.blocks_at) = (at, blocks_at)
    at += op.byte_count()
    blocks_at += op.block_count()
  }

  (at, blocks_at)
}
