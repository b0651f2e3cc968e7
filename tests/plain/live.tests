// The volume as its users see it, and the pending operations that set it apart from what's saved.
import ./cache { Cache }
import ./contents { Contents, Write }
import ./dependencies { Latest }
import ./disk { Block, Disk, Page, block_size, blocks_for }
import ./graph { Graph, Need, OpId }
import ./layout { Layout }
import ./problem { Problem }
import ./space { Costs, Space }
import ./table { entry_size, names_size }
import ./tree { Kind, NodeId, Place, Record, Tree }

// An operation as its caller put it, with the paths that it had at the time. The sizes say how
// many bytes were written, or what size the file was given.
pub type Operation =
  | make_folder(Text)
  | create(Text)
  | rename(Text, Text)
  | remove(Text)
  | append(Text, Size)
  | write(Text, Size)
  | resize(Text, Size)

Operation is Shown {
  fn text(self) -> Text {
    match self {
      :make_folder(path) => "make folder {path}"
      :create(path) => "create {path}"
      :rename(from, to) => "rename {from} to {to}"
      :remove(path) => "remove {path}"
      :append(path, size) => "append {size.with_noun("byte", "bytes")} to {path}"
      :write(path, size) => "write {size.with_noun("byte", "bytes")} in {path}"
      :resize(path, size) => "resize {path} to {size.with_noun("byte", "bytes")}"
    }
  }
}

pub data Pending {
  operation: Operation,
  record: Record,
  pages: List<(Block, Page)>,
  freed: List<Block>,
  vacated: Place?,
  removed: NodeId?,
  pages_ahead: Size = 0,
  before: Contents?,  // For a write or a resize.
}

pub type Live {
  pub readonly tree: Tree,
  pub readonly space: Space,
  pub readonly pending: Map<OpId, Pending> = Map(),
  pub readonly graph: Graph,
  pub readonly latest: Latest,
  pub readonly cache: Cache,

  // Files whose last block has bytes past their end that are still saved, and the operation that
  // cut those off. An append has to move to a new block, or it would write over them.
  cut_short: Map<NodeId, OpId> = Map(),

  // Files that may have a tail that's in the log.
  logged_tails: Set<NodeId>,
}

pub fn Live.new(take tree: Tree, layout: Layout) -> Live fails Problem {
  Live {
    space: Space.left_by(tree, layout),
    logged_tails: Set.of(tree.nodes.keys()),
    tree,
    graph: Graph.new(),
    latest: Latest.new(),
    cache: Cache.new(),
  }
}

pub fn Live.create(edit self, path: Str, kind: Kind) fails Problem {
  record = Record { node: @tree.next_id, change: :create(@tree.place_of(path), kind) }
  @run(if kind is :file { :create(path) } else { :make_folder(path) }, record)
}

pub fn Live.rename(edit self, from: Str, to: Str) fails Problem {
  node = @tree.find(from)
  place = @tree.place_of(to)
  if @tree.occupant(place) == node { return }
  @run(:rename(from, to), Record { node, change: :move(place) })
}

pub fn Live.remove(edit self, path: Str) fails Problem {
  @run(:remove(path), Record { node: @tree.find(path), change: :remove })
}

pub fn Live.read(self, disk: Disk, path: Str, offset: Size, count: Size) -> List<u8> fails Problem {
  file = @tree.contents(@tree.find(path))
  @cache.read(disk, file, min(offset, file.size), min(offset + count, file.size))
}

pub fn Live.append(edit self, disk: Disk, path: Str, bytes: [u8]) fails Problem {
  node = @tree.find(path)
  size = @tree.contents(node).size
  if not bytes.is_empty() { @put(disk, :append(path, bytes.size), node, size, bytes) }
}

pub fn Live.write(edit self, disk: Disk, path: Str, offset: Size, bytes: [u8]) fails Problem {
  node = @tree.find(path)
  _ = @tree.contents(node)
  if not bytes.is_empty() { @put(disk, :write(path, bytes.size), node, offset, bytes) }
}

pub fn Live.resize(edit self, disk: Disk, path: Str, size: Size) fails Problem {
  node = @tree.find(path)
  old_size = @tree.contents(node).size
  if size > old_size { @put(disk, :resize(path, size), node, size, []) }
  if size < old_size {
    op = @run(:resize(path, size), Record { node, change: :write(Write.cut_to(size)) })
    @cut_short[node] = op
  }
}

// Saved bytes are never written over. An append fills up the file's last block, and every other
// page that's touched goes in a new one.
fn Live.put(
  edit self,
  disk: Disk,
  take operation: Operation,
  node: NodeId,
  offset: Size,
  bytes: [u8],
) fails Problem {
  file = @tree.contents(node)
  end = Size.of(offset + bytes.size) else fail :volume_full
  size = max(file.size, end)
  first = min(offset, file.size) / block_size
  keeps_block = offset >= file.size and file.size % block_size != 0 and not @cut_short.has(node)
  if keeps_block and end / block_size == first {
    var tail = List.filled(offset - file.size, u8(0))
    tail.extend(bytes)
    @run(operation, Record { node, change: :write(Write { size, first: first + 1, tail }) })
    return
  }

  var blocks: List<Block> = if keeps_block { [file.blocks[first]] } else { [] }
  wanted = blocks_for(end) - first - blocks.size
  if wanted > @space.free_blocks { fail :volume_full }
  (whole, rest) = @cache.pages_after(disk, file, offset, bytes)

  var reuses = List<Need>()
  blocks.append(@space.take_blocks(wanted, () => pages_behind(@graph, @pending), edit reuses))
  pages = List.filled_by(whole.size, i => (blocks[i], whole[i]))
  write = Write { size, first, blocks, tail: rest }
  if write.reaches_last_page() { @cut_short.swap_remove(node) }
  @run(operation, Record { node, change: :write(write) }, pages, reuses)
}

// Applies a record and makes it pending. Nothing can fail once the tree has accepted it.
fn Live.run(
  edit self,
  take operation: Operation,
  take record: Record,
  take pages: List<(Block, Page)> = [],
  reuses: [Need] = [],
) -> ignorable OpId fails Problem {
  var needs = @latest.needs_of(@tree, record)
  vacated: Place? = if record.change is :move(_) | :remove {
    @tree.nodes[record.node].place
  } else {
    none
  }

  if @name_room_for(record) > @space.free_name_room {
    var trial = copy @tree
    _ = trial.apply(record)  // Any other reason comes first.
    fail :names_full
  }

  removed: NodeId? = match record.change {
    :remove => record.node
    :move(place) => @tree.occupant(place)
    else => none
  }

  before: Contents? = if record.change is :write(_) { @tree.contents(record.node) } else { none }
  names_before = names_size(@tree.totals)
  freed = @tree.apply(record)

  growth = names_size(@tree.totals) - names_before
  @space.take_name_room(max(growth, 0), () => pages_behind(@graph, @pending), edit needs)
  needs.extend(reuses)
  op = @graph.add(needs)  // allow(slow-guard): it's one pass over a list that was just built.
  @space.hold(op, freed, max(-growth, 0))
  @latest.note(op, record, vacated)
  for block in freed { @cache.drop_freed(block) }
  for (block, page) in pages { @cache.put(op, block, page) }
  @pending[op] = Pending { operation, record, pages, freed, vacated, removed, before }
  op
}

// It leaves the volume in no fit state if it fails, so call it on a copy.
pub fn Live.discard(edit self, path: Str) -> Size fails Problem {
  node = @tree.find(path)
  var touched = Set.of(@tree.contents(node).blocks)
  own = @pending.keys().sorted().filter(op => @pending[op].record.node == node)
  dropped = own.filter(op => @pending[op].before is not none)
  var saved = dropped.filter_map(op => @pending[op].before).first() else return 0
  if not @logged_tails.has(node) { saved.tail = [] }

  @latest.set_last_write(node, own.first_where(op => @pending[op].operation is :create(_)))
  for op in dropped {
    touched.extend(@pending[op].freed)
    for (block, _) in @pending[op].pages { @cache.drop_saved(op, block) }
    @pending.swap_remove(op)
    @graph.remove(op)
  }

  ops = @pending.keys().sorted()
  named = ops.flat_map(op => @pending[op].placed().sorted() + @pending[op].freed)
  @space.recycle(
    touched.keys().sorted().filter(it => not named.has(it) and not saved.blocks.has(it))
  )
  clashes = Set.of(named.filter(block => saved.blocks.has(block))).keys()
  for i, block in @space.take_unused(clashes.size) { @move_block(clashes[i], block) }
  @tree.set_contents(node, saved)
  @cut_short.swap_remove(node)
  @find_loans()
  dropped.size
}

fn Pending.placed(self) -> List<Block> {
  if @record.change is :write(write) { write.blocks } else { [] }
}

fn Live.move_block(edit self, from: Block, to: Block) {
  @cache.move_page(from, to)
  for _, edit op in @pending {
    change_block(edit op.freed, from, to)
    if edit op.record.change is :write(write) { change_block(edit write.blocks, from, to) }
    if edit op.before is some(contents) { change_block(edit contents.blocks, from, to) }
    op.pages = op.pages.map(((block, page)) => (if block == from { to } else { block }, page))
  }

  for node in @tree.nodes.keys() {
    if @tree.nodes[node].body is not :file(_) { continue }
    var contents = copy @tree.contents(node)
    change_block(edit contents.blocks, from, to)
    @tree.set_contents(node, contents)
  }
}

fn change_block(edit blocks: [Block], from: Block, to: Block) {
  if blocks.find(from) is some(at) { blocks[at] = to }
}

// Goes through all that's pending, to find who takes and who holds each block that's freed.
fn Live.find_loans(edit self) {
  var holders = Map<Block, OpId>()
  ops = @pending.keys().sorted()
  for op in ops {
    for on in @pending[op].placed().filter_map(block => holders.swap_remove(block)).sorted() {
      @graph.add_need(op, Need { on, reason: :reused_blocks })
    }

    for block in @pending[op].freed { holders[block] = op }
  }

  @space.set_held(Map.of(ops, op => (op, @pending[op].freed.filter(it => holders.get(it) == op))))
}

// A file's pages after the last operation on it, and how many of those go in earlier rounds.
data Count { last: OpId = 0, pages: Int = 0, early: Int = 0 }

// A file's first pages, up to the last that was written ahead. The count falls each time that one
// of them is written or cut off.
data OnDisk { count: Int = 0, end: Int = 0 }

fn OnDisk.update(edit self, write: Write, pages_ahead: Size) {
  for page in 0..@end {
    is_written = write.first <= page < write.first + write.blocks.size
    if is_written or page >= blocks_for(write.size) { @count = max(@count - 1, 0) }
  }

  @end = min(@end, blocks_for(write.size))
  if pages_ahead > 0 {
    (@count, @end) = (write.first + pages_ahead, write.first + pages_ahead)
  }
}

// It counts everything again each time, and keeps any number of files apart.
fn pages_behind(graph: Graph, pending: Map<OpId, Pending>) -> Costs {
  var all = Map<OpId, Map<NodeId, Count>>(), on_disk = Map<NodeId, OnDisk>()
  for op in pending.keys().sorted() {
    var files = Map<NodeId, Count>()
    for need in graph.needs[op] {
      needed = all.get(need.on) else continue
      for file, theirs in needed {
        mine = files.get(file) else Count {}
        newer = if theirs.last > mine.last { theirs } else { mine }
        early =
          max(mine.early, if need.reason is :reused_blocks { theirs.pages } else { theirs.early })
        files[file] = Count { last: newer.last, pages: max(newer.pages, early), early }
      }
    }

    if pending[op].removed is some(file) {
      edit count = files.get_or_insert(file, Count {})
      (count.last, count.pages) = (op, count.early)
    }

    if pending[op].record.change is :write(write) {
      edit count = files.get_or_insert(pending[op].record.node, Count {})
      made = max(count.pages + pending[op].pages.size, min(write.tail.size, 1))
      edit known = on_disk.get_or_insert(pending[op].record.node, OnDisk {})
      known.update(write, pending[op].pages_ahead)
      (count.last, count.pages) =
        (op, min(made, count.early + blocks_for(write.size) - known.count))
    }

    all[op] = files
  }

  Map.of(all.keys(), op => (op, all[op].values().sum(count => count.pages)))
}

fn Live.name_room_for(self, record: Record) -> Int fails Problem {
  match record.change {
    :create(place, _) | :move(place) if @tree.occupant(place) is not none => 0
    :create(place, _) => entry_size + place.name.size
    :move(place) => place.name.size - @tree.nodes[record.node].place.name.size
    :remove | :write(_) => 0
  }
}

pub fn Live.take_pages_ahead(edit self, op: OpId, count: Size) -> List<(Block, Page)> {
  pages = copy @pending[op].pages[..count]
  @pending[op].pages.remove_range(0, count)
  @pending[op].pages_ahead += count
  for (block, _) in pages { @cache.drop_saved(op, block) }
  pages
}

// Drops an operation that has been saved.
pub fn Live.retire(edit self, op: OpId) {
  saved = @pending.swap_remove(op) else panic("only a pending operation is saved")
  @graph.remove(op)
  @latest.forget(op, saved.record, saved.vacated)
  @space.release(op)
  if saved.before is not none { @logged_tails.add(saved.record.node) }
  for (block, _) in saved.pages { @cache.drop_saved(op, block) }
  if @cut_short.get(saved.record.node) == op { @cut_short.swap_remove(saved.record.node) }
}

// Call this when a table has just been saved, which puts each saved tail in its block.
pub fn Live.drop_saved_tails(edit self) {
  @tree.drop_tails(node => @latest.last_write(node) is none)
  @logged_tails = Set()
}
