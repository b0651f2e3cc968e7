// The volume as its users see it, and the pending operations that set it apart from what's saved.
import ./cache { Cache, Collected, Pages }
import ./contents { Write }
import ./dependencies { Latest }
import ./disk { Block, Disk, block_size, blocks_for }
import ./graph { Graph, Need, OpId }
import ./id_list { IdList }
import ./layout { Layout }
import ./problem { Problem }
import ./records
import ./space { Holder, Space }
import ./table { entry_size, names_size }
import ./tree { Kind, NodeId, Place, Record, Tree }

// An operation as its caller put it, with the paths that it had at the time. The sizes say how
// many bytes were written, or what size the file was given.
pub type Operation =
  | make_folder(Text)
  | create(Text)
  | rename(Text, Text)
  | remove(Text)
  | append(Text, Size)
  | write(Text, Size)
  | resize(Text, Size)

Operation is Shown {
  fn text(self) -> Text {
    match self {
      :make_folder(path) => "make folder {path}"
      :create(path) => "create {path}"
      :rename(from, to) => "rename {from} to {to}"
      :remove(path) => "remove {path}"
      :append(path, size) => "append {size.with_noun("byte", "bytes")} to {path}"
      :write(path, size) => "write {size.with_noun("byte", "bytes")} in {path}"
      :resize(path, size) => "resize {path} to {size.with_noun("byte", "bytes")}"
    }
  }
}

pub data Pending {
  operation: Operation,
  node: NodeId,
  record: List<u8>,
  reaches_last_page: Bool,
  blocks: List<Block>,
  patches: List<u8>,
  freed: List<Block>,
  frees_unsaved: Bool,  // Whether an operation that was still pending had a page for one of those.
  vacated: (NodeId, Text)?,
  replaced: NodeId?,
  holder: Holder,
}

fn place_of(vacated: (NodeId, Text)?) -> Place? {
  some((folder, name)) = vacated else return none
  Place { folder, name }
}

pub type Live {
  pub readonly tree: Tree,
  pub readonly space: Space,
  pub readonly pending: IdList<Pending> = IdList.new(),
  pub readonly graph: Graph,
  pub readonly latest: Latest,
  pub readonly cache: Cache,

  // Files whose last block has bytes past their end that are still saved, and the operation that
  // cut those off. An append has to move to a new block, or it would write over them.
  cut_short: Map<NodeId, OpId> = Map(),

  // Files that may have a tail that's in the log.
  logged_tails: Set<NodeId>,
}

pub fn Live.new(take tree: Tree, layout: Layout) -> Live fails Problem {
  var logged_tails = Set<NodeId>()
  for id, node in tree.nodes {
    if node.body is :file(contents) and not contents.tail.is_empty() { logged_tails.add(id) }
  }

  Live {
    space: Space.left_by(tree, layout),
    logged_tails,
    tree,
    graph: Graph.new(),
    latest: Latest.new(),
    cache: Cache.new(),
  }
}

pub fn Live.create(edit self, path: Str, kind: Kind) fails Problem {
  record = Record { node: @tree.next_id, change: :create(@tree.place_of(path), kind) }
  @run(if kind is :file { :create(path) } else { :make_folder(path) }, record)
}

pub fn Live.rename(edit self, from: Str, to: Str) fails Problem {
  node = @tree.find(from)
  place = @tree.place_of(to)
  if @tree.occupant(place) == node { return }
  @run(:rename(from, to), Record { node, change: :move(place) })
}

pub fn Live.remove(edit self, path: Str) fails Problem {
  @run(:remove(path), Record { node: @tree.find(path), change: :remove })
}

pub fn Live.read(self, disk: Disk, path: Str, offset: Size, count: Size) -> List<u8> fails Problem {
  file = @tree.contents(@tree.find(path))
  @cache.read(disk, file, min(offset, file.size), min(offset + count, file.size))
}

pub fn Live.append(edit self, disk: Disk, path: Str, bytes: [u8]) fails Problem {
  node = @tree.find(path)
  size = @tree.contents(node).size
  if not bytes.is_empty() { @put(disk, :append(path, bytes.size), node, size, bytes) }
}

pub fn Live.write(edit self, disk: Disk, path: Str, offset: Size, bytes: [u8]) fails Problem {
  node = @tree.find(path)
  _ = @tree.contents(node)
  if not bytes.is_empty() { @put(disk, :write(path, bytes.size), node, offset, bytes) }
}

pub fn Live.resize(edit self, disk: Disk, path: Str, size: Size) fails Problem {
  node = @tree.find(path)
  old_size = @tree.contents(node).size
  if size > old_size { @put(disk, :resize(path, size), node, size, []) }
  if size < old_size {
    op = @run(:resize(path, size), Record { node, change: :write(Write.cut_to(size)) })
    @cut_short[node] = op
  }
}

// Saved bytes are never written over. An append fills up the file's last block, and every other
// page that's touched goes in a new one.
fn Live.put(
  edit self,
  disk: Disk,
  take operation: Operation,
  node: NodeId,
  offset: Size,
  bytes: [u8],
) fails Problem {
  file = @tree.contents(node)
  end = Size.of(offset + bytes.size) else fail :volume_full
  size = max(file.size, end)
  first = min(offset, file.size) / block_size
  keeps_block = offset >= file.size and file.size % block_size != 0 and not @cut_short.has(node)
  if keeps_block and end / block_size == first {
    var tail = List.filled(offset - file.size, u8(0))
    tail.extend(bytes)
    @run(operation, Record { node, change: :write(Write { size, first: first + 1, tail }) })
    return
  }

  var blocks: List<Block> = if keeps_block { [file.blocks[first]] } else { [] }
  wanted = blocks_for(end) - first - blocks.size
  if wanted > @space.free_blocks { fail :volume_full }

  var reuses = List<Need>()
  blocks.append(@space.take_blocks(wanted, edit reuses))
  var patches = List<u8>()
  rest = @cache.write(@graph.next_id, disk, file, offset, bytes, blocks, edit patches)
  write = Write { size, first, blocks, tail: rest }
  if write.reaches_last_page() { @cut_short.swap_remove(node) }
  @run(
    operation,
    Record { node, change: :write(write) },
    blocks[..blocks.size - Int(not rest.is_empty())],
    patches,
    reuses,
  )
}

// Applies a record and makes it pending. Nothing can fail once the tree has accepted it.
fn Live.run(
  edit self,
  take operation: Operation,
  record: Record,
  blocks: [Block] = [],
  take patches: List<u8> = [],
  reuses: [Need] = [],
) -> ignorable OpId fails Problem {
  var needs = @latest.needs_of(@tree, record)
  vacated: (NodeId, Text)? = if record.change is :move(_) | :remove {
    (@tree.nodes[record.node].folder, @tree.nodes[record.node].name)
  } else {
    none
  }

  if @name_room_for(record) > @space.free_name_room { fail :names_full }
  replaced = @tree.replaced_by(record)
  names_before = names_size(@tree.totals)
  var freed = List<Block>()
  @tree.apply(record, edit freed)

  growth = names_size(@tree.totals) - names_before
  @space.take_name_room(max(growth, 0), edit needs)
  needs.extend(reuses)
  op = @graph.add(needs)  // allow(slow-guard): it's one pass over a list that was just built.
  holder = Holder { pages_to_write: @pages_before(record) + blocks.size, op }
  @space.hold(holder, freed, max(-growth, 0))
  @latest.note(op, record, place_of(vacated))
  var frees_unsaved = not patches.is_empty()
  for block in freed {
    if @cache.set_aside(block) { frees_unsaved = true }
  }

  var bytes = List<u8>()
  records.put(edit bytes, record)
  @pending.push(op, Pending {
    operation,
    node: record.node,
    record: bytes,
    reaches_last_page: record.change is :write(it) and it.reaches_last_page(),
    blocks,
    patches,
    freed,
    frees_unsaved,
    vacated,
    replaced,
    holder,
  })

  op
}

// Roughly how many pages of earlier writes would have to be saved along with this record.
fn Live.pages_before(self, record: Record) -> Size {
  if record.change is :remove { return 0 }
  earlier = @latest.last_write(record.node) else return 0
  @pending.at(earlier).holder.pages_to_write
}

fn Live.name_room_for(self, record: Record) -> Int fails Problem {
  match record.change {
    :create(place, _) | :move(place) if @tree.occupant(place) is not none => 0
    :create(place, _) => entry_size + place.name.size
    :move(place) => place.name.size - @tree.nodes[record.node].name.size
    :remove | :write(_) => 0
  }
}

// Gives up the pages that have to be written to save these operations.
pub fn Live.take_pages(edit self, disk: Disk, ops: [OpId]) -> Pages {
  var collected = Collected {}
  for op in ops {
    pending = @pending.at(op)
    @cache.collect(op, pending.blocks, pending.patches, pending.freed, disk, edit collected)
  }

  collected.pages()
}

// Drops operations that have been saved.
pub fn Live.retire(edit self, ops: [OpId]) {
  for op in ops { @retire_one(op) }
  @pending.tidy()
  @graph.tidy()
}

fn Live.retire_one(edit self, op: OpId) {
  saved = @pending.remove(op) else panic("only a pending operation is saved")
  @graph.remove(op)
  records.read_own(saved.record, record => @latest.forget(op, record, place_of(saved.vacated)))
  @space.release(saved.holder)
  if saved.operation is :append(_, _) | :write(_, _) | :resize(_, _) {
    @logged_tails.add(saved.node)
  }

  if @cut_short.get(saved.node) == op { @cut_short.swap_remove(saved.node) }
}

// Call this when a table has just been saved, which puts each saved tail in its block.
pub fn Live.drop_saved_tails(edit self) {
  for node in replace(edit @logged_tails, Set()) {
    if @latest.last_write(node) is none { @tree.drop_tail(node) }
  }
}
