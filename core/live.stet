// The volume as its users see it, and the pending operations that set it apart from what's saved.
import ./cache { Cache, Collected, Pages }
import ./contents { Write }
import ./dependencies { Latest }
import ./disk { Block, Disk, block_size, blocks_for }
import ./graph { Graph, Need, OpId }
import ./layout { Layout }
import ./pending { Facts, Pending }
import ./problem { Problem }
import ./records
import ./space { Space }
import ./table { entry_size, names_size }
import ./tree { Kind, NodeId, Place, Record, Tree, last_name }

pub type Live {
  pub readonly tree: Tree,
  pub readonly space: Space,
  pub readonly pending: Pending = Pending.new(),
  pub readonly graph: Graph,
  pub readonly latest: Latest,
  pub readonly cache: Cache,

  // Files whose last block has bytes past their end that are still saved, and the operation that
  // cut those off. An append has to move to a new block, or it would write over them.
  cut_short: Map<NodeId, OpId> = Map(),

  // Files that may have a tail that's in the log.
  logged_tails: Set<NodeId>,
}

pub fn Live.new(take tree: Tree, layout: Layout) -> Live fails Problem {
  var logged_tails = Set<NodeId>()
  for id, node in tree.nodes {
    if node.body is :file(contents) and not contents.tail.is_empty() { logged_tails.add(id) }
  }

  Live {
    space: Space.left_by(tree, layout),
    logged_tails,
    tree,
    graph: Graph.new(),
    latest: Latest.new(),
    cache: Cache.new(),
  }
}

pub fn Live.create(edit self, path: Str, kind: Kind) fails Problem {
  record = Record { node: @tree.next_id, change: :create(@tree.place_of(path), kind) }
  @change_names(
    Facts { verb: if kind is :file { :create } else { :make_folder }, node: record.node },
    path,
    record,
  )
}

pub fn Live.rename(edit self, from: Str, to: Str) fails Problem {
  node = @tree.find(from)
  place = @tree.place_of(to)
  if @tree.occupant(place) == node { return }
  @change_names(Facts { verb: :rename, node, size: from.size }, from + to, Record {
    node,
    change: :move(place),
  })
}

pub fn Live.remove(edit self, path: Str) fails Problem {
  node = @tree.find(path)
  @change_names(Facts { verb: :remove, node }, path, Record { node, change: :remove })
}

pub fn Live.read(self, disk: Disk, path: Str, offset: Size, count: Size) -> List<u8> fails Problem {
  file = @tree.contents(@tree.find(path))
  @cache.read(disk, file, min(offset, file.size), min(offset + count, file.size))
}

pub fn Live.append(edit self, disk: Disk, path: Str, bytes: [u8]) fails Problem {
  node = @tree.find(path)
  size = @tree.contents(node).size
  if not bytes.is_empty() {
    @put(disk, Facts { verb: :append, node, size: bytes.size }, path, size, bytes)
  }
}

pub fn Live.write(edit self, disk: Disk, path: Str, offset: Size, bytes: [u8]) fails Problem {
  node = @tree.find(path)
  _ = @tree.contents(node)
  if not bytes.is_empty() {
    @put(disk, Facts { verb: :write, node, size: bytes.size }, path, offset, bytes)
  }
}

pub fn Live.resize(edit self, disk: Disk, path: Str, size: Size) fails Problem {
  node = @tree.find(path)
  old_size = @tree.contents(node).size
  facts = Facts { verb: :resize, node, size }
  if size > old_size { @put(disk, facts, path, size, []) }
  if size < old_size {
    op = @change_contents(facts, path, Write.cut_to(size))
    @cut_short[node] = op
  }
}

// Saved bytes are never written over. An append fills up the file's last block, and every other
// page that's touched goes in a new one.
fn Live.put(edit self, disk: Disk, facts: Facts, path: Str, offset: Size, bytes: [u8])
    fails Problem {
  file = @tree.contents(facts.node)
  end = Size.of(offset + bytes.size) else fail :volume_full
  size = max(file.size, end)
  first = min(offset, file.size) / block_size
  keeps_block =
    offset >= file.size and file.size % block_size != 0 and not @cut_short.has(facts.node)
  if keeps_block and end / block_size == first {
    gap = List.filled(offset - file.size, u8(0))
    tail = if gap.is_empty() { bytes } else { (gap + bytes)[..] }
    @change_contents(facts, path, Write { size, first: first + 1, tail })
    return
  }

  var blocks: List<Block> = if keeps_block { [file.blocks[first]] } else { [] }
  wanted = blocks_for(end) - first - blocks.size
  if wanted > @space.free_blocks { fail :volume_full }

  var reuses = List<Need>(), patches = List<u8>()
  @space.take_blocks(wanted, edit @pending, edit reuses, edit blocks)
  tail = @cache.write(@graph.next_id, disk, file, offset, bytes, blocks, edit patches)
  write = Write { size, first, blocks, tail }
  if write.reaches_last_page() { @cut_short.swap_remove(facts.node) }
  whole = blocks[..blocks.size - Int(not tail.is_empty())]
  @change_contents(facts, path, write, whole, patches, reuses)
}

// Applies a write and makes it pending. The blocks are those that it has whole pages for.
fn Live.change_contents(
  edit self,
  call: Facts,
  path: Str,
  write: Write,
  blocks: [Block] = [],
  patches: [u8] = [],
  reuses: [Need] = [],
) -> ignorable OpId fails Problem {
  record = Record { node: call.node, change: :write(write) }
  var facts = call, needs = @latest.needs_of(@tree, record), freed = List<Block>()
  needs.extend(reuses)
  @tree.apply(record, edit freed)
  facts.reaches_last_page = write.reaches_last_page()
  facts.pages_to_write = @pages_before(facts.node) + blocks.size
  op = @add(edit facts, path, record, needs, patches, blocks, freed)
  @latest.note(op, record, none)
  op
}

// Applies a create, a move or a removal, and makes it pending. Nothing can fail once the tree has
// accepted it.
fn Live.change_names(edit self, call: Facts, paths: Str, record: Record) fails Problem {
  var facts = call, needs = @latest.needs_of(@tree, record), freed = List<Block>()
  if @name_room_for(record) > @space.free_name_room { fail :names_full }
  if record.change is :move(_) | :remove { facts.vacated_folder = @tree.nodes[record.node].folder }
  if record.change is :move(_) { facts.pages_to_write = @pages_before(record.node) }
  facts.replaced = @tree.replaced_by(record)
  names_before = names_size(@tree.totals)
  @tree.apply(record, edit freed)

  growth = names_size(@tree.totals) - names_before
  @space.take_name_room(max(growth, 0), edit @pending, edit needs)
  facts.held_name_room = max(-growth, 0)
  op = @add(edit facts, paths, record, needs, [], [], freed)
  @latest.note(op, record, vacated(facts, paths))
}

// The place that a rename or a removal left.
fn vacated(facts: Facts, paths: Str) -> Place? {
  match facts.verb {
    :rename => Place { folder: facts.vacated_folder, name: last_name(paths[..facts.size]) }
    :remove => Place { folder: facts.vacated_folder, name: last_name(paths) }
    else => none
  }
}

inline fn Live.add(
  edit self,
  edit facts: Facts,
  paths: Str,
  record: Record,
  take needs: List<Need>,
  patches: [u8],
  blocks: [Block],
  freed: [Block],
) -> OpId {
  facts.held_blocks = u32(freed.size)
  facts.frees_unsaved = not patches.is_empty()
  for block in freed {
    if @cache.set_aside(block) { facts.frees_unsaved = true }
  }

  op = @graph.add(needs)  // allow(slow-guard): it's one pass over a list that was just built.
  @space.hold(facts)
  @pending.push(
    op,
    facts,
    paths,
    (edit out) => records.put(edit out, record),
    patches,
    blocks,
    freed,
  )
  op
}

// Roughly how many pages of earlier writes would have to be saved along with a change to the node.
fn Live.pages_before(self, node: NodeId) -> Size {
  @pending.facts(@latest.last_write(node) else return 0).pages_to_write
}

fn Live.name_room_for(self, record: Record) -> Int fails Problem {
  match record.change {
    :create(place, _) | :move(place) if @tree.occupant(place) is not none => 0
    :create(place, _) => entry_size + place.name.size
    :move(place) => place.name.size - @tree.nodes[record.node].name.size
    :remove | :write(_) => 0
  }
}

// Gives up the pages that have to be written to save these operations.
pub fn Live.take_pages(edit self, disk: Disk, ops: [OpId]) -> Pages {
  var collected = Collected {}
  for id in ops {
    op = @pending.ops.at(id)
    (blocks, freed) = (@pending.blocks_of(op), @pending.freed(op))
    @cache.collect(id, blocks, @pending.patches(op), freed, disk, edit collected)
  }

  collected.pages()
}

// Drops operations that have been saved.
pub fn Live.retire(edit self, ops: [OpId]) {
  for op in ops { @retire_one(op) }
  @pending.tidy()
  @graph.tidy()
}

fn Live.retire_one(edit self, id: OpId) {
  op = @pending.remove(id)
  node = op.facts.node
  @graph.remove(id)
  @space.release(op.facts, @pending.freed(op))
  if op.facts.verb is :append | :write | :resize {
    @latest.forget_write(id, node)
    @logged_tails.add(node)
    if op.facts.verb is :resize and @cut_short.get(node) == id { @cut_short.swap_remove(node) }
    return
  }

  left = vacated(op.facts, @pending.paths(op).0)
  records.read_own(@pending.record(op), record => @latest.forget(id, record, left))
}

// Call this when a table has just been saved, which puts each saved tail in its block.
pub fn Live.drop_saved_tails(edit self) {
  for node in replace(edit @logged_tails, Set()) {
    if @latest.last_write(node) is none { @tree.drop_tail(node) }
  }
}
