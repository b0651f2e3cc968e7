// A slow and plain file system, which shares no code with the real one. It has no log, its blocks
// hold nothing, and it finds dependencies by comparing every pair of pending operations.
import justsync { Problem }

const page_size = 4096
const entry_size = 33

pub type Call =
  | make_folder(Text)
  | create(Text)
  | append(Text, List<u8>)
  | write(Text, Size, List<u8>)
  | resize(Text, Size)
  | rename(Text, Text)
  | remove(Text)
  | discard(Text)

// What a user can see: each path, and what's there.
pub type Item = folder | file(List<u8>)
pub type View = Map<Text, Item>

// A block gets a new number each time that it's taken from unused space.
type Block = Int

data Node { folder: Int, name: Text, item: Item, blocks: List<Block> = [] }
type World = Map<Int, Node>  // The root is 0, and isn't in it.

type Effect =
  | make(Int, Node)
  | put(Int, Int, Text)
  | fill(Int, List<u8>)
  | place(Int, List<Block>)
  | delete(Int)

// One operation depends on an earlier one if it relies on something that the earlier one changed.
type Thing = bytes(Int) | place(Int) | name(Int, Text) | listing(Int)

data Op {
  id: Size = 0,
  effects: List<Effect>,
  relies_on: List<Thing>,
  changes: List<Thing>,
  end: End = :untouched,
  reuses: List<(Size, Resource)> = [],  // The earlier operations whose space it took.
  held: Room = Room {},                 // What it freed, less what has been reused.
  taken: List<Block> = [],
  freed: List<Block> = [],
  output: Output? = none,
  bytes_passed: Size = 0,
}

// What an operation writes to a file, and how many blocks it leaves it. A removal leaves none.
data Output {
  file: Int,
  touched: (Int, Int) = (0, 0),  // Its first page, and the one after its last.
  whole_pages: Int = 0,
  written_ahead: Int = 0,
  has_tail: Bool = false,
  blocks: Int = 0,
}

// By file, the pages that are behind an operation.
type Pages = Map<Int, Int>

// What an operation does to its file's last page.
type End = untouched | cut | written

// An amount of each kind of space.
pub data Room { blocks: Int = 0, name_bytes: Int = 0 }
type Resource = blocks | name_bytes

fn Room.of(self, resource: Resource) -> edit Int {
  if resource is :blocks { @blocks } else { @name_bytes }
}

pub type Model {
  capacity: Room,
  live: World = Map(),
  saved: World = Map(),
  pending: List<Op> = [],
  op_count: Size = 0,
  node_count: Int = 0,
  block_count: Int = 0,
}

pub fn Model.new(capacity: Room) -> Model { Model { capacity } }
pub fn Model.live_view(self) -> View { view_of(@live) }
pub fn Model.saved_view(self) -> View { view_of(@saved) }
pub fn Model.pending_ids(self) -> List<Size> { @pending.map(op => op.id) }
pub fn Model.pending_bytes(self) -> Size { @pending.sum(op => op.bytes_passed) }

pub fn Model.with_endless_room(self) -> Model {
  Model { ..self, capacity: Room { blocks: 1 << 40, name_bytes: 1 << 40 } }
}

pub fn Model.free(self) -> Room {
  nodes = @live.values()
  Room {
    blocks: @capacity.blocks - nodes.sum(node => blocks_in(node.item)),
    name_bytes: @capacity.name_bytes - nodes.sum(node => entry_size + node.name.size),
  }
}

pub fn Model.run(edit self, call: Call) fails Problem {
  match call {
    :make_folder(path) => @create(path, :folder)
    :create(path) => @create(path, :file([]))
    :append(path, bytes) => @write(path, @bytes_at(path).size, bytes)
    :write(path, offset, bytes) => @write(path, offset, bytes)
    :resize(path, size) => @resize(path, size)
    :rename(from, to) => @rename(from, to)
    :remove(path) => @remove(path)
    :discard(path) => @discard(path)
  }
}

// The operations that a sync depends on.
pub fn Model.needed_by_sync(self, path: Str) -> List<Size> {
  node = @find(path)
  needed_among(@pending, @places_above(node) + [:bytes(node), :listing(node)], [])
}

fn needed_among(ops: [Op], take wanted: List<Thing>, take reused: List<Size>) -> List<Size> {
  var needed = List<Size>()
  for op in reverse ops {
    if op.changes.any(thing => wanted.has(thing)) or reused.has(op.id) {
      needed.push(op.id)
      wanted.extend(op.relies_on)
      reused.extend(op.reuses.map(it => it.0))
    }
  }

  needed.reversed()
}

// Whether an operation took space that another had freed.
pub fn Model.reuses(self, later: Size, earlier: Size) -> Bool {
  @pending.any(op => op.id == later and op.reuses.any(it => it.0 == earlier))
}

pub fn Model.save(edit self, ids: [Size]) {
  for op in @pending {
    if ids.has(op.id) { apply(edit @saved, op.effects) }
  }

  @pending.retain(op => not ids.has(op.id))
}

// Writes as many pages of the oldest operation ahead as the budget allows, and returns how many.
pub fn Model.write_ahead(edit self, budget: Int) -> Int {
  if edit @pending.first() is some(oldest) and edit oldest.output is some(output) {
    count = min(budget, output.whole_pages - output.written_ahead)
    output.written_ahead += count
    return count
  }

  0
}

pub fn Model.crash(edit self) {
  self = Model { ..self, live: @saved, pending: [], op_count: 0 }
}

fn Model.create(edit self, path: Str, item: Item) {
  (folder, name) = @split(path)
  if @child(folder, name) is not none { fail Problem.exists }
  if entry_size + name.size > @free().name_bytes { fail Problem.names_full }
  @node_count += 1
  node = @node_count
  var changes: List<Thing> = [:place(node), :name(folder, name), :listing(folder)]
  if item is :file(_) { changes.push(:bytes(node)) }
  @record(Op {
    effects: [:make(node, Node { folder, name, item })],
    relies_on: @places_above(folder) + [:name(folder, name)],
    changes,
  })
}

fn Model.write(edit self, path: Str, offset: Size, bytes: [u8]) {
  _ = @bytes_at(path)
  if not bytes.is_empty() { @put(path, offset, bytes) }
}

fn Model.resize(edit self, path: Str, size: Size) {
  all = @bytes_at(path)
  if size > all.size { @put(path, size, []) }
  if size < all.size { @fill(path, all[..size], :cut) }
}

// Each page that's touched needs a free block, except a partial last one that's only added to.
fn Model.put(edit self, path: Str, offset: Size, bytes: [u8]) {
  var all = @bytes_at(path)
  end = offset + bytes.size
  first = min(offset, all.size) / page_size
  touched = end.ceil_div(page_size) - first
  adds_to_page = offset >= all.size and all.size % page_size != 0 and not @has_pending_cut(path)
  taken = touched - Int(adds_to_page)
  if taken > @free().blocks { fail Problem.volume_full }

  all.grow_to(max(all.size, end), 0)
  all[offset..end].copy_from(bytes)
  is_at_end = end.ceil_div(page_size) == all.size.ceil_div(page_size)
  whole = touched - Int(is_at_end and all.size % page_size != 0)
  @fill(
    path,
    all,
    if is_at_end { :written } else { :untouched },
    taken,
    whole,
    (first, first + touched),
  )
  @pending[@pending.size - 1].bytes_passed = bytes.size
}

// Whether a pending cut is the last thing that happened to the file's last page.
fn Model.has_pending_cut(self, path: Str) -> Bool {
  node = @find(path)
  @pending.last_where(op => op.changes.has(:bytes(node)) and op.end != :untouched)?.end == :cut
}

fn Model.fill(
  edit self,
  path: Str,
  bytes: [u8],
  end: End,
  taken: Int = 0,
  new_pages: Int = 0,
  touched: (Int, Int) = (0, 0),
) {
  node = @find(path)
  op = Op {
    effects: [:fill(node, bytes)],
    relies_on: [:bytes(node)],
    changes: [:bytes(node)],
    end,
    output: Output {
      file: node,
      touched,
      whole_pages: new_pages,
      has_tail: touched.1 - touched.0 > new_pages,
      blocks: bytes.size.ceil_div(page_size),
    },
  }

  @record(op, taken)
}

// What's left is as it would be if the file's writes had never held any blocks.
fn Model.discard(edit self, path: Str) {
  _ = @bytes_at(path)
  node = @find(path)
  saved = @saved.get(node) else Node { folder: 0, name: "", item: :file([]) }
  var after = copy self
  after.pending.retain(op => not (op.effects[0] is :fill(file, _) and file == node))
  for block in saved.blocks { after.swap_for_unused(block) }
  after.live[node] = Node { ..@live[node], item: saved.item, blocks: saved.blocks }

  for at in 0..after.pending.size {
    lenders = after.pending[at].taken.filter_map(block => {
      after.pending[..at].last_where(earlier => earlier.freed.has(block))?.id
    })

    held = after.held_by(at).size
    edit op = after.pending[at]
    op.reuses.retain(it => it.1 != :blocks)
    op.reuses.extend(lenders.map(id => (id, Resource.blocks)))
    op.held.blocks = held
  }

  if after.free().blocks < after.pending.sum(op => op.held.blocks) { fail Problem.volume_full }
  self = after
}

// Changes all that isn't saved.
fn Model.swap_for_unused(edit self, block: Block) {
  unused = @new_block()
  for _, edit node in @live { swap_block(edit node.blocks, block, unused) }
  for edit op in @pending {
    swap_block(edit op.taken, block, unused)
    swap_block(edit op.freed, block, unused)
    for edit effect in op.effects {
      if edit effect is :place(_, blocks) { swap_block(edit blocks, block, unused) }
    }
  }
}

fn swap_block(edit blocks: [Block], from: Block, to: Block) {
  if blocks.find(from) is some(at) { blocks[at] = to }
}

// The blocks that a pending operation freed, and that no later one has taken.
fn Model.held_by(self, at: Size) -> List<Block> {
  @pending[at].freed.filter(block => not @pending[at + 1..].any(later => later.taken.has(block)))
}

fn Model.remove(edit self, path: Str) {
  node = @find(path)
  if node == 0 { fail Problem.is_root }
  if @has_children(node) { fail Problem.not_empty }
  @record(Op {
    effects: [:delete(node)],
    relies_on: [:bytes(node), :place(node), :listing(node)],
    changes: @vacating(node),
    output: Output { file: node },
  })
}

fn Model.rename(edit self, from: Str, to: Str) {
  node = @find(from)
  (folder, name) = @split(to)
  if from == to { return }
  occupant = @child(folder, name)
  if node == 0 { fail Problem.is_root }
  if to.starts_with("{from}/") { fail Problem.into_itself }
  growth = name.size - @live[node].name.size
  if occupant is none and growth > @free().name_bytes { fail Problem.names_full }

  var effects: List<Effect> = [:put(node, folder, name)]
  var relies_on = @places_above(folder) + [:place(node), :name(folder, name)]
  if occupant is some(other) {
    if @is_folder(other) and not @is_folder(node) { fail Problem.not_a_file }
    if @is_folder(node) and not @is_folder(other) { fail Problem.not_a_folder }
    if @has_children(other) { fail Problem.not_empty }
    effects.push(:delete(other))
    relies_on.extend([:bytes(node), :bytes(other), :place(other), :listing(other)])
  }

  changes = @vacating(node) + [:place(node), :name(folder, name), :listing(folder)]
  @record(Op { effects, relies_on, changes, output: occupant.map(file => Output { file }) })
}

// What an operation frees, or takes for names, is found by counting before and after.
fn Model.record(edit self, take op: Op, taken_blocks: Int = 0) {
  before = @free()
  had = copy (@live.get(op.output?.file else 0)?.blocks else [])
  apply(edit @live, op.effects)
  taken = Room { blocks: taken_blocks, name_bytes: max(before.name_bytes - @free().name_bytes, 0) }
  for resource in Resource.all {
    ids = @reuse(resource, taken.of(resource), before.of(resource), edit op.taken)
    op.reuses.extend(ids.map(id => (id, resource)))
    op.held.of(resource) = @free().of(resource) - before.of(resource) + taken.of(resource)
  }

  op.taken = List.filled_by(taken_blocks - op.taken.size, _ => @new_block()) + op.taken
  if op.output is some(output) {
    end = output.touched.1
    var blocks = had[..end - taken_blocks] + op.taken + had[min(end, had.size)..]
    blocks.truncate(output.blocks)
    op.freed = had.filter(block => not blocks.has(block))
    if @live.has(output.file) {
      @live[output.file].blocks = blocks
      op.effects.push(:place(output.file, blocks))
    }
  }

  @op_count += 1
  op.id = @op_count
  @pending.push(op)
}

fn Model.new_block(edit self) -> Block {
  @block_count += 1
  @block_count
}

// Takes from what pending operations have freed, but only what unused space can't give. Returns
// those operations.
fn Model.reuse(
  edit self,
  resource: Resource,
  wanted: Int,
  free: Int,
  edit blocks: List<Block>,
) -> List<Size> {
  unused = free - @pending.sum(op => op.held.of(resource))
  var missing = wanted - unused, ids = List<Size>()
  if missing <= 0 { return ids }
  behind = @pages_behind_each()
  for at in List.filled_by(@pending.size, at => at).sorted_by(at => behind[at]) {
    part = min(missing, @pending[at].held.of(resource))
    if part <= 0 { continue }
    if resource is :blocks { blocks.extend(@held_by(at).last_items(part)) }
    edit op = @pending[at]
    op.held.of(resource) -= part
    missing -= part
    ids.push(op.id)
  }

  ids
}

// Each file counts as the last operation on it leaves it, among those that would be saved. But what
// freed a reused block is saved first, so none of the pages behind that can be taken back.
fn Model.pages_behind_each(self) -> List<Int> {
  var behind = Map<Size, Pages>()
  for at, op in @pending {
    needed = needed_among(@pending[..at], op.relies_on, op.reuses.map(it => it.0))
    var pages = Pages(), saved_first = Pages()
    for other in @pending[..=at] {
      if other.id != op.id and not needed.has(other.id) { continue }
      for (id, resource) in other.reuses {
        if resource is :blocks and behind.get(id) is some(first) { raise(edit saved_first, first) }
      }

      if other.id != op.id and other.output?.file is some(file) {
        pages[file] = behind[other.id][file]
      }
    }

    raise(edit pages, saved_first)
    if op.output is some(output) {
      own = output.whole_pages - output.written_ahead
      made = max((pages.get(output.file) else 0) + own, Int(output.has_tail))
      most = output.blocks - pages_on_disk(@pending[..=at], output.file)
      pages[output.file] = min(made, (saved_first.get(output.file) else 0) + most)
    }

    behind[op.id] = pages
  }

  behind.values().map(pages => pages.values().sum())
}

// A file's pages up to the last that was written ahead, less one each time that any is changed.
fn pages_on_disk(ops: [Op], file: Int) -> Int {
  outputs = ops.filter_map(op => op.output).filter(output => output.file == file)
  if outputs[0].written_ahead == 0 { return 0 }
  var end = outputs[0].touched.0 + outputs[0].written_ahead, count = end
  for later in outputs[1..] {
    for page in 0..end {
      if page >= later.blocks or later.touched.0 <= page < later.touched.1 { count -= 1 }
    }

    end = min(end, later.blocks)
  }

  max(count, 0)
}

fn raise(edit pages: Pages, least: Pages) {
  for file, count in least { pages[file] = max(pages.get(file) else 0, count) }
}

fn Model.vacating(self, node: Int) -> List<Thing> {
  [:name(@live[node].folder, @live[node].name), :listing(@live[node].folder)]
}

fn Model.places_above(self, node: Int) -> List<Thing> {
  if node == 0 { [] } else { @places_above(@live[node].folder) + [:place(node)] }
}

fn Model.find(self, path: Str) -> Int {
  if path == "" or path == "/" { return 0 }
  (folder, name) = @split(path)
  @child(folder, name) else fail Problem.missing
}

fn Model.split(self, path: Str) -> (Int, Text) {
  if path == "/" { fail Problem.is_root }
  (above, name) = path.cut_last('/')
  folder = @find(above)
  if not @is_folder(folder) { fail Problem.not_a_folder }
  (folder, name else fail Problem.bad_path)
}

fn Model.child(self, folder: Int, name: Str) -> Int? {
  @live.keys().first_where(node => @live[node].folder == folder and @live[node].name == name)
}

fn Model.has_children(self, folder: Int) -> Bool { @live.any((_, node) => node.folder == folder) }
fn Model.is_folder(self, node: Int) -> Bool { node == 0 or @live[node].item is :folder }

pub fn Model.bytes_at(self, path: Str) -> List<u8> {
  some(:file(bytes)) = @live.get(@find(path))?.item else fail Problem.not_a_file
  bytes
}

fn apply(edit world: World, effects: [Effect]) {
  for effect in effects {
    match effect {
      :make(id, node) => world[id] = node
      :put(id, folder, name) => world[id] = Node { ..world[id], folder, name }
      :fill(id, bytes) => world[id].item = :file(bytes)
      :place(id, blocks) => world[id].blocks = blocks
      :delete(id) => world.swap_remove(id)
    }
  }
}

fn blocks_in(item: Item) -> Int {
  if item is :file(bytes) { bytes.size.ceil_div(page_size) } else { 0 }
}

fn path_of(world: World, id: Int) -> Text {
  if id == 0 { "" } else { "{path_of(world, world[id].folder)}/{world[id].name}" }
}

fn view_of(world: World) -> View {
  Map.of(world.keys(), id => (path_of(world, id), world[id].item))
}
