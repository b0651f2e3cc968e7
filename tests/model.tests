// A slow and plain file system, which shares no code with the real one. It has no blocks or log,
// and it finds dependencies by comparing every pair of pending operations.

pub type Call =
  | make_folder(Text)
  | create(Text)
  | append(Text, List<u8>)
  | write(Text, Size, List<u8>)
  | resize(Text, Size)
  | rename(Text, Text)
  | remove(Text)

// What a user can see: each path, and what's there.
pub type Item = folder | file(List<u8>)
pub type View = Map<Text, Item>

data Node { folder: Int, name: Text, item: Item }
type World = Map<Int, Node>  // The root is 0, and isn't in it.
type Effect = make(Int, Node) | put(Int, Int, Text) | fill(Int, List<u8>) | delete(Int)

// One operation depends on an earlier one if it relies on something that the earlier one changed.
type Thing = bytes(Int) | place(Int) | name(Int, Text) | listing(Int)
data Op { id: Size, effects: List<Effect>, relies_on: List<Thing>, changes: List<Thing> }

pub data Refused {}

pub type Model {
  live: World = Map(),
  saved: World = Map(),
  pending: List<Op> = [],
  op_count: Size = 0,
  node_count: Int = 0,
}

pub fn Model.new() -> Model { Model {} }
pub fn Model.live_view(self) -> View { view_of(@live) }
pub fn Model.saved_view(self) -> View { view_of(@saved) }
pub fn Model.pending_ids(self) -> List<Size> { @pending.map(op => op.id) }

pub fn Model.run(edit self, call: Call) {
  match call {
    :make_folder(path) => @create(path, :folder)
    :create(path) => @create(path, :file([]))
    :append(path, bytes) => @write(path, @bytes_at(path).size, bytes)
    :write(path, offset, bytes) => @write(path, offset, bytes)
    :resize(path, size) => if size != @bytes_at(path).size {
      @fill(path, (@bytes_at(path) + List.filled(size, u8(0)))[..size])
    }
    :rename(from, to) => @rename(from, to)
    :remove(path) => @remove(path)
  }
}

// The operations that a sync depends on. The model can't tell where space was reused, so it's given
// those dependencies, each as a later and an earlier id.
pub fn Model.needed_by_sync(self, path: Str, reuses: [(Size, Size)]) -> List<Size> {
  node = @find(path)
  var wanted = @places_above(node), needed = List<Size>()
  wanted.extend([:bytes(node), :listing(node)])
  for op in reverse @pending {
    if op.changes.any(thing => wanted.has(thing)) or needed.any(id => reuses.has((id, op.id))) {
      needed.push(op.id)
      wanted.extend(op.relies_on)
    }
  }

  needed.reversed()
}

pub fn Model.save(edit self, ids: [Size]) {
  for op in @pending {
    if ids.has(op.id) { apply(edit @saved, op.effects) }
  }

  @pending.retain(op => not ids.has(op.id))
}

pub fn Model.crash(edit self) {
  self = Model { live: @saved, saved: @saved, node_count: @node_count }
}

fn Model.create(edit self, path: Str, item: Item) {
  (folder, name) = @split(path)
  if @child(folder, name) is not none { fail Refused {} }
  @node_count += 1
  node = @node_count
  var changes: List<Thing> = [:place(node), :name(folder, name), :listing(folder)]
  if item is :file(_) { changes.push(:bytes(node)) }
  @record(
    [:make(node, Node { folder, name, item })],
    @places_above(folder) + [:name(folder, name)],
    changes,
  )
}

fn Model.write(edit self, path: Str, offset: Size, bytes: [u8]) {
  var all = @bytes_at(path)
  if bytes.is_empty() { return }
  all.grow_to(max(all.size, offset + bytes.size), 0)
  all[offset..offset + bytes.size].copy_from(bytes)
  @fill(path, all)
}

fn Model.fill(edit self, path: Str, bytes: [u8]) {
  node = @find(path)
  @record([:fill(node, bytes)], [:bytes(node)], [:bytes(node)])
}

fn Model.remove(edit self, path: Str) {
  node = @find(path)
  if node == 0 or @has_children(node) { fail Refused {} }
  @record([:delete(node)], [:bytes(node), :place(node), :listing(node)], @vacating(node))
}

fn Model.rename(edit self, from: Str, to: Str) {
  node = @find(from)
  (folder, name) = @split(to)
  if from == to { return }
  if node == 0 or to.starts_with("{from}/") { fail Refused {} }

  var effects: List<Effect> = [:put(node, folder, name)]
  var relies_on = @places_above(folder) + [:place(node), :name(folder, name)]
  if @child(folder, name) is some(other) {
    if @is_folder(other) != @is_folder(node) or @has_children(other) { fail Refused {} }
    effects.push(:delete(other))
    relies_on.extend([:bytes(node), :bytes(other), :place(other), :listing(other)])
  }

  @record(
    effects,
    relies_on,
    @vacating(node) + [:place(node), :name(folder, name), :listing(folder)],
  )
}

fn Model.record(edit self, effects: [Effect], relies_on: [Thing], changes: [Thing]) {
  apply(edit @live, effects)
  @op_count += 1
  @pending.push(Op { id: @op_count, effects, relies_on, changes })
}

fn Model.vacating(self, node: Int) -> List<Thing> {
  [:name(@live[node].folder, @live[node].name), :listing(@live[node].folder)]
}

fn Model.places_above(self, node: Int) -> List<Thing> {
  if node == 0 { [] } else { @places_above(@live[node].folder) + [:place(node)] }
}

fn Model.find(self, path: Str) -> Int {
  if path == "" or path == "/" { return 0 }
  @live.keys().first_where(node => path_of(@live, node) == path) else fail Refused {}
}

fn Model.split(self, path: Str) -> (Int, Text) {
  (above, name) = path.cut_last('/')
  if path == "/" or not @is_folder(@find(above)) { fail Refused {} }
  (@find(above), name else fail Refused {})
}

fn Model.child(self, folder: Int, name: Str) -> Int? {
  @live.keys().first_where(node => @live[node].folder == folder and @live[node].name == name)
}

fn Model.has_children(self, folder: Int) -> Bool { @live.any((_, node) => node.folder == folder) }
fn Model.is_folder(self, node: Int) -> Bool { node == 0 or @live[node].item is :folder }

pub fn Model.bytes_at(self, path: Str) -> List<u8> {
  some(:file(bytes)) = @live.get(@find(path))?.item else fail Refused {}
  bytes
}

fn apply(edit world: World, effects: [Effect]) {
  for effect in effects {
    match effect {
      :make(id, node) => world[id] = node
      :put(id, folder, name) => world[id] = Node { ..world[id], folder, name }
      :fill(id, bytes) => world[id].item = :file(bytes)
      :delete(id) => world.swap_remove(id)
    }
  }
}

fn path_of(world: World, id: Int) -> Text {
  if id == 0 { "" } else { "{path_of(world, world[id].folder)}/{world[id].name}" }
}

fn view_of(world: World) -> View {
  Map.of(world.keys(), id => (path_of(world, id), world[id].item))
}
