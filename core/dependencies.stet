// The rules for what an operation, or a sync, depends on. Space adds those about reuse.
import ./graph { Need, OpId, Reason, is_on }
import ./things { Reliance, Steps, Thing, above, all_of, root_is_top, vacancy }
import ./tree { Index, Kind, Place, Tree, root }

// The latest pending operation to touch each thing. That one needs those before it in turn.
pub type Latest { nodes: List<Marks> = [] }

data Marks {
  contents: OpId? = none,  // Creating a file counts as its first write.
  place: OpId? = none,
  entry: Size = 0,                // Where the operation that placed it is in its folder's list.
  changes: Box<Changes>? = none,  // For a folder.
}

// The latest operation for each name in a folder that has one. A name that's in use is found from
// its node, so only those that have been vacated need a map.
data Changes { list: List<Entry> = [], vacated: Map<Text, Size> = Map() }
data Entry { op: OpId, holder: Holder }
type Holder = node(Index) | vacated(Box<Text>)

pub fn Latest.new() -> Latest { Latest {} }

pub inline fn Latest.last_write(self, node: Index) -> OpId? { @nodes.get(node)?.contents }
inline fn Latest.last_move(self, node: Index) -> OpId? { @nodes.get(node)?.place }

// Whether the operation is the latest to touch the thing, or for a listing, one of its names.
pub spec fn Latest.has(self, thing: Thing, op: OpId) -> Bool {
  marks = @nodes.get(thing.node()) else return false
  match thing {
    :bytes(_) => marks.contents == op
    :place(_) => marks.place == op
    :listing(_) => marks.changes is some(changes) and any entry in changes.list { entry.op == op }
    :vacancy(_, name) => marks.changes is some(changes) and changes.vacater(name) == op
  }
}

spec fn Changes.vacater(self, name: Text) -> OpId? { @list.get(try @vacated.get(name))?.op }

// Whether it's the latest to touch anything that's relied on.
pub spec fn Latest.has_any(self, tree: Tree, reliance: Reliance, op: OpId) -> Bool {
  (any thing in reliance.things { @has(thing, op) })
    or any steps: Steps { @has_moved(tree, reliance.folder, steps.count, op) }
}

pub spec fn Latest.has_moved(self, tree: Tree, folder: Index, count: Int, op: OpId) -> Bool {
  count >= 0 and above(tree, folder, count) != root and @has(:place(above(tree, folder, count)), op)
}

// The needs are for just those operations.
pub spec fn Latest.are_needs(self, tree: Tree, reliance: Reliance, needs: [Need]) -> Bool {
  every op: OpId { is_on(needs, op) == @has_any(tree, reliance, op) }
}

// In each of these, the tree is as it was before the operation.

pub fn Latest.needs_of_create(self, tree: Tree, place: Place) -> List<Need> {
  claim @are_needs(tree, Reliance.of_create(place), result)

  var needs = List<Need>()
  @need_vacancy(edit needs, tree, place)
  needs
}

pub fn Latest.needs_of_write(self, node: Index) -> List<Need> {
  claim every op: OpId { is_on(result, op) == @has(:bytes(node), op) }

  on = @last_write(node) else return []
  [Need { on, reason: :contents }]
}

pub fn Latest.needs_of_removal(self, node: Index) -> List<Need> {
  claim every op: OpId {
    is_on(result, op) == any thing in all_of(node) { @has(thing, op) }
  }

  var needs = List<Need>()
  @need_node(edit needs, node)
  needs
}

pub fn Latest.needs_of_move(
  self,
  tree: Tree,
  node: Index,
  place: Place,
  occupant: Index?,
) -> List<Need> {
  claim @are_needs(tree, Reliance.of_move(node, place, occupant), result)

  var needs = List<Need>()
  need(edit needs, @last_move(node), :name)
  if occupant is some(replaced) {
    // Without its bytes, a crash could leave an empty file in the place of a synced one.
    need(edit needs, @last_write(node), :contents)
    need(edit needs, @last_write(replaced), :replaced)
    need(edit needs, @last_move(replaced), :replaced)
    @need_entries(edit needs, replaced)
    @need_path(edit needs, tree, place.folder)
  } else {
    @need_vacancy(edit needs, tree, place)
  }

  needs
}

// What has to be saved for a crash to leave this node at its path, with its bytes or its entries.
pub fn Latest.needs_of_sync(self, tree: Tree, node: Index) -> List<Need> {
  claim @are_needs(tree, Reliance.of_sync(tree, node), result)

  var needs = List<Need>()
  @need_node(edit needs, node)
  @need_path(edit needs, tree, tree.node(node).folder)
  needs
}

fn Latest.need_node(self, edit needs: List<Need>, node: Index) {
  need(edit needs, @last_write(node), :contents)
  @need_entries(edit needs, node)
  need(edit needs, @last_move(node), :name)
}

fn Latest.need_entries(self, edit needs: List<Need>, folder: Index) {
  claim every op: OpId {
    is_on(needs, op) == (is_on(old needs, op) or @has(:listing(folder), op))
  }

  changes = @nodes.get(folder)?.changes else return
  for entry in changes.list { need(edit needs, entry.op, :folder_entry) }
}

fn Latest.need_vacancy(self, edit needs: List<Need>, tree: Tree, place: Place) {
  if @nodes.get(place.folder)?.changes is some(changes)
      and changes.vacated.get(place.name) is some(at) {
    need(edit needs, changes.list[at].op, :vacated_name)
  }

  @need_path(edit needs, tree, place.folder)
}

// It takes every folder up to the root, or two moves saved out of order could make a cycle.
fn Latest.need_path(self, edit needs: List<Need>, tree: Tree, folder: Index) {
  claim every op: OpId {
    is_on(needs, op)
      == (is_on(old needs, op) or any steps: Steps { @has_moved(tree, folder, steps.count, op) })
  }

  var at = folder
  spec var done = Steps { count: 0 }
  while at != root {
    invariant done.count >= 0 and at == above(tree, folder, done.count)
    invariant every op: OpId {
      is_on(needs, op)
        == (is_on(old needs, op) or any steps: Steps {
          steps.count < done.count and @has_moved(tree, folder, steps.count, op)
        })
    }

    need(edit needs, @last_move(at), :parent_folder)
    prove every op: OpId {
      (@last_move(at) == op) == @has_moved(tree, folder, done.count, op)
    }

    at = tree.node(at).folder
    spec done = Steps { count: done.count + 1 }
  }

  prove every steps: Steps {
    steps.count < done.count or above(tree, folder, steps.count) == root
  } by {
    if steps.count >= done.count { root_is_top(tree, folder, done.count, steps.count) }
  }
}

inline fn need(edit needs: List<Need>, op: OpId?, reason: Reason) {
  if op is some(on) { needs.push(Need { on, reason }) }
}

// These note a new operation.

pub inline fn Latest.note_write(edit self, op: OpId, node: Index) { @marks(node).contents = op }

pub fn Latest.note_create(edit self, op: OpId, node: Index, place: Place, kind: Kind) {
  if kind is :file { @note_write(op, node) }
  @note_arrival(op, node, place, none)
}

pub fn Latest.note_move(
  edit self,
  op: OpId,
  node: Index,
  from: Place,
  to: Place,
  replaced: Index?,
) {
  @note_departure(op, node, from)
  @note_arrival(op, node, to, replaced)
}

pub fn Latest.note_removal(edit self, op: OpId, node: Index, from: Place) {
  @note_departure(op, node, from)
  @marks(node) = Marks {}
}

fn Latest.note_departure(edit self, op: OpId, node: Index, place: Place) {
  at = @put_entry(place.folder, @entry_of(node), Entry { op, holder: :vacated(Box.of(place.name)) })
  @changes(place.folder).vacated[place.name] = at
}

fn Latest.note_arrival(edit self, op: OpId, node: Index, place: Place, replaced: Index?) {
  var earlier = @changes(place.folder).vacated.swap_remove(place.name)
  if replaced is some(other) {
    earlier = @entry_of(other)
    @marks(other) = Marks {}
  }

  at = @put_entry(place.folder, earlier, Entry { op, holder: :node(node) })
  edit marks = @marks(node)
  (marks.place, marks.entry) = (op, at)
}

fn Latest.entry_of(self, node: Index) -> Size? { @last_move(node).map(_ => @nodes[node].entry) }

// Replaces the name's earlier entry, if it has one. Returns where it is.
fn Latest.put_entry(edit self, folder: Index, earlier: Size?, take entry: Entry) -> Size {
  edit list = @changes(folder).list
  at = earlier else list.size
  if at == list.size { list.push(entry) } else { list[at] = entry }
  at
}

inline fn Latest.marks(edit self, node: Index) -> edit Marks {
  while @nodes.size <= node { @nodes.push(Marks {}) }
  @nodes[node]
}

fn Latest.changes(edit self, folder: Index) -> edit Changes {
  edit marks = @marks(folder)
  if marks.changes is none { marks.changes = Box.of(Changes {}) }
  (marks.changes else panic("it was just made")).value
}

// These forget an operation that has been saved, wherever it's still the latest. Its indexes may
// have been reused since, and then nothing there names it.

pub inline fn Latest.forget_write(edit self, op: OpId, node: Index) {
  if @last_write(node) == op { @nodes[node].contents = none }
}

pub fn Latest.forget_departure(edit self, op: OpId, place: Place) {
  changes = @nodes[place.folder].changes else return
  at = changes.vacated.get(place.name) else return
  if changes.list[at].op != op { return }
  @changes(place.folder).vacated.swap_remove(place.name)
  @remove_entry(place.folder, at)
}

pub fn Latest.forget_arrival(edit self, op: OpId, tree: Tree, node: Index) {
  if @last_move(node) != op { return }
  @nodes[node].place = none
  @remove_entry(tree.node(node).folder, @nodes[node].entry)
}

fn Latest.remove_entry(edit self, folder: Index, at: Size) {
  edit changes = @changes(folder)
  changes.list.swap_remove(at)
  match (changes.list.get(at) else return).holder {
    :vacated(name) => changes.vacated[name.value] = at
    :node(moved) => @nodes[moved].entry = at
  }
}
