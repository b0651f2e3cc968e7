// The rules for what an operation, or a sync, depends on. Space adds those about reuse.
import ./graph { Need, OpId, Reason, is_on }
import ./proofs/things { Effect, Levels, Reliance, Thing, above, all_of, vacancy }
import ./tree { Index, Kind, Place, Tree, root }

// The latest pending operation to touch each thing. That one needs those before it in turn.
pub type Latest { nodes: List<Marks> = [] }

data Marks {
  contents: OpId? = none,  // Creating a file counts as its first write.
  place: OpId? = none,
  entry: Size = 0,                // Where the operation that placed it is in its folder's list.
  changes: Box<Changes>? = none,  // For a folder.
}

// The latest operation for each name in a folder that has one. A name that's in use is found from
// its node, so only those that have been vacated need a map.
data Changes { list: List<Entry> = [], vacated: Map<Text, Size> = Map() }
data Entry { op: OpId, holder: Holder }
type Holder = node(Index) | vacated(Box<Text>)

// What an operation does to its node. A move is from one place to another, and may replace a node.
pub type Act = create(Place, Kind) | write | move(Place, Place, Index?) | remove(Place)

pub fn Latest.new() -> Latest { Latest {} }

pub inline fn Latest.last_write(self, node: Index) -> OpId? { @nodes.get(node)?.contents }
inline fn Latest.last_move(self, node: Index) -> OpId? { @nodes.get(node)?.place }

// Whether the operation is the latest to touch the thing, or for a listing, one of its names.
pub spec fn Latest.has(self, thing: Thing, op: OpId) -> Bool {
  marks = @nodes.get(thing.node()) else return false
  match thing {
    :bytes(_) => marks.contents == op
    :place(_) => marks.place == op
    :listing(_) => marks.changes is some(changes) and any entry in changes.list { entry.op == op }
    :vacancy(_, name) => marks.changes is some(changes) and changes.vacater(name) == op
  }
}

spec fn Changes.vacater(self, name: Text) -> OpId? { @list.get(try @vacated.get(name))?.op }

// Whether it's the latest to touch anything that's relied on.
pub spec fn Latest.has_any(self, tree: Tree, reliance: Reliance, op: OpId) -> Bool {
  (any thing in reliance.things { @has(thing, op) })
    or any levels: Levels { @has_moved(tree, reliance.folder, levels.count, op) }
}

pub spec fn Latest.has_moved(self, tree: Tree, folder: Index, count: Int, op: OpId) -> Bool {
  count >= 0 and above(tree, folder, count) != root and @has(:place(above(tree, folder, count)), op)
}

// The needs are for just those operations.
pub spec fn Latest.are_needs(self, tree: Tree, reliance: Reliance, needs: [Need]) -> Bool {
  every op: OpId { is_on(needs, op) == @has_any(tree, reliance, op) }
}

// In each of these, the tree is as it was before the operation.

pub fn Latest.needs_of_create(self, tree: Tree, place: Place) -> List<Need> {
  claim @are_needs(tree, Reliance.of_create(place), result)

  var needs = List<Need>()
  @need_vacancy(edit needs, tree, place)
  needs
}

pub fn Latest.needs_of_write(self, node: Index) -> List<Need> {
  claim every op: OpId { is_on(result, op) == @has(:bytes(node), op) }
  claim result
    == if @last_write(node) is some(last) { [Need { on: last, reason: :contents }] } else { [] }

  on = @last_write(node) else return []
  [Need { on, reason: :contents }]
}

pub fn Latest.needs_of_removal(self, node: Index) -> List<Need> {
  claim every op: OpId {
    is_on(result, op) == any thing in all_of(node) { @has(thing, op) }
  }

  var needs = List<Need>()
  @need_node(edit needs, node)
  needs
}

pub fn Latest.needs_of_move(
  self,
  tree: Tree,
  node: Index,
  place: Place,
  occupant: Index?,
) -> List<Need> {
  claim @are_needs(tree, Reliance.of_move(node, place, occupant), result)

  var needs = List<Need>()
  need(edit needs, @last_move(node), :name)
  if occupant is some(replaced) {
    // Without its bytes, a crash could leave an empty file in the place of a synced one.
    need(edit needs, @last_write(node), :contents)
    need(edit needs, @last_write(replaced), :replaced)
    need(edit needs, @last_move(replaced), :replaced)
    @need_entries(edit needs, replaced)
    @need_path(edit needs, tree, place.folder)
  } else {
    @need_vacancy(edit needs, tree, place)
  }

  needs
}

// What has to be saved for a crash to leave this node at its path, with its bytes or its entries.
pub fn Latest.needs_of_sync(self, tree: Tree, node: Index) -> List<Need> {
  claim @are_needs(tree, Reliance.of_sync(tree, node), result)

  var needs = List<Need>()
  @need_node(edit needs, node)
  @need_path(edit needs, tree, tree.node(node).folder)
  needs
}

fn Latest.need_node(self, edit needs: List<Need>, node: Index) {
  need(edit needs, @last_write(node), :contents)
  @need_entries(edit needs, node)
  need(edit needs, @last_move(node), :name)
}

fn Latest.need_entries(self, edit needs: List<Need>, folder: Index) {
  claim every op: OpId {
    is_on(needs, op) == (is_on(old needs, op) or @has(:listing(folder), op))
  }

  changes = @nodes.get(folder)?.changes else return
  for entry in changes.list { need(edit needs, entry.op, :folder_entry) }
}

fn Latest.need_vacancy(self, edit needs: List<Need>, tree: Tree, place: Place) {
  if @nodes.get(place.folder)?.changes is some(changes)
      and changes.vacated.get(place.name) is some(at) {
    need(edit needs, changes.list[at].op, :vacated_name)
  }

  @need_path(edit needs, tree, place.folder)
}

// It takes every folder up to the root, or two moves saved out of order could make a cycle.
fn Latest.need_path(self, edit needs: List<Need>, tree: Tree, folder: Index) {
  claim every op: OpId {
    is_on(needs, op)
      == (is_on(old needs, op) or any levels: Levels { @has_moved(tree, folder, levels.count, op) })
  }

  var at = folder
  spec var done = Levels { count: 0 }
  while at != root {
    invariant done.count >= 0 and at == above(tree, folder, done.count)
    invariant every op: OpId {
      is_on(needs, op)
        == (is_on(old needs, op) or any levels: Levels {
          levels.count < done.count and @has_moved(tree, folder, levels.count, op)
        })
    }

    need(edit needs, @last_move(at), :parent_folder)

    at = tree.node(at).folder
    spec done = Levels { count: done.count + 1 }
  }

  prove every levels: Levels {
    levels.count < done.count or above(tree, folder, levels.count) == root
  }
}

inline fn need(edit needs: List<Need>, op: OpId?, reason: Reason) {
  if op is some(on) { needs.push(Need { on, reason }) }
}

// Each vacated name and its entry point to each other.
pub spec fn Latest.is_sound(self) -> Bool {
  every marks in @nodes { marks.changes is not some(changes) or changes.is_sound() }
}

spec fn Changes.is_sound(self) -> Bool {
  (every name, at in @vacated {
    @list.get(at)?.holder is some(:vacated(held)) and held.value == name
  })
    and every at, entry in @list {
      entry.holder is not :vacated(name) or @vacated.get(name.value) == at
    }
}

// The effect's operation is now the latest for what it changed, and nothing else is new. Any that
// it displaced was the latest for something that it relied on, unless that thing has ended.
pub spec fn Latest.follows(self, before: Latest, effect: Effect, relied: [Thing]) -> Bool {
  @is_sound()
    and (every thing in effect.changed { @has(thing, effect.op) })
    and every thing: Thing {
      every op: OpId {
        counts = before.has(thing, op) and not effect.ends(thing)
        if @has(thing, op) {
          counts or (op == effect.op and effect.changed.has(thing))
        } else {
          not counts
            or (effect.changed.has(thing) and any other in relied { before.has(other, op) })
        }
      }
    }
}

// Call this for each new operation.
pub inline fn Latest.note(edit self, op: OpId, node: Index, act: Act) {
  proved require @is_sound()
  claim @follows(old self, Effect.of(op, node, act), Reliance.of(node, act).things)

  match act {
    :create(place, kind) => @note_create(op, node, place, kind)
    :write => @note_write(op, node)
    :move(from, to, replaced) => @note_move(op, node, from, to, replaced)
    :remove(from) => @note_removal(op, node, from)
  }
}

inline fn Latest.note_write(edit self, op: OpId, node: Index) {
  proved require @is_sound()
  claim @follows(old self, Effect.of_write(op, node), Reliance.of_write(node).things)

  @marks(node).contents = op
}

fn Latest.note_create(edit self, op: OpId, node: Index, place: Place, kind: Kind) {
  proved require @is_sound()
  claim @follows(
    old self,
    Effect.of_create(op, node, place, kind),
    Reliance.of_create(place).things,
  )

  if kind is :file { @note_write(op, node) }
  @note_arrival(op, node, place, none)
}

fn Latest.note_move(edit self, op: OpId, node: Index, from: Place, to: Place, replaced: Index?) {
  require from != to, replaced != node, replaced != from.folder, replaced != to.folder
  proved require @is_sound()
  claim @follows(
    old self,
    Effect.of_move(op, node, from, to, replaced),
    Reliance.of_move(node, to, replaced).things,
  )

  @note_departure(op, node, from)
  @note_arrival(op, node, to, replaced)
}

fn Latest.note_removal(edit self, op: OpId, node: Index, from: Place) {
  require node != from.folder
  proved require @is_sound()
  claim @follows(old self, Effect.of_removal(op, node, from), Reliance.of_removal(node).things)

  @note_departure(op, node, from)
  @marks(node) = Marks {}
}

fn Latest.note_departure(edit self, op: OpId, node: Index, place: Place) {
  proved require @is_sound()
  spec effect = Effect {
    op,
    changed: [vacancy(place), :listing(place.folder)],
    voided: [vacancy(place)],
  }

  claim @follows(old self, effect, [:place(node)])

  earlier = @entry_of(node, place.folder)
  edit changes = @changes(place.folder)
  at = changes.put(earlier, Entry { op, holder: :vacated(Box.of(place.name)) })
  if changes.vacated.put(place.name, at) is not none { panic("the name was in use") }
}

fn Latest.note_arrival(edit self, op: OpId, node: Index, place: Place, replaced: Index?) {
  proved require @is_sound() and replaced != node and replaced != place.folder
  spec effect = Effect {
    op,
    changed: [:place(node), :listing(place.folder)],
    voided: if replaced is none { [:place(node), vacancy(place)] } else { [:place(node)] },
    removed: replaced,
  }

  claim @follows(old self, effect, [
    if replaced is some(other) { :place(other) } else { vacancy(place) },
  ])

  var earlier: Size? = none
  if replaced is some(other) {
    earlier = @entry_of(other, place.folder)
    @marks(other) = Marks {}
  } else {
    earlier = @changes(place.folder).vacated.swap_remove(place.name)
  }

  at = @changes(place.folder).put(earlier, Entry { op, holder: :node(node) })
  edit marks = @marks(node)
  (marks.place, marks.entry) = (op, at)
}

// Where the pending operation that put the node in this folder is in the folder's list.
fn Latest.entry_of(self, node: Index, folder: Index) -> Size? {
  op = try @last_move(node)
  at = @nodes[node].entry
  entry = @nodes[folder].changes?.list.get(at) else panic("the folder lists the operation")
  if entry.op != op or entry.holder is not :node(_) { panic("the node knows where it's listed") }
  at
}

// Replaces the name's earlier entry, if it has one. Returns where it is.
fn Changes.put(edit self, earlier: Size?, take entry: Entry) -> Size {
  at = earlier else @list.size
  if at == @list.size { @list.push(entry) } else { @list[at] = entry }
  at
}

inline fn Latest.marks(edit self, node: Index) -> edit Marks {
  if @nodes.size <= node { @nodes.grow_to(node + 1, Marks {}) }
  @nodes[node]
}

fn Latest.changes(edit self, folder: Index) -> edit Changes {
  edit marks = @marks(folder)
  if marks.changes is none { marks.changes = Box.of(Changes {}) }
  (marks.changes else panic("it was just made")).value
}

// Call this when a file's writes have been discarded, with its create if that's still pending.
pub fn Latest.rewind(edit self, node: Index, create: OpId?) {
  proved require @is_sound()
  claim @is_sound() and @last_write(node) == create
  claim every other: Index {
    other == node or @last_write(other) == (old self).last_write(other)
  }

  claim every thing: Thing {
    every op: OpId {
      thing == :bytes(node) or @has(thing, op) == (old self).has(thing, op)
    }
  }

  @nodes[node].contents = create
}

// Nothing is new, and only this operation may have been forgotten.
pub spec fn Latest.forgets(self, before: Latest, saved: OpId) -> Bool {
  @is_sound() and every thing: Thing {
    every op: OpId {
      if @has(thing, op) { before.has(thing, op) } else { op == saved or not before.has(thing, op) }
    }
  }
}

// These forget an operation that has been saved, wherever it's still the latest. Its indexes may
// have been reused since, and then nothing there names it.

pub inline fn Latest.forget_write(edit self, op: OpId, node: Index) {
  proved require @is_sound()
  claim @forgets(old self, op)

  if @last_write(node) == op { @nodes[node].contents = none }
}

pub fn Latest.forget_departure(edit self, op: OpId, place: Place) {
  proved require @is_sound()
  claim @forgets(old self, op)

  changes = @nodes[place.folder].changes else return
  at = changes.vacated.get(place.name) else return
  if changes.list[at].op != op { return }
  @changes(place.folder).vacated.swap_remove(place.name)
  @remove_entry(place.folder, at)
}

pub fn Latest.forget_arrival(edit self, op: OpId, tree: Tree, node: Index) {
  proved require @is_sound()
  claim @forgets(old self, op)

  if @last_move(node) != op { return }
  folder = tree.node(node).folder
  at = @entry_of(node, folder) else panic("its move is pending")
  @nodes[node].place = none
  @remove_entry(folder, at)
}

fn Latest.remove_entry(edit self, folder: Index, at: Size) {
  edit changes = @changes(folder)
  changes.list.swap_remove(at)
  match (changes.list.get(at) else return).holder {
    :vacated(name) => changes.vacated[name.value] = at
    :node(moved) => @nodes[moved].entry = at
  }
}
