// The rules for what an operation, or a sync, depends on. Space adds those about reuse.
import ./graph { Need, OpId, Reason }
import ./problem { Problem }
import ./tree { NodeId, Place, Record, Tree }

// The latest pending operation to touch each thing. That one needs those before it in turn.
pub type Latest {
  contents: Map<NodeId, OpId> = Map(),
  places: Map<NodeId, OpId> = Map(),
  entries: Map<NodeId, Map<Text, OpId>> = Map(),  // By folder, and then by name.
}

pub fn Latest.new() -> Latest { Latest {} }

// The tree is as it was before the record.
pub fn Latest.needs_of(self, tree: Tree, record: Record) -> List<Need> fails Problem {
  var needs = List<Need>()
  match record.change {
    :write(_) => need(edit needs, @last_write(record.node), :contents)
    :create(place, _) => @need_vacancy(edit needs, tree, place)
    :remove => {
      @need_contents(edit needs, record.node)
      need(edit needs, @places.get(record.node), :name)
    }
    :move(place) => {
      need(edit needs, @places.get(record.node), :name)
      if tree.occupant(place) is some(replaced) {
        // Without its bytes, a crash could leave an empty file in the place of a synced one.
        need(edit needs, @last_write(record.node), :contents)
        need(edit needs, @last_write(replaced), :replaced)
        need(edit needs, @places.get(replaced), :replaced)
        @need_entries(edit needs, replaced)
        @need_path(edit needs, tree, place.folder)
      } else {
        @need_vacancy(edit needs, tree, place)
      }
    }
  }

  needs
}

// What has to be saved for a crash to leave this node at its path, with its bytes or its entries.
pub fn Latest.needs_of_sync(self, tree: Tree, node: NodeId) -> List<Need> {
  var needs = List<Need>()
  @need_contents(edit needs, node)
  need(edit needs, @places.get(node), :name)
  @need_path(edit needs, tree, tree.nodes[node].place.folder)
  needs
}

// Creating a file counts as its first write.
pub fn Latest.last_write(self, node: NodeId) -> OpId? { @contents.get(node) }

pub fn Latest.set_last_write(edit self, node: NodeId, op: OpId?) {
  @contents.swap_remove(node)
  if op is some(id) { @contents[node] = id }
}

fn Latest.need_contents(self, edit needs: List<Need>, node: NodeId) {
  need(edit needs, @last_write(node), :contents)
  @need_entries(edit needs, node)
}

fn Latest.need_entries(self, edit needs: List<Need>, folder: NodeId) {
  names = @entries.get(folder) else return
  for _, op in names { need(edit needs, op, :folder_entry) }
}

fn Latest.need_vacancy(self, edit needs: List<Need>, tree: Tree, place: Place) {
  need(edit needs, @entries.get(place.folder)?.get(place.name), :vacated_name)
  @need_path(edit needs, tree, place.folder)
}

// It takes every folder up to the root, or two moves saved out of order could make a cycle.
fn Latest.need_path(self, edit needs: List<Need>, tree: Tree, folder: NodeId) {
  for above in tree.lineage(folder) { need(edit needs, @places.get(above), :parent_folder) }
}

fn need(edit needs: List<Need>, op: OpId?, reason: Reason) {
  if op is some(on) { needs.push(Need { on, reason }) }
}

// Notes a new operation. If it moves or removes a node, `vacated` is where that was.
pub fn Latest.note(edit self, op: OpId, record: Record, vacated: Place?) {
  if record.change is :write(_) | :create(_, :file) { @contents[record.node] = op }
  if vacated is some(place) { @note_entry(op, place) }
  if record.change is :create(place, _) | :move(place) {
    @places[record.node] = op
    @note_entry(op, place)
  }
}

fn Latest.note_entry(edit self, op: OpId, place: Place) {
  @entries.get_or_insert(place.folder, Map()).set(place.name, op)
}

// Forgets an operation that has been saved, wherever it's still the latest.
pub fn Latest.forget(edit self, op: OpId, record: Record, vacated: Place?) {
  if @contents.get(record.node) == op { @contents.swap_remove(record.node) }
  if vacated is some(place) { @forget_entry(op, place) }
  if record.change is :create(place, _) | :move(place) {
    if @places.get(record.node) == op { @places.swap_remove(record.node) }
    @forget_entry(op, place)
  }
}

fn Latest.forget_entry(edit self, op: OpId, place: Place) {
  edit names = @entries[place.folder]
  if names[place.name] == op { names.swap_remove(place.name) }
  if names.is_empty() { @entries.swap_remove(place.folder) }
}
